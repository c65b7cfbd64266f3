// Why looking at each move's two neighbors is enough to check a list of moves, and why a list that
// was made can be taken back. None of this is compiled.
import ./geometry { Block, Move, is_in_order, is_layout }
import ./rules {
  after_moves, are_the_moves, can_be_made_in_turn, can_each_be_made_once, is_move_of, is_named_by,
  is_rearranged, takes_back,
}

// The move names the item at an index, which hasn't moved yet, and keeps it between its neighbors.
pub spec fn has_clear_path(before: [Block], now: [Block], index: Int, move: Move) -> Bool {
  now.size == before.size
    and 0 < index < now.size - 1
    and is_named_by(before[index], move)
    and now[index] == before[index]
    and move.to != move.from
    and now[index - 1].end() <= move.to
    and move.to + move.width <= now[index + 1].start
}

// This is `can_each_be_made_once`, for the first few moves.
pub spec fn works_so_far(before: [Block], moves: [Move], turns: Int) -> Bool {
  0 <= turns <= moves.size
    and are_the_moves(before, after_moves(before, moves[..turns]), moves[..turns])
    and every turn in 0..turns {
      (any block in after_moves(before, moves[..turn]) { is_named_by(block, moves[turn]) })
        and is_in_order(after_moves(before, moves[..turn + 1]))
    }
}

// Nothing overlaps, so a move names only one item.
proof fn moves_one_item(before: [Block], moves: [Move], turn: Int, index: Int) {
  require 0 <= turn < moves.size, 0 <= index < before.size, moves[turn].width > 0
  require is_in_order(after_moves(before, moves[..turn]))
  require is_named_by(after_moves(before, moves[..turn])[index], moves[turn])
  claim every i, block in after_moves(before, moves[..turn]) {
    after_moves(before, moves[..turn + 1])[i]
      == if i == index { Block { ..block, start: moves[turn].to } } else { block }
  }
}

pub proof fn one_more_move(before: [Block], moves: [Move], turn: Int, index: Int) {
  require is_layout(before), 0 <= turn < moves.size, works_so_far(before, moves, turn)
  require is_rearranged(before, after_moves(before, moves[..turn]))
  require has_clear_path(before, after_moves(before, moves[..turn]), index, moves[turn])
  claim works_so_far(before, moves, turn + 1)
  claim is_rearranged(before, after_moves(before, moves[..turn + 1]))
  claim every i, block in after_moves(before, moves[..turn]) {
    after_moves(before, moves[..turn + 1])[i]
      == if i == index { Block { ..block, start: moves[turn].to } } else { block }
  }

  moves_one_item(before, moves, turn, index)
  prove is_move_of(before, after_moves(before, moves[..turn + 1]), index, moves[turn])
}

pub proof fn next_has_clear_path(before: [Block], moves: [Move], turn: Int) {
  require is_layout(before), 0 <= turn < moves.size, works_so_far(before, moves, turn)
  require is_rearranged(before, after_moves(before, moves[..turn]))
  require can_each_be_made_once(before, moves)
  claim any i in 0..before.size {
    has_clear_path(before, after_moves(before, moves[..turn]), i, moves[turn])
  }

  now = after_moves(before, moves[..turn])
  last = after_moves(before, moves)
  prove every i in 0..before.size {
    if is_move_of(before, last, i, moves[turn]) { has_clear_path(before, now, i, moves[turn]) }
  } by {
    moves_one_item(before, moves, turn, i)
  }
}

pub proof fn moves_can_be_taken_back(before: [Block], moves: [Move], back: [Move]) {
  require is_layout(before), is_rearranged(before, after_moves(before, moves))
  require can_each_be_made_once(before, moves), takes_back(back, moves)
  claim can_each_be_made_once(after_moves(before, moves), back)
  claim after_moves(after_moves(before, moves), back) == before

  after = after_moves(before, moves)
  steps_are_retraced(before, moves, back, back.size)
  prove every turn, move in back {
    (any block in after_moves(after, back[..turn]) { is_named_by(block, move) })
      and is_in_order(after_moves(after, back[..turn + 1]))
  } by {
    step_is_retraced(before, moves, moves.size - 1 - turn, move)
  }

  the_same_items_move(before, after, moves, back)
}

// Going back passes through the same rows as going forward did.
proof fn steps_are_retraced(before: [Block], moves: [Move], back: [Move], turns: Int) {
  require is_layout(before), can_be_made_in_turn(before, moves), takes_back(back, moves)
  require 0 <= turns <= moves.size
  claim after_moves(after_moves(before, moves), back[..turns])
    == after_moves(before, moves[..moves.size - turns])
  decreases turns

  if turns > 0 {
    steps_are_retraced(before, moves, back, turns - 1)
    step_is_retraced(before, moves, moves.size - turns, back[turns - 1])
  }
}

// The move back names the item that moved on a turn, and no other.
proof fn step_is_retraced(before: [Block], moves: [Move], turn: Int, back: Move) {
  require is_layout(before), can_be_made_in_turn(before, moves), 0 <= turn < moves.size
  require back == Move { from: moves[turn].to, to: moves[turn].from, width: moves[turn].width }
  claim is_in_order(after_moves(before, moves[..turn]))
  claim any block in after_moves(before, moves[..turn + 1]) { is_named_by(block, back) }
  claim every i, block in after_moves(before, moves[..turn + 1]) {
    after_moves(before, moves[..turn])[i]
      == if is_named_by(block, back) { Block { ..block, start: back.to } } else { block }
  }

  widths_are_kept(before, moves[..turn])
}

proof fn widths_are_kept(before: [Block], moves: [Move]) {
  claim every i, block in after_moves(before, moves) {
    block.width == before[i].width and block.is_wall == before[i].is_wall
  }

  decreases moves.size

  if moves.size > 0 { widths_are_kept(before, moves[..moves.size - 1]) }
}

proof fn the_same_items_move(before: [Block], after: [Block], moves: [Move], back: [Move]) {
  require is_layout(before), is_rearranged(before, after)
  require are_the_moves(before, after, moves), takes_back(back, moves)
  claim are_the_moves(after, before, back)
}
