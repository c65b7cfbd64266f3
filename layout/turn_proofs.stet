// Why a push's moves can be made one at a time. None of this is compiled.
import ./geometry { Block, Move, Span, is_in_order, is_layout }
import ./moves { is_pushed_block, lists_push, mover }
import ./rules { after_moves, can_be_made_in_turn, is_named_by }
import ./search { Push, is_push }

pub proof fn moves_work_in_turn(before: [Block], spot: Span, push: Push, listed: [Move]) {
  require is_layout(before), is_push(before, spot, push), lists_push(before, spot, push, listed)
  claim can_be_made_in_turn(before, listed)
  claim every i, block in after_moves(before, listed) {
    is_pushed_block(before, spot, push, i, block)
  }

  prove every turn, move in listed {
    any block in after_moves(before, listed[..turn]) { is_named_by(block, move) }
  } by {
    turns_are_taken(before, spot, push, listed, turn)
  }

  prove every turn in 0..listed.size { is_in_order(after_moves(before, listed[..turn + 1])) } by {
    stays_in_order(before, after_moves(before, listed[..turn + 1]), spot, push, turn + 1)
  }
}

// The block at an index has had its turn, once this many have been taken.
spec fn has_moved(push: Push, index: Int, turns: Int) -> Bool {
  if index < push.split {
    push.first <= index < push.first + turns
  } else {
    push.last - (turns - push.count_going(:left)) <= index < push.last
  }
}

// `now` is what some turns of a push make of `before`.
spec fn is_partway(before: [Block], now: [Block], spot: Span, push: Push, turns: Int) -> Bool {
  now.size == before.size and every i in 0..now.size {
    if has_moved(push, i, turns) {
      is_pushed_block(before, spot, push, i, now[i])
    } else {
      now[i] == before[i]
    }
  }
}

proof fn turns_are_taken(before: [Block], spot: Span, push: Push, listed: [Move], turns: Int) {
  require is_layout(before), is_push(before, spot, push), lists_push(before, spot, push, listed)
  require 0 <= turns <= listed.size
  claim is_partway(before, after_moves(before, listed[..turns]), spot, push, turns)
  decreases turns

  if turns > 0 {
    turns_are_taken(before, spot, push, listed, turns - 1)
    now = after_moves(before, listed[..turns - 1])

    // Nothing overlaps so far, so the move can't name an item that an earlier one brought there.
    prove every i in 0..now.size {
      is_named_by(now[i], listed[turns - 1]) == (i == mover(push, turns - 1))
    } by {
      // The earlier turns have kept the blocks in order.
      stays_in_order(before, now, spot, push, turns - 1)
    }
  }
}

proof fn stays_in_order(before: [Block], now: [Block], spot: Span, push: Push, turns: Int) {
  require is_layout(before), is_push(before, spot, push), is_partway(before, now, spot, push, turns)
  claim is_in_order(now)
}
