// Makes moves that come from a caller and not from a search, so each has to be checked.
import ./geometry { Block, Move, covering, is_layout }
import ./given_move_proofs { has_clear_path, next_has_clear_path, one_more_move, works_so_far }
import ./rules { after_moves, can_each_be_made_once, is_rearranged, takes_back }

// The moves that take these back, last first.
pub fn turned_around(moves: [Move]) -> List<Move> {
  claim takes_back(result, moves)

  List.filled_by(moves.size, turn => {
    move = moves[moves.size - 1 - turn]
    Move { from: move.to, to: move.from, width: move.width }
  })
}

// Makes the moves one at a time. Returns none unless each moves an item that hasn't moved yet,
// without landing on or passing anything.
pub fn make_moves(before: [Block], moves: [Move]) -> List<Block>? {
  proved require is_layout(before)
  claim (result is not none) == can_each_be_made_once(before, moves)
  claim if result is some(after) {
    after == after_moves(before, moves) and is_rearranged(before, after)
  }

  var blocks = copy before
  for turn, move in moves {
    // The moves so far have been made.
    invariant blocks == after_moves(before, moves[..turn]) and is_rearranged(before, blocks)

    // Each of them passed its checks.
    invariant works_so_far(before, moves, turn)

    prove if can_each_be_made_once(before, moves) {
      any i in 0..before.size { has_clear_path(before, blocks, i, move) }
    } by {
      next_has_clear_path(before, moves, turn)
    }

    index = try covering(before, move.from)
    item = Block { start: move.from, width: move.width, is_wall: false }
    if before[index] != item or blocks[index] != item or move.to == move.from { return none }
    if move.to < blocks[index - 1].end() { return none }
    if move.to + move.width > blocks[index + 1].start { return none }
    blocks[index].start = move.to
    proof one_more_move(before, moves, turn, index)
  }

  blocks
}
