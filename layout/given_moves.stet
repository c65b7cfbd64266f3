// Makes moves that come from a caller and not from a search, so each has to be checked.
import ./geometry { Block, Move, covering, is_layout }

// The moves that take these back, last first.
pub fn turned_around(moves: [Move]) -> List<Move> {
  List.filled_by(moves.size, turn => {
    move = moves[moves.size - 1 - turn]
    Move { from: move.to, to: move.from, width: move.width }
  })
}

// Makes the moves one at a time. Returns none unless each moves an item that hasn't moved yet,
// without landing on or passing anything.
pub fn make_moves(before: [Block], moves: [Move]) -> List<Block>? {
  proved require is_layout(before)

  var blocks = copy before
  for move in moves {
    index = try covering(before, move.from)
    item = Block { start: move.from, width: move.width, is_wall: false }
    if before[index] != item or blocks[index] != item or move.to == move.from { return none }
    if move.to < blocks[index - 1].end() { return none }
    if move.to + move.width > blocks[index + 1].start { return none }
    blocks[index].start = move.to
  }

  blocks
}
