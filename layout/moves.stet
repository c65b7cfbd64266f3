// Lists a push's moves, and carries them out.
import ./geometry { Block, Span }
import ./search { Push }

// The item that starts at slot `from` will start at `to`.
pub data Move { from: Size, to: Size, width: Size }

// On each side the outermost item goes first, so that no move lands on an item that has yet to go.
pub fn list_moves(blocks: [Block], spot: Span, push: Push) -> List<Move> {
  starts = new_starts(blocks, spot, push)
  List.filled_by(push.count(), turn => {
    index = mover(push, turn)
    Move { from: blocks[index].start, to: starts[index - push.first], width: blocks[index].width }
  })
}

// The index of the block that moves on a turn.
fn mover(push: Push, turn: Int) -> Int {
  left_count = push.split - push.first
  if turn < left_count { push.first + turn } else { push.last - 1 - (turn - left_count) }
}

// Packs the pushed items against the spot, and puts a new item's block on it.
pub fn push_and_insert(edit blocks: List<Block>, spot: Span, push: Push) {
  starts = new_starts(blocks, spot, push)
  for offset, start in starts { blocks[push.first + offset].start = start }
  blocks.insert(push.split, Block { start: spot.start, width: spot.width, is_wall: false })
}

// Where each pushed item ends up, from left to right.
fn new_starts(blocks: [Block], spot: Span, push: Push) -> List<Size> {
  var starts = List<Size>(), edge: Int = spot.start
  for index in push.first..push.split { edge -= blocks[index].width }
  for index in push.first..push.last {
    if index == push.split { edge += spot.width }
    starts.push(edge)
    edge += blocks[index].width
  }

  starts
}
