// Lists a push's moves, and carries them out.
import ./geometry { Block, Move, Span, is_layout }
import ./search { Push, filled, is_push, packed_start }

// On each side the outermost item goes first, so that no move lands on an item that has yet to go.
pub fn list_moves(blocks: [Block], spot: Span, push: Push) -> List<Move> {
  proved require is_push(blocks, spot, push)
  claim lists_push(blocks, spot, push, result)

  starts = new_starts(blocks, spot, push)
  List.filled_by(push.count(), turn => {
    index = mover(push, turn)
    Move { from: blocks[index].start, to: starts[index - push.first], width: blocks[index].width }
  })
}

// The index of the block that moves on a turn.
pub fn mover(push: Push, turn: Size) -> Int {
  left_count = push.split - push.first
  if turn < left_count { push.first + turn } else { push.last - 1 - (turn - left_count) }
}

// Packs the pushed items against the spot, and puts a new item's block on it.
pub fn push_and_insert(edit blocks: List<Block>, spot: Span, push: Push) {
  proved require is_layout(blocks) and spot.width > 0 and is_push(blocks, spot, push)
  claim is_layout(blocks) and blocks.size == old blocks.size + 1
  claim blocks[push.split] == Block { start: spot.start, width: spot.width, is_wall: false }
  claim every i in 0..push.split { is_pushed_block(old blocks, spot, push, i, blocks[i]) }
  claim every i in push.split + 1..blocks.size {
    is_pushed_block(old blocks, spot, push, i - 1, blocks[i])
  }

  starts = new_starts(blocks, spot, push)
  for offset, start in starts { blocks[push.first + offset].start = start }
  blocks.insert(push.split, Block { start: spot.start, width: spot.width, is_wall: false })
}

// Where each pushed item ends up, from left to right.
fn new_starts(blocks: [Block], spot: Span, push: Push) -> List<Size> {
  proved require is_push(blocks, spot, push)
  claim result.size == push.count()
  claim every n, start in result {
    start == packed_start(blocks, spot, push.split, push.first + n)
  }

  var starts = List<Size>(), edge: Int = spot.start
  for index in push.first..push.split {
    invariant edge == spot.start - (filled(blocks, index) - filled(blocks, push.first))

    edge -= blocks[index].width
  }

  for index in push.first..push.last {
    invariant edge + (if index == push.split { spot.width } else { 0 })
      == packed_start(blocks, spot, push.split, index)

    if index == push.split { edge += spot.width }
    starts.push(edge)
    edge += blocks[index].width
  }

  starts
}

// `after` is what a push makes of the block at an index.
pub spec fn is_pushed_block(
  blocks: [Block],
  spot: Span,
  push: Push,
  index: Int,
  after: Block,
) -> Bool {
  before = blocks.get(index) else return false
  is_moved = push.first <= index < push.last
  after.width == before.width
    and after.is_wall == before.is_wall
    and after.start
      == if is_moved { packed_start(blocks, spot, push.split, index) } else { before.start }
}

// There's a move for each pushed item, in its turn.
pub spec fn lists_push(blocks: [Block], spot: Span, push: Push, moves: [Move]) -> Bool {
  moves.size == push.count() and every turn, move in moves {
    index = mover(push, turn)
    blocks.get(index) is some(block)
      and move.from == block.start
      and move.width == block.width
      and move.to == packed_start(blocks, spot, push.split, index)
  }
}
