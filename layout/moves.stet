// Lists a push's moves, and carries them out.
import ./geometry { Block, Direction, Span, is_in_order, is_layout, overlaps }
import ./rules { count_going, count_moved, goes, is_clearing, is_snug, shift }
import ./search { Push, filled, is_push, packed_start }

// The item that starts at slot `from` will start at `to`.
pub data Move { from: Size, to: Size, width: Size }

// On each side the outermost item goes first, so that no move lands on an item that has yet to go.
pub fn list_moves(blocks: [Block], spot: Span, push: Push) -> List<Move> {
  proved require is_push(blocks, spot, push)
  claim lists_push(blocks, spot, push, result)

  starts = new_starts(blocks, spot, push)
  List.filled_by(push.count(), turn => {
    index = mover(push, turn)
    Move { from: blocks[index].start, to: starts[index - push.first], width: blocks[index].width }
  })
}

// The index of the block that moves on a turn.
fn mover(push: Push, turn: Size) -> Int {
  left_count = push.split - push.first
  if turn < left_count { push.first + turn } else { push.last - 1 - (turn - left_count) }
}

// Packs the pushed items against the spot, and puts a new item's block on it.
pub fn push_and_insert(edit blocks: List<Block>, spot: Span, push: Push) {
  proved require is_layout(blocks) and spot.width > 0 and is_push(blocks, spot, push)
  claim is_layout(blocks) and blocks.size == old blocks.size + 1
  claim blocks[push.split] == Block { start: spot.start, width: spot.width, is_wall: false }
  claim every i in 0..push.split { is_pushed_block(old blocks, spot, push, i, blocks[i]) }
  claim every i in push.split + 1..blocks.size {
    is_pushed_block(old blocks, spot, push, i - 1, blocks[i])
  }

  starts = new_starts(blocks, spot, push)
  for offset, start in starts { blocks[push.first + offset].start = start }
  blocks.insert(push.split, Block { start: spot.start, width: spot.width, is_wall: false })
}

// Where each pushed item ends up, from left to right.
fn new_starts(blocks: [Block], spot: Span, push: Push) -> List<Size> {
  proved require is_push(blocks, spot, push)
  claim result.size == push.count()
  claim every n, start in result {
    start == packed_start(blocks, spot, push.split, push.first + n)
  }

  var starts = List<Size>(), edge: Int = spot.start
  for index in push.first..push.split {
    invariant edge == spot.start - (filled(blocks, index) - filled(blocks, push.first))

    edge -= blocks[index].width
  }

  for index in push.first..push.last {
    invariant starts.size == index - push.first
    invariant every n, start in starts {
      start == packed_start(blocks, spot, push.split, push.first + n)
    }

    invariant edge + (if index == push.split { spot.width } else { 0 })
      == packed_start(blocks, spot, push.split, index)

    if index == push.split { edge += spot.width }
    starts.push(edge)
    edge += blocks[index].width
  }

  starts
}

// `after` is what a push makes of the block at an index.
pub spec fn is_pushed_block(
  blocks: [Block],
  spot: Span,
  push: Push,
  index: Int,
  after: Block,
) -> Bool {
  before = blocks.get(index) else return false
  is_moved = push.first <= index < push.last
  after.width == before.width
    and after.is_wall == before.is_wall
    and after.start
      == if is_moved { packed_start(blocks, spot, push.split, index) } else { before.start }
}

pub spec fn lists_push(blocks: [Block], spot: Span, push: Push, moves: [Move]) -> Bool {
  moves.size == push.count() and every turn, move in moves {
    index = mover(push, turn)
    blocks.get(index) is some(block)
      and move.from == block.start
      and move.width == block.width
      and move.to == packed_start(blocks, spot, push.split, index)
  }
}

// The move is that of the block at an index, which does move.
pub spec fn is_move_of(before: [Block], after: [Block], index: Int, move: Move) -> Bool {
  shift(before, after, index) != 0
    and move.from == before[index].start
    and move.to == after[index].start
    and move.width == before[index].width
}

// Every move that's listed is made, and every move that's made is listed.
pub spec fn are_the_moves(before: [Block], after: [Block], moves: [Move]) -> Bool {
  (every move in moves {
    any i in 0..before.size { is_move_of(before, after, i, move) }
  })
    and every i in 0..before.size {
      shift(before, after, i) == 0 or any move in moves { is_move_of(before, after, i, move) }
    }
}

// Going from `before` to `other` takes more moves than these, or as many with no more of them in
// the preferred direction.
pub spec fn is_no_better(
  before: [Block],
  other: [Block],
  moves: [Move],
  prefer: Direction,
) -> Bool {
  preferred = moves.count(move => goes(move.to - move.from, prefer))
  count_moved(before, other) > moves.size
    or (count_moved(before, other) == moves.size
      and count_going(before, other, prefer) <= preferred)
}

pub spec fn is_outcome(before: [Block], after: [Block], spot: Span, push: Push) -> Bool {
  is_layout(before)
    and spot.width > 0
    and is_push(before, spot, push)
    and after.size == before.size
    and every i in 0..after.size { is_pushed_block(before, spot, push, i, after[i]) }
}

pub proof fn push_clears_the_spot(before: [Block], after: [Block], spot: Span, push: Push) {
  require is_outcome(before, after, spot, push), is_in_order(after)
  require every block in after { not overlaps(block, spot) }
  claim is_clearing(before, after, spot) and is_snug(before, after, spot)
}

pub proof fn push_makes_its_moves(
  before: [Block],
  after: [Block],
  spot: Span,
  push: Push,
  moves: [Move],
) {
  require is_outcome(before, after, spot, push), lists_push(before, spot, push, moves)
  claim are_the_moves(before, after, moves)

  prove every turn, move in moves { is_move_of(before, after, mover(push, turn), move) }
  prove every i in push.first..push.split { is_move_of(before, after, i, moves[i - push.first]) }
  prove every i in push.split..push.last {
    is_move_of(before, after, i, moves[moves.size - 1 - (i - push.split)])
  }
}
