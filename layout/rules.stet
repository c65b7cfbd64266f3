// The terms in which the package makes its promises about where blocks stand. In order, they cover
// pushing, undoing, growing, the nearest fit and listing. Nothing here depends on how an answer is
// found. `before` and `after` leave out the item that's placed, dragged or resized.
import ./geometry { Block, Direction, Move, Span, is_in_order, overlaps }

// The same blocks in the same order, with the walls where they were.
pub spec fn is_rearranged(before: [Block], after: [Block]) -> Bool {
  after.size == before.size and is_in_order(after) and every i in 0..before.size {
    after[i].width == before[i].width
      and after[i].is_wall == before[i].is_wall
      and (not before[i].is_wall or after[i].start == before[i].start)
  }
}

// Any legal way to clear a spot.
pub spec fn is_clearing(before: [Block], after: [Block], spot: Span) -> Bool {
  is_rearranged(before, after) and every i in 0..before.size { not overlaps(after[i], spot) }
}

// The slots are in the row, and there's some legal way to clear them.
pub spec fn can_clear(blocks: [Block], start: Int, width: Int) -> Bool {
  right_end = blocks.last() else return false
  if start < 0 or width < 1 or start + width > right_end.start { return false }
  any other: List<Block> { is_clearing(blocks, other, Span { start, width }) }
}

// How far a block moves. It's negative for a move to the left.
pub spec fn shift(before: [Block], after: [Block], index: Int) -> Int {
  if 0 <= index < min(before.size, after.size) {
    after[index].start - before[index].start
  } else {
    0
  }
}

// Each item that moves still touches whatever pushed it.
pub spec fn is_snug(before: [Block], after: [Block], spot: Span) -> Bool {
  every i in 1..after.size - 1 {
    if shift(before, after, i) < 0 {
      after[i].end() == spot.start
        or (after[i].end() == after[i + 1].start and shift(before, after, i + 1) < 0)
    } else if shift(before, after, i) > 0 {
      after[i].start == spot.end()
        or (after[i].start == after[i - 1].end() and shift(before, after, i - 1) > 0)
    }
  }
}

pub spec fn goes(distance: Int, direction: Direction) -> Bool {
  if direction == :left { distance < 0 } else { distance > 0 }
}

pub spec fn count_going(before: [Block], after: [Block], direction: Direction) -> Int {
  range_list(0, before.size).count(i => goes(shift(before, after, i), direction))
}

pub spec fn count_moved(before: [Block], after: [Block]) -> Int {
  count_going(before, after, :left) + count_going(before, after, :right)
}

// The move is that of the block at an index, which does move.
pub spec fn is_move_of(before: [Block], after: [Block], index: Int, move: Move) -> Bool {
  shift(before, after, index) != 0
    and move.from == before[index].start
    and move.to == after[index].start
    and move.width == before[index].width
}

// Every move that's listed is made, and every move that's made is listed just once.
pub spec fn are_the_moves(before: [Block], after: [Block], moves: [Move]) -> Bool {
  (every move in moves {
    any i in 0..before.size { is_move_of(before, after, i, move) }
  })
    and (every i in 0..before.size {
      shift(before, after, i) == 0 or any move in moves { is_move_of(before, after, i, move) }
    })
    and every later in 0..moves.size {
      every earlier in 0..later { moves[earlier].from != moves[later].from }
    }
}

// The block is the item that a move names.
pub spec fn is_named_by(block: Block, move: Move) -> Bool {
  not block.is_wall and block.start == move.from and block.width == move.width
}

// Where the blocks stand once someone has made these moves by hand, one after another.
pub spec fn after_moves(before: [Block], moves: [Move]) -> [Block] {
  claim result.size == before.size

  move = moves.last() else return before
  after_moves(before, moves[..moves.size - 1]).map(block => {
    if is_named_by(block, move) { Block { ..block, start: move.to } } else { block }
  })
}

// When its turn comes, each move finds its item, which neither lands on nor passes anything.
pub spec fn can_be_made_in_turn(before: [Block], moves: [Move]) -> Bool {
  every turn, move in moves {
    (any block in after_moves(before, moves[..turn]) { is_named_by(block, move) })
      and is_in_order(after_moves(before, moves[..turn + 1]))
  }
}

// Made one at a time, these moves clear the spot, and take no item further than it has to go.
pub spec fn make_room(before: [Block], moves: [Move], spot: Span) -> Bool {
  after = after_moves(before, moves)
  can_be_made_in_turn(before, moves)
    and is_clearing(before, after, spot)
    and is_snug(before, after, spot)
    and are_the_moves(before, after, moves)
}

// Going from `before` to `other` takes more moves than these, or as many with no more of them in
// the preferred direction.
pub spec fn is_no_better(
  before: [Block],
  other: [Block],
  moves: [Move],
  prefer: Direction,
) -> Bool {
  preferred = moves.count(move => goes(move.to - move.from, prefer))
  count_moved(before, other) > moves.size
    or (count_moved(before, other) == moves.size
      and count_going(before, other, prefer) <= preferred)
}

// The moves can be made one at a time, and each takes a different item somewhere new.
pub spec fn can_each_be_made_once(before: [Block], moves: [Move]) -> Bool {
  can_be_made_in_turn(before, moves) and are_the_moves(before, after_moves(before, moves), moves)
}

// The block is neither wholly before the move's item nor wholly after it, from start to finish.
pub spec fn meets(move: Move, block: Block) -> Bool {
  is_before = block.end() <= move.from and block.end() <= move.to
  is_after = move.from + move.width <= block.start and move.to + move.width <= block.start
  not is_before and not is_after
}

// `back` is the moves turned around, last first.
pub spec fn takes_back(back: [Move], moves: [Move]) -> Bool {
  back.size == moves.size and every turn, move in back {
    made = moves[moves.size - 1 - turn]
    move.from == made.to and move.to == made.from and move.width == made.width
  }
}

pub spec fn includes(outer: Span, inner: Span) -> Bool {
  outer.start <= inner.start and inner.end() <= outer.end()
}

// The spot lies between the block at `split` and the one before it.
pub spec fn splits_at(blocks: [Block], spot: Span, split: Int) -> Bool {
  0 < split < blocks.size
    and blocks[split - 1].end() <= spot.start
    and spot.end() <= blocks[split].start
}

// Any legal way for an item to grow onto a spot, once it's lifted from just before index `split`.
// It keeps its old slots, and every block stays on its own side.
pub spec fn is_way_to_grow(
  before: [Block],
  after: [Block],
  item: Span,
  split: Int,
  spot: Span,
) -> Bool {
  includes(spot, item) and is_clearing(before, after, spot) and splits_at(after, spot, split)
}

// How many slots the blocks travel in total.
pub spec fn travel(before: [Block], after: [Block]) -> Int {
  range_list(0, before.size).sum(i => max(shift(before, after, i), -shift(before, after, i)))
}

// The four tests of a way to grow, in order. The first that tells the two apart favors `chosen`.
pub spec fn grows_as_well(
  before: [Block],
  chosen: [Block],
  chosen_spot: Span,
  other: [Block],
  other_spot: Span,
  prefer: Direction,
) -> Bool {
  if count_moved(before, chosen) != count_moved(before, other) {
    count_moved(before, chosen) < count_moved(before, other)
  } else if count_going(before, chosen, prefer) != count_going(before, other, prefer) {
    count_going(before, chosen, prefer) > count_going(before, other, prefer)
  } else if travel(before, chosen) != travel(before, other) {
    travel(before, chosen) < travel(before, other)
  } else {
    not goes(other_spot.start - chosen_spot.start, prefer)
  }
}

// No wall is on either slot, or between them.
pub spec fn share_walls(blocks: [Block], slot: Int, other: Int) -> Bool {
  every block in blocks {
    if block.is_wall {
      block.end() <= min(slot, other) or max(slot, other) < block.start
    }
  }
}

pub spec fn is_vacant(blocks: [Block], slot: Int) -> Bool {
  every block in blocks { slot < block.start or block.end() <= slot }
}

// How many of a row's first `size` slots are vacant, and between the same walls as this one.
pub spec fn vacancies_around(blocks: [Block], slot: Int, size: Int) -> Int {
  range_list(0, size).count(other => is_vacant(blocks, other) and share_walls(blocks, slot, other))
}

// `start` is nearer to the slot than `other` is, or as near and no less in the preferred direction.
pub spec fn is_as_near(slot: Int, start: Int, other: Int, prefer: Direction) -> Bool {
  lead = max(other - slot, slot - other) - max(start - slot, slot - start)
  lead > 0 or (lead == 0 and not goes(other - start, prefer))
}

// These are the spans of all the walls, or of all the items, from left to right.
pub spec fn lists_each(blocks: [Block], spans: [Span], is_wall: Bool) -> Bool {
  spans.size == blocks.count(block => block.is_wall == is_wall)
    and (every span: Span {
      spans.has(span) == blocks.has(Block { start: span.start, width: span.width, is_wall })
    })
    and every i in 1..spans.size { spans[i - 1].end() <= spans[i].start }
}
