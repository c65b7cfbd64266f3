// Why the push that the search finds keeps the promises in rules.stet. None of this is compiled.
import ./geometry { Block, Direction, Move, Run, Span, is_in_order, is_layout, overlaps }
import ./moves { is_pushed_block, lists_push }
import ./rules {
  after_moves, are_the_moves, count_going, count_moved, goes, is_clearing, is_move_of, is_snug,
  make_room, shift,
}
import ./search {
  Push, blocks_need_room, is_blocked, is_push, is_searchable, must_move, offers_no_better,
}
import ./turn_proofs { moves_work_in_turn }

// `after` is what a push makes of `before`.
pub spec fn is_outcome(before: [Block], after: [Block], spot: Span, push: Push) -> Bool {
  is_layout(before)
    and spot.width > 0
    and is_push(before, spot, push)
    and after.size == before.size
    and every i in 0..after.size { is_pushed_block(before, spot, push, i, after[i]) }
}

pub proof fn push_makes_room(before: [Block], spot: Span, push: Push, listed: [Move]) {
  require is_layout(before), spot.width > 0
  require is_push(before, spot, push), lists_push(before, spot, push, listed)
  claim make_room(before, listed, spot)

  after = after_moves(before, listed)
  moves_work_in_turn(before, spot, push, listed)

  // The blocks are in order, so if the nearest two are clear of the spot, they all are.
  prove after[push.split - 1].end() <= spot.start and spot.end() <= after[push.split].start
  push_clears_the_spot(before, after, spot, push)
  push_makes_its_moves(before, after, spot, push, listed)
}

proof fn push_clears_the_spot(before: [Block], after: [Block], spot: Span, push: Push) {
  require is_outcome(before, after, spot, push), is_in_order(after)
  require every block in after { not overlaps(block, spot) }
  claim is_clearing(before, after, spot) and is_snug(before, after, spot)
}

proof fn push_makes_its_moves(
  before: [Block],
  after: [Block],
  spot: Span,
  push: Push,
  moves: [Move],
) {
  require is_outcome(before, after, spot, push), lists_push(before, spot, push, moves)
  claim are_the_moves(before, after, moves)

  prove every i in push.first..push.split { is_move_of(before, after, i, moves[i - push.first]) }
  prove every i in push.split..push.last {
    is_move_of(before, after, i, moves[moves.size - 1 - (i - push.split)])
  }
}

// A spot that's clear already needs no moves, so the best push for it has none.
pub proof fn staying_moves_nothing(blocks: [Block], spot: Span) {
  require is_layout(blocks), every block in blocks { not overlaps(block, spot) }
  claim is_clearing(blocks, blocks, spot) and count_moved(blocks, blocks) == 0
}

// The push moves fewer items than `other` does, or as many with at least as many the preferred way.
pub spec fn is_as_good(blocks: [Block], other: [Block], push: Push, prefer: Direction) -> Bool {
  count_moved(blocks, other) > push.count()
    or (count_moved(blocks, other) == push.count()
      and count_going(blocks, other, prefer) <= push.count_going(prefer))
}

// Any way to clear the spot splits the run somewhere, and moves all the items that the push with
// that split does.
pub proof fn nothing_is_better(
  blocks: [Block],
  other: [Block],
  spot: Span,
  run: Run,
  best: Push?,
  prefer: Direction,
) {
  require is_searchable(blocks, spot, run), is_clearing(blocks, other, spot)
  require every tried in run.low..run.high + 1 {
    offers_no_better(blocks, spot, tried, best, prefer)
  }

  claim best is some(push) and is_as_good(blocks, other, push, prefer)

  first_after = other.find_where(block => block.end() > spot.start) else other.size
  split = min(max(first_after, run.low), run.high)
  prove every i in 0..blocks.size {
    if must_move(blocks, spot, split, i) {
      goes(shift(blocks, other, i), if i < split { :left } else { :right })
    }
  } by {
    it_does_move(blocks, other, spot, run, split, i)
  }

  prove not is_blocked(blocks, spot, split)
  prove every rival: Push {
    if rival.split == split and is_push(blocks, spot, rival) {
      count_going(blocks, other, :left) >= split - rival.first
        and count_going(blocks, other, :right) >= rival.last - split
    }
  } by {
    counts_a_range(blocks, other, :left, rival.first, split)
    counts_a_range(blocks, other, :right, split, rival.last)
  }
}

proof fn it_does_move(
  blocks: [Block],
  other: [Block],
  spot: Span,
  run: Run,
  split: Int,
  index: Int,
) {
  require is_searchable(blocks, spot, run), is_clearing(blocks, other, spot)
  require run.low <= split <= run.high, must_move(blocks, spot, split, index)
  require split == run.low or other[split - 1].end() <= spot.start
  require split == run.high or other[split].start >= spot.end()
  claim goes(shift(blocks, other, index), if index < split { :left } else { :right })

  if index < split {
    blocks_need_room(blocks, if split == run.low { blocks } else { other }, index, split - 1)
  } else {
    blocks_need_room(blocks, if split == run.high { blocks } else { other }, split, index)
  }
}

pub proof fn counts_a_range(
  blocks: [Block],
  other: [Block],
  direction: Direction,
  from: Int,
  to: Int,
) {
  require 0 <= from <= to <= blocks.size
  require every i in from..to { goes(shift(blocks, other, i), direction) }
  claim count_going(blocks, other, direction) >= to - from

  prove every n in 0..blocks.size + 1 {
    range_list(0, n).count(i => goes(shift(blocks, other, i), direction)) >= min(n, to) - from
  }
}

pub proof fn moves_are_counted(
  blocks: [Block],
  spot: Span,
  push: Push,
  listed: [Move],
  direction: Direction,
) {
  require is_push(blocks, spot, push), lists_push(blocks, spot, push, listed)
  claim listed.count(move => goes(move.to - move.from, direction)) == push.count_going(direction)

  left_count = push.split - push.first
  prove every turn, move in listed {
    goes(move.to - move.from, if turn < left_count { :left } else { :right })
  }
}
