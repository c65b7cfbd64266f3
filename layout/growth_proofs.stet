// Why the growth that the search finds keeps the promises in rules.stet. None of this is compiled.
import ./geometry { Block, Direction, Span }
import ./growth { Landing, is_growth, is_lifted, lands_as_well }
import ./push_proofs { counts_a_range, is_outcome }
import ./rules { count_going, goes, grows_as_well, is_way_to_grow, shift, travel }
import ./search { Push, blocks_need_room, is_push, must_move, packed_start }

// What the landing makes of the blocks passes the four tests against another way to grow.
pub spec fn is_as_good(
  blocks: [Block],
  landing: Landing,
  other: [Block],
  spot: Span,
  prefer: Direction,
) -> Bool {
  every after: List<Block> {
    if is_outcome(blocks, after, landing.spot, landing.push) {
      grows_as_well(blocks, after, landing.spot, other, spot, prefer)
    }
  }
}

// Any way to grow has a push for its spot, and takes that push's items at least as far as it does.
pub proof fn nothing_is_better(
  blocks: [Block],
  item: Span,
  split: Size,
  best: Landing?,
  other: [Block],
  spot: Span,
  prefer: Direction,
) {
  // A lemma's lists can be longer than code's, but these indexes have to fit in a Push.
  // The package's own proofs infer this limit, and a caller's release doesn't.
  require blocks.size <= Size.max_items()
  require is_lifted(blocks, item, split)
  require is_way_to_grow(blocks, other, item, split, spot)
  require if best is some(found) {
    is_growth(blocks, item, split, spot.width - item.width, found)
  }

  require every tried: Landing {
    if is_growth(blocks, item, split, spot.width - item.width, tried) {
      best is some(found) and lands_as_well(found, tried, prefer)
    }
  }

  claim best is some(found) and is_as_good(blocks, found, other, spot, prefer)

  stays_clear(blocks, other, item, split, spot)
  push = Push {
    first: first_pushed(blocks, spot, split, split),
    split,
    last: last_pushed(blocks, spot, split, split),
  }

  prove is_push(blocks, spot, push)
  if best is some(found) {
    prove every after: List<Block> {
      if is_outcome(blocks, after, found.spot, found.push) {
        grows_as_well(blocks, after, found.spot, other, spot, prefer)
      }
    } by {
      passes_the_tests(blocks, after, found, other, Landing { spot, push }, prefer)
    }
  }
}

// No block is nearer to the spot than it would be if they were all packed against it.
spec fn is_clear_of(blocks: [Block], other: [Block], spot: Span, split: Int) -> Bool {
  other.size == blocks.size and every i, block in other {
    packed = packed_start(blocks, spot, split, i)
    if i < split { block.start <= packed } else { block.start >= packed }
  }
}

proof fn stays_clear(blocks: [Block], other: [Block], item: Span, split: Int, spot: Span) {
  require is_way_to_grow(blocks, other, item, split, spot)
  claim is_clear_of(blocks, other, spot, split)

  prove every i in 0..split { other[i].start <= packed_start(blocks, spot, split, i) } by {
    blocks_need_room(blocks, other, i, split - 1)
  }

  // The same goes for the right.
  prove every i in split..other.size { other[i].start >= packed_start(blocks, spot, split, i) } by {
    // Those between the spot and this block have to fit there.
    blocks_need_room(blocks, other, split, i)
  }
}

// Goes left from an index, over the blocks that must move.
spec fn first_pushed(blocks: [Block], spot: Span, split: Int, from: Int) -> Int {
  claim min(0, from) <= result <= from and not must_move(blocks, spot, split, result - 1)
  claim every i in result..from { must_move(blocks, spot, split, i) }
  decreases from

  if must_move(blocks, spot, split, from - 1) {
    first_pushed(blocks, spot, split, from - 1)
  } else {
    from
  }
}

// The mirror image.
spec fn last_pushed(blocks: [Block], spot: Span, split: Int, from: Int) -> Int {
  claim from <= result <= max(blocks.size, from) and not must_move(blocks, spot, split, result)
  claim every i in from..result { must_move(blocks, spot, split, i) }
  decreases blocks.size - from

  if must_move(blocks, spot, split, from) {
    last_pushed(blocks, spot, split, from + 1)
  } else {
    from
  }
}

proof fn passes_the_tests(
  blocks: [Block],
  after: [Block],
  chosen: Landing,
  other: [Block],
  rival: Landing,
  prefer: Direction,
) {
  require is_outcome(blocks, after, chosen.spot, chosen.push)
  require is_push(blocks, rival.spot, rival.push), rival.push.split == chosen.push.split
  require is_clear_of(blocks, other, rival.spot, rival.push.split)
  require rival.spot.width == chosen.spot.width, lands_as_well(chosen, rival, prefer)
  claim grows_as_well(blocks, after, chosen.spot, other, rival.spot, prefer)

  outcome_is_counted(blocks, after, chosen, :left)
  outcome_is_counted(blocks, after, chosen, :right)  // The tests count both directions.

  // The other way moves at least the items that its push does.
  counts_a_range(blocks, other, :left, rival.push.first, rival.push.split)
  counts_a_range(blocks, other, :right, rival.push.split, rival.push.last)
  if rival.push == chosen.push {
    offset_adds_travel(blocks, after, chosen, other, rival.spot, blocks.size)
  }
}

proof fn outcome_is_counted(
  blocks: [Block],
  after: [Block],
  landing: Landing,
  direction: Direction,
) {
  require is_outcome(blocks, after, landing.spot, landing.push)
  claim count_going(blocks, after, direction) == landing.push.count_going(direction)

  from = if direction == :left { landing.push.first } else { landing.push.split }
  to = from + landing.push.count_going(direction)
  prove every n in 0..blocks.size + 1 {
    range_list(0, n).count(i => goes(shift(blocks, after, i), direction))
      == max(0, min(n, to) - from)
  }
}

// A spot that's further right takes each item that goes right that much further, and saves each
// one that goes left no more than that. This adds up the first n blocks.
proof fn offset_adds_travel(
  blocks: [Block],
  after: [Block],
  chosen: Landing,
  other: [Block],
  spot: Span,
  n: Int,
) {
  require is_outcome(blocks, after, chosen.spot, chosen.push), 0 <= n <= blocks.size
  require is_clear_of(blocks, other, spot, chosen.push.split), spot.width == chosen.spot.width

  spec going_left = max(0, min(n, chosen.push.split) - chosen.push.first)
  spec going_right = max(0, min(n, chosen.push.last) - chosen.push.split)
  claim range_list(0, n).sum(i => max(shift(blocks, other, i), -shift(blocks, other, i)))
    >= range_list(0, n).sum(i => max(shift(blocks, after, i), -shift(blocks, after, i)))
      + (spot.start - chosen.spot.start) * (going_right - going_left)

  decreases n

  if n > 0 {
    offset_adds_travel(blocks, after, chosen, other, spot, n - 1)
  }
}
