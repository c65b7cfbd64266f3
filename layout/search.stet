// Finds the push that clears a spot by moving the fewest items.
//
// Items keep their order, so a push is decided by its split: the blocks before that index end up
// left of the spot, and the rest end up right of it. Only the splits among the items that are in
// the way are worth trying. Sending one more of those to a side never makes the push on that side
// reach less far, so one sweep in each direction measures every split.
import ./geometry { Block, Direction, Run, Span, is_in_order, is_layout, is_run_at }

// The items in first..split move left, and those in split..last move right.
pub data Push { first: Size, split: Size, last: Size }

pub fn Push.count(self) -> Int { @last - @first }

pub fn Push.count_going(self, direction: Direction) -> Int {
  match direction {
    :left => @split - @first
    :right => @last - @split
  }
}

// Returns none if no push clears the spot. `run` is what's in its way, and has no wall.
pub fn best_push(blocks: [Block], spot: Span, run: Run, prefer: Direction) -> Push? {
  proved require is_searchable(blocks, spot, run)
  claim if result is some(found) { is_push(blocks, spot, found) }
  claim every split in run.low..run.high + 1 {
    offers_no_better(blocks, spot, split, result, prefer)
  }

  firsts = left_reaches(blocks, spot, run)
  lasts = right_reaches(blocks, spot, run)

  var best: Push? = none
  for split in run.low..run.high + 1 {
    first = firsts.get(split - run.low) else continue
    last = lasts.get(run.high - split) else continue
    push = Push { first, split, last }
    if best is some(earlier) and not is_better(push, earlier, prefer) { continue }
    best = push
  }

  best
}

pub fn is_better(push: Push, other: Push, prefer: Direction) -> Bool {
  if push.count() != other.count() { return push.count() < other.count() }
  push.count_going(prefer) > other.count_going(prefer)
}

// Entry n is `first` for the push that sends n of the run's items left. The list stops where a wall
// would have to move.
fn left_reaches(blocks: [Block], spot: Span, run: Run) -> List<Size> {
  proved require is_searchable(blocks, spot, run)
  claim every n, reach in result { reaches_left(blocks, spot, run.low + n, reach) }
  claim every split in run.low + result.size..run.high + 1 { is_blocked(blocks, spot, split) }

  var firsts: List<Size> = [run.low], first = run.low
  var edge: Int = spot.start  // Where the moved items start, once they're packed against the spot.
  for index in run.low..run.high {
    // There's an entry for each split so far.
    invariant firsts.size == index - run.low + 1

    // Each says how far that split's push reaches.
    invariant every n, reach in firsts { reaches_left(blocks, spot, run.low + n, reach) }
    invariant reaches_left(blocks, spot, index, first)
    invariant edge == spot.start - (filled(blocks, index) - filled(blocks, first))

    edge -= blocks[index].width
    while blocks[first - 1].end() > edge {
      invariant 0 < first <= index and are_pushed(blocks, spot, index + 1, first, index + 1)
      invariant edge == spot.start - (filled(blocks, index + 1) - filled(blocks, first))

      if blocks[first - 1].is_wall {
        prove every split in index + 1..run.high + 1 { must_move(blocks, spot, split, first - 1) }
        return firsts
      }

      proof blocks_need_room(blocks, blocks, first, index + 1)
      first -= 1
      edge -= blocks[first].width
    }

    firsts.push(first)
  }

  firsts
}

// The mirror image: entry n is `last` for the push that sends n of the run's items right.
fn right_reaches(blocks: [Block], spot: Span, run: Run) -> List<Size> {
  proved require is_searchable(blocks, spot, run)
  claim every n, reach in result { reaches_right(blocks, spot, run.high - n, reach) }
  claim every split in run.low..run.high + 1 - result.size { is_blocked(blocks, spot, split) }

  var lasts: List<Size> = [run.high], last = run.high
  var edge = spot.end()
  for index in reverse run.low..run.high {
    // There's an entry for each split so far.
    invariant lasts.size == run.high - index + 1

    // Each says how far that split's push reaches.
    invariant every n, reach in lasts { reaches_right(blocks, spot, run.high - n, reach) }
    invariant reaches_right(blocks, spot, index, last)
    invariant edge == packed_start(blocks, spot, index, last)

    edge += blocks[index].width
    while blocks[last].start < edge {
      invariant index < last < blocks.size and are_pushed(blocks, spot, index, index, last)
      invariant edge == packed_start(blocks, spot, index, last)

      if blocks[last].is_wall {
        // Sending any more items right would push this wall too.
        prove every split in run.low..index + 1 { must_move(blocks, spot, split, last) }

        return lasts
      }

      proof blocks_need_room(blocks, blocks, index, last)
      edge += blocks[last].width
      last += 1
    }

    lasts.push(last)
  }

  lasts
}

// The spot is inside the row, and only the run's items are in its way.
pub spec fn is_searchable(blocks: [Block], spot: Span, run: Run) -> Bool {
  is_layout(blocks)
    and spot.width > 0
    and is_run_at(blocks, spot, run)
    and 0 < run.low
    and run.high < blocks.size
    and every i in run.low..run.high { not blocks[i].is_wall }
}

// How many slots are filled by the blocks before an index.
pub spec fn filled(blocks: [Block], index: Int) -> Int {
  if 0 < index <= blocks.size { filled(blocks, index - 1) + blocks[index - 1].width } else { 0 }
}

// Where a block would start if every block were packed against its side of the spot.
pub spec fn packed_start(blocks: [Block], spot: Span, split: Int, index: Int) -> Int {
  side = if index < split { spot.start } else { spot.end() }
  side + filled(blocks, index) - filled(blocks, split)
}

// Where this block stands, it leaves too little room for those between it and the spot.
pub spec fn must_move(blocks: [Block], spot: Span, split: Int, index: Int) -> Bool {
  packed = packed_start(blocks, spot, split, index)
  0 <= index < blocks.size
    and if index < split { packed < blocks[index].start } else { blocks[index].start < packed }
}

// The blocks in from..to are all items that must move.
pub spec fn are_pushed(blocks: [Block], spot: Span, split: Int, from: Int, to: Int) -> Bool {
  0 <= from <= to <= blocks.size
    and every i in from..to { not blocks[i].is_wall and must_move(blocks, spot, split, i) }
}

pub spec fn reaches_left(blocks: [Block], spot: Span, split: Int, first: Int) -> Bool {
  0 < first
    and are_pushed(blocks, spot, split, first, split)
    and not must_move(blocks, spot, split, first - 1)
}

pub spec fn reaches_right(blocks: [Block], spot: Span, split: Int, last: Int) -> Bool {
  last < blocks.size
    and are_pushed(blocks, spot, split, split, last)
    and not must_move(blocks, spot, split, last)
}

// On each side, the push takes the items that must move, and stops at a block that needn't.
pub spec fn is_push(blocks: [Block], spot: Span, push: Push) -> Bool {
  reaches_left(blocks, spot, push.split, push.first)
    and reaches_right(blocks, spot, push.split, push.last)
}

// With this split, a wall would have to move.
pub spec fn is_blocked(blocks: [Block], spot: Span, split: Int) -> Bool {
  any i in 0..blocks.size { blocks[i].is_wall and must_move(blocks, spot, split, i) }
}

// This split has no push, or has one that doesn't beat `best`.
pub spec fn offers_no_better(
  blocks: [Block],
  spot: Span,
  split: Int,
  best: Push?,
  prefer: Direction,
) -> Bool {
  is_blocked(blocks, spot, split)
    or (best is some(chosen) and any rival: Push {
      rival.split == split and is_push(blocks, spot, rival) and not is_better(rival, chosen, prefer)
    })
}

// However the blocks are arranged, two of them are at least as far apart as those between are wide.
pub proof fn blocks_need_room(blocks: [Block], arranged: [Block], from: Int, to: Int) {
  require arranged.size == blocks.size, is_in_order(arranged), 0 <= from <= to < blocks.size
  require every i, block in arranged { block.width == blocks[i].width }
  claim 0 <= filled(blocks, to) - filled(blocks, from) <= arranged[to].start - arranged[from].start
  decreases to - from

  if from < to { blocks_need_room(blocks, arranged, from, to - 1) }
}
