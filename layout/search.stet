// Finds the push that clears a spot by moving the fewest items.
//
// Items keep their order, so a push is decided by its split: the blocks before that index end up
// left of the spot, and the rest end up right of it. Only the splits among the items that are in
// the way are worth trying. Sending one more of those to a side never makes the push on that side
// reach less far, so one sweep in each direction measures every split.
import ./geometry { Block, Run, Span }

// The items in first..split move left, and those in split..last move right.
pub data Push { first: Size, split: Size, last: Size }

pub fn Push.count(self) -> Int { @last - @first }

// Returns none if no push clears the spot. `run` is what's in its way, and has no wall.
pub fn best_push(blocks: [Block], spot: Span, run: Run, prefers_left: Bool) -> Push? {
  firsts = left_reaches(blocks, spot, run)
  lasts = right_reaches(blocks, spot, run)

  var best: Push? = none
  for split in run.low..run.high + 1 {
    first = firsts.get(split - run.low) else continue
    last = lasts.get(run.high - split) else continue
    push = Push { first, split, last }
    if best is some(earlier) and not is_better(push, earlier, prefers_left) { continue }
    best = push
  }

  best
}

// The later of two pushes sends more items left.
fn is_better(later: Push, earlier: Push, prefers_left: Bool) -> Bool {
  later.count() < earlier.count() or (later.count() == earlier.count() and prefers_left)
}

// Entry n is `first` for the push that sends n of the run's items left. The list stops where a wall
// would have to move.
fn left_reaches(blocks: [Block], spot: Span, run: Run) -> List<Size> {
  var firsts: List<Size> = [run.low], first = run.low
  var edge: Int = spot.start  // Where the moved items start, once they're packed against the spot.
  for index in run.low..run.high {
    edge -= blocks[index].width
    while blocks[first - 1].end() > edge {
      if blocks[first - 1].is_wall { return firsts }
      first -= 1
      edge -= blocks[first].width
    }

    firsts.push(first)
  }

  firsts
}

// The mirror image: entry n is `last` for the push that sends n of the run's items right.
fn right_reaches(blocks: [Block], spot: Span, run: Run) -> List<Size> {
  var lasts: List<Size> = [run.high], last = run.high
  var edge = spot.end()
  for index in reverse run.low..run.high {
    edge += blocks[index].width
    while blocks[last].start < edge {
      if blocks[last].is_wall { return lasts }
      edge += blocks[last].width
      last += 1
    }

    lasts.push(last)
  }

  lasts
}
