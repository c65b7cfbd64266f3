// Finds the best way for an item to grow. It has been lifted out of the blocks, from index `split`.
//
// Its neighbors keep their sides, so the only choice is how much of the gain to take on the left.
// The number of items that move on each side is settled first, and then the exact slots.
import ./geometry { Block, Direction, Span }
import ./search { Push, is_better }

// An item's new slots, and the push that clears them.
pub data Landing { spot: Span, push: Push }

// Returns none if the walls around the item have fewer than `gain` vacancies between them.
pub fn best_growth(
  blocks: [Block],
  item: Span,
  split: Size,
  gain: Int,
  prefer: Direction,
) -> Landing? {
  lefts = left_rooms(blocks, item, split)
  rights = right_rooms(blocks, item, split)
  push = try smallest_push(lefts, rights, split, gain, prefer)
  left_count = push.count_going(:left)
  right_count = push.count_going(:right)

  // Each slot that's gained on a side costs a slot of travel for each item that moves there, so the
  // side with fewer of them gives all that it can.
  leans_left = if left_count == right_count { prefer == :left } else { left_count < right_count }
  left_gain = if leans_left {
    min(gain, lefts[left_count])
  } else {
    gain - min(gain, rights[right_count])
  }

  Landing { spot: Span { start: item.start - left_gain, width: item.width + gain }, push }
}

// Of the pushes that make room for `gain` slots, finds the one that moves the fewest items, and
// then the most in the preferred direction.
fn smallest_push(
  lefts: [Size],
  rights: [Size],
  split: Size,
  gain: Int,
  prefer: Direction,
) -> Push? {
  var best: Push? = none, right_count = rights.size - 1
  for left_count, room in lefts {
    // With more room on the left, the right never needs more, so one sweep is enough.
    while right_count > 0 and room + rights[right_count - 1] >= gain { right_count -= 1 }
    if room + rights[right_count] < gain { continue }

    push = Push { first: split - left_count, split, last: split + right_count }
    if best is some(earlier) and not is_better(push, earlier, prefer) { continue }
    best = push
  }

  best
}

// Entry n is how far the item can spread left if at most n items move. The list stops at a wall.
fn left_rooms(blocks: [Block], item: Span, split: Size) -> List<Size> {
  var index = split - 1, room = item.start - blocks[index].end()
  var rooms: List<Size> = [room]
  while not blocks[index].is_wall {
    room += blocks[index].start - blocks[index - 1].end()
    rooms.push(room)
    index -= 1
  }

  rooms
}

// The mirror image.
fn right_rooms(blocks: [Block], item: Span, split: Size) -> List<Size> {
  var index = split, room = blocks[index].start - item.end()
  var rooms: List<Size> = [room]
  while not blocks[index].is_wall {
    room += blocks[index + 1].start - blocks[index].end()
    rooms.push(room)
    index += 1
  }

  rooms
}
