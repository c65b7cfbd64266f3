// Finds the best way for an item to grow. It has been lifted out of the blocks, from index `split`.
//
// Its neighbors keep their sides, so the only choice is how much of the gain to take on the left.
// The number of items that move on each side is settled first, and then the exact slots.
import ./fit_proofs
import ./geometry { Block, Direction, Span, is_layout }
import ./rules { goes, includes, splits_at, vacancies_around }
import ./search { Push, is_better, is_push, packed_start }

// An item's new slots, and the push that clears them.
pub data Landing { spot: Span, push: Push }

// Returns none if the walls around the item have fewer than `gain` vacancies between them.
pub fn best_growth(
  blocks: [Block],
  item: Span,
  split: Size,
  gain: Int,
  prefer: Direction,
) -> Landing? {
  proved require is_lifted(blocks, item, split) and gain > 0
  spec size = blocks[blocks.size - 1].start
  claim (result is none) == (vacancies_around(blocks, item.start, size) < item.width + gain)
  claim if result is some(found) { is_growth(blocks, item, split, gain, found) }
  claim every rival: Landing {
    if is_growth(blocks, item, split, gain, rival) {
      result is some(found) and lands_as_well(found, rival, prefer)
    }
  }

  lefts = left_rooms(blocks, item, split)
  rights = right_rooms(blocks, item, split)

  // Packing everything against both walls uses all of their vacancies.
  spec left_wall = split - lefts.size
  spec right_wall = split + rights.size - 1
  proof fit_proofs.gaps_are_counted(blocks, item.start, left_wall, right_wall, right_wall)
  proof fit_proofs.nothing_beyond_is_counted(blocks, item.start, left_wall, right_wall, size)
  prove has_room(lefts, rights, split, gain, Push { first: left_wall + 1, split, last: right_wall })
    == (vacancies_around(blocks, item.start, size) >= item.width + gain)

  // No way to grow takes more on a side than its push makes room for.
  prove every rival: Landing {
    if is_growth(blocks, item, split, gain, rival) {
      has_room(lefts, rights, split, gain, rival.push)
        and item.start - rival.spot.start <= lefts[split - rival.push.first]
        and rival.spot.end() - item.end() <= rights[rival.push.last - split]
    }
  }

  push = try smallest_push(lefts, rights, split, gain, prefer)
  left_count = push.count_going(:left)
  right_count = push.count_going(:right)

  // Each slot that's gained on a side costs a slot of travel for each item that moves there, so the
  // side with fewer of them gives all that it can.
  leans_left = if left_count == right_count { prefer == :left } else { left_count < right_count }
  left_gain = if leans_left {
    min(gain, lefts[left_count])
  } else {
    gain - min(gain, rights[right_count])
  }

  // One item fewer wouldn't do on either side, so all of these have to move.
  prove if left_count > 0 {
    not has_room(lefts, rights, split, gain, Push { ..push, first: push.first + 1 })
  }

  prove if right_count > 0 {
    not has_room(lefts, rights, split, gain, Push { ..push, last: push.last - 1 })
  }

  prove every i in push.first..split { lefts[split - 1 - i] < left_gain }
  prove every i in split..push.last { rights[i - split] < gain - left_gain }
  Landing { spot: Span { start: item.start - left_gain, width: item.width + gain }, push }
}

// Of the pushes that make room for `gain` slots, finds the one that moves the fewest items, and
// then the most in the preferred direction.
fn smallest_push(
  lefts: [Size],
  rights: [Size],
  split: Size,
  gain: Int,
  prefer: Direction,
) -> Push? {
  proved require lefts.is_sorted() and rights.is_sorted()

  // `split` is an index, so adding a count to it still gives a Size.
  proved require lefts.size <= split <= Size.max_items() and rights.size > 0
  claim if result is some(found) { has_room(lefts, rights, split, gain, found) }
  claim every rival: Push {
    if has_room(lefts, rights, split, gain, rival) {
      result is some(found) and not is_better(rival, found, prefer)
    }
  }

  var best: Push? = none, right_count = rights.size - 1
  for left_count, room in lefts {
    invariant right_count == rights.size - 1
      or (left_count > 0 and lefts[left_count - 1] + rights[right_count] >= gain)

    // No push that sends fewer items left beats the best so far.
    invariant every rival: Push {
      if has_room(lefts, rights, split, gain, rival) and split - rival.first < left_count {
        best is some(found) and not is_better(rival, found, prefer)
      }
    }

    // With more room on the left, the right never needs more, so one sweep is enough.
    while right_count > 0 and room + rights[right_count - 1] >= gain { right_count -= 1 }
    if room + rights[right_count] < gain { continue }

    push = Push { first: split - left_count, split, last: split + right_count }
    if best is some(earlier) and not is_better(push, earlier, prefer) { continue }
    best = push
  }

  best
}

// Entry n is how far the item can spread left if at most n items move. The list stops at a wall.
fn left_rooms(blocks: [Block], item: Span, split: Size) -> List<Size> {
  proved require is_lifted(blocks, item, split)
  claim 0 < result.size <= split and result.is_sorted()
  claim every i in split - result.size..split {
    result[split - 1 - i] == room_to(blocks, item, split, i)
      and blocks[i].is_wall == (i == split - result.size)
  }

  var index = split - 1, room = item.start - blocks[index].end()
  var rooms: List<Size> = [room]
  while not blocks[index].is_wall {
    invariant 0 <= index < split and rooms.size == split - index and rooms.is_sorted()
    invariant room == rooms[rooms.size - 1] and room <= item.start - blocks[index].end()

    room += blocks[index].start - blocks[index - 1].end()
    rooms.push(room)
    index -= 1
  }

  rooms
}

// The mirror image.
fn right_rooms(blocks: [Block], item: Span, split: Size) -> List<Size> {
  proved require is_lifted(blocks, item, split)
  claim 0 < result.size <= blocks.size - split and result.is_sorted()
  claim every i in split..split + result.size {
    result[i - split] == room_to(blocks, item, split, i)
      and blocks[i].is_wall == (i == split + result.size - 1)
  }

  var index = split, room = blocks[index].start - item.end()
  var rooms: List<Size> = [room]
  while not blocks[index].is_wall {
    invariant split <= index < blocks.size and rooms.size == index - split + 1 and rooms.is_sorted()
    invariant room == rooms[rooms.size - 1] and room <= blocks[index].start - item.end()

    room += blocks[index + 1].start - blocks[index].end()
    rooms.push(room)
    index += 1
  }

  rooms
}

// The item's slots are vacant, and just before the block at `split`.
pub spec fn is_lifted(blocks: [Block], item: Span, split: Int) -> Bool {
  is_layout(blocks) and item.width > 0 and splits_at(blocks, item, split)
}

// How many vacancies lie between the item and the block at an index.
pub spec fn room_to(blocks: [Block], item: Span, split: Int, index: Int) -> Int {
  block = blocks.get(index) else return 0
  packed = packed_start(blocks, item, split, index)
  if index < split { packed - block.start } else { block.start - packed }
}

// Moving just the push's items can make room for `gain` slots.
spec fn has_room(lefts: [Size], rights: [Size], split: Int, gain: Int, push: Push) -> Bool {
  push.split == split
    and lefts.get(split - push.first) is some(left)
    and rights.get(push.last - split) is some(right)
    and left + right >= gain
}

// The landing has the item's slots and `gain` more, and its push leaves each block on its side.
pub spec fn is_growth(
  blocks: [Block],
  item: Span,
  split: Int,
  gain: Int,
  landing: Landing,
) -> Bool {
  landing.spot.width == item.width + gain
    and includes(landing.spot, item)
    and landing.push.split == split
    and is_push(blocks, landing.spot, landing.push)
}

// The rival's push is no better. If it's the same push, the rival's spot takes those items further,
// or as far without reaching further in the preferred direction.
pub spec fn lands_as_well(chosen: Landing, rival: Landing, prefer: Direction) -> Bool {
  if rival.push != chosen.push { return not is_better(rival.push, chosen.push, prefer) }
  offset = rival.spot.start - chosen.spot.start
  extra_travel = offset * (chosen.push.count_going(:right) - chosen.push.count_going(:left))
  extra_travel > 0 or (extra_travel == 0 and not goes(offset, prefer))
}
