// Why the nearest start keeps the promises in rules.stet. None of this is compiled.
import ./geometry { Block, Span, is_in_order, is_layout, overlaps }
import ./rules { can_clear, is_clearing, is_vacant, share_walls, vacancies_around }
import ./search { blocks_need_room, filled, packed_start }

// `left` and `right` are the indexes of the nearest wall on each side of a slot.
pub spec fn are_walls_around(blocks: [Block], slot: Int, left: Int, right: Int) -> Bool {
  is_layout(blocks)
    and 0 <= left < right < blocks.size
    and blocks[left].is_wall
    and blocks[right].is_wall
    and blocks[left].end() <= slot < blocks[right].start
    and every i in left + 1..right { not blocks[i].is_wall }
}

pub proof fn gap_is_counted(blocks: [Block], slot: Int, left: Int, right: Int, index: Int) {
  require are_walls_around(blocks, slot, left, right), left <= index < right
  claim vacancies_around(blocks, slot, blocks[index + 1].start)
    == vacancies_around(blocks, slot, blocks[index].start)
      + blocks[index + 1].start
      - blocks[index].end()

  block = blocks[index]
  next = blocks[index + 1]

  prove every size in block.start..next.start + 1 {
    vacancies_around(blocks, slot, size)
      == vacancies_around(blocks, slot, block.start) + max(0, size - block.end())
  }
}

pub proof fn nothing_beyond_is_counted(
  blocks: [Block],
  slot: Int,
  left: Int,
  right: Int,
  size: Int,
) {
  require are_walls_around(blocks, slot, left, right), blocks[right].start <= size
  claim vacancies_around(blocks, slot, blocks[left].start) == 0
  claim vacancies_around(blocks, slot, size) == vacancies_around(blocks, slot, blocks[right].start)

  prove every other in 0..blocks[left].start { not share_walls(blocks, slot, other) }
  prove every other in blocks[right].start..size { not share_walls(blocks, slot, other) }
}

// Where the items before `split` end, if they're packed against the left wall.
pub spec fn lowest_start(blocks: [Block], left: Int, split: Int) -> Int {
  wall = blocks.get(left) else return 0
  wall.start + filled(blocks, split) - filled(blocks, left)
}

pub proof fn gaps_are_counted(blocks: [Block], slot: Int, left: Int, right: Int, index: Int) {
  require are_walls_around(blocks, slot, left, right), left <= index <= right
  claim vacancies_around(blocks, slot, blocks[index].start)
    == blocks[index].start - lowest_start(blocks, left, index)
  decreases index - left

  if index > left {
    gaps_are_counted(blocks, slot, left, right, index - 1)
    gap_is_counted(blocks, slot, left, right, index - 1)
  }
}

pub proof fn lifting_frees_its_slots(blocks: [Block], index: Int, size: Int) {
  require is_layout(blocks), 0 <= index < blocks.size
  require not blocks[index].is_wall, blocks[index].end() <= size
  claim vacancies_around(blocks.without(index), blocks[index].start, size)
    == vacancies_around(blocks, blocks[index].start, size) + blocks[index].width

  item = blocks[index]
  rest = blocks.without(index)

  prove every n in 0..size + 1 {
    vacancies_around(rest, item.start, n)
      == vacancies_around(blocks, item.start, n) + max(0, min(n, item.end()) - item.start)
  }
}

// The items before `split` have room left of a new one, and the rest have room right of it.
pub spec fn fits(
  blocks: [Block],
  left: Int,
  right: Int,
  split: Int,
  start: Int,
  width: Int,
) -> Bool {
  wall = blocks.get(right) else return false
  left < split <= right
    and lowest_start(blocks, left, split) <= start
    and start + width + filled(blocks, right) - filled(blocks, split) <= wall.start
}

// One way to clear the spot is to pack all the items between the walls against it.
pub proof fn fit_can_be_cleared(
  blocks: [Block],
  slot: Int,
  left: Int,
  right: Int,
  split: Int,
  start: Int,
  width: Int,
) {
  // A lemma's lists can be longer than code's, but `can_clear` needs the packed blocks in a List.
  // The package's own proofs infer this limit, and a caller's release doesn't.
  require blocks.size <= Size.max_items()
  require are_walls_around(blocks, slot, left, right)
  require width >= 1, fits(blocks, left, right, split, start, width)
  claim share_walls(blocks, slot, start) and can_clear(blocks, start, width)

  blocks_need_room(blocks, blocks, split, right)
  spot = Span { start, width }

  packed = range_list(0, blocks.size).map(i => packed_block(blocks, left, right, split, spot, i))
  neighbors_give_order(packed)
  prove packed[split - 1].end() <= start and start + width <= packed[split].start

  // This is the way to clear the spot that `can_clear` asks for.
  prove is_clearing(blocks, packed, spot)
}

proof fn neighbors_give_order(blocks: [Block]) {
  require every i in 1..blocks.size { blocks[i - 1].end() <= blocks[i].start }
  claim is_in_order(blocks)
}

// The block at an index, once the items between the walls are packed against the spot.
spec fn packed_block(
  blocks: [Block],
  left: Int,
  right: Int,
  split: Int,
  spot: Span,
  index: Int,
) -> Block {
  block = blocks.get(index) else Block { start: 0, width: 0, is_wall: true }
  start = packed_start(blocks, spot, split, index)
  is_size = 0 <= start <= Size.largest()  // A Block can't hold any other start.
  if left < index < right and is_size { Block { ..block, start } } else { block }
}

// Any way to clear a spot between the walls splits their items somewhere.
pub proof fn clearing_is_a_fit(
  blocks: [Block],
  slot: Int,
  left: Int,
  right: Int,
  start: Int,
  width: Int,
) {
  require are_walls_around(blocks, slot, left, right)
  require share_walls(blocks, slot, start), can_clear(blocks, start, width)
  claim any split in left + 1..right + 1 { fits(blocks, left, right, split, start, width) }

  prove every other: List<Block> {
    if is_clearing(blocks, other, Span { start, width }) {
      any split in left + 1..right + 1 { fits(blocks, left, right, split, start, width) }
    }
  } by {
    first_after = other.find_where(block => block.end() > start) else other.size
    blocks_need_room(blocks, other, left, first_after - 1)
    blocks_need_room(blocks, other, first_after, right)
  }
}
