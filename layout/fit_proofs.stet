// Why the nearest start keeps the promises in rules.stet. None of this is compiled.
import ./geometry { Block, is_layout }
import ./rules { is_vacant, share_walls, vacancies_around }

// `left` and `right` are the indexes of the nearest wall on each side of a slot.
pub spec fn are_walls_around(blocks: [Block], slot: Int, left: Int, right: Int) -> Bool {
  is_layout(blocks)
    and 0 <= left < right < blocks.size
    and blocks[left].is_wall
    and blocks[right].is_wall
    and blocks[left].end() <= slot < blocks[right].start
    and every i in left + 1..right { not blocks[i].is_wall }
}

pub proof fn gap_is_counted(blocks: [Block], slot: Int, left: Int, right: Int, index: Int) {
  require are_walls_around(blocks, slot, left, right), left <= index < right
  claim vacancies_around(blocks, slot, blocks[index + 1].start)
    == vacancies_around(blocks, slot, blocks[index].start)
      + blocks[index + 1].start
      - blocks[index].end()

  block = blocks[index]
  next = blocks[index + 1]
  prove every other in block.start..next.start {
    (is_vacant(blocks, other) and share_walls(blocks, slot, other)) == (other >= block.end())
  }

  prove every size in block.start..next.start + 1 {
    vacancies_around(blocks, slot, size)
      == vacancies_around(blocks, slot, block.start) + max(0, size - block.end())
  }
}

pub proof fn nothing_beyond_is_counted(
  blocks: [Block],
  slot: Int,
  left: Int,
  right: Int,
  size: Int,
) {
  require are_walls_around(blocks, slot, left, right), blocks[right].start <= size
  claim vacancies_around(blocks, slot, blocks[left].start) == 0
  claim vacancies_around(blocks, slot, size) == vacancies_around(blocks, slot, blocks[right].start)

  prove every other in 0..blocks[left].start { not share_walls(blocks, slot, other) }
  prove every other in blocks[right].start..size { not share_walls(blocks, slot, other) }
}
