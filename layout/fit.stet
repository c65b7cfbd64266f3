// Finds where an item can go, if it can't go exactly where it was aimed.
import ./fit_proofs
import ./geometry { Block, Direction, is_layout }
import ./rules { vacancies_around }

// Returns the start nearest to `slot` that a push can clear, between the same two walls. Returns
// none if they have too few vacancies between them. The slot is in the row, and isn't a wall.
pub fn nearest_start(blocks: [Block], slot: Size, width: Int, prefer: Direction) -> Size? {
  proved require is_layout(blocks) and width >= 1
  proved require every block in blocks { not (block.is_wall and block.start <= slot < block.end()) }
  spec size = blocks[blocks.size - 1].start
  claim (result is none) == (vacancies_around(blocks, slot, size) < width)

  left_wall = blocks.find_last_where(block => block.is_wall and block.end() <= slot)
    else panic("a row starts with a wall")
  right_wall = blocks.find_where(block => block.is_wall and block.start > slot)
    else panic("a row ends with a wall")

  proof fit_proofs.nothing_beyond_is_counted(blocks, slot, left_wall, right_wall, size)
  var vacancies = 0
  for index in left_wall..right_wall {
    invariant 0 <= vacancies <= blocks[index].start
    invariant vacancies == vacancies_around(blocks, slot, blocks[index].start)

    proof fit_proofs.gap_is_counted(blocks, slot, left_wall, right_wall, index)
    vacancies += blocks[index + 1].start - blocks[index].end()
  }

  if vacancies < width { return none }
  spare = vacancies - width

  // With the items before it packed against the left wall, the new one starts at `lowest`. From
  // there it can slide right by as many vacancies as are spare.
  var lowest = blocks[left_wall].end()
  var best = slot.clamp(lowest, lowest + spare)
  for index in left_wall + 1..right_wall {
    invariant 0 <= lowest <= blocks[index].start and 0 <= best <= max(slot, lowest)

    lowest += blocks[index].width
    start = slot.clamp(lowest, lowest + spare)
    gain = (best - slot).abs() - (start - slot).abs()
    if gain > 0 or (gain == 0 and prefer == :right) { best = start }
  }

  best
}
