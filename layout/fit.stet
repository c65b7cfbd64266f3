// Finds where an item can go, if it can't go exactly where it was aimed.
import ./fit_proofs { fits, lowest_start }
import ./geometry { Block, Direction, is_layout }
import ./rules { can_clear, is_as_near, share_walls, vacancies_around }

// Returns the start nearest to `slot` that a push can clear, between the same two walls. Returns
// none if they have too few vacancies between them. The slot is in the row, and isn't a wall.
pub fn nearest_start(blocks: [Block], slot: Size, width: Int, prefer: Direction) -> Size? {
  proved require is_layout(blocks) and width >= 1
  proved require blocks[0].end() <= slot < blocks[blocks.size - 1].start
  proved require every block in blocks { not (block.is_wall and block.start <= slot < block.end()) }
  spec size = blocks[blocks.size - 1].start
  claim (result is none) == (vacancies_around(blocks, slot, size) < width)
  claim if result is some(found) {
    share_walls(blocks, slot, found) and can_clear(blocks, found, width)
  }

  claim every other: Int {
    if share_walls(blocks, slot, other) and can_clear(blocks, other, width) {
      result is some(found) and is_as_near(slot, found, other, prefer)
    }
  }

  left_wall = blocks.find_last_where(block => block.is_wall and block.end() <= slot)
    else panic("a row starts with a wall")
  right_wall = blocks.find_where(block => block.is_wall and block.start > slot)
    else panic("a row ends with a wall")

  proof fit_proofs.nothing_beyond_is_counted(blocks, slot, left_wall, right_wall, size)
  var vacancies = 0
  for index in left_wall..right_wall {
    invariant 0 <= vacancies <= blocks[index].start
    invariant vacancies == vacancies_around(blocks, slot, blocks[index].start)
    invariant vacancies == blocks[index].start - lowest_start(blocks, left_wall, index)

    proof fit_proofs.gap_is_counted(blocks, slot, left_wall, right_wall, index)
    vacancies += blocks[index + 1].start - blocks[index].end()
  }

  prove every other: Int {
    if share_walls(blocks, slot, other) and can_clear(blocks, other, width) {
      any split in left_wall + 1..right_wall + 1 {
        fits(blocks, left_wall, right_wall, split, other, width)
      }
    }
  } by {
    fit_proofs.clearing_is_a_fit(blocks, slot, left_wall, right_wall, other, width)
  }

  if vacancies < width { return none }
  spare = vacancies - width

  // With the items before it packed against the left wall, the new one starts at `lowest`. From
  // there it can slide right by as many vacancies as are spare.
  var lowest = blocks[left_wall].end()
  var best = slot.clamp(lowest, lowest + spare)
  spec var best_split = left_wall + 1
  for index in left_wall + 1..right_wall {
    invariant 0 <= lowest <= blocks[index].start and 0 <= best <= max(slot, lowest)
    invariant lowest == lowest_start(blocks, left_wall, index) and best <= lowest + spare

    // The best start so far fits, and none that fits with an earlier split is nearer.
    invariant fits(blocks, left_wall, right_wall, best_split, best, width)
    invariant every split in left_wall + 1..index + 1 {
      every other: Int {
        if fits(blocks, left_wall, right_wall, split, other, width) {
          is_as_near(slot, best, other, prefer)
        }
      }
    }

    lowest += blocks[index].width
    start = slot.clamp(lowest, lowest + spare)
    gain = (best - slot).abs() - (start - slot).abs()
    if gain > 0 or (gain == 0 and prefer == :right) {
      best = start
      spec best_split = index + 1
    }
  }

  proof fit_proofs.fit_can_be_cleared(blocks, slot, left_wall, right_wall, best_split, best, width)
  best
}
