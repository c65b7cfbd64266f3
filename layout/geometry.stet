// Where the items and walls of a row stand. Vacancies aren't stored: they're what lies between.

pub type Direction = left | right

// The slots from start up to, but not including, start + width.
pub data Span { start: Size, width: Size }

pub fn Span.end(self) -> Int { @start + @width }

// An item or a wall. Only a wall can have a width of 0, and it then stands just before its start.
pub data Block { start: Size, width: Size, is_wall: Bool }

pub fn Block.end(self) -> Int { @start + @width }

pub fn Block.span(self) -> Span { Span { start: @start, width: @width } }

// The item that starts at slot `from` will start at `to`.
pub data Move { from: Size, to: Size, width: Size }

// The blocks whose indexes are in low..high.
pub data Run { low: Size, high: Size }

// Finds the blocks that are in the way of a spot. If there are none, low is where a block on that
// spot belongs.
pub fn in_the_way(blocks: [Block], spot: Span) -> Run {
  proved require is_in_order(blocks)
  claim is_run_at(blocks, spot, result)

  low = blocks.partition_point(block => block.end() <= spot.start)
  high = blocks.partition_point(block => block.start < spot.end())

  // A wall of width 0 is both before and after an empty spot in the same place.
  Run { low, high: max(low, high) }
}

pub fn has_wall(blocks: [Block], run: Run) -> Bool {
  require run.low <= run.high <= blocks.size

  blocks[run.low..run.high].any(block => block.is_wall)
}

// Says whether a block is on the slots in start..end, or between two of them.
pub fn overlaps_any(blocks: [Block], start: Int, end: Int) -> Bool {
  proved require is_in_order(blocks)
  claim result == any block in blocks { block.start < end and start < block.end() }

  index = blocks.partition_point(block => block.end() <= start)
  index < blocks.size and blocks[index].start < end
}

// Finds the index of the block that fills a slot.
pub fn covering(blocks: [Block], slot: Int) -> Size? {
  proved require is_in_order(blocks)
  claim if result is some(found) { found < blocks.size }
  claim every i, block in blocks { (result == i) == (block.start <= slot < block.end()) }

  index = blocks.partition_point(block => block.end() <= slot)
  if index < blocks.size and blocks[index].start <= slot { index } else { none }
}

// Each block ends before any later one starts, so none overlap.
pub spec fn is_in_order(blocks: [Block]) -> Bool {
  every j in 0..blocks.size {
    every i in 0..j { blocks[i].end() <= blocks[j].start }
  }
}

// The blocks are in order, with a wall at each end.
pub spec fn is_layout(blocks: [Block]) -> Bool {
  blocks.size >= 2
    and blocks[0].is_wall
    and blocks[blocks.size - 1].is_wall
    and is_in_order(blocks)
    and every block in blocks { block.is_wall or block.width > 0 }
}

pub spec fn overlaps(block: Block, spot: Span) -> Bool {
  block.start < spot.end() and spot.start < block.end()
}

// The run overlaps the spot, and the other blocks are wholly before or after it.
pub spec fn is_run_at(blocks: [Block], spot: Span, run: Run) -> Bool {
  run.low <= run.high <= blocks.size
    and (every i in 0..run.low { blocks[i].end() <= spot.start })
    and (every i in run.low..run.high { overlaps(blocks[i], spot) })
    and every i in run.high..blocks.size { spot.end() <= blocks[i].start }
}
