// Where the items and walls of a row stand. Vacancies aren't stored: they're what lies between.

// The slots from start up to, but not including, start + width.
pub data Span { start: Size, width: Size }

pub fn Span.end(self) -> Int { @start + @width }

// An item or a wall. Only a wall can have a width of 0, and it then stands just before its start.
pub data Block { start: Size, width: Size, is_wall: Bool }

pub fn Block.end(self) -> Int { @start + @width }

pub fn Block.span(self) -> Span { Span { start: @start, width: @width } }

// The blocks whose indexes are in low..high.
pub data Run { low: Size, high: Size }

// Finds the blocks that are in the way of a spot. If there are none, low is where a block on that
// spot belongs.
pub fn in_the_way(blocks: [Block], spot: Span) -> Run {
  low = blocks.partition_point(block => block.end() <= spot.start)
  high = blocks.partition_point(block => block.start < spot.end())

  // A wall of width 0 is both before and after an empty spot in the same place.
  Run { low, high: max(low, high) }
}

pub fn has_wall(blocks: [Block], run: Run) -> Bool {
  blocks[run.low..run.high].any(block => block.is_wall)
}

// Finds the index of the block that fills a slot.
pub fn covering(blocks: [Block], slot: Int) -> Size? {
  index = blocks.partition_point(block => block.end() <= slot)
  if index < blocks.size and blocks[index].start <= slot { index } else { none }
}
