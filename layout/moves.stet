// Carries out a push.
import ./geometry { Block, Span }
import ./search { Push }

// Packs the pushed items against the spot, and puts a new item's block on it.
pub fn push_and_insert(edit blocks: List<Block>, spot: Span, push: Push) {
  starts = new_starts(blocks, spot, push)
  for offset, start in starts { blocks[push.first + offset].start = start }
  blocks.insert(push.split, Block { start: spot.start, width: spot.width, is_wall: false })
}

// Where each pushed item ends up, from left to right.
fn new_starts(blocks: [Block], spot: Span, push: Push) -> List<Size> {
  var starts = List<Size>(), edge: Int = spot.start
  for index in push.first..push.split { edge -= blocks[index].width }
  for index in push.first..push.last {
    if index == push.split { edge += spot.width }
    starts.push(edge)
    edge += blocks[index].width
  }

  starts
}
