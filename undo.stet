// Takes back a drag or a resize. There's no search, since its plan says where everything was.

part of slots

// Undoes a plan that was carried out, which needn't be the latest, and returns the other items'
// moves. It fails with :stale_plan unless there are items where the plan left them, and each has a
// clear way back.
pub fn Row.undo(edit self, plan: ChangePlan) -> ignorable List<Move> fails Refusal {
  index = @item_on(plan.new_slots.start) else fail :stale_plan
  if @blocks[index].span() != plan.new_slots { fail :stale_plan }

  moves = turned_around(plan.moves)
  var blocks = make_moves(lifted(@blocks, index), moves) else fail :stale_plan

  spot = plan.old_slots
  if spot.width < 1 or spot.end() > @size { fail :stale_plan }
  run = in_the_way(blocks, spot)
  if run.low < run.high { fail :stale_plan }

  // Only a dragged item may pass anything, and a drag keeps its width.
  if run.low != index and spot.width != plan.new_slots.width { fail :stale_plan }

  blocks.insert(run.low, Block { start: spot.start, width: spot.width, is_wall: false })
  @blocks = blocks
  value = @values.remove(index)
  @values.insert(run.low, value)
  moves
}
