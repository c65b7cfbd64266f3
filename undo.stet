// Takes back a drag or a resize. There's no search, since its plan says where everything was.

part of slots

// Undoes a plan that was carried out, which needn't be the latest, and returns the other items'
// moves. It fails with :stale_plan unless its very items are where it left them, and a drag or a
// resize could have had its slots. Otherwise it fails with :on_wall if a wall blocks any item's way
// back, or with :on_item if only items do.
pub fn Row.undo(edit self, plan: ChangePlan) -> ignorable List<Move> fails Refusal {
  claim never panics
  claim terminates
  claim if fails { identical(self, old self) }
  claim if not (old self).matches(plan) {
    fails :stale_plan
  } else if (old self).has_wall_in_way_back(plan) {
    fails :on_wall
  } else if fails {
    fails :on_item
  }

  claim succeeds == (old self).can_undo(plan, turned_around(plan.moves))
  claim if succeeds {
    takes_back(result, plan.moves) and @is_after_undoing(old self, plan, result)
  }

  claim if succeeds { @has_each_in_place(old self, plan) } by {
    each_is_in_place(old self, self, plan, result)
  }

  claim if succeeds { @has_moved_only(old self, plan.item_ids) } by {
    undo_moves_only_its_items(old self, self, plan, result)
  }

  // It can't be undone again, unless it changes nothing.
  claim if succeeds and plan.old_slots != plan.new_slots { not @is_as_left(plan) } by {
    item_has_left(old self, self, plan, result)
  }

  // If nothing has happened since the plan was carried out, the row is as it was before that.
  claim every earlier: Row<T> {
    if (old self).is_after_changing(earlier, plan) { succeeds and identical(self, earlier) }
  } by {
    can_be_undone(earlier, old self, plan, turned_around(plan.moves))
  }

  index = @item_on(plan.new_slots.start) else fail :stale_plan
  if not @is_as_left(plan) { fail :stale_plan }

  spot = plan.old_slots
  if spot.width < 1 or spot.end() > @size { fail :stale_plan }
  if not is_drag_or_resize(spot, plan.new_slots) { fail :stale_plan }

  moves = turned_around(plan.moves)
  var blocks = make_moves(lifted(@blocks, index), moves) else fail @obstacle(plan)
  run = in_the_way(blocks, spot)
  if run.low < run.high { fail @obstacle(plan) }

  // Only a dragged item may pass anything, and a drag keeps its width.
  if run.low != index and spot.width != plan.new_slots.width { fail @obstacle(plan) }

  blocks.insert(run.low, Block { start: spot.start, width: spot.width, is_wall: false })
  @blocks = blocks
  entry = @entries.remove(index)
  @entries.insert(run.low, entry)
  moves
}

// Says whether each of the plan's items is exactly where the plan leaves it.
fn Row.is_as_left(self, plan: ChangePlan) -> Bool {
  plan.item_ids.size == 1 + plan.moves.size
    and @has_item(plan.item_ids[0], plan.new_slots)
    and every turn, move in plan.moves {
      @has_item(plan.item_ids[1 + turn], Span { start: move.to, width: move.width })
    }
}

// A drag keeps its item's width, and a resize leaves the narrower slots within the wider.
fn is_drag_or_resize(from: Span, to: Span) -> Bool {
  claim result == (from.width == to.width or includes(from, to) or includes(to, from))

  (narrower, wider) = if from.width < to.width { (from, to) } else { (to, from) }
  from.width == to.width or (wider.start <= narrower.start and narrower.end() <= wider.end())
}

// Says what blocks an undo. A wall on any item's way back counts, and not just on the first that
// was blocked, since moving items wouldn't help.
fn Row.obstacle(self, plan: ChangePlan) -> Refusal {
  claim result == if @has_wall_in_way_back(plan) { :on_wall } else { :on_item }

  walls = @blocks.filter(block => block.is_wall)
  is_walled = overlaps_any(walls, plan.old_slots.start, plan.old_slots.end())
    or plan.moves.any(move => {
      overlaps_any(walls, min(move.from, move.to), max(move.from, move.to) + move.width)
    })

  if is_walled { :on_wall } else { :on_item }
}

// The plan's items are where it left them, and a drag or a resize could have had its old slots.
spec fn Row.matches(self, plan: ChangePlan) -> Bool {
  @is_as_left(plan)
    and plan.old_slots.width > 0
    and plan.old_slots.end() <= @size
    and is_drag_or_resize(plan.old_slots, plan.new_slots)
}

// The item would land on a wall, or one that it pushed would land on a wall or pass one.
spec fn Row.has_wall_in_way_back(self, plan: ChangePlan) -> Bool {
  any wall in @blocks {
    wall.is_wall
      and (overlaps(wall, plan.old_slots) or any move in plan.moves { meets(move, wall) })
  }
}

// The plan matches the row. Once its item is lifted, the moves back can be made, and leave its old
// slots clear. If it was resized, every item and wall is still on its own side of those.
spec fn Row.can_undo(self, plan: ChangePlan, back: [Move]) -> Bool {
  item = @item_on(plan.new_slots.start) else return false
  rest = @blocks.without(item)
  after = after_moves(rest, back)
  @matches(plan)
    and can_each_be_made_once(rest, back)
    and is_clearing(rest, after, plan.old_slots)
    and (plan.old_slots.width == plan.new_slots.width or splits_at(after, plan.old_slots, item))
}

// This row is `before` with the value from the plan's new slots on its old ones. The other items
// have kept their values, widths and order, and have made just the moves back.
spec fn Row.is_after_undoing(self, before: Row<T>, plan: ChangePlan, back: [Move]) -> Bool {
  from = before.item_on(plan.new_slots.start) else return false
  to = @item_on(plan.old_slots.start) else return false
  @size == before.size
    and @next_id == before.next_id
    and @blocks[to].span() == plan.old_slots
    and @blocks.without(to) == after_moves(before.blocks.without(from), back)
    and identical(@entries[to], before.entries[from])
    and identical(@entries.without(to), before.entries.without(from))
}

// Each item that the plan moved is back where it started, and those that it doesn't name have
// stayed.
spec fn Row.has_each_in_place(self, before: Row<T>, plan: ChangePlan) -> Bool {
  (every move in plan.moves {
    any i in 0..before.blocks.size {
      before.blocks[i] == Block { start: move.to, width: move.width, is_wall: false }
        and @holds(Block { ..before.blocks[i], start: move.from }, before.entries[i])
    }
  })
    and every i, block in before.blocks {
      if block.span() != plan.new_slots and every move in plan.moves { move.to != block.start } {
        @holds(block, before.entries[i])
      }
    }
}

spec fn Row.holds(self, block: Block, entry: Entry<T>?) -> Bool {
  any i in 0..@blocks.size { @blocks[i] == block and identical(@entries[i], entry) }
}

proof fn each_is_in_place<T: Owned>(before: Row<T>, row: Row<T>, plan: ChangePlan, back: [Move]) {
  require takes_back(back, plan.moves), before.can_undo(plan, back)
  require row.is_after_undoing(before, plan, back)
  claim row.has_each_in_place(before, plan)

  from = before.item_on(plan.new_slots.start) else 0
  to = row.item_on(plan.old_slots.start) else 0
  rest = before.blocks.without(from)
  after = after_moves(rest, back)
  prove every i in 0..rest.size {
    source = if i < from { i } else { i + 1 }
    target = if i < to { i } else { i + 1 }
    before.blocks[source] == rest[i]
      and row.blocks[target] == after[i]
      and identical(row.entries[target], before.entries[source])
  }

  prove every turn in 0..plan.moves.size {
    any i in 0..rest.size { rules.is_move_of(rest, after, i, back[back.size - 1 - turn]) }
  }

  prove every i, block in before.blocks {
    if i != from and every move in plan.moves { move.to != block.start } {
      row.holds(block, before.entries[i])
    }
  } by {
    among_rest = if i < from { i } else { i - 1 }
    prove after[among_rest] == rest[among_rest]
  }
}

proof fn can_be_undone<T: Owned>(earlier: Row<T>, row: Row<T>, plan: ChangePlan, back: [Move]) {
  require row.is_after_changing(earlier, plan), takes_back(back, plan.moves)
  claim row.can_undo(plan, back)
  claim earlier.is_after_undoing(row, plan, back)

  from = earlier.item_on(plan.old_slots.start) else 0
  rest = earlier.blocks.without(from)
  given_move_proofs.moves_can_be_taken_back(rest, plan.moves, back)
  ids_follow_their_items(earlier, row, plan)
}
