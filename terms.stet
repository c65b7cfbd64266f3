// The terms that the calls' claims use to speak of a row and its items. Those that speak only of
// where blocks stand are in layout/rules.stet.

part of slots

// Why nothing could go on these slots, even if the row had no items.
spec fn Row.objection(self, at: Int, width: Int, least_width: Size) -> Refusal? {
  if width < least_width { return :too_narrow }
  if at < 0 or at + width > @size { return :outside_row }
  spot = Span { start: at, width }
  if any block in @blocks { block.is_wall and overlaps(block, spot) } { :on_wall } else { none }
}

// This row is `before` with a wall on the spot, which is added unless it was there already.
spec fn Row.is_after_walling(self, before: Row<T>, spot: Span) -> Bool {
  wall = Block { start: spot.start, width: spot.width, is_wall: true }
  if before.blocks.has(wall) { return identical(self, before) }
  @size == before.size and any index in 0..@blocks.size {
    @blocks[index] == wall
      and @blocks.without(index) == before.blocks
      and identical(@entries.without(index), before.entries)
  }
}

// This row is `before` with a new item on the spot. The others have kept their values, widths and
// order, and have made just these moves, which take them no further than they have to go.
spec fn Row.is_after_placing(self, before: Row<T>, value: T, spot: Span, made: [Move]) -> Bool {
  index = covering(@blocks, spot.start) else return false
  @blocks[index].span() == spot
    and @entries[index] is some(entry)
    and identical(entry.value, value)
    and entry.id == before.next_id
    and identical(@entries.without(index), before.entries)
    and @blocks.without(index) == after_moves(before.blocks, made)
    and make_room(before.blocks, made, spot)
}

// Each of the plan's items is where the plan found it.
spec fn Row.is_as_found(self, plan: ChangePlan) -> Bool {
  plan.item_ids.size == 1 + plan.moves.size
    and @has_item(plan.item_ids[0], plan.old_slots)
    and every turn, move in plan.moves {
      @has_item(plan.item_ids[1 + turn], Span { start: move.from, width: move.width })
    }
}

// Each of the plan's items is where the plan leaves it. `undo` runs this, so it isn't a `spec fn`.
fn Row.is_as_left(self, plan: ChangePlan) -> Bool {
  plan.item_ids.size == 1 + plan.moves.size
    and @has_item(plan.item_ids[0], plan.new_slots)
    and every turn, move in plan.moves {
      @has_item(plan.item_ids[1 + turn], Span { start: move.to, width: move.width })
    }
}

// The plan is for the item on this slot. Once that's lifted, the moves make room on its new slots.
spec fn Row.can_follow(self, slot: Int, plan: ChangePlan) -> Bool {
  item = @item_on(slot) else return false
  plan.old_slots == @blocks[item].span()
    and @is_as_found(plan)
    and make_room(@blocks.without(item), plan.moves, plan.new_slots)
}

// The preview of the request that a plan was made for.
spec fn Row.preview_again(self, plan: ChangePlan) -> ChangePlan fails Refusal {
  if plan.new_slots.width == plan.old_slots.width {
    @preview_drag(plan.old_slots.start, plan.new_slots.start, plan.prefer)
  } else {
    @preview_resize(plan.old_slots.start, plan.new_slots.width, plan.prefer)
  }
}

// The plan's items are where it left them, and a drag or a resize could have had its old slots.
spec fn Row.matches(self, plan: ChangePlan) -> Bool {
  @is_as_left(plan)
    and plan.old_slots.width > 0
    and plan.old_slots.end() <= @size
    and is_drag_or_resize(plan.old_slots, plan.new_slots)
}

// The item would land on a wall, or one that it pushed would land on a wall or pass one.
spec fn Row.has_wall_in_way_back(self, plan: ChangePlan) -> Bool {
  any wall in @blocks {
    wall.is_wall
      and (overlaps(wall, plan.old_slots) or any move in plan.moves { meets(move, wall) })
  }
}

// The plan matches the row. Once its item is lifted, the moves back can be made, and leave its old
// slots clear. If it was resized, every item and wall is still on its own side of those.
spec fn Row.can_undo(self, plan: ChangePlan, back: [Move]) -> Bool {
  item = @item_on(plan.new_slots.start) else return false
  rest = @blocks.without(item)
  after = after_moves(rest, back)
  @matches(plan)
    and can_each_be_made_once(rest, back)
    and is_clearing(rest, after, plan.old_slots)
    and (plan.old_slots.width == plan.new_slots.width or splits_at(after, plan.old_slots, item))
}

// This row is `before` with the value from the plan's old slots on its new ones. The other items
// have kept their values, widths and order, and have made just the plan's moves. If the item's
// width has changed, it has only gained or only lost slots, and has passed nothing.
spec fn Row.is_after_changing(self, before: Row<T>, plan: ChangePlan) -> Bool {
  from = before.item_on(plan.old_slots.start) else return false
  to = @item_on(plan.new_slots.start) else return false
  @size == before.size
    and @next_id == before.next_id
    and before.can_follow(plan.old_slots.start, plan)
    and @blocks[to].span() == plan.new_slots
    and is_drag_or_resize(plan.old_slots, plan.new_slots)
    and (plan.new_slots.width == plan.old_slots.width or to == from)
    and @blocks.without(to) == after_moves(before.blocks.without(from), plan.moves)
    and identical(@entries[to], before.entries[from])
    and identical(@entries.without(to), before.entries.without(from))
}

// This row is `before` with the value from the plan's new slots on its old ones. The other items
// have kept their values, widths and order, and have made just the moves back.
spec fn Row.is_after_undoing(self, before: Row<T>, plan: ChangePlan, back: [Move]) -> Bool {
  from = before.item_on(plan.new_slots.start) else return false
  to = @item_on(plan.old_slots.start) else return false
  @size == before.size
    and @next_id == before.next_id
    and @blocks[to].span() == plan.old_slots
    and @blocks.without(to) == after_moves(before.blocks.without(from), back)
    and identical(@entries[to], before.entries[from])
    and identical(@entries.without(to), before.entries.without(from))
}

// Every wall, and every item that doesn't have one of these ids, is just as it was in `before`.
spec fn Row.has_moved_only(self, before: Row<T>, ids: [ItemId]) -> Bool {
  every i, block in before.blocks {
    (before.entries[i] is some(entry) and ids.has(entry.id)) or @holds(block, before.entries[i])
  }
}

// Each item that the plan moved is back where it started, and those that it doesn't name have
// stayed.
spec fn Row.has_each_in_place(self, before: Row<T>, plan: ChangePlan) -> Bool {
  (every move in plan.moves {
    any i in 0..before.blocks.size {
      before.blocks[i] == Block { start: move.to, width: move.width, is_wall: false }
        and @holds(Block { ..before.blocks[i], start: move.from }, before.entries[i])
    }
  })
    and every i, block in before.blocks {
      if block.span() != plan.new_slots and every move in plan.moves { move.to != block.start } {
        @holds(block, before.entries[i])
      }
    }
}

// The row has this block, with this id and value in it.
spec fn Row.holds(self, block: Block, entry: Entry<T>?) -> Bool {
  any i in 0..@blocks.size { @blocks[i] == block and identical(@entries[i], entry) }
}
