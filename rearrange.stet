// The calls that change the slots of an item that's already in the row: a drag, a resize, and the
// undo of either. Each lifts the item out, moves the others, and puts it down again.

part of slots

// What it takes to give an item new slots. If it's lifted out, the other items' moves are made one
// at a time in this order, and it's then put down, nothing ever lands on anything.
// It's only meant for the row that gave it, and for later copies of that row.
pub data ChangePlan {
  old_slots: Span,
  new_slots: Span,
  prefer: Direction,
  moves: List<Move>,
  // The item that's dragged or resized, and then the one that each move is for. A plan that names
  // no items is stale.
  item_ids: List<ItemId> = [],
}

// Works out how to make the item that fills `slot` start at `to`, which may be beyond other items
// and walls. With no preference, a tie sends the others back toward where it came from.
pub fn Row.preview_drag(self, slot: Int, to: Int, prefer: Direction? = none) -> ChangePlan
    fails Refusal {
  claim never panics
  claim if @item_on(slot) is none { fails :no_item }

  // The plan is for what was asked, and its moves make room there.
  claim if succeeds {
    @can_follow(slot, result)
      and result.new_slots.start == to
      and result.new_slots.width == result.old_slots.width
      and result.prefer == (prefer else if to > result.old_slots.start { :left } else { :right })
  }

  // An item can always stay where it is.
  claim if @item_on(slot) is some(item) and to == @blocks[item].start {
    succeeds and result.moves.is_empty()
  }

  // The rest is what `preview` claims, of the row without the item.
  claim if @item_on(slot) is some(item) {
    succeeds == can_clear(@blocks.without(item), to, @blocks[item].width)
  }

  claim if @item_on(slot) is some(item) and @objection(to, @blocks[item].width, 1) is not none {
    fails
  }

  claim if @item_on(slot) is some(item) and fails given {
    given == (@objection(to, @blocks[item].width, 1) else :no_room)
  }

  claim if @item_on(slot) is some(item) and succeeds {
    every other: List<Block> {
      if is_clearing(@blocks.without(item), other, result.new_slots) {
        is_no_better(@blocks.without(item), other, result.moves, result.prefer)
      }
    }
  }

  index = @item_on(slot) else fail :no_item
  old_slots = @blocks[index].span()
  others = lifted(@blocks, index)
  back: Direction = if to > old_slots.start { :left } else { :right }
  way = prefer else back

  proof push_proofs.staying_moves_nothing(others, old_slots)
  new_slots = @spot(to, old_slots.width, least_width: 1)
  push = find_push(others, new_slots, way)
  plan = @plan_change(index, others, new_slots, push, way)
  proof push_proofs.moves_are_counted(others, new_slots, push, plan.moves, way)
  plan
}

// Works out how to give the item that fills `slot` a new width. It grows whichever way moves the
// fewest other items, or shrinks by giving up slots on the preferred side.
pub fn Row.preview_resize(self, slot: Int, width: Int, prefer: Direction = :right) -> ChangePlan
    fails Refusal {
  claim never panics

  // The plan is for what was asked, and its moves make room there.
  claim if succeeds {
    @can_follow(slot, result) and result.new_slots.width == width and result.prefer == prefer
  }

  // When it's refused, and why.
  claim if @item_on(slot) is some(item) {
    if width < 1 {
      fails :too_narrow
    } else if vacancies_around(@blocks, @blocks[item].start, @size) < width - @blocks[item].width {
      fails :no_room
    } else {
      succeeds
    }
  } else {
    fails :no_item
  }

  // An item that doesn't grow keeps its edge on the side that isn't preferred, and nothing moves.
  claim if succeeds and width <= result.old_slots.width {
    result.moves.is_empty() and match prefer {
      :left => result.new_slots.end() == result.old_slots.end()
      :right => result.new_slots.start == result.old_slots.start
    }
  }

  // One that grows does so in a legal way.
  claim if @item_on(slot) is some(item) and width > @blocks[item].width and succeeds {
    rest = @blocks.without(item)
    is_way_to_grow(rest, after_moves(rest, result.moves), result.old_slots, item, result.new_slots)
  }

  // If there's any legal way to grow, there's a plan, and it's at least as good.
  claim if @item_on(slot) is some(item) and width > @blocks[item].width {
    rest = @blocks.without(item)
    every other: List<Block> {
      every slots: Span {
        if slots.width == width and is_way_to_grow(rest, other, @blocks[item].span(), item, slots) {
          succeeds
            and grows_as_well(
              rest,
              after_moves(rest, result.moves),
              result.new_slots,
              other,
              slots,
              prefer,
            )
        }
      }
    }
  }

  index = @item_on(slot) else fail :no_item
  old_slots = @blocks[index].span()
  others = lifted(@blocks, index)
  proof fit_proofs.lifting_frees_its_slots(@blocks, index, @size)
  Landing { spot, push } = find_resize(others, old_slots, index, width, prefer)
  plan = @plan_change(index, others, spot, push, prefer)
  proof turn_proofs.moves_work_in_turn(others, spot, push, plan.moves)
  plan
}

// Carries out a plan. It fails with :stale_plan unless a preview would give the same plan now, for
// the very same items.
pub fn Row.apply_change(edit self, plan: ChangePlan) fails Refusal {
  claim never panics

  // A plan is accepted exactly when a preview would give it now.
  claim if (old self).preview_again(plan) returns fresh { succeeds == (plan == fresh) }
  claim if (old self).preview_again(plan) fails _ { fails }
  claim if fails { fails :stale_plan and identical(self, old self) }

  // Where it leaves every item and wall. A plan that goes nowhere changes nothing.
  claim if succeeds { @is_after_changing(old self, plan) }
  claim if plan.new_slots == plan.old_slots { identical(self, old self) }

  // It moves no item that the plan isn't for. This goes by id, and `is_after_changing` by position.
  claim if succeeds { @has_moved_only(old self, plan.item_ids) } by {
    change_moves_only_its_items(old self, self, plan)
  }

  index = @item_on(plan.old_slots.start) else fail :stale_plan
  if @blocks[index].span() != plan.old_slots { fail :stale_plan }

  var blocks = lifted(@blocks, index)
  Landing { spot, push } = find_again(blocks, index, plan) catch _ { fail :stale_plan }
  if spot != plan.new_slots or list_moves(blocks, spot, push) != plan.moves { fail :stale_plan }
  if @list_ids(index, push) != plan.item_ids { fail :stale_plan }

  push_and_insert(edit blocks, spot, push)
  spec others = @blocks.without(index)
  proof push_proofs.push_makes_room(others, spot, push, plan.moves)
  proof turn_proofs.moves_work_in_turn(others, spot, push, plan.moves)
  @put_down(blocks, index, push.split)
}

// Previews a drag and applies it in one call, and returns the plan that it carried out.
pub fn Row.drag(edit self, slot: Int, to: Int, prefer: Direction? = none) -> ignorable ChangePlan
    fails Refusal {
  claim never panics
  claim terminates
  claim if fails { identical(self, old self) }
  claim if succeeds { @is_after_changing(old self, result) }

  // It answers as its preview does, so all that's claimed of that holds here too.
  claim if (old self).preview_drag(slot, to, prefer) returns shown { succeeds and result == shown }
  claim if (old self).preview_drag(slot, to, prefer) fails why { fails given and given == why }

  plan = @preview_drag(slot, to, prefer)
  @apply_change(plan)
  plan
}

// Previews a resize and applies it in one call, and returns the plan that it carried out.
pub fn Row.resize(
  edit self,
  slot: Int,
  width: Int,
  prefer: Direction = :right,
) -> ignorable ChangePlan fails Refusal {
  claim never panics
  claim terminates
  claim if fails { identical(self, old self) }
  claim if succeeds { @is_after_changing(old self, result) }

  // It answers as its preview does, so all that's claimed of that holds here too.
  claim if (old self).preview_resize(slot, width, prefer) returns shown {
    succeeds and result == shown
  }

  claim if (old self).preview_resize(slot, width, prefer) fails why { fails given and given == why }

  // It has as many items and walls on its left as it had.
  claim if succeeds { @item_on(result.new_slots.start) == (old self).item_on(slot) }

  plan = @preview_resize(slot, width, prefer)
  @apply_change(plan)
  plan
}

// Returns what `nearest_fit` would from slot `to`, for the item that fills `slot`, in the row
// without it.
pub fn Row.nearest_drag_fit(self, slot: Int, to: Int, prefer: Direction = :right) -> Size
    fails Refusal {
  claim never panics
  claim if @item_on(slot) is none { fails :no_item }

  // The rest is what `nearest_fit` claims, of the row without the item.
  claim if @item_on(slot) is some(item) and succeeds {
    rest = @blocks.without(item)
    share_walls(rest, to, result) and can_clear(rest, result, @blocks[item].width)
  }

  claim if @item_on(slot) is some(item) {
    rest = @blocks.without(item)
    every other: Int {
      if share_walls(rest, to, other) and can_clear(rest, other, @blocks[item].width) {
        succeeds and is_as_near(to, result, other, prefer)
      }
    }
  }

  claim if @item_on(slot) is some(item) {
    if @objection(to, 1, 1) is some(refusal) {
      fails given and given == refusal
    } else if vacancies_around(@blocks.without(item), to, @size) < @blocks[item].width {
      fails :no_room
    } else {
      succeeds
    }
  }

  index = @item_on(slot) else fail :no_item
  aim = @aim(to)
  nearest_start(lifted(@blocks, index), aim, @blocks[index].width, prefer) else fail :no_room
}

// Undoes a plan that was carried out, which needn't be the latest, and returns the other items'
// moves. It fails with :stale_plan unless its very items are where it left them, and a drag or a
// resize could have had its slots. Otherwise it fails with :on_wall if a wall blocks any item's way
// back, or with :on_item if only items do.
pub fn Row.undo(edit self, plan: ChangePlan) -> ignorable List<Move> fails Refusal {
  claim never panics
  claim terminates
  claim if fails { identical(self, old self) }

  // Which refusal it gives.
  claim if not (old self).matches(plan) {
    fails :stale_plan
  } else if (old self).has_wall_in_way_back(plan) {
    fails :on_wall
  } else if fails {
    fails :on_item
  }

  // When it succeeds, what it returns, and where that leaves every item and wall.
  claim succeeds == (old self).can_undo(plan, turned_around(plan.moves))
  claim if succeeds {
    takes_back(result, plan.moves) and @is_after_undoing(old self, plan, result)
  }

  // It moves no item that the plan isn't for. The claims above share `is_as_left` with the code, so
  // only this one would notice if that mixed up two items.
  claim if succeeds { @has_moved_only(old self, plan.item_ids) } by {
    undo_moves_only_its_items(old self, self, plan, result)
  }

  // This is `is_after_undoing` again, item by item. A caller's own claims about `get` and `slot`
  // may not be proved without it.
  claim if succeeds { @has_each_in_place(old self, plan) } by {
    each_is_in_place(old self, self, plan, result)
  }

  // It can't be undone again, unless it changes nothing. This too follows from the others, but it
  // saves a caller's release a long search.
  claim if succeeds and plan.old_slots != plan.new_slots { not @is_as_left(plan) } by {
    item_has_left(old self, self, plan, result)
  }

  // If nothing has happened since the plan was carried out, the row is as it was before that.
  claim every earlier: Row<T> {
    if (old self).is_after_changing(earlier, plan) { succeeds and identical(self, earlier) }
  } by {
    can_be_undone(earlier, old self, plan, turned_around(plan.moves))
  }

  index = @item_on(plan.new_slots.start) else fail :stale_plan
  if not @is_as_left(plan) { fail :stale_plan }

  spot = plan.old_slots
  if spot.width < 1 or spot.end() > @size { fail :stale_plan }
  if not is_drag_or_resize(spot, plan.new_slots) { fail :stale_plan }

  moves = turned_around(plan.moves)
  var blocks = make_moves(lifted(@blocks, index), moves) else fail @obstacle(plan)
  run = in_the_way(blocks, spot)
  if run.low < run.high { fail @obstacle(plan) }

  // Only a dragged item may pass anything, and a drag keeps its width.
  if run.low != index and spot.width != plan.new_slots.width { fail @obstacle(plan) }

  blocks.insert(run.low, Block { start: spot.start, width: spot.width, is_wall: false })
  @put_down(blocks, index, run.low)
  moves
}
