// Changes the slots of an item that's already in the row. The item is lifted out, the others are
// pushed as they would be for a new one, and it's put down again.

part of slots

// What it takes to give an item new slots. If it's lifted out, the other items' moves are made one
// at a time in this order, and it's then put down, nothing ever lands on anything.
// It's only meant for the row that gave it, and for later copies of that row.
pub data ChangePlan {
  old_slots: Span,
  new_slots: Span,
  prefer: Direction,
  moves: List<Move>,
  // The item that's dragged or resized, and then the one that each move is for. A plan that names
  // no items is stale.
  item_ids: List<ItemId> = [],
}

// Works out how to make the item that fills `slot` start at `to`, which may be beyond other items
// and walls. With no preference, a tie sends the others back toward where it came from.
pub fn Row.preview_drag(self, slot: Int, to: Int, prefer: Direction? = none) -> ChangePlan
    fails Refusal {
  claim never panics
  claim if @item_on(slot) is none { fails :no_item }
  claim if succeeds {
    @can_follow(slot, result)
      and result.new_slots.start == to
      and result.new_slots.width == result.old_slots.width
      and result.prefer == (prefer else if to > result.old_slots.start { :left } else { :right })
  }

  claim if @item_on(slot) is some(item) and to == @blocks[item].start {
    succeeds and result.moves.is_empty()
  }

  // The rest is what `preview` claims, of the row without the item.
  claim if @item_on(slot) is some(item) {
    succeeds == can_clear(@blocks.without(item), to, @blocks[item].width)
  }

  claim if @item_on(slot) is some(item) and @objection(to, @blocks[item].width, 1) is not none {
    fails
  }

  claim if @item_on(slot) is some(item) and fails given {
    given == (@objection(to, @blocks[item].width, 1) else :no_room)
  }

  claim if @item_on(slot) is some(item) and succeeds {
    every other: List<Block> {
      if is_clearing(@blocks.without(item), other, result.new_slots) {
        is_no_better(@blocks.without(item), other, result.moves, result.prefer)
      }
    }
  }

  index = @item_on(slot) else fail :no_item
  old_slots = @blocks[index].span()
  others = lifted(@blocks, index)
  back: Direction = if to > old_slots.start { :left } else { :right }
  way = prefer else back

  prove is_clearing(others, others, old_slots) and rules.count_moved(others, others) == 0
  new_slots = @spot(to, old_slots.width, least_width: 1)
  push = find_push(others, new_slots, way)
  plan = ChangePlan {
    old_slots,
    new_slots,
    prefer: way,
    moves: list_moves(others, new_slots, push),
    item_ids: @list_ids(index, push),
  }

  proof push_proofs.push_makes_room(others, new_slots, push, plan.moves)
  proof push_proofs.moves_are_counted(others, new_slots, push, plan.moves, way)
  plan
}

// Works out how to give the item that fills `slot` a new width. It grows whichever way moves the
// fewest other items, or shrinks by giving up slots on the preferred side.
pub fn Row.preview_resize(self, slot: Int, width: Int, prefer: Direction = :right) -> ChangePlan
    fails Refusal {
  claim never panics
  claim if succeeds {
    @can_follow(slot, result) and result.new_slots.width == width and result.prefer == prefer
  }

  claim if @item_on(slot) is some(item) {
    if width < 1 {
      fails :too_narrow
    } else if vacancies_around(@blocks, @blocks[item].start, @size) < width - @blocks[item].width {
      fails :no_room
    } else {
      succeeds
    }
  } else {
    fails :no_item
  }

  // An item that doesn't grow keeps its edge on the side that isn't preferred, and nothing moves.
  claim if succeeds and width <= result.old_slots.width {
    result.moves.is_empty() and match prefer {
      :left => result.new_slots.end() == result.old_slots.end()
      :right => result.new_slots.start == result.old_slots.start
    }
  }

  // One that grows does so in a legal way.
  claim if @item_on(slot) is some(item) and width > @blocks[item].width and succeeds {
    rest = @blocks.without(item)
    is_way_to_grow(rest, after_moves(rest, result.moves), result.old_slots, item, result.new_slots)
  }

  // If there's any legal way to grow, there's a plan, and it's at least as good.
  claim if @item_on(slot) is some(item) and width > @blocks[item].width {
    rest = @blocks.without(item)
    every other: List<Block> {
      every slots: Span {
        if slots.width == width and is_way_to_grow(rest, other, @blocks[item].span(), item, slots) {
          succeeds
            and grows_as_well(
              rest,
              after_moves(rest, result.moves),
              result.new_slots,
              other,
              slots,
              prefer,
            )
        }
      }
    }
  }

  index = @item_on(slot) else fail :no_item
  old_slots = @blocks[index].span()
  others = lifted(@blocks, index)
  proof fit_proofs.lifting_frees_its_slots(@blocks, index, @size)
  Landing { spot, push } = find_resize(others, old_slots, index, width, prefer)
  plan = ChangePlan {
    old_slots,
    new_slots: spot,
    prefer,
    moves: list_moves(others, spot, push),
    item_ids: @list_ids(index, push),
  }

  proof push_proofs.push_makes_room(others, spot, push, plan.moves)
  proof turn_proofs.moves_work_in_turn(others, spot, push, plan.moves)
  prove push_proofs.is_outcome(others, after_moves(others, plan.moves), spot, push)
  plan
}

// Carries out a plan. It fails with :stale_plan unless a preview would give the same plan now, for
// the very same items.
pub fn Row.apply_change(edit self, plan: ChangePlan) fails Refusal {
  claim never panics

  // A plan is accepted exactly when a preview would give it now.
  claim if (old self).preview_again(plan) returns fresh { succeeds == (plan == fresh) }
  claim if (old self).preview_again(plan) fails _ { fails }
  claim if fails { fails :stale_plan and identical(self, old self) }
  claim if succeeds { @is_after_changing(old self, plan) }
  claim if plan.new_slots == plan.old_slots { identical(self, old self) }
  claim if succeeds { @has_moved_only(old self, plan.item_ids) } by {
    change_moves_only_its_items(old self, self, plan)
  }

  index = @item_on(plan.old_slots.start) else fail :stale_plan
  if @blocks[index].span() != plan.old_slots { fail :stale_plan }

  var blocks = lifted(@blocks, index)
  Landing { spot, push } = find_again(blocks, index, plan) catch _ { fail :stale_plan }
  if spot != plan.new_slots or list_moves(blocks, spot, push) != plan.moves { fail :stale_plan }
  if @list_ids(index, push) != plan.item_ids { fail :stale_plan }

  push_and_insert(edit blocks, spot, push)
  @blocks = blocks
  entry = @entries.remove(index)
  @entries.insert(push.split, entry)

  spec others = (old @blocks).without(index)
  proof push_proofs.push_makes_room(others, spot, push, plan.moves)
  proof turn_proofs.moves_work_in_turn(others, spot, push, plan.moves)
}

// Previews a drag and applies it in one call, and returns the plan that it carried out.
pub fn Row.drag(edit self, slot: Int, to: Int, prefer: Direction? = none) -> ignorable ChangePlan
    fails Refusal {
  claim never panics
  claim terminates
  claim if fails { identical(self, old self) }
  claim if succeeds { @is_after_changing(old self, result) }
  claim if (old self).preview_drag(slot, to, prefer) returns shown { succeeds and result == shown }
  claim if (old self).preview_drag(slot, to, prefer) fails why { fails given and given == why }

  plan = @preview_drag(slot, to, prefer)
  @apply_change(plan)
  plan
}

// Previews a resize and applies it in one call, and returns the plan that it carried out.
pub fn Row.resize(
  edit self,
  slot: Int,
  width: Int,
  prefer: Direction = :right,
) -> ignorable ChangePlan fails Refusal {
  claim never panics
  claim terminates
  claim if fails { identical(self, old self) }
  claim if succeeds { @is_after_changing(old self, result) }
  claim if (old self).preview_resize(slot, width, prefer) returns shown {
    succeeds and result == shown
  }

  claim if (old self).preview_resize(slot, width, prefer) fails why { fails given and given == why }

  // It has as many items and walls on its left as it had.
  claim if succeeds { @item_on(result.new_slots.start) == (old self).item_on(slot) }

  plan = @preview_resize(slot, width, prefer)
  @apply_change(plan)
  plan
}

// Returns what `nearest_fit` would from slot `to`, for the item that fills `slot`, in the row
// without it.
pub fn Row.nearest_drag_fit(self, slot: Int, to: Int, prefer: Direction = :right) -> Size
    fails Refusal {
  claim never panics
  claim if @item_on(slot) is none { fails :no_item }

  // The rest is what `nearest_fit` claims, of the row without the item.
  claim if @item_on(slot) is some(item) and succeeds {
    rest = @blocks.without(item)
    share_walls(rest, to, result) and can_clear(rest, result, @blocks[item].width)
  }

  claim if @item_on(slot) is some(item) {
    rest = @blocks.without(item)
    every other: Int {
      if share_walls(rest, to, other) and can_clear(rest, other, @blocks[item].width) {
        succeeds and is_as_near(to, result, other, prefer)
      }
    }
  }

  claim if @item_on(slot) is some(item) {
    if @objection(to, 1, 1) is some(refusal) {
      fails given and given == refusal
    } else if vacancies_around(@blocks.without(item), to, @size) < @blocks[item].width {
      fails :no_room
    } else {
      succeeds
    }
  }

  index = @item_on(slot) else fail :no_item
  target = @slot(to) else fail :outside_row
  if target is :wall(_) { fail :on_wall }
  nearest_start(lifted(@blocks, index), to, @blocks[index].width, prefer) else fail :no_room
}

// Finds the index of the block that fills a slot, if that's an item.
fn Row.item_on(self, slot: Int) -> Size? {
  claim if result is some(found) { found < @blocks.size }
  claim every i, block in @blocks {
    (result == i) == (not block.is_wall and block.start <= slot < block.end())
  }

  index = try covering(@blocks, slot)
  if @blocks[index].is_wall { none } else { index }
}

// Says whether this very item fills exactly these slots.
fn Row.has_item(self, id: ItemId, slots: Span) -> Bool {
  claim result == any i in 0..@blocks.size { @blocks[i].span() == slots and @entries[i]?.id == id }

  index = @item_on(slots.start) else return false
  @blocks[index].span() == slots and @id_at(index) == id
}

// The ids of the item at `index`, and then of those that a push moves once it's lifted, in turn.
// A caller's release may check this and `id_at` on their own, so each says all that it needs.
fn Row.list_ids(self, index: Size, push: Push) -> List<ItemId> {
  proved require index < @blocks.size and not @blocks[index].is_wall
  proved require push.first <= push.split <= push.last < @blocks.size
  proved require every i in push.first..push.last { not @blocks.without(index)[i].is_wall }
  claim result.size == 1 + push.count() and result[0] == @entries[index]?.id
  claim every turn in 0..push.count() {
    result[1 + turn] == @entries.without(index)[mover(push, turn)]?.id
  }

  List.filled_by(1 + push.count(), n => {
    if n == 0 { return @id_at(index) }
    among_others = mover(push, n - 1)
    @id_at(if among_others < index { among_others } else { among_others + 1 })
  })
}

fn Row.id_at(self, index: Int) -> ItemId {
  proved require 0 <= index < @blocks.size and not @blocks[index].is_wall

  @entries[index]?.id else panic("only an item is moved")
}

// The blocks that are left when one is lifted out.
fn lifted(blocks: [Block], index: Size) -> List<Block> {
  proved require is_layout(blocks) and index < blocks.size and not blocks[index].is_wall
  claim result == blocks.without(index) and growth.is_lifted(result, blocks[index].span(), index)

  var others = copy blocks
  others.remove(index)
  others
}

// `item` has been lifted from among the others, at `index`.
fn find_resize(others: [Block], item: Span, index: Size, width: Int, prefer: Direction) -> Landing
    fails Refusal {
  proved require growth.is_lifted(others, item, index)
  claim if succeeds {
    result.spot.width == width
      and width > 0
      and result.push.split == index
      and search.is_push(others, result.spot, result.push)
  }

  claim if succeeds and width <= item.width {
    result.push.count() == 0
      and result.spot.start == if prefer == :left { item.end() - width } else { item.start }
  }

  claim if succeeds and width > item.width { includes(result.spot, item) }
  claim if width > item.width {
    every other: List<Block> {
      every slots: Span {
        if slots.width == width and is_way_to_grow(others, other, item, index, slots) {
          succeeds and growth_proofs.is_as_good(others, result, other, slots, prefer)
        }
      }
    }
  }

  if width < 1 { fail :too_narrow }
  if width > item.width {
    best = best_growth(others, item, index, width - item.width, prefer)
    prove every other: List<Block> {
      every slots: Span {
        if slots.width == width and is_way_to_grow(others, other, item, index, slots) {
          best is some(found) and growth_proofs.is_as_good(others, found, other, slots, prefer)
        }
      }
    } by {
      growth_proofs.nothing_is_better(others, item, index, best, other, slots, prefer)
    }

    return best else fail :no_room
  }

  start = if prefer == :left { item.end() - width } else { item.start }
  Landing { spot: Span { start, width }, push: Push { first: index, split: index, last: index } }
}

// Repeats the request that a plan was made for. One that keeps the width is taken as a drag, since
// a resize to the same width has the plan of a drag to the same start.
fn find_again(others: [Block], index: Size, plan: ChangePlan) -> Landing fails Refusal {
  proved require growth.is_lifted(others, plan.old_slots, index) and others[0].end() == 0

  if plan.new_slots.width == plan.old_slots.width {
    Landing { spot: plan.new_slots, push: find_push(others, plan.new_slots, plan.prefer) }
  } else {
    find_resize(others, plan.old_slots, index, plan.new_slots.width, plan.prefer)
  }
}

// The plan is for the item on this slot. Once that's lifted, the moves make room on its new slots.
spec fn Row.can_follow(self, slot: Int, plan: ChangePlan) -> Bool {
  item = @item_on(slot) else return false
  plan.old_slots == @blocks[item].span()
    and @is_as_found(plan)
    and make_room(@blocks.without(item), plan.moves, plan.new_slots)
}

// Each of the plan's items is where the plan found it.
spec fn Row.is_as_found(self, plan: ChangePlan) -> Bool {
  plan.item_ids.size == 1 + plan.moves.size
    and @has_item(plan.item_ids[0], plan.old_slots)
    and every turn, move in plan.moves {
      @has_item(plan.item_ids[1 + turn], Span { start: move.from, width: move.width })
    }
}

// The preview of the request that a plan was made for. Only claims call this.
fn Row.preview_again(self, plan: ChangePlan) -> ChangePlan fails Refusal {
  if plan.new_slots.width == plan.old_slots.width {
    @preview_drag(plan.old_slots.start, plan.new_slots.start, plan.prefer)
  } else {
    @preview_resize(plan.old_slots.start, plan.new_slots.width, plan.prefer)
  }
}

// This row is `before` with the value from the plan's old slots on its new ones. The other items
// have kept their values, widths and order, and have made just the plan's moves. If the item's
// width has changed, it has only gained or only lost slots, and has passed nothing.
spec fn Row.is_after_changing(self, before: Row<T>, plan: ChangePlan) -> Bool {
  from = before.item_on(plan.old_slots.start) else return false
  to = @item_on(plan.new_slots.start) else return false
  @size == before.size
    and @next_id == before.next_id
    and before.can_follow(plan.old_slots.start, plan)
    and @blocks[to].span() == plan.new_slots
    and is_drag_or_resize(plan.old_slots, plan.new_slots)
    and (plan.new_slots.width == plan.old_slots.width or to == from)
    and @blocks.without(to) == after_moves(before.blocks.without(from), plan.moves)
    and identical(@entries[to], before.entries[from])
    and identical(@entries.without(to), before.entries.without(from))
}

// Every wall, and every item that doesn't have one of these ids, is just as it was in `before`.
spec fn Row.has_moved_only(self, before: Row<T>, ids: [ItemId]) -> Bool {
  every i, block in before.blocks {
    (before.entries[i] is some(entry) and ids.has(entry.id)) or @holds(block, before.entries[i])
  }
}
