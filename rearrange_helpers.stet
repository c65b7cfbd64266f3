// The private code behind the calls in rearrange.stet. A caller's release may check one of these
// functions on its own, so each says all that it needs in a `proved require`.

part of slots

// The blocks that are left when one is lifted out.
fn lifted(blocks: [Block], index: Size) -> List<Block> {
  proved require is_layout(blocks) and index < blocks.size and not blocks[index].is_wall
  claim result == blocks.without(index) and growth.is_lifted(result, blocks[index].span(), index)

  var others = copy blocks
  others.remove(index)
  others
}

// Makes these the row's blocks. The item that was at index `from` is at `to` among them, so its
// entry follows it there.
fn Row.put_down(edit self, take blocks: List<Block>, from: Size, to: Size) {
  proved require from < @blocks.size and not @blocks[from].is_wall
  proved require is_layout(blocks) and 0 < to < blocks.size - 1 and not blocks[to].is_wall
  proved require rules.is_rearranged(@blocks.without(from), blocks.without(to))
  claim @size == old @size and @next_id == old @next_id and @blocks == old blocks
  claim identical(@entries[to], (old @entries)[from])
  claim identical(@entries.without(to), (old @entries).without(from))

  @blocks = blocks
  entry = @entries.remove(from)
  @entries.insert(to, entry)
}

// `item` has been lifted from among the others, at `index`.
fn find_resize(others: [Block], item: Span, index: Size, width: Int, prefer: Direction) -> Landing
    fails Refusal {
  proved require growth.is_lifted(others, item, index)
  claim if succeeds {
    result.spot.width == width
      and width > 0
      and result.push.split == index
      and search.is_push(others, result.spot, result.push)
  }

  claim if succeeds and width <= item.width {
    result.push.count() == 0
      and result.spot.start == if prefer == :left { item.end() - width } else { item.start }
  }

  claim if succeeds and width > item.width { includes(result.spot, item) }
  claim if width > item.width {
    every other: List<Block> {
      every slots: Span {
        if slots.width == width and is_way_to_grow(others, other, item, index, slots) {
          succeeds and growth_proofs.is_as_good(others, result, other, slots, prefer)
        }
      }
    }
  }

  if width < 1 { fail :too_narrow }
  if width > item.width {
    best = best_growth(others, item, index, width - item.width, prefer)
    prove every other: List<Block> {
      every slots: Span {
        if slots.width == width and is_way_to_grow(others, other, item, index, slots) {
          best is some(found) and growth_proofs.is_as_good(others, found, other, slots, prefer)
        }
      }
    } by {
      growth_proofs.nothing_is_better(others, item, index, best, other, slots, prefer)
    }

    return best else fail :no_room
  }

  start = if prefer == :left { item.end() - width } else { item.start }
  Landing { spot: Span { start, width }, push: Push { first: index, split: index, last: index } }
}

// Repeats the request that a plan was made for. One that keeps the width is taken as a drag, since
// a resize to the same width has the plan of a drag to the same start.
fn find_again(others: [Block], index: Size, plan: ChangePlan) -> Landing fails Refusal {
  proved require growth.is_lifted(others, plan.old_slots, index) and others[0].end() == 0

  if plan.new_slots.width == plan.old_slots.width {
    Landing { spot: plan.new_slots, push: find_push(others, plan.new_slots, plan.prefer) }
  } else {
    find_resize(others, plan.old_slots, index, plan.new_slots.width, plan.prefer)
  }
}

// The plan that takes the item at `index` to a spot, which the push clears among the others.
fn Row.plan_change(
  self,
  index: Size,
  others: [Block],
  spot: Span,
  push: Push,
  prefer: Direction,
) -> ChangePlan {
  proved require index < @blocks.size and not @blocks[index].is_wall
  proved require others == @blocks.without(index) and is_layout(others)
  proved require spot.width > 0 and search.is_push(others, spot, push)

  plan = ChangePlan {
    old_slots: @blocks[index].span(),
    new_slots: spot,
    prefer,
    moves: list_moves(others, spot, push),
    item_ids: @list_ids(index, push),
  }

  proof push_proofs.push_makes_room(others, spot, push, plan.moves)
  plan
}

// The ids of the item at `index`, and then of those that a push moves once it's lifted, in turn.
fn Row.list_ids(self, index: Size, push: Push) -> List<ItemId> {
  proved require index < @blocks.size and not @blocks[index].is_wall
  proved require push.first <= push.split <= push.last < @blocks.size
  proved require every i in push.first..push.last { not @blocks.without(index)[i].is_wall }
  claim result.size == 1 + push.count() and result[0] == @entries[index]?.id
  claim every turn in 0..push.count() {
    result[1 + turn] == @entries.without(index)[mover(push, turn)]?.id
  }

  List.filled_by(1 + push.count(), n => {
    if n == 0 { return @id_at(index) }
    among_others = mover(push, n - 1)
    @id_at(if among_others < index { among_others } else { among_others + 1 })
  })
}

fn Row.id_at(self, index: Int) -> ItemId {
  proved require 0 <= index < @blocks.size and not @blocks[index].is_wall

  @entries[index]?.id else panic("only an item is moved")
}

// Says whether this very item fills exactly these slots.
fn Row.has_item(self, id: ItemId, slots: Span) -> Bool {
  claim result == any i in 0..@blocks.size { @blocks[i].span() == slots and @entries[i]?.id == id }

  index = @item_on(slots.start) else return false
  @blocks[index].span() == slots and @id_at(index) == id
}

// A drag keeps its item's width, and a resize leaves the narrower slots within the wider.
fn is_drag_or_resize(from: Span, to: Span) -> Bool {
  claim result == (from.width == to.width or includes(from, to) or includes(to, from))

  (narrower, wider) = if from.width < to.width { (from, to) } else { (to, from) }
  from.width == to.width or (wider.start <= narrower.start and narrower.end() <= wider.end())
}

// Says what blocks an undo. A wall on any item's way back counts, and not just on the first that
// was blocked, since moving items wouldn't help.
fn Row.obstacle(self, plan: ChangePlan) -> Refusal {
  claim result == if @has_wall_in_way_back(plan) { :on_wall } else { :on_item }

  walls = @blocks.filter(block => block.is_wall)
  is_walled = overlaps_any(walls, plan.old_slots.start, plan.old_slots.end())
    or plan.moves.any(move => {
      overlaps_any(walls, min(move.from, move.to), max(move.from, move.to) + move.width)
    })

  if is_walled { :on_wall } else { :on_item }
}
