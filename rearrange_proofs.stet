// The lemmas behind the claims in rearrange.stet. None of this is compiled.

part of slots

// Each move is for one of the plan's items, so no other item moves.
proof fn change_moves_only_its_items<T: Owned>(before: Row<T>, row: Row<T>, plan: ChangePlan) {
  require row.is_after_changing(before, plan)
  claim row.has_moved_only(before, plan.item_ids)

  from = before.item_on(plan.old_slots.start) else 0
  to = row.item_on(plan.new_slots.start) else 0
  others_stay(before, row, from, to, plan.moves, plan.item_ids)
}

// The same goes for the moves back.
proof fn undo_moves_only_its_items<T: Owned>(
  before: Row<T>,
  row: Row<T>,
  plan: ChangePlan,
  back: [Move],
) {
  require takes_back(back, plan.moves), before.can_undo(plan, back)
  require row.is_after_undoing(before, plan, back)
  claim row.has_moved_only(before, plan.item_ids)

  from = before.item_on(plan.new_slots.start) else 0
  to = row.item_on(plan.old_slots.start) else 0
  prove every move in plan.moves { before.is_named(move.to, plan.item_ids) }
  prove every turn, move in back { before.is_named(move.from, plan.item_ids) } by {
    prove before.is_named(plan.moves[back.size - 1 - turn].to, plan.item_ids)
  }

  others_stay(before, row, from, to, back, plan.item_ids)
}

// One item has gone from index `from` to index `to`, and the rest have made just these moves.
proof fn others_stay<T: Owned>(
  before: Row<T>,
  row: Row<T>,
  from: Int,
  to: Int,
  moves: [Move],
  ids: [ItemId],
) {
  require 0 <= from < before.blocks.size, 0 <= to < row.blocks.size
  require row.blocks.without(to) == after_moves(before.blocks.without(from), moves)
  require identical(row.entries.without(to), before.entries.without(from))
  require rules.is_rearranged(before.blocks.without(from), row.blocks.without(to))
  require rules.are_the_moves(before.blocks.without(from), row.blocks.without(to), moves)
  require before.entries[from] is some(entry) and ids.has(entry.id)
  require every move in moves { before.is_named(move.from, ids) }
  claim row.has_moved_only(before, ids)

  rest = before.blocks.without(from)
  after = row.blocks.without(to)
  prove every i, block in before.blocks {
    if not (before.entries[i] is some(named) and ids.has(named.id)) {
      row.holds(block, before.entries[i])
    }
  } by {
    among_rest = if i < from { i } else { i - 1 }
    prove rest[among_rest] == block and after[among_rest] == block
  }
}

// The item that starts on this slot has one of the ids.
spec fn Row.is_named(self, start: Int, ids: [ItemId]) -> Bool {
  every i, block in @blocks {
    if block.start == start and @entries[i] is some(entry) { ids.has(entry.id) }
  }
}

// A block's index among the rest is the same before and after, which says where it ends up.
proof fn each_is_in_place<T: Owned>(before: Row<T>, row: Row<T>, plan: ChangePlan, back: [Move]) {
  require takes_back(back, plan.moves), before.can_undo(plan, back)
  require row.is_after_undoing(before, plan, back)
  claim row.has_each_in_place(before, plan)

  from = before.item_on(plan.new_slots.start) else 0
  to = row.item_on(plan.old_slots.start) else 0
  rest = before.blocks.without(from)
  after = after_moves(rest, back)
  prove every i in 0..rest.size {
    source = if i < from { i } else { i + 1 }
    target = if i < to { i } else { i + 1 }
    before.blocks[source] == rest[i]
      and row.blocks[target] == after[i]
      and identical(row.entries[target], before.entries[source])
  }

  prove every turn in 0..plan.moves.size {
    any i in 0..rest.size { rules.is_move_of(rest, after, i, back[back.size - 1 - turn]) }
  }

  prove every i, block in before.blocks {
    if i != from and every move in plan.moves { move.to != block.start } {
      row.holds(block, before.entries[i])
    }
  } by {
    among_rest = if i < from { i } else { i - 1 }
    prove after[among_rest] == rest[among_rest]
  }
}

// No two items share an id, so one that's on its old slots isn't on its new ones too.
proof fn item_has_left<T: Owned>(before: Row<T>, row: Row<T>, plan: ChangePlan, back: [Move]) {
  require before.is_as_left(plan), row.is_after_undoing(before, plan, back)
  require plan.old_slots != plan.new_slots
  claim not row.is_as_left(plan)
}

// A plan that has just been carried out can be undone, which gives the earlier row.
proof fn can_be_undone<T: Owned>(earlier: Row<T>, row: Row<T>, plan: ChangePlan, back: [Move]) {
  require row.is_after_changing(earlier, plan), takes_back(back, plan.moves)
  claim row.can_undo(plan, back)
  claim earlier.is_after_undoing(row, plan, back)

  from = earlier.item_on(plan.old_slots.start) else 0
  rest = earlier.blocks.without(from)
  given_move_proofs.moves_can_be_taken_back(rest, plan.moves, back)
  ids_follow_their_items(earlier, row, plan)
}

// Once a plan is carried out, each of its ids is where the plan leaves that item.
proof fn ids_follow_their_items<T: Owned>(earlier: Row<T>, row: Row<T>, plan: ChangePlan) {
  require row.is_after_changing(earlier, plan)
  claim row.is_as_left(plan)

  from = earlier.item_on(plan.old_slots.start) else 0
  to = row.item_on(plan.new_slots.start) else 0
  rest = earlier.blocks.without(from)
  after = after_moves(rest, plan.moves)
  prove every turn, move in plan.moves {
    every i in 0..rest.size {
      if rules.is_move_of(rest, after, i, move) {
        row.has_item(plan.item_ids[1 + turn], Span { start: move.to, width: move.width })
      }
    }
  } by {
    source = if i < from { i } else { i + 1 }
    target = if i < to { i } else { i + 1 }
    prove earlier.blocks[source] == rest[i] and row.blocks[target] == after[i]
  }
}
