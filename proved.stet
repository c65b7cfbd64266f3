// Laws about several calls, which are made as a user would make them. This file is only here for
// its proofs.

// This covers the whole package. In slots.stet, each importer's release would have to meet it too,
// and would be rejected, since our guards need claims that it doesn't prove.
must only panic explicitly

import ./slots { ChangePlan, Direction, Refusal, Row, Span }

// A plan that has just been previewed is accepted, and the item is then found on each of its slots.
pub fn preview_then_apply(edit row: Row<Text>, name: Text, at: Int, width: Int, prefer: Direction)
    fails Refusal {
  claim if (old row).preview(at, width, prefer) succeeds {
    succeeds and every slot in at..at + width { row.get(slot) == name }
  }

  plan = row.preview(at, width, prefer)
  row.apply(plan, name)
}

// An item can be placed at its nearest fit, whichever way the push is then asked to go.
pub fn fit_then_place(
  edit row: Row<Text>,
  name: Text,
  at: Int,
  width: Int,
  prefer_fit: Direction,
  prefer_push: Direction,
) fails Refusal {
  claim if (old row).nearest_fit(at, width, prefer_fit) returns fit {
    succeeds and every slot in fit..fit + width { row.get(slot) == name }
  }

  start = row.nearest_fit(at, width, prefer_fit)
  row.place(name, start, width, prefer_push)
}

// Whatever has happened to the row since a drag's preview, the plan applies exactly when the same
// request would give it now.
pub fn apply_earlier_drag(
  earlier: Row<Text>,
  edit row: Row<Text>,
  slot: Int,
  to: Int,
  prefer: Direction?,
) fails Refusal {
  claim if earlier.preview_drag(slot, to, prefer) returns shown {
    if (old row).preview_drag(slot, to, prefer) returns fresh { succeeds == (shown == fresh) }
  }

  claim if (old row).preview_drag(slot, to, prefer) fails _ { fails }

  row.apply_change(earlier.preview_drag(slot, to, prefer))
}

// The same goes for a resize.
pub fn apply_earlier_resize(
  earlier: Row<Text>,
  edit row: Row<Text>,
  slot: Int,
  width: Int,
  prefer: Direction,
) fails Refusal {
  claim if earlier.preview_resize(slot, width, prefer) returns shown {
    if (old row).preview_resize(slot, width, prefer) returns fresh { succeeds == (shown == fresh) }
  }

  claim if (old row).preview_resize(slot, width, prefer) fails _ { fails }

  row.apply_change(earlier.preview_resize(slot, width, prefer))
}

// An item can be dragged to its nearest fit, and its value is then found on each of those slots.
pub fn fit_then_drag(
  edit row: Row<Text>,
  slot: Int,
  to: Int,
  prefer_fit: Direction,
  prefer_push: Direction?,
) fails Refusal {
  claim if (old row).nearest_drag_fit(slot, to, prefer_fit) returns fit {
    succeeds
      and (old row).slot(slot) is some(:item(span))
      and every filled in fit..fit + span.width { row.get(filled) == (old row).get(slot) }
  }

  start = row.nearest_drag_fit(slot, to, prefer_fit)
  row.drag(slot, start, prefer_push)
}

// Whether or not there's room to widen an item, its value is still on every slot that it had.
pub fn widen(edit row: Row<Text>, slot: Int, width: Int, prefer: Direction) fails Refusal {
  claim if (old row).slot(slot) is some(:item(span)) and width >= span.width {
    every filled in span.start..span.end() { row.get(filled) == (old row).get(slot) }
  }

  row.resize(slot, width, prefer)
}

// Undoing straight after a drag always succeeds, and leaves the row exactly as it was.
pub fn drag_then_undo(edit row: Row<Text>, slot: Int, to: Int, prefer: Direction?) fails Refusal {
  claim identical(row, old row)
  claim if (old row).preview_drag(slot, to, prefer) succeeds { succeeds }

  plan = row.drag(slot, to, prefer)
  row.undo(plan)
}

// The same goes for a resize.
pub fn resize_then_undo(edit row: Row<Text>, slot: Int, width: Int, prefer: Direction)
    fails Refusal {
  claim identical(row, old row)
  claim if (old row).preview_resize(slot, width, prefer) succeeds { succeeds }

  plan = row.resize(slot, width, prefer)
  row.undo(plan)
}

// It also goes for any plan that `apply_change` accepts, however old its preview is.
pub fn apply_then_undo(edit row: Row<Text>, plan: ChangePlan) -> Bool {
  claim result and identical(row, old row)

  row.apply_change(plan) catch _ { return true }
  row.undo(plan) catch _ { return false }
  true
}

// Whatever has happened since a plan was made, its undo harms nothing that the plan doesn't name.
pub fn undo_later(edit row: Row<Text>, plan: ChangePlan) fails Refusal {
  claim every slot: Int {
    if (old row).slot(slot) is some(:wall(_)) { row.slot(slot) == (old row).slot(slot) }
  }

  claim every slot: Int {
    if (old row).slot(slot) is some(:item(span))
        and span != plan.new_slots
        and every move in plan.moves { move.to != span.start } {
      row.slot(slot) == (old row).slot(slot) and row.get(slot) == (old row).get(slot)
    }
  }

  // Each move that it does name ended on an item, whose value is now where the move began.
  claim if succeeds {
    every move in plan.moves {
      (old row).slot(move.to) == :item(Span { start: move.to, width: move.width })
        and row.slot(move.from) == :item(Span { start: move.from, width: move.width })
        and row.get(move.from) == (old row).get(move.to)
    }
  }

  row.undo(plan)
}

// A double click is harmless. Unless the plan changes nothing, the second call is stale.
pub fn apply_twice(edit row: Row<Text>, plan: ChangePlan) fails Refusal {
  claim if plan.old_slots != plan.new_slots { fails :stale_plan }

  row.apply_change(plan)
  row.apply_change(plan)
}

pub fn undo_twice(edit row: Row<Text>, plan: ChangePlan) -> Bool {
  claim if plan.old_slots != plan.new_slots { result }

  row.undo(plan) catch _ { return true }
  row.undo(plan) catch refusal { return refusal == :stale_plan }
  false
}

// However a plan has been damaged, its undo does to the item only what a drag or a resize could.
// It keeps its width, or else it only gains slots or only loses them.
pub fn undo_damaged(edit row: Row<Text>, plan: ChangePlan) fails Refusal {
  claim if succeeds {
    (old row).slot(plan.new_slots.start) is some(:item(was))
      and row.slot(plan.old_slots.start) is some(:item(now))
      and (now.width == was.width
        or (now.start <= was.start and was.end() <= now.end())
        or (was.start <= now.start and now.end() <= was.end()))
  }

  row.undo(plan)
}

// An edit through `get` changes that item's value, on all of its slots, and nothing else.
pub fn rename(edit row: Row<Text>, at: Int, name: Text) {
  claim never panics
  claim row.size == old row.size
    and row.items() == (old row).items()
    and row.walls() == (old row).walls()
  claim every slot: Int {
    if (old row).slot(at) is some(:item(span)) and span.start <= slot < span.end() {
      row.get(slot) == name
    } else {
      row.get(slot) == (old row).get(slot)
    }
  }

  if edit row.get(at) is some(item) { item = name }
}
