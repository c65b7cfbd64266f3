// Helpers for the tests of plans and undos.
import slots { ChangePlan, ItemId, Move, Refusal, Row }
import ./pictures { picture_of, row_of }

// Where each move starts and ends.
pub fn steps(moves: [Move]) -> List<(Int, Int)> { moves.map(move => (move.from, move.to)) }

// A plan from another row would be stale just for its ids. This makes it a plan for the items that
// stand where it starts, as if edits had brought its own items there.
pub fn starting_in(row: Row<Char>, plan: ChangePlan) -> ChangePlan {
  ChangePlan { ..plan, item_ids: ids_on(row, [plan.old_slots.start] + plan.moves.map(m => m.from)) }
}

// The same, for the items that stand where it ends.
pub fn ending_in(row: Row<Char>, plan: ChangePlan) -> ChangePlan {
  ChangePlan { ..plan, item_ids: ids_on(row, [plan.new_slots.start] + plan.moves.map(m => m.to)) }
}

// A slot that has no item gets an id that no item has.
fn ids_on(row: Row<Char>, starts: [Size]) -> List<ItemId> {
  starts.map(slot => row.preview_resize(slot, 1).item_ids[0] catch _ { -1 })
}

// The undo has to be refused for this reason, and to change nothing.
pub fn expect_undo_refused(edit row: Row<Char>, plan: ChangePlan, refusal: Refusal) {
  picture = picture_of(row)
  expect row.undo(plan) fails given and given == refusal
  expect picture_of(row) == picture
}

// The same, in a row that's pictured, with the plan's own items wherever it ends.
pub fn expect_undo_refused_in(picture: Str, plan: ChangePlan, refusal: Refusal) {
  var row = row_of(picture)
  expect picture_of(row) == picture
  expect_undo_refused(edit row, ending_in(row, plan), refusal)
}
