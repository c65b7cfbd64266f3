import slots { ChangePlan, Row, Span }
import ./support/pictures { picture_of, row_of }
import ./support/plans { starting_in }

test "a drag's plan outlives a change that doesn't affect it" {
  var row = row_of("ab...")
  plan = row.preview_drag(0, 1)
  row.place('c', 4)
  row.apply_change(plan)
  expect picture_of(row) == "ba..c"
}

test "a drag's plan is stale once its item is removed, even if one as wide takes its place" {
  var row = row_of("a....")
  plan = row.preview_drag(0, 3)
  _ = row.remove(0)
  expect row.apply_change(plan) fails :stale_plan
  expect picture_of(row) == "....."

  row.place('b', 0)
  expect row.apply_change(plan) fails :stale_plan
  expect picture_of(row) == "b...."
}

test "a drag's plan is stale once the old slots or the moves differ, or there's no room" {
  plan = row_of(".a.b.").preview_drag(1, 3)
  picture = each("AA.b.", ".#.b.", ".a...", ".acb.", ".a.|b.", ".a.|b|.", ".a.#.", ".a.", "")
  var row = row_of(picture)
  expect row.apply_change(starting_in(row, plan)) fails :stale_plan
  expect picture_of(row) == picture
}

test "a drag's plan that has been altered is refused" {
  var row = row_of("ab..")
  plan = row.preview_drag(0, 1)
  altered = each(
    ChangePlan { ..plan, moves: [] },
    ChangePlan { ..plan, prefer: :right },
    ChangePlan { ..plan, old_slots: Span { start: 0, width: 0 } },
    ChangePlan { ..plan, new_slots: Span { start: 2, width: 0 }, moves: [] },
    ChangePlan { ..plan, new_slots: Span { start: 2, width: 2 }, moves: [] },
    ChangePlan { ..plan, new_slots: Span { start: 9, width: 1 }, moves: [] },
  )

  expect row.apply_change(altered) fails :stale_plan
  expect picture_of(row) == "ab.."
}

test "a drag's plan is stale once its item is resized" {
  var row = row_of("a....")
  plan = row.preview_drag(0, 3)
  row.resize(0, 2)
  expect row.apply_change(plan) fails :stale_plan
  expect picture_of(row) == "aa..."
}

test "a resize's plan is stale once there's a better way, even if its own would still work" {
  plan = row_of("..ab").preview_resize(2, 2)
  var row = row_of("..a.")
  expect row.apply_change(starting_in(row, plan)) fails :stale_plan
  expect picture_of(row) == "..a."
}

test "a resize's plan is stale once the old slots differ, even if the new ones wouldn't" {
  var row = row_of("a...")
  plan = row.preview_resize(0, 3)
  row.resize(0, each(2, 3, 4))
  expect row.apply_change(plan) fails :stale_plan
}

unique type Ticket { holder: Text }

test "items that can't be copied are rearranged" {
  var row = Row<Ticket>.new(3)
  row.place(Ticket { holder: "Ann" }, 0)
  row.place(Ticket { holder: "Bo" }, 1)
  expect row.drag(0, 3) fails :outside_row
  row.drag(0, 1)
  expect row.get(0)?.holder == "Bo" and row.get(1)?.holder == "Ann"

  expect row.resize(0, 3) fails :no_room
  row.resize(0, 2)
  expect row.get(1)?.holder == "Bo" and row.get(2)?.holder == "Ann"
}
