// An undo whose items are where the plan left them says what's in their way back.
import slots { Row }
import ./support/pictures { picture_of, row_of }
import ./support/plans { expect_undo_refused }

test "an item on a dragged item's old slots is in the way, until it's moved" {
  var row = row_of("a....")
  plan = row.drag(0, 3)
  row.place('c', 0)
  expect_undo_refused(edit row, plan, :on_item)

  row.drag(0, 1)
  row.undo(plan)
  expect picture_of(row) == "ac..."
}

test "a wall that a pushed item would cross is in the way" {
  var row = row_of("ab.")
  plan = row.drag(0, 1, :right)
  row.add_wall(2, 0)
  expect_undo_refused(edit row, plan, :on_wall)
}

test "a wall is named before an item, and a stale plan before either" {
  var row = row_of("aaab")
  plan = row.resize(0, 1)
  row.place('c', 1)
  expect picture_of(row) == "ac.b"
  expect_undo_refused(edit row, plan, :on_item)

  row.add_wall(2)
  expect picture_of(row) == "ac#b"
  expect_undo_refused(edit row, plan, :on_wall)

  _ = row.remove(0)
  expect_undo_refused(edit row, plan, :stale_plan)
}

test "a wall is named even if the undo would meet an item first" {
  var row = row_of("BBB...a")
  plan = row.drag(6, 2, :right)
  row.place('c', 1)
  row.add_wall(each(0, 6))
  expect_undo_refused(edit row, plan, :on_wall)
}

test "a wall that only a dragged item would pass isn't in the way" {
  var row = row_of("a....")
  plan = row.drag(0, 3)
  row.place('c', 0)
  row.add_wall(1, each(0, 1))
  expect_undo_refused(edit row, plan, :on_item)
}

test "a second undo doesn't mention a preview" {
  var row = row_of("abc")
  plan = row.drag(0, 2)
  row.undo(plan)
  expect_undo_refused(edit row, plan, :stale_plan)
}

// Each item's way back is as long as the whole push, so looking along each would take too long.
test "an undo of very many long moves finds what's in the way" {
  count = 100_000
  var row = Row<Char>.new(3 * count)
  for slot in 0..count { row.place('b', slot) }
  row.place('A', 2 * count, count)
  plan = row.drag(2 * count, 0)
  row.place('c', 2 * count)
  expect row.undo(plan) fails :on_item
  row.add_wall(2 * count + 1)
  expect row.undo(plan) fails :on_wall
}
