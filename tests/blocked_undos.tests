// An undo whose items are where the plan left them says what's in their way back.
import ./support/pictures { picture_of, row_of }
import ./support/plans { expect_undo_refused, expect_undo_refused_in }

test "an item on a dragged item's old slots is in the way, until it's moved" {
  var row = row_of("a....")
  plan = row.drag(0, 3)
  row.place('c', 0)
  expect_undo_refused(edit row, plan, :on_item)

  row.drag(0, 1)
  row.undo(plan)
  expect picture_of(row) == "ac..."
}

test "an undo is blocked if its item's old slots have been taken, or split by a wall" {
  drag = row_of("AA...").preview_drag(0, 3)
  expect_undo_refused_in(each("c..AA", ".c.AA", ".CCAA"), drag, :on_item)
  expect_undo_refused_in(each("#..AA", ".|..AA"), drag, :on_wall)

  shrink = row_of("aaab.").preview_resize(0, 1)
  expect_undo_refused_in("a.cb.", shrink, :on_item)
  expect_undo_refused_in(each("a#.b.", "a|..b.", "a.|.b."), shrink, :on_wall)
}

test "an undo is blocked if a pushed item's old slots have been taken, or split by a wall" {
  plan = row_of(".BB..a").preview_drag(5, 2, :right)  // It gives `..aBB.`.
  expect_undo_refused_in(".caBB.", plan, :on_item)
  expect_undo_refused_in(each(".#aBB.", "..|aBB."), plan, :on_wall)
}

test "a wall that a pushed item would cross is in the way" {
  var row = row_of("ab.")
  plan = row.drag(0, 1, :right)
  row.add_wall(2, 0)
  expect_undo_refused(edit row, plan, :on_wall)
}

test "an undo takes no pushed item across a wall that has been built since" {
  drag = row_of("bc.a").preview_drag(3, 0)  // It gives `abc.`.
  expect_undo_refused_in(each("a|bc.", "ab|c."), drag, :on_wall)

  growth = row_of(".ab").preview_resize(2, 2)
  expect_undo_refused_in("a|bb", growth, :on_wall)
}

test "a dragged item goes back past items and walls that have been added since" {
  var row = row_of("a....")
  plan = row.drag(0, 4)
  row.place('c', 1)
  row.add_wall(2)
  row.add_wall(4, 0)
  row.undo(plan)
  expect picture_of(row) == "ac#.|."
}

test "a wall that only a dragged item would pass isn't in the way" {
  var row = row_of("a....")
  plan = row.drag(0, 3)
  row.place('c', 0)
  row.add_wall(1, each(0, 1))
  expect_undo_refused(edit row, plan, :on_item)
}

test "a wall is named before an item, and a stale plan before either" {
  var row = row_of("aaab")
  plan = row.resize(0, 1)
  row.place('c', 1)
  expect picture_of(row) == "ac.b"
  expect_undo_refused(edit row, plan, :on_item)

  row.add_wall(2)
  expect picture_of(row) == "ac#b"
  expect_undo_refused(edit row, plan, :on_wall)

  _ = row.remove(0)
  expect_undo_refused(edit row, plan, :stale_plan)
}

test "a wall is named even if the undo would meet an item first" {
  var row = row_of("BBB...a")
  plan = row.drag(6, 2, :right)
  row.place('c', 1)
  row.add_wall(each(0, 6))
  expect_undo_refused(edit row, plan, :on_wall)
}
