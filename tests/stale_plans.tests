// When the plan of a drag or a resize can be applied or undone, and when it's stale. It's for the
// very items that it was made for. A placement's plan isn't, and is tested in previews.tests.
import slots { Row }
import ./support/pictures { picture_of, row_of }
import ./support/plans { expect_undo_refused, expect_undo_refused_in, starting_in }

fn replace_item(edit row: Row<Char>, slot: Int, name: Char) {
  expect row.remove(slot) is not none
  row.place(name, slot)
}

// Applying a plan.

test "a drag's plan outlives a change that doesn't affect it" {
  var row = row_of("ab...")
  plan = row.preview_drag(0, 1)
  row.place('c', 4)
  row.apply_change(plan)
  expect picture_of(row) == "ba..c"
}

test "a resize's preview outlives a new item, and a change of value in one that it pushes" {
  var row = row_of("ab...")
  plan = row.preview_resize(0, 2)
  row.place('c', 4)
  if edit row.get(1) is some(item) { item = 'z' }
  row.apply_change(plan)
  expect picture_of(row) == "aaz.c"
}

test "a drag's plan is stale once its item is removed, even if one as wide takes its place" {
  var row = row_of("a....")
  plan = row.preview_drag(0, 3)
  _ = row.remove(0)
  expect row.apply_change(plan) fails :stale_plan
  expect picture_of(row) == "....."

  row.place('b', 0)
  expect row.apply_change(plan) fails :stale_plan
  expect picture_of(row) == "b...."
}

test "a preview is stale once an item that it would push is replaced" {
  var row = row_of("ab.")
  plan = row.preview_drag(0, 1)
  replace_item(edit row, 1, 'c')
  expect row.apply_change(plan) fails :stale_plan
  expect picture_of(row) == "ac."
}

test "a drag's plan is stale once its item is resized" {
  var row = row_of("a....")
  plan = row.preview_drag(0, 3)
  row.resize(0, 2)
  expect row.apply_change(plan) fails :stale_plan
  expect picture_of(row) == "aa..."
}

test "a drag's plan is stale once the old slots or the moves differ, or there's no room" {
  plan = row_of(".a.b.").preview_drag(1, 3)
  picture = each("AA.b.", ".#.b.", ".a...", ".acb.", ".a.|b.", ".a.|b|.", ".a.#.", ".a.", "")
  var row = row_of(picture)
  expect row.apply_change(starting_in(row, plan)) fails :stale_plan
  expect picture_of(row) == picture
}

test "a resize's plan is stale once there's a better way, even if its own would still work" {
  plan = row_of("..ab").preview_resize(2, 2)
  var row = row_of("..a.")
  expect row.apply_change(starting_in(row, plan)) fails :stale_plan
  expect picture_of(row) == "..a."
}

test "a resize's plan is stale once the old slots differ, even if the new ones wouldn't" {
  var row = row_of("a...")
  plan = row.preview_resize(0, 3)
  row.resize(0, each(2, 3, 4))
  expect row.apply_change(plan) fails :stale_plan
}

// Undoing a plan.

test "an item whose value is changed in place is the same item" {
  var row = row_of("a....")
  plan = row.drag(0, 3)
  if edit row.get(3) is some(item) { item = 'z' }
  row.undo(plan)
  expect picture_of(row) == "z...."
}

test "an undo is stale once its item is removed, even if it or another is placed there" {
  var row = row_of("a....")
  plan = row.drag(0, 3)
  expect row.remove(3) == 'a'
  expect_undo_refused(edit row, plan, :stale_plan)

  name = each('a', 'c')
  row.place(name, 3)
  expect row.undo(plan) fails :stale_plan
  expect picture_of(row) == "...{name}."
}

test "an undo is stale once an item that was pushed is replaced" {
  var row = row_of("ab..")
  plan = row.resize(0, 2)
  expect picture_of(row) == "aab."
  replace_item(edit row, 2, 'c')
  expect row.undo(plan) fails :stale_plan
  expect picture_of(row) == "aac."
}

test "an undo is stale once its item is resized" {
  var row = row_of("a....")
  plan = row.drag(0, 3)
  row.resize(3, 2)
  expect row.undo(plan) fails :stale_plan
  expect picture_of(row) == "...aa"
}

test "an undo is stale once its item is pushed away, until it's brought back" {
  var row = row_of("a....")
  plan = row.drag(0, 3)
  row.place('c', 3)
  expect row.undo(plan) fails :stale_plan
  expect picture_of(row) == "...ca"

  _ = row.remove(3)
  row.drag(4, 3)
  row.undo(plan)
  expect picture_of(row) == "a...."
}

test "an undo is stale unless an item fills exactly the slots where each move ended" {
  plan = row_of("aBB...").preview_drag(0, 1, :right)  // It gives `.aBB..`.
  expect_undo_refused_in(
    each(".a....", ".ab...", ".abc..", ".aBBB.", ".a.BB.", ".a##.."),
    plan,
    :stale_plan,
  )
}

test "a change is stale until the one that disturbed it has been undone" {
  var row = row_of("ab...")
  resize = row.resize(0, 2)
  drag = row.drag(2, 4)
  expect picture_of(row) == "aa..b"
  expect row.undo(resize) fails :stale_plan
  expect picture_of(row) == "aa..b"

  row.undo(drag)
  expect picture_of(row) == "aab.."
  row.undo(resize)
  expect picture_of(row) == "ab..."
}

test "two drags of one item are only undone last first" {
  var row = row_of("abc")
  first = row.drag(0, 1)
  second = row.drag(1, 2)
  expect row.undo(first) fails :stale_plan
  expect picture_of(row) == "bca"

  row.undo(second)
  expect picture_of(row) == "bac"
  row.undo(first)
  expect picture_of(row) == "abc"
}

// Applying and undoing the same plan.

test "a second undo is stale, and applying the plan redoes it" {
  var row = row_of("abc")
  plan = row.drag(0, 2)
  expect picture_of(row) == "bca"
  row.undo(plan)
  expect picture_of(row) == "abc"
  expect row.undo(plan) fails :stale_plan
  expect picture_of(row) == "abc"

  row.apply_change(plan)
  expect picture_of(row) == "bca"
}

test "a swap isn't undone before it's applied, or applied twice, even if the values are equal" {
  (names, swapped) = each(("abc", "bac."), ("aaa", "aaa."))
  var row = Row<Char>.new(4)
  for slot, name in names.char_list() { row.place(name, slot) }
  plan = row.preview_drag(0, 1)
  expect row.undo(plan) fails :stale_plan
  expect picture_of(row) == "{names}."

  row.apply_change(plan)
  expect picture_of(row) == swapped
  expect row.apply_change(plan) fails :stale_plan
  expect picture_of(row) == swapped
}

test "a plan works in a later copy of its row, which tells new items from old ones too" {
  var row = row_of("ab.")
  plan = row.drag(0, 1)
  var later = copy row
  later.undo(plan)
  expect picture_of(later) == "ab." and picture_of(row) == "ba."

  replace_item(edit later, 0, 'a')
  expect later.apply_change(plan) fails :stale_plan
}
