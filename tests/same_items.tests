// The plan of a drag or a resize is for the very items that it was made for.
import slots { ChangePlan, Row }
import ./support/pictures { picture_of, row_of }

fn replace_item(edit row: Row<Char>, slot: Int, name: Char) {
  expect row.remove(slot) is not none
  row.place(name, slot)
}

test "a second undo is stale, and applying the plan redoes it" {
  var row = row_of("abc")
  plan = row.drag(0, 2)
  expect picture_of(row) == "bca"
  row.undo(plan)
  expect picture_of(row) == "abc"
  expect row.undo(plan) fails :stale_plan
  expect picture_of(row) == "abc"

  row.apply_change(plan)
  expect picture_of(row) == "bca"
}

test "an undo is stale once its item is pushed away, until it's brought back" {
  var row = row_of("a....")
  plan = row.drag(0, 3)
  row.place('c', 3)
  expect row.undo(plan) fails :stale_plan
  expect picture_of(row) == "...ca"

  _ = row.remove(3)
  row.drag(4, 3)
  row.undo(plan)
  expect picture_of(row) == "a...."
}

test "two drags of one item are only undone last first" {
  var row = row_of("abc")
  first = row.drag(0, 1)
  second = row.drag(1, 2)
  expect row.undo(first) fails :stale_plan
  expect picture_of(row) == "bca"

  row.undo(second)
  expect picture_of(row) == "bac"
  row.undo(first)
  expect picture_of(row) == "abc"
}

test "a swap isn't undone before it's applied, or applied twice, even if the values are equal" {
  (names, swapped) = each(("abc", "bac."), ("aaa", "aaa."))
  var row = Row<Char>.new(4)
  for slot, name in names.char_list() { row.place(name, slot) }
  plan = row.preview_drag(0, 1)
  expect row.undo(plan) fails :stale_plan
  expect picture_of(row) == "{names}."

  row.apply_change(plan)
  expect picture_of(row) == swapped
  expect row.apply_change(plan) fails :stale_plan
  expect picture_of(row) == swapped
}

test "an item whose value is changed in place is the same item" {
  var row = row_of("a....")
  plan = row.drag(0, 3)
  if edit row.get(3) is some(item) { item = 'z' }
  row.undo(plan)
  expect picture_of(row) == "z...."
}

test "an item that's removed and placed again is a new one" {
  var row = row_of("a....")
  plan = row.drag(0, 3)
  replace_item(edit row, 3, 'a')
  expect row.undo(plan) fails :stale_plan
  expect picture_of(row) == "...a."
}

test "an undo is stale once an item that was pushed is replaced" {
  var row = row_of("ab..")
  plan = row.resize(0, 2)
  expect picture_of(row) == "aab."
  replace_item(edit row, 2, 'c')
  expect row.undo(plan) fails :stale_plan
  expect picture_of(row) == "aac."
}

test "a preview is stale once an item that it would push is replaced" {
  var row = row_of("ab.")
  plan = row.preview_drag(0, 1)
  replace_item(edit row, 1, 'c')
  expect row.apply_change(plan) fails :stale_plan
  expect picture_of(row) == "ac."
}

test "a plan works in a later copy of its row, which tells new items from old ones too" {
  var row = row_of("ab.")
  plan = row.drag(0, 1)
  var later = copy row
  later.undo(plan)
  expect picture_of(later) == "ab." and picture_of(row) == "ba."

  replace_item(edit later, 0, 'a')
  expect later.apply_change(plan) fails :stale_plan
}

test "a plan is stale if its ids are missing, left over or in another order" {
  var row = row_of("abc")
  plan = row.preview_drag(0, 2)
  ids = plan.item_ids
  item_ids = each<List<Int>>([], [ids[0]], ids + [ids[0]], ids.reversed(), [ids[0], ids[2], ids[1]])
  expect row.apply_change(ChangePlan { ..plan, item_ids }) fails :stale_plan
  row.apply_change(plan)
  expect row.undo(ChangePlan { ..plan, item_ids }) fails :stale_plan
  expect picture_of(row) == "bca"
}

test "a resize's preview outlives a new item, and a change of value in one that it pushes" {
  var row = row_of("ab...")
  plan = row.preview_resize(0, 2)
  row.place('c', 4)
  if edit row.get(1) is some(item) { item = 'z' }
  row.apply_change(plan)
  expect picture_of(row) == "aaz.c"
}
