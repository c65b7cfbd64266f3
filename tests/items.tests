import slots { Refusal, Row, Span }
import ./support/pictures { picture_of, row_of }

test "an item is found by any of its slots" {
  row = row_of(".AAA#b")
  slot = each(1..4)
  expect row.get(slot) == 'A' and row.slot(slot) == :item(Span { start: 1, width: 3 })
  expect row.items() == [Span { start: 1, width: 3 }, Span { start: 5, width: 1 }]
}

test "a vacancy, a wall and a slot outside the row are told apart" {
  row = row_of("a.|##")
  expect row.slot(1) == :vacant
  expect row.slot(3) == :wall(Span { start: 2, width: 2 })
  expect row.slot(each(-1, 4)) is none
}

test "there's nothing to get or remove where there's no item" {
  var row = row_of("a.#b")
  slot = each(Int.min_value(), -1, 1, 2, 4, Int.max_value())
  expect row.get(slot) is none and row.remove(slot) is none
  expect picture_of(row) == "a.#b"
}

test "removing an item leaves a gap" {
  var row = row_of("aBBc")
  expect row.remove(each(1, 2)) == 'B'
  expect picture_of(row) == "a..c"
}

test "an item can be changed in place" {
  var row = row_of("aBB")
  if edit row.get(2) is some(item) { item = 'Z' }
  expect picture_of(row) == "aZZ"
}

test "an item needs at least one slot, inside the row and clear of its walls" {
  var row = row_of("..#..|..")
  expect row.place('x', 0, each(0, -1, Int.min_value())) fails :too_narrow
  expect row.place('x', each(Int.min_value(), -1, 7, Int.max_value()), 2) fails :outside_row
  expect row.place('x', 1, Int.max_value()) fails :outside_row
  expect row.place('x', each(1, 2, 4), 2) fails :on_wall
  expect picture_of(row) == "..#..|.."
}

test "of several reasons to refuse, the width comes first, then the row's ends, and then a wall" {
  var row = row_of("a#")
  width = each(-1, 0)
  expect row.place('x', -1, width) fails :too_narrow
  expect row.nearest_fit(-1, width) fails :too_narrow
  expect row.add_wall(-1, -1) fails :too_narrow
  expect row.place('x', 0, 3) fails :outside_row
  expect row.add_wall(0, 3) fails :outside_row
  expect row.place('x', 0, 2) fails :on_wall
  expect row.add_wall(0, 2) fails :on_wall
}

test "each refusal has its own message" {
  expect Refusal.all.map(refusal => "{refusal.name}: {refusal}") == [
    "too_narrow: the width is too small",
    "outside_row: those slots aren't all in the row",
    "on_wall: a wall is in the way",
    "on_item: an item is in the way",
    "no_room: no push can clear those slots",
    "stale_plan: the plan doesn't match the row",
    "no_item: there's no item on that slot",
  ]
}

test "a row of no slots holds nothing" {
  var row = row_of("")
  row.add_wall(0, 0)
  expect row.place('x', 0) fails :outside_row
  expect row.items().is_empty() and row.walls().is_empty()
}

test "a wall can't be built on or through an item" {
  var row = row_of(".AA.")
  expect row.add_wall(2, each(0, 1, 2)) fails :on_item
  expect picture_of(row) == ".AA."
}

test "an item whose value is none is still an item" {
  var row = Row<Int?>.new(2)
  row.place(none, 1)
  expect row.get(1) is some(none) and row.remove(1) is some(none) and row.get(1) is none
}

// The next two take the orders that README.md advises, which never shift more than the row's end.
test "a long row is filled from the left, with items and walls together" {
  var row = Row<Int>.new(1_000_000)
  for slot in 0..row.size {
    if slot % 24 == 0 { row.add_wall(slot, 0) }
    row.place(slot, slot)
  }

  expect row.items().size == 1_000_000 and row.walls().size == 41_666
}

test "a long row with no walls is emptied from the right" {
  var row = Row<Int>.new(1_000_000)
  for slot in 0..row.size { row.place(slot, slot) }
  for slot in reverse 0..row.size { expect row.remove(slot) == slot }
  expect row.items().is_empty()
}
