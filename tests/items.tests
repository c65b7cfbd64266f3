// Finding, changing and removing the items that are in a row.
import slots { Span }
import ./support/pictures { picture_of, row_of }

test "an item is found by any of its slots" {
  row = row_of(".AAA#b")
  slot = each(1..4)
  expect row.get(slot) == 'A' and row.slot(slot) == :item(Span { start: 1, width: 3 })
  expect row.items() == [Span { start: 1, width: 3 }, Span { start: 5, width: 1 }]
}

test "a vacancy, a wall and a slot outside the row are told apart" {
  row = row_of("a.|##")
  expect row.slot(1) == :vacant
  expect row.slot(3) == :wall(Span { start: 2, width: 2 })
  expect row.slot(each(-1, 4)) is none
}

test "there's nothing to get or remove where there's no item" {
  var row = row_of("a.#b")
  slot = each(Int.min_value(), -1, 1, 2, 4, Int.max_value())
  expect row.get(slot) is none and row.remove(slot) is none
  expect picture_of(row) == "a.#b"
}

test "removing an item leaves a gap" {
  var row = row_of("aBBc")
  expect row.remove(each(1, 2)) == 'B'
  expect picture_of(row) == "a..c"
}

test "an item can be changed in place" {
  var row = row_of("aBB")
  if edit row.get(2) is some(item) { item = 'Z' }
  expect picture_of(row) == "aZZ"
}
