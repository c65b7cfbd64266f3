// Why a placement is refused, which reason comes first, and how each is worded. The other calls'
// refusals are tested with those calls.
import slots { Refusal }
import ./support/pictures { picture_of, row_of }

test "an item needs at least one slot, inside the row and clear of its walls" {
  var row = row_of("..#..|..")
  expect row.place('x', 0, each(0, -1, Int.min_value())) fails :too_narrow
  expect row.place('x', each(Int.min_value(), -1, 7, Int.max_value()), 2) fails :outside_row
  expect row.place('x', 1, Int.max_value()) fails :outside_row
  expect row.place('x', each(1, 2, 4), 2) fails :on_wall
  expect picture_of(row) == "..#..|.."
}

test "a row of no slots holds nothing" {
  var row = row_of("")
  row.add_wall(0, 0)
  expect row.place('x', 0) fails :outside_row
  expect row.items().is_empty() and row.walls().is_empty()
}

test "of several reasons to refuse, the width comes first, then the row's ends, and then a wall" {
  var row = row_of("a#")
  width = each(-1, 0)
  expect row.place('x', -1, width) fails :too_narrow
  expect row.nearest_fit(-1, width) fails :too_narrow
  expect row.add_wall(-1, -1) fails :too_narrow
  expect row.place('x', 0, 3) fails :outside_row
  expect row.add_wall(0, 3) fails :outside_row
  expect row.place('x', 0, 2) fails :on_wall
  expect row.add_wall(0, 2) fails :on_wall
}

test "each refusal has its own message" {
  expect Refusal.all.map(refusal => "{refusal.name}: {refusal}") == [
    "too_narrow: the width is too small",
    "outside_row: those slots aren't all in the row",
    "on_wall: a wall is in the way",
    "on_item: an item is in the way",
    "no_room: no push can clear those slots",
    "stale_plan: the plan doesn't match the row",
    "no_item: there's no item on that slot",
  ]
}
