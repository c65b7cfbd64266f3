// The nearest fit of a new item, and of a dragged one.
import ./support/pictures { row_of }

test "a spot that can be cleared is its own nearest fit" {
  expect row_of(".ab.").nearest_fit(1, 2) == 1
}

test "a spot that overhangs a wall or the row's end slides back" {
  row = row_of("a...#....")
  expect row.nearest_fit(3, 3) == 1 and row.nearest_fit(8, 3) == 6
}

test "a spot inside a wide item goes to its nearer side, or else the preferred one" {
  expect row_of("AAA.").nearest_fit(1, 1, :right) == 0
  expect row_of(".AA.").nearest_fit(1, 2, :left) == 0
  expect row_of(".AA.").nearest_fit(1, 2, :right) == 2
}

test "a fit is for one slot, and a tie goes right, unless the caller says otherwise" {
  expect row_of("...").nearest_fit(2) == 2
  expect row_of("AAAA.").nearest_fit(2) == 4
  expect row_of("AAAA.").nearest_fit(2, prefer: :left) == 0
}

test "it says why there's no fit" {
  row = row_of("a.#....")
  expect row.nearest_fit(1, each(2, Int.max_value())) fails :no_room
  expect row.nearest_fit(2) fails :on_wall
  expect row.nearest_fit(each(Int.min_value(), -1, 7, Int.max_value())) fails :outside_row
  expect row.nearest_fit(1, each(0, Int.min_value())) fails :too_narrow
}

test "a drag's fit can use the slots that its item leaves" {
  expect row_of("aabbb").nearest_drag_fit(0, 2) == 3
  expect row_of("aabbb").nearest_drag_fit(1, 1) == 0
}

test "a tie in a drag's fit goes right, unless the caller says otherwise" {
  expect row_of("aaBB").nearest_drag_fit(each(0, 2), 1) == 2
  expect row_of("aaBB").nearest_drag_fit(each(0, 2), 1, :left) == 0
}

test "it says why a drag has no fit" {
  row = row_of("aa.#bc.")
  expect row.nearest_drag_fit(each(-1, 2, 3, 7), 9) fails :no_item
  expect row.nearest_drag_fit(0, each(Int.min_value(), -1, 7, Int.max_value())) fails :outside_row
  expect row.nearest_drag_fit(0, 3) fails :on_wall
  expect row.nearest_drag_fit(0, 4) fails :no_room
}
