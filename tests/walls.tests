// Building and listing walls.
import slots { Row, Span }
import ./support/pictures { picture_of, row_of }

test "walls are listed from left to right" {
  var row = Row<Text>.new(8)
  row.add_wall(6, 2)
  row.add_wall(0)
  row.add_wall(6, 0)
  expect row.walls()
    == [Span { start: 0, width: 1 }, Span { start: 6, width: 0 }, Span { start: 6, width: 2 }]
}

test "a wall can't be built on or inside another" {
  var row = Row<Text>.new(8)
  row.add_wall(2, 2)
  expect row.add_wall(3, each(0, 1, 2)) fails :on_wall
  row.add_wall(6, 0)
  expect row.add_wall(5, 2) fails :on_wall
  expect row.walls().size == 2
}

test "a wall can't be built on or through an item" {
  var row = row_of(".AA.")
  expect row.add_wall(2, each(0, 1, 2)) fails :on_item
  expect picture_of(row) == ".AA."
}

test "a wall of width 0 adds nothing at an end of the row, or where there's one already" {
  var row = Row<Text>.new(8)
  for at in [0, 4, 4, 8] { row.add_wall(at, 0) }
  expect row.walls() == [Span { start: 4, width: 0 }]
}

test "a wall has to be inside the row" {
  var row = Row<Text>.new(8)
  expect row.add_wall(each(Int.min_value(), -1, 8, Int.max_value())) fails :outside_row
  expect row.add_wall(1, each(8, Int.max_value())) fails :outside_row
  expect row.add_wall(1, each(-1, Int.min_value())) fails :too_narrow
  expect row.walls().is_empty()
}
