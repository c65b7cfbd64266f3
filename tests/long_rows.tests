// The calls work in the longest row, and are quick among very many items.
import slots { Move, Row, Span }

const many = 100_000
const very_wide = 1 << 39

// Very many, very wide items side by side, whose values count from 0, and then some vacancies.
fn row_of_wide_items(vacancies: Size) -> Row<Int> {
  var row = Row<Int>.new(many * very_wide + vacancies)
  for number in 0..many { row.place(number, number * very_wide, very_wide) }
  row
}

test "the longest row works like any other" {
  quarter = 1 << 54
  var row = Row<Char>.new(4 * quarter)
  row.place('A', quarter, quarter)
  row.place('B', 2 * quarter, quarter)
  row.place('X', quarter, 2 * quarter)
  expect row.items().map(item => item.start) == [0, quarter, 3 * quarter]
  expect row.slot(row.size - 1) == :item(Span { start: 3 * quarter, width: quarter })
  expect row.place('Y', 0, each(1, row.size)) fails :no_room
}

test "an item grows to fill the longest row" {
  var row = Row<Char>.new(1 << 56)
  row.place('a', 1 << 55)
  expect row.resize(1 << 55, row.size + 1) fails :no_room
  row.resize(1 << 55, row.size)
  expect row.resize(0, 1, :left).new_slots == Span { start: row.size - 1, width: 1 }
}

test "growing to fill the longest row is undone" {
  middle = 1 << 55
  var row = Row<Char>.new(1 << 56)
  row.place('a', middle)
  row.place('b', middle + 1)
  last = row.size - 1
  plan = row.resize(middle, last)
  expect row.items() == [Span { start: 0, width: last }, Span { start: last, width: 1 }]
  expect row.get(0) == 'a' and row.get(last) == 'b'

  expect row.undo(plan) == [Move { from: last, to: middle + 1, width: 1 }]
  expect row.items() == [Span { start: middle, width: 1 }, Span { start: middle + 1, width: 1 }]
  expect row.get(middle) == 'a' and row.get(middle + 1) == 'b'
}

// The next two take the orders that README.md advises, which never shift more than the row's end.
test "a long row is filled from the left, with items and walls together" {
  var row = Row<Int>.new(1_000_000)
  for slot in 0..row.size {
    if slot % 24 == 0 { row.add_wall(slot, 0) }
    row.place(slot, slot)
  }

  expect row.items().size == 1_000_000 and row.walls().size == 41_666
}

test "a long row with no walls is emptied from the right" {
  var row = Row<Int>.new(1_000_000)
  for slot in 0..row.size { row.place(slot, slot) }
  for slot in reverse 0..row.size { expect row.remove(slot) == slot }
  expect row.items().is_empty()
}

// Measuring each split on its own would take some ten billion steps here.
test "a very wide item is placed among very many" {
  var row = Row<Int>.new(3 * many)
  for number in 0..many { row.place(number, many + number) }
  expect row.place(-1, many + 10, many - 30).size == many - 20
  expect row.get(30) == 0 and row.get(2 * many - 1) == many - 1
}

// Trying each start in turn would never finish here.
test "a fit is found among very many, very wide items" {
  row = row_of_wide_items(vacancies: 1)
  halfway = 7 * very_wide + very_wide / 2
  expect row.nearest_fit(halfway, 1, :left) == 7 * very_wide
  expect row.nearest_fit(halfway, 1, :right) == 8 * very_wide
  expect row.nearest_fit(halfway, 2) fails :no_room
}

test "an item is dragged past very many, very wide items, and that's undone" {
  var row = row_of_wide_items(vacancies: 0)
  plan = row.drag(0, row.size - very_wide)
  expect plan.moves.size == many - 1
  expect row.get(0) == 1 and row.get(row.size - 1) == 0

  expect row.undo(plan).size == many - 1
  for number in 0..many { expect row.get(number * very_wide) == number }
}

// Trying each start would never finish here, and the total travel doesn't fit in an Int.
test "an item grows among very many items that are far apart" {
  gap = 1 << 39
  var row = Row<Int>.new(many * (gap + 1))
  for number in 0..many { row.place(number, number * (gap + 1)) }
  plan = row.resize(row.size / 2, 1 + (many - 10) * gap)
  expect plan.moves.size == many - 12
  expect row.get(row.size - 1) == many - 1 and row.get(10 * (gap + 1)) == 10
}

// Each item's way back is as long as the whole push, so looking along each would take too long.
test "an undo of very many long moves finds what's in the way" {
  var row = Row<Char>.new(3 * many)
  for slot in 0..many { row.place('b', slot) }
  row.place('A', 2 * many, many)
  plan = row.drag(2 * many, 0)
  row.place('c', 2 * many)
  expect row.undo(plan) fails :on_item
  row.add_wall(2 * many + 1)
  expect row.undo(plan) fails :on_wall
}
