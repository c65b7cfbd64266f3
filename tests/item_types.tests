// A row holds items of any type.
import slots { Row }

unique type Ticket { holder: Text }

fn ann_and_bo() -> Row<Ticket> {
  var row = Row<Ticket>.new(3)
  row.place(Ticket { holder: "Ann" }, 0)
  row.place(Ticket { holder: "Bo" }, 1)
  row
}

test "items that can't be copied are rearranged" {
  var row = ann_and_bo()
  expect row.drag(0, 3) fails :outside_row
  row.drag(0, 1)
  expect row.get(0)?.holder == "Bo" and row.get(1)?.holder == "Ann"

  expect row.resize(0, 3) fails :no_room
  row.resize(0, 2)
  expect row.get(1)?.holder == "Bo" and row.get(2)?.holder == "Ann"
}

test "items that can't be copied are put back" {
  var row = ann_and_bo()
  drag = row.drag(0, 1)
  resize = row.resize(0, 2)
  expect row.undo(drag) fails :stale_plan
  row.undo(resize)
  row.undo(drag)
  expect row.get(0)?.holder == "Ann" and row.get(1)?.holder == "Bo" and row.get(2) is none
}

test "an item whose value is none is still an item" {
  var row = Row<Int?>.new(2)
  row.place(none, 1)
  expect row.get(1) is some(none) and row.remove(1) is some(none) and row.get(1) is none
}
