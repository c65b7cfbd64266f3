// What a drag does, and when it's refused.
import slots { ChangePlan, Direction, Move, Span }
import ./support/pictures { picture_of, row_of }
import ./support/plans { steps }

fn dragged(picture: Str, slot: Int, to: Int, prefer: Direction? = none) -> Text {
  var row = row_of(picture)
  row.drag(slot, to, prefer)
  picture_of(row)
}

test "a drag reorders a full row" {
  var row = row_of("abcd")
  expect steps(row.drag(0, 3).moves) == [(1, 0), (2, 1), (3, 2)]
  expect picture_of(row) == "bcda"
  expect dragged("aabbb", 0, 2) fails :no_room
  expect dragged("aabbb", 0, 3) == "bbbaa"
}

test "a drag to where the item already starts changes nothing" {
  var row = row_of("aabbb")
  expect row.drag(1, 0).moves.is_empty()
  expect picture_of(row) == "aabbb"
}

test "a drag's tie goes back toward where it came from, unless the caller says otherwise" {
  expect dragged("ab.", 0, 1) == "ba."
  expect dragged("ab.", 0, 1, :right) == ".ab"
  expect dragged(".ab", 2, 1) == ".ba"
  expect dragged(".ab", 2, 1, :left) == "ab."
}

test "a drag's direction is measured from the item's start, and not from the slot that names it" {
  expect row_of("AAAb...").preview_drag(2, 1).moves == [Move { from: 3, to: 0, width: 1 }]
}

test "nothing moves just to close the gap that a drag leaves" {
  expect dragged("abc..", 1, 4, each(Direction.all)) == "a.c.b"
}

test "a dragged item passes a wall" {
  var row = row_of("aa.#bc..")
  plan = row.preview_drag(1, 4)
  expect plan == ChangePlan {
    old_slots: Span { start: 0, width: 2 },
    new_slots: Span { start: 4, width: 2 },
    prefer: :left,
    moves: [Move { from: 5, to: 7, width: 1 }, Move { from: 4, to: 6, width: 1 }],
    item_ids: [0, 2, 1],
  }

  row.apply_change(plan)
  expect picture_of(row) == "...#aabc"
}

test "a refused drag says why, and leaves the item in the row" {
  var row = row_of("aa.#bc.")
  expect row.drag(1, 4) fails :no_room
  expect row.drag(1, 2) fails :on_wall
  expect row.drag(1, each(Int.min_value(), -1, 6, Int.max_value())) fails :outside_row
  expect row.drag(2, 9) fails :no_item
  expect row.drag(each(Int.min_value(), -1, 3, 7, Int.max_value()), 0) fails :no_item
  expect picture_of(row) == "aa.#bc."
}
