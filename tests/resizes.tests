// What a resize does, and when it's refused.
import slots { Direction }
import ./support/pictures { picture_of, row_of }
import ./support/plans { steps }

// With no preference, it leaves that argument out.
fn resized(picture: Str, slot: Int, width: Int, prefer: Direction? = none) -> Text {
  var row = row_of(picture)
  if prefer is some(way) {
    row.resize(slot, width, way)
  } else {
    plan = row.preview_resize(slot, width)
    expect row.resize(slot, width) == plan
  }

  picture_of(row)
}

test "an item grows the way that moves the fewest others" {
  expect resized(".abcd.", 2, 2) == "abbcd."
  expect resized("..ab|.", 2, 2) == ".aab|."
  expect row_of("..ab|.").preview_resize(2, 2).moves.is_empty()
}

test "an item grows both ways, and the outermost neighbors move first" {
  var row = row_of(".abcd.")
  expect steps(row.resize(2, 3).moves) == [(1, 0), (4, 5), (3, 4)]
  expect picture_of(row) == "abbbcd"
}

test "a tie in growing first sends the most items the preferred way" {
  expect resized(".abc.", 2, 2) == ".abbc"
  expect resized(".abc.", 2, 2, :left) == "abbc."
  expect resized("..abc..", 3, 3) == "..abbbc"
}

test "a tie in growing then goes to the least travel" {
  expect resized(".ab..", 1, 3) == "aaab."
  expect resized("..ab.", 3, 3, :left) == ".abbb"
  expect resized("..abcd..", 3, 4, each(Direction.all)) == "abbbbcd."
}

test "a tie in growing lastly has the item reach the preferred way" {
  expect resized(".a.", 1, 2) == ".aa"
  expect resized(".a.", 1, 2, :left) == "aa."
  expect resized("..abc..", 3, 4) == ".abbbbc"
  expect resized("..abc..", 3, 4, :left) == "abbbbc."
}

test "a shrinking item gives up slots on the preferred side" {
  expect resized("aaab", 1, 1) == "a..b"
  expect resized("aaab", 1, 1, :left) == "..ab"
}

test "a resize to the same width changes nothing" {
  expect resized(".aab.", 2, 2, each(Direction.all)) == ".aab."
}

test "there's no room to gain more than the vacancies between the walls" {
  expect resized(".abcd.", 2, each(4, 99, 1 << 56, Int.max_value())) fails :no_room
  expect resized("..ab|.", 2, 4) fails :no_room
}

test "a refused resize says why, and leaves the item in the row" {
  var row = row_of(".abcd.#")
  expect row.resize(2, each(0, -1, Int.min_value())) fails :too_narrow
  expect row.resize(2, 4) fails :no_room
  slot = each(Int.min_value(), -1, 0, 6, 7, Int.max_value())
  expect row.resize(slot, each(0, 1, 99)) fails :no_item
  expect picture_of(row) == ".abcd.#"
}
