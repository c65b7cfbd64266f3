// Which items a placement pushes, and where to.
import slots { Direction }
import ./support/pictures { picture_of, row_of }

fn placed(picture: Str, at: Int, width: Int, prefer: Direction) -> Text {
  var row = row_of(picture)
  row.place('X', at, width, prefer)
  picture_of(row)
}

test "nothing moves if the spot is vacant" {
  expect placed("a..b.", 1, 2, each(Direction.all)) == "aXXb."
}

test "a push stops at the nearest gap, and leaves the others alone" {
  expect placed("ab..c.d", 0, 1, each(Direction.all)) == "Xab.c.d"
  expect placed("a.b..cd", 6, 1, each(Direction.all)) == "a.b.cdX"
}

test "a wide item can use several small gaps" {
  expect placed("a.b.c.d.", 0, 3, each(Direction.all)) == "XXXabcd."
}

test "fewer items matter more than the preference, their widths or the distance" {
  expect placed(".abcd.", 2, 1, each(Direction.all)) == "abXcd."
  expect placed(".abcDDDDD.", 3, 1, each(Direction.all)) == ".abXcDDDDD"
  expect placed(".aBBB...", 4, 1, each(Direction.all)) == ".a..XBBB"
}

test "it pushes both ways if neither side has enough room" {
  expect placed(".ab.", 1, 2, each(Direction.all)) == "aXXb"
}

test "it pushes both ways if that moves fewer items" {
  expect placed("..a.bc.d..", 4, 2, each(Direction.all)) == "..abXXcd.."
}

test "a tie goes the preferred way" {
  expect placed(".a.", 1, 1, :left) == "aX."
  expect placed(".a.", 1, 1, :right) == ".Xa"
  expect placed("..ab..", 2, 2, :left) == "abXX.."
  expect placed("..ab..", 2, 2, :right) == "..XXab"
  expect placed("..abc..", 2, 3, :left) == "abXXXc."
  expect placed("..abc..", 2, 3, :right) == ".aXXXbc"
}

test "a tie goes right unless the caller says otherwise, even if that's further" {
  var row = row_of(".AAA...")
  row.place('X', 3)
  expect picture_of(row) == "...XAAA"
}

test "a wall sends the push the long way" {
  expect placed(".abc#.", 3, 1, each(Direction.all)) == "abcX#."
  expect placed(".|abc.", 1, 1, each(Direction.all)) == ".|Xabc"
}

test "nothing changes if there's no room between the walls" {
  picture = each("abcd", ".#ab#..", "..|ab|..", "..|a.|..", ".|.AA|..")
  var row = row_of(picture)
  expect row.place('X', 2, 2, each(Direction.all)) fails :no_room
  expect picture_of(row) == picture
}

test "a wide item isn't split to use the gaps on both sides" {
  expect placed(".AA.", 1, 2, each(Direction.all)) fails :no_room
}
