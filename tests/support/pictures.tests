// Rows as text, for the other tests. A `.` is a vacancy, a `#` is a wall and a `|` is a wall of
// width 0. A run of one letter is an item.
import slots { Row }

pub fn row_of(picture: Str) -> Row<Char> {
  var row = Row<Char>.new(picture.size - picture.count("|")), at = 0
  for run in picture.bytes.chunks_by(byte => byte) {
    width = if run[0] == '|' { 0 } else { run.size }
    match run[0] {
      '.' => {}
      '#' | '|' => row.add_wall(at, width)
      else => row.place(Char(run[0]), at, width)
    }

    at += width
  }

  row
}

pub fn picture_of(row: Row<Char>) -> Text {
  thin_walls = row.walls().filter(wall => wall.width == 0).map(wall => wall.start)
  var picture = ""
  for slot in 0..row.size {
    if thin_walls.has(slot) { picture.push('|') }
    picture.push_char(if row.slot(slot) is some(:wall(_)) { '#' } else { row.get(slot) else '.' })
  }

  picture
}

expect picture_of(row_of("a.BB|c##.|#d")) == "a.BB|c##.|#d"
