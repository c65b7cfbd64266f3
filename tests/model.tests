// A slow version of the spec, which tries every way to arrange a row. It calls nothing of the
// package's.
import slots { Direction }

// A wall's name is '#', and each item has a letter of its own.
pub data Piece { name: Char, start: Int, width: Int }
pub data Model { size: Int, pieces: List<Piece> = [] }

pub fn Piece.overlaps(self, at: Int, width: Int) -> Bool {
  @start < at + width and at < @start + @width
}

pub fn Model.add(edit self, piece: Piece) {
  @pieces.push(piece)
  @pieces.sort_by(other => (other.start, other.width))
}

fn end_of(pieces: [Piece]) -> Int { pieces.last().map(last => last.start + last.width) else 0 }

// Every way to lay out the pieces in the same order, with the walls where they are.
fn Model.arrangements(self) -> List<List<Piece>> {
  var partial: List<List<Piece>> = [[]]
  for piece in @pieces {
    var longer = List<List<Piece>>()
    for before in partial {
      for start in end_of(before)..=@size - piece.width {
        if piece.name == '#' and start != piece.start { continue }
        longer.push(before + [Piece { ..piece, start }])
      }
    }

    partial = longer
  }

  partial
}

// Lower is better: the fewest items moved, then the most in the preferred direction, and then no
// further than they have to go.
fn Model.cost(self, after: [Piece], prefer: Direction) -> (Int, Int, Int) {
  shifts = List.filled_by(after.size, i => after[i].start - @pieces[i].start)
  preferred = shifts.count(shift => if prefer == :left { shift < 0 } else { shift > 0 })
  (shifts.count(shift => shift != 0), -preferred, shifts.sum(shift => shift.abs()))
}

// The row with a new item in it, or none if that's impossible.
pub fn Model.placed(self, item: Piece, prefer: Direction) -> Model? {
  if item.width < 1 or item.start < 0 or item.start + item.width > @size { return none }
  clear = @arrangements().filter(after => not after.any(p => p.overlaps(item.start, item.width)))
  var next = Model { size: @size, pieces: try clear.min_by(after => @cost(after, prefer)) }
  next.add(item)
  next
}

// Every row of a size, whose walls have the given widths.
pub fn all_models(size: Int, wall_widths: [Int]) -> List<Model> {
  var found: List<Model> = [Model { size }], done = 0
  while done < found.size {
    pieces = copy found[done].pieces
    name = Char(u8('a' + pieces.size))
    for start in end_of(pieces)..size {
      for width in 0..=size - start {
        item = Piece { name, start, width }
        if width > 0 { found.push(Model { size, pieces: pieces + [item] }) }

        wall = Piece { ..item, name: '#' }
        if wall_widths.has(width) and start + width > 0 and not pieces.has(wall) {
          found.push(Model { size, pieces: pieces + [wall] })
        }
      }
    }

    done += 1
  }

  found
}

// `..`, `a.`, `.a`, `ab` and `AA`
expect all_models(2, []).size == 5
expect all_models(8, []).size == 1597
