// A slow version of the spec, which tries every way to arrange a row. It calls nothing of the
// package's.
import slots { ChangePlan, Direction, Refusal }

// A wall's name is '#', and each item has a letter of its own.
pub data Piece { name: Char, start: Int, width: Int }
pub data Model { size: Int, pieces: List<Piece> = [] }

pub fn Piece.overlaps(self, at: Int, width: Int) -> Bool {
  @start < at + width and at < @start + @width
}

pub fn Model.add(edit self, piece: Piece) {
  @pieces.push(piece)
  @pieces.sort_by(other => (other.start, other.width))
}

fn end_of(pieces: [Piece]) -> Int { pieces.last().map(last => last.start + last.width) else 0 }

// Every way to lay out the pieces in the same order, with the walls where they are.
fn Model.arrangements(self) -> List<List<Piece>> {
  var partial: List<List<Piece>> = [[]]
  for piece in @pieces {
    var longer = List<List<Piece>>()
    for before in partial {
      for start in end_of(before)..=@size - piece.width {
        if piece.name == '#' and start != piece.start { continue }
        longer.push(before + [Piece { ..piece, start }])
      }
    }

    partial = longer
  }

  partial
}

// Lower is better: the fewest items moved, then the most in the preferred direction, and then no
// further than they have to go.
fn Model.cost(self, after: [Piece], prefer: Direction) -> (Int, Int, Int) {
  shifts = List.filled_by(after.size, i => after[i].start - @pieces[i].start)
  preferred = shifts.count(shift => if prefer == :left { shift < 0 } else { shift > 0 })
  (shifts.count(shift => shift != 0), -preferred, shifts.sum(shift => shift.abs()))
}

fn Model.has_wall_on(self, at: Int, width: Int) -> Bool {
  @pieces.any(piece => piece.name == '#' and piece.overlaps(at, width))
}

fn Model.check_slots(self, at: Int, width: Int) fails Refusal {
  if at < 0 or at + width > @size { fail :outside_row }
  if @has_wall_on(at, width) { fail :on_wall }
}

// The row with a new item in it.
pub fn Model.placed(self, item: Piece, prefer: Direction) -> Model fails Refusal {
  if item.width < 1 { fail :too_narrow }
  @check_slots(item.start, item.width)
  clear = @arrangements().filter(after => not after.any(p => p.overlaps(item.start, item.width)))
  best = clear.min_by(after => @cost(after, prefer)) else fail :no_room
  var next = Model { size: @size, pieces: best }
  next.add(item)
  next
}

pub fn Model.add_wall(edit self, at: Int, width: Int) fails Refusal {
  if width < 0 { fail :too_narrow }
  @check_slots(at, width)
  if @pieces.any(piece => piece.overlaps(at, width)) { fail :on_item }
  wall = Piece { name: '#', start: at, width }
  if wall.overlaps(0, @size) and not @pieces.has(wall) { @add(wall) }
}

// Tries every start that no wall separates from the slot.
pub fn Model.nearest_fit(self, slot: Int, width: Int, prefer: Direction) -> Int fails Refusal {
  if width < 1 { fail :too_narrow }
  @check_slots(slot, 1)
  starts = List.filled_by(@size, start => start).filter(start => {
    if @has_wall_on(min(start, slot), (start - slot).abs() + 1) { return false }
    _ = @placed(Piece { name: 'X', start, width }, prefer) catch _ { return false }
    true
  })

  starts.min_by(start => ((start - slot).abs(), if prefer == :left { start } else { -start }))
    else fail :no_room
}

// The item on a slot, and the row without it.
pub fn Model.lift(self, slot: Int) -> (Piece, Model) fails Refusal {
  item =
    @pieces.first_where(piece => piece.name != '#' and piece.overlaps(slot, 1)) else fail :no_item
  (item, Model { size: @size, pieces: @pieces.filter(piece => piece != item) })
}

pub fn Model.dragged(self, slot: Int, to: Int, prefer: Direction?) -> Model fails Refusal {
  (item, rest) = @lift(slot)
  back: Direction = if to > item.start { :left } else { :right }
  rest.placed(Piece { ..item, start: to }, prefer else back)
}

pub fn Model.nearest_drag_fit(self, slot: Int, to: Int, prefer: Direction) -> Int fails Refusal {
  (item, rest) = @lift(slot)
  rest.nearest_fit(to, item.width, prefer)
}

// To grow, it tries every arrangement of the row with the wider item in it.
pub fn Model.resized(self, slot: Int, width: Int, prefer: Direction) -> Model fails Refusal {
  (item, rest) = @lift(slot)
  if width < 1 { fail :too_narrow }

  given_up_on_left = if prefer == :left { max(0, item.width - width) } else { 0 }
  changed = Piece { ..item, start: item.start + given_up_on_left, width }
  next = Model { size: @size, pieces: @pieces.map(p => if p == item { changed } else { p }) }
  if width <= item.width { return next }

  index = @pieces.find(item) else panic("the item was lifted from these pieces")
  legal = next.arrangements().filter(after => {
    after[index].start <= item.start and item.start + item.width <= after[index].start + width
  })

  best = legal.min_by(after => {
    reach = if prefer == :left { -after[index].start } else { after[index].start + width }
    (rest.cost(after.filter(piece => piece.name != item.name), prefer), -reach)
  })

  Model { size: @size, pieces: best else fail :no_room }
}

fn Model.item_filling(self, start: Int, width: Int) -> Piece fails Refusal {
  @pieces.first_where(piece => piece.name != '#' and piece.start == start and piece.width == width)
    else fail :stale_plan
}

// Puts everything back at once, and only then looks at whether that broke a rule.
pub fn Model.undone(self, plan: ChangePlan) -> Model fails Refusal {
  item = @item_filling(plan.new_slots.start, plan.new_slots.width)
  for move in plan.moves { _ = @item_filling(move.to, move.width) }

  restored = Piece { ..item, start: plan.old_slots.start, width: plan.old_slots.width }
  is_drag = restored.width == item.width

  // Only a dragged item may leave its place in the order.
  in_order = @pieces.filter(piece => piece != item or not is_drag).map(piece => {
    if piece == item { return restored }
    move = plan.moves.first_where(m => m.to == piece.start and m.width == piece.width)
    Piece { ..piece, start: move?.from else piece.start }
  })

  var next = Model { size: @size }
  for piece in in_order {
    if piece.start < end_of(next.pieces) { fail :stale_plan }
    next.pieces.push(piece)
  }

  if is_drag {
    if next.pieces.any(piece => piece.overlaps(restored.start, restored.width)) { fail :stale_plan }
    next.add(restored)
  }

  if end_of(next.pieces) > @size { fail :stale_plan }
  next
}

// Every row of a size, whose walls have the given widths.
pub fn all_models(size: Int, wall_widths: [Int]) -> List<Model> {
  var found: List<Model> = [Model { size }], done = 0
  while done < found.size {
    pieces = copy found[done].pieces
    name = Char(u8('a' + pieces.size))
    for start in end_of(pieces)..size {
      for width in 0..=size - start {
        item = Piece { name, start, width }
        if width > 0 { found.push(Model { size, pieces: pieces + [item] }) }

        wall = Piece { ..item, name: '#' }
        if wall_widths.has(width) and start + width > 0 and not pieces.has(wall) {
          found.push(Model { size, pieces: pieces + [wall] })
        }
      }
    }

    done += 1
  }

  found
}

// `..`, `a.`, `.a`, `ab` and `AA`
expect all_models(2, []).size == 5
expect all_models(8, []).size == 1597
