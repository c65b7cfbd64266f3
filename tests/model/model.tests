// A slow version of the spec, which tries every way to arrange a row. It calls nothing of the
// package's.
import slots { ChangePlan, Direction, Refusal }

// A wall's name is '#', and each item has a letter of its own.
pub data Piece { name: Char, start: Int, width: Int }
pub data Model { size: Int, pieces: List<Piece> = [] }

pub fn Piece.overlaps(self, at: Int, width: Int) -> Bool {
  @start < at + width and at < @start + @width
}

pub fn Model.add(edit self, piece: Piece) {
  @pieces.push(piece)
  @pieces.sort_by(other => (other.start, other.width))
}

fn end_of(pieces: [Piece]) -> Int { pieces.last().map(last => last.start + last.width) else 0 }

// Every way to lay out the pieces in the same order, with the walls where they are.
fn Model.arrangements(self) -> List<List<Piece>> {
  var partial: List<List<Piece>> = [[]]
  for piece in @pieces {
    var longer = List<List<Piece>>()
    for before in partial {
      for start in end_of(before)..=@size - piece.width {
        if piece.name == '#' and start != piece.start { continue }
        longer.push(before + [Piece { ..piece, start }])
      }
    }

    partial = longer
  }

  partial
}

// Lower is better: the fewest items moved, then the most in the preferred direction, and then no
// further than they have to go.
fn Model.cost(self, after: [Piece], prefer: Direction) -> (Int, Int, Int) {
  shifts = List.filled_by(after.size, i => after[i].start - @pieces[i].start)
  preferred = shifts.count(shift => if prefer == :left { shift < 0 } else { shift > 0 })
  (shifts.count(shift => shift != 0), -preferred, shifts.sum(shift => shift.abs()))
}

fn Model.has_wall_on(self, at: Int, width: Int) -> Bool {
  @pieces.any(piece => piece.name == '#' and piece.overlaps(at, width))
}

fn Model.check_slots(self, at: Int, width: Int) fails Refusal {
  if at < 0 or at + width > @size { fail :outside_row }
  if @has_wall_on(at, width) { fail :on_wall }
}

// The row with a new item in it.
pub fn Model.placed(self, item: Piece, prefer: Direction) -> Model fails Refusal {
  if item.width < 1 { fail :too_narrow }
  @check_slots(item.start, item.width)
  clear = @arrangements().filter(after => not after.any(p => p.overlaps(item.start, item.width)))
  best = clear.min_by(after => @cost(after, prefer)) else fail :no_room
  var next = Model { size: @size, pieces: best }
  next.add(item)
  next
}

pub fn Model.add_wall(edit self, at: Int, width: Int) fails Refusal {
  if width < 0 { fail :too_narrow }
  @check_slots(at, width)
  if @pieces.any(piece => piece.overlaps(at, width)) { fail :on_item }
  wall = Piece { name: '#', start: at, width }
  if wall.overlaps(0, @size) and not @pieces.has(wall) { @add(wall) }
}

// Tries every start that no wall separates from the slot.
pub fn Model.nearest_fit(self, slot: Int, width: Int, prefer: Direction) -> Int fails Refusal {
  if width < 1 { fail :too_narrow }
  @check_slots(slot, 1)
  starts = List.filled_by(@size, start => start).filter(start => {
    if @has_wall_on(min(start, slot), (start - slot).abs() + 1) { return false }
    _ = @placed(Piece { name: 'X', start, width }, prefer) catch _ { return false }
    true
  })

  starts.min_by(start => ((start - slot).abs(), if prefer == :left { start } else { -start }))
    else fail :no_room
}

// The item on a slot, and the row without it.
pub fn Model.lift(self, slot: Int) -> (Piece, Model) fails Refusal {
  item =
    @pieces.first_where(piece => piece.name != '#' and piece.overlaps(slot, 1)) else fail :no_item
  (item, Model { size: @size, pieces: @pieces.filter(piece => piece != item) })
}

pub fn Model.dragged(self, slot: Int, to: Int, prefer: Direction?) -> Model fails Refusal {
  (item, rest) = @lift(slot)
  back: Direction = if to > item.start { :left } else { :right }
  rest.placed(Piece { ..item, start: to }, prefer else back)
}

pub fn Model.nearest_drag_fit(self, slot: Int, to: Int, prefer: Direction) -> Int fails Refusal {
  (item, rest) = @lift(slot)
  rest.nearest_fit(to, item.width, prefer)
}

// To grow, it tries every arrangement of the row with the wider item in it.
pub fn Model.resized(self, slot: Int, width: Int, prefer: Direction) -> Model fails Refusal {
  (item, rest) = @lift(slot)
  if width < 1 { fail :too_narrow }

  given_up_on_left = if prefer == :left { max(0, item.width - width) } else { 0 }
  changed = Piece { ..item, start: item.start + given_up_on_left, width }
  next = Model { size: @size, pieces: @pieces.map(p => if p == item { changed } else { p }) }
  if width <= item.width { return next }

  index = @pieces.find(item) else panic("the item was lifted from these pieces")
  legal = next.arrangements().filter(after => {
    after[index].start <= item.start and item.start + item.width <= after[index].start + width
  })

  best = legal.min_by(after => {
    reach = if prefer == :left { -after[index].start } else { after[index].start + width }
    (rest.cost(after.filter(piece => piece.name != item.name), prefer), -reach)
  })

  Model { size: @size, pieces: best else fail :no_room }
}

// A plan, with the names of the item that it drags or resizes, and of the one that each move is
// for.
pub data Change { plan: ChangePlan, item: Char, pushed: List<Char> }

fn Model.name_on(self, slot: Int) -> Char {
  @pieces.first_where(piece => piece.name != '#' and piece.overlaps(slot, 1))?.name else '.'
}

// The plan is for the items that stand where it starts.
pub fn Model.change_from_here(self, plan: ChangePlan) -> Change {
  pushed = plan.moves.map(move => @name_on(move.from))
  Change { plan, item: @name_on(plan.old_slots.start), pushed }
}

// The plan is for the items that stand where it ends.
pub fn Model.change_to_here(self, plan: ChangePlan) -> Change {
  pushed = plan.moves.map(move => @name_on(move.to))
  Change { plan, item: @name_on(plan.new_slots.start), pushed }
}

fn Model.find_item(self, name: Char, start: Int, width: Int) -> Piece fails Refusal {
  @pieces.first_where(piece => piece == Piece { name, start, width }) else fail :stale_plan
}

// Each item has to be where the plan found it, and the same request has to have the same outcome.
pub fn Model.applied(self, change: Change) -> Model fails Refusal {
  ChangePlan { old_slots, new_slots, prefer, moves, .. } = change.plan
  item = @find_item(change.item, old_slots.start, old_slots.width)
  var next = Model { size: @size, pieces: @pieces.filter(piece => piece != item) }
  for turn, move in moves {
    pushed = @find_item(change.pushed[turn], move.from, move.width)
    next.pieces.retain(piece => piece != pushed)
    next.add(Piece { ..pushed, start: move.to })
  }

  next.add(Piece { ..item, start: new_slots.start, width: new_slots.width })
  fresh = (if new_slots.width == item.width {
    @dragged(item.start, new_slots.start, prefer)
  } else {
    @resized(item.start, new_slots.width, prefer)
  }) catch _ {
    fail :stale_plan
  }

  if fresh != next { fail :stale_plan }
  next
}

// A wall is to blame if some item couldn't go back even if it were the only one in the row.
pub fn Model.undone(self, change: Change) -> Model fails Refusal {
  plan = change.plan
  item = @find_item(change.item, plan.new_slots.start, plan.new_slots.width)
  for turn, move in plan.moves { _ = @find_item(change.pushed[turn], move.to, move.width) }
  if plan.old_slots.start + plan.old_slots.width > @size { fail :stale_plan }

  // A resize keeps every slot of the narrower item.
  kept = List
    .filled_by(plan.old_slots.width, n => plan.old_slots.start + n)
    .count(slot => item.overlaps(slot, 1))
  if plan.old_slots.width != item.width and kept < min(plan.old_slots.width, item.width) {
    fail :stale_plan
  }

  for name in [item.name] + change.pushed {
    alone = Model { size: @size, pieces: @pieces.filter(p => p.name == '#' or p.name == name) }
    if alone.put_back(item, plan) is none { fail :on_wall }
  }

  @put_back(item, plan) else fail :on_item
}

// Puts everything back at once, and only then looks at whether that broke a rule.
fn Model.put_back(self, item: Piece, plan: ChangePlan) -> Model? {
  restored = Piece { ..item, start: plan.old_slots.start, width: plan.old_slots.width }
  is_drag = restored.width == item.width

  // Only a dragged item may leave its place in the order.
  in_order = @pieces.filter(piece => piece != item or not is_drag).map(piece => {
    if piece == item { return restored }
    move = plan.moves.first_where(m => m.to == piece.start and m.width == piece.width)
    Piece { ..piece, start: move?.from else piece.start }
  })

  var next = Model { size: @size }
  for piece in in_order {
    if piece.start < end_of(next.pieces) { return none }
    next.pieces.push(piece)
  }

  if is_drag and @pieces.has(item) {
    if next.pieces.any(piece => piece.overlaps(restored.start, restored.width)) { return none }
    next.add(restored)
  }

  if end_of(next.pieces) > @size { none } else { next }
}

// Every row of a size, whose walls have the given widths.
pub fn all_models(size: Int, wall_widths: [Int]) -> List<Model> {
  var found: List<Model> = [Model { size }], done = 0
  while done < found.size {
    pieces = copy found[done].pieces
    name = Char(u8('a' + pieces.size))
    for start in end_of(pieces)..size {
      for width in 0..=size - start {
        item = Piece { name, start, width }
        if width > 0 { found.push(Model { size, pieces: pieces + [item] }) }

        wall = Piece { ..item, name: '#' }
        if wall_widths.has(width) and start + width > 0 and not pieces.has(wall) {
          found.push(Model { size, pieces: pieces + [wall] })
        }
      }
    }

    done += 1
  }

  found
}

// `..`, `a.`, `.a`, `ab` and `AA`
expect all_models(2, []).size == 5
expect all_models(8, []).size == 1597
