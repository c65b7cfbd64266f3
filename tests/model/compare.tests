// Makes a call on both a row and its model, and expects the same outcome from each.
import slots { ChangePlan, Direction, Move, Refusal, Row }
import ./model { Change, Model, Piece }

pub fn row_from_model(model: Model) -> Row<Char> {
  var row = Row<Char>.new(model.size)
  for piece in model.pieces {
    if piece.name == '#' {
      row.add_wall(piece.start, piece.width)
    } else {
      row.place(piece.name, piece.start, piece.width)
    }
  }

  row
}

pub fn model_of(row: Row<Char>) -> Model {
  var model = Model { size: row.size }
  for wall in row.walls() {
    model.add(Piece { name: '#', start: wall.start, width: wall.width })
  }

  for item in row.items() {
    name = row.get(item.start) else panic("a listed item has no value")
    model.add(Piece { name, start: item.start, width: item.width })
  }

  model
}

// Even on its own, a move neither lands on nor passes anything.
fn make_move(edit model: Model, move: Move) {
  index = model.pieces.find_where(piece => piece.name != '#' and piece.start == move.from)
    else panic("no item starts where the move does")
  piece = model.pieces.remove(index)
  expect piece.width == move.width and move.to != move.from

  swept = (move.to - move.from).abs() + move.width
  expect not model.pieces.any(other => other.overlaps(min(move.from, move.to), swept))
  model.add(Piece { ..piece, start: move.to })
}

// Places an item in both, and expects the same row or the same refusal.
pub fn place_in_both(edit row: Row<Char>, edit model: Model, item: Piece, prefer: Direction) {
  next = model.placed(item, prefer) catch refusal {
    expect row.preview(item.start, item.width, prefer) fails given and given == refusal
    expect row.place(item.name, item.start, item.width, prefer) fails given and given == refusal
    expect model_of(row) == model
    return
  }

  plan = row.preview(item.start, item.width, prefer)
  row.apply(plan, item.name)
  for move in plan.moves { make_move(edit model, move) }
  model.add(item)
  expect model == next and model_of(row) == model
}

// Lifts the item, makes the moves one at a time, and puts it down.
pub fn follow_plan(edit model: Model, slot: Int, plan: ChangePlan) {
  (item, rest) = model.lift(slot)
  expect plan.old_slots.start == item.start and plan.old_slots.width == item.width

  model = rest
  for move in plan.moves { make_move(edit model, move) }
  model.add(Piece { ..item, start: plan.new_slots.start, width: plan.new_slots.width })
}

// What's asked of the item on a slot: a drag to a start, or a resize to a width.
pub type Request = drag(Int, Direction?) | resize(Int, Direction)

fn Request.preview(self, row: Row<Char>, slot: Int) -> ChangePlan fails Refusal {
  match self {
    :drag(to, prefer) => row.preview_drag(slot, to, prefer)
    :resize(width, prefer) => row.preview_resize(slot, width, prefer)
  }
}

fn Request.carry_out(self, edit row: Row<Char>, slot: Int) -> ChangePlan fails Refusal {
  match self {
    :drag(to, prefer) => row.drag(slot, to, prefer)
    :resize(width, prefer) => row.resize(slot, width, prefer)
  }
}

fn Request.outcome(self, model: Model, slot: Int) -> Model fails Refusal {
  match self {
    :drag(to, prefer) => model.dragged(slot, to, prefer)
    :resize(width, prefer) => model.resized(slot, width, prefer)
  }
}

// Drags or resizes in both. Returns the plan, unless that's refused.
pub fn change_in_both(
  edit row: Row<Char>,
  edit model: Model,
  slot: Int,
  request: Request,
) -> Change? {
  next = request.outcome(model, slot) catch refusal {
    expect request.preview(row, slot) fails given and given == refusal
    expect request.carry_out(edit row, slot) fails given and given == refusal
    expect model_of(row) == model
    return none
  }

  plan = request.preview(row, slot)
  expect request.carry_out(edit row, slot) == plan
  change = model.change_from_here(plan)
  follow_plan(edit model, slot, plan)
  expect model == next and model_of(row) == model
  change
}

pub fn apply_in_both(edit row: Row<Char>, edit model: Model, change: Change) {
  expect refusal_of(() => row.apply_change(change.plan))
    == refusal_of(() => { model = model.applied(change) })
  expect model_of(row) == model
}

pub fn undo_in_both(edit row: Row<Char>, edit model: Model, change: Change) {
  plan = change.plan
  next = model.undone(change) catch refusal {
    expect row.undo(plan) fails given and given == refusal
    expect model_of(row) == model
    return
  }

  moves = row.undo(plan)
  expect moves == plan.moves.reversed().map(move => Move { ..move, from: move.to, to: move.from })

  back = ChangePlan { ..plan, old_slots: plan.new_slots, new_slots: plan.old_slots, moves }
  follow_plan(edit model, plan.new_slots.start, back)
  expect model == next and model_of(row) == model
}

pub fn add_wall_to_both(edit row: Row<Char>, edit model: Model, at: Int, width: Int) {
  expect refusal_of(() => row.add_wall(at, width)) == refusal_of(() => model.add_wall(at, width))
  expect model_of(row) == model
}

fn refusal_of(call: fn() fails Refusal) -> Refusal? {
  call() catch refusal { return refusal }
  none
}
