import slots { ChangePlan, Direction, Move, Refusal, Row, Span }
import ./support/plans { ending_in, starting_in }
import ./model { Change, Model, Piece, all_models }

fn row_of(model: Model) -> Row<Char> {
  var row = Row<Char>.new(model.size)
  for piece in model.pieces {
    if piece.name == '#' {
      row.add_wall(piece.start, piece.width)
    } else {
      row.place(piece.name, piece.start, piece.width)
    }
  }

  row
}

fn model_of(row: Row<Char>) -> Model {
  var model = Model { size: row.size }
  for wall in row.walls() {
    model.add(Piece { name: '#', start: wall.start, width: wall.width })
  }

  for item in row.items() {
    name = row.get(item.start) else panic("a listed item has no value")
    model.add(Piece { name, start: item.start, width: item.width })
  }

  model
}

// Even on its own, a move neither lands on nor passes anything.
fn make_move(edit model: Model, move: Move) {
  index = model.pieces.find_where(piece => piece.name != '#' and piece.start == move.from)
    else panic("no item starts where the move does")
  piece = model.pieces.remove(index)
  expect piece.width == move.width and move.to != move.from

  swept = (move.to - move.from).abs() + move.width
  expect not model.pieces.any(other => other.overlaps(min(move.from, move.to), swept))
  model.add(Piece { ..piece, start: move.to })
}

// Places an item in both, and expects the same row or the same refusal.
fn place_in_both(edit row: Row<Char>, edit model: Model, item: Piece, prefer: Direction) {
  next = model.placed(item, prefer) catch refusal {
    expect row.preview(item.start, item.width, prefer) fails given and given == refusal
    expect row.place(item.name, item.start, item.width, prefer) fails given and given == refusal
    expect model_of(row) == model
    return
  }

  plan = row.preview(item.start, item.width, prefer)
  row.apply(plan, item.name)
  for move in plan.moves { make_move(edit model, move) }
  model.add(item)
  expect model == next and model_of(row) == model
}

// Lifts the item, makes the moves one at a time, and puts it down.
fn follow_plan(edit model: Model, slot: Int, plan: ChangePlan) {
  (item, rest) = model.lift(slot)
  expect plan.old_slots.start == item.start and plan.old_slots.width == item.width

  model = rest
  for move in plan.moves { make_move(edit model, move) }
  model.add(Piece { ..item, start: plan.new_slots.start, width: plan.new_slots.width })
}

// Returns the plan, unless the drag is refused.
fn drag_in_both(
  edit row: Row<Char>,
  edit model: Model,
  slot: Int,
  to: Int,
  prefer: Direction?,
) -> Change? {
  next = model.dragged(slot, to, prefer) catch refusal {
    expect row.preview_drag(slot, to, prefer) fails given and given == refusal
    expect row.drag(slot, to, prefer) fails given and given == refusal
    expect model_of(row) == model
    return none
  }

  plan = row.preview_drag(slot, to, prefer)
  expect row.drag(slot, to, prefer) == plan
  change = model.change_from_here(plan)
  follow_plan(edit model, slot, plan)
  expect model == next and model_of(row) == model
  change
}

fn resize_in_both(
  edit row: Row<Char>,
  edit model: Model,
  slot: Int,
  width: Int,
  prefer: Direction,
) -> Change? {
  next = model.resized(slot, width, prefer) catch refusal {
    expect row.preview_resize(slot, width, prefer) fails given and given == refusal
    expect row.resize(slot, width, prefer) fails given and given == refusal
    expect model_of(row) == model
    return none
  }

  plan = row.preview_resize(slot, width, prefer)
  expect row.resize(slot, width, prefer) == plan
  change = model.change_from_here(plan)
  follow_plan(edit model, slot, plan)
  expect model == next and model_of(row) == model
  change
}

fn apply_in_both(edit row: Row<Char>, edit model: Model, change: Change) {
  expect refusal_of(() => row.apply_change(change.plan))
    == refusal_of(() => { model = model.applied(change) })
  expect model_of(row) == model
}

fn undo_in_both(edit row: Row<Char>, edit model: Model, change: Change) {
  plan = change.plan
  next = model.undone(change) catch refusal {
    expect row.undo(plan) fails given and given == refusal
    expect model_of(row) == model
    return
  }

  moves = row.undo(plan)
  expect moves == plan.moves.reversed().map(move => Move { ..move, from: move.to, to: move.from })

  back = ChangePlan { ..plan, old_slots: plan.new_slots, new_slots: plan.old_slots, moves }
  follow_plan(edit model, plan.new_slots.start, back)
  expect model == next and model_of(row) == model
}

fn add_wall_to_both(edit row: Row<Char>, edit model: Model, at: Int, width: Int) {
  expect refusal_of(() => row.add_wall(at, width)) == refusal_of(() => model.add_wall(at, width))
  expect model_of(row) == model
}

fn refusal_of(call: fn() fails Refusal) -> Refusal? {
  call() catch refusal { return refusal }
  none
}

// The spots include some that are too narrow, or outside the row, or both.
fn try_every_spot(original: Model) {
  original_row = row_of(original)
  for start in -1..=original.size + 1 {
    for width in -1..=original.size + 1 - start {
      for prefer in Direction.all {
        var row = copy original_row, model = copy original
        place_in_both(edit row, edit model, Piece { name: 'X', start, width }, prefer)
      }
    }
  }
}

test "every placement in every row of up to 5 slots" {
  for model in all_models(each(1..=5), [0, 1, 2]) { try_every_spot(model) }
}

test "every placement in every row of up to 8 slots that has no walls" {
  for model in all_models(each(6..=8), []) { try_every_spot(model) }
}

test "every new wall in every row of up to 5 slots" {
  for original in all_models(each(0..=5), [0, 1, 2]) {
    original_row = row_of(original)
    for at in -1..=original.size + 1 {
      for width in -1..=original.size + 1 - at {
        var row = copy original_row, model = copy original
        add_wall_to_both(edit row, edit model, at, width)
      }
    }
  }
}

test "the nearest fit from every slot of every small row" {
  prefer = each(Direction.all)
  for model in all_models(5, [0, 1, 2]) + all_models(7, []) {
    row = row_of(model)
    for slot in -1..=model.size {
      for width in 0..=model.size {
        expected = model.nearest_fit(slot, width, prefer) catch refusal {
          expect row.nearest_fit(slot, width, prefer) fails given and given == refusal
          continue
        }

        expect row.nearest_fit(slot, width, prefer) == expected
      }
    }
  }
}

test "every drag in every small row, and its undo" {
  prefer = each<Direction?>(none, :left, :right)
  for original in all_models(5, [0, 1, 2]) + all_models(7, []) {
    original_row = row_of(original)
    for slot in -1..=original.size {
      for to in -1..=original.size {
        var row = copy original_row, model = copy original
        change = drag_in_both(edit row, edit model, slot, to, prefer) else continue
        undo_in_both(edit row, edit model, change)
        expect model == original
      }
    }
  }
}

test "the nearest fit of every drag in every small row" {
  prefer = each(Direction.all)
  for model in all_models(5, [0, 1, 2]) + all_models(7, []) {
    row = row_of(model)
    for slot in -1..=model.size {
      for to in -1..=model.size {
        expected = model.nearest_drag_fit(slot, to, prefer) catch refusal {
          expect row.nearest_drag_fit(slot, to, prefer) fails given and given == refusal
          continue
        }

        expect row.nearest_drag_fit(slot, to, prefer) == expected
      }
    }
  }
}

test "every resize in every small row, and its undo" {
  prefer = each(Direction.all)
  for original in all_models(5, [0, 1, 2]) + all_models(8, []) {
    original_row = row_of(original)
    for slot in -1..=original.size {
      for width in -1..=original.size + 1 {
        var row = copy original_row, model = copy original
        change = resize_in_both(edit row, edit model, slot, width, prefer) else continue
        undo_in_both(edit row, edit model, change)
        expect model == original
      }
    }
  }
}

// `ask` previews a request. The plan that it gets from each row is offered to each row.
fn swap_plans(rows: [Row<Char>], ask: fn(Row<Char>) -> ChangePlan fails Refusal) {
  plans = rows.map(row => some(ask(row)) catch _ { none })
  for offered in plans.filter_map(given => given) {
    for number, original in rows {
      plan = starting_in(original, offered)
      var row = copy original, model = model_of(original)
      if plans[number] == plan {
        row.apply_change(plan)
        follow_plan(edit model, plan.old_slots.start, plan)
      } else {
        expect row.apply_change(plan) fails :stale_plan
      }

      expect model_of(row) == model
    }
  }
}

test "a plan applies to just those small rows where its request would give it" {
  rows = all_models(4, [1]).map(row_of)
  slot = each(0..4)
  number = each(0..=4)
  prefer = each<Direction?>(none, :left, :right)
  swap_plans(rows, row => row.preview_drag(slot, number, prefer))
  swap_plans(rows, row => row.preview_resize(slot, number, prefer else :right))
}

// The plans of all the drags and resizes in rows of a size, each once.
fn all_plans(size: Int, prefer: Direction) -> List<ChangePlan> {
  var plans = List<ChangePlan>()
  for row in all_models(size, []).map(row_of) {
    for item in row.items() {
      for number in 0..=size {
        plans.push_unique(row.preview_drag(item.start, number, prefer)) catch _ {}
        plans.push_unique(row.preview_resize(item.start, number, prefer)) catch _ {}
      }
    }
  }

  plans
}

// This stands for any edits at all between a change and its undo.
test "every small row's plans are undone in every other small row" {
  set_time_limit(120s)
  plans = all_plans(5, each(Direction.all))
  for original in all_models(each(4, 5), [0, 1]) {
    original_row = row_of(original)
    for plan in plans {
      var row = copy original_row, model = copy original
      undo_in_both(edit row, edit model, original.change_to_here(ending_in(row, plan)))
    }
  }
}

test "every item of every small row is sent back to any old slots at all" {
  for original in all_models(5, [0, 1]) {
    original_row = row_of(original)
    for item in original_row.items() {
      plan = original_row.preview_drag(item.start, item.start)
      for start in 0..=original.size {
        for width in 1..=original.size + 1 - start {
          var row = copy original_row, model = copy original
          damaged = ChangePlan { ..plan, old_slots: Span { start, width } }
          undo_in_both(edit row, edit model, original.change_to_here(damaged))
        }
      }
    }
  }
}

type Position = Int where -1 <= it <= 12
type Width = Int where 0 <= it <= 4
type Age = Int where 0 <= it <= 3  // How many drags and resizes there have been since.

type Step =
  | place(Position, Width, Direction)
  | remove(Position)
  | rename(Position)
  | add_wall(Position, Width)
  | drag(Position, Position, Direction?)
  | resize(Position, Width, Direction)
  | apply(Age)
  | undo(Age)

// One row and its model, with every plan that the row has given.
data History { row: Row<Char>, model: Model, changes: List<Change> = [], names_used: Int = 0 }

// No name is used twice, or by `all_models`.
fn History.new_name(edit self) -> Char {
  @names_used += 1
  Char.of(u32('α') + u32(@names_used)) else panic("too many items to name")
}

fn History.index_on(self, slot: Int) -> Size? {
  @model.pieces.find_where(piece => piece.name != '#' and piece.overlaps(slot, 1))
}

fn History.change_at(self, age: Age) -> Change? { @changes.get(@changes.size - 1 - age) }

// Changes a value in place. It's still the item that the plans were made for.
fn History.rename(edit self, slot: Int) {
  index = @index_on(slot) else return
  name = @new_name()
  old_name = replace(edit @model.pieces[index].name, name)
  if edit @row.get(slot) is some(value) { value = name }
  for edit change in @changes {
    if change.item == old_name { change.item = name }
    change.pushed = change.pushed.map(pushed => if pushed == old_name { name } else { pushed })
  }
}

fn History.take_step(edit self, step: Step) {
  match step {
    :place(start, width, prefer) => {
      name = @new_name()
      place_in_both(edit @row, edit @model, Piece { name, start, width }, prefer)
    }
    :remove(slot) => {
      expect @row.remove(slot) == @index_on(slot).map(found => @model.pieces.remove(found).name)
    }
    :rename(slot) => @rename(slot)
    :add_wall(start, width) => add_wall_to_both(edit @row, edit @model, start, width)
    :drag(slot, to, prefer) => {
      @changes.push(drag_in_both(edit @row, edit @model, slot, to, prefer) else return)
    }
    :resize(slot, width, prefer) => {
      @changes.push(resize_in_both(edit @row, edit @model, slot, width, prefer) else return)
    }
    :apply(age) => apply_in_both(edit @row, edit @model, @change_at(age) else return)
    :undo(age) => undo_in_both(edit @row, edit @model, @change_at(age) else return)
  }

  expect model_of(@row) == @model
}

test "any series of calls agrees with the model" (steps: List<Step>) {
  var history = History { row: Row<Char>.new(12), model: Model { size: 12 } }
  for step in steps { history.take_step(step) }
}

fn all_steps(model: Model) -> List<Step> {
  var steps: List<Step> = [:apply(0), :undo(0)]
  for slot in 0..model.size {
    steps += [:remove(slot), :rename(slot), :add_wall(slot, 0), :add_wall(slot, 1)]
    for number in 0..model.size {
      steps += [:place(slot, number + 1, :right), :resize(slot, number + 1, :right)]
      steps += [:drag(slot, number, :left), :drag(slot, number, :right)]
    }
  }

  steps
}

// Takes every series of steps up to a length that starts with a drag or a resize, leaving out steps
// that lead to no new row. After each, it offers every plan so far to `apply_change` and to `undo`.
fn try_every_series(history: History, length: Int) {
  for change in history.changes {
    var applied = copy history, undone = copy history
    apply_in_both(edit applied.row, edit applied.model, change)
    undo_in_both(edit undone.row, edit undone.model, change)
  }

  if length == 0 { return }
  var seen: List<Model> = [history.model]
  for step in all_steps(history.model) {
    var next = copy history
    next.take_step(step)
    if next.changes.is_empty() or seen.has(next.model) { continue }
    seen.push(next.model)
    try_every_series(next, length - 1)
  }
}

test "whatever follows a drag or a resize in a small row, its plan moves only its own items" {
  set_time_limit(120s)
  (size, length) = each((3, 4), (4, 3))
  for model in all_models(size, []) {
    try_every_series(History { row: row_of(model), model }, length)
  }
}
