// Compares series of calls with the model, which follows each plan's own items through them.
import slots { Direction, Row }
import ./compare {
  Request, add_wall_to_both, apply_in_both, change_in_both, model_of, place_in_both, row_from_model,
  undo_in_both,
}
import ./model { Change, Model, Piece, all_models }

type Position = Int where -1 <= it <= 12
type Width = Int where 0 <= it <= 4
type Age = Int where 0 <= it <= 3  // How many drags and resizes there have been since.

type Step =
  | place(Position, Width, Direction)
  | remove(Position)
  | rename(Position)
  | add_wall(Position, Width)
  | drag(Position, Position, Direction?)
  | resize(Position, Width, Direction)
  | apply(Age)
  | undo(Age)

// One row and its model, with every plan that the row has given.
data History { row: Row<Char>, model: Model, changes: List<Change> = [], names_used: Int = 0 }

// No name is used twice, or by `all_models`.
fn History.new_name(edit self) -> Char {
  @names_used += 1
  Char.of(u32('α') + u32(@names_used)) else panic("too many items to name")
}

fn History.index_on(self, slot: Int) -> Size? {
  @model.pieces.find_where(piece => piece.name != '#' and piece.overlaps(slot, 1))
}

fn History.change_at(self, age: Age) -> Change? { @changes.get(@changes.size - 1 - age) }

// Changes a value in place. It's still the item that the plans were made for.
fn History.rename(edit self, slot: Int) {
  index = @index_on(slot) else return
  name = @new_name()
  old_name = replace(edit @model.pieces[index].name, name)
  if edit @row.get(slot) is some(value) { value = name }
  for edit change in @changes {
    if change.item == old_name { change.item = name }
    change.pushed = change.pushed.map(pushed => if pushed == old_name { name } else { pushed })
  }
}

fn History.change(edit self, slot: Int, request: Request) {
  @changes.push(change_in_both(edit @row, edit @model, slot, request) else return)
}

fn History.take_step(edit self, step: Step) {
  match step {
    :place(start, width, prefer) => {
      name = @new_name()
      place_in_both(edit @row, edit @model, Piece { name, start, width }, prefer)
    }
    :remove(slot) => {
      expect @row.remove(slot) == @index_on(slot).map(found => @model.pieces.remove(found).name)
    }
    :rename(slot) => @rename(slot)
    :add_wall(start, width) => add_wall_to_both(edit @row, edit @model, start, width)
    :drag(slot, to, prefer) => @change(slot, :drag(to, prefer))
    :resize(slot, width, prefer) => @change(slot, :resize(width, prefer))
    :apply(age) => apply_in_both(edit @row, edit @model, @change_at(age) else return)
    :undo(age) => undo_in_both(edit @row, edit @model, @change_at(age) else return)
  }

  expect model_of(@row) == @model
}

test "any series of calls agrees with the model" (steps: List<Step>) {
  var history = History { row: Row<Char>.new(12), model: Model { size: 12 } }
  for step in steps { history.take_step(step) }
}

fn all_steps(model: Model) -> List<Step> {
  var steps: List<Step> = [:apply(0), :undo(0)]
  for slot in 0..model.size {
    steps += [:remove(slot), :rename(slot), :add_wall(slot, 0), :add_wall(slot, 1)]
    for number in 0..model.size {
      steps += [:place(slot, number + 1, :right), :resize(slot, number + 1, :right)]
      steps += [:drag(slot, number, :left), :drag(slot, number, :right)]
    }
  }

  steps
}

// Takes every series of steps up to a length that starts with a drag or a resize, leaving out steps
// that lead to no new row. After each, it offers every plan so far to `apply_change` and to `undo`.
fn try_every_series(history: History, length: Int) {
  for change in history.changes {
    var applied = copy history, undone = copy history
    apply_in_both(edit applied.row, edit applied.model, change)
    undo_in_both(edit undone.row, edit undone.model, change)
  }

  if length == 0 { return }
  var seen: List<Model> = [history.model]
  for step in all_steps(history.model) {
    var next = copy history
    next.take_step(step)
    if next.changes.is_empty() or seen.has(next.model) { continue }
    seen.push(next.model)
    try_every_series(next, length - 1)
  }
}

test "whatever follows a drag or a resize in a small row, its plan moves only its own items" {
  set_time_limit(120s)
  (size, length) = each((3, 4), (4, 3))
  for model in all_models(size, []) {
    try_every_series(History { row: row_from_model(model), model }, length)
  }
}
