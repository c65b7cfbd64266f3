// Compares each call with the model, in every small row.
import slots { ChangePlan, Direction, Refusal, Row, Span }
import ../support/plans { ending_in, starting_in }
import ./compare {
  add_wall_to_both, change_in_both, follow_plan, model_of, place_in_both, row_from_model,
  undo_in_both,
}
import ./model { Model, Piece, all_models }

// The spots include some that are too narrow, or outside the row, or both.
fn try_every_spot(original: Model) {
  original_row = row_from_model(original)
  for start in -1..=original.size + 1 {
    for width in -1..=original.size + 1 - start {
      for prefer in Direction.all {
        var row = copy original_row, model = copy original
        place_in_both(edit row, edit model, Piece { name: 'X', start, width }, prefer)
      }
    }
  }
}

test "every placement in every row of up to 5 slots" {
  for model in all_models(each(1..=5), [0, 1, 2]) { try_every_spot(model) }
}

test "every placement in every row of up to 8 slots that has no walls" {
  for model in all_models(each(6..=8), []) { try_every_spot(model) }
}

test "every new wall in every row of up to 5 slots" {
  for original in all_models(each(0..=5), [0, 1, 2]) {
    original_row = row_from_model(original)
    for at in -1..=original.size + 1 {
      for width in -1..=original.size + 1 - at {
        var row = copy original_row, model = copy original
        add_wall_to_both(edit row, edit model, at, width)
      }
    }
  }
}

test "the nearest fit from every slot of every small row" {
  prefer = each(Direction.all)
  for model in all_models(5, [0, 1, 2]) + all_models(7, []) {
    row = row_from_model(model)
    for slot in -1..=model.size {
      for width in 0..=model.size {
        expected = model.nearest_fit(slot, width, prefer) catch refusal {
          expect row.nearest_fit(slot, width, prefer) fails given and given == refusal
          continue
        }

        expect row.nearest_fit(slot, width, prefer) == expected
      }
    }
  }
}

test "every drag in every small row, and its undo" {
  prefer = each<Direction?>(none, :left, :right)
  for original in all_models(5, [0, 1, 2]) + all_models(7, []) {
    original_row = row_from_model(original)
    for slot in -1..=original.size {
      for to in -1..=original.size {
        var row = copy original_row, model = copy original
        change = change_in_both(edit row, edit model, slot, :drag(to, prefer)) else continue
        undo_in_both(edit row, edit model, change)
        expect model == original
      }
    }
  }
}

test "the nearest fit of every drag in every small row" {
  prefer = each(Direction.all)
  for model in all_models(5, [0, 1, 2]) + all_models(7, []) {
    row = row_from_model(model)
    for slot in -1..=model.size {
      for to in -1..=model.size {
        expected = model.nearest_drag_fit(slot, to, prefer) catch refusal {
          expect row.nearest_drag_fit(slot, to, prefer) fails given and given == refusal
          continue
        }

        expect row.nearest_drag_fit(slot, to, prefer) == expected
      }
    }
  }
}

test "every resize in every small row, and its undo" {
  prefer = each(Direction.all)
  for original in all_models(5, [0, 1, 2]) + all_models(8, []) {
    original_row = row_from_model(original)
    for slot in -1..=original.size {
      for width in -1..=original.size + 1 {
        var row = copy original_row, model = copy original
        change = change_in_both(edit row, edit model, slot, :resize(width, prefer)) else continue
        undo_in_both(edit row, edit model, change)
        expect model == original
      }
    }
  }
}

// `ask` previews a request. The plan that it gets from each row is offered to each row.
fn swap_plans(rows: [Row<Char>], ask: fn(Row<Char>) -> ChangePlan fails Refusal) {
  plans = rows.map(row => some(ask(row)) catch _ { none })
  for offered in plans.filter_map(given => given) {
    for number, original in rows {
      plan = starting_in(original, offered)
      var row = copy original, model = model_of(original)
      if plans[number] == plan {
        row.apply_change(plan)
        follow_plan(edit model, plan.old_slots.start, plan)
      } else {
        expect row.apply_change(plan) fails :stale_plan
      }

      expect model_of(row) == model
    }
  }
}

test "a plan applies to just those small rows where its request would give it" {
  rows = all_models(4, [1]).map(row_from_model)
  slot = each(0..4)
  number = each(0..=4)
  prefer = each<Direction?>(none, :left, :right)
  swap_plans(rows, row => row.preview_drag(slot, number, prefer))
  swap_plans(rows, row => row.preview_resize(slot, number, prefer else :right))
}

// The plans of all the drags and resizes in rows of a size, each once.
fn all_plans(size: Int, prefer: Direction) -> List<ChangePlan> {
  var plans = List<ChangePlan>()
  for row in all_models(size, []).map(row_from_model) {
    for item in row.items() {
      for number in 0..=size {
        plans.push_unique(row.preview_drag(item.start, number, prefer)) catch _ {}
        plans.push_unique(row.preview_resize(item.start, number, prefer)) catch _ {}
      }
    }
  }

  plans
}

// This stands for any edits at all between a change and its undo.
test "every small row's plans are undone in every other small row" {
  set_time_limit(120s)
  plans = all_plans(5, each(Direction.all))
  for original in all_models(each(4, 5), [0, 1]) {
    original_row = row_from_model(original)
    for plan in plans {
      var row = copy original_row, model = copy original
      undo_in_both(edit row, edit model, original.change_to_here(ending_in(row, plan)))
    }
  }
}

test "every item of every small row is sent back to any old slots at all" {
  for original in all_models(5, [0, 1]) {
    original_row = row_from_model(original)
    for item in original_row.items() {
      plan = original_row.preview_drag(item.start, item.start)
      for start in 0..=original.size {
        for width in 1..=original.size + 1 - start {
          var row = copy original_row, model = copy original
          damaged = ChangePlan { ..plan, old_slots: Span { start, width } }
          undo_in_both(edit row, edit model, original.change_to_here(damaged))
        }
      }
    }
  }
}
