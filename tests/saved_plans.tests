// A program can keep the plan of a drag or a resize in a JSON record of its own. Programs have
// saved the texts here, so they have to go on loading.
import json { Json }
import slots { ChangePlan }
import ./support/pictures { picture_of, row_of }

data Saved is Json { plan: ChangePlan }

const saved_slots = `"old_slots":{"start":0,"width":1},"new_slots":{"start":1,"width":1}`
const saved_push = `"prefer":"right","moves":[{"from":1,"to":2,"width":1}]`

fn record_with(plan_fields: [Str]) -> Text { `{"plan":{` + plan_fields.join(",") + "}}" }

test "a saved plan is read back, undone and applied" {
  var row = row_of("ab..")
  text = json.encode(Saved { plan: row.drag(0, 1, :right) })
  expect picture_of(row) == ".ab."
  expect text == record_with([saved_slots, saved_push, `"item_ids":[0,1]`])

  plan = json.decode<Saved>(text).plan
  row.undo(plan)
  expect picture_of(row) == "ab.."
  row.apply_change(plan)
  expect picture_of(row) == ".ab."
}

test "a plan that was saved with no ids still loads, and is stale" {
  var row = row_of("ab..")
  drag = row.drag(0, 1, :right)
  plan = json.decode<Saved>(record_with([saved_slots, saved_push])).plan
  expect row.undo(plan) fails :stale_plan
  expect picture_of(row) == ".ab."

  row.undo(drag)
  expect row.apply_change(plan) fails :stale_plan
  expect picture_of(row) == "ab.."
}
