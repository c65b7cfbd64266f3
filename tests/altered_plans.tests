// A plan is plain data, so a caller can alter or damage it. No call lets it break a rule.
import slots { ChangePlan, Move, Plan, Span }
import ./support/pictures { picture_of, row_of }
import ./support/plans { expect_undo_refused_in }

test "a placement's plan that has been altered is refused" {
  var row = row_of("a...")
  plan = row.preview(0)
  altered = each(
    Plan { ..plan, moves: [] },
    Plan { ..plan, moves: [Move { from: 0, to: 3, width: 1 }] },
    Plan { ..plan, spot: Span { start: 2, width: 0 }, moves: [] },
    Plan { ..plan, spot: Span { start: 9, width: 1 }, moves: [] },
  )

  expect row.apply(altered, 'X') fails :stale_plan
  expect picture_of(row) == "a..."
}

test "a drag's plan that has been altered is refused" {
  var row = row_of("ab..")
  plan = row.preview_drag(0, 1)
  altered = each(
    ChangePlan { ..plan, moves: [] },
    ChangePlan { ..plan, prefer: :right },
    ChangePlan { ..plan, old_slots: Span { start: 0, width: 0 } },
    ChangePlan { ..plan, new_slots: Span { start: 2, width: 0 }, moves: [] },
    ChangePlan { ..plan, new_slots: Span { start: 2, width: 2 }, moves: [] },
    ChangePlan { ..plan, new_slots: Span { start: 9, width: 1 }, moves: [] },
  )

  expect row.apply_change(altered) fails :stale_plan
  expect picture_of(row) == "ab.."
}

test "a plan is stale if its ids are missing, left over or in another order" {
  var row = row_of("abc")
  plan = row.preview_drag(0, 2)
  ids = plan.item_ids
  item_ids = each<List<Int>>([], [ids[0]], ids + [ids[0]], ids.reversed(), [ids[0], ids[2], ids[1]])
  expect row.apply_change(ChangePlan { ..plan, item_ids }) fails :stale_plan
  row.apply_change(plan)
  expect row.undo(ChangePlan { ..plan, item_ids }) fails :stale_plan
  expect picture_of(row) == "bca"
}

test "an undo of an altered plan is refused if it would break a rule" {
  plan = row_of("ab...").preview_drag(0, 1, :right)
  move = plan.moves[0]
  far = 1 << 56
  mismatched = each(
    ChangePlan { ..plan, old_slots: Span { start: 0, width: 0 } },
    ChangePlan { ..plan, old_slots: Span { start: 5, width: 1 } },
    ChangePlan { ..plan, old_slots: Span { start: far, width: far } },
    ChangePlan { ..plan, old_slots: Span { start: 3, width: 2 } },  // A resize that passes b.
    ChangePlan { ..plan, moves: [Move { ..move, to: 3 }, Move { ..move, from: 3 }] },
    ChangePlan { ..plan, moves: [Move { from: 4, to: 5, width: 0 }] },
  )

  blocked = each(
    ChangePlan { ..plan, old_slots: Span { start: 1, width: 1 } },
    ChangePlan { ..plan, moves: [move, move] },
    ChangePlan { ..plan, moves: [Move { ..move, from: 2 }] },
    ChangePlan { ..plan, moves: [Move { ..move, from: 3, to: 1 }] },
  )

  expect_undo_refused_in(".ab..", mismatched, :stale_plan)
  expect_undo_refused_in(".ab..", blocked, :on_item)
  expect_undo_refused_in(
    ".ab..",
    ChangePlan { ..plan, moves: [Move { ..move, from: far }] },
    :on_wall,
  )
}

test "an undo of a damaged plan doesn't both move and widen its item" {
  var row = row_of("a.....")
  plan = row.drag(0, 0)
  expect row.undo(ChangePlan { ..plan, old_slots: Span { start: 2, width: 4 } }) fails :stale_plan
  expect picture_of(row) == "a....."
}

test "an altered plan takes no item past one that was resized" {
  var row = row_of("a..b")
  plan = row.resize(0, 3)
  old_slots = Span { start: 2, width: 1 }
  moves = [Move { from: 0, to: 3, width: 1 }]
  expect_undo_refused_in("aaab", ChangePlan { ..plan, old_slots, moves }, :on_item)
}
