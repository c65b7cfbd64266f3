// Previewing a placement, and when its plan can be applied.
import slots { Move, Plan, Span }
import ./support/pictures { picture_of, row_of }

test "a preview lists the moves, outermost first, and applying it makes them" {
  var row = row_of(".abCCd.")
  plan = row.preview(2, 2)
  expect plan.moves == [
    Move { from: 1, to: 0, width: 1 },
    Move { from: 2, to: 1, width: 1 },
    Move { from: 5, to: 6, width: 1 },
    Move { from: 3, to: 4, width: 2 },
  ]

  row.apply(plan, 'X')
  expect picture_of(row) == "abXXCCd"
}

test "a preview is for one slot, and a tie goes right, unless the caller says otherwise" {
  expect row_of(".a.").preview(1) == Plan {
    spot: Span { start: 1, width: 1 },
    prefer: :right,
    moves: [Move { from: 1, to: 2, width: 1 }],
  }
}

test "place returns the moves that it made" {
  var row = row_of("a..")
  expect row.place('x', 0) == [Move { from: 0, to: 1, width: 1 }]
  expect row.place('y', 2).is_empty()
}

test "a plan is refused once the row calls for other moves, or has no room" {
  plan = row_of("ab..").preview(0)
  picture = each("abc.", "a...", ".b..", "AA..", "ab|..", "ab#.", "#b..", "ab", "")
  var row = row_of(picture)
  expect row.apply(plan, 'X') fails :stale_plan
  expect picture_of(row) == picture
}

test "a plan with no moves is refused once its spot is taken" {
  var row = row_of("...")
  plan = row.preview(1)
  row.apply(plan, 'x')
  expect row.apply(plan, 'y') fails :stale_plan
}

test "a plan outlives a change that doesn't affect it" {
  var row = row_of("ab...")
  plan = row.preview(0)
  row.place('c', 4)
  row.apply(plan, 'X')
  expect picture_of(row) == "Xab.c"
}

test "a plan moves whichever item is now where it says, if that's as wide" {
  var row = row_of("a...")
  plan = row.preview(0)
  _ = row.remove(0)
  row.place('b', 0)
  row.apply(plan, 'X')
  expect picture_of(row) == "Xb.."
}

test "a plan that a drag made stale applies again once the drag is undone" {
  var row = row_of("ab..")
  plan = row.preview(0)
  drag = row.drag(1, 3)
  expect picture_of(row) == "a..b"
  expect row.apply(plan, 'x') fails :stale_plan
  expect picture_of(row) == "a..b"

  row.undo(drag)
  row.apply(plan, 'x')
  expect picture_of(row) == "xab."
}
