import slots { ChangePlan, Move, Row, Span }
import ./support/pictures { picture_of, row_of }
import ./support/plans { expect_undo_refused_in, steps }

test "a reorder is undone" {
  var row = row_of("abcd")
  plan = row.drag(0, 3)
  expect picture_of(row) == "bcda"
  expect steps(row.undo(plan)) == [(2, 3), (1, 2), (0, 1)]
  expect picture_of(row) == "abcd"
}

test "a wide item goes back past a wall" {
  var row = row_of("aa.#bc..")
  plan = row.drag(1, 4)
  expect picture_of(row) == "...#aabc"
  expect steps(row.undo(plan)) == [(6, 4), (7, 5)]
  expect picture_of(row) == "aa.#bc.."
}

test "growing is undone" {
  var row = row_of(".abcd.")
  plan = row.resize(2, 3)
  expect picture_of(row) == "abbbcd"
  expect steps(row.undo(plan)) == [(4, 3), (5, 4), (0, 1)]
  expect picture_of(row) == ".abcd."
}

test "shrinking is undone" {
  var row = row_of("aaab")
  plan = row.resize(1, 1)
  expect picture_of(row) == "a..b"
  expect row.undo(plan).is_empty()
  expect picture_of(row) == "aaab"
}

test "an undo leaves a later edit as it is" {
  var row = row_of("ab....")
  plan = row.drag(0, 1, :right)
  row.place('c', 5)
  expect picture_of(row) == ".ab..c"
  expect steps(row.undo(plan)) == [(2, 1)]
  expect picture_of(row) == "ab...c"
}

test "a change is stale until the one that disturbed it has been undone" {
  var row = row_of("ab...")
  resize = row.resize(0, 2)
  drag = row.drag(2, 4)
  expect picture_of(row) == "aa..b"
  expect row.undo(resize) fails :stale_plan
  expect picture_of(row) == "aa..b"

  row.undo(drag)
  expect picture_of(row) == "aab.."
  row.undo(resize)
  expect picture_of(row) == "ab..."
}

test "an undo is stale once its item is resized" {
  var row = row_of("a....")
  plan = row.drag(0, 3)
  row.resize(3, 2)
  expect row.undo(plan) fails :stale_plan
  expect picture_of(row) == "...aa"
}

test "an undo is stale once its item is removed, even if one as wide takes its place" {
  var row = row_of("a....")
  plan = row.drag(0, 3)
  _ = row.remove(3)
  expect row.undo(plan) fails :stale_plan

  row.place('c', 3)
  expect row.undo(plan) fails :stale_plan
  expect picture_of(row) == "...c."
}

test "undoing a drag that went nowhere changes nothing" {
  var row = row_of(".aa.")
  plan = row.drag(2, 1)
  expect row.undo(plan).is_empty()
  expect picture_of(row) == ".aa."
}

test "an undo is stale unless an item fills exactly the slots where each move ended" {
  plan = row_of("aBB...").preview_drag(0, 1, :right)  // It gives `.aBB..`.
  expect_undo_refused_in(
    each(".a....", ".ab...", ".abc..", ".aBBB.", ".a.BB.", ".a##.."),
    plan,
    :stale_plan,
  )
}

test "an undo doesn't need its plan to be the best one any more" {
  var row = row_of("abc.")
  plan = row.drag(0, 2, :right)
  expect picture_of(row) == ".bac"
  _ = row.remove(1)
  row.add_wall(1)
  row.undo(plan)
  expect picture_of(row) == "a#c."
}

test "an undo is blocked if its item's old slots have been taken, or split by a wall" {
  drag = row_of("AA...").preview_drag(0, 3)
  expect_undo_refused_in(each("c..AA", ".c.AA", ".CCAA"), drag, :on_item)
  expect_undo_refused_in(each("#..AA", ".|..AA"), drag, :on_wall)

  shrink = row_of("aaab.").preview_resize(0, 1)
  expect_undo_refused_in("a.cb.", shrink, :on_item)
  expect_undo_refused_in(each("a#.b.", "a|..b.", "a.|.b."), shrink, :on_wall)
}

test "an undo is blocked if a pushed item's old slots have been taken, or split by a wall" {
  plan = row_of(".BB..a").preview_drag(5, 2, :right)  // It gives `..aBB.`.
  expect_undo_refused_in(".caBB.", plan, :on_item)
  expect_undo_refused_in(each(".#aBB.", "..|aBB."), plan, :on_wall)
}

test "an undo takes no pushed item across a wall that has been built since" {
  drag = row_of("bc.a").preview_drag(3, 0)  // It gives `abc.`.
  expect_undo_refused_in(each("a|bc.", "ab|c."), drag, :on_wall)

  growth = row_of(".ab").preview_resize(2, 2)
  expect_undo_refused_in("a|bb", growth, :on_wall)
}

test "a dragged item goes back past items and walls that have been added since" {
  var row = row_of("a....")
  plan = row.drag(0, 4)
  row.place('c', 1)
  row.add_wall(2)
  row.add_wall(4, 0)
  row.undo(plan)
  expect picture_of(row) == "ac#.|."
}

test "an undo of an altered plan is refused if it would break a rule" {
  plan = row_of("ab...").preview_drag(0, 1, :right)
  move = plan.moves[0]
  far = 1 << 56
  mismatched = each(
    ChangePlan { ..plan, old_slots: Span { start: 0, width: 0 } },
    ChangePlan { ..plan, old_slots: Span { start: 5, width: 1 } },
    ChangePlan { ..plan, old_slots: Span { start: far, width: far } },
    ChangePlan { ..plan, old_slots: Span { start: 3, width: 2 } },  // A resize that passes b.
    ChangePlan { ..plan, moves: [Move { ..move, to: 3 }, Move { ..move, from: 3 }] },
    ChangePlan { ..plan, moves: [Move { from: 4, to: 5, width: 0 }] },
  )

  blocked = each(
    ChangePlan { ..plan, old_slots: Span { start: 1, width: 1 } },
    ChangePlan { ..plan, moves: [move, move] },
    ChangePlan { ..plan, moves: [Move { ..move, from: 2 }] },
    ChangePlan { ..plan, moves: [Move { ..move, from: 3, to: 1 }] },
  )

  expect_undo_refused_in(".ab..", mismatched, :stale_plan)
  expect_undo_refused_in(".ab..", blocked, :on_item)
  expect_undo_refused_in(
    ".ab..",
    ChangePlan { ..plan, moves: [Move { ..move, from: far }] },
    :on_wall,
  )
}

test "an undo of a damaged plan doesn't both move and widen its item" {
  var row = row_of("a.....")
  plan = row.drag(0, 0)
  expect row.undo(ChangePlan { ..plan, old_slots: Span { start: 2, width: 4 } }) fails :stale_plan
  expect picture_of(row) == "a....."
}

test "an altered plan takes no item past one that was resized" {
  var row = row_of("a..b")
  plan = row.resize(0, 3)
  old_slots = Span { start: 2, width: 1 }
  moves = [Move { from: 0, to: 3, width: 1 }]
  expect_undo_refused_in("aaab", ChangePlan { ..plan, old_slots, moves }, :on_item)
}

unique type Ticket { holder: Text }

test "items that can't be copied are put back" {
  var row = Row<Ticket>.new(3)
  row.place(Ticket { holder: "Ann" }, 0)
  row.place(Ticket { holder: "Bo" }, 1)
  drag = row.drag(0, 1)
  resize = row.resize(0, 2)
  expect row.undo(drag) fails :stale_plan
  row.undo(resize)
  row.undo(drag)
  expect row.get(0)?.holder == "Ann" and row.get(1)?.holder == "Bo" and row.get(2) is none
}

test "a drag past very many, very wide items is undone" {
  count = 100_000
  width = 1 << 39
  var row = Row<Int>.new(count * width)
  for number in 0..count { row.place(number, number * width, width) }
  plan = row.drag(0, row.size - width)
  expect row.undo(plan).size == count - 1
  for number in 0..count { expect row.get(number * width) == number }
}

test "a stack of changes among walls is undone last first, and then applied again" {
  var row = row_of("ab.#c.|d..")
  first = row.drag(0, 4)
  expect picture_of(row) == ".b.#ac|d.."
  second = row.resize(1, 3)
  expect picture_of(row) == "bbb#ac|d.."
  expect row.drag(6, 5) fails :no_room
  expect picture_of(row) == "bbb#ac|d.."
  third = row.drag(4, 6)
  expect picture_of(row) == "bbb#.c|ad."

  row.undo(third)
  expect picture_of(row) == "bbb#ac|d.."
  row.undo(second)
  expect picture_of(row) == ".b.#ac|d.."
  row.undo(first)
  expect picture_of(row) == "ab.#c.|d.."

  for plan in [first, second, third] { row.apply_change(plan) }
  expect picture_of(row) == "bbb#.c|ad."
}

test "separate changes can be undone oldest first" {
  var row = row_of("ab..#cd.")
  resize = row.resize(0, 2)
  drag = row.drag(5, 6)
  expect picture_of(row) == "aab.#dc."
  row.undo(resize)
  expect picture_of(row) == "ab..#dc."
  row.undo(drag)
  expect picture_of(row) == "ab..#cd."
}

test "growing to fill the longest row is undone" {
  middle = 1 << 55
  var row = Row<Char>.new(1 << 56)
  row.place('a', middle)
  row.place('b', middle + 1)
  last = row.size - 1
  plan = row.resize(middle, last)
  expect row.items() == [Span { start: 0, width: last }, Span { start: last, width: 1 }]
  expect row.get(0) == 'a' and row.get(last) == 'b'

  expect row.undo(plan) == [Move { from: last, to: middle + 1, width: 1 }]
  expect row.items() == [Span { start: middle, width: 1 }, Span { start: middle + 1, width: 1 }]
  expect row.get(middle) == 'a' and row.get(middle + 1) == 'b'
}
