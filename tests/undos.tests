// What an undo does when it succeeds. Its refusals are in stale_plans.tests and
// blocked_undos.tests.
import ./support/pictures { picture_of, row_of }
import ./support/plans { steps }

test "a reorder is undone" {
  var row = row_of("abcd")
  plan = row.drag(0, 3)
  expect picture_of(row) == "bcda"
  expect steps(row.undo(plan)) == [(2, 3), (1, 2), (0, 1)]
  expect picture_of(row) == "abcd"
}

test "a wide item goes back past a wall" {
  var row = row_of("aa.#bc..")
  plan = row.drag(1, 4)
  expect picture_of(row) == "...#aabc"
  expect steps(row.undo(plan)) == [(6, 4), (7, 5)]
  expect picture_of(row) == "aa.#bc.."
}

test "growing is undone" {
  var row = row_of(".abcd.")
  plan = row.resize(2, 3)
  expect picture_of(row) == "abbbcd"
  expect steps(row.undo(plan)) == [(4, 3), (5, 4), (0, 1)]
  expect picture_of(row) == ".abcd."
}

test "shrinking is undone" {
  var row = row_of("aaab")
  plan = row.resize(1, 1)
  expect picture_of(row) == "a..b"
  expect row.undo(plan).is_empty()
  expect picture_of(row) == "aaab"
}

test "an undo leaves a later edit as it is" {
  var row = row_of("ab....")
  plan = row.drag(0, 1, :right)
  row.place('c', 5)
  expect picture_of(row) == ".ab..c"
  expect steps(row.undo(plan)) == [(2, 1)]
  expect picture_of(row) == "ab...c"
}

test "undoing a drag that went nowhere changes nothing" {
  var row = row_of(".aa.")
  plan = row.drag(2, 1)
  expect row.undo(plan).is_empty()
  expect picture_of(row) == ".aa."
}

test "an undo doesn't need its plan to be the best one any more" {
  var row = row_of("abc.")
  plan = row.drag(0, 2, :right)
  expect picture_of(row) == ".bac"
  _ = row.remove(1)
  row.add_wall(1)
  row.undo(plan)
  expect picture_of(row) == "a#c."
}

test "a stack of changes among walls is undone last first, and then applied again" {
  var row = row_of("ab.#c.|d..")
  first = row.drag(0, 4)
  expect picture_of(row) == ".b.#ac|d.."
  second = row.resize(1, 3)
  expect picture_of(row) == "bbb#ac|d.."
  expect row.drag(6, 5) fails :no_room
  expect picture_of(row) == "bbb#ac|d.."
  third = row.drag(4, 6)
  expect picture_of(row) == "bbb#.c|ad."

  row.undo(third)
  expect picture_of(row) == "bbb#ac|d.."
  row.undo(second)
  expect picture_of(row) == ".b.#ac|d.."
  row.undo(first)
  expect picture_of(row) == "ab.#c.|d.."

  for plan in [first, second, third] { row.apply_change(plan) }
  expect picture_of(row) == "bbb#.c|ad."
}

test "separate changes can be undone oldest first" {
  var row = row_of("ab..#cd.")
  resize = row.resize(0, 2)
  drag = row.drag(5, 6)
  expect picture_of(row) == "aab.#dc."
  row.undo(resize)
  expect picture_of(row) == "ab..#dc."
  row.undo(drag)
  expect picture_of(row) == "ab..#cd."
}
