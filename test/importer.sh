#!/bin/sh
# A program in another project can be shipped, whichever calls it makes and whatever its items are.
# Its release checks our generic code again for its own types, and with fewer of our claims to help.
. test/support/project.sh

cat > "$work/program.stet" <<'END'
import local/slots { Row }

data Preset { name: Text, volume: F64 }
unique type Ticket { holder: Text }

fn make_every_call<T: Owned>(take first: T, take second: T, take third: T) {
  var row = Row<T>.new(6)
  row.add_wall(4)
  row.place(first, 0)
  plan = row.preview(row.nearest_fit(0, 2), 2)
  row.apply(plan, second)
  if edit row.get(2) is some(item) { item = third }
  was_there = row.remove(2) is not none and row.slot(2) == :vacant
  Console.print("{was_there} {row.items().map(span => span.end())} {row.walls().size} {row.size}")

  row.apply_change(row.preview_resize(0, 1))
  row.apply_change(row.preview_drag(0, 5))
  row.drag(5, row.nearest_drag_fit(5, 3))
  change = row.resize(3, 3)
  Console.print("{change.new_slots.start}")
  Console.print("{row.undo(change).size} {row.items().map(span => span.start)}")
}

fn main() {
  make_every_call(1, 2, 3)
  make_every_call<Text>("a", "b", "c")
  make_every_call<Int?>(none, 2, none)
  preset = Preset { name: "Piano", volume: 0.5 }
  make_every_call(preset, preset, preset)
  make_every_call(Ticket { holder: "a" }, Ticket { holder: "b" }, Ticket { holder: "c" })
  make_every_call(Row<Text>.new(1), Row<Text>.new(2), Row<Text>.new(3))
}
END

for _ in 1 2 3 4 5 6; do printf 'true [2] 1 6\n1\n0 [3]\n'; done > "$work/expected"

for first_line in "// This program asks for no proofs." "must only panic explicitly"; do
  printf '%s\n\n' "$first_line" | cat - "$work/program.stet" > src/main.stet
  stet release
  out/main > "$work/printed"
  diff "$work/expected" "$work/printed"
done
