#!/bin/sh
# README.md's advice works for each public call, with any arguments and on any row.
# The package's own proofs can't show this, since a caller's release has fewer claims to help.
. test/support/caller.sh

# Each line is a name, and then a way to make that call.
cat > "$work/calls" <<'END'
new               _ = Row<Item>.new(given.size)
add_wall          row.add_wall(given.slot, given.width)
preview           _ = row.preview(given.slot, given.width, given.prefer)
apply             row.apply(given.plan, named("c"))
place             row.place(named("c"), given.slot, given.width, given.prefer)
nearest_fit       _ = row.nearest_fit(given.slot, given.width, given.prefer)
preview_drag      _ = row.preview_drag(given.slot, given.to, given.maybe_prefer)
preview_resize    _ = row.preview_resize(given.slot, given.width, given.prefer)
apply_change      row.apply_change(given.change)
drag              row.drag(given.slot, given.to, given.maybe_prefer)
resize            row.resize(given.slot, given.width, given.prefer)
nearest_drag_fit  _ = row.nearest_drag_fit(given.slot, given.to, given.prefer)
undo              row.undo(given.change)
get               _ = row.get(given.slot) is none
remove            _ = row.remove(given.slot)
slot              _ = row.slot(given.slot)
items             _ = row.items()
walls             _ = row.walls()
END

echo "== no public call is left out"
sed -n 's/^pub fn Row\.\([a-z_0-9]*\).*/\1/p' "$package"/*.stet | sort > "$work/public"
cut -d' ' -f1 "$work/calls" | sort | diff "$work/public" -

# release_each_after TITLE CALLS
# Releases a program with a function for each public call, which makes that call after these.
release_each_after() {
  echo "== each call after $1"
  cat > src/main.stet <<END
import local/slots { ChangePlan, Direction, Plan, Row }

data Item { name: Text, volume: F64 }

fn named(name: Str) -> Item { Item { name, volume: 0.5 } }

data Arguments {
  size: Size,
  slot: Int,
  to: Int,
  width: Int,
  prefer: Direction,
  maybe_prefer: Direction?,
  plan: Plan,
  change: ChangePlan,
}

fn main() {
  var row = Row<Item>.new(6)
  row.place(named("a"), 1)
  plan = row.preview(1)
  change = row.preview_drag(1, 3)
  given = Arguments {
    size: 6, slot: 1, to: 3, width: 2, prefer: :left, maybe_prefer: none, plan, change,
  }

$(sed 's/ .*//; s/.*/  then_&(edit row, given) catch _ {}/' "$work/calls")
}
END

  while read -r name call; do
    printf '\nfn then_%s(edit row: Row<Item>, given: Arguments) {\n  %s\n%s\n  %s\n}\n' \
      "$name" "$advice" "$2" "$call"
  done < "$work/calls" >> src/main.stet

  stet release
}

placing='
  row.place(named("b"), given.to)'

release_each_after "placing" "$placing"

# By now a release can't keep track of the row, so a call passes only if it leaves nothing to prove.
release_each_after "many others" "$placing$many_calls$many_calls"
