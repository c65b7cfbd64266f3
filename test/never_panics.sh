#!/bin/sh
# A caller with its own type of item can be released with the claim that README.md advises.
. test/support/caller.sh

place_and_drag='
  row.place(named("b"), 0)
  row.drag(1, 3)'

is_released "place and drag" 'b..a..' "$own_type" "$advice" "$place_and_drag"

is_released "only a preview" 'ba....' "$own_type" "$advice" '
  row.place(named("b"), 0)
  _ = row.preview_drag(1, 3)'

is_released "apply and undo" '.ba...' "$own_type" "$advice" '
  row.apply(row.preview(1), named("b"))
  row.undo(row.drag(2, 4))'

is_released "many calls" '.b.cc#' "$own_type" "$advice" "$many_calls"

is_released "many calls, and then a lookup" '.c.cc#' "$own_type" "$advice" "$many_calls$lookup"

# This is README.md's way to change an item in a function with dozens of calls.
rename='
fn rename(edit row: Row<Item>, slot: Int, name: Str) {
  if edit row.get(slot) is some(item) { item = named(name) }
}'

calls=$many_calls
for _ in $(seq 10); do
  calls=$calls'
  rename(edit row, 1, "z")
  row.undo(row.drag(1, 0))
  row.undo(row.resize(1, 2))'
done

is_released "edits in a function of their own" '.z.cc#' "$own_type$rename" "$advice" "$calls"

is_released "no placing, and no exception" '.aa...' "$own_type" 'claim never panics' '
  row.undo(row.drag(1, 3))
  row.resize(1, 2)'

echo "== a caller's own panic is refused, and is the only reason given"
write_caller "$own_type" "$advice" "$place_and_drag"'
  if row.size == 6 { panic("six slots") }'
if stet release > "$work/report" 2>&1; then echo "It was released."; exit 1; fi
cat "$work/report"
line=$(grep -n 'panic("six slots")' src/main.stet | cut -d: -f1)
grep "^  It couldn't" "$work/report" > "$work/reasons"
echo "  It couldn't rule out the panic at line $line (in \`make_calls\`)." | diff - "$work/reasons"
