# Writes and releases programs that make the claim that README.md advises, for never_panics*.sh.
# A release proves our code again for each kind of item, which is slow, so a script keeps to one.
. test/support/project.sh

# The claim that README.md advises for a function that places items.
advice='claim never panics except [slots.out_of_ids]'

# Each of these defines the program's items. Its calls make one by `named`.
own_type='data Item { name: Text, volume: F64 }
fn named(name: Str) -> Item { Item { name, volume: 0.5 } }
fn name_of(item: Item) -> Text { item.name }'

plain_text='type Item = Text
fn named(name: Str) -> Item { name }
fn name_of(item: Item) -> Text { item }'

cannot_be_copied='unique type Item { name: Text }
fn named(name: Str) -> Item { Item { name } }
fn name_of(item: Item) -> Text { item.name }'

# These calls turn `.a....` into `.b.cc#`.
many_calls='
  row.add_wall(5)
  row.apply(row.preview(row.nearest_fit(1)), named("b"))
  row.place(named("c"), 0)
  row.apply_change(row.preview_drag(0, row.nearest_drag_fit(0, 4)))
  row.apply_change(row.preview_resize(4, 2))
  row.undo(row.drag(1, 0))
  row.undo(row.resize(1, 2))
  _ = row.remove(2)
  _ = row.slot(0)
  _ = row.items()
  _ = row.walls()'

# This reads the item on slot 3, and gives its name to the one on slot 1.
lookup='
  name = if row.get(3) is some(found) { name_of(found) } else { "?" }
  if edit row.get(1) is some(item) { item = named(name) }'

# write_caller ITEMS CLAIM CALLS
# Writes a program in which one function makes the calls on the row `.a....`, which it then prints.
write_caller() {
  cat > src/main.stet <<END
import local/slots { Row }

$1

fn make_calls(edit row: Row<Item>) {
  $2
$3
}

fn picture_at(row: Row<Item>, slot: Int) -> Text {
  if row.get(slot) is some(item) { return name_of(item) }
  if row.slot(slot) == :vacant { "." } else { "#" }
}

fn main() {
  var row = Row<Item>.new(6), picture = ""
  row.place(named("a"), 1)
  make_calls(edit row)
  for slot in 0..row.size { picture.add(picture_at(row, slot)) }
  Console.print(picture)
}
END
}

# is_released TITLE PICTURE ITEMS CLAIM CALLS
is_released() {
  echo "== $1"
  write_caller "$3" "$4" "$5"
  stet release
  out/main > "$work/printed"
  echo "$2" | diff - "$work/printed"
}
