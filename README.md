# slots

This package keeps a row of numbered slots whose vacancies mean something, as they do in a preset bank,
a launcher page or a shelf plan. You place items of any type and width among fixed walls. If the spot is
taken, the row finds the push (left, right or both ways) that moves the fewest items, and shows you the
moves before you apply them. You can drag or resize an item in the same way, and undo either.

## An example

Add the package to a Stet project with `stet add PATH/TO/THIS/FOLDER local/slots`. This program makes
room for a wide item, and then drags, resizes and undoes. In its comments, a dot is a vacancy and `#`
is a wall.

```stet
import local/slots { Row }

fn main() {
  var bank = Row<Text>.new(8)
  bank.add_wall(5)
  bank.place("Piano", 1)
  bank.place("Organ", 2, width: 2)  // . P O O . # . .

  plan = bank.preview(1, width: 2)  // Nothing has moved yet.
  for move in plan.moves {
    name = bank.get(move.from) else panic("a move starts at an item")
    Console.print("{name}: {move.from} -> {move.to}")
  }

  bank.apply(plan, "Strings")  // P S S O O # . .

  _ = bank.place("Bass", 0) catch refusal { Console.print("Bass: {refusal}") }

  bank.drag(0, 7)  // . S S O O # . P
  change = bank.preview_resize(3, width: 3)
  Console.print("Organ: {change.old_slots.start} -> {change.new_slots.start}")
  bank.apply_change(change)  // S S O O O # . P
  bank.undo(change)  // . S S O O # . P
}
```

That prints:

```text
Piano: 1 -> 0
Organ: 2 -> 3
Bass: no push can clear those slots
Organ: 3 -> 2
```

For a longer example, `stet build demo/main.stet -o tmp/demo && tmp/demo` draws a shelf as it fills up.

## The calls

Slots are numbered from 0, and you name an item by any slot that it fills. A new item or wall is 1 wide
unless you give a `width`. `prefer` settles a tie, and is `:left` or `:right`. If you leave it out it's
`:right`, except that a drag to the right pushes `:left`, back toward where it came from.

| Call | What it does |
|-|-|
| `Row<T>.new(size)` | Makes a row of vacant slots. |
| `add_wall(at, width)` | Builds a wall on vacant slots. One of width 0 stands just before slot `at`, like a page break. At an end of the row, or where there's one already, that succeeds and adds nothing. |
| `preview(at, width, prefer)` | Returns a `Plan`, whose `moves` would clear those slots. |
| `apply(plan, value)` | Makes the plan's moves, and puts the item on its spot. |
| `place(value, at, width, prefer)` | Does both, and returns the moves. |
| `nearest_fit(at, width, prefer)` | Returns the nearest start where the item can be placed, between the same walls as slot `at`. |
| `preview_drag(slot, to, prefer)` | Returns a `ChangePlan` that would make an item start at `to`. |
| `preview_resize(slot, width, prefer)` | Returns a `ChangePlan` that would give an item that width. |
| `apply_change(plan)` | Lifts the item from the plan's `old_slots`, makes its `moves`, and puts the item on its `new_slots`. |
| `drag(slot, to, prefer)`, `resize(slot, width, prefer)` | Preview and apply in one call, and return the plan. |
| `nearest_drag_fit(slot, to, prefer)` | Returns what `nearest_fit` would from `to`, for an item, in the row without it. |
| `undo(plan)` | Takes back a drag or a resize that was carried out, and returns the other items' moves. |
| `get(slot)` | Returns the item on a slot, which you can change in place. |
| `remove(slot)` | Takes out the item on a slot and returns it, which leaves a gap. |
| `slot(slot)` | Says whether a slot is `:vacant`, or part of an `:item(span)` or a `:wall(span)`. |
| `items()`, `walls()` | List their spans, from left to right. |

## Releasing your program

`stet add` reports unproved guards in this package. The package's claims rule them out, but your release
only proves the claims that it needs. To have it do so for your own type of item, write
`claim never panics` in your function that makes the calls. If that places items, write
`claim never panics except [slots.out_of_ids]`, whichever other calls it makes. The stricter
`must not panic` rejects most of the calls even so.

Reading an item through `get` leaves your release nothing to prove. Changing one in place has it prove
the row's claims again, and in a function with dozens of calls it may give up, even if you claim nothing.
If so, make the change in a small function of its own, which needs no claim:
`if edit row.get(slot) is some(item) { item = value }`.

## The rules

### Making room

**A placement** puts its item on exactly the slots that you chose, and pushes others no further than they
have to go. A *legal* push keeps the items in order, takes none across a wall, and moves no wall. Of the
legal pushes that move the fewest items, you get the one that sends the most of them the way that you
prefer. A wide item counts as one, and distance doesn't count.

**A drag** lifts its item out, so it alone may pass other items and walls. It keeps its width, and the
push or the refusal is what placing it would give in the row without it. Nothing moves just to close the
gap that it leaves.

**A resize** leaves every neighbor on its own side. A shrinking item gives up slots on the side that you
prefer, and nothing else moves. A growing item keeps all of its slots, and spreads left, right or both
ways, by these tests in order:

1. The fewest other items move.
2. The most of them go the preferred way.
3. They travel the fewest slots in total.
4. The item reaches furthest the preferred way.

Asking for the start or the width that an item already has succeeds, and changes nothing.

**Moves** each have a `from`, a `to` and a `width`, and a preview lists those to the left first. If you
make them one at a time in the order given, on a real shelf or a device, no item ever lands on another.
A `ChangePlan` or an undo lists only the other items' moves, so lift its item out before them, and put it
down afterward.

### Plans

A plan applies exactly when a preview of the same request would give that plan now. Otherwise it's
*stale*, and you have to preview again.

**A placement's plan** names positions and not items. If you replace an item with another of the same
width, an earlier plan still applies, and moves the new one.

**A drag's or a resize's plan** is for the very items that its `item_ids` name: the one that's dragged or
resized, and each that it pushes. So each has to be where the plan found it, though it doesn't matter how
it got there. An item stays the same item when it's pushed, dragged or resized, or its value is changed
in place. Two items with equal values are different items, and one that's removed and placed again is a
new one. You can save this kind of plan as a field of your own JSON record.

### Undoing

An undo lifts the item from the plan's `new_slots`, makes the plan's moves turned around, last first, and
puts the item on its `old_slots`. Nothing else moves, so it needn't be the latest change, and you can redo
it by applying the plan again. A double click on an undo or a redo moves nothing twice.

- **It's stale** unless each of the plan's items is exactly where the plan leaves it, at that width. It's
  also stale if no drag or resize could have had the plan's slots: the old ones are empty or outside the
  row, or the old and the new differ in width and the narrower don't lie within the wider.
- **Otherwise it's blocked** if something is now in the way. Nothing may leave the row or land on an item
  or a wall, and only a dragged item may pass one, even a wall of width 0. A hand-made plan is also
  refused if it moves an item twice, or to where it already is.

### Refusals

A call that's refused leaves the row as it was, and fails with the first `Refusal` here that applies.
`apply` and `apply_change` only ever give the last, and `undo` checks for that first. A nearest fit needs
only the slot that you aim at to be in the row and off a wall.

| Refusal | Why |
|-|-|
| `:no_item` | The slot that should name an item is vacant, on a wall or outside the row. |
| `:too_narrow` | An item's width is under 1, or a wall's is under 0. |
| `:outside_row` | The slots aren't all in the row. A resize gives `:no_room` instead. |
| `:on_wall` | The slots include a wall, or lie across one. A resize gives `:no_room` instead. For `undo`, a wall blocks some item's way back. |
| `:on_item` | A new wall would stand on an item, since walls don't push. For `undo`, only items block the way back. |
| `:no_room` | The walls have too few vacancies between them for the item, or for what it would gain by growing. A placement or a drag also has no room if a wide item fits on neither side of the spot, and then a nearest fit finds one that works. |
| `:stale_plan` | The plan is stale, as described under Plans and Undoing. |

## Limits

- `new` panics if the size is negative or over 2^56. A row also panics when it runs out of ids for new
  items, which takes 2^63 - 1 placements.
- Placing and removing have no undo, and a wall can't be taken down.
- A row can't be compared with `==` or saved as JSON. Rebuild one from `items()`, `get` and `walls()`.
- A plan is only meant for the row that gave it, and for later copies of that row. Any other row, even
  one that you rebuilt to look the same, uses the same ids for other items. It can't tell that the plan
  isn't its own, and may move them.
- `undo` can't detect every alteration of a plan. If you change a drag's old slots to any that are clear
  and as wide, for example, it takes the item there.
- `place` and `apply` don't hand back an item that they refuse. So if yours can't be copied, `preview`
  first, and `apply` before the row changes. A drag, a resize or an undo never copies or drops its item.

## Speed

Memory depends on the number of items and walls, and not on the row's size. `get` and
`slot` are binary searches, and the other calls take at most linear time, though `undo` adds a binary
search for each move. Previewing or applying a push of a million items takes about 0.1 s, for a drag, a
resize or an undo too. Those three take time for every item and wall in the row, even if nothing moves.

Adding an item or a wall, or removing an item, takes time for each item **and each wall** to its right,
even a wall of width 0. So the order matters in a long row:

- **Fill it from the left, adding items and walls together** as you come to them. A million items with a
  page break every 24 slots take 0.4 s that way, and about 20 s if the walls are built first. Building
  them last is slow too. With no walls, 100,000 items take 0.04 s from the left, and 8 s from the right.
- **Empty it from the right.** With no walls, 100,000 items take 0.01 s that way, and 8 s from the left.
  But walls stay, so with many of them no order is fast: that million takes about 25 s even from the
  right. To clear such a row, make a new one, though your plans aren't meant for that.

## What's proved

- **The row is always sound.** Items and walls never overlap, or stick out of the row. No two items share
  an id, a new item gets one that the row has never used, and an item keeps its own when it's moved or
  resized.
- **No call panics,** apart from the two cases under Limits, and the search for a push always ends.
- **A refusal changes nothing,** and is the one that the rules give, though the blame for an undo's
  `:on_item` is only tested.
- **Room is found whenever there's a legal way.** A placement, a drag or a resize leaves the items where
  the rules under Making room say, and no legal way would have been better by those rules.
- **A nearest fit works,** and no start that works between the same walls is nearer. A tie goes the way
  that you prefer.
- **A preview is for what you asked,** and its moves can be made one at a time. Each finds its item where
  it says, none lands on or passes anything, and no item moves twice.
- **A plan is accepted exactly when the rules say,** and then just its moves are made. The item lands on
  exactly its slots. The others keep their values, widths and order, none crosses a wall, and no wall
  moves. `drag` and `resize` answer just as their previews do.
- **Undoing straight after a drag or a resize succeeds,** and leaves the row exactly as it was, values
  included. A later undo succeeds exactly when it's neither stale nor blocked, and does what's said under
  Undoing.
- **A `ChangePlan` moves only its own items,** whether it's applied or undone. Doing either twice running
  is stale, unless its old and new slots are the same. However it's altered, its undo only lets the item
  keep its width, or only gain slots, or only lose them.
- **The other calls do as their table says.** A new row is empty, and `get`, `slot`, `items` and `walls`
  report just what's there. `add_wall` builds where you asked and disturbs nothing, `remove` takes out
  only its item, and assigning through `get` changes only that item's value.

The claims are on the calls in slots.stet and rearrange.stet, and those about several calls are in
proved.stet. Their terms are defined in terms.stet and layout/rules.stet.

Each proof is checked for rows of Int, of Text or of both, though the code that finds and makes a push
never sees an item's value. The proofs assume the standard library's claims, and that memory doesn't run
out. The claims use the code's own `end()`, which is `start + width`.

## What's only tested

- A program in another project can be released with the example above, with every call on six kinds of
  item, or with some claims of its own.
- The advice under Releasing your program works. Every public call is tried with any row and arguments,
  for one type of the program's own, both just after placing and after dozens of calls. Examples cover
  text, items that can't be copied, and a function that places nothing.
- The defaults for `width` and `prefer` and the refusals' messages are right. Only the default of a
  drag's push is proved.
- A preview lists its moves to the left first.
- A plan outlives an unrelated change, a placement's outlives a change of item, and an item whose value
  is changed in place is still the same item to a plan.
- A plan can be saved as JSON and read back, and one that has been undone can be applied again.
- When an undo gives `:on_item`, an item really is to blame. That no wall is in the way is proved.
- A push, a fit, a drag, a resize or an undo among 100,000 items finishes within a test's time limit, and
  so do filling and emptying a million slots in the fast order. Nothing checks the rest of what's said
  under Speed.

The tests also have a model that tries every arrangement, and shares no code with the package or its
claims. Answers and refusals are compared with it in these cases:

| Calls | Rows |
|-|-|
| Every placement and new wall | Every row of up to 5 slots, with walls up to 2 wide |
| Every placement | Every row of up to 8 slots with no walls |
| Every drag and its undo, and both nearest fits | Every row of 5 slots with such walls, and of 7 with none |
| Every resize and its undo | Every row of 5 slots with such walls, and of 8 with none |
| The undo of every plan from a row of 5 slots with no walls | Every row of 4 or 5 slots, with walls up to 1 wide |
| Applying and undoing a plan after every series of further calls | Up to 3 more calls in a row of 3 slots, and 2 more in a row of 4 |
