# slots

A row of numbered slots whose vacancies mean something, for preset banks, launcher pages and shelf
plans. You place items of any type and width among fixed walls. If the spot is taken, the row finds
the push (left, right or both ways) that moves the fewest items, and shows you the moves before you
apply them. You can drag or resize an item in the same way, and undo either.

Add it to a Stet project with `stet add PATH/TO/THIS/FOLDER local/slots`.

```stet
import local/slots { Row }

fn main() {
  var bank = Row<Text>.new(8)
  bank.add_wall(5)
  bank.place("Piano", 1)
  bank.place("Organ", 2, width: 2)  // . P O O . # . .

  plan = bank.preview(1, width: 2)  // Nothing has moved yet.
  for move in plan.moves {
    name = bank.get(move.from) else panic("a move starts at an item")
    Console.print("{name}: {move.from} -> {move.to}")
  }

  bank.apply(plan, "Strings")  // P S S O O # . .

  _ = bank.place("Bass", 0) catch refusal { Console.print("Bass: {refusal}") }

  bank.drag(0, 7)  // . S S O O # . P
  change = bank.preview_resize(3, width: 3)
  Console.print("Organ: {change.old_slots.start} -> {change.new_slots.start}")
  bank.apply_change(change)  // S S O O O # . P
  bank.undo(change)  // . S S O O # . P
}
```

That prints:

```text
Piano: 1 -> 0
Organ: 2 -> 3
Bass: no push can clear those slots
Organ: 3 -> 2
```

demo/main.stet draws a shelf as it fills up: `stet build demo/main.stet -o tmp/demo && tmp/demo`.

## Calls

Slots are numbered from 0. If you leave them out, a new item's or wall's `width` is 1, and `prefer` is
`:right`, except that a drag to the right prefers to push `:left`, back toward where it came from.

| Call | What it does |
|-|-|
| `Row<T>.new(size)` | Makes a row of vacant slots. |
| `add_wall(at, width)` | Builds a wall on vacant slots. One of width 0 stands just before slot `at`, like a page break. |
| `preview(at, width, prefer)` | Returns a `Plan`, whose `moves` would clear those slots. |
| `apply(plan, value)` | Makes the plan's moves, and puts the item on its spot. |
| `place(value, at, width, prefer)` | Does both, and returns the moves. |
| `nearest_fit(at, width, prefer)` | Returns the nearest start where the item can be placed, between the same walls as slot `at`. A tie goes the way that you `prefer`. |
| `preview_drag(slot, to, prefer)` | Returns a `ChangePlan` that would make the item on a slot start at `to`. |
| `preview_resize(slot, width, prefer)` | Returns a `ChangePlan` that would give the item on a slot that width. |
| `apply_change(plan)` | Lifts the item from the plan's `old_slots`, makes its `moves`, and puts the item on its `new_slots`. |
| `drag(slot, to, prefer)`, `resize(slot, width, prefer)` | Preview and apply in one call, and return the plan. |
| `nearest_drag_fit(slot, to, prefer)` | Returns what `nearest_fit` would from `to`, for the item on a slot, in the row without it. |
| `undo(plan)` | Takes back a drag or a resize that was carried out, and returns the other items' moves. |
| `get(slot)` | Returns the item on a slot, which you can change in place. |
| `remove(slot)` | Takes out the item on a slot, and leaves a gap. |
| `slot(slot)` | Says whether a slot is `:vacant`, or part of an `:item(span)` or a `:wall(span)`. |
| `items()`, `walls()` | List their spans, from left to right. |

**Ties.** Of the pushes that move the fewest items, you get the one that sends the most of them the
way that you `prefer`, `:left` or `:right`. A wide item counts as one, and distance doesn't count.

**A drag** lifts its item out, so it alone may pass other items and walls. The push, or the refusal, is
what placing it would give in the row without it. Nothing moves just to close the gap that it leaves.

**A resize** leaves every neighbor on its own side. A shrinking item gives up slots on the side that you
`prefer`, and nothing else moves. A growing item keeps all of its slots, and spreads left, right or both
ways, by these tests in order:

1. The fewest other items move.
2. The most of them go the preferred way.
3. They travel the fewest slots in total.
4. The item reaches furthest the preferred way.

**An undo** lifts the item from the plan's `new_slots`, makes the plan's moves turned around, last first,
and puts the item on its `old_slots`. Nothing else moves, so it needn't be the latest change. It's stale
unless each of the plan's items is exactly where the plan leaves it, at that width. Otherwise it's blocked
if something is now in the way: nothing may land on an item or a wall, and only a dragged item may pass
one, even a wall of width 0. The refusal is `:on_wall` if a wall blocks any item's way back, and
`:on_item` if only items do. Placing and removing have no undo.

A damaged plan is also stale if its old and new slots differ in width, and the narrower don't lie within
the wider. But `undo` can't detect every alteration. If you change a drag's old slots to any that are
clear and as wide, for example, it takes the item there.

**Moves** each have a `from`, a `to` and a `width`. Make them one at a time in the order given, on a
real shelf or a device, and no item ever lands on another. A `ChangePlan` or an undo lists only the
other items' moves, so lift its item out before them, and put it down afterward.

**A placement's plan** names positions and not items. If you replace an item with another of the same
width, an earlier plan still applies, and moves the new one.

**A drag's or a resize's plan** is for the very items that it was made for: the one that's dragged or
resized, and each that it pushes. Its `item_ids` name them. Applying it is stale unless each is where the
plan found it, and a preview would still give the same moves. Undoing it is stale unless each is where the
plan leaves it. It doesn't matter how they got there, so you can undo after unrelated edits, and redo by
applying the plan again. A double click on either moves nothing twice.

An item stays the same item when it's pushed, dragged or resized, or its value is changed in place. Two
items with equal values are different items, and one that's removed and placed again is a new one.

A plan is only meant for the row that gave it, and for later copies of that row. Any other row, even one
that you rebuilt to look the same, uses the same ids for other items. It can't tell that the plan isn't
its own, and may move them.

**A call that's refused** leaves the row as it was, and fails with the first `Refusal` here that
applies. `apply` and `apply_change` only ever give the last, and `undo` checks for that first. A nearest
fit needs only the slot that you aim at to be in the row and off a wall. `place` and `apply` don't hand
back an item that they refuse. So if yours can't be copied, `preview` first, and `apply` before the row
changes. A drag, a resize or an undo never copies or drops its item.

| Refusal | Why |
|-|-|
| `:no_item` | The slot that should name an item is vacant, on a wall or outside the row. |
| `:too_narrow` | An item's width is under 1, or a wall's is under 0. |
| `:outside_row` | The slots aren't all in the row. A resize gives `:no_room` instead. |
| `:on_wall` | The slots include a wall, or lie across one. A resize gives `:no_room` instead. For `undo`, a wall blocks an item's way back. |
| `:on_item` | A new wall would stand on an item. Walls don't push. For `undo`, only items block the way back. |
| `:no_room` | No push clears those slots. Either the walls have too few vacancies between them, or a wide item fits on neither side, and then `nearest_fit` finds a spot that works. An item can't grow by more than the vacancies between its walls. |
| `:stale_plan` | A preview would no longer give this plan. Preview again. For `undo`, one of the plan's items isn't where the plan leaves it, or no drag or resize could have had its slots. |

**Speed.** Memory depends on the number of items and walls, and not on the row's size. `get` and
`slot` are binary searches, and the other calls take at most linear time, though `undo` adds a binary
search for each move. Previewing or applying a push of a million items takes about 0.1 s, for a drag, a
resize or an undo too. Those three take time for every item and wall in the row, even if nothing moves.

Adding an item or a wall, or removing an item, takes time for each item **and each wall** to its right,
even a wall of width 0. So the order matters in a long row:

- **Fill it from the left, adding items and walls together** as you come to them. A million items with a
  page break every 24 slots take 0.4 s that way, and about 20 s if the walls are built first. Building
  them last is slow too. With no walls, 100,000 items take 0.04 s from the left, and 8 s from the right.
- **Empty it from the right.** With no walls, 100,000 items take 0.01 s that way, and 8 s from the left.
  But walls stay, so with many of them no order is fast: that million takes about 25 s even from the
  right. To clear such a row, make a new one, though your plans aren't meant for that.

## What's proved

A *legal* push keeps the items in order, takes none across a wall, and moves no wall.

**Every call**

- Items and walls never overlap, or stick out of the row.
- No two items share an id, and a new item gets one that the row has never used. An item keeps its id
  when it's pushed, dragged or resized, or when that's undone.
- A call that's refused leaves the row as it was, and gives the refusal that's described under Calls.
- The search for a push always ends, and no call panics, unless you pass `new` a size that's negative
  or over 2^56, or a row runs out of ids for new items. That takes 2^63 - 1 placements.

**Placing**

- A preview's plan is for the slots that you asked for, and its moves clear them. No item is moved
  twice, or further than it has to go.
- If you make those moves one at a time in the order given, each finds its item where it says, and no
  item lands on or passes another item or a wall.
- `preview` and `place` succeed exactly when a legal push can clear the slots. No other legal push moves
  fewer items, or as few with more of them in the preferred direction.
- `apply` accepts a plan exactly when a preview would give that plan now, so it accepts a fresh one.
- `place` and `apply` make just the moves that are listed, and put the item on exactly the chosen slots.
  The other items keep their values, widths and order, none crosses a wall, and no wall moves.
- `place` accepts the start that `nearest_fit` gives, which is between the same walls as your slot. No
  start there that works is nearer, and a tie goes the way that you prefer. There's no room exactly when
  those walls have fewer vacancies between them than the item's width.

**Dragging and resizing**

- A plan has the item's old slots, and the start or the width that you asked for. A drag keeps the width.
  Its ids are those of that item, and of each that it pushes.
- A drag's moves, refusal and nearest fit follow the rules for placing the item in the row without it.
  With no preference, its push prefers left exactly when the drag is to the right.
- A shrinking item gives up slots on the preferred side, and nothing moves.
- A growing item keeps its old slots, and every item and wall stays on its own side of it. Once it's
  lifted, the moves can be made one at a time, and clear its new slots.
- No legal way to grow does better on the four tests of a resize. There's no room exactly when the item's
  walls have fewer vacancies between them than it would gain, and never when there's a legal way.
- `apply_change` accepts an earlier preview exactly when the same request would give that plan now.
  `drag` and `resize` carry out just the plan that their preview gives, or give its refusal.
- Carrying out a plan puts the item's value on exactly the new slots, and makes just the moves that are
  listed. The other items keep their values, widths and order, none crosses a wall, and no wall moves.
- A plan is accepted only if each of its items is where it found them, and no other item moves. Applying
  it twice running is stale, unless its old and new slots are the same.
- Asking for the start or the width that the item already has succeeds, and changes nothing.

**Undoing**

- Undoing straight after `drag`, `resize` or `apply_change` succeeds, and leaves the row exactly as it
  was, values included.
- A later undo succeeds exactly when the plan's items are just where it left them, and each has a clear
  way back. None may leave the row or land on an item or a wall, and only a dragged item may pass one.
  A hand-made plan is also refused if it moves an item twice or to where it already is, or has a width
  of 0, or has slots that no drag or resize could have had.
- It's stale exactly when one of those items isn't there, or the plan's old slots are empty, outside the
  row or impossible for a drag or a resize. Otherwise it gives `:on_wall` exactly when a wall is on an
  item's way back. Any other refusal is `:on_item`, and that an item really is to blame is only tested.
- An undo moves the item on the plan's new slots to its old ones, and the item where each move ended to
  where that move began. These are the plan's own items. They keep their values, and no other item or
  wall changes.
- However a plan is altered, its item keeps its width, or only gains slots, or only loses them.
- Straight after an undo that succeeds, a second is stale, unless the old and new slots are the same.
- It returns the plan's moves turned around, last first.

**The other calls**

- A new row is empty. `get` and `slot` say what's on a slot, and `items` and `walls` list each item or
  wall once, from left to right.
- `add_wall` builds exactly where it was asked to, and disturbs nothing. It adds no wall of width 0 at an
  end of the row, or where there's one already.
- Assigning through `get` changes only that item's value. `remove` returns what `get` would have, and
  takes out only that item.

The claims are in slots.stet and rearrange.stet, and their terms are defined in terms.stet and
layout/rules.stet. Those about several calls are in proved.stet.

**Where the proofs stop.** Each is checked for rows of Int, of Text or of both, though the code that
finds and makes a push never sees an item's value. They assume the standard library's claims, and that
memory doesn't run out. The claims use the code's own `end()`, which is `start + width`.

`stet add` reports unproved guards in this package. The claims rule them out, but a program's release
only proves the claims that it needs. To have it do so for your own type of item, write
`claim never panics` in your function that makes the calls. If it places items, write
`claim never panics except [slots.out_of_ids]`, whichever other calls it makes. The stricter
`must not panic` rejects most of the calls even so.

Reading an item through `get` leaves your release nothing to prove. Changing one in place has it prove
the row's claims again, and in a function with dozens of calls it may give up, even if you claim nothing.
If so, make the change in a small function of its own, which needs no claim:
`if edit row.get(slot) is some(item) { item = value }`.

## What's only tested

- That a program in another project can be released, with the example above or with every call on six
  kinds of item.
- That such a program can be released with the claim above. Every public call is tried with any row and
  arguments, for one type of the program's own, both just after placing and after dozens of calls.
  Examples cover text, items that can't be copied, and a function that places nothing.
- The defaults for `width` and `prefer`, apart from that of a drag's push, and the refusals' messages.
- That a plan outlives an unrelated change, and that a placement's outlives a change of item.
- That an item whose value is changed in place is still the same item to a plan.
- That the moves to the left come before those to the right.
- That a push, a fit, a drag, a resize or an undo among 100,000 items finishes within a test's time
  limit, and so do filling and emptying a million slots in the fast order. Nothing checks the rest of
  what's said under Speed.

The tests also have a model that tries every arrangement, and shares no code with the package or its
claims. Answers and refusals are compared with it for every placement and new wall in every row of up
to 5 slots with walls up to 2 wide, and for every placement in up to 8 slots with no walls.
Drags and both nearest fits are compared on such rows of 5 slots and of 7, and resizes on those of 5 and
of 8. Each of those drags and resizes is then undone, and every plan from a row of 5 slots is undone in
every row of 4 or 5 with walls up to 1 wide. The model also follows each plan's own items through every
series of up to 3 more calls in a row of 3 slots, and of 2 more in a row of 4, and checks applying and
undoing it after each.
