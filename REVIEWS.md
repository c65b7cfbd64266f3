# Reviews

## 2027-01-08, at 06f2163 (with drag, resize and undo)

**No bug found.** I tried these from other projects that import the package:

- 400,000 random calls on 5,000 rows of 0 to 14 slots, against a new model that tries every arrangement.
  They mixed placing, removing, walls, both fits, drags and resizes with old and repeated plans and undos,
  each preference or none, and the extremes of Int. Every answer, refusal, order of moves and value agreed.
- A row of 2^56 slots, with an item that grows to fill it, and the undo of that.
- Rows of 1 and 4 million items, 1 or 2^32 slots wide. No push, fit, drag, resize or undo took over 0.25 s.
- Items that are `none` or can't be copied, a copy of a row, and the demo.
- Releasing a caller with its own type of item. `claim never panics` passes and `must not panic` doesn't,
  as the README says.

### For the owner to decide

Each of these follows the rules as written, but could hurt a user. The worst is first.

1. **A second undo can scramble the row, even if it isn't full.** In `abc.`, drag slot 0 to 1, which gives
   `bac.`. Undo gives `abc.`, and the same undo again succeeds, and gives `bac.`. In `abc`, drag slot 0 to
   2 and undo twice: that gives `cab`, which the row never was. Undoing a swap that was only previewed
   carries it out, and applying one twice takes it back. So an app has to guard against a double click.
2. **A late undo can move the wrong item, though nothing was removed.** In `a....`, drag slot 0 to 3, and
   then place c on slot 3, which pushes a and gives `...ca`. Undoing the drag gives `c...a`, with no
   warning. That follows from "a plan names positions and not items", but a user may have expected "what
   I've done since stays as it is".
3. **A blocked undo doesn't say what's in the way.** Both cases in NOTES.md's open question print "the row
   has changed since the preview", though an undo has no preview.
4. **A refused `place` or `apply` loses an item that can't be copied.** Preview slot 0 of an empty row,
   place a there, and apply the plan with b: it's stale, and b is gone. The owner has already accepted this.
5. **Emptying a long row from the left is as slow as filling it from the right.** Each took 5 s for 100,000
   items, where filling from the left takes 0.2 s for a million.

### What the README calls proved

I read each sentence against its claims and their helpers, and found no slip that would get past them.
Three sentences could mislead, so the README now says that:

- an undo may succeed twice in any row, and no proof says that a late undo finds the same items;
- a resize that's too wide for its row or its walls is `:no_room`, and never `:outside_row` or `:on_wall`,
  though those come first in the table;
- `add_wall` adds no wall of width 0 at an end of the row.

## 2027-01-08, at f938406 (a second look at the same code)

**No bug found.** I looked where the review above didn't, from a project that imports the package:

- 479,000 calls on 2,000 rows of 15 to 90 slots, with items placed up to 16 wide and pushes of up to 81
  items, against a new model that finds the cheapest position for every item by dynamic programming.
  Every answer, refusal, order of moves and value agreed.
- In each of those rows, a stack of up to 40 drags and resizes, all undone last first and then all redone
  by `apply_change`. That always gave back the first row, and then the last.
- Among those calls, 63,000 to `apply`, `apply_change` and `undo` with altered plans: moves dropped,
  repeated, shuffled or invented, and numbers slightly off or as large as 2^56. None broke a rule or panicked.
- Emptying an item through `get`, and editing one after a push has moved it. Neither compiles.
- Placing a row's own item in it again, undoing a plan that's kept inside the item that it moves or that
  has been through JSON, and items with no fields.
- A caller built for JavaScript and for WebAssembly, on rows of up to 2^53 - 1 slots. Both gave the same answers.

### For the owner to decide

These are new, and each follows the rules as written. The worst is first. The five above still stand.

1. **Undoing two drags in the order that they were made can scramble the row.** In `abc`, drag a from 0 to 1,
   and then from 1 to 2, which gives `bca`. Undoing the first drag isn't stale, though a has moved on. It
   gives `cba`, so it moves c, which that drag never touched. Undoing the second then gives `cab`, and not
   `abc`. This is like 2 above, but it needs only drags, and the caller follows the README's advice to undo
   "only what was carried out, and only once". An app that lets users undo any earlier step has to check
   for itself that the items are the same.
2. **`undo` accepts a plan that no drag or resize could have given.** In `a.....`, undo a plan with old slots
   2 to 5, new slot 0 and no moves. It gives `..aaaa`, which both moves and widens a. That matters only if
   an app builds its own plans, or loads them from a file that could be damaged.
3. **Filling a row from the left is slow if its walls are already there.** With a page break every 24 slots,
   a million items take 10 s if the walls come first, 17 s if they come last, and 0.2 s if items and walls
   are added together from the left. For 100,000 items it's 0.1 s against 0.02 s. The README's Speed
   doesn't say that walls count too.
4. **A row can't be saved or compared, and a wall can't be taken down.** Another project can't use `==` or
   JSON on a `Row`, and `remove` on a wall returns none. So loading a row, or moving a shelf's divider, means
   building a new row from `items()`, `get` and `walls()`, which is where an app would meet 3.
