# Reviews

## 2027-01-08, at 06f2163 (with drag, resize and undo)

**No bug found.** I tried these from other projects that import the package:

- 400,000 random calls on 5,000 rows of 0 to 14 slots, against a new model that tries every arrangement.
  They mixed placing, removing, walls, both fits, drags and resizes with old and repeated plans and undos,
  each preference or none, and the extremes of Int. Every answer, refusal, order of moves and value agreed.
- A row of 2^56 slots, with an item that grows to fill it, and the undo of that.
- Rows of 1 and 4 million items, 1 or 2^32 slots wide. No push, fit, drag, resize or undo took over 0.25 s.
- Items that are `none` or can't be copied, a copy of a row, and the demo.
- Releasing a caller with its own type of item. `claim never panics` passes and `must not panic` doesn't,
  as the README says.

### For the owner to decide

Each of these follows the rules as written, but could hurt a user. The worst is first.

1. **A second undo can scramble the row, even if it isn't full.** In `abc.`, drag slot 0 to 1, which gives
   `bac.`. Undo gives `abc.`, and the same undo again succeeds, and gives `bac.`. In `abc`, drag slot 0 to
   2 and undo twice: that gives `cab`, which the row never was. Undoing a swap that was only previewed
   carries it out, and applying one twice takes it back. So an app has to guard against a double click.
2. **A late undo can move the wrong item, though nothing was removed.** In `a....`, drag slot 0 to 3, and
   then place c on slot 3, which pushes a and gives `...ca`. Undoing the drag gives `c...a`, with no
   warning. That follows from "a plan names positions and not items", but a user may have expected "what
   I've done since stays as it is".
3. **A blocked undo doesn't say what's in the way.** Both cases in NOTES.md's open question print "the row
   has changed since the preview", though an undo has no preview.
4. **A refused `place` or `apply` loses an item that can't be copied.** Preview slot 0 of an empty row,
   place a there, and apply the plan with b: it's stale, and b is gone. The owner has already accepted this.
5. **Emptying a long row from the left is as slow as filling it from the right.** Each took 5 s for 100,000
   items, where filling from the left takes 0.2 s for a million.

### What the README calls proved

I read each sentence against its claims and their helpers, and found no slip that would get past them.
Three sentences could mislead, so the README now says that:

- an undo may succeed twice in any row, and no proof says that a late undo finds the same items;
- a resize that's too wide for its row or its walls is `:no_room`, and never `:outside_row` or `:on_wall`,
  though those come first in the table;
- `add_wall` adds no wall of width 0 at an end of the row.
