# Notes

## Open questions
None.

## Rules that must always hold
1. Nothing overlaps, and nothing sticks out of the row.
2. A push never loses, resizes or reorders my items, takes one across a wall, or moves a wall.
3. An item that I place or drag lands on exactly the slots that I chose, or is refused, even if it would
   fit nearby. Its neighbors go no further than they must, and none moves just to close a gap.
4. No other legal way to place, drag or resize would have moved fewer other items, and a tie goes the
   way that I asked. Distance doesn't settle the tie of a placement or a drag.
5. I'm told that there's no room only if there's no legal way. A refusal changes nothing.
6. Applying a preview does exactly what I was shown, or else changes nothing. It's accepted exactly when
   the same request would give the same plan now. For a drag or a resize, that includes the item's old
   slots, and which items they are.
7. I can make the moves one at a time, in the order shown, and no item lands on another. For a drag, a
   resize or an undo, I lift the item first and put it down last.
8. A wall stands where I put it, and building it disturbs nothing.
9. The nearest fit is a spot where I can place my item, between the same walls, and none is nearer.
10. A drag, a resize or an undo never loses, duplicates or swaps my items' values.
11. Only a dragged item ever passes another item or a wall, on its way there or when the drag is undone.
12. A drag keeps its item's width. Its push, its refusal and its nearest fit are those of placing the item
    in the row without it.
13. A growing item keeps all of its old slots, and every neighbor stays on its own side. Of the ways that
    tie under rule 4, the others travel the fewest slots in total, and then the item reaches furthest
    the preferred way. There's no room exactly when its walls have fewer vacancies than it would gain.
14. A shrinking item gives up slots on the preferred side, and nothing else moves.
15. Undoing straight after a drag or a resize always succeeds, and leaves the row exactly as it was
    before, values included. An undo that's refused changes nothing.
16. An undo puts the item on the plan's old slots, and each item that the plan moved back where it
    started. Nothing else moves, so what I've done since stays as it is. I'm given the plan's moves
    turned around, last first.
17. Applying or undoing the plan that a row gave for a drag or a resize moves only the items that it was
    made for. Applying it is stale unless each is where the plan found it, and undoing it is stale unless
    each is exactly where the plan leaves it, at that width. It doesn't matter how they got there.
18. An item stays the same item when it's pushed, dragged or resized, or its value is changed in place.
    Items with equal values are different items, and one that's removed and placed again is a new one.
19. Memory depends only on the items and walls that are there.
20. If I follow README.md's advice, my release can prove that my function never panics, whichever calls
    it mixes, and for my own type of item too. Running out of ids is the only exception that I list.

## Other rules
- A wall may have width 0. Adding one at an end of the row, or where there's one already, succeeds and
  adds nothing.
- A refused placement doesn't hand its item back.
- A drag or a resize names its item by any slot that it fills, and never copies it. Any other slot is
  refused with "there's no item on that slot", before every other refusal.
- Asking for the start or the width that an item already has succeeds, and changes nothing.
- With no preference stated, a tie between pushes goes left for a drag to the right, and otherwise right.
- With no preference stated, a tie in a drag's nearest fit goes right, whichever way the drag is.
- A drag's or a resize's plan that has no `item_ids`, such as one saved by an older version, still loads,
  and is stale.
- An undo is one call, with no preview, and never copies an item. Placing and removing have no undo.
- An undo is blocked if an item would land on another item or a wall, or would pass one against rule 11.
  So a wall that only a dragged item would pass isn't in the way.
- An undo of an altered plan is stale if its old slots are empty or outside the row. An end of the row
  counts as a wall in a move's way, and any other move that can't be made counts as blocked by an item.
