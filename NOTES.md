# Notes

## Rules that must always hold

**The row**

1. Nothing overlaps, and nothing sticks out of the row.
2. A wall stands where I put it and never moves, and building it disturbs nothing.
3. A push, a drag, a resize or an undo never loses, duplicates or swaps my items' values. A pushed or
   dragged item keeps its width.
4. Only a dragged item ever passes another item or a wall, on its way there or when the drag is undone.
5. An item stays the same item when it's pushed, dragged or resized, or its value is changed in place.
   Items with equal values are different items, and one that's removed and placed again is a new one.
6. A call that's refused changes nothing.

**Making room**

7. An item that I place or drag lands on exactly the slots that I chose, or is refused, even if it would
   fit nearby. Its neighbors go no further than they must, and none moves just to close a gap.
8. No other legal way to place, drag or resize would have moved fewer other items, and a tie goes the
   way that I asked. Distance doesn't settle the tie of a placement or a drag.
9. I'm told that there's no room only if there's no legal way. For a growing item, that's exactly when
   its walls have fewer vacancies between them than it would gain.
10. The nearest fit is a spot where I can place my item, between the same walls, and none is nearer.
11. A drag's push, refusal and nearest fit are those of placing the item in the row without it.
12. A growing item keeps all of its old slots. Of the ways that tie under rule 8, the others travel the
    fewest slots in total, and then the item reaches furthest the preferred way.
13. A shrinking item gives up slots on the preferred side, and nothing else moves.

**Plans and undos**

14. I can make the moves one at a time, in the order shown, and no item lands on another. For a drag, a
    resize or an undo, I lift the item first and put it down last.
15. Applying a preview does exactly what I was shown. It's accepted exactly when the same request would
    give the same plan now.
16. The plan that a row gave for a drag or a resize moves only the items that it was made for. It's stale
    unless each fills exactly the slots where the plan found it, if I apply it, or where the plan leaves
    it, if I undo it. It doesn't matter how they got there.
17. An undo puts the plan's items back on their old slots, and gives me the plan's moves turned around,
    last first. What I've done since stays as it is. Straight after a drag or a resize it always
    succeeds, and leaves the row exactly as it was before, values included.

**My program**

18. Memory depends only on the items and walls that are there.
19. If I follow README.md's advice, my release can prove that my function never panics, whichever calls
    it mixes, and for my own type of item too. Running out of ids is the only exception that I list.

## Other rules
- `:no_item` prints as "there's no item on that slot".
- A drag's or a resize's plan that has no `item_ids`, such as one saved by an older version, still loads,
  and is stale.
- In the undo of an altered plan, an end of the row counts as a wall in a move's way. Any other move that
  can't be made counts as blocked by an item.
