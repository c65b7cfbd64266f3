# Notes

## Open questions
- **May a new item land beside the slot that was chosen?** There can be enough vacancies between two
  walls, and still no push that clears the chosen slots, because a wide item can't be split. In
  `.AA.`, nothing clears the middle two. The spec says "at chosen positions", so this is refused like
  any other lack of room. A caller who would rather land nearby asks `nearest_fit` where.
- **Who states the preference for ties?** Here the caller does, as left or right, and it's right if
  they don't say. How far the items travel doesn't settle a tie. In `.AAA...`, a new item on slot 3
  sends A three slots right, though one slot left would do. The spec's "nearest usable gap" could mean
  that the shorter push should win first.
- **Does a wall fill slots, or stand between two?** Here it can do either: a wall of width 0 stands
  between two slots, as a page break does.
- **Should a plan go stale when an item that it moves is replaced?** Here a plan names positions and
  not items, so it still applies if the new item is as wide. Someone who agreed to "Piano: 0 -> 1" can
  then see Bass move. To refuse that, each item would need an id, and a plan would have to carry them.
- **Should a refused call hand its item back?** Here `place` and `apply` drop it, which loses an item
  that can't be copied. Handing it back would make `Refusal` depend on the type of item.
- **Should there be a call that moves an item?** The spec has none. A drag is `remove` and then `place`,
  and if that's refused, the item is out of the row until the caller puts it back.

## Rules that must always hold
1. Nothing overlaps, and nothing sticks out of the row.
2. A push never loses, resizes or reorders my items, takes one across a wall, or moves a wall.
3. My item lands on exactly the slots that I chose, and its neighbors go no further than they must.
4. No other push would have moved fewer items, and a tie goes the way that I asked.
5. I'm told that there's no room only if no push could make it. A refusal changes nothing.
6. Applying a preview makes exactly the moves that I was shown, or else changes nothing. A fresh
   preview is always accepted.
7. I can make the moves one at a time, in the order shown, and no item lands on another.
8. A wall stands where I put it, and building it disturbs nothing.
9. The nearest fit is a spot where I can place my item, between the same walls, and none is nearer.

## Other rules
- Adding a wall of width 0 at an end of the row, or where there's one already, succeeds and adds
  nothing.
