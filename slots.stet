// A row of numbered slots with meaningful vacancies, such as a preset bank or a shelf plan. Placing
// an item on slots that are taken pushes as few of its neighbors as possible out of the way.
//
// This file has the row, and its calls for walls, placing and looking up. Those for dragging,
// resizing and undoing are in rearrange.stet.

pub module

part rearrange, rearrange_helpers, rearrange_proofs, terms

import ./layout/fit { nearest_start }
import ./layout/fit_proofs
import ./layout/geometry {
  Block, covering, has_wall, in_the_way, is_layout, overlaps, overlaps_any,
}
import ./layout/given_move_proofs
import ./layout/given_moves { make_moves, turned_around }
import ./layout/growth { Landing, best_growth }
import ./layout/growth_proofs
import ./layout/moves { list_moves, mover, push_and_insert }
import ./layout/push_proofs
import ./layout/rules {
  after_moves, can_clear, can_each_be_made_once, grows_as_well, includes, is_as_near, is_clearing,
  is_no_better, is_vacant, is_way_to_grow, lists_each, make_room, meets, share_walls, splits_at,
  takes_back, vacancies_around,
}
import ./layout/search { Push, best_push }
import ./layout/turn_proofs

// Some adjacent slots, given by `start` and `width`. `end()` is the first slot after them.
pub type Span = geometry.Span

// What a slot is used for. An item or a wall comes with all the slots that it fills.
pub type Slot = vacant | item(Span) | wall(Span)

// Either :left or :right. It settles a tie: of the pushes that move the fewest items, the one that
// sends the most of them this way is chosen.
pub type Direction = geometry.Direction

// The item that starts at slot `from`, and is `width` slots wide, will start at slot `to`.
pub type Move = geometry.Move

// Tells an item from every other that its row has ever held, whatever their values are.
pub type ItemId = Int

// What it takes to put an item on a spot. If the moves are made one at a time, in this order, no
// item ever lands on another.
pub data Plan { spot: Span, prefer: Direction, moves: List<Move> }

// Why a call was refused. A call that's refused changes nothing.
pub type Refusal = too_narrow | outside_row | on_wall | on_item | no_room | stale_plan | no_item

pub Refusal is Shown {
  fn text(self) -> Text {
    match self {
      :too_narrow => "the width is too small"
      :outside_row => "those slots aren't all in the row"
      :on_wall => "a wall is in the way"
      :on_item => "an item is in the way"
      :no_room => "no push can clear those slots"
      :stale_plan => "the plan doesn't match the row"
      :no_item => "there's no item on that slot"
    }
  }
}

type Entry<T: Owned> { id: ItemId, value: T }

// Slots that are numbered from 0, each of which is vacant or part of an item or a wall.
pub type Row<T: Owned> {
  pub readonly size: Size,
  // From left to right. The first and last are walls of width 0, which stand for the row's ends.
  blocks: List<Block>,
  // What each block holds, which is none for a wall.
  entries: List<Entry<T>?>,
  // This only goes up, so that a removed item's id is never given to another.
  next_id: ItemId = 0,
}
  // Nothing overlaps, and nothing sticks out of the row.
  claim is_layout(@blocks) and @blocks[0].end() == 0
  claim @blocks[@blocks.size - 1].start == @size and @blocks[@blocks.size - 1].width == 0
  claim @entries.size == @blocks.size
  claim every i, block in @blocks { block.is_wall == (@entries[i] is none) }

  // No two items share an id, and a new item never gets one that has been used.
  claim every j in 0..@entries.size {
    if @entries[j] is some(entry) {
      entry.id < @next_id and every i in 0..j { @entries[i]?.id != entry.id }
    }
  }

  claim every pub method except [get] { @next_id >= old @next_id }

// Makes a row of vacant slots.
pub fn Row.new(size: Size) -> Row<T> {
  claim never panics
  claim result.size == size and result.items().is_empty() and result.walls().is_empty()

  left_end = Block { start: 0, width: 0, is_wall: true }
  Row { size, blocks: [left_end, Block { ..left_end, start: size }], entries: [none, none] }
}

// Builds a wall on vacant slots. A wall of width 0 fills none, and stands just before slot `at`.
pub fn Row.add_wall(edit self, at: Int, width: Int = 1) fails Refusal {
  claim never panics
  claim if fails { identical(self, old self) }
  claim if succeeds { @is_after_walling(old self, Span { start: at, width }) }

  // When it's refused, and why.
  claim if (old self).objection(at, width, 0) is some(refusal) {
    fails given and given == refusal
  } else if any block in old @blocks { overlaps(block, Span { start: at, width }) } {
    fails :on_item
  } else {
    succeeds
  }

  spot = @spot(at, width, least_width: 0)
  run = in_the_way(@blocks, spot)
  if has_wall(@blocks, run) { fail :on_wall }
  if run.low < run.high { fail :on_item }
  if @blocks[run.low - 1].span() == spot { return }  // This wall of width 0 is already there.

  @blocks.insert(run.low, Block { start: spot.start, width: spot.width, is_wall: true })
  @entries.insert(run.low, none)
}

// Works out how to clear the `width` slots that start with `at`, by moving the fewest items.
pub fn Row.preview(self, at: Int, width: Int = 1, prefer: Direction = :right) -> Plan
    fails Refusal {
  claim never panics

  // The plan is for what was asked, and its moves make room there.
  claim if succeeds {
    result.spot.start == at
      and result.spot.width == width
      and result.prefer == prefer
      and make_room(@blocks, result.moves, result.spot)
  }

  // If there's any legal way to clear the spot, there's a plan, and it's at least as good.
  claim if at >= 0 and width >= 1 and at + width <= @size {
    every other: List<Block> {
      if is_clearing(@blocks, other, Span { start: at, width }) {
        succeeds and is_no_better(@blocks, other, result.moves, prefer)
      }
    }
  }

  // When it's refused, and why.
  claim succeeds == can_clear(@blocks, at, width)
  claim if @objection(at, width, 1) is not none { fails }
  claim if fails given { given == (@objection(at, width, 1) else :no_room) }

  spot = @spot(at, width, least_width: 1)
  push = find_push(@blocks, spot, prefer)
  plan = Plan { spot, prefer, moves: list_moves(@blocks, spot, push) }
  proof push_proofs.push_makes_room(@blocks, spot, push, plan.moves)
  proof push_proofs.moves_are_counted(@blocks, spot, push, plan.moves, prefer)
  plan
}

// Makes a plan's moves, and puts an item on its spot. It fails with :stale_plan unless a preview
// would give the same plan now.
pub fn Row.apply(edit self, plan: Plan, take value: T) fails Refusal {
  claim never panics except [out_of_ids]

  // A plan is accepted exactly when a preview would give it now.
  claim if (old self).preview(plan.spot.start, plan.spot.width, plan.prefer) returns fresh {
    succeeds == (plan == fresh)
  }

  claim if (old self).preview(plan.spot.start, plan.spot.width, plan.prefer) fails _ { fails }
  claim if fails { fails :stale_plan and identical(self, old self) }
  claim if succeeds {
    @is_after_placing(old self, old value, plan.spot, plan.moves)
  }

  push = find_push(@blocks, plan.spot, plan.prefer) catch _ { fail :stale_plan }
  if list_moves(@blocks, plan.spot, push) != plan.moves { fail :stale_plan }

  id = @next_id
  @next_id = id.checked_add(1) else out_of_ids()
  push_and_insert(edit @blocks, plan.spot, push)
  @entries.insert(push.split, Entry { id, value })

  // The push was legal, and has left the blocks where its moves would.
  proof push_proofs.push_makes_room(old @blocks, plan.spot, push, plan.moves)
  proof turn_proofs.moves_work_in_turn(old @blocks, plan.spot, push, plan.moves)
}

// A row gets here after 2^63 - 1 placements. It's public so that a caller's `claim never panics`
// can list it as an exception.
pub fn out_of_ids() -> never { panic("the row has run out of item ids") }

// Previews and applies in one call, and returns the moves that it made.
pub fn Row.place(
  edit self,
  take value: T,
  at: Int,
  width: Int = 1,
  prefer: Direction = :right,
) -> ignorable List<Move> fails Refusal {
  claim never panics except [out_of_ids]
  claim terminates
  claim if fails { identical(self, old self) }
  claim if succeeds {
    @is_after_placing(old self, old value, Span { start: at, width }, result)
  }

  // The rest is what `preview` claims, of the row as it was.
  claim if at >= 0 and width >= 1 and at + width <= @size {
    every other: List<Block> {
      if is_clearing(old @blocks, other, Span { start: at, width }) {
        succeeds and is_no_better(old @blocks, other, result, prefer)
      }
    }
  }

  claim succeeds == can_clear(old @blocks, at, width)
  claim if (old self).objection(at, width, 1) is not none { fails }
  claim if fails given { given == ((old self).objection(at, width, 1) else :no_room) }

  plan = @preview(at, width, prefer)
  @apply(plan, value)
  plan.moves
}

// Returns the start nearest to slot `at` where an item can be placed, between the same two walls.
// It fails with :no_room only if they have fewer than `width` vacancies between them.
pub fn Row.nearest_fit(self, at: Int, width: Int = 1, prefer: Direction = :right) -> Size
    fails Refusal {
  claim never panics

  // The start works, and is between the same walls.
  claim if succeeds {
    share_walls(@blocks, at, result) and can_clear(@blocks, result, width)
  }

  // If there's any such start, there's an answer, and it's at least as near.
  claim every other: Int {
    if share_walls(@blocks, at, other) and can_clear(@blocks, other, width) {
      succeeds and is_as_near(at, result, other, prefer)
    }
  }

  // When it's refused, and why.
  claim if width < 1 {
    fails :too_narrow
  } else if @objection(at, 1, 1) is some(refusal) {
    fails given and given == refusal
  } else if vacancies_around(@blocks, at, @size) < width {
    fails :no_room
  } else {
    succeeds
  }

  if width < 1 { fail :too_narrow }
  nearest_start(@blocks, @aim(at), width, prefer) else fail :no_room
}

// Takes out the item that fills a slot, if one does. Its slots become vacant, and nothing moves.
pub fn Row.remove(edit self, slot: Int) -> T? {
  claim never panics
  claim identical(result, (old self).get(slot))
  claim if result is none { identical(self, old self) }
  claim if result is not none {
    covering(old @blocks, slot) is some(gone)
      and @blocks == (old @blocks).without(gone)
      and identical(@entries, (old @entries).without(gone))
  }

  index = try @item_on(slot)
  @blocks.remove(index)
  Entry { value, .. } = try @entries.remove(index)
  value
}

// Returns the item that fills a slot, if one does. `if edit row.get(slot) is some(item)` changes it
// in place.
pub fn Row.get(self, slot: Int) -> edit T? {
  // This body is expanded in each caller, which would have to prove any guard, panic or `require`
  // in it. So it has none, and the claims below show that an item's entry is never missing.
  index = try @item_on(slot)
  edit entry = try @entries.get(index)
  (try entry).value
}

// These are the claims of `get`, which can't have its own because it returns a place.
pub proof fn get_finds_the_value(row: Row<Int>, slot: Int) {
  claim if is_vacant(row.blocks, slot) { row.get(slot) is none }
  claim every i, block in row.blocks {
    if block.start <= slot < block.end() { identical(row.get(slot), row.entries[i]?.value) }
  }
}

// Says what a slot is used for, or returns none if the row has no such slot.
pub fn Row.slot(self, slot: Int) -> Slot? {
  claim never panics
  claim (result is none) == (slot < 0 or slot >= @size)
  claim if 0 <= slot < @size and is_vacant(@blocks, slot) { result == :vacant }
  claim every block in @blocks {
    if block.start <= slot < block.end() {
      span = Span { start: block.start, width: block.width }
      if block.is_wall { result == :wall(span) } else { result == :item(span) }
    }
  }

  if slot < 0 or slot >= @size { return none }
  block = @blocks[covering(@blocks, slot) else return :vacant]
  if block.is_wall { :wall(block.span()) } else { :item(block.span()) }
}

// Lists where the items are, from left to right.
pub fn Row.items(self) -> List<Span> {
  claim never panics
  claim lists_each(@blocks, result, is_wall: false)

  @blocks.filter(block => not block.is_wall).map(block => block.span())
}

// Lists the walls from left to right.
pub fn Row.walls(self) -> List<Span> {
  claim never panics
  claim lists_each(@blocks[1..@blocks.size - 1], result, is_wall: true)

  @blocks[1..@blocks.size - 1].filter(block => block.is_wall).map(block => block.span())
}

// Finds the index of the block that fills a slot, if that's an item.
fn Row.item_on(self, slot: Int) -> Size? {
  claim if result is some(found) { found < @blocks.size }
  claim every i, block in @blocks {
    (result == i) == (not block.is_wall and block.start <= slot < block.end())
  }

  index = try covering(@blocks, slot)
  if @blocks[index].is_wall { none } else { index }
}

// Checks the slot that a nearest fit is aimed at.
fn Row.aim(self, at: Int) -> Size fails Refusal {
  slot = @slot(at) else fail :outside_row
  if slot is :wall(_) { fail :on_wall }
  at
}

// Checks a caller's numbers, which can be any Ints, so that a Span can hold them.
fn Row.spot(self, at: Int, width: Int, least_width: Size) -> Span fails Refusal {
  if width < least_width { fail :too_narrow }
  if at < 0 or at > @size - width { fail :outside_row }
  Span { start: at, width }
}

// Finds the best push that clears a spot, or says why there's none.
fn find_push(blocks: [Block], spot: Span, prefer: Direction) -> Push fails Refusal {
  proved require is_layout(blocks) and blocks[0].end() == 0
  claim if succeeds { spot.width > 0 and search.is_push(blocks, spot, result) }
  claim if spot.width >= 1 and spot.end() <= blocks[blocks.size - 1].start {
    every other: List<Block> {
      if is_clearing(blocks, other, spot) {
        succeeds and push_proofs.is_as_good(blocks, other, result, prefer)
      }
    }
  }

  // `Row.spot` has to check these two before it can make a Span. They're checked here too, because
  // `apply` and `apply_change` take theirs from a plan, which may be altered or for a longer row.
  if spot.width < 1 { fail :too_narrow }
  if spot.end() > blocks[blocks.size - 1].start { fail :outside_row }
  run = in_the_way(blocks, spot)
  if has_wall(blocks, run) { fail :on_wall }
  best = best_push(blocks, spot, run, prefer)
  prove every other: List<Block> {
    if is_clearing(blocks, other, spot) {
      best is some(push) and push_proofs.is_as_good(blocks, other, push, prefer)
    }
  } by {
    push_proofs.nothing_is_better(blocks, other, spot, run, best, prefer)
  }

  best else fail :no_room
}
