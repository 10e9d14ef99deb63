// What's known of the first side's score from positions between tricks, in a deal with points.
import ./cards { Cards }
import ./game { Seat, max_hand, seat_count }
import ./keys { golden }

pub data Limits { at_least: Int, at_most: Int }

// Returns the limit that says whether a target is reached, if either does.
pub inline fn Limits.settle(self, target: Int) -> Int? {
  if target <= @at_least { @at_least } else if target > @at_most { @at_most } else { none }
}

// Returns what's known once a search for the target has given a bound.
pub inline fn Limits.with_bound(self, target: Int, bound: Int) -> Limits {
  if bound >= target {
    Limits { ..self, at_least: bound }
  } else {
    Limits { ..self, at_most: bound }
  }
}

// In one deal, the cards that are left say what's in each hand. A slot with no cards is free.
data Slot { cards: Cards = 0, at_least: i32 = 0, at_most: i32 = 0 }

const initial_slots = 16

// A position has only one slot, and takes it from whichever was there before.
type Shelf { slots: List<Slot> = List.filled(initial_slots, Slot {}), slots_used: Int = 0 }

// It has a shelf for each leader and number of tricks left, so that the many cheap positions never
// push out a costly one.
pub type PointTable { shelves: List<Shelf>, most_slots: Int }

pub fn PointTable.new(most_slots: Int) -> PointTable {
  PointTable { shelves: List.filled((max_hand + 1) * seat_count, Shelf {}), most_slots }
}

inline fn shelf_for(cards: Cards, leader: Seat) -> Int { cards.count_ones() + leader }

inline fn Shelf.home(self, cards: Cards) -> Int {
  hash = cards *% golden
  Int(((hash ^ (hash >> 32)) *% golden).mul_high(u64(@slots.size)))
}

pub inline fn PointTable.recall(self, cards: Cards, leader: Seat) -> Limits? {
  shelf = @shelves[shelf_for(cards, leader)]
  slot = shelf.slots[shelf.home(cards)]
  if slot.cards == cards { Limits { at_least: slot.at_least, at_most: slot.at_most } } else { none }
}

pub inline fn PointTable.remember(edit self, cards: Cards, leader: Seat, limits: Limits) {
  edit shelf = @shelves[shelf_for(cards, leader)]
  shelf.put(Slot { cards, at_least: i32(limits.at_least), at_most: i32(limits.at_most) })
  if 4 * shelf.slots_used > shelf.slots.size and shelf.slots.size < @most_slots { shelf.grow() }
}

inline fn Shelf.put(edit self, slot: Slot) {
  at = @home(slot.cards)
  @slots_used += Int(@slots[at].cards == 0)
  @slots[at] = slot
}

fn Shelf.grow(edit self) {
  smaller = replace(edit self, Shelf { slots: List.filled(2 * @slots.size, Slot {}) })
  for slot in smaller.slots {
    if slot.cards != 0 { @put(slot) }
  }
}
