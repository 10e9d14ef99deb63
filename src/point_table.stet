// What's known of the first side's score from positions between tricks, in a deal with points.
//
// Two positions have the same pattern if, going up each suit, the same hands hold its cards. With
// the same leader they can be played in just the same ways, and only the cards' points differ. Each
// card goes to one side or the other, so limits for one of them hold for the other too, once
// they're widened by those differences.
import ./cards { Cards, above, each_card, lowest, max_cards, only }
import ./game { Game, Hands, Seat, max_hand, seat_count }
import ./keys { golden }
import ./scoring { Scoring }

pub data Limits { at_least: Int, at_most: Int }

// Returns the limit that says whether a target is reached, if either does.
pub inline fn Limits.settle(self, target: Int) -> Int? {
  if target <= @at_least { @at_least } else if target > @at_most { @at_most } else { none }
}

// Returns what's known once a search for the target has given a bound.
pub inline fn Limits.with_bound(self, target: Int, bound: Int) -> Limits {
  if bound >= target {
    Limits { ..self, at_least: bound }
  } else {
    Limits { ..self, at_most: bound }
  }
}

// In one deal, the cards that are left say what's in each hand.
pub data Spot { leader: Seat, cards: Cards, pattern: Cards }

// A slot with no cards is free.
data Slot { pattern: Cards = 0, cards: Cards = 0, at_least: i32 = 0, at_most: i32 = 0 }

// A pattern has only one row, where the newest slot is first and the oldest is forgotten.
const row_size = 4
type Row = [Slot; row_size]

const empty_row: Row = [Slot {}; row_size]

type Shelf { rows: List<Row> = List.filled(1, empty_row), slots_used: Int = 0 }

// It has a shelf for each leader and number of tricks left, so that the many cheap positions never
// push out a costly one.
pub type PointTable {
  holdings: [Cards; max_cards],  // For each card, all that its hand was dealt in its suit.
  shelves: List<Shelf> = List.filled((max_hand + 1) * seat_count, Shelf {}),
  most_slots: Int,
}

// The table is for positions that can follow from these hands.
pub fn PointTable.new(game: Game, dealt: Hands, most_slots: Int) -> PointTable {
  var holdings = [Cards(0); max_cards]
  for hand in dealt {
    each_card(hand, card => { holdings[card] = hand & game.suit_of[card] })
  }

  PointTable { holdings, most_slots }
}

// The pattern has, in each card's place, the lowest of its holding that keeps them all in order.
pub inline fn PointTable.spot(self, left: Cards, leader: Seat) -> Spot {
  var pattern: Cards = 0, free = u64.max_value(), rest = left
  while rest != 0 {
    place = lowest(@holdings[lowest(rest)] & free)
    pattern |= only(place)
    free = above(place)
    rest &= rest - 1
  }

  Spot { leader, cards: left, pattern }
}

// Between tricks, the number of cards is a multiple of the number of seats.
inline fn Spot.shelf(self) -> Int { @cards.count_ones() + @leader }

inline fn Shelf.home(self, pattern: Cards) -> Int {
  hash = pattern *% golden
  Int(((hash ^ (hash >> 32)) *% golden).mul_high(u64(@rows.size)))
}

// Narrows some limits by what's known of a position's pattern, until they settle the target.
pub inline fn PointTable.recall(
  self,
  scoring: Scoring,
  spot: Spot,
  limits: Limits,
  target: Int,
) -> Limits {
  shelf = @shelves[spot.shelf()]
  var known = copy limits
  for slot in shelf.rows[shelf.home(spot.pattern)] {
    if slot.pattern != spot.pattern { continue }
    its = slot.limits_for(scoring, spot.cards)
    known = Limits {
      at_least: max(known.at_least, its.at_least),
      at_most: min(known.at_most, its.at_most),
    }

    if known.settle(target) is not none { break }
  }

  known
}

// Returns the limits for other cards with the same pattern, by pairing them off from the lowest up.
inline fn Slot.limits_for(self, scoring: Scoring, other_cards: Cards) -> Limits {
  var at_least = Int(@at_least), at_most = Int(@at_most), own = @cards, others = other_cards
  while own != others {
    extra = scoring.cards[lowest(others)] - scoring.cards[lowest(own)]
    at_least += min(extra, 0)
    at_most += max(extra, 0)
    own &= own - 1
    others &= others - 1
  }

  Limits { at_least, at_most }
}

pub inline fn PointTable.remember(edit self, spot: Spot, limits: Limits) {
  edit shelf = @shelves[spot.shelf()]
  (at_least, at_most) = (i32(limits.at_least), i32(limits.at_most))
  shelf.put(Slot { pattern: spot.pattern, cards: spot.cards, at_least, at_most })
  slots = shelf.rows.size * row_size
  if 3 * shelf.slots_used > slots and slots < @most_slots { shelf.grow() }
}

inline fn Shelf.put(edit self, slot: Slot) {
  edit row = @rows[@home(slot.pattern)]
  replaced = row.find_where(it => it.cards == slot.cards) else (row_size - 1)
  @slots_used += Int(row[replaced].cards == 0)
  for at in reverse 0..replaced { row[at + 1] = row[at] }
  row[0] = slot
}

fn Shelf.grow(edit self) {
  smaller = replace(edit self, Shelf { rows: List.filled(2 * @rows.size, empty_row) })
  for row in smaller.rows {
    for slot in reverse row {
      if slot.cards != 0 { @put(slot) }
    }
  }
}
