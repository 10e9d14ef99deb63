// Remembers bounds on the tricks of positions between tricks, whose ranks have been closed up.
//
// Most proofs of a bound never depend on the ranks of the low cards. So a bound is kept with the
// cards that it does depend on, and applies to every position that has the same leader, the same
// suit lengths in each hand, and those cards in the same hands. This is Ginsberg's partition
// search.
import ./cards { Cards, each_card, max_cards }
import ./game { Game, Hands, Seat, seat_count }

// Whether the first side can reach a target. `relevant` has the cards whose ranks that depends on.
// With any card, it has all the higher ones of the same suit.
pub data Answer { is_reached: Bool, relevant: Cards }

// The length of each suit in each hand, as the digits of one number. A digit's radix is one more
// than the length that was dealt, so it's at most 2 to that length, and 64 cards fit in 64 bits.
pub type Shape = u64

// Two bits of each relevant card, in `odd` and `late`, give the seat that holds it.
data Entry { relevant: Cards, odd: Cards, late: Cards, at_least: u8, at_most: u8 }

inline fn Entry.applies_to(self, hands: Hands) -> Bool {
  ((@odd ^ (hands[1] | hands[3])) | (@late ^ (hands[2] | hands[3]))) & @relevant == 0
}

pub type Bounds {
  place_values: [[Shape; max_cards]; seat_count],
  entries: Map<(Shape, Seat), List<Entry>> = Map(),
  size: Int = 0,
  capacity: Int,
}

// The table is for positions that can follow from these hands. When it holds `capacity` bounds it
// forgets them all, which costs time but changes no answer.
pub fn Bounds.new(game: Game, dealt: Hands, capacity: Int) -> Bounds {
  var place_values = [[Shape(0); max_cards]; seat_count], place: Shape = 1, radix: Shape = 1
  for seat, hand in dealt {
    var left = hand
    while left != 0 {
      suit = game.suit_of[cards.lowest(left)]
      place *= radix
      radix = Shape((hand & suit).count_ones() + 1)
      each_card(suit, card => { place_values[seat][card] = place })
      left &= ~suit
    }
  }

  Bounds { place_values, capacity }
}

pub fn Bounds.shape(self, hands: Hands) -> Shape {
  var shape: Shape = 0
  for seat, hand in hands {
    each_card(hand, card => { shape += @place_values[seat][card] })
  }

  shape
}

// Returns the shape that's left when each hand has played its card of a trick.
pub inline fn Bounds.shape_after(self, shape: Shape, hands: Hands, table: Cards) -> Shape {
  var rest = shape
  for seat, hand in hands { rest -= @place_values[seat][cards.lowest(hand & table)] }
  rest
}

pub fn Bounds.recall(self, hands: Hands, shape: Shape, leader: Seat, target: Int) -> Answer? {
  for entry in reverse try @entries.get((shape, leader)) {
    if entry.applies_to(hands) and not entry.at_least < target <= entry.at_most {
      return Answer { is_reached: target <= entry.at_least, relevant: entry.relevant }
    }
  }

  none
}

pub fn Bounds.remember(
  edit self,
  hands: Hands,
  shape: Shape,
  leader: Seat,
  target: Int,
  answer: Answer,
) {
  if @size >= @capacity {
    @entries.clear()
    @size = 0
  }

  @entries.get_or_insert((shape, leader), []).push(Entry {
    relevant: answer.relevant,
    odd: hands[1] | hands[3],
    late: hands[2] | hands[3],
    at_least: if answer.is_reached { u8(target) } else { 0 },
    at_most: if answer.is_reached { u8.max_value() } else { u8(target - 1) },
  })

  @size += 1
}
