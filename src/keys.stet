// The keys that bounds are filed under. Positions with the same key have the same leader, and the
// same suit lengths in each hand.
import ./bound { Query, TricksLeft }
import ./cards { Card, Cards, each_card, max_cards }
import ./game { Game, Hands, Seat, live, max_hand, seat_count }

// The length of each suit in each hand, as the digits of one number. A digit's radix is one more
// than the length that was dealt, so it's at most 2 to that length, and 64 cards fit in 64 bits.
pub type Shape = u64

// `layout` is a shape, with a hash in its spare bits. `turn` has the leader and the tricks left.
pub data Key { layout: u64, turn: u16 }

// This is 2^64 over the golden ratio, so a product's top bits depend on the whole of a number.
pub const golden: u64 = 0x9e37_79b9_7f4a_7c15
const scrambler: u64 = 0xd6e8_feb8_6659_fd93

pub inline fn Key.hash(self) -> u64 { (@layout *% golden) +% (u64(@turn) *% scrambler) }

// The shared table is in parts, which the top bits of a hash choose among.
pub const shard_bits = 4
pub const shard_count = 1 << shard_bits

pub inline fn Key.shard(self) -> Int { Int(@hash() >> (64 - shard_bits)) }

pub inline fn Key.tricks_left(self) -> Int { Int(@turn) / seat_count }

pub type Keys {
  place_values: [[Shape; max_cards]; seat_count],
  spare_bits: u64,  // The high bits that no shape uses.

  // A deal with long suits has few shapes, with thousands of bounds for each. So they're divided
  // further, by who holds these top cards. There's a set for each number of tricks left.
  dividers: [Cards; max_hand + 1],
}

// The keys are for positions that can follow from these hands.
pub fn Keys.new(game: Game, dealt: Hands) -> Keys {
  var place_values = [[Shape(0); max_cards]; seat_count]
  var place: Shape = 1, radix: Shape = 1, largest: Shape = 0
  for seat, hand in dealt {
    game.each_suit(hand, (suit, _) => {
      place *= radix
      radix = Shape((hand & suit).count_ones() + 1)
      largest += place * (radix - 1)
      each_card(suit, card => { place_values[seat][card] = place })
    })
  }

  var dividers = [Cards(0); max_hand + 1]
  for tricks_left, edit top_cards in dividers {
    top_cards = dividing_cards(game, dealt, tricks_left)
  }

  spare_bits = if largest.bit_width() == 64 { 0 } else { ~cards.below(largest.bit_width()) }
  Keys { place_values, spare_bits, dividers }
}

// Returns some top cards that nearly every bound depends on, when this many tricks are left.
fn dividing_cards(game: Game, dealt: Hands, tricks_left: Int) -> Cards {
  var found: Cards = 0
  game.each_suit(live(dealt), (suit, top) => {
    likely_length = suit.count_ones() * tricks_left / dealt[0].count_ones()
    count = (likely_length - if suit == game.trumps { 4 } else { 8 }) / 2
    if count > 0 { found |= suit & ~cards.below(max(top + 1 - count, 0)) }
  })

  found
}

pub fn Keys.shape(self, hands: Hands) -> Shape {
  var shape: Shape = 0
  for seat, hand in hands {
    each_card(hand, card => { shape += @place_values[seat][card] })
  }

  shape
}

// Returns the shape that's left when a seat has played a card.
pub inline fn Keys.shape_after(self, shape: Shape, seat: Seat, card: Card) -> Shape {
  shape - @place_values[seat][card]
}

pub inline fn Keys.key(
  self,
  query: Query,
  shape: Shape,
  leader: Seat,
  tricks_left: TricksLeft,
) -> Key {
  top_cards = @dividers[tricks_left]
  holders = (query.odd & top_cards) ^ (query.late & top_cards).rotate_left(31)
  hash = (holders *% golden) ^ holders.mul_high(golden)
  Key { layout: shape | (hash & @spare_bits), turn: u16(tricks_left * seat_count + leader) }
}
