// The keys that bounds are filed under. Positions with the same key have the same leader, and the
// same suit lengths in each hand.
part proofs/keys

import /src/cards { Card, Cards, has, max_cards }
import /src/game { Game, Hands, Seat, live, max_hand, seat_count }
import /src/hashing { golden, mixed }
import /src/rulebook
import ./bound { Query, Target, TricksLeft }

// The length of each suit in each hand, as the digits of one number. A digit's radix is one more
// than the length that was dealt, so it's at most 2 to that length, and 64 cards fit in 64 bits.
pub type Shape = u64

// `layout` is a shape, with a hash in its spare bits. `turn` has the leader and the tricks left,
// and a flag for a loose search, whose bounds aren't true of the real game.
pub data Key { layout: u64, turn: u16 }

const scrambler: u64 = 0xd6e8_feb8_6659_fd93

pub inline fn Key.hash(self) -> u64 { (@layout *% golden) +% (u64(@turn) *% scrambler) }

// The shared table is in parts, which the top bits of a hash choose among.
pub const shard_bits = 4
pub const shard_count = 1 << shard_bits

pub inline fn Key.shard(self) -> Int { Int(@hash() >> (64 - shard_bits)) }

const loose_flag = 128

pub inline fn Key.tricks_left(self) -> Int { Int(@turn) % loose_flag / seat_count }

pub type Keys {
  place_values: PlaceValues,
  spare_bits: u64,  // The high bits that no shape uses.

  // A deal with long suits has few shapes, with thousands of bounds for each. So they're divided
  // further, by who holds these top cards. There's a set for each number of tricks left.
  dividers: [Cards; max_hand + 1],
}

pub spec fn Keys.shape_of(self, hands: Hands) -> Int { total_value(@place_values, hands) }

// Each hand has no more of any suit than it was dealt.
pub spec fn lengths_fit(game: Game, dealt: Hands, hands: Hands) -> Bool {
  every seat in 0..4 {
    every card in 0..64 {
      if has(dealt[seat], card) {
        length(game, hands[seat], card) <= length(game, dealt[seat], card)
      }
    }
  }
}

// How many cards a hand has in the suit of some card.
pub spec fn length(game: Game, hand: Cards, card: Card) -> Int {
  (hand & game.suit_of[card]).count_ones()
}

// Among the hands whose lengths fit, no two sets of suit lengths have the same shape.
pub spec fn Keys.tell_apart(self, game: Game, dealt: Hands, one: Hands, other: Hands) -> Bool {
  if not (lengths_fit(game, dealt, one) and lengths_fit(game, dealt, other)) { return true }
  shape = @shape_of(one)
  shape <= u64.max_value()
    and u64(shape) & @spare_bits == 0
    and (shape != @shape_of(other) or have_same_lengths(game, dealt, one, other))
}

// This is about the suits that each seat has in `dealt`.
pub spec fn have_same_lengths(game: Game, dealt: Hands, one: Hands, other: Hands) -> Bool {
  every seat in 0..4 {
    every card in 0..64 {
      if has(dealt[seat], card) {
        length(game, one[seat], card) == length(game, other[seat], card)
      }
    }
  }
}

// The keys are for positions that can arise from these hands.
pub fn Keys.new(game: Game, dealt: Hands) -> Keys {
  claim if rulebook.have_suits(game, live(dealt)) {
    every one: Hands {
      every other: Hands { result.tell_apart(game, dealt, one, other) }
    }
  }

  Digits { place_values, largest } = digits_for(game, dealt)
  var dividers = [Cards(0); max_hand + 1]
  for tricks_left, edit top_cards in dividers {
    top_cards = dividing_cards(game, dealt, tricks_left)
  }

  Keys { place_values, spare_bits: bits_above(largest), dividers }
}

fn bits_above(largest: Shape) -> u64 {
  claim every shape: Shape {
    if shape <= largest { shape & result == 0 }
  }

  if largest.bit_width() == 64 { 0 } else { ~cards.below(largest.bit_width()) }
}

type PlaceValues = [[Shape; max_cards]; seat_count]

// What each card adds to a shape in each hand, and the largest shape.
data Digits { place_values: PlaceValues, largest: Shape }

fn digits_for(game: Game, dealt: Hands) -> Digits {
  spec has_suits = rulebook.have_suits(game, live(dealt))
  claim if has_suits { result.count(game, dealt, dealt) }

  var digits = Digits { place_values: [[0; max_cards]; seat_count], largest: 0 }
  spec var done: Hands = [0, 0, 0, 0]
  for seat, hand in dealt {
    invariant every other in 0..4 {
      done[other] == if other < seat { dealt[other] } else { 0 }
    }

    invariant if has_suits { digits.are_done(game, dealt, done) }

    var left = hand
    while left != 0 {
      invariant is_all_but(dealt, seat, left, done)
      invariant if has_suits {
        digits.are_done(game, dealt, done) and is_new(game, done[seat], left)
      }

      card = cards.highest(left)
      suit = game.suit_of[card]
      spec before = digits
      digits.add(seat, suit, (hand & suit).count_ones())
      proof if has_suits {
        one_more_digit(game, dealt, done, seat, left, card, before, digits)
      }

      spec done[seat] = done[seat] | (left & suit)
      left &= ~suit
    }
  }

  digits
}

// Gives a hand's suit the next digit, which goes up to `most`.
fn Digits.add(edit self, seat: Seat, suit: Cards, most: Int) {
  claim @follow(old self, seat, suit, most)

  place = @largest + 1
  @largest += place * Shape(most)
  var values = copy @place_values[seat]
  for card, edit value in values {
    if has(suit, card) { value = place }
  }

  @place_values[seat] = values
}

// How many of a suit's lowest cards are left out when its dividers are chosen. These were tuned by
// timing deals. Fewer trumps are left out, as even low ones take tricks by their rank.
const low_trumps = 4
const low_plain_cards = 8

// Returns some top cards that nearly every bound depends on, when this many tricks are left.
// They're the top half of what each suit is likely to have left, apart from its low cards. With
// more, a bound would often be filed away from positions that it could answer.
fn dividing_cards(game: Game, dealt: Hands, tricks_left: Int) -> Cards {
  var found: Cards = 0
  game.each_suit(live(dealt), (suit, top) => {
    likely_length = suit.count_ones() * tricks_left / dealt[0].count_ones()
    count = (likely_length - if suit == game.trumps { low_trumps } else { low_plain_cards }) / 2
    if count > 0 { found |= suit & ~cards.below(max(top + 1 - count, 0)) }
  })

  found
}

pub fn Keys.shape(self, hands: Hands) -> Shape {
  claim result == @shape_of(hands)

  var shape: Shape = 0
  for seat, hand in hands {
    invariant shape
      == range_list(0, seat).sum(each => value_below(@place_values[each], hands[each], 64))

    spec before = shape
    for card in 0..max_cards {
      invariant shape == before + value_below(@place_values[seat], hand, card)

      if has(hand, card) { shape += @place_values[seat][card] }
    }
  }

  shape
}

// Returns the shape that's left when a seat has played a card.
pub inline fn Keys.shape_after(self, shape: Shape, seat: Seat, card: Card) -> Shape {
  shape - @place_values[seat][card]
}

pub inline fn Keys.key(
  self,
  query: Query,
  shape: Shape,
  leader: Seat,
  tricks_left: TricksLeft,
  is_loose: Bool,
) -> Key {
  claim result.tricks_left() == tricks_left
  claim if shape & @spare_bits == 0 { result.layout & ~@spare_bits == shape }

  top_cards = @dividers[tricks_left]
  holders = (query.odd & top_cards) ^ (query.late & top_cards).rotate_left(31)
  hash = mixed(holders)
  turn = tricks_left * seat_count + leader + loose_flag * Int(is_loose)
  Key { layout: shape | (hash & @spare_bits), turn: u16(turn) }
}

// All that a key is made from.
pub spec data Lookup {
  hands: Hands,
  target: Target,
  leader: Seat,
  tricks_left: TricksLeft,
  is_loose: Bool,
}

// Two positions only share a key if they may share bounds. So no hash can mix up their suit
// lengths, and what a loose search finds is never filed with what a real one looks for.
pub proof fn keys_keep_positions_apart(game: Game, dealt: Hands, a: Lookup, b: Lookup) {
  require rulebook.have_suits(game, live(dealt)),
    lengths_fit(game, dealt, a.hands),
    lengths_fit(game, dealt, b.hands)
  claim if Keys.new(game, dealt) returns keys
      and keys.shape(a.hands) returns one
      and keys.shape(b.hands) returns other
      and keys.key(Query(a.hands, a.target), one, a.leader, a.tricks_left, a.is_loose)
        == keys.key(Query(b.hands, b.target), other, b.leader, b.tricks_left, b.is_loose) {
    (a.leader, a.tricks_left, a.is_loose) == (b.leader, b.tricks_left, b.is_loose)
      and have_same_lengths(game, dealt, a.hands, b.hands)
  }

  spec made = Keys.new(game, dealt)
  prove made.tell_apart(game, dealt, a.hands, b.hands)
    and made.tell_apart(game, dealt, b.hands, a.hands)
}
