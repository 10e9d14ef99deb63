part of keys

spec fn value_below(values: [Shape; max_cards], hand: Cards, end: Int) -> Int {
  claim result >= 0

  if not 0 < end <= 64 { return 0 }
  value_below(values, hand, end - 1) + if has(hand, end - 1) { values[end - 1] } else { 0 }
}

spec fn total_value(values: PlaceValues, hands: Hands) -> Int {
  value_below(values[0], hands[0], 64)
    + value_below(values[1], hands[1], 64)
    + value_below(values[2], hands[2], 64)
    + value_below(values[3], hands[3], 64)
}

// The digits give the lengths of the suits that are done.
spec fn Digits.count(self, game: Game, dealt: Hands, done: Hands) -> Bool {
  every one: Hands {
    every other: Hands { @count_these(game, dealt, done, one, other) }
  }
}

spec fn Digits.count_these(
  self,
  game: Game,
  dealt: Hands,
  done: Hands,
  one: Hands,
  other: Hands,
) -> Bool {
  opaque
  if not (lengths_fit(game, dealt, one) and lengths_fit(game, dealt, other)) { return true }
  (shape, other_shape) = (total_value(@place_values, one), total_value(@place_values, other))
  shape <= @largest and (shape != other_shape or have_same_lengths(game, done, one, other))
}

spec fn Digits.are_only_for(self, game: Game, done: Hands) -> Bool {
  every seat in 0..4 {
    every card in 0..64 {
      @place_values[seat][card] == 0 or done[seat] & game.suit_of[card] != 0
    }
  }
}

spec fn Digits.are_done(self, game: Game, dealt: Hands, done: Hands) -> Bool {
  @count(game, dealt, done) and @are_only_for(game, done)
}

// The cards of the earlier seats, and those of this seat that aren't left.
spec fn is_all_but(dealt: Hands, seat: Seat, left: Cards, done: Hands) -> Bool {
  left & ~dealt[seat] == 0 and done[seat] == dealt[seat] & ~left and every other in 0..4 {
    other == seat or done[other] == if other < seat { dealt[other] } else { 0 }
  }
}

spec fn is_new(game: Game, done: Cards, left: Cards) -> Bool {
  every card in 0..64 {
    if has(left, card) { done & game.suit_of[card] == 0 }
  }
}

spec fn Digits.follow(self, before: Digits, seat: Seat, suit: Cards, most: Int) -> Bool {
  place = before.largest + 1
  @largest == before.largest + place * most and every each in 0..4 {
    every card in 0..64 {
      @place_values[each][card]
        == if each == seat and has(suit, card) { place } else { before.place_values[each][card] }
    }
  }
}

spec fn first_bits(end: Int) -> Cards {
  if end >= 64 { u64.max_value() } else if end <= 0 { 0 } else { cards.below(end) }
}

proof fn count_one_more(held: Cards, card: Card) {
  claim (held & first_bits(card + 1)).count_ones()
    == (held & first_bits(card)).count_ones() + Int(has(held, card))
}

proof fn value_of_suit(
  before: [Shape; max_cards],
  after: [Shape; max_cards],
  suit: Cards,
  place: Int,
  hand: Cards,
  end: Int,
) {
  require 0 <= end <= 64
  require every card in 0..64 {
    after[card] == before[card] + if has(suit, card) { place } else { 0 }
  }

  claim value_below(after, hand, end)
    == value_below(before, hand, end) + place * (hand & suit & first_bits(end)).count_ones()

  if end > 0 {
    value_of_suit(before, after, suit, place, hand, end - 1)
    count_one_more(hand & suit, end - 1)
  }
}

proof fn total_with_digit(
  before: Digits,
  after: Digits,
  seat: Seat,
  suit: Cards,
  most: Int,
  hands: Hands,
) {
  require after.follow(before, seat, suit, most)
  require every card in 0..64 {
    if has(suit, card) { before.place_values[seat][card] == 0 }
  }

  claim total_value(after.place_values, hands)
    == total_value(before.place_values, hands)
      + (before.largest + 1) * (hands[seat] & suit).count_ones()

  value_of_suit(
    before.place_values[seat],
    after.place_values[seat],
    suit,
    before.largest + 1,
    hands[seat],
    64,
  )
  prove every each in 0..4 {
    each == seat or after.place_values[each] == before.place_values[each]
  }
}

// Why a new digit can't make two shapes the same.
proof fn digits_are_unique(
  place: Int,
  low: Int,
  digit: Int,
  other_low: Int,
  other_digit: Int,
  most: Int,
) {
  require 0 <= low < place, 0 <= other_low < place, 0 <= digit <= most
  claim low + place * digit <= place - 1 + place * most
  claim if low + place * digit == other_low + place * other_digit {
    digit == other_digit and low == other_low
  }
}

proof fn one_more_digit(
  game: Game,
  dealt: Hands,
  done: Hands,
  seat: Seat,
  left: Cards,
  card: Card,
  before: Digits,
  after: Digits,
) {
  spec suit = game.suit_of[card]
  spec most = (dealt[seat] & suit).count_ones()
  spec more = done.with_item_at(seat, done[seat] | (left & suit))

  require rulebook.have_suits(game, live(dealt)), has(left, card), left & ~dealt[seat] == 0
  require before.count(game, dealt, done),
    before.are_only_for(game, done),
    is_new(game, done[seat], left)
  require after.follow(before, seat, suit, most)

  claim after.count(game, dealt, more) and after.are_only_for(game, more)
  claim is_new(game, more[seat], left & ~suit)

  prove has(dealt[seat], card) and has(live(dealt), card)
  rulebook.suit_of_card(game, live(dealt), card)

  prove every each in 0..64 {
    if has(left & ~suit, each) { suit & game.suit_of[each] == 0 }
  } by {
    prove has(dealt[seat], each) and has(live(dealt), each)
    rulebook.suit_of_card(game, live(dealt), each)
  }

  prove every one: Hands {
    every other: Hands { after.count_these(game, dealt, more, one, other) }
  } by {
    prove before.count_these(game, dealt, done, one, other)
      and before.count_these(game, dealt, done, other, one)
    unfold before.count_these(game, dealt, done, one, other)
    total_with_digit(before, after, seat, suit, most, one)
    total_with_digit(before, after, seat, suit, most, other)
    prove lengths_fit(game, dealt, one) and lengths_fit(game, dealt, other)
    digits_are_unique(
      before.largest + 1,
      total_value(before.place_values, one),
      length(game, one[seat], card),
      total_value(before.place_values, other),
      length(game, other[seat], card),
      most,
    )
  }
}
