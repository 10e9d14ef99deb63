part of symmetry

spec fn swapped(a: Card, b: Card, card: Card) -> Card {
  if card == a { b } else if card == b { a } else { card }
}

pub spec fn is_swapped(a: Card, b: Card, one: Cards, other: Cards) -> Bool {
  every card in 0..64 { has(one, card) == has(other, swapped(a, b, card)) }
}

// The swap changes no comparison between two players' cards.
spec fn keeps_order(position: Position, a: Card, b: Card) -> Bool {
  any owner in 0..4 {
    every seat in 0..4 {
      seat == owner or every card in 0..64 {
        if has(position.hands[seat], card) { card < min(a, b) or card > max(a, b) }
      }
    }
  }
}

// The positions are the same, but for the names of two cards of one suit.
spec fn are_twins(game: Game, one: Position, other: Position, a: Card, b: Card) -> Bool {
  opaque
  is_valid(game, one)
    and is_valid(game, other)
    and rulebook.has_a_suit(game, a)
    and has(game.suit_of[a], b)
    and keeps_order(one, a, b)
    and (every seat in 0..4 { is_swapped(a, b, one.hands[seat], other.hands[seat]) })
    and is_swapped(a, b, one.trick.table, other.trick.table)
    and one.trick.table.count_ones() == other.trick.table.count_ones()
    and one.tricks_left() == other.tricks_left()
    and (one.trick.turn, one.trick.winner, one.trick.led)
      == (other.trick.turn, other.trick.winner, other.trick.led)
    and (one.trick.table == 0 or swapped(a, b, one.trick.best) == other.trick.best)
}

proof fn is_its_own_twin(game: Game, position: Position, a: Card, b: Card) {
  require is_valid(game, position), has(position.legal(game), a), has(position.legal(game), b)
  require are_neighbors(game, position, a, b)
  claim are_twins(game, position, position, a, b)

  best_play.legal_play(game, position, a)
  best_play.legal_play(game, position, b)
  rulebook.holder_is_unique(position.hands, position.trick.turn, a)
  rulebook.holder_is_unique(position.hands, position.trick.turn, b)
  rulebook.suit_of_card(game, live(position.hands), b)
  prove every seat in 0..4 {
    seat == position.trick.turn or every card in 0..64 {
      if has(position.hands[seat], card) { card < min(a, b) or card > max(a, b) }
    }
  }

  prove keeps_order(position, a, b)
}

proof fn twins_are_mutual(game: Game, one: Position, other: Position, a: Card, b: Card) {
  require are_twins(game, one, other, a, b)
  claim are_twins(game, other, one, a, b) and is_valid(game, one) and is_valid(game, other)
  claim one.trick.turn == other.trick.turn

  prove every seat in 0..4 { is_swapped(a, b, other.hands[seat], one.hands[seat]) }
  prove is_swapped(a, b, other.trick.table, one.trick.table)
  prove keeps_order(other, a, b)
}

// A card and its twin look the same to the rules.
spec fn is_alike(
  game: Game,
  one: Trick,
  other: Trick,
  twins: Cards,
  card: Card,
  twin: Card,
) -> Bool {
  has(twins, twin)
    and has(game.trumps, card) == has(game.trumps, twin)
    and has(one.led, card) == has(other.led, twin)
    and has(one.beaters, card) == has(other.beaters, twin)
}

proof fn same_to_the_rules(
  game: Game,
  one: Position,
  other: Position,
  a: Card,
  b: Card,
  card: Card,
) {
  require are_twins(game, one, other, a, b), has(one.hands[one.trick.turn], card)

  spec twin = swapped(a, b, card)
  claim game.suit_of[card] == game.suit_of[twin]
  claim is_alike(game, one.trick, other.trick, other.hands[other.trick.turn], card, twin)

  unfold are_twins(game, one, other, a, b)
  rulebook.holder_is_unique(one.hands, one.trick.turn, card)
  prove has(other.hands[other.trick.turn], twin)
  rulebook.holder_is_unique(other.hands, other.trick.turn, twin)
  prove game.suit_of[a] == game.suit_of[b]
  rulebook.suit_of_card(game, live(one.hands), card)
  rulebook.suit_of_card(game, live(other.hands), twin)
  if one.trick.table != 0 {
    spec best = one.trick.best
    prove other.trick.table != 0
    rulebook.suit_of_best(game, one)
    rulebook.suit_of_best(game, other)
    rulebook.follows_suit(game, one, card)
    rulebook.follows_suit(game, other, twin)
    rulebook.suit_of_card(game, live(one.hands), best)
    prove game.suit_of[best] == game.suit_of[other.trick.best]
    prove has(game.suit_of[best], card) == has(game.suit_of[best], twin)
    prove (one.hands[one.trick.turn] & one.trick.table).count_ones() == 0
    prove one.hands[one.trick.turn] & one.trick.table == 0
    prove one.trick.winner != one.trick.turn
    prove (card > best) == (twin > other.trick.best)
  } else {
    prove other.trick.table == 0
  }
}

spec fn are_alike(
  game: Game,
  one: Trick,
  other: Trick,
  hand: Cards,
  twins: Cards,
  a: Card,
  b: Card,
) -> Bool {
  every card in 0..64 {
    if has(hand, card) { is_alike(game, one, other, twins, card, swapped(a, b, card)) }
  }
}

proof fn alike_cards_are_legal(
  game: Game,
  one: Trick,
  other: Trick,
  hand: Cards,
  twins: Cards,
  a: Card,
  b: Card,
  card: Card,
) {
  require are_alike(game, one, other, hand, twins, a, b),
    are_alike(game, other, one, twins, hand, a, b)
  require (one.table == 0) == (other.table == 0), rulebook.may_play(game, one, hand, card)
  claim rulebook.may_play(game, other, twins, swapped(a, b, card))

  prove (hand & one.led == 0) == (twins & other.led == 0)
  prove (hand & game.trumps == 0) == (twins & game.trumps == 0)
  prove every each in 0..64 {
    rulebook.suits_allow(game, other.led, twins, each)
      == rulebook.suits_allow(game, one.led, hand, swapped(a, b, each))
  }

  prove if rulebook.can_beat_with(game, other, twins, game.trumps) {
    rulebook.can_beat_with(game, one, hand, game.trumps)
  }
}

proof fn twin_is_legal(game: Game, one: Position, other: Position, a: Card, b: Card, card: Card) {
  require are_twins(game, one, other, a, b), has(one.legal(game), card)
  claim has(other.legal(game), swapped(a, b, card))

  spec (hand, twins) = (one.hands[one.trick.turn], other.hands[other.trick.turn])
  twins_are_mutual(game, one, other, a, b)
  prove every each in 0..64 {
    if has(hand, each) {
      is_alike(game, one.trick, other.trick, twins, each, swapped(a, b, each))
    }
  } by {
    same_to_the_rules(game, one, other, a, b, each)
  }

  prove every each in 0..64 {
    if has(twins, each) {
      is_alike(game, other.trick, one.trick, hand, each, swapped(a, b, each))
    }
  } by {
    same_to_the_rules(game, other, one, a, b, each)
  }

  prove (one.trick.table == 0) == (other.trick.table == 0) by {
    unfold are_twins(game, one, other, a, b)
  }

  alike_cards_are_legal(game, one.trick, other.trick, hand, twins, a, b, card)
}

proof fn twins_after(game: Game, one: Position, other: Position, a: Card, b: Card, card: Card) {
  require are_twins(game, one, other, a, b), has(one.legal(game), card)

  spec twin = swapped(a, b, card)
  claim taker(game, one, card) == taker(game, other, twin)
  claim are_twins(game, after(game, one, card), after(game, other, twin), a, b)

  spec (next, its_twin) = (after(game, one, card), after(game, other, twin))
  spec (trick, twin_trick) = (game.play(one.trick, card), game.play(other.trick, twin))
  twin_is_legal(game, one, other, a, b, card)
  unfold are_twins(game, one, other, a, b)
  best_play.legal_play(game, one, card)
  best_play.legal_play(game, other, twin)
  same_to_the_rules(game, one, other, a, b, card)
  rulebook.turns_after(game, one, card)
  rulebook.turns_after(game, other, twin)
  prove (one.trick.table == 0) == (other.trick.table == 0)
  prove is_swapped(a, b, trick.table, twin_trick.table)
  prove swapped(a, b, trick.best) == twin_trick.best
  prove every seat in 0..4 { is_swapped(a, b, next.hands[seat], its_twin.hands[seat]) }
  prove is_swapped(a, b, next.trick.table, its_twin.trick.table)
  prove every seat in 0..4 {
    every each in 0..64 {
      if has(next.hands[seat], each) { has(one.hands[seat], each) }
    }
  }

  prove keeps_order(next, a, b)
}

// What some cards gain in points when two names are swapped.
spec fn swing(scoring: Scoring, a: Card, b: Card, some_cards: Cards) -> Int {
  extra = scoring.cards[b] - scoring.cards[a]
  (if has(some_cards, a) { extra } else { 0 }) - (if has(some_cards, b) { extra } else { 0 })
}

// The most that any part of them gains.
spec fn best_swing(scoring: Scoring, a: Card, b: Card, some_cards: Cards) -> Int {
  extra = scoring.cards[b] - scoring.cards[a]
  (if has(some_cards, a) { max(extra, 0) } else { 0 })
    + (if has(some_cards, b) { max(-extra, 0) } else { 0 })
}

proof fn swapped_below(scoring: Scoring, a: Card, b: Card, one: Cards, other: Cards, end: Int) {
  require is_swapped(a, b, one, other), 0 <= end <= 64

  spec at_a = (if has(one, b) { scoring.cards[a] } else { 0 })
    - (if has(one, a) { scoring.cards[a] } else { 0 })
  spec at_b = (if has(one, a) { scoring.cards[b] } else { 0 })
    - (if has(one, b) { scoring.cards[b] } else { 0 })
  claim scoring.sum_below(other, end) - scoring.sum_below(one, end)
    == (if a < end { at_a } else { 0 }) + (if b < end { at_b } else { 0 })

  if end > 0 { swapped_below(scoring, a, b, one, other, end - 1) }
}

proof fn worth_of_twin(game: Game, one: Position, other: Position, a: Card, b: Card, card: Card) {
  require are_twins(game, one, other, a, b)

  spec table = one.trick.table | only(card)
  claim trick_worth(game, other, swapped(a, b, card))
    == trick_worth(game, one, card) + swing(game.scoring, a, b, table)

  spec twin_table = other.trick.table | only(swapped(a, b, card))
  swapped_below(game.scoring, a, b, table, twin_table, 64)
}

proof fn gain_of_twin(
  game: Game,
  one: Position,
  other: Position,
  a: Card,
  b: Card,
  card: Card,
  side: Side,
) {
  require are_twins(game, one, other, a, b), has(one.legal(game), card)

  spec left = live(after(game, one, card).hands)
  claim rulebook.gain(game, other, side, swapped(a, b, card)) + best_swing(game.scoring, a, b, left)
    <= rulebook.gain(game, one, side, card) + best_swing(game.scoring, a, b, live(one.hands))

  twins_after(game, one, other, a, b, card)
  worth_of_twin(game, one, other, a, b, card)
  best_play.cards_after(game, one, card)
}

proof fn exchange_makes_twins(game: Game, one: Position, other: Position, a: Card, b: Card) {
  require is_valid(game, one), is_valid(game, other), one.trick.table == 0, one.trick == other.trick
  require game.suit_of[a] == game.suit_of[b], has(live(one.hands), a), not has(live(one.hands), b)
  require every card in 0..64 {
    if a < card < b or b < card < a { not has(live(one.hands), card) }
  }

  require one.tricks_left() == other.tricks_left(),
    every seat in 0..4 { is_swapped(a, b, one.hands[seat], other.hands[seat]) }
  claim are_twins(game, one, other, a, b)
  claim has(live(other.hands), b) and not has(live(other.hands), a)

  spec owner: Seat = if has(one.hands[0], a) {
    0
  } else if has(one.hands[1], a) {
    1
  } else if has(one.hands[2], a) {
    2
  } else {
    3
  }

  prove every seat in 0..4 {
    has(other.hands[seat], b) == has(one.hands[seat], a)
      and has(other.hands[seat], a) == has(one.hands[seat], b)
  }

  rulebook.holder_is_unique(other.hands, owner, b)
  prove rulebook.has_a_suit(game, a)
  prove every seat in 0..4 {
    seat == owner or every card in 0..64 {
      if has(one.hands[seat], card) { card < min(a, b) or card > max(a, b) }
    }
  }

  prove keeps_order(one, a, b)
}

proof fn twins_take_much_the_same(
  game: Game,
  one: Position,
  other: Position,
  a: Card,
  b: Card,
  side: Side,
) {
  require are_twins(game, one, other, a, b)
  decreases Int(unplayed(one)) + Int(unplayed(other))

  spec most = best_swing(game.scoring, a, b, live(one.hands))
  claim score(game, other, side) <= score(game, one, side) + most

  twins_are_mutual(game, one, other, a, b)
  prove every card in 0..64 {
    if has(one.legal(game), card) {
      has(other.legal(game), swapped(a, b, card))
        and score_by(game, other, side, swapped(a, b, card))
          <= score_by(game, one, side, card) + most
    }
  } by {
    spec twin = swapped(a, b, card)
    twin_is_legal(game, one, other, a, b, card)
    twins_after(game, one, other, a, b, card)
    gain_of_twin(game, one, other, a, b, card, side)
    best_play.legal_play(game, one, card)
    best_play.legal_play(game, other, twin)
    twins_take_much_the_same(game, after(game, one, card), after(game, other, twin), a, b, side)
  }

  prove every card in 0..64 {
    if has(other.legal(game), card) { has(one.legal(game), swapped(a, b, card)) }
  } by {
    twin_is_legal(game, other, one, a, b, card)
  }

  best_play.is_best_choice(game, one, side)
  best_play.is_best_choice(game, other, side)
}
