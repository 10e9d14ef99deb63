part of symmetry

spec fn swapped(a: Card, b: Card, card: Card) -> Card {
  if card == a { b } else if card == b { a } else { card }
}

pub spec fn is_swapped(a: Card, b: Card, one: Cards, other: Cards) -> Bool {
  every card in 0..64 { has(one, card) == has(other, swapped(a, b, card)) }
}

// The swap changes no comparison between two rivals' cards.
spec fn keeps_order(game: Game, team: Team, position: Position, a: Card, b: Card) -> Bool {
  any owner in 0..4 {
    every seat in 0..4 {
      not are_rivals(game, team, owner, seat) or every card in 0..64 {
        if has(position.hands[seat], card) { card < min(a, b) or card > max(a, b) }
      }
    }
  }
}

// The positions are the same, but for the names of two cards of one suit. In the team game, that
// may change which of the team's cards is the best on the table.
spec fn are_twins(
  game: Game,
  team: Team,
  one: Position,
  other: Position,
  a: Card,
  b: Card,
) -> Bool {
  opaque
  is_valid(game, one)
    and is_valid(game, other)
    and rulebook.has_a_suit(game, a)
    and has(game.suit_of[a], b)
    and keeps_order(game, team, one, a, b)
    and (every seat in 0..4 { is_swapped(a, b, one.hands[seat], other.hands[seat]) })
    and is_swapped(a, b, one.trick.table, other.trick.table)
    and one.trick.table.count_ones() == other.trick.table.count_ones()
    and one.tricks_left() == other.tricks_left()
    and (one.trick.turn, one.trick.led) == (other.trick.turn, other.trick.led)
    and team_play.is_allowed(game, team)
    and (one.trick.table == 0 or game.suit_of[one.trick.best] == game.suit_of[other.trick.best])
    and (one.trick.table == 0
      or team is not none
      or swapped(a, b, one.trick.best) == other.trick.best)
}

proof fn is_its_own_twin(game: Game, team: Team, position: Position, a: Card, b: Card) {
  require is_valid(game, position), has(position.legal(game), a), has(position.legal(game), b)
  require team_play.is_allowed(game, team), are_neighbors(game, team, position, a, b)
  claim are_twins(game, team, position, position, a, b)

  best_play.legal_play(game, position, a)
  best_play.legal_play(game, position, b)
  rulebook.holder_is_unique(position.hands, position.trick.turn, a)
  rulebook.holder_is_unique(position.hands, position.trick.turn, b)
  rulebook.suit_of_card(game, live(position.hands), b)
  team_play.rivals_hold_them(game, team, position.hands, position.trick.turn)
  prove every seat in 0..4 {
    not are_rivals(game, team, position.trick.turn, seat) or every card in 0..64 {
      if has(position.hands[seat], card) { card < min(a, b) or card > max(a, b) }
    }
  }

  prove keeps_order(game, team, position, a, b)
}

proof fn twins_are_mutual(
  game: Game,
  team: Team,
  one: Position,
  other: Position,
  a: Card,
  b: Card,
) {
  require are_twins(game, team, one, other, a, b)
  claim are_twins(game, team, other, one, a, b) and is_valid(game, one) and is_valid(game, other)
  claim one.trick.turn == other.trick.turn

  prove every seat in 0..4 { is_swapped(a, b, other.hands[seat], one.hands[seat]) }
  prove is_swapped(a, b, other.trick.table, one.trick.table)
  prove keeps_order(game, team, other, a, b)
}

// A card and its twin look the same to the rules.
spec fn is_alike(
  game: Game,
  team: Team,
  one: Trick,
  other: Trick,
  twins: Cards,
  card: Card,
  twin: Card,
) -> Bool {
  has(twins, twin)
    and has(game.trumps, card) == has(game.trumps, twin)
    and has(one.led, card) == has(other.led, twin)
    and (team is not none or has(one.beaters, card) == has(other.beaters, twin))
}

proof fn same_to_the_rules(
  game: Game,
  team: Team,
  one: Position,
  other: Position,
  a: Card,
  b: Card,
  card: Card,
) {
  require are_twins(game, team, one, other, a, b), has(one.hands[one.trick.turn], card)

  spec twin = swapped(a, b, card)
  claim game.suit_of[card] == game.suit_of[twin]
  claim is_alike(game, team, one.trick, other.trick, other.hands[other.trick.turn], card, twin)

  unfold are_twins(game, team, one, other, a, b)
  rulebook.holder_is_unique(one.hands, one.trick.turn, card)
  prove has(other.hands[other.trick.turn], twin)
  rulebook.holder_is_unique(other.hands, other.trick.turn, twin)
  prove game.suit_of[a] == game.suit_of[b]
  rulebook.suit_of_card(game, live(one.hands), card)
  rulebook.suit_of_card(game, live(other.hands), twin)
  if one.trick.table != 0 {
    spec best = one.trick.best
    prove other.trick.table != 0
    rulebook.suit_of_best(game, one)
    rulebook.suit_of_best(game, other)
    rulebook.follows_suit(game, one, card)
    rulebook.follows_suit(game, other, twin)
    rulebook.suit_of_card(game, live(one.hands), best)
    prove game.suit_of[best] == game.suit_of[other.trick.best]
    prove has(game.suit_of[best], card) == has(game.suit_of[best], twin)
    prove (one.hands[one.trick.turn] & one.trick.table).count_ones() == 0
    prove one.hands[one.trick.turn] & one.trick.table == 0
    prove one.trick.winner != one.trick.turn
    prove if team is none { (card > best) == (twin > other.trick.best) }
  } else {
    prove other.trick.table == 0
  }
}

spec fn are_alike(
  game: Game,
  team: Team,
  one: Trick,
  other: Trick,
  hand: Cards,
  twins: Cards,
  a: Card,
  b: Card,
) -> Bool {
  every card in 0..64 {
    if has(hand, card) {
      is_alike(game, team, one, other, twins, card, swapped(a, b, card))
    }
  }
}

proof fn alike_cards_are_legal(
  game: Game,
  team: Team,
  one: Trick,
  other: Trick,
  hand: Cards,
  twins: Cards,
  a: Card,
  b: Card,
  card: Card,
) {
  require are_alike(game, team, one, other, hand, twins, a, b),
    are_alike(game, team, other, one, twins, hand, a, b)
  require (one.table == 0) == (other.table == 0), rulebook.may_play(game, one, hand, card)
  require team_play.is_allowed(game, team)
  claim rulebook.may_play(game, other, twins, swapped(a, b, card))

  prove (hand & one.led == 0) == (twins & other.led == 0)
  prove (hand & game.trumps == 0) == (twins & game.trumps == 0)
  prove every each in 0..64 {
    rulebook.suits_allow(game, other.led, twins, each)
      == rulebook.suits_allow(game, one.led, hand, swapped(a, b, each))
  }

  prove if team is none and rulebook.can_beat_with(game, other, twins, game.trumps) {
    rulebook.can_beat_with(game, one, hand, game.trumps)
  }
}

proof fn twin_is_legal(
  game: Game,
  team: Team,
  one: Position,
  other: Position,
  a: Card,
  b: Card,
  card: Card,
) {
  require are_twins(game, team, one, other, a, b), has(one.legal(game), card)
  claim has(other.legal(game), swapped(a, b, card))

  spec (hand, twins) = (one.hands[one.trick.turn], other.hands[other.trick.turn])
  twins_are_mutual(game, team, one, other, a, b)
  prove every each in 0..64 {
    if has(hand, each) {
      is_alike(game, team, one.trick, other.trick, twins, each, swapped(a, b, each))
    }
  } by {
    same_to_the_rules(game, team, one, other, a, b, each)
  }

  prove every each in 0..64 {
    if has(twins, each) {
      is_alike(game, team, other.trick, one.trick, hand, each, swapped(a, b, each))
    }
  } by {
    same_to_the_rules(game, team, other, one, a, b, each)
  }

  prove (one.trick.table == 0) == (other.trick.table == 0) by {
    unfold are_twins(game, team, one, other, a, b)
  }

  alike_cards_are_legal(game, team, one.trick, other.trick, hand, twins, a, b, card)
}

// The tricks are still twins once a card and its twin are on the table.
proof fn twins_on_the_table(
  game: Game,
  team: Team,
  one: Position,
  other: Position,
  a: Card,
  b: Card,
  card: Card,
) {
  require are_twins(game, team, one, other, a, b), has(one.legal(game), card)

  spec twin = swapped(a, b, card)
  spec (trick, twin_trick) = (game.play(one.trick, card), game.play(other.trick, twin))
  claim is_swapped(a, b, trick.table, twin_trick.table)
  claim trick.table.count_ones() == twin_trick.table.count_ones()
  claim (trick.turn, trick.led) == (twin_trick.turn, twin_trick.led)
  claim game.suit_of[trick.best] == game.suit_of[twin_trick.best]
  claim team is not none or swapped(a, b, trick.best) == twin_trick.best

  unfold are_twins(game, team, one, other, a, b)
  best_play.legal_play(game, one, card)
  same_to_the_rules(game, team, one, other, a, b, card)
  rulebook.turns_after(game, one, card)
  rulebook.turns_after(game, other, twin)
  rulebook.best_of_its_suit(game, one, card)
  rulebook.best_of_its_suit(game, other, twin)
  prove (one.trick.table == 0) == (other.trick.table == 0)
}

spec fn are_outside(a: Card, b: Card, some_cards: Cards) -> Bool {
  every card in 0..64 {
    if has(some_cards, card) { card < min(a, b) or card > max(a, b) }
  }
}

proof fn still_outranks(
  a: Card,
  b: Card,
  high: Cards,
  low: Cards,
  high_twins: Cards,
  low_twins: Cards,
) {
  require is_swapped(a, b, high, high_twins), is_swapped(a, b, low, low_twins)
  require high & low == 0, high > low, are_outside(a, b, high) or are_outside(a, b, low)
  claim high_twins > low_twins

  team_play.highest_outranks(high, low)
  spec top = cards.highest(high)
  prove every card in 0..64 {
    if has(low_twins, card) { card < swapped(a, b, top) }
  } by {
    prove has(low, swapped(a, b, card))
  }

  team_play.outranks(high_twins, low_twins, swapped(a, b, top))
}

proof fn twin_may_lead(
  game: Game,
  team: Team,
  one: Position,
  other: Position,
  a: Card,
  b: Card,
  seat: Seat,
) {
  require rulebook.are_apart(one.hands),
    rulebook.are_apart(other.hands),
    keeps_order(game, team, one, a, b)
  require every each in 0..4 { is_swapped(a, b, one.hands[each], other.hands[each]) }

  spec suit = game.suit_of[one.trick.best]

  require is_swapped(a, b, one.trick.table, other.trick.table),
    suit == game.suit_of[other.trick.best]
  require has(suit, a) == has(suit, b), may_lead(game, team, one.hands, one.trick, seat)

  claim may_lead(game, team, other.hands, other.trick, seat)

  spec (played, twins) = (one.trick.table & suit, other.trick.table & suit)
  spec (own, others) = (one.hands[seat] & played, rivals(game, team, one.hands, seat) & played)
  team_play.rivals_hold_them(game, team, one.hands, seat)
  team_play.rivals_hold_them(game, team, other.hands, seat)
  still_outranks(
    a,
    b,
    own,
    others,
    other.hands[seat] & twins,
    rivals(game, team, other.hands, seat) & twins,
  )
}

proof fn hands_after(game: Game, position: Position, card: Card) {
  spec trick = game.play(position.trick, card)
  claim every seat in 0..4 {
    every each in 0..64 {
      has(after(game, position, card).hands[seat], each)
        == (has(position.hands[seat], each)
          and not (trick.is_complete() and has(trick.table, each)))
    }
  }
}

proof fn twins_after(
  game: Game,
  team: Team,
  one: Position,
  other: Position,
  a: Card,
  b: Card,
  card: Card,
  seat: Seat,
) {
  require are_twins(game, team, one, other, a, b), has(one.legal(game), card)

  spec twin = swapped(a, b, card)
  spec (next, its_twin) = (going_on(game, one, card, seat), going_on(game, other, twin, seat))
  claim are_twins(game, team, next, its_twin, a, b)

  twin_is_legal(game, team, one, other, a, b, card)
  twins_on_the_table(game, team, one, other, a, b, card)
  unfold are_twins(game, team, one, other, a, b)
  best_play.legal_play(game, one, card)
  best_play.legal_play(game, other, twin)
  team_play.goes_on_validly(game, one, card, seat)
  team_play.goes_on_validly(game, other, twin, seat)
  hands_after(game, one, card)
  hands_after(game, other, twin)
  prove game.play(one.trick, card).is_complete() == game.play(other.trick, twin).is_complete()
  prove every each in 0..4 { is_swapped(a, b, next.hands[each], its_twin.hands[each]) }
  prove is_swapped(a, b, next.trick.table, its_twin.trick.table)
  prove every holder in 0..4 {
    every each in 0..64 {
      if has(next.hands[holder], each) { has(one.hands[holder], each) }
    }
  }

  prove keeps_order(game, team, next, a, b)
}

proof fn twin_may_go_on(
  game: Game,
  team: Team,
  one: Position,
  other: Position,
  a: Card,
  b: Card,
  card: Card,
  seat: Seat,
) {
  require are_twins(game, team, one, other, a, b), has(one.legal(game), card)
  require may_go_on(game, team, one, card, seat)

  spec twin = swapped(a, b, card)
  claim may_go_on(game, team, other, twin, seat)

  spec (trick, twin_trick) = (game.play(one.trick, card), game.play(other.trick, twin))
  unfold may_go_on(game, team, one, card, seat)
  unfold may_go_on(game, team, other, twin, seat)
  unfold are_twins(game, team, one, other, a, b)
  twins_on_the_table(game, team, one, other, a, b, card)
  if trick.is_complete() {
    best_play.legal_play(game, one, card)
    rulebook.best_of_its_suit(game, one, card)
    rulebook.holder_is_unique(one.hands, trick.winner, trick.best)
    rulebook.suit_of_card(game, live(one.hands), trick.best)
    twin_may_lead(
      game,
      team,
      Position { ..one, trick },
      Position { ..other, trick: twin_trick },
      a,
      b,
      seat,
    )
  }
}

proof fn twins_take_the_trick(
  game: Game,
  team: Team,
  one: Position,
  other: Position,
  a: Card,
  b: Card,
  card: Card,
) {
  require are_twins(game, team, one, other, a, b), has(one.legal(game), card)

  spec twin = swapped(a, b, card)
  spec turn = after(game, one, card).trick.turn
  claim (taker(game, one, card) is none) == (taker(game, other, twin) is none)
  claim game.sides[turn] == game.sides[after(game, other, twin).trick.turn]

  twin_is_legal(game, team, one, other, a, b, card)
  twins_on_the_table(game, team, one, other, a, b, card)
  team_play.who_goes_on(game, team, one, card, turn)
  twin_may_go_on(game, team, one, other, a, b, card, turn)
  team_play.who_goes_on(game, team, other, twin, turn)
}

// What some cards gain in points when two names are swapped.
spec fn swing(scoring: Scoring, a: Card, b: Card, some_cards: Cards) -> Int {
  extra = scoring.cards[b] - scoring.cards[a]
  (if has(some_cards, a) { extra } else { 0 }) - (if has(some_cards, b) { extra } else { 0 })
}

// The most that any part of them gains.
spec fn best_swing(scoring: Scoring, a: Card, b: Card, some_cards: Cards) -> Int {
  extra = scoring.cards[b] - scoring.cards[a]
  (if has(some_cards, a) { max(extra, 0) } else { 0 })
    + (if has(some_cards, b) { max(-extra, 0) } else { 0 })
}

proof fn swapped_below(scoring: Scoring, a: Card, b: Card, one: Cards, other: Cards, end: Int) {
  require is_swapped(a, b, one, other), 0 <= end <= 64

  spec at_a = (if has(one, b) { scoring.cards[a] } else { 0 })
    - (if has(one, a) { scoring.cards[a] } else { 0 })
  spec at_b = (if has(one, a) { scoring.cards[b] } else { 0 })
    - (if has(one, b) { scoring.cards[b] } else { 0 })
  claim scoring.sum_below(other, end) - scoring.sum_below(one, end)
    == (if a < end { at_a } else { 0 }) + (if b < end { at_b } else { 0 })

  if end > 0 { swapped_below(scoring, a, b, one, other, end - 1) }
}

proof fn worth_of_twin(
  game: Game,
  team: Team,
  one: Position,
  other: Position,
  a: Card,
  b: Card,
  card: Card,
) {
  require are_twins(game, team, one, other, a, b)

  spec table = one.trick.table | only(card)
  claim trick_worth(game, other, swapped(a, b, card))
    == trick_worth(game, one, card) + swing(game.scoring, a, b, table)

  spec twin_table = other.trick.table | only(swapped(a, b, card))
  swapped_below(game.scoring, a, b, table, twin_table, 64)
}

proof fn gain_of_twin(
  game: Game,
  team: Team,
  one: Position,
  other: Position,
  a: Card,
  b: Card,
  card: Card,
) {
  require are_twins(game, team, one, other, a, b), has(one.legal(game), card)

  spec left = live(after(game, one, card).hands)
  claim rulebook.gain(game, other, :first, swapped(a, b, card))
      + best_swing(game.scoring, a, b, left)
    <= rulebook.gain(game, one, :first, card) + best_swing(game.scoring, a, b, live(one.hands))

  twins_take_the_trick(game, team, one, other, a, b, card)
  worth_of_twin(game, team, one, other, a, b, card)
  best_play.cards_after(game, one, card)
}

proof fn exchange_makes_twins(
  game: Game,
  team: Team,
  one: Position,
  other: Position,
  a: Card,
  b: Card,
  holder: Seat,
) {
  require is_valid(game, one), is_valid(game, other), one.trick.table == 0, one.trick == other.trick
  require game.suit_of[a] == game.suit_of[b], has(one.hands[holder], a), not has(live(one.hands), b)
  require team_play.is_allowed(game, team)
  require every card in 0..64 {
    if a < card < b or b < card < a { not has(rivals(game, team, one.hands, holder), card) }
  }

  require one.tricks_left() == other.tricks_left(),
    every seat in 0..4 { is_swapped(a, b, one.hands[seat], other.hands[seat]) }
  claim are_twins(game, team, one, other, a, b)
  claim has(live(other.hands), b) and not has(live(other.hands), a)

  team_play.rivals_hold_them(game, team, one.hands, holder)
  rulebook.holder_is_unique(one.hands, holder, a)
  prove every seat in 0..4 {
    has(other.hands[seat], b) == has(one.hands[seat], a)
      and has(other.hands[seat], a) == has(one.hands[seat], b)
  }

  rulebook.holder_is_unique(other.hands, holder, b)
  prove every seat in 0..4 {
    not are_rivals(game, team, holder, seat) or every card in 0..64 {
      if has(one.hands[seat], card) { card < min(a, b) or card > max(a, b) }
    }
  }

  prove keeps_order(game, team, one, a, b)
}

proof fn twins_go_on_much_the_same(
  game: Game,
  team: Team,
  one: Position,
  other: Position,
  a: Card,
  b: Card,
  card: Card,
) {
  require are_twins(game, team, one, other, a, b), has(one.legal(game), card)
  decreases (unplayed(one), 0)

  spec twin = swapped(a, b, card)
  spec most = best_swing(game.scoring, a, b, live(after(game, one, card).hands))
  claim score_by(game, team, other, twin) - rulebook.gain(game, other, :first, twin)
    <= score_by(game, team, one, card) - rulebook.gain(game, one, :first, card) + most

  twins_are_mutual(game, team, one, other, a, b)
  twin_is_legal(game, team, one, other, a, b, card)
  twins_take_the_trick(game, team, one, other, a, b, card)
  prove every seat in 0..4 {
    may_go_on(game, team, one, card, seat) == may_go_on(game, team, other, twin, seat)
  } by {
    if may_go_on(game, team, one, card, seat) {
      twin_may_go_on(game, team, one, other, a, b, card, seat)
    }

    if may_go_on(game, team, other, twin, seat) {
      twin_may_go_on(game, team, other, one, a, b, twin, seat)
    }
  }

  prove every seat in 0..4 {
    score(game, team, going_on(game, other, twin, seat))
      <= score(game, team, going_on(game, one, card, seat)) + most
  } by {
    twins_after(game, team, one, other, a, b, card, seat)
    team_play.goes_on_validly(game, one, card, seat)
    twins_take_much_the_same(
      game,
      team,
      going_on(game, one, card, seat),
      going_on(game, other, twin, seat),
      a,
      b,
    )
  }

  team_play.is_best_lead(game, team, one, card)
  team_play.is_best_lead(game, team, other, twin)
}

proof fn twins_take_much_the_same(
  game: Game,
  team: Team,
  one: Position,
  other: Position,
  a: Card,
  b: Card,
) {
  require are_twins(game, team, one, other, a, b)
  decreases (unplayed(one), 1)

  spec most = best_swing(game.scoring, a, b, live(one.hands))
  claim score(game, team, other) <= score(game, team, one) + most

  twins_are_mutual(game, team, one, other, a, b)
  prove every card in 0..64 {
    if has(one.legal(game), card) {
      has(other.legal(game), swapped(a, b, card))
        and score_by(game, team, other, swapped(a, b, card))
          <= score_by(game, team, one, card) + most
    }
  } by {
    twin_is_legal(game, team, one, other, a, b, card)
    gain_of_twin(game, team, one, other, a, b, card)
    twins_go_on_much_the_same(game, team, one, other, a, b, card)
  }

  prove every card in 0..64 {
    if has(other.legal(game), card) { has(one.legal(game), swapped(a, b, card)) }
  } by {
    twin_is_legal(game, team, other, one, a, b, card)
  }

  team_play.is_best_choice(game, team, one)
  team_play.is_best_choice(game, team, other)
}

// Whether a change in the first side's score is one that the swap could make, when the cards on the
// table go to the side that's winning them.
spec fn is_within_swing(
  game: Game,
  hands: Hands,
  trick: Trick,
  a: Card,
  b: Card,
  change: Int,
) -> Bool {
  taken = if game.sides[trick.winner] == :first {
    swing(game.scoring, a, b, trick.table)
  } else {
    0
  }

  rest = live(hands) & ~trick.table
  most = best_swing(game.scoring, a, b, rest)
  swing(game.scoring, a, b, rest) - most <= change - taken <= most
}

proof fn twins_have_the_same_cards(
  game: Game,
  team: Team,
  one: Position,
  other: Position,
  a: Card,
  b: Card,
) {
  require are_twins(game, team, one, other, a, b)
  claim has(live(one.hands), a) == has(live(other.hands), b)
  claim has(live(one.hands), b) == has(live(other.hands), a)

  prove every seat in 0..4 {
    has(other.hands[seat], b) == has(one.hands[seat], a)
      and has(other.hands[seat], a) == has(one.hands[seat], b)
  }
}

proof fn twins_in_a_decided_trick(
  game: Game,
  team: Team,
  one: Position,
  other: Position,
  a: Card,
  b: Card,
  card: Card,
) {
  spec trick = game.play(one.trick, card)
  spec twin = swapped(a, b, card)

  require are_twins(game, team, one, other, a, b), has(one.legal(game), card)
  require game.is_decided(one.hands, trick)
  decreases (unplayed(one), 0)

  spec change = score_by(game, team, other, twin) - score_by(game, team, one, card)
  claim is_within_swing(game, one.hands, trick, a, b, change)

  spec (next, its_twin) = (going_on(game, one, card, 0), going_on(game, other, twin, 0))
  twins_are_mutual(game, team, one, other, a, b)
  twin_is_legal(game, team, one, other, a, b, card)
  twins_take_the_trick(game, team, one, other, a, b, card)
  twins_after(game, team, one, other, a, b, card, 0)
  best_play.legal_play(game, one, card)
  if trick.is_complete() {
    best_play.cards_after(game, one, card)
    twins_have_the_same_cards(game, team, next, its_twin, a, b)
    worth_of_twin(game, team, one, other, a, b, card)
    twins_go_on_much_the_same(game, team, one, other, a, b, card)
    twins_go_on_much_the_same(game, team, other, one, a, b, twin)
  } else {
    best_play.has_a_card(game, one)
    team_play.goes_on_as_usual(game, team, one, card)
    team_play.goes_on_as_usual(game, team, other, twin)
    twins_finish_a_decided_trick(game, team, next, its_twin, a, b)
  }
}

proof fn twins_finish_a_decided_trick(
  game: Game,
  team: Team,
  one: Position,
  other: Position,
  a: Card,
  b: Card,
) {
  require are_twins(game, team, one, other, a, b), one.tricks_left() > 0
  require one.trick.table != 0, game.is_decided(one.hands, one.trick)
  decreases (unplayed(one), 1)
  claim is_within_swing(
    game,
    one.hands,
    one.trick,
    a,
    b,
    score(game, team, other) - score(game, team, one),
  )

  twins_are_mutual(game, team, one, other, a, b)
  prove every card in 0..64 {
    if has(one.legal(game), card) {
      change = score_by(game, team, other, swapped(a, b, card)) - score_by(game, team, one, card)
      has(other.legal(game), swapped(a, b, card))
        and is_within_swing(game, one.hands, one.trick, a, b, change)
    }
  } by {
    best_play.legal_play(game, one, card)
    twin_is_legal(game, team, one, other, a, b, card)
    rulebook.stays_decided(game, one, card)
    twins_in_a_decided_trick(game, team, one, other, a, b, card)
  }

  prove every card in 0..64 {
    if has(other.legal(game), card) { has(one.legal(game), swapped(a, b, card)) }
  } by {
    twin_is_legal(game, team, other, one, a, b, card)
  }

  best_play.has_a_card(game, one)
  team_play.is_best_choice(game, team, one)
  team_play.is_best_choice(game, team, other)
}
