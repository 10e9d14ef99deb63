part of rulebook

pub proof fn suit_of_card(game: Game, dealt: Cards, card: Card) {
  require have_suits(game, dealt), has(dealt, card)

  spec suit = game.suit_of[card]
  claim has(suit, card) and (suit == game.trumps or suit & game.trumps == 0)
  claim has(game.trumps, card) == (suit == game.trumps)
  claim every other in 0..64 {
    if has(suit, other) { game.suit_of[other] == suit }
  }
}

pub proof fn fewer_have_suits(game: Game, dealt: Cards, fewer: Cards) {
  require have_suits(game, dealt), fewer & ~dealt == 0
  claim have_suits(game, fewer)
}

pub proof fn count_with_card(hand: Cards, table: Cards, card: Card) {
  require not has(table, card)
  claim (table | only(card)).count_ones() == table.count_ones() + 1
  claim (hand & (table | only(card))).count_ones()
    == (hand & table).count_ones() + Int(has(hand, card))
}

pub proof fn holder_is_unique(hands: Hands, seat: Seat, card: Card) {
  require are_fair(hands), has(hands[seat], card)
  claim has(live(hands), card)
  claim every other in 0..4 { has(hands[other], card) == (other == seat) }
}

pub proof fn turns_after(game: Game, position: Position, card: Card) {
  require is_valid(game, position), has(position.hands[position.trick.turn], card)

  spec next = game.play(position.trick, card)
  claim not has(position.trick.table, card)
    and position.hands[position.trick.turn] & position.trick.table == 0
  claim next.table.count_ones() == position.trick.table.count_ones() + 1
  claim leader_of(next) == leader_of(position.trick)
  claim is_in_turn(position.hands, next)

  spec hands = position.hands
  spec trick = position.trick
  prove (hands[trick.turn] & trick.table).count_ones() == 0
  prove hands[trick.turn] & trick.table == 0
  holder_is_unique(hands, trick.turn, card)
  count_with_card(hands[0], trick.table, card)
  count_with_card(hands[1], trick.table, card)
  count_with_card(hands[2], trick.table, card)
  count_with_card(hands[3], trick.table, card)
  prove next.table & ~live(hands) == 0
}

proof fn best_bits(trumps: Cards, led: Cards, table: Cards, best: Card, card: Card, suit: Cards) {
  require led == trumps or led & trumps == 0, not has(table, card)
  require is_best(trumps, led, table, best), suit == if has(trumps, best) { trumps } else { led }

  spec beats = has((suit & cards.above(best)) | (trumps & ~suit), card)
  claim is_best(trumps, led, table | only(card), card) == beats
  claim beats or is_best(trumps, led, table | only(card), best)
}

// The best card is a trump if any was played, and otherwise it's of the suit led.
pub proof fn suit_of_best(game: Game, position: Position) {
  require is_valid(game, position), position.trick.table != 0

  spec trick = position.trick
  claim trick.table & trick.led != 0 and (trick.led == game.trumps or trick.led & game.trumps == 0)
  claim game.suit_of[trick.best]
    == if has(game.trumps, trick.best) { game.trumps } else { trick.led }
  claim has(trick.table, trick.best) and has(live(position.hands), trick.best)

  spec hands = position.hands
  spec lead = cards.lowest(hands[leader_of(trick)] & trick.table)
  prove has(hands[leader_of(trick)] & trick.table, lead)
  prove has(trick.table, lead) and has(live(hands), lead)
  suit_of_card(game, live(hands), lead)
  prove has(trick.table, trick.best)
  suit_of_card(game, live(hands), trick.best)
}

pub proof fn follows_suit(game: Game, position: Position, card: Card) {
  require is_valid(game, position), position.trick.table != 0, has(live(position.hands), card)
  claim has(position.trick.led, card) == (game.suit_of[card] == position.trick.led)

  spec led = position.hands[leader_of(position.trick)] & position.trick.table
  prove has(led, cards.lowest(led))
  suit_of_card(game, live(position.hands), cards.lowest(led))
  suit_of_card(game, live(position.hands), card)
}

proof fn best_after(game: Game, position: Position, card: Card) {
  require is_valid(game, position), position.trick.table != 0, not has(position.trick.table, card)

  spec trick = position.trick
  claim has(trick.beaters, card) == is_best(game.trumps, trick.led, trick.table | only(card), card)
  claim has(trick.beaters, card)
    or is_best(game.trumps, trick.led, trick.table | only(card), trick.best)

  suit_of_best(game, position)
  best_bits(game.trumps, trick.led, trick.table, trick.best, card, game.suit_of[trick.best])
}

proof fn lead_is_best(trumps: Cards, suit: Cards, hand: Cards, card: Card) {
  require has(suit, card), has(hand, card)
  claim is_best(trumps, suit, only(card), card)
  claim hand & only(card) != 0 and cards.lowest(hand & only(card)) == card by bits
}

proof fn record_after(game: Game, position: Position, card: Card) {
  require is_valid(game, position), has(position.hands[position.trick.turn], card)

  spec next = game.play(position.trick, card)
  claim next.table != 0 and is_recorded(game, position.hands, next)

  spec hands = position.hands
  spec trick = position.trick
  turns_after(game, position, card)
  holder_is_unique(hands, trick.turn, card)
  prove next.table != 0
  if trick.table == 0 {
    suit_of_card(game, live(hands), card)
    lead_is_best(game.trumps, game.suit_of[card], hands[trick.turn], card)
    prove has(trick.beaters, card)
    prove next.table == only(card) and leader_of(next) == trick.turn
  } else {
    best_after(game, position, card)
    prove leader_of(trick) != trick.turn
    prove not has(hands[leader_of(trick)], card)
    prove hands[leader_of(trick)] & next.table == hands[leader_of(trick)] & trick.table
  }
}

// After any card, even the fourth, the best one is the highest of its suit on the table.
pub proof fn best_of_its_suit(game: Game, position: Position, card: Card) {
  require is_valid(game, position), has(position.hands[position.trick.turn], card)

  spec (trick, next) = (position.trick, game.play(position.trick, card))
  spec suit = game.suit_of[next.best]
  claim has(position.hands[next.winner], next.best) and has(next.table & suit, next.best)
  claim is_best(game.trumps, next.led, next.table, next.best)
  claim every other in 0..64 {
    if has(next.table & suit, other) { other <= next.best }
  }

  claim suit
    == game.suit_of[if trick.table == 0 or has(game.trumps, card) { card } else { trick.best }]

  record_after(game, position, card)
  suit_of_card(game, live(position.hands), card)
  if trick.table != 0 {
    suit_of_best(game, position)
    suit_of_card(game, live(position.hands), trick.best)
  }
}

proof fn fewer_cards_beat(game: Game, position: Position, card: Card) {
  require is_valid(game, position), position.trick.table != 0, has(live(position.hands), card)
  claim game.play(position.trick, card).beaters & ~position.trick.beaters == 0

  suit_of_best(game, position)
  suit_of_card(game, live(position.hands), card)
  suit_of_card(game, live(position.hands), position.trick.best)
  prove every each in 0..64 {
    if has(game.play(position.trick, card).beaters, each) { has(position.trick.beaters, each) }
  }
}

proof fn no_new_threats(game: Game, hands: Hands, trick: Trick, next: Trick, seat: Seat) {
  require game.threats(hands, trick, seat) == 0, game.sides[next.winner] == game.sides[trick.winner]
  require next.led == trick.led, next.beaters & ~trick.beaters == 0, trick.table & ~next.table == 0
  claim game.threats(hands, next, seat) == 0

  still_apart(game.allowed_by_suit(trick.led, hands[seat]), trick.beaters, next.beaters)
}

proof fn still_apart(held: Cards, more: Cards, fewer: Cards) {
  require fewer & ~more == 0
  claim if held & more == 0 { held & fewer == 0 }
}

pub proof fn stays_decided(game: Game, position: Position, card: Card) {
  spec hands = position.hands
  spec trick = position.trick

  require is_valid(game, position), has(position.legal(game), card), has(hands[trick.turn], card)
  require trick.table != 0, game.is_decided(hands, trick)

  spec next = game.play(trick, card)
  claim game.sides[next.winner] == game.sides[trick.winner]
  claim game.is_decided(hands, next)

  turns_after(game, position, card)
  fewer_cards_beat(game, position, card)
  prove game.threats(hands, trick, trick.turn) == 0
  prove has(game.allowed_by_suit(trick.led, hands[trick.turn]), card)
  prove game.sides[next.winner] == game.sides[trick.winner]
  prove every seat in 0..4 { game.threats(hands, next, seat) == 0 } by {
    no_new_threats(game, hands, trick, next, seat)
  }
}

pub proof fn count_in_parts(hand: Cards, table: Cards) {
  claim (hand & ~table).count_ones() + (hand & table).count_ones() == hand.count_ones()
}

proof fn trick_is_cleared(game: Game, hands: Hands, trick: Trick) {
  require have_suits(game, live(hands)),
    are_fair(hands),
    is_in_turn(hands, trick),
    trick.is_complete()

  spec kept = ~trick.table
  spec rest = Position {
    hands: [hands[0] & kept, hands[1] & kept, hands[2] & kept, hands[3] & kept],
    trick: Trick.new(trick.winner),
  }

  claim is_valid(game, rest) and rest.tricks_left() == hands[0].count_ones() - 1

  count_in_parts(hands[0], trick.table)
  count_in_parts(hands[1], trick.table)
  count_in_parts(hands[2], trick.table)
  count_in_parts(hands[3], trick.table)
  prove every seat in 0..4 { (hands[seat] & trick.table).count_ones() == 1 }
  fewer_have_suits(game, live(hands), live(rest.hands))
  prove are_fair(rest.hands)
}

pub proof fn one_more_play(game: Game, start: Position, plays: [Card], card: Card) {
  claim every i in 0..plays.size + 1 {
    replayed(game, start, plays + [card], i) == replayed(game, start, plays, i)
  }
}

proof fn one_suit_is_led(game: Game, position: Position, card: Card) {
  require is_valid(game, position), game.has_one_suit(), has(live(position.hands), card)

  spec suit = game.suit_of[0]
  claim game.suit_of[card] == suit and (suit == game.trumps or suit & game.trumps == 0)
  claim live(position.hands) & ~suit == 0 and position.hands[position.trick.turn] & ~suit == 0
  claim position.trick.table == 0 or position.trick.led == suit

  prove every each in 0..64 {
    if has(live(position.hands), each) { game.suit_of[each] == suit and has(suit, each) }
  } by {
    suit_of_card(game, live(position.hands), each)
  }

  suit_of_card(game, live(position.hands), card)
  if position.trick.table != 0 {
    spec lead = position.hands[leader_of(position.trick)] & position.trick.table
    prove has(lead, cards.lowest(lead))
    prove has(live(position.hands), cards.lowest(lead))
  }
}

pub proof fn legal_in_one_suit(game: Game, trick: Trick, hand: Cards, suit: Cards, card: Card) {
  require hand & ~suit == 0, has(hand, card), trick.table == 0 or trick.led == suit
  require suit == game.trumps or suit & game.trumps == 0

  spec must_beat =
    game.rules.beat == :always or (game.rules.beat == :in_trumps and suit == game.trumps)
  spec is_bound = must_beat and trick.table != 0 and hand & trick.beaters != 0
  claim has(game.legal(trick, hand), card) == (has(trick.beaters, card) or not is_bound)

  if trick.table != 0 { prove game.allowed_by_suit(trick.led, hand) == hand }
}
