part of sure_tricks

// `high` has some of a side's trumps, and `threats` has every opponent's trump that beats one.
spec fn are_high_trumps(game: Game, hands: Hands, side: Side, high: Cards, threats: Cards) -> Bool {
  theirs = against(game, hands, side)
  game.counts_tricks() and every card in 0..64 {
    if has(high, card) {
      has(game.trumps, card)
        and has(live(hands), card)
        and not has(theirs, card)
        and every other in 0..64 {
          if has(theirs, other) and has(game.trumps, other) and other > card { has(threats, other) }
        }
    }
  }
}

spec fn against(game: Game, hands: Hands, side: Side) -> Cards {
  opaque
  opposed(game, hands, side, 0)
    | opposed(game, hands, side, 1)
    | opposed(game, hands, side, 2)
    | opposed(game, hands, side, 3)
}

spec fn opposed(game: Game, hands: Hands, side: Side, seat: Seat) -> Cards {
  if game.sides[seat] == side { 0 } else { hands[seat] }
}

proof fn side_of_holder(game: Game, hands: Hands, side: Side, seat: Seat) {
  require rulebook.are_fair(hands)
  claim every card in 0..64 {
    if has(hands[seat], card) {
      has(live(hands), card) and has(against(game, hands, side), card) == (game.sides[seat] != side)
    }
  }
}

proof fn against_is_the_rest(game: Game, hands: Hands, side: Side, card: Card) {
  require rulebook.are_fair(hands)
  claim has(game.held_by(side, hands), card)
    == (has(live(hands), card) and not has(against(game, hands, side), card))
  claim if has(against(game, hands, side), card) { has(live(hands), card) }
}

spec fn margin(high: Cards, threats: Cards) -> Int { high.count_ones() - threats.count_ones() }

// Returns the cards that stay in the game when this one is played.
spec fn kept(game: Game, position: Position, card: Card) -> Cards {
  if taker(game, position, card) is none {
    u64.max_value()
  } else {
    ~(position.trick.table | only(card))
  }
}

proof fn hands_after(game: Game, position: Position, card: Card, side: Side) {
  spec (hands, next) = (position.hands, after(game, position, card).hands)
  spec rest = kept(game, position, card)
  claim every seat in 0..4 { next[seat] == hands[seat] & rest }
  claim every each in 0..64 {
    has(live(next), each) == (has(live(hands), each) and has(rest, each))
  }

  claim every each in 0..64 {
    has(against(game, next, side), each)
      == (has(against(game, hands, side), each) and has(rest, each))
  }

  prove next[0] == hands[0] & rest
    and next[1] == hands[1] & rest
    and next[2] == hands[2] & rest
    and next[3] == hands[3] & rest
}

// A trick with one of the high trumps is either won, or costs the opponents a threat.
proof fn margin_is_kept(
  game: Game,
  position: Position,
  card: Card,
  side: Side,
  high: Cards,
  threats: Cards,
) {
  spec table = position.trick.table | only(card)
  spec rest = kept(game, position, card)
  spec next = after(game, position, card)

  require is_valid(game, position), has(position.legal(game), card)
  require are_high_trumps(game, position.hands, side, high, threats),
    (high & table).count_ones() <= 1

  claim are_high_trumps(game, next.hands, side, high & rest, threats & rest)
  claim if score(game, next, side) >= margin(high & rest, threats & rest) {
    score_by(game, position, side, card) >= margin(high, threats)
  }

  best_play.legal_play(game, position, card)
  rulebook.best_card_takes_the_trick(game, position, card)
  best_play.each_trick_is_one(game, position, card)
  hands_after(game, position, card, side)
  if taker(game, position, card) is some(seat) {
    prove threats & table == 0 or (threats & table).count_ones() > 0
    rulebook.count_in_parts(high, table)
    if high & table != 0 and threats & table == 0 {
      prove has(high & table, lowest(high & table))
      side_of_holder(game, position.hands, side, seat)
      prove game.sides[seat] == side
    }
  }
}

proof fn is_over(game: Game, position: Position, side: Side, high: Cards, threats: Cards) {
  require is_valid(game, position), are_high_trumps(game, position.hands, side, high, threats)
  claim high == 0 or position.legal(game) != 0
  claim score(game, position, side) >= 0

  best_play.sides_share_the_tricks(game, position)
  best_play.has_a_card(game, position)
  if high != 0 {
    prove has(high, lowest(high))
    spec seat = holder_of(position.hands, high)
    holder_has_one(position.hands, high)
    prove position.hands[seat] != 0
    prove position.hands[seat].count_ones() == position.tricks_left()
  }
}

proof fn one_card_each(game: Game, position: Position, card: Card, seat: Seat) {
  require is_valid(game, position), has(position.legal(game), card)

  spec played = (position.hands[seat] & (position.trick.table | only(card))).count_ones()
  claim played <= 1 and (played == 1 or taker(game, position, card) is none)

  rulebook.turns_after(game, position, card)
}

// One hand's trumps fall on different tricks, however anyone plays.
proof fn one_hand_outlasts(
  game: Game,
  position: Position,
  side: Side,
  seat: Seat,
  high: Cards,
  threats: Cards,
) {
  require is_valid(game, position), are_high_trumps(game, position.hands, side, high, threats)
  require high & ~position.hands[seat] == 0
  decreases best_play.unplayed(position)
  claim score(game, position, side) >= margin(high, threats)

  is_over(game, position, side, high, threats)
  best_play.is_best_choice(game, position, side)
  prove every card in 0..64 {
    if has(position.legal(game), card) {
      score_by(game, position, side, card) >= margin(high, threats)
    }
  } by {
    spec rest = kept(game, position, card)
    best_play.legal_play(game, position, card)
    one_card_each(game, position, card, seat)
    margin_is_kept(game, position, card, side, high, threats)
    hands_after(game, position, card, side)
    one_hand_outlasts(game, after(game, position, card), side, seat, high & rest, threats & rest)
  }
}

// `own` has no more of a side's trumps than there are tricks left, and the side is free to hold
// them back. Either they're all of its trumps and it needn't trump, or it may play any trump
// instead.
spec fn are_few(game: Game, position: Position, side: Side, own: Cards) -> Bool {
  is_free = are_free_trumps(game, position.hands)
  own.count_ones() <= position.tricks_left()
    and (is_free or game.rules.is_trumping_optional())
    and every card in 0..64 {
      is_its_trump = has(game.trumps, card)
        and has(live(position.hands), card)
        and not has(against(game, position.hands, side), card)
      if has(own, card) { is_its_trump } else { is_free or not is_its_trump }
    }
}

// The side's plan is for one seat to trump this trick, and for no other to.
spec fn keeps_to_plan(hands: Hands, table: Cards, own: Cards, trumper: Seat) -> Bool {
  hands[trumper] & own != 0 and own & table == hands[trumper] & table
}

spec fn holder_of(hands: Hands, own: Cards) -> Seat {
  if hands[0] & own != 0 {
    0
  } else if hands[1] & own != 0 {
    1
  } else if hands[2] & own != 0 {
    2
  } else {
    3
  }
}

proof fn holder_has_one(hands: Hands, own: Cards) {
  require own != 0,
    every card in 0..64 {
      if has(own, card) { has(live(hands), card) }
    }

  claim hands[holder_of(hands, own)] & own != 0
}

proof fn a_trump_is_legal(game: Game, trick: Trick, hand: Cards) {
  require game.rules.is_trumping_optional()
  claim every card in 0..64 {
    if has(hand, card) and not has(game.trumps, card) { has(game.legal(trick, hand), card) }
  }

  claim if hand & game.trumps != 0 { game.legal(trick, hand) & game.trumps != 0 }
}

proof fn free_trumps_are_legal(game: Game, position: Position) {
  require is_valid(game, position), are_free_trumps(game, position.hands)

  spec hand = position.hands[position.trick.turn]
  claim position.legal(game) == hand

  prove hand & ~game.trumps == 0
  if position.trick.table != 0 {
    spec lead = position.hands[rulebook.leader_of(position.trick)] & position.trick.table
    rulebook.suit_of_card(game, live(position.hands), lowest(lead))
    prove position.trick.led == game.trumps
  }
}

spec fn is_planned(position: Position, own: Cards, trumper: Seat, card: Card) -> Bool {
  has(own, card) == (position.trick.turn == trumper)
}

proof fn plan_is_legal(game: Game, position: Position, side: Side, own: Cards, trumper: Seat) {
  require is_valid(game, position), are_few(game, position, side, own)
  require position.hands[trumper] & own != 0

  spec hand = position.hands[position.trick.turn]
  spec planned = position.legal(game) & if position.trick.turn == trumper { own } else { ~own }
  claim if game.sides[position.trick.turn] == side {
    planned != 0
  } else {
    hand & own == 0 and position.trick.turn != trumper
  }

  spec trump = lowest(position.hands[trumper] & own)
  prove has(position.hands[trumper] & own, trump)
  side_of_holder(game, position.hands, side, position.trick.turn)
  spec is_free = are_free_trumps(game, position.hands)
  if is_free {
    free_trumps_are_legal(game, position)
  } else {
    a_trump_is_legal(game, position.trick, hand)
  }

  if position.trick.turn == trumper {
    prove has(hand & game.trumps, trump)
    spec card = if is_free { trump } else { lowest(position.legal(game) & game.trumps) }
    prove has(position.legal(game) & game.trumps, card)
    prove has(planned, card)
  } else if game.sides[position.trick.turn] == side {
    prove has(own & ~hand, trump)
    prove (own & ~hand).count_ones() > 0 and own & hand == hand & own
    rulebook.count_in_parts(own, hand)
    prove (hand & ~own).count_ones() > 0
    spec card = lowest(hand & ~own)
    prove has(hand & ~own, card)
    prove has(planned, card)
  }
}

proof fn plan_goes_on(
  game: Game,
  position: Position,
  card: Card,
  side: Side,
  own: Cards,
  trumper: Seat,
) {
  require is_valid(game, position),
    has(position.legal(game), card),
    are_few(game, position, side, own)
  require keeps_to_plan(position.hands, position.trick.table, own, trumper),
    is_planned(position, own, trumper, card)

  spec next = after(game, position, card)
  spec left = own & kept(game, position, card)
  claim (own & (position.trick.table | only(card))).count_ones() <= 1
    and are_few(game, next, side, left)
  claim left == 0
    or keeps_to_plan(
      next.hands,
      next.trick.table,
      left,
      if taker(game, position, card) is none { trumper } else { holder_of(next.hands, left) },
    )

  spec table = position.trick.table | only(card)
  best_play.legal_play(game, position, card)
  rulebook.holder_is_unique(position.hands, position.trick.turn, card)
  prove has(own, card) == has(position.hands[trumper], card)
  prove own & table == position.hands[trumper] & table
  one_card_each(game, position, card, trumper)
  rulebook.count_in_parts(own, table)
  hands_after(game, position, card, side)
  prove if are_free_trumps(game, position.hands) { are_free_trumps(game, next.hands) }
  if left != 0 { holder_has_one(next.hands, left) }
}

// Partners who are free to trump or not can put their trumps on different tricks.
proof fn partners_outlast(
  game: Game,
  position: Position,
  side: Side,
  own: Cards,
  trumper: Seat,
  high: Cards,
  threats: Cards,
) {
  require is_valid(game, position), are_high_trumps(game, position.hands, side, high, threats)
  require are_few(game, position, side, own), high & ~own == 0
  require own == 0 or keeps_to_plan(position.hands, position.trick.table, own, trumper)
  decreases best_play.unplayed(position)
  claim score(game, position, side) >= margin(high, threats)

  is_over(game, position, side, high, threats)
  if high != 0 {
    best_play.is_best_choice(game, position, side)
    plan_is_legal(game, position, side, own, trumper)
    prove every card in 0..64 {
      if has(position.legal(game), card) and is_planned(position, own, trumper, card) {
        score_by(game, position, side, card) >= margin(high, threats)
      }
    } by {
      spec rest = kept(game, position, card)
      spec next = after(game, position, card)
      spec next_trumper = if taker(game, position, card) is none {
        trumper
      } else {
        holder_of(next.hands, own & rest)
      }

      best_play.legal_play(game, position, card)
      plan_goes_on(game, position, card, side, own, trumper)
      margin_is_kept(game, position, card, side, high, threats)
      partners_outlast(game, next, side, own & rest, next_trumper, high & rest, threats & rest)
    }

    spec planned = position.legal(game) & if position.trick.turn == trumper { own } else { ~own }
    if game.sides[position.trick.turn] == side { prove has(planned, lowest(planned)) }
  }
}

// All of a side's trumps, and all of its opponents', as a real trick of a deal with no points
// begins.
spec fn are_the_trumps(game: Game, goal: Goal, side: Side, own: Cards, opposing: Cards) -> Bool {
  game.counts_tricks()
    and rulebook.are_fair(goal.hands)
    and rulebook.have_suits(game, live(goal.hands))
    and goal.hands[0].count_ones() == goal.tricks_left
    and own == game.held_by(side, goal.hands) & game.trumps
    and opposing == live(goal.hands) & ~game.held_by(side, goal.hands) & game.trumps
}

spec fn margin_from(own: Cards, opposing: Cards, lowest_counted: Card) -> Int {
  margin(own & ~below(lowest_counted), opposing & ~below(lowest_counted))
}

spec fn can_spread(game: Game, goal: Goal, own: Cards, picked: Cards) -> Bool {
  picked.count_ones() <= goal.tricks_left
    and (are_free_trumps(game, goal.hands) or (game.rules.is_trumping_optional() and picked == own))
}

// `picked` is the trumps that partners mean to put on different tricks.
proof fn trumps_outlast(
  game: Game,
  goal: Goal,
  side: Side,
  leader: Seat,
  own: Cards,
  opposing: Cards,
  picked: Cards,
  from: Card,
) {
  require are_the_trumps(game, goal, side, own, opposing), picked & ~own == 0

  spec start = Position { hands: goal.hands, trick: Trick.new(leader) }
  claim every seat in 0..4 {
    score(game, start, side) >= margin_from(goal.hands[seat] & own, opposing, from)
  }

  claim if can_spread(game, goal, own, picked) {
    score(game, start, side) >= margin_from(picked, opposing, from)
  }

  spec threats = opposing & ~below(from)
  spec theirs = against(game, goal.hands, side)
  prove every card in 0..64 {
    has(opposing, card) == (has(game.trumps, card) and has(theirs, card))
      and has(own, card)
        == (has(game.trumps, card) and has(live(goal.hands), card) and not has(theirs, card))
  } by {
    against_is_the_rest(game, goal.hands, side, card)
  }

  prove every card in 0..64 { has(~below(from), card) == (card >= from) } by bits
  prove are_high_trumps(game, goal.hands, side, own & ~below(from), threats)
  prove every seat in 0..4 {
    score(game, start, side) >= margin_from(goal.hands[seat] & own, opposing, from)
  } by {
    one_hand_outlasts(game, start, side, seat, goal.hands[seat] & own & ~below(from), threats)
  }

  if can_spread(game, goal, own, picked) {
    prove every card in 0..64 { has(own, card) or not has(picked, card) }
    prove are_few(game, start, side, picked)
    if picked != 0 { holder_has_one(goal.hands, picked) }
    spec trumper = holder_of(goal.hands, picked)
    partners_outlast(game, start, side, picked, trumper, picked & ~below(from), threats)
  }
}

proof fn one_more_counted(own: Cards, opposing: Cards, left: Cards) {
  require left != 0, is_low_end(own, left), own & opposing == 0

  spec card = highest(left)
  claim is_low_end(own, left & below(card))
  claim (own & ~(left & below(card))).count_ones() == (own & ~left).count_ones() + 1
  claim margin_from(own, opposing, card)
    == (own & ~left).count_ones() + 1 - (opposing & above(card)).count_ones()

  prove has(left, card) and left & above(card) == 0
  prove own & ~(left & below(card)) == own & (~left | only(card))
  prove own & ~below(card) == own & (~left | only(card))
  prove opposing & ~below(card) == opposing & above(card)
  rulebook.count_with_card(own, ~left, card)
}

spec fn is_low_end(own: Cards, left: Cards) -> Bool {
  every card in 0..64 {
    if has(left, card) {
      has(own, card) and every other in 0..card { has(left, other) == has(own, other) }
    }
  }
}

proof fn all_trumps_outlast(
  game: Game,
  goal: Goal,
  side: Side,
  leader: Seat,
  own: Cards,
  opposing: Cards,
  picked: Cards,
) {
  spec start = Position { hands: goal.hands, trick: Trick.new(leader) }

  require are_the_trumps(game, goal, side, own, opposing), picked & ~own == 0

  claim every from: Card {
    every seat in 0..4 {
      score(game, start, side) >= margin_from(goal.hands[seat] & own, opposing, from)
    }
  } by {
    trumps_outlast(game, goal, side, leader, own, opposing, picked, from)
  }

  claim every from: Card {
    if can_spread(game, goal, own, picked) {
      score(game, start, side) >= margin_from(picked, opposing, from)
    }
  } by {
    trumps_outlast(game, goal, side, leader, own, opposing, picked, from)
  }
}
