part of team_play

pub spec fn are_rivals(game: Game, team: Team, seat: Seat, other: Seat) -> Bool {
  seat != other and not (team == game.sides[seat] and team == game.sides[other])
}

pub proof fn rivals_hold_them(game: Game, team: Team, hands: Hands, seat: Seat) {
  require rulebook.are_apart(hands)
  claim every card in 0..64 {
    has(rivals(game, team, hands, seat), card) == any other in 0..4 {
      are_rivals(game, team, seat, other) and has(hands[other], card)
    }
  }
}

// Of two sets with no card in common, the greater number has the highest card.
pub proof fn outranks(one: Cards, other: Cards, card: Card) {
  require has(one, card),
    every each in 0..64 {
      if has(other, each) { each < card }
    }

  claim one > other by bits
}

pub proof fn highest_outranks(one: Cards, other: Cards) {
  require one & other == 0, one > other
  claim one != 0 and has(one, cards.highest(one)) by bits
  claim every each in 0..64 {
    if has(other, each) { each < cards.highest(one) }
  } by bits
}

// Whether it may be a player's turn after a card.
pub spec fn may_go_on(game: Game, team: Team, position: Position, card: Card, seat: Seat) -> Bool {
  opaque
  if taker(game, position, card) is none { return seat == after(game, position, card).trick.turn }
  may_lead_after(game, team, position, card, seat)
}

// The position that they're then in.
pub spec fn going_on(game: Game, position: Position, card: Card, seat: Seat) -> Position {
  next = after(game, position, card)
  if taker(game, position, card) is none { next } else { led_by(next, seat) }
}

pub proof fn goes_on_validly(game: Game, position: Position, card: Card, seat: Seat) {
  require is_valid(game, position), has(position.legal(game), card)

  spec next = going_on(game, position, card, seat)
  claim is_valid(game, next) and unplayed(next) < unplayed(position)
  claim next.hands == after(game, position, card).hands

  best_play.legal_play(game, position, card)
  any_player_may_lead(game, after(game, position, card), seat)
}

pub proof fn any_player_may_lead(game: Game, position: Position, seat: Seat) {
  require is_valid(game, position)
  claim is_valid(game, led_by(position, seat))
}

proof fn only_the_winners_lead(game: Game, team: Team, hands: Hands, trick: Trick, seat: Seat) {
  require rulebook.are_apart(hands), has(hands[trick.winner], trick.best)

  spec contenders = trick.table & game.suit_of[trick.best]

  require has(contenders, trick.best)
  require every card in 0..64 {
    if has(contenders, card) { card <= trick.best }
  }

  claim if seat == trick.winner { may_lead(game, team, hands, trick, seat) }
  claim if are_rivals(game, team, seat, trick.winner) {
    not may_lead(game, team, hands, trick, seat)
  }

  spec (own, others) = (hands[seat] & contenders, rivals(game, team, hands, seat) & contenders)
  if seat == trick.winner { outranks(own, others, trick.best) }
  if are_rivals(game, team, seat, trick.winner) { outranks(others, own, trick.best) }
}

// The player who's next in the real game may go on, and otherwise only their teammates.
pub proof fn who_goes_on(game: Game, team: Team, position: Position, card: Card, seat: Seat) {
  require is_valid(game, position), has(position.legal(game), card)

  spec next = after(game, position, card)
  claim if seat == next.trick.turn {
    may_go_on(game, team, position, card, seat) and going_on(game, position, card, seat) == next
  }

  claim if may_go_on(game, team, position, card, seat) {
    not are_rivals(game, team, seat, next.trick.turn)
  }

  unfold may_go_on(game, team, position, card, seat)
  best_play.legal_play(game, position, card)
  rulebook.best_of_its_suit(game, position, card)
  only_the_winners_lead(game, team, position.hands, game.play(position.trick, card), seat)
}

// Whether a side likes one score for the first side at least as well as another.
pub spec fn is_no_worse(side: Side, a: Int, b: Int) -> Bool {
  if side == :first { a >= b } else { a <= b }
}

proof fn is_best_lead_below(game: Game, team: Team, position: Position, card: Card, end: Int) {
  require is_valid(game, position), has(position.legal(game), card), 0 <= end <= 4

  spec best = best_lead_below(game, team, position, card, end)
  spec turn = after(game, position, card).trick.turn
  claim any seat in 0..4 {
    may_go_on(game, team, position, card, seat)
      and best == score(game, team, going_on(game, position, card, seat))
  }

  claim every seat in 0..end {
    if may_go_on(game, team, position, card, seat) {
      is_no_worse(game.sides[turn], best, score(game, team, going_on(game, position, card, seat)))
    }
  }

  best_play.legal_play(game, position, card)
  who_goes_on(game, team, position, card, turn)
  if end > 0 { is_best_lead_below(game, team, position, card, end - 1) }
}

pub proof fn is_best_lead(game: Game, team: Team, position: Position, card: Card) {
  require is_valid(game, position), has(position.legal(game), card)

  spec best = score_by(game, team, position, card) - gain(game, position, :first, card)
  spec turn = after(game, position, card).trick.turn
  claim any seat in 0..4 {
    may_go_on(game, team, position, card, seat)
      and best == score(game, team, going_on(game, position, card, seat))
  }

  claim every seat in 0..4 {
    if may_go_on(game, team, position, card, seat) {
      is_no_worse(game.sides[turn], best, score(game, team, going_on(game, position, card, seat)))
    }
  }

  is_best_lead_below(game, team, position, card, 4)
}

proof fn is_best_below(game: Game, team: Team, position: Position, end: Int) {
  require 0 <= end <= 64

  spec side = game.sides[position.trick.turn]
  claim if best_below(game, team, position, end) is some(best) {
    (any card in 0..end {
      has(position.legal(game), card) and score_by(game, team, position, card) == best
    })
      and every card in 0..end {
        if has(position.legal(game), card) {
          is_no_worse(side, best, score_by(game, team, position, card))
        }
      }
  } else {
    every card in 0..end { not has(position.legal(game), card) }
  }

  if end > 0 { is_best_below(game, team, position, end - 1) }
}

pub proof fn is_best_choice(game: Game, team: Team, position: Position) {
  spec best = score(game, team, position)
  claim if position.legal(game) == 0 {
    best == 0
  } else {
    any card in 0..64 {
      has(position.legal(game), card) and score_by(game, team, position, card) == best
    }
  }

  claim every card in 0..64 {
    if has(position.legal(game), card) {
      is_no_worse(game.sides[position.trick.turn], best, score_by(game, team, position, card))
    }
  }

  unfold score(game, team, position)
  is_best_below(game, team, position, 64)
}

// How a score in the team game stands to the real one.
pub spec fn leans(team: Team, as_team: Int, real: Int) -> Bool {
  if team is some(side) { is_no_worse(side, as_team, real) } else { as_team == real }
}

pub proof fn card_helps_only_the_team(game: Game, team: Team, position: Position, card: Card) {
  require is_valid(game, position), has(position.legal(game), card)
  decreases (unplayed(position), 0)
  claim leans(
    team,
    score_by(game, team, position, card),
    best_play.score_by(game, position, :first, card),
  )

  spec next = after(game, position, card)
  best_play.legal_play(game, position, card)
  is_best_lead(game, team, position, card)
  who_goes_on(game, team, position, card, next.trick.turn)
  if team != game.sides[next.trick.turn] { goes_on_as_usual(game, team, position, card) }
  helps_only_the_team(game, team, next)
}

// Unless the team takes a trick, there's no choice of who goes on.
pub proof fn goes_on_as_usual(game: Game, team: Team, position: Position, card: Card) {
  require is_valid(game, position), has(position.legal(game), card)

  spec next = after(game, position, card)

  require taker(game, position, card) is none or team != game.sides[next.trick.turn]

  claim score_by(game, team, position, card)
    == gain(game, position, :first, card) + score(game, team, next)

  is_best_lead(game, team, position, card)
  prove every seat in 0..4 {
    if may_go_on(game, team, position, card, seat) { going_on(game, position, card, seat) == next }
  } by {
    who_goes_on(game, team, position, card, seat)
  }
}

// The position that best play goes on from after a card.
pub spec fn chosen(game: Game, team: Team, position: Position, card: Card) -> Position {
  opaque
  going_on(game, position, card, chosen_up_to(game, team, position, card, 3))
}

spec fn chosen_up_to(game: Game, team: Team, position: Position, card: Card, seat: Seat) -> Seat {
  later = score(game, team, going_on(game, position, card, seat))
  is_best = score_by(game, team, position, card) == gain(game, position, :first, card) + later
  if is_best or seat == 0 { seat } else { chosen_up_to(game, team, position, card, seat - 1) }
}

pub proof fn goes_on_as_chosen(game: Game, team: Team, position: Position, card: Card) {
  require is_valid(game, position), has(position.legal(game), card)

  spec next = chosen(game, team, position, card)
  claim score_by(game, team, position, card)
    == gain(game, position, :first, card) + score(game, team, next)
  claim is_valid(game, next) and unplayed(next) < unplayed(position)
  claim next.hands == after(game, position, card).hands

  unfold chosen_up_to(game, team, position, card, 3) 4
  is_best_lead(game, team, position, card)
  goes_on_validly(game, position, card, chosen_up_to(game, team, position, card, 3))
}
