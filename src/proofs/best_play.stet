part of best_play

pub proof fn one_fewer_is_unplayed(game: Game, position: Position, card: Card) {
  require has(unplayed(position), card)
  claim unplayed(after(game, position, card)) < unplayed(position)

  spec (a, b, c, d) = (position.hands[0], position.hands[1], position.hands[2], position.hands[3])
  spec table = position.trick.table | only(card)
  one_fewer(a, b, c, d, position.trick.table, card)
  if game.play(position.trick, card).is_complete() {
    prove unplayed(after(game, position, card))
      == (a & ~table) | (b & ~table) | (c & ~table) | (d & ~table)
  }
}

proof fn one_fewer(a: Cards, b: Cards, c: Cards, d: Cards, table: Cards, card: Card) {
  require has((a | b | c | d) & ~table, card)

  spec kept = ~(table | only(card))
  claim (a | b | c | d) & kept < (a | b | c | d) & ~table
  claim (a & kept) | (b & kept) | (c & kept) | (d & kept) == (a | b | c | d) & kept
}

// All that the proofs need to know about a legal play.
pub proof fn legal_play(game: Game, position: Position, card: Card) {
  require is_valid(game, position), has(position.legal(game), card)

  spec next = after(game, position, card)
  claim has(position.hands[position.trick.turn], card) and has(unplayed(position), card)
  claim is_valid(game, next) and unplayed(next) < unplayed(position)
  claim next.tricks_left() == position.tricks_left() - Int(taker(game, position, card) is not none)

  prove (position.hands[position.trick.turn] & position.trick.table).count_ones() == 0
  prove position.hands[position.trick.turn] & position.trick.table == 0
  prove has(position.hands[position.trick.turn], card)
  one_fewer_is_unplayed(game, position, card)
  rulebook.play_stays_valid(game, position, card)
  rulebook.best_card_takes_the_trick(game, position, card)
}

// What a trick is worth is just what it takes from the stake.
pub proof fn stake_after(game: Game, position: Position, card: Card) {
  require is_valid(game, position), has(position.legal(game), card)

  spec next = after(game, position, card)
  spec worth = if taker(game, position, card) is none {
    0
  } else {
    trick_worth(game, position, card)
  }

  claim at_stake(game, position) == worth + at_stake(game, next)

  legal_play(game, position, card)
  cards_after(game, position, card)
  scoring.sum_in_parts(game.scoring, live(position.hands), position.trick.table | only(card))
}

pub proof fn sides_share_after(game: Game, position: Position, card: Card) {
  require is_valid(game, position), has(position.legal(game), card)
  claim score_by(game, position, :first, card) + score_by(game, position, :second, card)
    == at_stake(game, position)

  legal_play(game, position, card)
  stake_after(game, position, card)
  sides_share_the_score(game, after(game, position, card))
}

pub proof fn cards_after(game: Game, position: Position, card: Card) {
  require is_valid(game, position), has(position.legal(game), card)

  spec table = position.trick.table | only(card)
  spec left = live(position.hands)
  claim table & ~left == 0
  claim live(after(game, position, card).hands)
    == if taker(game, position, card) is none { left } else { left & ~table }

  rulebook.turns_after(game, position, card)
}

pub proof fn nothing_is_left(game: Game, position: Position) {
  require is_valid(game, position), position.tricks_left() == 0
  claim live(position.hands) == 0 and at_stake(game, position) == 0

  prove position.hands[0] == 0
    and position.hands[1] == 0
    and position.hands[2] == 0
    and position.hands[3] == 0

  scoring.sum_of_none(game.scoring)
}

pub proof fn each_trick_is_one(game: Game, position: Position, card: Card) {
  require game.counts_tricks()
  claim trick_worth(game, position, card) == 1

  scoring.sum_in_tricks(position.trick.table | only(card))
}

// A side scores no less than all the penalties that are left, and no more than all the rewards.
pub proof fn score_is_between(
  game: Game,
  low: Scoring,
  high: Scoring,
  position: Position,
  side: Side,
) {
  require is_valid(game, position), game.scoring.is_between(low, high)
  decreases unplayed(position)
  claim stake_in(low, position) <= score(game, position, side) <= stake_in(high, position)

  is_best_choice(game, position, side)
  has_a_card(game, position)
  if position.tricks_left() == 0 {
    nothing_is_left(game, position)
    scoring.sum_of_none(low)
    scoring.sum_of_none(high)
  }

  prove every card in 0..64 {
    if has(position.legal(game), card) {
      stake_in(low, position) <= score_by(game, position, side, card) <= stake_in(high, position)
    }
  } by {
    legal_play(game, position, card)
    gain_is_between(game, low, high, position, side, card)
    score_is_between(game, low, high, after(game, position, card), side)
  }
}

proof fn gain_is_between(
  game: Game,
  low: Scoring,
  high: Scoring,
  position: Position,
  side: Side,
  card: Card,
) {
  require is_valid(game, position),
    has(position.legal(game), card),
    game.scoring.is_between(low, high)

  spec next = after(game, position, card)
  claim gain(game, position, side, card) >= stake_in(low, position) - stake_in(low, next)
  claim gain(game, position, side, card) <= stake_in(high, position) - stake_in(high, next)

  spec table = position.trick.table | only(card)
  legal_play(game, position, card)
  cards_after(game, position, card)
  scoring.sum_in_parts(low, live(position.hands), table)
  scoring.sum_in_parts(high, live(position.hands), table)
  scoring.sum_is_between(game.scoring, low, high, table)
}

pub proof fn has_a_card(game: Game, position: Position) {
  require is_valid(game, position)
  claim (position.legal(game) == 0) == (position.tricks_left() == 0)

  // These two keep the proof quick.
  spec hand = position.hands[position.trick.turn]
  prove (game.legal(position.trick, hand) == 0) == (hand == 0)
  prove hand.count_ones() == position.tricks_left()
}

proof fn is_best_below(game: Game, position: Position, side: Side, end: Int) {
  require 0 <= end <= 64

  spec is_own = game.sides[position.trick.turn] == side
  claim if best_below(game, position, side, end) is some(best) {
    (any card in 0..end {
      has(position.legal(game), card) and score_by(game, position, side, card) == best
    })
      and every card in 0..end {
        if has(position.legal(game), card) {
          if is_own {
            score_by(game, position, side, card) <= best
          } else {
            score_by(game, position, side, card) >= best
          }
        }
      }
  } else {
    every card in 0..end { not has(position.legal(game), card) }
  }

  if end > 0 { is_best_below(game, position, side, end - 1) }
}

pub proof fn is_best_choice(game: Game, position: Position, side: Side) {
  spec best = score(game, position, side)
  spec is_own = game.sides[position.trick.turn] == side
  claim if position.legal(game) == 0 {
    best == 0
  } else {
    any card in 0..64 {
      has(position.legal(game), card) and score_by(game, position, side, card) == best
    }
  }

  claim every card in 0..64 {
    if has(position.legal(game), card) {
      if is_own {
        score_by(game, position, side, card) <= best
      } else {
        score_by(game, position, side, card) >= best
      }
    }
  }

  unfold score(game, position, side)
  is_best_below(game, position, side, 64)
}
