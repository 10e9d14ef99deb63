// What "the score that a side can be sure of" means, for claims to use. None of this runs.
part proofs/best_play

import ./cards { Card, Cards, has, lowest, only }
import ./game { Game, Position, Side, live }
import ./rulebook { after, at_stake, gain, is_valid, stake_in, taker, trick_worth }
import ./scoring { Scoring }

pub spec fn unplayed(position: Position) -> Cards { live(position.hands) & ~position.trick.table }

// What a side scores from here on, counting the trick in progress, if its players make
// that as high as they can and the others make it as low. Each side's is defined separately.
pub spec fn score(game: Game, position: Position, side: Side) -> Int {
  opaque

  decreases (unplayed(position), 66)

  best_below(game, position, side, 64) else 0
}

// The same, once the player to move has chosen a card.
pub spec fn score_by(game: Game, position: Position, side: Side, card: Card) -> Int {
  decreases (unplayed(position), 0)

  if not has(unplayed(position), card) { return 0 }
  proof one_fewer_is_unplayed(game, position, card)
  gain(game, position, side, card) + score(game, after(game, position, card), side)
}

// The same for the player's best card below `end`, or none if none of those is legal.
spec fn best_below(game: Game, position: Position, side: Side, end: Int) -> Int? {
  require 0 <= end <= 64
  decreases (unplayed(position), end + 1)

  if end == 0 { return none }
  others = best_below(game, position, side, end - 1)
  if not has(position.legal(game), end - 1) { return others }
  this = score_by(game, position, side, end - 1)
  best = others else return this
  if game.sides[position.trick.turn] == side { max(best, this) } else { min(best, this) }
}

// Whatever one side can't be sure of, the other side can.
pub proof fn sides_share_the_score(game: Game, position: Position) {
  require is_valid(game, position)
  decreases unplayed(position)
  claim score(game, position, :first) + score(game, position, :second) == at_stake(game, position)

  is_best_choice(game, position, :first)
  is_best_choice(game, position, :second)
  has_a_card(game, position)
  if position.tricks_left() == 0 { nothing_is_left(game, position) }
  prove every card in 0..64 {
    if has(position.legal(game), card) {
      score_by(game, position, :first, card) + score_by(game, position, :second, card)
        == at_stake(game, position)
    }
  } by {
    legal_play(game, position, card)
    stake_after(game, position, card)
    sides_share_the_score(game, after(game, position, card))
  }
}

// With no points, what they share is the tricks that are left.
pub proof fn sides_share_the_tricks(game: Game, position: Position) {
  require is_valid(game, position), game.counts_tricks()
  decreases unplayed(position)
  claim score(game, position, :first) + score(game, position, :second) == position.tricks_left()
  claim score(game, position, :first) >= 0 and score(game, position, :second) >= 0

  is_best_choice(game, position, :first)
  is_best_choice(game, position, :second)
  has_a_card(game, position)
  prove every card in 0..64 {
    if has(position.legal(game), card) {
      score_by(game, position, :first, card) + score_by(game, position, :second, card)
          == position.tricks_left()
        and score_by(game, position, :first, card) >= 0
        and score_by(game, position, :second, card) >= 0
    }
  } by {
    legal_play(game, position, card)
    each_trick_is_one(game, position, card)
    sides_share_the_tricks(game, after(game, position, card))
  }
}
