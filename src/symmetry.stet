// Why one search can stand for a whole group of equivalent cards. None of this runs.
part proofs/symmetry

import ./best_play { score, score_by, unplayed }
import ./cards { Card, Cards, has, lowest, only }
import ./game { Game, Position, Seat, Side, Trick, live }
import ./groups { are_equivalent, are_neighbors }
import ./rulebook { after, is_valid, taker, trick_worth }
import ./scoring { Scoring }

// Merging never hides a difference. Swapping the two cards' names turns the game that follows one
// of them into the game that follows the other, since no trick ever compares them with each other.
pub proof fn equivalent_cards_take_the_same(
  game: Game,
  position: Position,
  a: Card,
  b: Card,
  side: Side,
) {
  require is_valid(game, position), has(position.legal(game), a), has(position.legal(game), b)
  require are_equivalent(game, position, a, b)
  claim score_by(game, position, side, a) == score_by(game, position, side, b)

  neighbors_differ_by_their_points(game, position, a, b, side)
  neighbors_differ_by_their_points(game, position, b, a, side)
}

// The most that a side can gain if `b` is played in place of its neighbor `a`. If that completes
// the trick, it's known who gets the card that's played.
pub spec fn edge(game: Game, position: Position, a: Card, b: Card, side: Side) -> Int {
  extra = game.scoring.cards[b] - game.scoring.cards[a]
  seat = taker(game, position, a) else return max(extra, -extra)
  max(if game.sides[seat] == side { extra } else { -extra }, 0)
}

// The same swap works for cards of different worth, but then it moves some points.
pub proof fn neighbors_differ_by_their_points(
  game: Game,
  position: Position,
  a: Card,
  b: Card,
  side: Side,
) {
  require is_valid(game, position), has(position.legal(game), a), has(position.legal(game), b)
  require are_neighbors(game, position, a, b)
  claim taker(game, position, a) == taker(game, position, b)
  claim score_by(game, position, side, b)
    <= score_by(game, position, side, a) + edge(game, position, a, b, side)

  best_play.legal_play(game, position, a)
  best_play.legal_play(game, position, b)
  best_play.cards_after(game, position, a)
  is_its_own_twin(game, position, a, b)
  twins_after(game, position, position, a, b, a)
  worth_of_twin(game, position, position, a, b, a)
  twins_take_much_the_same(game, after(game, position, a), after(game, position, b), a, b, side)
}

// Between tricks, one card can be exchanged for another of its suit, if no live card is between
// them.
pub proof fn exchange_moves_few_points(
  game: Game,
  one: Position,
  other: Position,
  a: Card,
  b: Card,
  side: Side,
) {
  require is_valid(game, one), is_valid(game, other), one.trick.table == 0, one.trick == other.trick
  require game.suit_of[a] == game.suit_of[b], has(live(one.hands), a), not has(live(one.hands), b)
  require every card in 0..64 {
    if a < card < b or b < card < a { not has(live(one.hands), card) }
  }

  require one.tricks_left() == other.tricks_left(),
    every seat in 0..4 { is_swapped(a, b, one.hands[seat], other.hands[seat]) }

  spec extra = game.scoring.cards[b] - game.scoring.cards[a]
  claim min(extra, 0) <= score(game, other, side) - score(game, one, side) <= max(extra, 0)

  exchange_makes_twins(game, one, other, a, b)
  twins_are_mutual(game, one, other, a, b)
  twins_take_much_the_same(game, one, other, a, b, side)
  twins_take_much_the_same(game, other, one, a, b, side)
}
