// Why one search can stand for a whole group of equivalent cards. None of this runs.
part proofs/symmetry

import ./best_play { score, score_by, unplayed }
import ./cards { Card, Cards, has, lowest, only }
import ./game { Game, Position, Side, Trick, live }
import ./groups { are_equivalent }
import ./rulebook { after, is_valid, taker, trick_worth }
import ./scoring { Scoring }

// Merging never hides a difference. Swapping the two cards' names turns the game that follows one
// of them into the game that follows the other, since no trick ever compares them with each other.
pub proof fn equivalent_cards_take_the_same(
  game: Game,
  position: Position,
  a: Card,
  b: Card,
  side: Side,
) {
  require is_valid(game, position), has(position.legal(game), a), has(position.legal(game), b)
  require are_equivalent(game, position, a, b)
  claim score_by(game, position, side, a) == score_by(game, position, side, b)

  best_play.legal_play(game, position, a)
  best_play.legal_play(game, position, b)
  is_its_own_twin(game, position, a, b)
  twins_after(game, position, position, a, b, a)
  twins_gain_the_same(game, position, position, a, b, a)
  twins_take_the_same(game, after(game, position, a), after(game, position, b), a, b, side)
}
