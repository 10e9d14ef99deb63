// What changes when a player's card is swapped for a neighbor, which is one of the same suit with
// no rival's card between them. The same tricks are won, so the score moves by no more than the two
// cards differ in points. The search for points relies on that to skip cards, and to carry limits
// from one position to another. Equivalent cards are neighbors of the same worth, so one search can
// stand for their whole group. None of this runs.
part proofs/symmetry

import ./best_play { unplayed }
import ./cards { Card, Cards, has, lowest, only }
import ./game { Game, Hands, Position, Seat, Side, Trick, live }
import ./groups { are_equivalent }
import ./rulebook { after, is_valid, taker, trick_worth }
import ./scoring { Scoring }
import ./team_play {
  Team, are_neighbors, are_rivals, going_on, may_go_on, may_lead, rivals, score, score_by,
}

// Merging never hides a difference. Swapping the two cards' names turns the game that follows one
// of them into the game that follows the other, since no trick ever compares them with each other.
pub proof fn equivalent_cards_take_the_same(
  game: Game,
  position: Position,
  a: Card,
  b: Card,
  side: Side,
) {
  require is_valid(game, position), has(position.legal(game), a), has(position.legal(game), b)
  require are_equivalent(game, position, a, b)
  claim best_play.score_by(game, position, side, a) == best_play.score_by(game, position, side, b)

  groups.others_are_in_the_way(game, position)
  neighbors_differ_by_their_points(game, none, position, a, b)
  team_play.card_helps_only_the_team(game, none, position, a)
  team_play.card_helps_only_the_team(game, none, position, b)

  // That's the first side's score, and the second side has the rest.
  best_play.sides_share_after(game, position, a)
  best_play.sides_share_after(game, position, b)
}

// The most that a side can gain if `b` is played in place of its neighbor `a`. If that decides the
// trick, it's known who gets the card that's played.
pub spec fn edge(game: Game, position: Position, a: Card, b: Card, side: Side) -> Int {
  extra = game.scoring.cards[b] - game.scoring.cards[a]
  trick = game.play(position.trick, a)
  if not game.is_decided(position.hands, trick) { return max(extra, -extra) }
  max(if game.sides[trick.winner] == side { extra } else { -extra }, 0)
}

// The same swap works for cards of different worth, but then it moves some points. In the team
// game, it also works across a teammate's cards.
pub proof fn neighbors_differ_by_their_points(
  game: Game,
  team: Team,
  position: Position,
  a: Card,
  b: Card,
) {
  require is_valid(game, position), has(position.legal(game), a), has(position.legal(game), b)
  require team_play.is_allowed(game, team), are_neighbors(game, team, position, a, b)

  spec change = score_by(game, team, position, b) - score_by(game, team, position, a)
  claim -edge(game, position, a, b, :second) <= change <= edge(game, position, a, b, :first)

  best_play.legal_play(game, position, b)
  is_its_own_twin(game, team, position, a, b)
  if game.is_decided(position.hands, game.play(position.trick, a)) {
    twins_in_a_decided_trick(game, team, position, position, a, b, a)
  } else {
    gain_of_twin(game, team, position, position, a, b, a)
    gain_of_twin(game, team, position, position, a, b, b)
    twins_go_on_much_the_same(game, team, position, position, a, b, a)
    twins_go_on_much_the_same(game, team, position, position, a, b, b)
  }
}

// Between tricks, one card can be exchanged for another of its suit, if none of its holder's rivals
// is between them.
pub proof fn exchange_moves_few_points(
  game: Game,
  team: Team,
  one: Position,
  other: Position,
  a: Card,
  b: Card,
  holder: Seat,
) {
  require is_valid(game, one), is_valid(game, other), one.trick.table == 0, one.trick == other.trick
  require game.suit_of[a] == game.suit_of[b], has(one.hands[holder], a), not has(live(one.hands), b)
  require team_play.is_allowed(game, team)
  require every card in 0..64 {
    if a < card < b or b < card < a { not has(rivals(game, team, one.hands, holder), card) }
  }

  require one.tricks_left() == other.tricks_left(),
    every seat in 0..4 { is_swapped(a, b, one.hands[seat], other.hands[seat]) }

  spec extra = game.scoring.cards[b] - game.scoring.cards[a]
  claim min(extra, 0) <= score(game, team, other) - score(game, team, one) <= max(extra, 0)

  exchange_makes_twins(game, team, one, other, a, b, holder)
  twins_are_mutual(game, team, one, other, a, b)
  twins_take_much_the_same(game, team, one, other, a, b)
  twins_take_much_the_same(game, team, other, one, a, b)
}
