// In the team game, one side plays as a team. Its cards only rank against the other side's, so
// when it takes a trick, it may give the lead to any player whose card was high enough.
//
// That can only help the team, so whatever the other side can be sure of here, it can in the real
// game too. And the order of the team's cards among themselves no longer matters, so there are far
// fewer positions to tell apart. With no team, this is the real game.
part proofs/team_play

import ./best_play { unplayed }
import ./cards { Card, Cards, has }
import ./game { Game, Hands, Position, Seat, Side, Trick, live }
import ./rulebook { after, gain, is_valid, taker }

// The side that plays as a team, or none for the real game.
pub type Team = Side?

// Under a duty to beat, the order of partners' cards would still decide what's legal.
pub spec fn is_allowed(game: Game, team: Team) -> Bool {
  team is none or game.rules.beat == :optional
}

// Returns the side that it pays to make a team. Two partners have too few cards side by side.
pub fn team_of(game: Game) -> Team {
  claim is_allowed(game, result)

  if game.rules.beat != :optional { return none }
  Side.all.first_where(side => game.sides.count(each => each == side) == 3)
}

// Returns the cards that a player's own are ranked against.
pub inline fn rivals(game: Game, team: Team, hands: Hands, seat: Seat) -> Cards {
  side = game.sides[seat]
  live(hands) & ~if team == side { game.held_by(side, hands) } else { hands[seat] }
}

// Whether two of the next player's cards are of one suit, with no rival between them.
pub spec fn are_neighbors(game: Game, team: Team, position: Position, a: Card, b: Card) -> Bool {
  others = rivals(game, team, position.hands, position.trick.turn)
  game.suit_of[a] == game.suit_of[b] and every card in 0..64 {
    if a < card < b or b < card < a { not has(others, card) }
  }
}

// Whether a player may lead after a finished trick. Their card has to be of the suit that took it,
// and above every rival's.
pub inline fn may_lead(game: Game, team: Team, hands: Hands, trick: Trick, seat: Seat) -> Bool {
  contenders = trick.table & game.suit_of[trick.best]
  hands[seat] & contenders > rivals(game, team, hands, seat) & contenders
}

// What the first side scores from here on, as in best_play.stet.
pub spec fn score(game: Game, team: Team, position: Position) -> Int {
  opaque

  decreases (unplayed(position), 72)

  best_below(game, team, position, 64) else 0
}

// The same, once the player to move has chosen a card.
pub spec fn score_by(game: Game, team: Team, position: Position, card: Card) -> Int {
  opaque

  decreases (unplayed(position), 5)

  gain(game, position, :first, card) + best_lead_below(game, team, position, card, 4)
}

// The same for the player's best card below `end`, or none if none of those is legal.
spec fn best_below(game: Game, team: Team, position: Position, end: Int) -> Int? {
  require 0 <= end <= 64
  decreases (unplayed(position), end + 6)

  if end == 0 { return none }
  others = best_below(game, team, position, end - 1)
  if not has(position.legal(game), end - 1) { return others }
  this = score_by(game, team, position, end - 1)
  best = others else return this
  better(game.sides[position.trick.turn], best, this)
}

// What it scores after the card, if the lead may also go to a seat below `end`.
spec fn best_lead_below(game: Game, team: Team, position: Position, card: Card, end: Int) -> Int {
  require 0 <= end <= 4
  decreases (unplayed(position), end)

  if not has(unplayed(position), card) { return 0 }
  proof best_play.one_fewer_is_unplayed(game, position, card)
  next = after(game, position, card)
  if end == 0 { return score(game, team, next) }
  others = best_lead_below(game, team, position, card, end - 1)
  if not may_lead_after(game, team, position, card, end - 1) { return others }
  better(game.sides[next.trick.turn], others, score(game, team, led_by(next, end - 1)))
}

pub spec fn may_lead_after(
  game: Game,
  team: Team,
  position: Position,
  card: Card,
  seat: Seat,
) -> Bool {
  trick = game.play(position.trick, card)
  trick.is_complete() and may_lead(game, team, position.hands, trick, seat)
}

pub inline fn led_by(position: Position, seat: Seat) -> Position {
  Position { ..position, trick: Trick.new(seat) }
}

// Which of two scores for the first side a side would choose.
pub spec fn better(side: Side, a: Int, b: Int) -> Int {
  if side == :first { max(a, b) } else { min(a, b) }
}

// A team does at least as well as in the real game, and with no team the score is the same.
pub proof fn helps_only_the_team(game: Game, team: Team, position: Position) {
  require is_valid(game, position)
  decreases (unplayed(position), 1)
  claim leans(team, score(game, team, position), best_play.score(game, position, :first))

  is_best_choice(game, team, position)
  best_play.is_best_choice(game, position, :first)
  prove every card in 0..64 {
    if has(position.legal(game), card) {
      leans(
        team,
        score_by(game, team, position, card),
        best_play.score_by(game, position, :first, card),
      )
    }
  } by {
    card_helps_only_the_team(game, team, position, card)
  }
}
