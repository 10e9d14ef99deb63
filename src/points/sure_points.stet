// Limits on the first side's points that hold however the cards are played, and need no search.
part proofs/sure_points

import /src/best_play { unplayed }
import /src/cards { Card, Cards, above, has, highest, lowest, only }
import /src/game { Game, Hands, Position, Seat, Side, live }
import /src/rulebook { after, gain, is_valid, stake_in, taker, worth_in }
import /src/scoring { Scoring }
import /src/team_play { Team, score, score_by }
import ./point_table { Limits }

// What some cards or tricks are worth, with the penalties and the rewards added up apart.
pub data Stake { penalties: Int = 0, rewards: Int = 0 }

pub spec fn Stake.is_of(self, points: Scoring, position: Position) -> Bool {
  @penalties == stake_in(points.penalties(), position)
    and @rewards == stake_in(points.rewards(), position)
}

pub spec fn Stake.is_of_trick(self, points: Scoring, position: Position, card: Card) -> Bool {
  @penalties == worth_in(points.penalties(), position, card)
    and @rewards == worth_in(points.rewards(), position, card)
}

inline fn Stake.plus(self, points: Int) -> Stake {
  Stake { penalties: @penalties + min(points, 0), rewards: @rewards + max(points, 0) }
}

pub inline fn Stake.total(self) -> Int { @penalties + @rewards }

inline fn Stake.of_cards(points: Scoring, some_cards: Cards) -> Stake {
  spec low = points.penalties()
  spec high = points.rewards()
  claim result.penalties == low.sum(some_cards) and result.rewards == high.sum(some_cards)

  var left = some_cards, stake = Stake {}
  while left != 0 {
    invariant stake.penalties + low.sum(left) == low.sum(some_cards)
    invariant stake.rewards + high.sum(left) == high.sum(some_cards)

    proof scoring.sum_without_lowest(low, left)
    proof scoring.sum_without_lowest(high, left)
    stake = stake.plus(points.cards[lowest(left)])
    left &= left - 1
  }

  stake
}

// All the tricks that are left, counting the one in progress.
pub fn Stake.of(points: Scoring, position: Position) -> Stake {
  claim result.is_of(points, position)

  tricks = position.tricks_left()
  for_last = if tricks > 0 { points.last_trick } else { 0 }
  Stake.of_cards(points, live(position.hands)).plus(tricks * points.trick).plus(for_last)
}

// The trick in progress, if this card is its fourth.
pub inline fn Stake.of_trick(points: Scoring, position: Position, card: Card) -> Stake {
  claim result.is_of_trick(points, position, card)

  for_last = if position.tricks_left() == 1 { points.last_trick } else { 0 }
  Stake.of_cards(points, position.trick.table | only(card)).plus(points.trick).plus(for_last)
}

pub inline fn Stake.without(self, part: Stake) -> Stake {
  Stake { penalties: @penalties - part.penalties, rewards: @rewards - part.rewards }
}

// At worst the first side takes every penalty and no reward, and at best it's the other way round.
// But a master, which is a trump above all the other side's, always goes to the side that holds it.
// With a whole hand of masters, that side takes every trick.
pub inline fn limits(game: Game, team: Team, position: Position, stake: Stake) -> Limits {
  proved require is_valid(game, position), stake.is_of(game.scoring, position)
  claim result.has(score(game, team, position))
  claim position.tricks_left() > 0 or result.at_least == result.at_most

  trumps = live(position.hands) & game.trumps
  proof scoring.sum_of_none(game.scoring.penalties())
  proof scoring.sum_of_none(game.scoring.rewards())
  proof if position.tricks_left() == 0 { best_play.nothing_is_left(game, position) }
  proof if trumps == 0 { limits_hold(game, team, position, :first, 0) }
  if trumps == 0 {
    return Limits { at_least: stake.penalties, at_most: stake.rewards }
  }

  firsts = trumps & game.held_by(:first, position.hands)
  is_first = has(firsts, highest(trumps))
  opposing = if is_first { trumps & ~firsts } else { firsts }
  masters = masters_over(game, opposing)
  proof trumps_are_split(game, position.hands)
  proof limits_hold(game, team, position, if is_first { :first } else { :second }, opposing)
  takes_all = position.hands.any(hand => hand & ~masters == 0)
  settled = if takes_all {
    stake
  } else {
    Stake.of_cards(game.scoring, live(position.hands) & masters)
  }

  taken = if is_first { settled.total() } else { 0 }
  open = stake.without(settled)
  Limits { at_least: taken + open.penalties, at_most: taken + open.rewards }
}

inline fn masters_over(game: Game, opposing: Cards) -> Cards {
  if opposing == 0 { game.trumps } else { game.trumps & above(highest(opposing)) }
}
