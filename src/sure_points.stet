// Limits on the first side's points that hold however the cards are played, and need no search.
import ./best_play { score }
import ./cards { Card, Cards, above, has, highest, lowest, only }
import ./game { Game, Position, live }
import ./point_table { Limits }
import ./rulebook { is_valid }
import ./scoring { Scoring }

// What some cards or tricks are worth, with the penalties and the rewards added up apart.
pub data Stake { penalties: Int = 0, rewards: Int = 0 }

inline fn Stake.plus(self, points: Int) -> Stake {
  Stake { penalties: @penalties + min(points, 0), rewards: @rewards + max(points, 0) }
}

pub inline fn Stake.total(self) -> Int { @penalties + @rewards }

inline fn Stake.of_cards(points: Scoring, some_cards: Cards) -> Stake {
  var left = some_cards, stake = Stake {}
  while left != 0 {
    stake = stake.plus(points.cards[lowest(left)])
    left &= left - 1
  }

  stake
}

// All the tricks that are left, counting the one in progress.
pub fn Stake.of(points: Scoring, position: Position) -> Stake {
  tricks = position.tricks_left()
  for_last = if tricks > 0 { points.last_trick } else { 0 }
  Stake.of_cards(points, live(position.hands)).plus(tricks * points.trick).plus(for_last)
}

// The trick in progress, if this card is its fourth.
pub inline fn Stake.of_trick(points: Scoring, position: Position, card: Card) -> Stake {
  for_last = if position.tricks_left() == 1 { points.last_trick } else { 0 }
  Stake.of_cards(points, position.trick.table | only(card)).plus(points.trick).plus(for_last)
}

pub inline fn Stake.without(self, part: Stake) -> Stake {
  Stake { penalties: @penalties - part.penalties, rewards: @rewards - part.rewards }
}

// At worst the first side takes every penalty and no reward, and at best it's the other way round.
// But a master, which is a trump above all the other side's, always goes to the side that holds it.
// With a whole hand of masters, that side takes every trick.
pub inline fn limits(game: Game, position: Position, stake: Stake) -> Limits {
  proved require is_valid(game, position)
  claim result.has(score(game, position, :first))
  claim position.tricks_left() > 0 or result.at_least == result.at_most

  trumps = live(position.hands) & game.trumps
  if trumps == 0 {
    return Limits { at_least: stake.penalties, at_most: stake.rewards }
  }

  firsts = trumps & game.held_by(:first, position.hands)
  is_first = has(firsts, highest(trumps))
  opposing = if is_first { trumps & ~firsts } else { firsts }
  masters = if opposing == 0 { trumps } else { trumps & above(highest(opposing)) }
  takes_all = position.hands.any(hand => hand & ~masters == 0)
  settled = if takes_all { stake } else { Stake.of_cards(game.scoring, masters) }
  taken = if is_first { settled.total() } else { 0 }
  open = stake.without(settled)
  Limits { at_least: taken + open.penalties, at_most: taken + open.rewards }
}
