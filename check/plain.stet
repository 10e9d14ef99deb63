// The search with nothing clever in it, for tests to compare with. It closes up no ranks, counts no
// sure tricks and only remembers exact positions, so it can be proved exact.
import /src/best_play { score, score_by }
import /src/cards { Card, Cards, has, highest, lowest }
import /src/game { Game, Hands, Position, Seat, Trick, live }
import /src/groups { are_equivalent }
import /src/rulebook { is_valid }
import /src/scoring
import /src/symmetry

// What's known of the first side's score from a position between tricks.
data Known { at_least: Int, at_most: Int }

pub type Plain {
  pub readonly game: Game,
  rewards: Game,
  penalties: Game,
  known: Map<(Hands, Seat), Known> = Map(),
}
  claim @game.scoring.is_between(@penalties.scoring, @rewards.scoring)
  claim every key, range in @known {
    position = Position { hands: key.0, trick: Trick.new(key.1) }
    if is_valid(@game, position) {
      range.at_least <= score(@game, position, :first) <= range.at_most
    }
  }

pub fn Plain.new(game: Game) -> Plain {
  claim result.game == game

  Plain {
    game,
    rewards: Game { ..game, scoring: game.scoring.rewards() },
    penalties: Game { ..game, scoring: game.scoring.penalties() },
  }
}

// Returns whether the first side can score `target` from the tricks that are left.
pub fn Plain.reaches(edit self, position: Position, target: Int) -> Bool {
  proved require is_valid(@game, position)
  claim @game == old @game and result == (score(@game, position, :first) >= target)

  if position.trick.table != 0 and position.tricks_left() > 0 {
    return @try_every_card(position, target)
  }

  limits = @limits(position)
  if target <= limits.at_least or target > limits.at_most { return target <= limits.at_least }
  key = (position.hands, position.trick.turn)
  var known = @known.get(key) else limits
  if target <= known.at_least or target > known.at_most { return target <= known.at_least }
  is_reached = @try_every_card(position, target)
  if is_reached { known.at_least = target } else { known.at_most = target - 1 }
  @known[key] = known
  is_reached
}

// At worst the first side takes every penalty and no reward, and at best it's the other way round.
fn Plain.limits(self, position: Position) -> Known {
  proved require is_valid(@game, position)
  claim result.at_least <= score(@game, position, :first) <= result.at_most
  claim position.tricks_left() > 0 or result.at_least == result.at_most

  proof best_play.score_is_between(@game, @penalties.scoring, @rewards.scoring, position, :first)
  proof if position.tricks_left() == 0 {
    best_play.nothing_is_left(@game, position)
    scoring.sum_of_none(@penalties.scoring)
    scoring.sum_of_none(@rewards.scoring)
  }

  Known { at_least: position.at_stake(@penalties), at_most: position.at_stake(@rewards) }
}

fn Plain.try_every_card(edit self, position: Position, target: Int) -> Bool {
  proved require is_valid(@game, position), position.tricks_left() > 0
  claim @game == old @game and result == (score(@game, position, :first) >= target)

  wants = @game.sides[position.trick.turn] == :first
  legal = position.legal(@game)
  proof best_play.is_best_choice(@game, position, :first)
  proof best_play.has_a_card(@game, position)
  var untried = legal
  while untried != 0 {
    invariant @game == old @game and untried & ~legal == 0
    invariant every card in 0..64 {
      if has(legal & ~untried, card) {
        (score_by(@game, position, :first, card) >= target) != wants
      }
    }

    group = group_of(@game, position, likeliest(@game, position, untried))
    card = lowest(group)
    prove has(group, card)
    proof best_play.legal_play(@game, position, card)
    var next = copy position
    is_won = next.play(@game, card) is some(seat) and @game.sides[seat] == :first
    gained = if is_won { position.trick_worth(@game, card) } else { 0 }
    if @reaches(next, target - gained) == wants { return wants }
    untried &= ~group
  }

  not wants
}

// Any order would do. This takes a trick cheaply, or else leads high and discards low.
fn likeliest(game: Game, position: Position, options: Cards) -> Card {
  require options != 0
  claim has(options, result)

  trick = position.trick
  if trick.table == 0 { return highest(options) }
  is_losing = game.sides[trick.winner] != game.sides[trick.turn]
  wanted = if is_losing { options & trick.beaters } else { 0 }
  lowest(
    if wanted != 0 {
      wanted
    } else if options & ~game.trumps != 0 {
      options & ~game.trumps
    } else {
      options
    }
  )
}

// Returns the legal cards that are equivalent to this one.
fn group_of(game: Game, position: Position, card: Card) -> Cards {
  proved require is_valid(game, position), has(position.legal(game), card)
  claim every other in 0..64 {
    if has(result, other) {
      has(position.legal(game), other)
        and score_by(game, position, :first, other) == score_by(game, position, :first, card)
    }
  }

  others = live(position.hands) & ~position.hands[position.trick.turn]
  under = others & cards.below(card)
  bottom = if under == 0 { 0 } else { highest(under) + 1 }
  alike = game.scoring.worth_the_same(card, position.legal(game) & game.suit_of[card])
  group = cards.equivalents(bottom, alike, others)
  proof {
    groups.others_are_in_the_way(game, position)
    rulebook.suit_of_card(game, live(position.hands), card)
    prove every other in 0..64 {
      if has(under, other) { other < bottom }
    }

    prove has(alike, card) and has(group, card)
    prove every other in 0..64 {
      if has(group, other) {
        game.suit_of[other] == game.suit_of[card]
          and game.scoring.cards[other] == game.scoring.cards[card]
      }
    }

    prove every other in 0..64 {
      if has(group, other) {
        every between in 0..64 {
          if card < between < other or other < between < card { not has(others, between) }
        }
      }
    }

    prove every other in 0..64 {
      if has(group, other) { are_equivalent(game, position, card, other) }
    } by {
      groups.nothing_is_between(game, position, card, other)
    }

    prove every other in 0..64 {
      if has(group, other) {
        score_by(game, position, :first, other) == score_by(game, position, :first, card)
      }
    } by {
      symmetry.equivalent_cards_take_the_same(game, position, card, other, :first)
    }
  }

  group
}
