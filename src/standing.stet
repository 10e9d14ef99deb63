// How a deal stands before each card of its record.
import ./best_play { score, score_by }
import ./cards { Card, has }
import ./deal { Deal }
import ./game { Game, Position, Seat, Side }
import ./rulebook { at_stake, gain, is_valid, replayed, taker }

// How some tricks or points are divided between the sides.
pub type Split { pub readonly first: Int, pub readonly second: Int, pub readonly available: Int }
  claim @first + @second == @available

// Gives a side its share, and the other side the rest.
pub fn Split.new(side: Side, share: Int, available: Int) -> Split {
  claim result.of(side) == share and result.available == available

  first = if side == :first { share } else { available - share }
  Split { first, second: available - first, available }
}

pub fn Split.of(self, side: Side) -> Int {
  match side {
    :first => @first
    :second => @second
  }
}

// A position, and what was scored before it. `winner` is who took a trick with the last card.
pub data Standing { position: Position, taken: Split, winner: Seat? = none }

pub fn Standing.available(self, game: Game) -> Int { @taken.available + @position.at_stake(game) }

pub fn Standing.side_to_play(self, game: Game) -> Side { game.sides[@position.trick.turn] }

// The score that a side can be sure of over the whole deal.
pub spec fn Standing.guarantee(self, game: Game, side: Side) -> Int {
  @taken.of(side) + score(game, @position, side)
}

// The same, if this card is played next.
pub spec fn Standing.worth(self, game: Game, side: Side, card: Card) -> Int {
  @taken.of(side) + score_by(game, @position, side, card)
}

pub spec fn Standing.leads_to(self, game: Game, card: Card, next: Standing) -> Bool {
  next.position == rulebook.after(game, @position, card)
    and next.winner == taker(game, @position, card)
    and every side: Side {
      next.taken.of(side) == @taken.of(side) + gain(game, @position, side, card)
    }
}

pub fn Standing.after(self, game: Game, card: Card) -> Standing {
  claim @leads_to(game, card, result)

  var position = copy @position
  winner = position.play(game, card) else return Standing { position, taken: @taken }
  (side, worth) = (game.sides[winner], @position.trick_worth(game, card))
  Standing {
    position,
    taken: Split(side, @taken.of(side) + worth, @taken.available + worth),
    winner,
  }
}

// Nothing is taken at first, and then each card leads from one standing to the next.
pub spec fn is_history(deal: Deal, standings: [Standing]) -> Bool {
  standings.size == deal.plays.size + 1
    and standings[0].position == deal.start
    and standings[0].taken.first == 0
    and standings[0].taken.second == 0
    and every i, card in deal.plays { standings[i].leads_to(deal.game, card, standings[i + 1]) }
}

// Returns the standing before each card that was played, and one more after the last.
pub fn history(deal: Deal) -> List<Standing> {
  claim is_history(deal, result)

  var standings: List<Standing> = [Standing { position: deal.start, taken: Split(:first, 0, 0) }]
  for i, card in deal.plays { standings.push(standings[i].after(deal.game, card)) }

  standings
}

// A legal play leaves the total as it was, and the card is worth what's guaranteed after it.
pub proof fn after_a_play(game: Game, standing: Standing, card: Card, next: Standing) {
  require is_valid(game, standing.position), has(standing.position.legal(game), card)
  require standing.leads_to(game, card, next)
  claim is_valid(game, next.position)
  claim next.taken.available + at_stake(game, next.position)
    == standing.taken.available + at_stake(game, standing.position)
  claim every side: Side {
    next.guarantee(game, side) == standing.worth(game, side, card)
  }

  best_play.legal_play(game, standing.position, card)
  best_play.stake_after(game, standing.position, card)
  prove next.taken.of(:first) + next.taken.of(:second) == next.taken.available
}

pub proof fn history_is_legal(deal: Deal, standings: [Standing], i: Int) {
  require is_history(deal, standings), 0 <= i < standings.size

  spec (position, taken) = (standings[i].position, standings[i].taken)
  claim position == replayed(deal.game, deal.start, deal.plays, i) and is_valid(deal.game, position)
  claim taken.available + at_stake(deal.game, position) == at_stake(deal.game, deal.start)
  claim if i < deal.plays.size { has(position.legal(deal.game), deal.plays[i]) }

  if i > 0 {
    history_is_legal(deal, standings, i - 1)
    after_a_play(deal.game, standings[i - 1], deal.plays[i - 1], standings[i])
  }
}
