// Goes through a deal's record, and finds what every legal card was worth at each turn.
import ./cards { Card, Cards, lowest }
import ./deal { Deal }
import ./game { Game, Position, Seat, Side, live }
import ./search { Solver }

// How some tricks are divided between the sides.
pub type Split { pub readonly first: Int, pub readonly second: Int, pub readonly available: Int }
  claim @first >= 0, @second >= 0, @first + @second == @available

fn Split.new(first: Int, available: Int) -> Split {
  require 0 <= first <= available
  claim result.first == first and result.available == available

  Split { first, second: available - first, available }
}

pub fn Split.of(self, side: Side) -> Int {
  match side {
    :first => @first
    :second => @second
  }
}

// Equivalent cards, and the tricks that playing one guarantees to the player's side. That's over
// the whole deal, so it counts those already taken.
pub data Choice { cards: Cards, tricks: Size }

pub data Turn {
  seat: Seat,
  choices: List<Choice>,
  played: Card?,         // This is none if the record stops here.
  winner: Seat? = none,  // Who took the trick, if this turn completed it.
}

// Returns the tricks that the side could guarantee before the play.
pub fn Turn.guaranteed(self) -> Size {
  claim every choice in @choices { choice.tricks <= result }
  claim any choice in @choices { choice.tricks == result }

  best = @choices.max_by(choice => choice.tricks) else panic("a player always has a legal card")
  best.tricks
}

// Returns how many tricks the play gave away, or none if it wasn't a mistake.
pub fn Turn.mistake(self) -> Int? {
  // A play is marked exactly when another legal card would have guaranteed more.
  claim (result is not none)
    == (@chosen() is some(chosen) and any other in @choices { other.tricks > chosen.tricks })
  claim if result is some(lost) {
    @chosen() is some(chosen) and chosen.tricks + lost == @guaranteed()
  }

  chosen = try @chosen()
  lost = @guaranteed() - chosen.tricks
  if lost > 0 { lost } else { none }
}

fn Turn.chosen(self) -> Choice? {
  claim (result is none) == (@played is none)
  claim if result is some(choice) {
    @choices.has(choice) and @played is some(card) and cards.has(choice.cards, card)
  }

  card = try @played
  @choices.first_where(choice => cards.has(choice.cards, card))
    else panic("a deal's plays are legal")
}

pub data Review {
  best_play: Split,   // From the first card on.
  turns: List<Turn>,  // One for each card played, and one more if the deal isn't over.
  taken: Split,       // When the record stops.
  outcome: Split,     // With best play from there.
}

pub fn review(deal: Deal) -> Review {
  available = deal.start.tricks_left()
  var solver = Solver.new(deal.game, deal.start.hands), position = copy deal.start
  best_play = Split(solver.first_side_tricks(position, available / 2), available)

  var turns = List<Turn>(), taken = Split(0, 0), outcome = best_play
  while position.tricks_left() > 0 {
    var turn = Turn { seat: position.trick.turn, choices: [], played: deal.plays.get(turns.size) }
    expected = outcome.first
    for group in equivalent_groups(deal.game, position) {
      var next = copy position
      so_far = taken.after(deal.game, next.play(deal.game, lowest(group)))
      to_come = solver.first_side_tricks(next, expected - so_far.first)
      split = Split(so_far.first + to_come, available)
      turn.choices.push(Choice { cards: group, tricks: split.of(deal.game.sides[turn.seat]) })
      if turn.played is some(card) and cards.has(group, card) { outcome = split }
    }

    if turn.played is some(card) { turn.winner = position.play(deal.game, card) }
    taken = taken.after(deal.game, turn.winner)
    turns.push(turn)
    if turn.played is none { break }
  }

  Review { best_play, turns, taken, outcome }
}

// Adds the trick that a play has completed, if any.
fn Split.after(self, game: Game, winner: Seat?) -> Split {
  seat = winner else return self
  Split(@first + Int(game.sides[seat] == :first), @available + 1)
}

// Divides the legal cards into groups of equivalent ones, from the highest bits down.
fn equivalent_groups(game: Game, position: Position) -> List<Cards> {
  others = live(position.hands) & ~position.hands[position.trick.turn]
  var groups = List<Cards>()
  game.each_group(position.legal(game), others, (_, group) => groups.insert(0, group))
  groups
}
