// Goes through a deal's record, and finds what every legal card was worth at each turn.
import ./cards { Card, Cards, lowest }
import ./deal { Deal }
import ./game { Game, Position, Seat, Side }
import ./groups { equivalent_groups }
import ./rulebook
import ./solver { Effort, Question }

// How some tricks are divided between the sides.
pub type Split { pub readonly first: Int, pub readonly second: Int, pub readonly available: Int }
  claim @first >= 0, @second >= 0, @first + @second == @available

fn Split.new(first: Int, available: Int) -> Split {
  require 0 <= first <= available
  claim result.first == first and result.available == available

  Split { first, second: available - first, available }
}

pub fn Split.of(self, side: Side) -> Int {
  match side {
    :first => @first
    :second => @second
  }
}

// Equivalent cards, and the tricks that playing one guarantees to the player's side. That's over
// the whole deal, so it counts those already taken.
pub data Choice { cards: Cards, tricks: Size }

pub data Turn {
  seat: Seat,
  choices: List<Choice>,
  played: Card?,         // This is none if the record stops here.
  winner: Seat? = none,  // Who took the trick, if this turn completed it.
}

// Returns the tricks that the side could guarantee before the play.
pub fn Turn.guaranteed(self) -> Size {
  claim every choice in @choices { choice.tricks <= result }
  claim any choice in @choices { choice.tricks == result }

  best = @choices.max_by(choice => choice.tricks) else panic("a player always has a legal card")
  best.tricks
}

// Returns how many tricks the play gave away, or none if it wasn't a mistake.
pub fn Turn.mistake(self) -> Int? {
  // A play is marked exactly when another legal card would have guaranteed more.
  claim (result is not none)
    == (@chosen() is some(chosen) and any other in @choices { other.tricks > chosen.tricks })
  claim if result is some(lost) {
    @chosen() is some(chosen) and chosen.tricks + lost == @guaranteed()
  }

  chosen = try @chosen()
  lost = @guaranteed() - chosen.tricks
  if lost > 0 { lost } else { none }
}

fn Turn.chosen(self) -> Choice? {
  claim (result is none) == (@played is none)
  claim if result is some(choice) {
    @choices.has(choice) and @played is some(card) and cards.has(choice.cards, card)
  }

  card = try @played
  @choices.first_where(choice => cards.has(choice.cards, card))
    else panic("a deal's plays are legal")
}

pub data Review {
  best_play: Split,   // From the first card on.
  turns: List<Turn>,  // One for each card played, and one more if the deal isn't over.
  taken: Split,       // When the record stops.
  outcome: Split,     // With best play from there.
}

pub fn review(deal: Deal, effort: Effort = Effort {}) -> Review {
  available = deal.start.tricks_left()
  var position = copy deal.start, taken = Split(0, 0)
  var turns = List<Turn>(), questions = List<Question>()
  while position.tricks_left() > 0 {
    invariant rulebook.is_valid(deal.game, position)
    invariant position == rulebook.replayed(deal.game, deal.start, deal.plays, turns.size)

    var turn = Turn { seat: position.trick.turn, choices: [], played: deal.plays.get(turns.size) }
    for group in equivalent_groups(deal.game, position) {
      turn.choices.push(Choice { cards: group, tricks: 0 })
      if turn.has_played(group) { continue }
      var next = copy position
      so_far = taken.after(deal.game, next.play(deal.game, lowest(group)))
      questions.push(Question { position: next, taken: so_far.first })
    }

    if turn.played is some(card) {
      proof rulebook.play_stays_valid(deal.game, position, card)
      turn.winner = position.play(deal.game, card)
    }

    taken = taken.after(deal.game, turn.winner)
    turns.push(turn)
    if turn.played is none { break }
  }

  var answers = solver.solve(deal.game, deal.start.hands, questions, effort)

  // A card that was played needs no search, as it's worth what the next turn's best card is.
  var ahead = taken, outcome = taken
  for edit turn in reverse turns {
    side = deal.game.sides[turn.seat]
    for at in reverse 0..turn.choices.size {
      split = if turn.has_played(turn.choices[at].cards) {
        ahead
      } else {
        Split(answers.pop() else panic("each question has an answer"), available)
      }

      turn.choices[at].tricks = split.of(side)
    }

    best = turn.guaranteed()
    ahead = Split(if side == :first { best } else { available - best }, available)
    if turn.played is none { outcome = ahead }
  }

  Review { best_play: ahead, turns, taken, outcome }
}

fn Turn.has_played(self, group: Cards) -> Bool { @played is some(card) and cards.has(group, card) }

// Adds the trick that a play has completed, if any.
fn Split.after(self, game: Game, winner: Seat?) -> Split {
  seat = winner else return self
  Split(@first + Int(game.sides[seat] == :first), @available + 1)
}
