// Goes through a deal's record, and finds what every legal card was worth at each turn.
import ./cards { Card, Cards, lowest }
import ./deal { Deal }
import ./game { Game, Seat }
import ./groups { equivalent_groups }
import ./rulebook
import ./solver { Effort, Question }
import ./standing { Split, Standing, history }

// Equivalent cards, and the tricks that playing one guarantees to the player's side. That's over
// the whole deal, so it counts those already taken.
pub data Choice { cards: Cards, tricks: Size }

pub data Turn {
  seat: Seat,
  choices: List<Choice>,
  played: Card?,         // This is none if the record stops here.
  winner: Seat? = none,  // Who took the trick, if this turn completed it.
}

// Returns the tricks that the side could guarantee before the play.
pub fn Turn.guaranteed(self) -> Size {
  claim every choice in @choices { choice.tricks <= result }
  claim any choice in @choices { choice.tricks == result }

  best = @choices.max_by(choice => choice.tricks) else panic("a player always has a legal card")
  best.tricks
}

// Returns how many tricks the play gave away, or none if it wasn't a mistake.
pub fn Turn.mistake(self) -> Int? {
  // A play is marked exactly when another legal card would have guaranteed more.
  claim (result is not none)
    == (@chosen() is some(chosen) and any other in @choices { other.tricks > chosen.tricks })
  claim if result is some(lost) {
    @chosen() is some(chosen) and chosen.tricks + lost == @guaranteed()
  }

  chosen = try @chosen()
  lost = @guaranteed() - chosen.tricks
  if lost > 0 { lost } else { none }
}

fn Turn.chosen(self) -> Choice? {
  claim (result is none) == (@played is none)
  claim if result is some(choice) {
    @choices.has(choice) and @played is some(card) and cards.has(choice.cards, card)
  }

  card = try @played
  @choices.first_where(choice => cards.has(choice.cards, card))
    else panic("a deal's plays are legal")
}

pub data Review {
  best_play: Split,   // From the first card on.
  turns: List<Turn>,  // One for each card played, and one more if the deal isn't over.
  taken: Split,       // When the record stops.
  outcome: Split,     // With best play from there.
}

// The tricks that the first side takes in all, for each question that the search was asked.
type Answers = Map<Question, Int>

pub fn review(deal: Deal, effort: Effort = Effort {}) -> Review {
  standings = history(deal)
  questions = questions_about(deal, standings)
  totals = solver.solve(deal.game, deal.start.hands, questions, effort)
  var answers = Answers()
  for i, question in questions { answers[question] = totals[i] }
  review_with(deal, standings, answers)
}

// A card that was played needs no search, as it's worth what the next turn's best card is.
fn questions_about(deal: Deal, standings: [Standing]) -> List<Question> {
  proved require standing.is_history(deal, standings)

  var questions = List<Question>()
  for i, now in standings {
    proof standing.history_is_legal(deal, standings, i)
    for group in equivalent_groups(deal.game, now.position) {
      if is_among(deal.plays.get(i), group) { continue }
      questions.push(question_after(deal.game, now, group))
    }
  }

  questions
}

fn is_among(played: Card?, group: Cards) -> Bool { played is some(card) and cards.has(group, card) }

fn question_after(game: Game, now: Standing, group: Cards) -> Question {
  next = now.after(game, lowest(group))
  Question { position: next.position, taken: next.taken.first }
}

// Works back from the end of the record.
fn review_with(deal: Deal, standings: [Standing], answers: Answers) -> Review {
  proved require standing.is_history(deal, standings)

  last = standings[deal.plays.size]
  var turns = List<Turn>(), outcome = last.taken
  proof standing.history_is_legal(deal, standings, deal.plays.size)
  if last.position.tricks_left() > 0 {
    choices = value_choices(deal.game, last, none, outcome, answers)
    turns.push(Turn { seat: last.position.trick.turn, choices, played: none })
    outcome = split_before(deal.game, last, turns[0])
  }

  var ahead = outcome
  for i, played in reverse deal.plays {
    now = standings[i]
    proof standing.history_is_legal(deal, standings, i)
    choices = value_choices(deal.game, now, played, ahead, answers)
    turn = Turn { seat: now.position.trick.turn, choices, played, winner: standings[i + 1].winner }
    ahead = split_before(deal.game, now, turn)
    turns.insert(0, turn)
  }

  Review { best_play: ahead, turns, taken: last.taken, outcome }
}

// `ahead` is how best play divides the tricks after the card that was played.
fn value_choices(
  game: Game,
  now: Standing,
  played: Card?,
  ahead: Split,
  answers: Answers,
) -> List<Choice> {
  proved require rulebook.is_valid(game, now.position)

  equivalent_groups(game, now.position).map(group => {
    split = if is_among(played, group) { ahead } else { answer_for(game, now, group, answers) }
    Choice { cards: group, tricks: split.of(now.side_to_play(game)) }
  })
}

fn answer_for(game: Game, now: Standing, group: Cards, answers: Answers) -> Split {
  total = answers.get(question_after(game, now, group)) else panic("each question has an answer")
  Split(:first, total, now.available())
}

fn split_before(game: Game, now: Standing, turn: Turn) -> Split {
  Split(now.side_to_play(game), turn.guaranteed(), now.available())
}
