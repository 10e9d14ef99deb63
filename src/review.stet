// Goes through a deal's record, and finds what every legal card was worth at each turn.
part proofs/review

import ./best_play
import ./cards { Card, Cards, has, lowest }
import ./deal { Deal }
import ./game { Game, Seat, Side }
import ./groups { equivalent_groups }
import ./question { Question, are_exact, are_from, can_arise, play_can_arise }
import ./rulebook
import ./solver { Effort }
import ./standing { Split, Standing, history }
import ./symmetry

// Equivalent cards, and the score that playing one guarantees to the player's side. That's over
// the whole deal, so it counts those already taken.
pub data Choice { cards: Cards, score: Int }

pub data Turn {
  seat: Seat,
  hand: Cards,  // All that the player holds, whether it's legal or not.
  choices: List<Choice>,
  played: Card?,         // This is none if the record stops here.
  winner: Seat? = none,  // Who took the trick, if this turn completed it.
  worth: Int = 0,        // What that trick added to their score.
}

// Returns the score that the side could guarantee before the play.
pub fn Turn.guaranteed(self) -> Int {
  claim every choice in @choices { choice.score <= result }
  claim any choice in @choices { choice.score == result }

  best = @choices.max_by(choice => choice.score) else panic("a player always has a legal card")
  best.score
}

pub spec fn is_shown(choices: [Choice], card: Card, score: Int) -> Bool {
  any choice in choices { choice.score == score and has(choice.cards, card) }
}

// Returns the legal cards that guarantee just this score.
pub fn Turn.cards_scoring(self, score: Int) -> Cards {
  claim every card in 0..64 { has(result, card) == is_shown(@choices, card, score) }

  var found: Cards = 0
  for choice in @choices {
    if choice.score == score { found |= choice.cards }
  }

  found
}

// Whether the player holds two or more of a suit, and each of them is legal and has this score.
// A duty to beat can make only some of them legal.
pub fn Turn.is_whole_suit(self, suit: Cards, score: Int) -> Bool {
  claim result
    == ((@hand & suit).count_ones() >= 2 and every card in 0..64 {
      if has(@hand, card) and has(suit, card) { is_shown(@choices, card, score) }
    })

  held = @hand & suit
  held.count_ones() >= 2 and held & ~@cards_scoring(score) == 0
}

// Returns how much the play gave away, or none if it wasn't a mistake.
pub fn Turn.mistake(self) -> Int? {
  // A play is marked exactly when another legal card would have guaranteed more.
  claim (result is not none)
    == (@chosen() is some(chosen) and any other in @choices { other.score > chosen.score })
  claim if result is some(lost) {
    @chosen() is some(chosen) and chosen.score + lost == @guaranteed()
  }

  chosen = try @chosen()
  lost = @guaranteed() - chosen.score
  if lost > 0 { lost } else { none }
}

fn Turn.chosen(self) -> Choice? {
  claim (result is none) == (@played is none)
  claim if result is some(choice) {
    @choices.has(choice) and @played is some(card) and has(choice.cards, card)
  }

  card = try @played
  @choices.first_where(choice => has(choice.cards, card)) else panic("a deal's plays are legal")
}

pub data Review {
  best_play: Split,   // From the first card on.
  turns: List<Turn>,  // One for each card played, and one more if the deal isn't over.
  taken: Split,       // When the record stops.
  outcome: Split,     // With best play from there.
}

// Every legal card is in one group, with the score that it guarantees to its player's side.
pub spec fn are_exact_choices(game: Game, now: Standing, choices: [Choice]) -> Bool {
  groups.are_the_groups(game, now.position, choices.map(choice => choice.cards))
    and every choice in choices { is_exact_choice(game, now, choice) }
}

pub spec fn is_exact_choice(game: Game, now: Standing, choice: Choice) -> Bool {
  every card in 0..64 {
    if has(choice.cards, card) {
      choice.score == now.worth(game, now.side_to_play(game), card)
    }
  }
}

// Each side's number is what that side can be sure of.
pub spec fn is_exact_split(game: Game, now: Standing, split: Split) -> Bool {
  split.first == now.guarantee(game, :first) and split.second == now.guarantee(game, :second)
}

pub spec fn is_exact_turn(deal: Deal, standings: [Standing], i: Int, turn: Turn) -> Bool {
  0 <= i < standings.size
    and turn.seat == standings[i].position.trick.turn
    and turn.hand == standings[i].position.hands[turn.seat]
    and turn.played == deal.plays.get(i)
    and turn.winner == standings.get(i + 1)?.winner
    and turn.worth
      == (if turn.winner is not none and turn.played is some(card) {
        rulebook.trick_worth(deal.game, standings[i].position, card)
      } else {
        0
      })
    and are_exact_choices(deal.game, standings[i], turn.choices)
}

pub spec fn is_exact_review(deal: Deal, standings: [Standing], review: Review) -> Bool {
  last = standings.last() else return false
  review.turns.size == deal.plays.size + Int(last.position.tricks_left() > 0)
    and (every i, turn in review.turns { is_exact_turn(deal, standings, i, turn) })
    and is_exact_split(deal.game, standings[0], review.best_play)
    and review.taken == last.taken
    and is_exact_split(deal.game, last, review.outcome)
}

// A play is marked exactly when it lowers its side's guarantee, and by as much as it does.
pub proof fn mistakes_lower_the_guarantee(deal: Deal, standings: [Standing], i: Int, turn: Turn) {
  require standing.is_history(deal, standings),
    is_exact_turn(deal, standings, i, turn),
    i < deal.plays.size

  spec side = deal.game.sides[turn.seat]
  spec lost = standings[i].guarantee(deal.game, side) - standings[i + 1].guarantee(deal.game, side)
  claim if turn.mistake() returns marked {
    lost >= 0 and marked == if lost > 0 { lost } else { none }
  }

  standing.history_is_legal(deal, standings, i)
  standing.after_a_play(deal.game, standings[i], deal.plays[i], standings[i + 1])
  best_choice_is_the_guarantee(deal.game, standings[i], turn.choices, turn.guaranteed())
}

// Whoever takes a suit's name at its word plays a legal card, and is sure of just that number.
pub proof fn any_card_of_a_whole_suit_will_do(
  deal: Deal,
  standings: [Standing],
  i: Int,
  turn: Turn,
  suit: Cards,
  score: Int,
  card: Card,
) {
  require is_exact_turn(deal, standings, i, turn)

  spec (game, now) = (deal.game, standings[i])

  require has(now.position.hands[now.position.trick.turn], card), has(suit, card)

  claim if turn.is_whole_suit(suit, score) {
    has(now.position.legal(game), card) and now.worth(game, now.side_to_play(game), card) == score
  }
}

// What the first side scores in all, for each question that the search was asked.
type Answers = Map<Question, Int>

spec fn are_exact_answers(game: Game, answers: Answers) -> Bool {
  every question, total in answers { total == question.exact_total(game) }
}

pub fn review(deal: Deal, effort: Effort = Effort {}) -> Review {
  // If the search's answers are exact, so is everything in the review.
  claim if every solver.solve(game, _, asked, _) returned totals {
    are_exact(game, asked, totals)
  } {
    is_exact_review(deal, history(deal), result)
  }

  // They are in a deal with points, unless every trick is the same reward.
  claim if solver.even_reward(deal.game, deal.start.hands) is none {
    is_exact_review(deal, history(deal), result)
  }

  standings = history(deal)
  questions = questions_about(deal, standings)
  totals = solver.solve(deal.game, deal.start.hands, questions, effort)
  var answers = Answers()
  for i, question in questions {
    invariant if are_exact(deal.game, questions, totals) { are_exact_answers(deal.game, answers) }

    answers[question] = totals[i]
  }

  review_with(deal, standings, answers)
}

// A card that was played needs no search, as it's worth what the next turn's best card is.
fn questions_about(deal: Deal, standings: [Standing]) -> List<Question> {
  proved require standing.is_history(deal, standings)
  claim are_from(deal.game, deal.start.hands, result)

  var questions = List<Question>()
  for i, now in standings {
    proof history_can_arise(deal, standings, i)
    proof standing.history_is_legal(deal, standings, i)
    for group in equivalent_groups(deal.game, now.position) {
      invariant are_from(deal.game, deal.start.hands, questions)

      if deal.plays.get(i) is some(played) and has(group, played) { continue }
      prove has(group, lowest(group)) and groups.is_group(deal.game, now.position, group)
      proof play_can_arise(deal.game, deal.start.hands, now.position, lowest(group))
      questions.push(question_after(deal.game, now, lowest(group)))
    }
  }

  questions
}

fn question_after(game: Game, now: Standing, card: Card) -> Question {
  claim if rulebook.is_valid(game, now.position) and has(now.position.legal(game), card) {
    result.exact_total(game) == now.worth(game, :first, card)
  } by {
    best_play.legal_play(game, now.position, card)
  }

  next = now.after(game, card)
  Question { position: next.position, taken: next.taken.first }
}

// Works back from the end of the record.
fn review_with(deal: Deal, standings: [Standing], answers: Answers) -> Review {
  proved require standing.is_history(deal, standings)
  claim if are_exact_answers(deal.game, answers) { is_exact_review(deal, standings, result) }

  last = standings[deal.plays.size]
  var turns = List<Turn>(), outcome = last.taken
  proof standing.history_is_legal(deal, standings, deal.plays.size)
  if last.position.tricks_left() > 0 {
    choices = value_choices(deal.game, last, none, outcome, answers)
    seat = last.position.trick.turn
    turns.push(Turn { seat, hand: last.position.hands[seat], choices, played: none })
    outcome = split_before(deal.game, last, turns[0])
  }

  proof if last.position.tricks_left() == 0 {
    best_play.has_a_card(deal.game, last.position)
    best_play.is_best_choice(deal.game, last.position, :first)
    best_play.is_best_choice(deal.game, last.position, :second)
  }

  var ahead = outcome
  for i, played in reverse deal.plays {
    invariant if are_exact_answers(deal.game, answers) {
      is_exact_split(deal.game, standings[i], ahead)
        and every j, turn in turns { is_exact_turn(deal, standings, i + j, turn) }
    }

    now = standings[i]
    proof standing.history_is_legal(deal, standings, i)
    proof standing.after_a_play(deal.game, now, played, standings[i + 1])
    choices = value_choices(deal.game, now, played, ahead, answers)
    winner = standings[i + 1].winner
    worth = if winner is none { 0 } else { now.position.trick_worth(deal.game, played) }
    seat = now.position.trick.turn
    turn = Turn { seat, hand: now.position.hands[seat], choices, played, winner, worth }
    ahead = split_before(deal.game, now, turn)
    turns.insert(0, turn)
  }

  Review { best_play: ahead, turns, taken: last.taken, outcome }
}

// `ahead` is how best play divides the score after the card that was played.
fn value_choices(
  game: Game,
  now: Standing,
  played: Card?,
  ahead: Split,
  answers: Answers,
) -> List<Choice> {
  proved require rulebook.is_valid(game, now.position)
  spec is_exact = are_exact_answers(game, answers)
    and if played is some(card) { is_worth(game, now, card, ahead) } else { true }
  claim if is_exact { are_exact_choices(game, now, result) }

  all = equivalent_groups(game, now.position)
  var choices = List<Choice>()
  for i, group in all {
    // Each group so far has its choice, with the right number.
    invariant choices.size == i and every j in 0..i { choices[j].cards == all[j] }
    invariant if is_exact {
      every choice in choices { is_exact_choice(game, now, choice) }
    }

    card = if played is some(chosen) and has(group, chosen) { chosen } else { lowest(group) }
    split = if card == played { ahead } else { answer_for(game, now, card, answers) }
    choice = Choice { cards: group, score: split.of(now.side_to_play(game)) }
    proof if is_exact { one_card_stands_for_all(game, now, choice, card) }
    choices.push(choice)
  }

  prove choices.map(choice => choice.cards) == all
  choices
}

fn answer_for(game: Game, now: Standing, card: Card, answers: Answers) -> Split {
  proved require rulebook.is_valid(game, now.position), has(now.position.legal(game), card)
  claim if are_exact_answers(game, answers) { is_worth(game, now, card, result) } by {
    sides_share_a_card(game, now, card)
  }

  total = answers.get(question_after(game, now, card)) else panic("each question has an answer")
  Split(:first, total, now.available(game))
}

fn split_before(game: Game, now: Standing, turn: Turn) -> Split {
  proved require rulebook.is_valid(game, now.position)
  claim if are_exact_choices(game, now, turn.choices) { is_exact_split(game, now, result) }

  best = turn.guaranteed()
  proof if are_exact_choices(game, now, turn.choices) {
    best_choice_is_the_guarantee(game, now, turn.choices, best)
  }

  proof best_play.sides_share_the_score(game, now.position)
  Split(now.side_to_play(game), best, now.available(game))
}
