// What the checks of both searches share: the questions to ask, the effort to answer them with, and
// the comparison of the answers with the plain search's.
import random { Rng }
import /src/cards
import /src/game { Game, Hands, Position }
import /src/question { Question, are_from, can_arise, play_can_arise }
import /src/rulebook { is_valid }
import /src/solver { Effort }
import ./deals
import ./plain { Plain }

// One to five workers, with settings that bring about in a small deal what's usual in a large one.
pub fn any_effort(edit rng: Rng) -> Effort {
  var effort = Effort { workers: rng.between(1, 5) }

  // In tricks, rounds are often so short that every search is paused many times. The table may keep
  // filling up, and players often try passing far later than it pays to.
  effort.tricks.shift = [1, 30, 8000][rng.below(3)]
  if rng.chance(0.1) { effort.tricks.capacity = 300 }
  effort.tricks.pass_from = [2, 2, 3, effort.tricks.pass_from][rng.below(4)]

  // In points, the tables are often so small that most patterns share a row.
  if rng.chance(0.2) { effort.points.shelf_slots = 256 }
  effort
}

// Solves the questions, and returns what's wrong with the first answer that differs from the plain
// search's.
pub fn compare_with_plain(
  game: Game,
  dealt: Hands,
  questions: [Question],
  effort: Effort,
) -> Text? {
  proved require are_valid(game, questions),
    game.counts_tricks() or are_from(game, dealt, questions)

  var plain = Plain.new(game)
  for i, total in solver.solve(game, dealt, questions, effort) {
    Question { position, taken } = questions[i]
    if not plain.reaches(position, total - taken) or plain.reaches(position, total - taken + 1) {
      return "the first side doesn't score just {total - taken} in {position}, in {game}"
    }
  }

  none
}

// Adds a question for every legal card in a random play of the deal.
pub fn ask_through_a_play(
  game: Game,
  start: Position,
  edit rng: Rng,
  edit questions: List<Question>,
) {
  proved require is_valid(game, start), are_valid(game, questions)
  claim are_valid(game, questions)
  claim if (old questions).is_empty() { are_from(game, start.hands, questions) }

  var position = copy start
  while position.tricks_left() > 0 {
    invariant can_arise(game, start.hands, position) and are_valid(game, questions)

    for card in 0..cards.max_cards {
      invariant if (old questions).is_empty() { are_from(game, start.hands, questions) }

      if not cards.has(position.legal(game), card) { continue }

      // The tricks taken are made up, to vary the solver's guesses.
      questions.push(Question {
        position: after(game, start.hands, position, card),
        taken: rng.below(2),
      })
    }

    position = after(game, start.hands, position, deals.any_card(position.legal(game), edit rng))
  }
}

pub spec fn are_valid(game: Game, questions: [Question]) -> Bool {
  every question in questions { is_valid(game, question.position) }
}

fn after(game: Game, dealt: Hands, position: Position, card: cards.Card) -> Position {
  proved require can_arise(game, dealt, position), cards.has(position.legal(game), card)
  claim can_arise(game, dealt, result) by { play_can_arise(game, dealt, position, card) }

  var next = copy position
  _ = next.play(game, card)
  next
}
