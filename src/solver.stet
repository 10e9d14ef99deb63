// Chooses which of the two searches answers the questions about a deal.
import ./cards
import ./game { Game, Hands, live, seat_count }
import ./points/point_solver
import ./question { Question, are_exact, are_from }
import ./scoring
import ./tricks/trick_solver

// These change the time and the memory that a deal takes, and no answer.
pub data Effort {
  workers: Int = 1,
  tricks: trick_solver.Settings = trick_solver.Settings {},
  points: point_solver.Settings = point_solver.Settings {},
} where workers >= 1

// Returns what the first side scores in all, for each question. They're answered roughly in order,
// and it's quickest if neighbors have much the same answer.
pub fn solve(game: Game, dealt: Hands, questions: [Question], effort: Effort) -> List<Int> {
  proved require game.counts_tricks() or are_from(game, dealt, questions)
  claim result.size == questions.size
  claim if even_reward(game, dealt) is none { are_exact(game, questions, result) }
  claim if game.counts_tricks() {
    every i in 0..questions.size {
      0 <= result[i] - questions[i].taken <= questions[i].position.tricks_left()
    }
  }

  if game.counts_tricks() {
    return trick_solver.solve(game, dealt, questions, effort.workers, effort.tricks)
  }

  worth = even_reward(game, dealt)
    else return point_solver.solve(game, dealt, questions, effort.workers, effort.points)

  without_points = Game { ..game, scoring: scoring.in_tricks }
  in_tricks = questions.map(question => Question { ..question, taken: question.taken / worth })
  counts = trick_solver.solve(without_points, dealt, in_tricks, effort.workers, effort.tricks)
  List.filled_by(questions.size, i => questions[i].taken + worth * (counts[i] - in_tricks[i].taken))
}

// Returns what each trick is worth, if every dealt card has the same points, the last trick adds
// nothing, and a trick is worth more than 0. The search for tricks is then used, since it's far
// quicker.
pub fn even_reward(game: Game, dealt: Hands) -> Int? {
  claim if game.counts_tricks() { result == 1 }

  // No other deal escapes the search that's proved.
  claim if result is some(worth) {
    worth > 0 and game.scoring.last_trick == 0 and every card in 0..64 {
      if cards.has(live(dealt), card) {
        seat_count * game.scoring.cards[card] + game.scoring.trick == worth
      }
    }
  }

  if game.counts_tricks() { return 1 }
  worth = try game.scoring.of_every_trick(live(dealt))
  if worth > 0 { worth } else { none }
}
