// Finds the points of many positions from one deal.
import ./game { Game, Hands }
import ./point_search { PointSearcher }
import ./solver { Effort, Question }

// Returns the points that the first side takes in all, for each question.
pub fn solve(game: Game, dealt: Hands, questions: [Question], effort: Effort) -> List<Int> {
  var searcher = PointSearcher.new(game, dealt, effort.shelf_slots), totals = List<Int>()
  for Question { position, taken } in questions {
    guess = totals.last() else (taken + position.at_stake(game) / 2)
    totals.push(taken + searcher.solve(position, guess - taken))
  }

  totals
}
