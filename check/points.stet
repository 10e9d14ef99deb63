// Checks the search for points, on a random deal.
import random { Rng }
import /src/cards { max_cards }
import /src/game { Follow, Game, Hands, seat_count }
import /src/points/point_solver { Settings }
import /src/question { Question, are_from }
import /src/scoring { Scoring }
import /src/solver { Effort }
import ./answers { any_effort, ask_through_a_play, compare_with_plain }
import ./deals

// Rewards, penalties or both, on all of the cards, some or none.
fn any_scoring(edit rng: Rng) -> Scoring {
  most = [1, 3, 11, scoring.most_points][rng.below(4)]
  (low, high) = [(0, most), (-most, 0), (-most, most)][rng.below(3)]
  share = [0.0, 0.3, 0.6, 1.0][rng.below(4)]
  var drawn = Scoring {}
  for edit points in drawn.cards {
    if rng.chance(share) { points = rng.between(low, high) }
  }

  if rng.chance(0.5) { drawn.trick = rng.between(-most, most) }
  if rng.chance(0.5) { drawn.last_trick = rng.between(-most, most) }
  drawn
}

// Returns a deal in points, and a question for every legal card in a random play of it.
fn any_questions(
  follow: Follow,
  hand_size: Int,
  suit_count: Int?,
  edit rng: Rng,
) -> (Game, Hands, List<Question>) {
  claim are_from(result.0, result.1, result.2)

  (rules, sides) = (deals.any_rules(follow, edit rng), deals.any_sides(edit rng))
  (drawn, dealt) = deals.any_deal(rules, sides, [hand_size; seat_count], edit rng, suit_count)
  game = Game { ..drawn, scoring: any_scoring(edit rng) }
  var questions = List<Question>()
  ask_through_a_play(
    game,
    deals.start(game, dealt, rng.below(seat_count)),
    edit rng,
    edit questions,
  )
  (game, dealt, questions)
}

// Returns what's wrong with the first answer that differs from the plain search's.
pub fn find_wrong_points(
  seed: Int,
  follow: Follow,
  hand_size: Int,
  suit_count: Int? = none,
) -> Text? {
  var rng = random.new(seed)
  (game, dealt, questions) = any_questions(follow, hand_size, suit_count, edit rng)
  compare_with_plain(game, dealt, questions, any_effort(edit rng))
}

// The same for a deal of four suits that's too large for the plain search. It's solved for each
// side in turn, and their points have to total what's at stake. Then every trick is made worth the
// same, and the answers have to be those of the search for tricks.
pub fn find_wrong_total(seed: Int, hand_size: Int) -> Text? {
  var rng = random.new(seed)
  (game, dealt, questions) = any_questions(:suit, hand_size, 4, edit rng)
  workers = rng.between(2, 5)
  [a, b, c, d] = game.sides
  swapped = Game { ..game, sides: [a.other(), b.other(), c.other(), d.other()] }
  even = Game { ..game, scoring: Scoring { cards: [2; max_cards], trick: -3 } }
  first = point_solver.solve(game, dealt, questions, workers, Settings {})
  second = point_solver.solve(swapped, dealt, questions, workers, Settings {})
  fives = point_solver.solve(even, dealt, questions, workers, Settings {})
  tricks =
    solver.solve(Game { ..game, scoring: scoring.in_tricks }, dealt, questions, Effort { workers })
  for i, Question { position, taken } in questions {
    if first[i] + second[i] - 2 * taken != position.at_stake(game) {
      return "the sides' points don't total what's at stake in {position}, in {game}"
    }

    if fives[i] - taken != 5 * (tricks[i] - taken) {
      return "the points aren't five for each trick in {position}, in {even}"
    }
  }

  none
}
