import /src/cards { highest, lowest }
import /src/deal

const hands = "hand N: AS 2S\nhand E: KS 3S\nhand S: QS 4S\nhand W: JS 5S\n"

fn first_choice(game: Game, position: Position, edit habits: Habits) -> Card {
  var promises: Scores = [0; cards.max_cards]
  habits.rank(game, position, position.legal(game), edit promises)
  card_scores.best_of(promises, position.legal(game))
}

test "a card that succeeded after another failed is tried first the next time" {
  given = deal.parse("{hands}trick-points: -1")
  hand = given.start.hands[0]
  good = each(highest(hand), lowest(hand))
  var habits = Habits.new(given.game, given.start.hands)
  habits.learn(given.game, given.start, good, hand & ~only(good))
  expect first_choice(given.game, given.start, edit habits) == good
}

test "with nothing learned, the last player takes a reward and ducks a penalty" {
  points = each(10, -10)
  given = deal.parse("{hands}points {points}: KS\nlead: E\nplay: KS 4S 5S")
  var position = copy given.start
  for card in given.plays { _ = position.play(given.game, card) }
  var habits = Habits.new(given.game, given.start.hands)
  (ace, two) = (highest(given.start.hands[0]), lowest(given.start.hands[0]))
  expect first_choice(given.game, position, edit habits) == if points > 0 { ace } else { two }
}
