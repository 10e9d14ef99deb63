import ./cards { highest, lowest }
import ./deal

const hands = "hand N: AS 2S\nhand E: KS 3S\nhand S: QS 4S\nhand W: JS 5S\n"

fn first_choice(given: deal.Deal, habits: Habits) -> Text {
  leads = [highest(given.start.hands[0]), lowest(given.start.hands[0])]
  given.card_name(
    leads.max_by(card => habits.promise(given.game, given.start, card)) else panic("there are two")
  )
}

test "a card that succeeded after another failed is tried first the next time" {
  given = deal.parse("{hands}trick-points: -1")
  hand = given.start.hands[0]
  good = each(highest(hand), lowest(hand))
  var habits = Habits.new(given.game, given.start.hands)
  habits.learn(given.game, given.start, good, hand & ~only(good))
  expect first_choice(given, habits) == given.card_name(good)
}

test "with nothing learned, the last player takes a reward and ducks a penalty" {
  points = each(10, -10)
  given = deal.parse("{hands}points {points}: KS\nlead: E\nplay: KS 4S 5S")
  var position = copy given.start
  for card in given.plays { _ = position.play(given.game, card) }
  (habits, hand) = (Habits.new(given.game, given.start.hands), given.start.hands[0])
  (ace, two) = (highest(hand), lowest(hand))
  expect (habits.promise(given.game, position, ace) > habits.promise(given.game, position, two))
    == (points > 0)
}
