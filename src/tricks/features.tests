import random
import /src/deal
import /src/model { Sample }

type HandSize = Int where 1 <= it <= game.max_hand

fn expect_rising(found: [Int], first: Int, end: Int) {
  expect found.is_sorted() and Set.of(found).size == found.size
  expect found.all(feature => first <= feature < end)
}

test "no two groups of features overlap, and all have weights" (seed: Int, size: HandSize) {
  given = deal.parse(Sample.random(seed, size).file())
  var position = copy given.start, rng = random.new(seed)
  goal = Goal { hands: position.hands, tricks_left: size, target: rng.between(1, size) }
  for place in 0..seat_count {
    trick = position.trick
    view = View.new(given.game, goal, trick.turn, trick.table)
    outlook = look_ahead(given.game, goal.hands, trick, trick.turn, place)
    var options = List<Card>(), shared = List<Int>(), own = List<Int>()
    cards.each_card(position.legal(given.game), card => options.push(card))
    card = rng.choice(options) else panic("no legal card")
    if place == 0 {
      of_leader(given.game, given.game.suit_ends(), view, feature => shared.push(feature))
      of_lead(given.game, goal, view, card, feature => own.push(feature))
      expect_rising(shared, 0, first_of_lead)
      expect_rising(own, first_of_lead, lead_count)
    } else {
      of_replier(given.game, view, trick, place, outlook, feature => shared.push(feature))
      of_reply(given.game, view, trick, place, outlook, card, feature => own.push(feature))
      expect_rising(shared, 0, first_of_reply)
      expect_rising(own, first_of_reply, reply_count)
    }

    expect shared.size + own.size < 30
    _ = position.play(given.game, card)
  }
}
