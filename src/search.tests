import random
import ./deal
import ./model { Minimax, Sample }

fn solved(text: Str) -> Int {
  given = deal.parse(text)
  var solver = Solver.new(given.game)
  solver.first_side_tricks(given.start, 0)
}

test "a finesse works only if the king is in front of the queen" {
  expect solved("hand S: 2S 3S\nhand W: KS 4S\nhand N: AS QS\nhand E: 5S 6S") == 2
  expect solved("hand S: 2S 3S\nhand W: 5S 6S\nhand N: AS QS\nhand E: KS 4S") == 1
}

test "a squeeze works only on the hand that discards before the threats" {
  expect solved("hand S: 4S 2H AC\nhand W: KS QS AH\nhand N: AS JS KH\nhand E: 3H 6D 7D") == 3
  expect solved("hand S: 4S 2H AC\nhand W: 3H 6D 7D\nhand N: AS JS KH\nhand E: KS QS AH") == 2
}

// Plays a random deal to its end, and compares every legal card of every turn with the model.
fn compare_with_model(seed: Int, hand_size: Int) {
  sample = Sample.random(seed, hand_size)
  given = deal.parse(sample.file())
  var solver = Solver.new(given.game), minimax = Minimax { sample }, rng = random.new(seed)
  var position = copy given.start, state = sample.start()
  while position.tricks_left() > 0 {
    var legal = Map<Text, cards.Card>()
    cards.each_card(position.legal(given.game), card => { legal[given.card_name(card)] = card })
    expected = sample.legal(state)
    expect legal.keys().sorted() == expected.map(card => card.name()).sorted()
    for card in expected {
      var next = copy position
      _ = next.play(given.game, legal[card.name()])
      expect solver.first_side_tricks(next, rng.below(hand_size + 1))
        == minimax.outcome(sample.after(state, card).0)[0]
    }

    chosen = expected[rng.below(expected.size)]
    (after, winner) = sample.after(state, chosen)
    expect position.play(given.game, legal[chosen.name()]) == winner
    state = after
  }
}

type SmallHand = Int where 1 <= it <= 4

test "every card's tricks are the model's" (seed: Int, hand_size: SmallHand) {
  compare_with_model(seed, hand_size)
}
