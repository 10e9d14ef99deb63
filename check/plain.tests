import /src/deal
import /src/model { Minimax, Sample }

type HandSize = Int where 1 <= it <= 3

// The proof is about best_play.score, so this also shows that it means what the model does.
test "the plain search agrees with the model in tricks" (seed: Int, hand_size: HandSize) {
  sample = Sample.random(seed, hand_size)
  given = deal.parse(sample.file())
  var minimax = Minimax { sample }, plain = Plain.new(given.game)
  best = minimax.outcome(sample.start())[0]
  for target in 0..=hand_size + 1 {
    expect plain.reaches(given.start, target) == (target <= best)
  }
}

test "the plain search agrees with the model in points" (seed: Int, hand_size: HandSize) {
  sample = Sample.random_in_points(seed, hand_size)
  given = deal.parse(sample.file())
  var minimax = Minimax { sample }, plain = Plain.new(given.game)
  [first, second] = minimax.outcome(sample.start())
  expect plain.reaches(given.start, first) and not plain.reaches(given.start, first + 1)
  expect first + second == given.start.at_stake(given.game)
}
