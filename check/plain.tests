import /src/deal
import /src/model { Minimax, Sample }

type SmallHand = Int where 1 <= it <= 3

// The proof is about best_play.tricks, so this also shows that it means what the model does.
test "the plain search agrees with the model" (seed: Int, hand_size: SmallHand) {
  sample = Sample.random(seed, hand_size)
  given = deal.parse(sample.file())
  var minimax = Minimax { sample }, plain = Plain.new(given.game)
  best = minimax.outcome(sample.start())[0]
  for target in 0..=hand_size + 1 {
    expect plain.reaches(given.start, target) == (target <= best)
  }
}
