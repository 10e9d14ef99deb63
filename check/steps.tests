type HandSize = Int where 1 <= it <= 5

test "each answer follows from those a card later" (seed: Int, hand_size: HandSize) {
  expect find_wrong_step(seed, hand_size) is none
}
