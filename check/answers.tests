type SmallHand = Int where 2 <= it <= 4

test "deals that share a table get the plain search's answers" (
  seed: Int,
  follow: Follow,
  hand_size: SmallHand,
) {
  expect find_wrong_answer(seed, follow, hand_size, 2) is none
}
