import /src/model { SmallHand }

test "deals in points get the plain search's answers" (
  seed: Int,
  follow: Follow,
  hand_size: SmallHand,
) {
  expect find_wrong_points(seed, follow, hand_size) is none
}

test "the sides' points total what's at stake, and even points count the tricks" (
  seed: Int,
  hand_size: SmallHand,
) {
  expect find_wrong_total(seed, hand_size) is none
}
