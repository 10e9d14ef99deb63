type HandSize = Int where 2 <= it <= 4

test "deals that share a table get the plain search's answers" (
  seed: Int,
  follow: Follow,
  hand_size: HandSize,
) {
  expect find_wrong_tricks(seed, follow, hand_size, 2) is none
}

// Slips like these show in only about one small deal in a thousand.
test "the deals that exposed some planted slips get the plain search's answers" {
  // A bound that splits a group of equivalent cards.
  expect find_wrong_tricks(267, :suit_or_trump, 4, 10) is none

  // A loose search in which the sides change places.
  expect find_wrong_tricks(each(586, 1158), :any_card, 4, 4) is none

  // A loose search that also limits the tries of the side that passed.
  expect find_wrong_tricks(each(1344, 2609), :any_card, 4, 4) is none
}
