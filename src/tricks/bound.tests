import random
import /src/deal
import /src/model { Sample }

// Bits 7 to 4 are spades, and 3 to 0 are hearts.
const dealt: Hands = [0x88, 0x44, 0x22, 0x11]

fn two_suits() -> SuitEnds {
  deal.parse("hand N: AS AH\nhand E: KS KH\nhand S: QS QH\nhand W: JS JH").game.suit_ends()
}

test "a bound applies wherever the relevant cards are in the same hands" {
  ends = two_suits()
  answer = Answer { is_reached: true, relevant: 0x88 }
  bound = Bound(ends, Query(dealt, 2), answer)
  expect bound.answer(ends, Query([0x88, 0x12, 0x41, 0x24], each(1, 2))) == answer
  expect bound.answer(ends, Query([0x48, 0x84, 0x22, 0x11], 2)) is none
  expect bound.answer(ends, Query([0x28, 0x44, 0x82, 0x11], 2)) is none
}

test "a reached target settles the lower ones, and a missed one the higher ones" {
  ends = two_suits()
  answer = Answer { is_reached: each(true, false), relevant: 0 }
  for known in 1..=max_hand {
    for asked in 1..=max_hand {
      is_settled = if answer.is_reached { asked <= known } else { asked >= known }
      expect Bound(ends, Query(dealt, known), answer).answer(ends, Query(dealt, asked))
        == if is_settled { answer } else { none }
    }
  }
}

test "swapping two cards of a suit keeps a bound unless one is relevant" (
  seed: Int,
  is_full: Bool,
) {
  given = deal.parse(Sample.random(seed, if is_full { max_hand } else { 3 }).file())
  (game, hands, ends) = (given.game, given.start.hands, given.game.suit_ends())
  var rng = random.new(seed), relevant: Cards = 0
  card_count = 4 * given.start.tricks_left()
  for _ in 0..rng.below(6) { relevant |= game.at_or_above(rng.below(card_count)) }
  bound = Bound(ends, Query(hands, 1), Answer { is_reached: true, relevant })
  for high in 0..card_count {
    cards.each_card(game.suit_of[high] & cards.below(high), low => {
      pair = cards.only(high) | cards.only(low)
      var swapped = copy hands
      for edit hand in swapped {
        if (hand & pair).count_ones() == 1 { hand ^= pair }
      }

      applies = swapped == hands or pair & relevant == 0
      expect bound.answer(ends, Query(swapped, 1))?.relevant
        == if applies { relevant & ~ends.bottoms } else { none }
    })
  }
}
