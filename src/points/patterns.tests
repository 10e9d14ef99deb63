import random
import /check/deals
import /src/deal
import /src/game { Rules }

// The lowest spade is bit 0.
const spades = "hand N: AS QS 9S\nhand E: KS JS 8S\nhand S: 7S 6S 5S\nhand W: 4S 3S 2S\n"

fn holders(given: deal.Deal, left: Cards) -> List<Int?> {
  var seats = List<Int?>()
  cards.each_card(
    left,
    card => seats.push(given.start.hands.find_where(hand => cards.has(hand, card))),
  )
  seats
}

test "cards have the same pattern exactly when the same hands hold them, in the same order" {
  given = deal.parse(spades)
  patterns = Patterns.new(given.game, none, given.start.hands)
  (one, other) = (u64(each(0..64)) << 6, u64(each(0..64)) << 6)
  expect (patterns.of(one) == patterns.of(other)) == (holders(given, one) == holders(given, other))
}

test "the change in points is known exactly when the patterns are the same" (
  seed: Int,
  team: Team,
) {
  var rng = random.new(seed)
  (game, dealt) = deals.any_deal(Rules {}, deals.any_sides(edit rng), [4; 4], edit rng)
  patterns = Patterns.new(game, team, dealt)
  var sets = List.filled(20, live(dealt))
  for edit left in sets {
    for hand in dealt { left &= ~only(deals.any_card(hand, edit rng)) }
  }

  for one in sets {
    for other in sets {
      is_same = patterns.of(one) == patterns.of(other)
      expect (patterns.change(one, other, 0) is not none) == is_same
    }
  }
}
