// What the tricks of a deal are worth to the side that takes them.
part proofs/scoring

import ./cards { Card, Cards, has, lowest, max_cards, only }
import ./game { seat_count }

pub const most_points = 1000

pub type Points = Int where -most_points <= it <= most_points

// A trick is worth its four cards and `trick`, and the last one `last_trick` as well.
pub data Scoring {
  cards: [Points; max_cards] = [0; max_cards],
  trick: Points = 0,
  last_trick: Points = 0,
}

// A deal with no points is scored like this.
pub const in_tricks = Scoring { trick: 1 }

// The points of some cards, leaving out those from `end` up.
pub spec fn Scoring.sum_below(self, some_cards: Cards, end: Int) -> Int {
  require 0 <= end <= 64

  if end == 0 { return 0 }
  @sum_below(some_cards, end - 1) + if has(some_cards, end - 1) { @cards[end - 1] } else { 0 }
}

pub spec fn Scoring.sum(self, some_cards: Cards) -> Int {
  opaque
  @sum_below(some_cards, 64)
}

pub inline fn Scoring.of_cards(self, some_cards: Cards) -> Int {
  claim result == @sum(some_cards)

  var left = some_cards, total = 0
  while left != 0 {
    invariant total + @sum(left) == @sum(some_cards)

    proof sum_without_lowest(self, left)
    total += @cards[lowest(left)]
    left &= left - 1
  }

  total
}

// Returns what each trick of these cards is worth, or none if they may differ.
pub fn Scoring.of_every_trick(self, dealt: Cards) -> Int? {
  require dealt != 0

  card = lowest(dealt)
  if @last_trick != 0 or @worth_the_same(card, dealt) != dealt { return none }
  seat_count * @cards[card] + @trick
}

// Returns those of some cards that are worth the same as this one.
pub fn Scoring.worth_the_same(self, card: Card, some_cards: Cards) -> Cards {
  claim every other in 0..64 {
    has(result, other) == (has(some_cards, other) and @cards[other] == @cards[card])
  }

  var same: Cards = 0, left = some_cards
  while left != 0 {
    invariant left & ~some_cards == 0 and every each in 0..64 {
      has(same, each) == (has(some_cards & ~left, each) and @cards[each] == @cards[card])
    }

    other = lowest(left)
    if @cards[other] == @cards[card] { same |= only(other) }
    left &= ~only(other)
  }

  same
}

// Returns the same scoring, with 0 in place of each penalty.
pub fn Scoring.rewards(self) -> Scoring {
  claim every card in 0..64 { result.cards[card] == max(@cards[card], 0) }
  claim result.trick == max(@trick, 0) and result.last_trick == max(@last_trick, 0)

  var kept = Scoring { trick: max(@trick, 0), last_trick: max(@last_trick, 0) }
  for card in 0..max_cards { kept.cards[card] = max(@cards[card], 0) }
  kept
}

// Returns the same scoring, with 0 in place of each reward.
pub fn Scoring.penalties(self) -> Scoring {
  claim every card in 0..64 { result.cards[card] == min(@cards[card], 0) }
  claim result.trick == min(@trick, 0) and result.last_trick == min(@last_trick, 0)

  var kept = Scoring { trick: min(@trick, 0), last_trick: min(@last_trick, 0) }
  for card in 0..max_cards { kept.cards[card] = min(@cards[card], 0) }
  kept
}
