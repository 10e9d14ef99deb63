part of scoring

pub proof fn sum_of_none(scoring: Scoring) { claim scoring.sum(0) == 0 }

pub proof fn sum_in_parts(scoring: Scoring, whole: Cards, part: Cards) {
  require part & ~whole == 0
  claim scoring.sum(whole) == scoring.sum(part) + scoring.sum(whole & ~part)
}

pub proof fn sum_without_lowest(scoring: Scoring, some_cards: Cards) {
  require some_cards != 0

  spec card = lowest(some_cards)
  claim scoring.sum(some_cards) == scoring.cards[card] + scoring.sum(some_cards & (some_cards - 1))

  one_below(scoring, card, 64)
}

proof fn one_below(scoring: Scoring, card: Card, end: Int) {
  require 0 <= end <= 64
  claim scoring.sum_below(only(card), end) == if card < end { scoring.cards[card] } else { 0 }

  if end > 0 { one_below(scoring, card, end - 1) }
}

pub proof fn sum_in_tricks(some_cards: Cards) { claim in_tricks.sum(some_cards) == 0 }

// Whether one scoring has just the penalties of another, and a third has just its rewards.
pub spec fn Scoring.is_between(self, low: Scoring, high: Scoring) -> Bool {
  (low.trick, high.trick) == (min(@trick, 0), max(@trick, 0))
    and (low.last_trick, high.last_trick) == (min(@last_trick, 0), max(@last_trick, 0))
    and every card in 0..64 {
      low.cards[card] == min(@cards[card], 0) and high.cards[card] == max(@cards[card], 0)
    }
}

pub proof fn sum_is_between(scoring: Scoring, low: Scoring, high: Scoring, some_cards: Cards) {
  require scoring.is_between(low, high)
  claim low.sum(some_cards) <= min(scoring.sum(some_cards), 0)
  claim high.sum(some_cards) >= max(scoring.sum(some_cards), 0)
}

pub proof fn sum_by_sign(scoring: Scoring, low: Scoring, high: Scoring, some_cards: Cards) {
  require scoring.is_between(low, high)
  claim low.sum(some_cards) + high.sum(some_cards) == scoring.sum(some_cards)
}
