// Both searches score a player's cards by how promising they look, and try the best first. These
// scores only decide that order, and have nothing to do with a side's score.
import ./cards { Card, Cards, has, lowest, max_cards }

const top_card = max_cards - 1

// A score for each card. A trick's four players have different cards, so they share one of these.
pub type Scores = [i16; max_cards]

// Visits some cards with a function that scores one, and returns the best. The lower wins a tie.
pub inline fn best_by(options: Cards, score: fn(Card) -> i16) -> Card {
  claim if options != 0 { has(options, result) }

  var left = options, best = Int.min_value()
  while left != 0 {
    invariant left & ~options == 0
    invariant if best == Int.min_value() {
      left == options
    } else {
      has(options, top_card - (best & top_card))
    }

    card = lowest(left)
    best = max(best, Int(score(card)) * max_cards + top_card - card)
    left &= left - 1
  }

  top_card - (best & top_card)
}

// Most searches stop after the first card, so the rest aren't sorted.
pub inline fn best_of(scores: Scores, options: Cards) -> Card {
  claim if options != 0 { has(options, result) }

  best_by(options, card => scores[card])
}
