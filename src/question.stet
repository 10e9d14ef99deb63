// What either search is asked, and what it means for the answers to be exact.
import ./best_play
import ./cards { Card, has }
import ./game { Game, Hands, Position }
import ./rulebook { is_valid }

// A position, and what the first side scored before it.
pub data Question { position: Position, taken: Int }

pub spec fn Question.exact_total(self, game: Game) -> Int {
  @taken + best_play.score(game, @position, :first)
}

// This is all that the proof of a review has to suppose. The search for points is proved to give
// such totals, and the search for tricks is tested for it.
pub spec fn are_exact(game: Game, questions: [Question], totals: [Int]) -> Bool {
  totals.size == questions.size
    and every i, question in questions { totals[i] == question.exact_total(game) }
}

pub spec fn are_from(game: Game, dealt: Hands, questions: [Question]) -> Bool {
  every question in questions { can_arise(game, dealt, question.position) }
}

// A position that could come about in the play of a deal.
pub spec fn can_arise(game: Game, dealt: Hands, position: Position) -> Bool {
  is_valid(game, position) and is_within(dealt, position.hands)
}

pub spec fn is_within(dealt: Hands, hands: Hands) -> Bool {
  every seat in 0..4 { hands[seat] & ~dealt[seat] == 0 }
}

pub proof fn play_can_arise(game: Game, dealt: Hands, position: Position, card: Card) {
  require can_arise(game, dealt, position), has(position.legal(game), card)
  claim can_arise(game, dealt, rulebook.after(game, position, card))

  spec next = rulebook.after(game, position, card).hands
  best_play.legal_play(game, position, card)
  prove every seat in 0..4 { next[seat] & ~dealt[seat] == 0 } by {
    spec kept = ~game.play(position.trick, card).table
    prove next[seat] == position.hands[seat] or next[seat] == position.hands[seat] & kept
  }
}
