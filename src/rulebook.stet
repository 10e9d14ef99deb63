// README.md's rules of play, stated a card at a time for claims to use. None of this runs, and
// game.stet, which works on whole sets of cards, is proved to agree with it.
import ./cards { Card, Cards, has }
import ./game { Game, Trick }

// Whether `follow` and `void` let a player play a card, when the suit `led` was led.
pub spec fn suits_allow(game: Game, led: Cards, hand: Cards, card: Card) -> Bool {
  if not has(hand, card) { return false }
  if hand & led == 0 {
    return match game.rules.void {
      :any_card => true
      :trump => has(game.trumps, card) or hand & game.trumps == 0
    }
  }

  match game.rules.follow {
    :suit => has(led, card)
    :suit_or_trump => has(led, card) or has(game.trumps, card)
    :any_card => true
  }
}

// Whether a player could beat the best card on the table with one of some cards.
pub spec fn can_beat_with(game: Game, trick: Trick, hand: Cards, some_cards: Cards) -> Bool {
  any card in 0..64 {
    has(some_cards, card) and suits_allow(game, trick.led, hand, card) and has(trick.beaters, card)
  }
}

pub spec fn may_play(game: Game, trick: Trick, hand: Cards, card: Card) -> Bool {
  if trick.table == 0 { return has(hand, card) }
  if not suits_allow(game, trick.led, hand, card) { return false }
  if has(trick.beaters, card) { return true }
  match game.rules.beat {
    :optional => true
    :in_trumps => not (has(game.trumps, card) and can_beat_with(game, trick, hand, game.trumps))
    :always => not can_beat_with(game, trick, hand, hand)
  }
}
