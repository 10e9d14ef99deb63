part of patterns

// A position between tricks is the one that its cards and its leader stand for.
pub proof fn is_its_cards(game: Game, dealt: Hands, position: Position) {
  require are_fair(dealt), can_follow(game, dealt, position), position.trick.table == 0
  claim position == position_of(dealt, live(position.hands), position.trick.turn)

  spec hands = position.hands
  own_cards(dealt, hands)
}

proof fn own_cards(dealt: Hands, hands: Hands) {
  require rulebook.are_apart(dealt), is_within(dealt, hands)
  claim hands[0] == dealt[0] & live(hands) and hands[1] == dealt[1] & live(hands)
  claim hands[2] == dealt[2] & live(hands) and hands[3] == dealt[3] & live(hands)
}

pub proof fn play_can_follow(game: Game, dealt: Hands, position: Position, card: Card) {
  require can_follow(game, dealt, position), has(position.legal(game), card)
  claim can_follow(game, dealt, rulebook.after(game, position, card))

  spec next = rulebook.after(game, position, card).hands
  best_play.legal_play(game, position, card)
  prove every seat in 0..4 { next[seat] & ~dealt[seat] == 0 } by {
    spec kept = ~game.play(position.trick, card).table
    prove next[seat] == position.hands[seat] or next[seat] == position.hands[seat] & kept
  }
}
