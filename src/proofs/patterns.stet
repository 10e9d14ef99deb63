part of patterns

proof fn holding_is_alike(game: Game, dealt: Hands, seat: Seat, card: Card) {
  require are_fair(dealt), have_suits(game, live(dealt)), has(dealt[seat], card)
  claim every other in 0..64 {
    if has(dealt[seat] & game.suit_of[card], other) { are_alike(game, dealt, card, other) }
  } by {
    rulebook.suit_of_card(game, live(dealt), card)
  }
}

proof fn exchange(game: Game, dealt: Hands, leader: Seat, before: Cards, a: Card, b: Card) {
  require are_fair(dealt),
    have_suits(game, live(dealt)),
    is_valid(game, position_of(dealt, before, leader))
  require are_alike(game, dealt, a, b), a < b, has(before, a), not has(before, b)
  require every card in 0..64 {
    if a < card < b { not has(before, card) }
  }

  spec after = (before & ~only(a)) | only(b)
  spec extra = game.scoring.cards[b] - game.scoring.cards[a]
  claim is_valid(game, position_of(dealt, after, leader))
  claim min(extra, 0)
    <= score_of(game, dealt, after, leader) - score_of(game, dealt, before, leader)
    <= max(extra, 0)

  spec (one, other) = (position_of(dealt, before, leader), position_of(dealt, after, leader))
  exchange_in_hand(dealt[0], before, a, b)
  exchange_in_hand(dealt[1], before, a, b)
  exchange_in_hand(dealt[2], before, a, b)
  exchange_in_hand(dealt[3], before, a, b)
  part_of_the_deal(dealt, before, leader)
  part_of_the_deal(dealt, after, leader)
  prove are_fair(other.hands)
  rulebook.fewer_have_suits(game, live(dealt), live(other.hands))
  prove is_valid(game, other)
  symmetry.exchange_moves_few_points(game, one, other, a, b, :first)
}

proof fn part_of_the_deal(dealt: Hands, left: Cards, leader: Seat) {
  require rulebook.are_apart(dealt)

  spec hands = position_of(dealt, left, leader).hands
  claim rulebook.are_apart(hands) and live(hands) == live(dealt) & left
}

proof fn exchange_in_hand(hand: Cards, before: Cards, a: Card, b: Card) {
  require has(hand, a) == has(hand, b), has(before, a), not has(before, b)

  spec after = (before & ~only(a)) | only(b)
  claim (hand & after).count_ones() == (hand & before).count_ones()
  claim symmetry.is_swapped(a, b, hand & before, hand & after)

  prove (before & ~only(a)) | only(a) == before by bits
  rulebook.count_with_card(hand, before & ~only(a), a)
  rulebook.count_with_card(hand, before & ~only(a), b)
}

// A position between tricks is the one that its cards and its leader stand for.
pub proof fn is_its_cards(game: Game, dealt: Hands, position: Position) {
  require are_fair(dealt), can_follow(game, dealt, position), position.trick.table == 0
  claim position == position_of(dealt, live(position.hands), position.trick.turn)

  spec hands = position.hands
  own_cards(dealt, hands)
}

proof fn own_cards(dealt: Hands, hands: Hands) {
  require rulebook.are_apart(dealt), is_within(dealt, hands)
  claim hands[0] == dealt[0] & live(hands) and hands[1] == dealt[1] & live(hands)
  claim hands[2] == dealt[2] & live(hands) and hands[3] == dealt[3] & live(hands)
}

pub proof fn play_can_follow(game: Game, dealt: Hands, position: Position, card: Card) {
  require can_follow(game, dealt, position), has(position.legal(game), card)
  claim can_follow(game, dealt, rulebook.after(game, position, card))

  spec next = rulebook.after(game, position, card).hands
  best_play.legal_play(game, position, card)
  prove every seat in 0..4 { next[seat] & ~dealt[seat] == 0 } by {
    spec kept = ~game.play(position.trick, card).table
    prove next[seat] == position.hands[seat] or next[seat] == position.hands[seat] & kept
  }
}
