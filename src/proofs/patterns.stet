part of patterns

// Whether every card of one set is below every card of another.
spec fn is_below(low: Cards, high: Cards) -> Bool { high == 0 or low & ~below(lowest(high)) == 0 }

proof fn without_highest(some_cards: Cards) {
  require some_cards != 0
  claim some_cards & ~only(highest(some_cards)) < some_cards by bits
}

proof fn holding_is_alike(game: Game, dealt: Hands, seat: Seat, card: Card) {
  require are_fair(dealt), have_suits(game, live(dealt)), has(dealt[seat], card)
  claim every other in 0..64 {
    if has(dealt[seat] & game.suit_of[card], other) { are_alike(game, dealt, card, other) }
  } by {
    rulebook.suit_of_card(game, live(dealt), card)
  }
}

proof fn new_highest(done: Cards, rest: Cards, card: Card) {
  require is_below(done, rest), has(rest, card)
  claim done | only(card) != 0 and highest(done | only(card)) == card by bits
  claim (done | only(card)) & ~only(card) == done by bits
  claim is_below(done | only(card), above(card)) by bits
}

proof fn lowest_is_done(left: Cards, rest: Cards) {
  require rest != 0, rest & ~left == 0, is_below(left & ~rest, rest)

  spec next = rest & (rest - 1)
  claim left & ~next == (left & ~rest) | only(lowest(rest)) and next & ~left == 0 by bits
  claim is_below(left & ~next, next) by bits
}

proof fn one_more_pair(
  game: Game,
  dealt: Hands,
  left: Cards,
  rest: Cards,
  pattern: Cards,
  free: Cards,
  place: Card,
) {
  require rest != 0, rest & ~left == 0, is_below(left & ~rest, rest), is_below(pattern, free)
  require pair_off(game, dealt, left & ~rest, pattern)
  require has(free, place), are_alike(game, dealt, lowest(rest), place)

  spec next = rest & (rest - 1)
  claim next & ~left == 0
    and is_below(left & ~next, next)
    and is_below(pattern | only(place), above(place))
  claim pair_off(game, dealt, left & ~next, pattern | only(place))

  lowest_is_done(left, rest)
  new_highest(left & ~rest, rest, lowest(rest))
  new_highest(pattern, free, place)
}

// Cards with the same pattern pair off with each other.
pub proof fn both_pair_off(game: Game, dealt: Hands, one: Cards, other: Cards, pattern: Cards) {
  require pair_off(game, dealt, one, pattern), pair_off(game, dealt, other, pattern)
  decreases pattern
  claim pair_off(game, dealt, one, other)

  if pattern != 0 {
    both_pair_off(
      game,
      dealt,
      one & ~only(highest(one)),
      other & ~only(highest(other)),
      pattern & ~only(highest(pattern)),
    )
  }
}

spec fn are_midway(
  game: Game,
  dealt: Hands,
  leader: Seat,
  paired: Cards,
  one: Cards,
  other: Cards,
) -> Bool {
  pair_off(game, dealt, one, other)
    and is_below(one, paired)
    and is_below(other, paired)
    and is_valid(game, position_of(dealt, paired | one, leader))
    and is_valid(game, position_of(dealt, paired | other, leader))
}

spec fn gap(
  game: Game,
  dealt: Hands,
  leader: Seat,
  paired: Cards,
  one: Cards,
  other: Cards,
) -> Int {
  score_of(game, dealt, paired | other, leader) - score_of(game, dealt, paired | one, leader)
}

proof fn next_pair(
  game: Game,
  dealt: Hands,
  leader: Seat,
  paired: Cards,
  one: Cards,
  other: Cards,
) {
  require are_fair(dealt), have_suits(game, live(dealt))
  require are_midway(game, dealt, leader, paired, one, other), one != 0, other != 0

  spec (a, b) = (highest(one), highest(other))
  spec (more, one_left, other_left) = (paired | only(max(a, b)), one & ~only(a), other & ~only(b))
  spec extra = game.scoring.cards[b] - game.scoring.cards[a]
  claim are_midway(game, dealt, leader, more, one_left, other_left)
  claim min(extra, 0)
    <= gap(game, dealt, leader, paired, one, other)
      - gap(game, dealt, leader, more, one_left, other_left)
    <= max(extra, 0)

  prove are_alike(game, dealt, a, b) and pair_off(game, dealt, one_left, other_left)
  highest_is_below(one, paired)
  raise_highest(game, dealt, leader, paired, one, max(a, b))
  raise_highest(game, dealt, leader, paired, other, max(a, b))
}

proof fn highest_is_below(low: Cards, high: Cards) {
  require low != 0, is_below(low, high)
  claim below(highest(low)) & high == 0 and not has(high, highest(low)) by bits
}

// The highest of the low cards moves up to `b`, which is still below all that have been paired.
proof fn raise_highest(game: Game, dealt: Hands, leader: Seat, paired: Cards, low: Cards, b: Card) {
  require are_fair(dealt), have_suits(game, live(dealt))
  require low != 0, highest(low) <= b, below(b) & paired == 0, not has(paired, b)
  require are_alike(game, dealt, highest(low), b),
    is_valid(game, position_of(dealt, paired | low, leader))

  spec a = highest(low)
  spec (before, after) = (paired | low, (paired | only(b)) | (low & ~only(a)))
  spec extra = game.scoring.cards[b] - game.scoring.cards[a]
  claim is_below(low & ~only(a), paired | only(b)) by bits
  claim is_valid(game, position_of(dealt, after, leader))
  claim min(extra, 0)
    <= score_of(game, dealt, after, leader) - score_of(game, dealt, before, leader)
    <= max(extra, 0)

  if a == b {
    prove after == before by bits
  } else {
    prove after == (before & ~only(a)) | only(b) and has(before, a) and not has(before, b) by bits
    prove every card in 0..64 {
      if a < card < b { not has(before, card) }
    } by bits

    exchange(game, dealt, leader, before, a, b)
  }
}

proof fn exchange(game: Game, dealt: Hands, leader: Seat, before: Cards, a: Card, b: Card) {
  require are_fair(dealt),
    have_suits(game, live(dealt)),
    is_valid(game, position_of(dealt, before, leader))
  require are_alike(game, dealt, a, b), a < b, has(before, a), not has(before, b)
  require every card in 0..64 {
    if a < card < b { not has(before, card) }
  }

  spec after = (before & ~only(a)) | only(b)
  spec extra = game.scoring.cards[b] - game.scoring.cards[a]
  claim is_valid(game, position_of(dealt, after, leader))
  claim min(extra, 0)
    <= score_of(game, dealt, after, leader) - score_of(game, dealt, before, leader)
    <= max(extra, 0)

  spec (one, other) = (position_of(dealt, before, leader), position_of(dealt, after, leader))
  exchange_in_hand(dealt[0], before, a, b)
  exchange_in_hand(dealt[1], before, a, b)
  exchange_in_hand(dealt[2], before, a, b)
  exchange_in_hand(dealt[3], before, a, b)
  part_of_the_deal(dealt, before, leader)
  part_of_the_deal(dealt, after, leader)
  prove are_fair(other.hands)
  rulebook.fewer_have_suits(game, live(dealt), live(other.hands))
  prove is_valid(game, other)
  symmetry.exchange_moves_few_points(game, one, other, a, b, :first)
}

proof fn part_of_the_deal(dealt: Hands, left: Cards, leader: Seat) {
  require rulebook.are_apart(dealt)

  spec hands = position_of(dealt, left, leader).hands
  claim rulebook.are_apart(hands) and live(hands) == live(dealt) & left
}

proof fn exchange_in_hand(hand: Cards, before: Cards, a: Card, b: Card) {
  require has(hand, a) == has(hand, b), has(before, a), not has(before, b)

  spec after = (before & ~only(a)) | only(b)
  claim (hand & after).count_ones() == (hand & before).count_ones()
  claim symmetry.is_swapped(a, b, hand & before, hand & after)

  prove (before & ~only(a)) | only(a) == before by bits
  rulebook.count_with_card(hand, before & ~only(a), a)
  rulebook.count_with_card(hand, before & ~only(a), b)
}

// A position between tricks is the one that its cards and its leader stand for.
pub proof fn is_its_cards(game: Game, dealt: Hands, position: Position) {
  require are_fair(dealt), can_follow(game, dealt, position), position.trick.table == 0
  claim position == position_of(dealt, live(position.hands), position.trick.turn)

  spec hands = position.hands
  own_cards(dealt, hands)
}

proof fn own_cards(dealt: Hands, hands: Hands) {
  require rulebook.are_apart(dealt), is_within(dealt, hands)
  claim hands[0] == dealt[0] & live(hands) and hands[1] == dealt[1] & live(hands)
  claim hands[2] == dealt[2] & live(hands) and hands[3] == dealt[3] & live(hands)
}

pub proof fn play_can_follow(game: Game, dealt: Hands, position: Position, card: Card) {
  require can_follow(game, dealt, position), has(position.legal(game), card)
  claim can_follow(game, dealt, rulebook.after(game, position, card))

  spec next = rulebook.after(game, position, card).hands
  best_play.legal_play(game, position, card)
  prove every seat in 0..4 { next[seat] & ~dealt[seat] == 0 } by {
    spec kept = ~game.play(position.trick, card).table
    prove next[seat] == position.hands[seat] or next[seat] == position.hands[seat] & kept
  }
}
