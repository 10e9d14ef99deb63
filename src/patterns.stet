// Two positions between tricks have the same pattern if, going up each suit, the same hands hold
// its cards. With the same leader they can be played in just the same ways, and only the cards'
// points differ. Each card goes to one side or the other, so the scores differ by no more than
// those do.
part proofs/patterns

import ./best_play { score }
import ./cards { Card, Cards, above, below, has, highest, lowest, max_cards, only }
import ./game { Game, Hands, Position, Seat, Trick, live }
import ./rulebook { are_fair, have_suits, is_valid }
import ./symmetry

// A position that could come about in the play of a deal.
pub spec fn can_follow(game: Game, dealt: Hands, position: Position) -> Bool {
  is_valid(game, position) and is_within(dealt, position.hands)
}

spec fn is_within(dealt: Hands, hands: Hands) -> Bool {
  every seat in 0..4 { hands[seat] & ~dealt[seat] == 0 }
}

// In one deal, the cards that are left say what's in each hand.
pub spec fn position_of(dealt: Hands, left: Cards, leader: Seat) -> Position {
  hands = [dealt[0] & left, dealt[1] & left, dealt[2] & left, dealt[3] & left]
  Position { hands, trick: Trick.new(leader) }
}

// Whether two cards were dealt to the same hand, and are of the same suit.
spec fn are_alike(game: Game, dealt: Hands, a: Card, b: Card) -> Bool {
  game.suit_of[a] == game.suit_of[b]
    and has(live(dealt), a)
    and has(live(dealt), b)
    and every seat in 0..4 { has(dealt[seat], a) == has(dealt[seat], b) }
}

// Whether the cards of two sets are alike, when they're paired off from the highest down.
pub spec fn pair_off(game: Game, dealt: Hands, one: Cards, other: Cards) -> Bool {
  decreases one

  if one == 0 or other == 0 { return one == other }
  (a, b) = (highest(one), highest(other))
  proof without_highest(one)
  are_alike(game, dealt, a, b) and pair_off(game, dealt, one & ~only(a), other & ~only(b))
}

// The patterns of the positions that can follow from one deal.
pub type Patterns {
  pub readonly game: Game,
  pub readonly dealt: Hands,
  holdings: [Cards; max_cards],  // For each card, all that its hand was dealt in its suit.
}
  claim are_fair(@dealt) and have_suits(@game, live(@dealt))
  claim every card in 0..64 {
    every other in 0..64 {
      if has(@holdings[card], other) { are_alike(@game, @dealt, card, other) }
    }
  }

pub fn Patterns.new(game: Game, dealt: Hands) -> Patterns {
  require rulebook.is_dealt(game, dealt)
  claim result.game == game and result.dealt == dealt

  var holdings = [Cards(0); max_cards]
  for card in 0..max_cards {
    seat = dealt.find_where(hand => has(hand, card)) else continue
    proof holding_is_alike(game, dealt, seat, card)
    holdings[card] = dealt[seat] & game.suit_of[card]
  }

  Patterns { game, dealt, holdings }
}

// Puts in each card's place the lowest of its holding that keeps them all in order.
pub inline fn Patterns.of(self, left: Cards) -> Cards {
  claim pair_off(@game, @dealt, left, result)

  var pattern: Cards = 0, free = u64.max_value(), rest = left
  while rest != 0 {
    // The cards so far are like those that stand for them, and in the same order.
    invariant pair_off(@game, @dealt, left & ~rest, pattern)

    place = lowest(@holdings[lowest(rest)] & free)
    proof one_more_pair(@game, @dealt, left, rest, pattern, free, place)
    pattern |= only(place)
    free = above(place)
    rest &= rest - 1
  }

  pattern
}

// Returns the least and the most that the first side's score can change by, from one set of cards
// to another with the same pattern.
pub inline fn Patterns.change(self, from: Cards, to: Cards, leader: Seat) -> (Int, Int) {
  proved require pair_off(@game, @dealt, from, to)
  proved require is_valid(@game, position_of(@dealt, from, leader)),
    is_valid(@game, position_of(@dealt, to, leader))

  spec change = score_of(@game, @dealt, to, leader) - score_of(@game, @dealt, from, leader)
  claim result.0 <= change <= result.1

  var least = 0, most = 0, one = from, other = to
  spec var paired: Cards = 0
  while one != other {
    // Each pair so far has been replaced, in both positions, by the higher of its two cards.
    invariant are_midway(@game, @dealt, leader, paired, one, other)
    invariant least <= change - gap(@game, @dealt, leader, paired, one, other) <= most

    (a, b) = (highest(one), highest(other))
    proof next_pair(@game, @dealt, leader, paired, one, other)
    spec paired = paired | only(max(a, b))
    extra = @game.scoring.cards[b] - @game.scoring.cards[a]
    least += min(extra, 0)
    most += max(extra, 0)
    one &= ~only(a)
    other &= ~only(b)
  }

  (least, most)
}

pub spec fn score_of(game: Game, dealt: Hands, left: Cards, leader: Seat) -> Int {
  score(game, position_of(dealt, left, leader), :first)
}
