// Counts tricks that a side can't be denied, which often settles a position with no search. Each
// count also says which cards' ranks it depends on. It works between tricks.
//
// In a loose search, the counts hold for the side that hasn't passed, which is all that matters.
part proofs/sure_tricks

import /src/best_play { score, score_by }
import /src/cards { Card, Cards, above, below, has, highest, lowest, only }
import /src/game { Game, Hands, Position, Seat, Side, Trick, live, seat_count }
import /src/rulebook { after, is_valid, taker }
import ./bound { Answer, Goal }
import ./trump_game { TrumpGame }

// Returns whether the first side can reach its target, if counting is enough to tell. The ranks are
// closed up, and `tops` has each suit's top bit.
pub inline fn settle(
  game: Game,
  tops: Cards,
  edit trump_game: TrumpGame?,
  goal: Goal,
  leader: Seat,
) -> Answer? {
  first = game.held_by(:first, goal.hands)
  second = live(goal.hands) & ~first
  for_first = Aim { side: :first, own: first, opposing: second, needed: goal.target }
  for_second = Aim {
    side: :second,
    own: second,
    opposing: first,
    needed: goal.tricks_left - goal.target + 1,
  }

  (leading, waiting) = if game.sides[leader] == :first {
    (for_first, for_second)
  } else {
    (for_second, for_first)
  }

  if game.trumps != 0 {
    if by_trumps(game, edit trump_game, goal, leader, waiting) is some(relevant) {
      return waiting.met(relevant)
    }

    if by_trumps(game, edit trump_game, goal, leader, leading) is some(relevant) {
      return leading.met(relevant)
    }
  }

  if not game.has_no_duties() {
    return leading.met(try by_cashing(game, tops, goal.hands, leader, leading.needed))
  }

  if by_taking_turns(game, tops, goal, leader, leading) is some(relevant) {
    return leading.met(relevant)
  }

  // The other side has to trump to get the lead.
  if waiting.own & game.trumps == 0 { return none }
  waiting.met(try by_taking_turns(game, tops, goal, leader, waiting))
}

// A side, its cards, and how many more tricks it needs.
data Aim { side: Side, own: Cards, opposing: Cards, needed: Int }

inline fn Aim.met(self, relevant: Cards) -> Answer {
  Answer { is_reached: @side == :first, relevant }
}

// Returns the relevant cards if a side's trumps alone take enough tricks.
inline fn by_trumps(
  game: Game,
  edit trump_game: TrumpGame?,
  goal: Goal,
  leader: Seat,
  aim: Aim,
) -> Cards? {
  (own, opposing) = (aim.own & game.trumps, aim.opposing & game.trumps)
  if own.count_ones() < aim.needed { return none }
  if by_outlasting(game, goal, own, opposing, aim.needed) is some(relevant) { return relevant }
  edit small = trump_game else return none
  if small.is_sure(goal.hands, goal.tricks_left, leader, aim.side, aim.needed) {
    own | opposing
  } else {
    none
  }
}

inline fn by_outlasting(
  game: Game,
  goal: Goal,
  own: Cards,
  opposing: Cards,
  needed: Int,
) -> Cards? {
  // In a real position, the side that holds these trumps can't be denied what's promised.
  claim every side: Side {
    every leader: Seat {
      if result is not none and are_the_trumps(game, goal, side, own, opposing) {
        score(game, Position { hands: goal.hands, trick: Trick.new(leader) }, side) >= needed
      }
    }
  } by {
    all_trumps_outlast(game, goal, side, leader, own, opposing, own)
    spec highest_ones = cards.highest_few(own, goal.tricks_left)
    all_trumps_outlast(game, goal, side, leader, own, opposing, highest_ones)
  }

  // Partners who are free to play any card never have to put two trumps on one trick.
  if game.rules.is_trumping_optional() and own.count_ones() <= goal.tricks_left {
    return outlasting(game, own, opposing, needed)
  }

  // That's so too if only trumps are left, and then the partners pick one for each trick.
  if are_free_trumps(game, goal.hands) {
    return outlasting(game, cards.highest_few(own, goal.tricks_left), opposing, needed)
  }

  for hand in goal.hands {
    if (hand & own).count_ones() >= needed
        and outlasting(game, hand & own, opposing, needed) is some(relevant) {
      return relevant
    }
  }

  none
}

// Whether every card is a trump, and nobody has to beat one.
inline fn are_free_trumps(game: Game, hands: Hands) -> Bool {
  live(hands) & ~game.trumps == 0 and game.rules.beat == :optional
}

// The trumps in `own` all fall on different tricks, and it takes a higher trump to beat each one.
inline fn outlasting(game: Game, own: Cards, opposing: Cards, needed: Int) -> Cards? {
  claim if result is not none and own & opposing == 0 {
    any from: Card { margin_from(own, opposing, from) >= needed }
  }

  if own.count_ones() - opposing.count_ones() >= needed { return 0 }
  var left = own, count = 0
  while left != 0 {
    invariant if own & opposing == 0 {
      is_low_end(own, left) and count == (own & ~left).count_ones()
    }

    proof if own & opposing == 0 { one_more_counted(own, opposing, left) }
    card = highest(left)
    count += 1
    if count - (opposing & above(card)).count_ones() >= needed { return game.at_or_above(card) }
    left &= below(card)
  }

  none
}

// Returns the relevant cards if partners who may play any card have enough trumps and winners
// between them. They put one on each trick, and lose it only if an opponent spends a trump. A
// player who has nothing else left to throw has one for every remaining trick.
inline fn by_taking_turns(
  game: Game,
  suit_tops: Cards,
  goal: Goal,
  leader: Seat,
  aim: Aim,
) -> Cards? {
  (hands, Aim { side, own, opposing, needed }) = (goal.hands, aim)
  ruffs = (opposing & game.trumps).count_ones()
  tops = cards.top_runs(own & ~game.trumps, suit_tops)
  short = needed + ruffs - (own & game.trumps).count_ones()
  if (needed + ruffs > goal.tricks_left) | (tops.count_ones() < short) { return none }

  // A winner has to be led, so its holder needs enough trumps to get back in after every ruff.
  var can_lead: Cards = 0
  for seat, hand in hands {
    if (hand & game.trumps).count_ones() + Int(seat == leader) > ruffs { can_lead |= hand & own }
  }

  if can_lead == 0 { return none }

  // If nobody can ruff, the leader can also cross to one partner in a plain suit.
  var relevant: Cards = 0
  if (tops & can_lead).count_ones() < short {
    if ruffs > 0 or game.sides[leader] != side { return none }
    entry = try find_entry(game, hands[leader] & ~tops, tops & ~can_lead)
    relevant = game.at_or_above(entry)
    for hand in hands {
      if has(hand, entry) { can_lead |= hand }
    }
  }

  cashable = tops & can_lead
  if cashable.count_ones() < short { return none }

  // Ranks only matter in the suits that the opponents hold.
  var unused: Cards = 0
  game.each_suit(opposing, (suit, _) => { unused |= cashable & suit & ~relevant })
  while (cashable & ~unused).count_ones() < short {
    relevant |= game.at_or_above(highest(unused))
    unused &= ~relevant
  }

  relevant
}

// Returns one of the partners' winners that one of the losers can be led to.
inline fn find_entry(game: Game, losers: Cards, tops: Cards) -> Card? {
  var entries: Cards = 0
  game.each_suit(losers, (suit, _) => { entries |= tops & suit })
  if entries == 0 { none } else { highest(entries) }
}

// Returns the relevant cards if the leader can take enough tricks by leading winners, trumps first,
// and perhaps then crossing to a partner's.
inline fn by_cashing(game: Game, tops: Cards, hands: Hands, leader: Seat, needed: Int) -> Cards? {
  hand = hands[leader]
  must_follow = game.rules.follow != :any_card
  var run = Run { count: 0, relevant: 0 }, drawn = 0
  if hand & tops & game.trumps != 0 {
    run = winners(hands, leader, game.trumps, must_follow, needed)
    if must_follow { drawn = run.count }
  }

  // A rival who still has a trump can only be kept from using it by having to follow suit.
  can_be_ruffed = longest_rival(hands, leader, game.trumps) > drawn
  if not can_be_ruffed or game.rules.follow == :suit {
    var suits = hand & tops & ~game.trumps
    while (suits != 0) & (run.count < needed) {
      suit = game.suit_of[lowest(suits)]
      suits &= suits - 1
      var most = needed - run.count
      for later in 1..seat_count {
        rival = hands[(leader + later) % seat_count]
        if can_be_ruffed and (rival & game.trumps).count_ones() > drawn {
          most = min(most, (rival & suit).count_ones())
        }
      }

      run.add(winners(hands, leader, suit, must_follow, most))
    }
  }

  if run.count >= needed { return run.relevant }
  if can_be_ruffed { return none }

  // Nobody has a trump left. A partner who has to throw a winner meanwhile has only winners.
  partner = (leader + 2) % seat_count
  if game.sides[partner] != game.sides[leader] { return none }
  var suits = hands[partner] & tops & ~game.trumps, has_entry = false
  while (suits != 0) & ((run.count < needed) | (not has_entry)) {
    suit = game.suit_of[lowest(suits)]
    suits &= suits - 1
    has_entry |= hand & suit != 0
    run.add(winners(hands, partner, suit, must_follow, max(needed - run.count, 1)))
  }

  if has_entry and run.count >= needed { run.relevant } else { none }
}

data Run { count: Int, relevant: Cards }

inline fn Run.add(edit self, more: Run) {
  @count += more.count
  @relevant |= more.relevant
}

// A partner is a rival too, since the rules might force them to take the lead.
inline fn longest_rival(hands: Hands, seat: Seat, suit: Cards) -> Int {
  var longest = 0
  for later in 1..seat_count {
    longest = max(longest, (hands[(seat + later) % seat_count] & suit).count_ones())
  }

  longest
}

// Counts up to `most` of a player's cards that no rival can top, when they're led from the highest
// down. If the rivals have to follow, they may run out of the suit on the way.
inline fn winners(hands: Hands, seat: Seat, suit: Cards, must_follow: Bool, most: Int) -> Run {
  holding = hands[seat] & suit
  highest_ones = min((suit & ~holding).leading_zeros() - suit.leading_zeros(), holding.count_ones())
  longest = longest_rival(hands, seat, suit)
  contested = if must_follow or longest == 0 { longest } else { game.max_hand }
  count = min(if highest_ones >= contested { holding.count_ones() } else { highest_ones }, most)
  Run { count, relevant: suit & ~(suit >> min(count, contested)) }
}
