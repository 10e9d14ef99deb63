// Counts tricks that a side can't be denied, which often settles a position with no search. Each
// count also says which cards' ranks it depends on. It works between tricks.
import ./bounds { Answer }
import ./cards { Cards, above, below, highest }
import ./game { Game, Hands, Seat, Side, live, seat_count }

// Returns whether the first side can take `target` more tricks, if counting is enough to tell.
pub fn settle(game: Game, hands: Hands, leader: Seat, target: Int) -> Answer? {
  for side in Side.all {
    needed = if side == :first { target } else { hands[0].count_ones() - target + 1 }
    var relevant = by_trumps(game, hands, side, needed)
    if relevant is none and game.sides[leader] == side {
      relevant = by_cashing(game, hands, leader, needed)
    }

    if relevant is some(cards_used) {
      return Answer { is_reached: side == :first, relevant: cards_used }
    }
  }

  none
}

// Returns the relevant cards if a side's trumps alone take enough tricks, whoever leads.
inline fn by_trumps(game: Game, hands: Hands, side: Side, needed: Int) -> Cards? {
  own = game.held_by(side, hands) & game.trumps
  if own.count_ones() < needed { return none }
  opposing = live(hands) & game.trumps & ~own

  // Partners who are free to play any card never have to put two trumps on one trick.
  if game.rules.is_trumping_optional() and own.count_ones() <= hands[0].count_ones() {
    return outlasting(game, own, opposing, needed)
  }

  for hand in hands {
    if outlasting(game, hand & own, opposing, needed) is some(relevant) { return relevant }
  }

  none
}

// The trumps in `own` all fall on different tricks, and it takes a higher trump to beat each one.
inline fn outlasting(game: Game, own: Cards, opposing: Cards, needed: Int) -> Cards? {
  if own.count_ones() - opposing.count_ones() >= needed { return 0 }
  var left = own, count = 0
  while left != 0 {
    card = highest(left)
    count += 1
    if count - (opposing & above(card)).count_ones() >= needed { return game.at_or_above(card) }
    left &= below(card)
  }

  none
}

// Returns the relevant cards if the leader can take enough tricks by leading winners, trumps first.
inline fn by_cashing(game: Game, hands: Hands, leader: Seat, needed: Int) -> Cards? {
  // A partner is a rival too if the rules might force them to take the lead. Otherwise they only
  // have to overtake when they hold nothing but winners.
  var rivals = hands
  for seat in 0..seat_count {
    is_partner = game.sides[seat] == game.sides[leader]
    if seat == leader or (is_partner and game.rules.has_no_duties()) { rivals[seat] = 0 }
  }

  hand = hands[leader]
  are_trumps_drawn = game.rules.follow != :any_card
  var run = winners(game, hand & game.trumps, rivals, game.trumps, are_trumps_drawn, needed)
  var count = run.count, relevant = run.relevant
  drawn = if are_trumps_drawn { run.count } else { 0 }

  var left = hand & ~game.trumps
  while left != 0 and count < needed {
    suit = game.suit_of[highest(left)]
    left &= ~suit

    // A rival who still has a trump can only be kept from using it by having to follow suit.
    var most = needed - count
    for rival in rivals {
      if (rival & game.trumps).count_ones() > drawn {
        most = min(most, if game.rules.follow == :suit { (rival & suit).count_ones() } else { 0 })
      }
    }

    run = winners(game, hand & suit, rivals, suit, game.rules.follow == :suit, most)
    count += run.count
    relevant |= run.relevant
  }

  if count >= needed { relevant } else { none }
}

data Run { count: Int, relevant: Cards }

// Counts up to `most` of a holding's cards that no rival can top, when they're led from the highest
// down. If the rivals have to follow, they may run out of the suit on the way.
inline fn winners(
  game: Game,
  holding: Cards,
  rivals: Hands,
  suit: Cards,
  must_follow: Bool,
  most: Int,
) -> Run {
  opposing = live(rivals) & suit
  var longest = 0
  for rival in rivals { longest = max(longest, (rival & suit).count_ones()) }

  var run = Run { count: 0, relevant: 0 }, left = holding
  while left != 0 and run.count < most {
    card = highest(left)
    if opposing != 0 and not (must_follow and run.count >= longest) {
      if opposing & above(card) != 0 { break }
      run.relevant = game.at_or_above(card)
    }

    run.count += 1
    left &= below(card)
  }

  run
}
