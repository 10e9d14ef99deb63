// Counts tricks that a side can't be denied, which often settles a position with no search. Each
// count also says which cards' ranks it depends on. It works between tricks.
import ./bound { Answer }
import ./cards { Card, Cards, above, below, highest }
import ./game { Game, Hands, Seat, Side, live }
import ./trump_game { TrumpGame }

// Returns whether the first side can take `target` more tricks, if counting is enough to tell.
pub inline fn settle(
  game: Game,
  edit trump_game: TrumpGame?,
  hands: Hands,
  tricks_left: Int,
  leader: Seat,
  target: Int,
) -> Answer? {
  for side in Side.all {
    needed = if side == :first { target } else { tricks_left - target + 1 }
    var relevant: Cards? = none
    if (game.held_by(side, hands) & game.trumps).count_ones() >= needed {
      relevant = by_trumps(game, hands, side, needed)
      if relevant is none
          and edit trump_game is some(small)
          and small.is_sure(hands, tricks_left, leader, side, needed) {
        relevant = live(hands) & game.trumps
      }
    }

    if relevant is none and game.has_no_duties() {
      relevant = by_taking_turns(game, hands, side, leader, needed)
    } else if relevant is none and game.sides[leader] == side {
      relevant = by_cashing(game, hands, leader, needed)
    }

    if relevant is some(cards_used) {
      return Answer { is_reached: side == :first, relevant: cards_used }
    }
  }

  none
}

// Returns the relevant cards if a side's trumps alone take enough tricks, whoever leads.
inline fn by_trumps(game: Game, hands: Hands, side: Side, needed: Int) -> Cards? {
  own = game.held_by(side, hands) & game.trumps
  opposing = live(hands) & game.trumps & ~own

  // Partners who are free to play any card never have to put two trumps on one trick.
  if game.rules.is_trumping_optional() and own.count_ones() <= hands[0].count_ones() {
    return outlasting(game, own, opposing, needed)
  }

  for hand in hands {
    if outlasting(game, hand & own, opposing, needed) is some(relevant) { return relevant }
  }

  none
}

// The trumps in `own` all fall on different tricks, and it takes a higher trump to beat each one.
inline fn outlasting(game: Game, own: Cards, opposing: Cards, needed: Int) -> Cards? {
  if own.count_ones() - opposing.count_ones() >= needed { return 0 }
  var left = own, count = 0
  while left != 0 {
    card = highest(left)
    count += 1
    if count - (opposing & above(card)).count_ones() >= needed { return game.at_or_above(card) }
    left &= below(card)
  }

  none
}

// Returns the relevant cards if partners who may play any card have enough trumps and winners
// between them. They put one on each trick, and lose it only if an opponent spends a trump. A
// player who has nothing else left to throw has one for every remaining trick.
inline fn by_taking_turns(
  game: Game,
  hands: Hands,
  side: Side,
  leader: Seat,
  needed: Int,
) -> Cards? {
  own = game.held_by(side, hands)
  opposing = live(hands) & ~own
  ruffs = (opposing & game.trumps).count_ones()
  if needed + ruffs > hands[0].count_ones() { return none }

  // A winner has to be led, so its holder needs enough trumps to get back in after every ruff.
  var can_lead: Cards = 0
  for seat, hand in hands {
    if (hand & game.trumps).count_ones() + Int(seat == leader) > ruffs { can_lead |= hand & own }
  }

  if can_lead == 0 { return none }
  tops = top_cards(game, own & ~game.trumps, opposing)
  short = needed + ruffs - (own & game.trumps).count_ones()
  if tops.count_ones() < short { return none }

  // If nobody can ruff, the leader can also cross to one partner in a plain suit.
  var relevant: Cards = 0
  if (tops & can_lead).count_ones() < short {
    if ruffs > 0 or game.sides[leader] != side { return none }
    entry = try find_entry(game, hands[leader] & ~tops, tops & ~can_lead)
    relevant = game.at_or_above(entry)
    for hand in hands {
      if cards.has(hand, entry) { can_lead |= hand }
    }
  }

  cashable = tops & can_lead
  if cashable.count_ones() < short { return none }

  // Ranks only matter in the suits that the opponents hold.
  var unused: Cards = 0
  game.each_suit(opposing, (suit, _) => { unused |= cashable & suit & ~relevant })
  while (cashable & ~unused).count_ones() < short {
    relevant |= game.at_or_above(highest(unused))
    unused &= ~relevant
  }

  relevant
}

// Returns the cards in `own` that are above every opposing card of their suit.
inline fn top_cards(game: Game, own: Cards, opposing: Cards) -> Cards {
  var tops = own
  game.each_suit(opposing, (suit, best) => { tops &= ~(suit & below(best)) })
  tops
}

// Returns one of the partners' winners that one of the losers can be led to.
inline fn find_entry(game: Game, losers: Cards, tops: Cards) -> Card? {
  var entries: Cards = 0
  game.each_suit(losers, (suit, _) => { entries |= tops & suit })
  if entries == 0 { none } else { highest(entries) }
}

// Returns the relevant cards if the leader can take enough tricks by leading winners, trumps first.
inline fn by_cashing(game: Game, hands: Hands, leader: Seat, needed: Int) -> Cards? {
  // A partner is a rival too, since the rules might force them to take the lead.
  var rivals = hands
  rivals[leader] = 0

  hand = hands[leader]
  are_trumps_drawn = game.rules.follow != :any_card
  var run = winners(game, hand & game.trumps, rivals, game.trumps, are_trumps_drawn, needed)
  var count = run.count, relevant = run.relevant
  drawn = if are_trumps_drawn { run.count } else { 0 }

  var left = hand & ~game.trumps
  while left != 0 and count < needed {
    suit = game.suit_of[highest(left)]
    left &= ~suit

    // A rival who still has a trump can only be kept from using it by having to follow suit.
    var most = needed - count
    for rival in rivals {
      if (rival & game.trumps).count_ones() > drawn {
        most = min(most, if game.rules.follow == :suit { (rival & suit).count_ones() } else { 0 })
      }
    }

    run = winners(game, hand & suit, rivals, suit, game.rules.follow == :suit, most)
    count += run.count
    relevant |= run.relevant
  }

  if count >= needed { relevant } else { none }
}

data Run { count: Int, relevant: Cards }

// Counts up to `most` of a holding's cards that no rival can top, when they're led from the highest
// down. If the rivals have to follow, they may run out of the suit on the way.
inline fn winners(
  game: Game,
  holding: Cards,
  rivals: Hands,
  suit: Cards,
  must_follow: Bool,
  most: Int,
) -> Run {
  opposing = live(rivals) & suit
  var longest = 0
  for rival in rivals { longest = max(longest, (rival & suit).count_ones()) }

  var run = Run { count: 0, relevant: 0 }, left = holding
  while left != 0 and run.count < most {
    card = highest(left)
    if opposing != 0 and not (must_follow and run.count >= longest) {
      if opposing & above(card) != 0 { break }
      run.relevant = game.at_or_above(card)
    }

    run.count += 1
    left &= below(card)
  }

  run
}
