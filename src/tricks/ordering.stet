// Guesses which cards are best, so that the search tries them first. A bad guess only costs time.
//
// Near the end of a deal a few rules of thumb will do. Before that, a bad guess costs so much that
// it pays to ask a small neural network.
import /src/card_scores { Scores, best_by }
import /src/cards { Card, Cards, above, below, has }
import /src/game { Game, Seat, SuitEnds, Trick }
import ./bound { Goal }
import ./features { View }
import ./outlook { Outlook, look_ahead }
import ./policy { Policy }

// What a network's score gains for a lead that worked in a similar position.
const good_lead_bonus = 45

// Scores some leads, and returns the best. `good_lead` is one that worked in a similar position.
pub inline fn score_leads(
  game: Game,
  ends: SuitEnds,
  policy: Policy,
  goal: Goal,
  leader: Seat,
  options: Cards,
  good_lead: Cards,
  edit scores: Scores,
) -> Card {
  claim if options != 0 { has(options, result) }

  if goal.tricks_left >= policy.networks_from {
    return ask_for_lead(game, ends, policy, goal, leader, options, good_lead, edit scores)
  }

  score_each(options, edit scores, card => {
    outlook = look_ahead(game, goal.hands, game.play(Trick.new(leader), card), leader, 0)
    lead_score(game, card, outlook, good_lead)
  })
}

simd fn ask_for_lead(
  game: Game,
  ends: SuitEnds,
  policy: Policy,
  goal: Goal,
  leader: Seat,
  options: Cards,
  good_lead: Cards,
  edit scores: Scores,
) -> Card {
  claim if options != 0 { has(options, result) }

  view = View.new(game, goal, leader, 0)
  var shared = policy.leads.start()
  features.of_leader(game, ends, view, feature => policy.leads.add(edit shared, feature))
  score_each(options, edit scores, card => {
    var sums = copy shared
    features.of_lead(game, goal, view, card, feature => policy.leads.add(edit sums, feature))
    policy.leads.score(sums) + good_lead_bonus * Int(has(good_lead, card))
  })
}

// Scores some cards of a player who has `place` others before them, and returns the best.
pub inline fn score_replies(
  game: Game,
  policy: Policy,
  goal: Goal,
  trick: Trick,
  place: Seat,
  options: Cards,
  edit scores: Scores,
) -> Card {
  claim if options != 0 { has(options, result) }

  outlook = look_ahead(game, goal.hands, trick, trick.turn, place)
  if goal.tricks_left >= policy.networks_from {
    return ask_for_reply(game, policy, goal, trick, place, outlook, options, edit scores)
  }

  hand = goal.hands[trick.turn]
  opposing = game.held_by(game.sides[trick.turn].other(), goal.hands)
  score_each(options, edit scores, card => {
    discard_score(game, card, hand, opposing) + contest_score(game, card, trick, outlook)
  })
}

simd fn ask_for_reply(
  game: Game,
  policy: Policy,
  goal: Goal,
  trick: Trick,
  place: Seat,
  outlook: Outlook,
  options: Cards,
  edit scores: Scores,
) -> Card {
  claim if options != 0 { has(options, result) }

  view = View.new(game, goal, trick.turn, trick.table)
  var shared = policy.replies.start()
  features.of_replier(game, view, trick, place, outlook, feature => {
    policy.replies.add(edit shared, feature)
  })

  score_each(options, edit scores, card => {
    var sums = copy shared
    features.of_reply(game, view, trick, place, outlook, card, feature => {
      policy.replies.add(edit sums, feature)
    })

    policy.replies.score(sums)
  })
}

inline fn score_each(options: Cards, edit scores: Scores, score: fn(Card) -> Int) -> Card {
  best_by(options, card => {
    scores[card] = i16(score(card))
    scores[card]
  })
}

// The weights below were tuned by timing random deals under several sets of rules.

// Prefers a lead that the side will win, and that leaves the opponents few replies to search.
inline fn lead_score(game: Game, card: Card, outlook: Outlook, good_lead: Cards) -> Int {
  // Leading a trump wastes it if nobody has to follow.
  is_wasted = has(game.trumps, card) and game.rules.follow == :any_card
  higher = (game.suit_of[card] & above(card)).count_ones()
  60 * Int(outlook.is_covered)
    + 40 * Int(has(good_lead, card))
    - 8 * outlook.replies
    - 60 * Int(is_wasted)
    + higher
}

// How easily a card can be spared. A low card of a long suit goes first, and a trump last.
inline fn discard_score(game: Game, card: Card, hand: Cards, opposing: Cards) -> Int {
  suit = game.suit_of[card]
  8 * (opposing & suit & above(card)).count_ones()
    - 4 * (opposing & suit & below(card)).count_ones()
    + 26 * (hand & suit).count_ones()
    - 180 * Int(has(game.trumps, card))
}

// Prefers to take a trick that the side would otherwise lose, or else to force out a higher card.
inline fn contest_score(game: Game, card: Card, trick: Trick, outlook: Outlook) -> Int {
  if outlook.is_covered { return 0 }
  if has(outlook.safe, card) {
    300
  } else if has(trick.beaters & ~game.trumps, card) {
    60
  } else {
    0
  }
}
