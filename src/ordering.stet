// Guesses which cards are best, so that the search tries them first. A bad guess only costs time.
import ./cards { Card, Cards, above, below, has, highest, lowest, max_cards }
import ./game { Game, Hands, Seat, Trick, seat_count }

const top_card = max_cards - 1

// A score for each card. A trick's four players have different cards, so they share one of these.
pub type Scores = [i16; max_cards]

// Visits some cards with a function that scores one, and returns the best. The lower wins a tie.
inline fn best_by(options: Cards, score: fn(Card) -> i16) -> Card {
  var left = options, best = Int.min_value()
  while left != 0 {
    card = lowest(left)
    best = max(best, Int(score(card)) * max_cards + top_card - card)
    left &= left - 1
  }

  top_card - (best & top_card)
}

// Most searches stop after the first card, so the rest aren't sorted.
pub inline fn best_of(scores: Scores, options: Cards) -> Card {
  best_by(options, card => scores[card])
}

// Scores some leads, and returns the best. `good_lead` is one that worked in a similar position.
pub inline fn score_leads(
  game: Game,
  hands: Hands,
  leader: Seat,
  options: Cards,
  good_lead: Cards,
  edit scores: Scores,
) -> Card {
  best_by(options, card => {
    outlook = look_ahead(game, hands, game.play(Trick.new(leader), card), leader, 0)
    scores[card] = i16(lead_score(game, card, outlook, good_lead))
    scores[card]
  })
}

// Scores some cards of a player who has `place` others before them, and returns the best.
pub inline fn score_replies(
  game: Game,
  hands: Hands,
  trick: Trick,
  place: Seat,
  options: Cards,
  edit scores: Scores,
) -> Card {
  hand = hands[trick.turn]
  outlook = look_ahead(game, hands, trick, trick.turn, place)
  opposing = game.held_by(game.sides[trick.turn].other(), hands)
  best_by(options, card => {
    score = discard_score(game, card, hand, opposing) + contest_score(game, card, trick, outlook)
    scores[card] = i16(score)
    scores[card]
  })
}

// How a trick looks for one side, leaving out the card that's being chosen.
data Outlook {
  safe: Cards,       // The cards that beat all that the opponents have played or still can.
  is_covered: Bool,  // Whether the side has played one of those, or a partner still can.
  replies: Int,      // Roughly how many different cards the opponents can still play.
}

inline fn look_ahead(
  game: Game,
  hands: Hands,
  trick: Trick,
  chooser: Seat,
  place: Seat,
) -> Outlook {
  side = game.sides[chooser]

  // A trump that can be played at any time is worth as much later, so assume that it's kept.
  are_trumps_kept = game.rules.is_trumping_optional() and trick.table & game.trumps == 0
  kept = if are_trumps_kept { game.trumps } else { 0 }
  var threats: Cards = 0, help: Cards = 0, replies = 0
  for later in 1..seat_count - place {
    seat = (chooser + later) % seat_count
    playable = game.allowed_by_suit(trick.led, hands[seat]) & ~kept
    if game.sides[seat] == side {
      help |= playable
    } else {
      threats |= playable
      replies += (playable & ~(playable >> 1)).count_ones()
    }
  }

  threats &= trick.beaters
  if threats == 0 {
    is_covered = game.sides[trick.winner] == side or help & trick.beaters != 0
    return Outlook { safe: trick.beaters, is_covered, replies }
  }

  strongest = highest(if threats & game.trumps != 0 { threats & game.trumps } else { threats })
  safe = game.beaters(strongest)
  Outlook { safe, is_covered: help & safe != 0, replies }
}

// The weights below were tuned by timing random deals under several sets of rules.

// Prefers a lead that the side will win, and that leaves the opponents few replies to search.
inline fn lead_score(game: Game, card: Card, outlook: Outlook, good_lead: Cards) -> Int {
  // Leading a trump wastes it if nobody has to follow.
  is_wasted = has(game.trumps, card) and game.rules.follow == :any_card
  higher = (game.suit_of[card] & above(card)).count_ones()
  60 * Int(outlook.is_covered)
    + 40 * Int(has(good_lead, card))
    - 8 * outlook.replies
    - 60 * Int(is_wasted)
    + higher
}

// How easily a card can be spared. A low card of a long suit goes first, and a trump last.
inline fn discard_score(game: Game, card: Card, hand: Cards, opposing: Cards) -> Int {
  suit = game.suit_of[card]
  8 * (opposing & suit & above(card)).count_ones()
    - 4 * (opposing & suit & below(card)).count_ones()
    + 26 * (hand & suit).count_ones()
    - 180 * Int(has(game.trumps, card))
}

// Prefers to take a trick that the side would otherwise lose, or else to force out a higher card.
inline fn contest_score(game: Game, card: Card, trick: Trick, outlook: Outlook) -> Int {
  if outlook.is_covered { return 0 }
  if has(outlook.safe, card) {
    300
  } else if has(trick.beaters & ~game.trumps, card) {
    60
  } else {
    0
  }
}
