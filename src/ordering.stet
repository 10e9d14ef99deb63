// Guesses which cards are best, so that the search tries them first. A bad guess only costs time.
import ./cards { Card, Cards, above, below, has, highest }
import ./game { Game, Hands, Seat, Trick, live, max_hand }

const top_card = cards.max_cards - 1

// One card from each group of equivalent ones. Each item is a score, with the card in its low bits,
// counted from the top so that the lower card wins a tie.
pub type Candidates { items: [i32; max_hand] = [0; max_hand], size: Int = 0 }
  where 0 <= size <= max_hand

inline fn Candidates.add(edit self, card: Card, score: Int) {
  @items[@size] = i32(score * cards.max_cards + top_card - card)
  @size += 1
}

// Most searches stop after the first card, so the rest aren't sorted.
pub inline fn Candidates.take_best(edit self) -> Card? {
  if @size == 0 { return none }
  @size -= 1
  var best = @items[@size]
  for i in 0..@size {
    (best, @items[i]) = (max(best, @items[i]), min(best, @items[i]))
  }

  top_card - (Int(best) & top_card)
}

// The lowest card of each group stands for it. `good_lead` is one that worked in a similar
// position.
pub inline fn candidates(
  game: Game,
  hands: Hands,
  trick: Trick,
  legal: Cards,
  good_lead: Cards,
) -> Candidates {
  hand = hands[trick.turn]
  others = live(hands) & ~hand
  var found = Candidates {}
  if trick.table == 0 {
    game.each_group(legal, others, (card, _) => {
      outlook = look_ahead(game, hands, game.play(trick, card), trick.turn)
      found.add(card, lead_score(game, card, outlook, good_lead))
    })
  } else {
    outlook = look_ahead(game, hands, trick, trick.turn)
    opposing = others & ~game.held_by(game.sides[trick.turn], hands)
    game.each_group(legal, others, (card, _) => {
      found.add(
        card,
        discard_score(game, card, hand, opposing) + contest_score(game, card, trick, outlook),
      )
    })
  }

  found
}

// How a trick looks for one side, leaving out the card that's being chosen.
data Outlook {
  safe: Cards,       // The cards that beat all that the opponents have played or still can.
  is_covered: Bool,  // Whether the side has played one of those, or a partner still can.
  replies: Int,      // Roughly how many different cards the opponents can still play.
}

inline fn look_ahead(game: Game, hands: Hands, trick: Trick, chooser: Seat) -> Outlook {
  side = game.sides[chooser]

  // A trump that can be played at any time is worth as much later, so assume that it's kept.
  are_trumps_kept = game.rules.is_trumping_optional() and trick.table & game.trumps == 0
  kept = if are_trumps_kept { game.trumps } else { 0 }
  var threats: Cards = 0, help: Cards = 0, replies = 0
  for seat, hand in hands {
    if seat == chooser or hand & trick.table != 0 { continue }
    playable = game.allowed_by_suit(trick.led, hand) & ~kept
    if game.sides[seat] == side {
      help |= playable
    } else {
      threats |= playable
      replies += (playable & ~(playable >> 1)).count_ones()
    }
  }

  threats &= trick.beaters
  if threats == 0 {
    is_covered = game.sides[trick.winner] == side or help & trick.beaters != 0
    return Outlook { safe: trick.beaters, is_covered, replies }
  }

  strongest = highest(if threats & game.trumps != 0 { threats & game.trumps } else { threats })
  safe = game.beaters(strongest)
  Outlook { safe, is_covered: help & safe != 0, replies }
}

// The weights below were tuned by timing random deals under several sets of rules.

// Prefers a lead that the side will win, and that leaves the opponents few replies to search.
inline fn lead_score(game: Game, card: Card, outlook: Outlook, good_lead: Cards) -> Int {
  // Leading a trump wastes it if nobody has to follow.
  is_wasted = has(game.trumps, card) and game.rules.follow == :any_card
  higher = (game.suit_of[card] & above(card)).count_ones()
  60 * Int(outlook.is_covered)
    + 40 * Int(has(good_lead, card))
    - 8 * outlook.replies
    - 60 * Int(is_wasted)
    + higher
}

// How easily a card can be spared. A low card of a long suit goes first, and a trump last.
inline fn discard_score(game: Game, card: Card, hand: Cards, opposing: Cards) -> Int {
  suit = game.suit_of[card]
  8 * (opposing & suit & above(card)).count_ones()
    - 4 * (opposing & suit & below(card)).count_ones()
    + 26 * (hand & suit).count_ones()
    - 180 * Int(has(game.trumps, card))
}

// Prefers to take a trick that the side would otherwise lose, or else to force out a higher card.
inline fn contest_score(game: Game, card: Card, trick: Trick, outlook: Outlook) -> Int {
  if outlook.is_covered { return 0 }
  if has(outlook.safe, card) {
    300
  } else if has(trick.beaters & ~game.trumps, card) {
    60
  } else {
    0
  }
}
