// Sets of cards as bitmasks. Each suit has a run of neighboring bits, and within a suit a higher
// bit is a higher card.

pub const max_cards = 64

pub type Card = Int where 0 <= it < max_cards
pub type Cards = u64

pub inline fn only(card: Card) -> Cards { u64(1) << card }

pub inline fn has(cards: Cards, card: Card) -> Bool { (cards >> card) & 1 == 1 }

// These two ignore suits, so a caller masks the result with one.
pub inline fn below(card: Card) -> Cards { only(card) - 1 }
pub inline fn above(card: Card) -> Cards { ~(below(card) | only(card)) }

pub inline fn lowest(cards: Cards) -> Card {
  require cards != 0

  cards.trailing_zeros()
}

pub inline fn highest(cards: Cards) -> Card {
  require cards != 0

  max_cards - 1 - cards.leading_zeros()
}

// Leaves out the lowest cards, until at most `most` are left.
pub inline fn highest_few(cards: Cards, most: Size) -> Cards {
  claim result & ~cards == 0 and result.count_ones() <= most

  var left = cards
  while left.count_ones() > most { left &= left - 1 }

  left
}

// Visits the cards from the highest to the lowest.
pub inline fn each_card(cards: Cards, visit: fn(Card)) {
  var left = cards
  while left != 0 {
    card = highest(left)
    visit(card)
    left &= below(card)
  }
}

// Returns the card, and the higher ones of its holding that are equivalent to it. `holding` is one
// hand's cards of one suit, and `others` is every live card in another hand or on the table.
pub inline fn equivalents(card: Card, holding: Cards, others: Cards) -> Cards {
  // A card is merged exactly when nobody else's live card lies between the two.
  claim every i in 0..64 {
    is_cut_off = any j in 0..64 { card < j <= i and has(others, j) }
    has(result, i) == (i >= card and has(holding, i) and not is_cut_off)
  } by bits

  blockers = others & above(card)
  holding & ~below(card) & ~blockers & (blockers -% 1)
}

// Returns the lowest card of each run of neighbors in a hand. `tops` has each suit's top bit.
pub inline fn lowest_of_runs(hand: Cards, tops: Cards) -> Cards {
  // A card is left out exactly when the same hand has the next one down in the same suit.
  claim every i in 0..64 {
    has(result, i) == (has(hand, i) and not (i > 0 and has(hand, i - 1) and not has(tops, i - 1)))
  } by bits

  hand & ~((hand & ~tops) <<% 1)
}

// Returns the cards that are in an unbroken run down from the top of their suit, as far as its
// sixteenth card. `tops` has each suit's top bit.
pub inline fn top_runs(cards: Cards, tops: Cards) -> Cards {
  var runs = cards & tops, links = cards & ~tops
  runs |= (runs >> 1) & links
  links &= links >> 1
  runs |= (runs >> 2) & links
  links &= links >> 2
  runs |= (runs >> 4) & links
  links &= links >> 4
  runs | ((runs >> 8) & links)
}

// Takes a card out of the ranking of its suit, so that each card below it moves up one place. The
// top card of a suit is then always on the suit's top bit, whichever cards have been played.
pub inline fn close_up(cards: Cards, card: Card, suit: Cards) -> Cards {
  // Higher cards and other suits stay where they are, and lower cards keep their order.
  claim every i in 0..64 {
    stays = has(cards, i) and i != card and not (i < card and has(suit, i))
    arrives = 0 < i <= card and has(suit, i - 1) and has(cards, i - 1)
    has(result, i) == (stays or arrives)
  } by bits

  moving = cards & suit & below(card)
  (cards & ~moving & ~only(card)) | (moving << 1)
}
