// The rules of a game: which cards a player may play, and which card takes a trick.
import ./cards { Card, Cards, above, has, only }
import ./rulebook
import ./scoring { Scoring, in_tricks }

pub const seat_count = 4
pub const max_hand = cards.max_cards / seat_count

// The players' places, in the order of play.
pub type Seat = Int where 0 <= it < seat_count

pub type Hands = [Cards; seat_count]

pub inline fn next_seat(seat: Seat) -> Seat { (seat + 1) % seat_count }

// What a player who holds the suit that was led has to play.
pub type Follow = suit | suit_or_trump | any_card

// What a player who doesn't hold it has to play.
pub type Void = any_card | trump

// When a player has to beat the best card on the table, if one of the cards allowed can do so.
pub type Beat = optional | in_trumps | always

pub data Rules { follow: Follow = :suit, void: Void = :any_card, beat: Beat = :optional }

// Whether it's always up to a player whether to trump.
pub inline fn Rules.is_trumping_optional(self) -> Bool {
  @follow == :any_card and @void == :any_card and @beat != :always
}

pub type Side = first | second

pub inline fn Side.other(self) -> Side {
  if self == :first { :second } else { :first }
}

// All that stays the same through a deal.
pub data Game {
  rules: Rules,
  sides: [Side; seat_count],
  suit_of: [Cards; cards.max_cards],  // For each card, all the bits of its suit.
  trumps: Cards,
  scoring: Scoring = in_tricks,
}

pub fn Game.counts_tricks(self) -> Bool { @scoring == in_tricks }

// The top and bottom bit of each suit. A bit that no card uses counts as a suit of its own.
pub data SuitEnds { tops: Cards, bottoms: Cards }
  where has(tops, cards.max_cards - 1) and bottoms == (tops <<% 1) | 1

// Whether some cards have, with each card, all the higher ones of its suit.
pub inline fn SuitEnds.are_highest(self, some_cards: Cards) -> Bool {
  ((some_cards & ~@tops) <<% 1) & ~some_cards == 0
}

pub fn Game.suit_ends(self) -> SuitEnds {
  var tops: Cards = 0, bottoms: Cards = 0
  for card, bits in @suit_of {
    suit = bits | only(card)
    tops |= only(cards.highest(suit))
    bottoms |= only(cards.lowest(suit))
  }

  SuitEnds { tops, bottoms }
}

// Whether every card may always be played. With no trumps dealt, a duty about trumps binds nobody.
pub inline fn Game.has_no_duties(self) -> Bool {
  @rules.follow == :any_card
    and @rules.beat != :always
    and (@trumps == 0 or (@rules.void == :any_card and @rules.beat == :optional))
}

// Whether all the cards that were dealt are of the same suit.
pub fn Game.has_one_suit(self) -> Bool { @suit_of.all(suit => suit == 0 or suit == @suit_of[0]) }

// Returns the same game, described in the way that's quickest to search. If there's only one suit,
// it may as well be trumps, and the only rule that can bind a player is a duty to beat.
pub fn Game.normalized(self) -> Game {
  if not @has_one_suit() { return self }
  suit = @suit_of[0]
  must_beat = @rules.beat == :always or (@rules.beat == :in_trumps and @trumps == suit)
  Game { ..self, rules: Rules { beat: if must_beat { :always } else { :optional } }, trumps: suit }
}

// A trick in progress.
pub data Trick {
  turn: Seat,
  winner: Seat,  // Who has played the best card so far.
  best: Card = 0,
  table: Cards = 0,
  led: Cards = 0,                    // All the bits of the suit that was led.
  beaters: Cards = u64.max_value(),  // The cards that would beat the best one.
}

pub inline fn Trick.new(leader: Seat) -> Trick { Trick { turn: leader, winner: leader } }

pub inline fn Trick.is_complete(self) -> Bool { @table.count_ones() == seat_count }

// Returns the card and the higher ones of its suit.
pub inline fn Game.at_or_above(self, card: Card) -> Cards { @suit_of[card] & ~cards.below(card) }

// Returns the cards that beat this one, when it's the best of a trick.
pub inline fn Game.beaters(self, card: Card) -> Cards {
  suit = @suit_of[card]
  (suit & above(card)) | (@trumps & ~suit)
}

// Returns the trick after the player whose turn it is has added a card.
pub inline fn Game.play(self, trick: Trick, card: Card) -> Trick {
  is_best = has(trick.beaters, card)
  Trick {
    turn: next_seat(trick.turn),
    winner: if is_best { trick.turn } else { trick.winner },
    best: if is_best { card } else { trick.best },
    table: trick.table | only(card),
    led: if trick.table == 0 { @suit_of[card] } else { trick.led },
    beaters: if is_best { @beaters(card) } else { trick.beaters },
  }
}

// Returns the cards of a hand that may be played to the trick.
pub inline fn Game.legal(self, trick: Trick, hand: Cards) -> Cards {
  claim every card in 0..64 {
    has(result, card) == rulebook.may_play(self, trick, hand, card)
  }

  // Nobody plays a card that they don't hold, and nobody who holds one is stuck.
  claim result & ~hand == 0 and (result == 0) == (hand == 0)

  // Any card may be led.
  claim if trick.table == 0 { result == hand }

  // The count of sure tricks relies on this.
  claim if @has_no_duties() { result == hand }

  // Nobody gets away with a revoke.
  claim if trick.table != 0 and @rules.follow is :suit and hand & trick.led != 0 {
    result & ~trick.led == 0
  }

  // With no duty to beat, every card of the suit led is offered.
  claim if @rules.beat is :optional { hand & trick.led & ~result == 0 }

  // A duty to beat never rules out a card that would beat.
  claim @allowed_by_suit(trick.led, hand) & trick.beaters & ~result == 0

  if trick.table == 0 { return hand }
  allowed = @allowed_by_suit(trick.led, hand)
  winning = allowed & trick.beaters
  match @rules.beat {
    :optional => allowed
    :in_trumps => if winning & @trumps != 0 { winning | (allowed & ~@trumps) } else { allowed }
    :always => if winning != 0 { winning } else { allowed }
  }
}

// Returns the cards that a hand may play when a suit is led, apart from any duty to beat.
pub inline fn Game.allowed_by_suit(self, led: Cards, hand: Cards) -> Cards {
  claim every card in 0..64 {
    has(result, card) == rulebook.suits_allow(self, led, hand, card)
  }

  if hand & led == 0 {
    return if @rules.void is :trump and hand & @trumps != 0 { hand & @trumps } else { hand }
  }

  match @rules.follow {
    :suit => hand & led
    :suit_or_trump => hand & (led | @trumps)
    :any_card => hand
  }
}

// Whether it's known which side takes a trick, as no opponent who's still to play can beat its best
// card.
pub inline fn Game.is_decided(self, hands: Hands, trick: Trick) -> Bool {
  claim result == every seat in 0..4 { @threats(hands, trick, seat) == 0 }

  var threats: Cards = 0
  for seat in 0..seat_count { threats |= @threats(hands, trick, seat) }
  threats == 0
}

// Returns the cards with which a player could still take a trick from the other side.
pub inline fn Game.threats(self, hands: Hands, trick: Trick, seat: Seat) -> Cards {
  if (@sides[seat] == @sides[trick.winner]) | (hands[seat] & trick.table != 0) { return 0 }
  @allowed_by_suit(trick.led, hands[seat]) & trick.beaters
}

// Visits each suit that's among some cards, with all of its bits and the highest of those cards.
pub inline fn Game.each_suit(self, held: Cards, visit: fn(Cards, Card)) {
  var left = held
  while left != 0 {
    card = cards.highest(left)
    visit(@suit_of[card], card)
    left &= ~@suit_of[card]
  }
}

// The hands are as they were when the trick began, so they include the cards on the table.
pub data Position { hands: Hands, trick: Trick }

// Returns every card that's in a hand or on the table.
pub inline fn live(hands: Hands) -> Cards { hands[0] | hands[1] | hands[2] | hands[3] }

pub inline fn Game.held_by(self, side: Side, hands: Hands) -> Cards {
  var held: Cards = 0
  for seat, hand in hands {
    held |= if @sides[seat] == side { hand } else { 0 }
  }

  held
}

// This counts the trick in progress.
pub fn Position.tricks_left(self) -> Int { @hands[0].count_ones() }

// Returns what the trick is worth, if this card is its fourth.
pub inline fn Position.trick_worth(self, game: Game, card: Card) -> Int {
  claim result == rulebook.trick_worth(game, self, card)

  worth = game.scoring.of_cards(@trick.table | only(card)) + game.scoring.trick
  if @tricks_left() == 1 { worth + game.scoring.last_trick } else { worth }
}

// Returns what all the tricks that are left are worth.
pub fn Position.at_stake(self, game: Game) -> Int {
  claim result == rulebook.at_stake(game, self)

  worth = game.scoring.of_cards(live(@hands)) + @tricks_left() * game.scoring.trick
  if @tricks_left() > 0 { worth + game.scoring.last_trick } else { worth }
}

pub fn Position.legal(self, game: Game) -> Cards {
  // The claims about records, groups and best play all take the legal cards from here.
  claim every card in 0..64 {
    has(result, card) == rulebook.may_play(game, @trick, @hands[@trick.turn], card)
  }

  game.legal(@trick, @hands[@trick.turn])
}

// Plays a card. If that completes the trick, this clears the table and returns who took it.
pub fn Position.play(edit self, game: Game, card: Card) -> Seat? {
  claim self == rulebook.after(game, old self, card)
  claim result == rulebook.taker(game, old self, card)

  trick = game.play(@trick, card)
  if not trick.is_complete() {
    @trick = trick
    return none
  }

  for edit hand in @hands { hand &= ~trick.table }
  @trick = Trick.new(trick.winner)
  trick.winner
}
