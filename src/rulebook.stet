// README.md's rules of play, stated a card at a time for claims to use. game.stet works on whole
// sets of cards, and is proved to agree with it. Only the check of a new deal ever runs.
part proofs/rulebook

import ./cards { Card, Cards, has, only }
import ./game { Game, Hands, Position, Seat, Side, Trick, live, seat_count }
import ./scoring { Scoring }

// Whether `follow` and `void` let a player play a card, when the suit `led` was led.
pub spec fn suits_allow(game: Game, led: Cards, hand: Cards, card: Card) -> Bool {
  if not has(hand, card) { return false }
  if hand & led == 0 {
    return match game.rules.void {
      :any_card => true
      :trump => has(game.trumps, card) or hand & game.trumps == 0
    }
  }

  match game.rules.follow {
    :suit => has(led, card)
    :suit_or_trump => has(led, card) or has(game.trumps, card)
    :any_card => true
  }
}

// Whether a player could beat the best card on the table with one of some cards.
pub spec fn can_beat_with(game: Game, trick: Trick, hand: Cards, some_cards: Cards) -> Bool {
  any card in 0..64 {
    has(some_cards, card) and suits_allow(game, trick.led, hand, card) and has(trick.beaters, card)
  }
}

pub spec fn may_play(game: Game, trick: Trick, hand: Cards, card: Card) -> Bool {
  if trick.table == 0 { return has(hand, card) }
  if not suits_allow(game, trick.led, hand, card) { return false }
  if has(trick.beaters, card) { return true }
  match game.rules.beat {
    :optional => true
    :in_trumps => not (has(game.trumps, card) and can_beat_with(game, trick, hand, game.trumps))
    :always => not can_beat_with(game, trick, hand, hand)
  }
}

// The highest trump takes a trick, or else the highest card of the suit led.
pub spec fn is_best(trumps: Cards, led: Cards, table: Cards, card: Card) -> Bool {
  has(table, card) and (has(trumps, card) or has(led, card)) and every other in 0..64 {
    if has(table, other) {
      if has(trumps, card) {
        not (has(trumps, other) and other > card)
      } else {
        not has(trumps, other) and not (has(led, other) and other > card)
      }
    }
  }
}

// A card is in just one suit, which is either the trumps or has none of them.
pub fn has_a_suit(game: Game, card: Card) -> Bool {
  suit = game.suit_of[card]
  has(suit, card)
    and (suit == game.trumps or suit & game.trumps == 0)
    and every other in 0..64 { not has(suit, other) or game.suit_of[other] == suit }
}

pub spec fn have_suits(game: Game, dealt: Cards) -> Bool {
  opaque
  every card in 0..64 {
    if has(dealt, card) { has_a_suit(game, card) }
  }
}

// No card is in two hands.
pub fn are_apart(hands: Hands) -> Bool {
  hands[0] & hands[1] == 0
    and (hands[0] | hands[1]) & hands[2] == 0
    and (hands[0] | hands[1] | hands[2]) & hands[3] == 0
}

pub fn are_fair(hands: Hands) -> Bool {
  are_apart(hands)
    and hands[0].count_ones() == hands[1].count_ones()
    and hands[0].count_ones() == hands[2].count_ones()
    and hands[0].count_ones() == hands[3].count_ones()
}

pub fn is_dealt(game: Game, hands: Hands) -> Bool {
  claim result == (are_fair(hands) and have_suits(game, live(hands)))

  are_fair(hands) and every card in 0..64 { not has(live(hands), card) or has_a_suit(game, card) }
}

pub spec fn leader_of(trick: Trick) -> Seat {
  (trick.turn - trick.table.count_ones()).floor_mod(seat_count)
}

// The table has one card each from the leader and the players after, up to whoever's turn it is.
pub spec fn is_in_turn(hands: Hands, trick: Trick) -> Bool {
  trick.table & ~live(hands) == 0 and every seat in 0..4 {
    has_played = (seat - leader_of(trick)).floor_mod(seat_count) < trick.table.count_ones()
    (hands[seat] & trick.table).count_ones() == Int(has_played)
  }
}

// All that a Trick records is true of the cards on its table.
pub spec fn is_recorded(game: Game, hands: Hands, trick: Trick) -> Bool {
  if trick.table == 0 { return trick == Trick.new(trick.turn) }
  lead = hands[leader_of(trick)] & trick.table
  lead != 0
    and trick.led == game.suit_of[cards.lowest(lead)]
    and is_best(game.trumps, trick.led, trick.table, trick.best)
    and has(hands[trick.winner], trick.best)
    and trick.beaters == game.beaters(trick.best)
}

// A position that could come about in play.
pub spec fn is_valid(game: Game, position: Position) -> Bool {
  have_suits(game, live(position.hands))
    and are_fair(position.hands)
    and position.trick.table.count_ones() < seat_count
    and is_in_turn(position.hands, position.trick)
    and is_recorded(game, position.hands, position.trick)
}

// Returns who takes the trick, if this card is its fourth.
pub spec fn taker(game: Game, position: Position, card: Card) -> Seat? {
  trick = game.play(position.trick, card)
  if trick.is_complete() { trick.winner } else { none }
}

// What the trick is worth, if this card is its fourth.
pub spec fn trick_worth(game: Game, position: Position, card: Card) -> Int {
  worth_in(game.scoring, position, card)
}

pub spec fn worth_in(scoring: Scoring, position: Position, card: Card) -> Int {
  for_last = if position.tricks_left() == 1 { scoring.last_trick } else { 0 }
  scoring.sum(position.trick.table | only(card)) + scoring.trick + for_last
}

// What a side adds to its score when this card is played.
pub spec fn gain(game: Game, position: Position, side: Side, card: Card) -> Int {
  is_taken = taker(game, position, card) is some(seat) and game.sides[seat] == side
  if is_taken { trick_worth(game, position, card) } else { 0 }
}

// What all the tricks that are left are worth, counting the one in progress.
pub spec fn at_stake(game: Game, position: Position) -> Int { stake_in(game.scoring, position) }

pub spec fn stake_in(scoring: Scoring, position: Position) -> Int {
  for_last = if position.tricks_left() > 0 { scoring.last_trick } else { 0 }
  scoring.sum(live(position.hands)) + position.tricks_left() * scoring.trick + for_last
}

pub spec fn after(game: Game, position: Position, card: Card) -> Position {
  trick = game.play(position.trick, card)
  if not trick.is_complete() { return Position { ..position, trick } }
  [a, b, c, d] = position.hands
  kept = ~trick.table
  Position { hands: [a & kept, b & kept, c & kept, d & kept], trick: Trick.new(trick.winner) }
}

// Returns the position after the first `count` cards of a record.
pub spec fn replayed(game: Game, start: Position, plays: [Card], count: Int) -> Position {
  if not 0 < count <= plays.size { return start }
  after(game, replayed(game, start, plays, count - 1), plays[count - 1])
}

// The hands are fairly dealt, and each card is legal after those before it.
pub spec fn is_legal_record(game: Game, start: Position, plays: [Card]) -> Bool {
  is_valid(game, start)
    and start.trick.table == 0
    and every i, card in plays { has(replayed(game, start, plays, i).legal(game), card) }
}

// The cards that a duty to beat speaks of are just those that would then be the trick's best.
pub proof fn beaters_would_be_best(game: Game, position: Position, card: Card) {
  require is_valid(game, position), position.trick.table != 0
  require has(live(position.hands) & ~position.trick.table, card)

  spec trick = position.trick
  claim has(trick.beaters, card) == is_best(game.trumps, trick.led, trick.table | only(card), card)

  best_after(game, position, card)
}

// Normalizing a game changes neither the sides, nor what may be played, nor which card beats which.
pub proof fn normalized_is_the_same_game(game: Game, position: Position, card: Card) {
  require is_valid(game, position), has(position.hands[position.trick.turn], card)

  spec same = game.normalized()
  claim same.sides == game.sides
  claim has(position.legal(same), card) == has(position.legal(game), card)
  claim same.beaters(card) & live(position.hands) == game.beaters(card) & live(position.hands)

  if game.has_one_suit() {
    spec (suit, hand) = (game.suit_of[0], position.hands[position.trick.turn])
    one_suit_is_led(game, position, card)
    legal_in_one_suit(game, position.trick, hand, suit, card)
    legal_in_one_suit(same, position.trick, hand, suit, card)
    prove same.beaters(card) == suit & cards.above(card)
  }
}

pub proof fn play_stays_valid(game: Game, position: Position, card: Card) {
  require is_valid(game, position), has(position.hands[position.trick.turn], card)
  claim is_valid(game, after(game, position, card))

  spec trick = game.play(position.trick, card)
  turns_after(game, position, card)
  record_after(game, position, card)
  if trick.is_complete() { trick_is_cleared(game, position.hands, trick) }
}

// The fourth card ends a trick. Whoever played the best one takes it, and leads to the next.
pub proof fn best_card_takes_the_trick(game: Game, position: Position, card: Card) {
  require is_valid(game, position), has(position.hands[position.trick.turn], card)

  spec table = position.trick.table | only(card)
  spec next = after(game, position, card)
  claim (taker(game, position, card) is not none) == (position.trick.table.count_ones() == 3)
  claim if taker(game, position, card) is some(seat) {
    next.trick == Trick.new(seat)
      and (next.trick.turn, next.trick.table) == (seat, 0)
      and next.tricks_left() == position.tricks_left() - 1
      and any best in 0..64 {
        has(position.hands[seat], best) and is_best(game.trumps, position.trick.led, table, best)
      }
  } else {
    next.hands == position.hands
      and next.trick.table == table
      and next.trick.turn == (position.trick.turn + 1) % seat_count
  }

  spec trick = game.play(position.trick, card)
  turns_after(game, position, card)
  record_after(game, position, card)
  if trick.is_complete() { trick_is_cleared(game, position.hands, trick) }
}
