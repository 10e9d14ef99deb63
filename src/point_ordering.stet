// Guesses which cards are best in a deal with points. A bad guess only costs time.
//
// What's a good card depends on the points, which may be anything. So in place of trained networks,
// this learns as the deal is searched, from each card that succeeded after others had failed.
import ./cards { Card, Cards, each_card, only }
import ./game { Game, Hands, Position, Trick, live, seat_count }
import ./keys { golden }

// The numbers below were tuned by timing random deals under several kinds of points.
const situation_bits = 16
const highest_merit = 4096
const learning_rate = 32  // A lesson moves a merit one part in this many toward its end.
const for_each_reply = 800
const for_a_usual_trick = 1500

// With fewer tricks left, it only pays to work out the trick for its last player.
const foresee_from = 6

pub type Habits { merits: List<i16>, usual_trick: Int }

pub fn Habits.new(game: Game, dealt: Hands) -> Habits {
  var total = 0
  each_card(live(dealt), card => {
    total += (seat_count * game.scoring.cards[card] + game.scoring.trick).abs()
  })

  Habits {
    merits: List.filled(1 << situation_bits, i16(0)),
    usual_trick: total / live(dealt).count_ones() + 1,
  }
}

// Returns a number that's higher the sooner a card should be tried.
pub inline fn Habits.promise(self, game: Game, position: Position, card: Card) -> i16 {
  trick = game.play(position.trick, card)
  (situation, replies) = look_ahead(game, position, trick, card)
  var promise = Int(@merits[situation])

  // A lead that leaves the opponents few replies is quicker to search.
  if position.trick.table == 0 { promise -= for_each_reply * replies }
  if trick.is_complete() or position.tricks_left() >= foresee_from {
    lead = greedy_lead(game, position.hands, trick)
    is_first = game.sides[position.trick.turn] == :first
    promise += for_a_usual_trick * (if is_first { lead } else { -lead }) / @usual_trick
  }

  i16(promise.clamp(i16.min_value(), i16.max_value()))
}

pub fn Habits.learn(edit self, game: Game, position: Position, success: Card, failures: Cards) {
  each_card(failures | only(success), card => {
    edit merit = @merits[look_ahead(game, position, game.play(position.trick, card), card).0]
    end = if card == success { highest_merit } else { -highest_merit }
    merit = i16(merit + (end - merit) / learning_rate)
  })
}

// `trick` is with the card played. Returns a hash of the card, the rest of its holding, who's
// winning and who can or must overtake them. It also returns how many cards the opponents can reply
// with.
inline fn look_ahead(game: Game, position: Position, trick: Trick, card: Card) -> (Int, Int) {
  seat = position.trick.turn
  place = position.trick.table.count_ones()
  var outlook = (card * seat_count + place) * seat_count + trick.winner, replies = 0
  for later in 1..seat_count - place {
    other = (seat + later) % seat_count
    legal = game.legal(trick, position.hands[other])
    outlook += (Int(legal & trick.beaters != 0) + Int(legal & ~trick.beaters == 0))
      << (8 + 2 * later)
    if game.sides[other] != game.sides[seat] { replies += legal.count_ones() }
  }

  hash = ((position.hands[seat] & game.suit_of[card]) *% golden) ^ u64(outlook)
  (Int((hash *% golden) >> (64 - situation_bits)), replies)
}

// Returns how far the first side gets ahead by this trick, if nobody thinks of the later ones.
fn greedy_lead(game: Game, hands: Hands, trick: Trick) -> Int {
  if trick.is_complete() {
    worth = game.scoring.of_cards(trick.table) + game.scoring.trick
    return if game.sides[trick.winner] == :first { worth } else { -worth }
  }

  wants = game.sides[trick.turn] == :first
  var best = if wants { Int.min_value() } else { Int.max_value() }
  each_card(game.legal(trick, hands[trick.turn]), card => {
    lead = greedy_lead(game, hands, game.play(trick, card))
    best = if wants { max(best, lead) } else { min(best, lead) }
  })

  best
}
