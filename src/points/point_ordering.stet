// Guesses which cards are best in a deal with points. A bad guess only costs time.
//
// What's a good card depends on the points, which may be anything. So in place of trained networks,
// this learns as the deal is searched, from each card that succeeded after others had failed.
import /src/card_scores { Scores }
import /src/cards { Card, Cards, each_card, only }
import /src/game { Game, Hands, Position, Seat, Trick, live, seat_count }
import /src/hashing { golden, mixed }

// The numbers below were tuned by timing random deals under several kinds of points.
const situation_bits = 16
const highest_merit = 4096
const learning_rate = 32  // A lesson moves a merit one part in this many toward its end.
const for_each_reply = 800
const for_a_usual_trick = 1500

// With fewer tricks left, it only pays to work out the trick for its last player.
const foresee_from = 6

const forecast_bits = 13
const weight_bits = 12

// How far the first side gets ahead by a trick. It's known by a hash, since it's only advice.
data Forecast { hash: u32 = 0, margin: i32 = 0 }

pub type Habits { merits: List<i16>, forecasts: List<Forecast>, for_each_point: Int }

pub fn Habits.new(game: Game, dealt: Hands) -> Habits {
  var total = 0
  each_card(live(dealt), card => {
    total += (seat_count * game.scoring.cards[card] + game.scoring.trick).abs()
  })

  usual_trick = total / live(dealt).count_ones() + 1
  Habits {
    merits: List.filled(1 << situation_bits, i16(0)),
    forecasts: List.filled(1 << forecast_bits, Forecast {}),
    for_each_point: (for_a_usual_trick << weight_bits) / usual_trick,
  }
}

// Gives each option a number that's higher the sooner it should be tried.
pub inline fn Habits.rank(
  edit self,
  game: Game,
  position: Position,
  options: Cards,
  edit promises: Scores,
) {
  // Each place in the trick gets its own copy of the code, with no loop over the later players.
  match position.trick.table.count_ones() {
    0 => @rank_at(0, game, position, options, edit promises)
    1 => @rank_at(1, game, position, options, edit promises)
    2 => @rank_at(2, game, position, options, edit promises)
    else => @rank_at(3, game, position, options, edit promises)
  }
}

inline fn Habits.rank_at(
  edit self,
  place: Seat,
  game: Game,
  position: Position,
  options: Cards,
  edit promises: Scores,
) {
  on_table = game.scoring.of_cards(position.trick.table) + game.scoring.trick
  weight = for_first(game, position.trick.turn, @for_each_point)
  each_card(options, card => {
    trick = game.play(position.trick, card)
    (situation, replies) = situation_of(game, position, place, trick, card)
    var promise = Int(@merits[situation])

    // A lead that leaves the opponents few replies is quicker to search.
    if place == 0 { promise -= for_each_reply * replies }
    worth = on_table + game.scoring.cards[card]
    if place == seat_count - 1 {
      promise += (weight * for_first(game, trick.winner, worth)) >> weight_bits
    } else if position.tricks_left() >= foresee_from {
      promise += (weight * @greedy_margin(game, position.hands, trick, worth)) >> weight_bits
    }

    promises[card] = i16(promise.clamp(i16.min_value(), i16.max_value()))
  })
}

inline fn for_first(game: Game, seat: Seat, points: Int) -> Int {
  points * (2 * Int(game.sides[seat] == :first) - 1)
}

pub fn Habits.learn(edit self, game: Game, position: Position, success: Card, failures: Cards) {
  place = position.trick.table.count_ones()
  each_card(failures | only(success), card => {
    trick = game.play(position.trick, card)
    edit merit = @merits[situation_of(game, position, place, trick, card).0]
    end = if card == success { highest_merit } else { -highest_merit }
    merit = i16(merit + (end - merit) / learning_rate)
  })
}

// `trick` is with the card played. Returns a hash of the card, the rest of its holding, who's
// winning and who can or must overtake them. It also returns how many cards the opponents can reply
// with.
inline fn situation_of(
  game: Game,
  position: Position,
  place: Seat,
  trick: Trick,
  card: Card,
) -> (Int, Int) {
  seat = position.trick.turn
  var facts = (card * seat_count + place) * seat_count + trick.winner, replies = 0
  for later in 1..seat_count - place {
    other = (seat + later) % seat_count
    legal = game.legal(trick, position.hands[other])
    facts += (Int(legal & trick.beaters != 0) + Int(legal & ~trick.beaters == 0)) << (8 + 2 * later)
    if game.sides[other] != game.sides[seat] { replies += legal.count_ones() }
  }

  hash = ((position.hands[seat] & game.suit_of[card]) *% golden) ^ u64(facts)
  (Int((hash *% golden) >> (64 - situation_bits)), replies)
}

// Returns how far the first side gets ahead by this trick, if nobody thinks of the later ones.
// `worth` is what the trick is worth so far.
inline fn Habits.greedy_margin(
  edit self,
  game: Game,
  hands: Hands,
  trick: Trick,
  worth: Int,
) -> Int {
  var to_come: Cards = 0
  for later in 0..seat_count - trick.table.count_ones() {
    to_come |= game.allowed_by_suit(trick.led, hands[(trick.turn + later) % seat_count])
  }

  so_far = u64.wrap(2 * worth + Int(game.sides[trick.winner] == :first))
  hash = mixed(mixed(mixed(to_come) ^ (to_come & trick.beaters)) ^ so_far)
  at = Int(hash >> (64 - forecast_bits))
  if @forecasts[at].hash != u32.wrap(hash) {
    margin = @play_greedily(game, hands, trick, worth)
    @forecasts[at] = Forecast { hash: u32.wrap(hash), margin: i32(margin) }
  }

  @forecasts[at].margin
}

fn Habits.play_greedily(edit self, game: Game, hands: Hands, trick: Trick, worth: Int) -> Int {
  var best = Int.min_value()
  each_card(game.legal(trick, hands[trick.turn]), card => {
    (next, more) = (game.play(trick, card), worth + game.scoring.cards[card])
    margin = if next.is_complete() {
      for_first(game, next.winner, more)
    } else {
      @greedy_margin(game, hands, next, more)
    }

    best = max(best, for_first(game, trick.turn, margin))
  })

  for_first(game, trick.turn, best)
}
