// Finds how many tricks a side takes when everyone sees every card and plays their best.
//
// The search only answers yes or no to "can the first side take this many?", since that prunes far
// more than asking "how many?" does. A few such questions then give the number.
import arrays
import ./cards { Cards, equivalents, lowest }
import ./game { Game, Position, Trick, live, seat_count }

pub type Solver { game: Game }

pub fn Solver.new(game: Game) -> Solver { Solver { game } }

// Returns how many of the remaining tricks the first side takes, counting the one in progress. The
// guess only affects the time, which is least if it's right.
pub fn Solver.first_side_tricks(edit self, position: Position, guess: Int) -> Int {
  claim 0 <= result <= position.tricks_left()

  var at_least = 0, at_most = position.tricks_left(), target = guess
  while at_least < at_most {
    target = target.clamp(at_least + 1, at_most)
    if @within_trick(position.hands, position.trick, target) {
      at_least = target
    } else {
      at_most = target - 1
    }
  }

  at_least
}

fn Solver.within_trick(edit self, hands: [Cards; seat_count], trick: Trick, target: Int) -> Bool {
  hand = hands[trick.turn]
  others = live(hands) & ~hand
  wants = @game.sides[trick.turn] == :first
  var untried = @game.legal(trick, hand)
  while untried != 0 {
    card = lowest(untried)
    untried &= ~equivalents(card, untried & @game.suit_of[card], others)
    next = @game.play(trick, card)
    is_reached = if next.is_complete() {
      @after_trick(hands, next, target)
    } else {
      @within_trick(hands, next, target)
    }

    if is_reached == wants { return wants }
  }

  not wants
}

fn Solver.after_trick(edit self, hands: [Cards; seat_count], trick: Trick, target: Int) -> Bool {
  rest = arrays.map(hands, hand => hand & ~trick.table)
  needed = target - Int(@game.sides[trick.winner] == :first)
  if needed <= 0 { return true }
  if needed > rest[0].count_ones() { return false }
  @within_trick(rest, Trick.new(trick.winner), needed)
}
