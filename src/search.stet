// Finds how many tricks a side takes when everyone sees every card and plays their best.
//
// The search only answers yes or no to "can the first side take this many?", since that prunes far
// more than asking "how many?" does. A few such questions then give the number. After each trick
// the ranks are closed up, so positions that differ only in which cards have gone are the same, and
// each answer is remembered as a bound on that position's tricks.
import arrays
import ./cards { Cards, equivalents, lowest }
import ./game { Game, Position, Seat, Trick, live, seat_count }

type Hands = [Cards; seat_count]

data Bounds { at_least: Int, at_most: Int }

pub type Solver { game: Game, known: Map<(Hands, Seat), Bounds> = Map() }

pub fn Solver.new(game: Game) -> Solver { Solver { game } }

// Returns how many of the remaining tricks the first side takes, counting the one in progress. The
// guess only affects the time, which is least if it's right.
pub fn Solver.first_side_tricks(edit self, position: Position, guess: Int) -> Int {
  claim 0 <= result <= position.tricks_left()

  Position { hands, trick } = closed_up(@game, position)
  var at_least = 0, at_most = position.tricks_left(), target = guess
  while at_least < at_most {
    target = target.clamp(at_least + 1, at_most)
    if @within_trick(hands, trick, target) { at_least = target } else { at_most = target - 1 }
  }

  at_least
}

fn Solver.within_trick(edit self, hands: Hands, trick: Trick, target: Int) -> Bool {
  hand = hands[trick.turn]
  others = live(hands) & ~hand
  wants = @game.sides[trick.turn] == :first
  var untried = @game.legal(trick, hand)
  while untried != 0 {
    card = lowest(untried)
    untried &= ~equivalents(card, untried & @game.suit_of[card], others)
    next = @game.play(trick, card)
    is_reached = if next.is_complete() {
      @after_trick(hands, next, target)
    } else {
      @within_trick(hands, next, target)
    }

    if is_reached == wants { return wants }
  }

  not wants
}

fn Solver.after_trick(edit self, hands: Hands, trick: Trick, target: Int) -> Bool {
  needed = target - Int(@game.sides[trick.winner] == :first)
  tricks_left = hands[0].count_ones() - 1
  if needed <= 0 { return true }
  if needed > tricks_left { return false }

  rest = without(@game, hands, trick.table)
  var bounds = @known.get((rest, trick.winner)) else Bounds { at_least: 0, at_most: tricks_left }
  if needed <= bounds.at_least { return true }
  if needed > bounds.at_most { return false }

  is_reached = @within_trick(rest, Trick.new(trick.winner), needed)
  if is_reached { bounds.at_least = needed } else { bounds.at_most = needed - 1 }
  @known[(rest, trick.winner)] = bounds
  is_reached
}

// Removes some cards from the hands, and closes up the ranks.
inline fn without<n>(game: Game, hands: [Cards; n], gone: Cards) -> [Cards; n] {
  var rest = hands, left = gone

  // The lowest goes first, since that leaves the others where they are.
  while left != 0 {
    card = lowest(left)
    rest = arrays.map(rest, hand => cards.close_up(hand, card, game.suit_of[card]))
    left &= left - 1
  }

  rest
}

// Closes the gaps that a real deal's earlier tricks have left.
fn closed_up(game: Game, position: Position) -> Position {
  gone = ~live(position.hands)
  hands = without(game, position.hands, gone)
  if position.trick.table == 0 { return Position { ..position, hands } }

  on_table = without(game, [position.trick.table, cards.only(position.trick.best)], gone)
  best = lowest(on_table[1])
  Position {
    hands,
    trick: Trick { ..position.trick, table: on_table[0], best, beaters: game.beaters(best) },
  }
}
