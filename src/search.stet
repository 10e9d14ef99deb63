// Finds how many tricks a side takes when everyone sees every card and plays their best.
//
// The search only answers yes or no to "can the first side take this many?", since that prunes far
// more than asking "how many?" does. A few such questions then give the number. After each trick
// the ranks are closed up, so positions that differ only in which cards have gone are the same, and
// each answer is remembered as a bound on that position's tricks.
import ./bound { Answer, Bound, Query }
import ./bounds { Bounds }
import ./cards { Cards, lowest }
import ./game { Game, Hands, Position, Seat, SuitEnds, Trick, live, max_hand, seat_count }
import ./keys { Keys, Shape }
import ./ordering
import ./sure_tricks

const default_capacity = 16_000_000

pub type Solver {
  game: Game,
  ends: SuitEnds,
  keys: Keys,
  bounds: Bounds = Bounds.new(),
  // With this many bounds it forgets them all, which costs time but changes no answer.
  capacity: Int,

  // For each number of tricks left and each seat, the last lead that succeeded.
  good_leads: [[Cards; seat_count]; max_hand + 1] = [[0; seat_count]; max_hand + 1],
}

// The solver is for positions that can follow from these hands.
pub fn Solver.new(game: Game, dealt: Hands, capacity: Int = default_capacity) -> Solver {
  Solver { game, ends: game.suit_ends(), keys: Keys.new(game, dealt), capacity }
}

// What stays the same through a trick: the hands as it began, and how many tricks the first side
// needs from then on.
data Goal { hands: Hands, shape: Shape, target: Int }

// Returns how many of the remaining tricks the first side takes, counting the one in progress. The
// guess only affects the time, which is least if it's right.
pub fn Solver.first_side_tricks(edit self, position: Position, guess: Int) -> Int {
  tested claim 0 <= result <= position.tricks_left()

  Position { hands, trick } = closed_up(@game, position)
  shape = @keys.shape(hands)
  var at_least = 0, at_most = position.tricks_left(), target = guess
  while at_least < at_most {
    target = target.clamp(at_least + 1, at_most)
    if @within_trick(Goal { hands, shape, target }, trick).is_reached {
      at_least = target
    } else {
      at_most = target - 1
    }
  }

  at_least
}

fn Solver.within_trick(edit self, goal: Goal, trick: Trick) -> Answer {
  hand = goal.hands[trick.turn]
  wants = @game.sides[trick.turn] == :first
  legal = @game.legal(trick, hand)
  for_legality = relevant_to_legality(@game, trick, hand)

  good_lead = @good_leads[hand.count_ones()][trick.turn]
  var untried = ordering.candidates(@game, goal.hands, trick, legal, good_lead)
  var relevant = for_legality, refuted: Cards = 0
  while untried.take_best() is some(card) {
    if cards.has(refuted, card) { continue }
    next = @game.play(trick, card)
    answer = if next.is_complete() { @after_trick(goal, next) } else { @within_trick(goal, next) }
    if answer.is_reached == wants {
      if trick.table == 0 {
        @good_leads[hand.count_ones()][trick.turn] = cards.only(card)
      }

      return Answer { is_reached: wants, relevant: answer.relevant | for_legality }
    }

    relevant |= answer.relevant

    // If the card's rank played no part in its failure, the bound holds for its suit's other low
    // cards too. They may be worth different numbers of tricks, but they all fail at this target.
    if not cards.has(answer.relevant, card) { refuted |= @game.suit_of[card] & ~answer.relevant }
  }

  Answer { is_reached: not wants, relevant: with_equivalents(relevant, legal, @ends.tops) }
}

// Under a duty to beat, it matters which of a hand's cards are above the best one on the table.
inline fn relevant_to_legality(game: Game, trick: Trick, hand: Cards) -> Cards {
  if trick.table == 0 { return 0 }
  contested = match game.rules.beat {
    :optional => return 0
    :in_trumps => game.suit_of[trick.best] & game.trumps
    :always => game.suit_of[trick.best]
  }

  if game.allowed_by_suit(trick.led, hand) & contested == 0 { return 0 }
  game.at_or_above(trick.best)
}

// Only one of each group of equivalent cards was tried. If part of a group is relevant then all of
// it is, or the bound would apply to positions where another hand's card splits the group.
inline fn with_equivalents(relevant: Cards, legal: Cards, tops: Cards) -> Cards {
  var all = relevant
  loop {
    next_down = ((all & legal) >> 1) & legal & ~all & ~tops
    if next_down == 0 { return all }
    all |= next_down
  }
}

fn Solver.after_trick(edit self, goal: Goal, trick: Trick) -> Answer {
  // A card that's the only one of its suit in the trick would have won with any rank.
  has_rival = trick.table & @game.suit_of[trick.best] != cards.only(trick.best)
  for_winner = if has_rival { @game.at_or_above(trick.best) } else { 0 }

  target = goal.target - Int(@game.sides[trick.winner] == :first)
  if target <= 0 or target >= goal.hands[0].count_ones() {
    return Answer { is_reached: target <= 0, relevant: for_winner }
  }

  var shape = goal.shape
  for seat, hand in goal.hands {
    shape = @keys.shape_after(shape, seat, lowest(hand & trick.table))
  }

  hands = without(@game, goal.hands, trick.table)
  answer = @between_tricks(Goal { hands, shape, target }, trick.winner)
  Answer { ..answer, relevant: reopened(@game, answer.relevant, trick.table) | for_winner }
}

inline fn Solver.between_tricks(edit self, goal: Goal, leader: Seat) -> Answer {
  query = Query(goal.hands, goal.target)
  key = @keys.key(query, goal.shape, leader, goal.hands[0].count_ones())
  @bounds.prefetch(key)
  if sure_tricks.settle(@game, goal.hands, leader, goal.target) is some(sure) { return sure }
  if @bounds.recall(@ends, key, query) is some(known) { return known }
  answer = @within_trick(goal, Trick.new(leader))
  if @bounds.size >= @capacity { @bounds = Bounds.new() }
  @bounds.remember(key, Bound(@ends, query, answer))
  answer
}

// Returns the relevant cards as they were numbered before a trick was closed up. A card of that
// trick is relevant too if a lower one of its suit is.
inline fn reopened(game: Game, relevant: Cards, table: Cards) -> Cards {
  var before = relevant
  cards.each_card(table, card => {
    before |= (before & game.suit_of[card] & ~cards.above(card)) >> 1
  })

  before
}

// Removes some cards from the hands, and closes up the ranks.
inline fn without<n>(game: Game, hands: [Cards; n], gone: Cards) -> [Cards; n] {
  var rest = hands, left = gone

  // The lowest goes first, since that leaves the others where they are.
  while left != 0 {
    card = lowest(left)
    for edit hand in rest { hand = cards.close_up(hand, card, game.suit_of[card]) }
    left &= left - 1
  }

  rest
}

// Closes the gaps that a real deal's earlier tricks have left.
fn closed_up(game: Game, position: Position) -> Position {
  gone = ~live(position.hands)
  hands = without(game, position.hands, gone)
  if position.trick.table == 0 { return Position { ..position, hands } }

  on_table = without(game, [position.trick.table, cards.only(position.trick.best)], gone)
  best = lowest(on_table[1])
  Position {
    hands,
    trick: Trick { ..position.trick, table: on_table[0], best, beaters: game.beaters(best) },
  }
}
