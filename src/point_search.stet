// Finds how many points the first side takes when everyone sees every card and plays their best.
//
// As in search.stet, a search only asks "can it score this much?". But there are far more scores
// than tricks, so the answer is a bound, which often goes well past the target. It's at least the
// target if that's reached, and the score is then no lower. Otherwise the score is no higher.
import ./cards { Card, Cards, below, lowest, max_cards, only }
import ./game { Game, Hands, Position, live, max_hand }
import ./ordering { Scores, best_of }
import ./point_ordering { Habits }
import ./point_table { Limits, PointTable }

pub type PointSearcher {
  game: Game,
  rewarding: Cards,
  costly: Cards,
  table: PointTable,
  habits: Habits,
  // For each number of tricks left.
  promises: [Scores; max_hand + 1] = [[0; max_cards]; max_hand + 1],
}

// The searcher is for positions that can follow from these hands.
pub fn PointSearcher.new(game: Game, dealt: Hands, most_slots: Int) -> PointSearcher {
  var rewarding: Cards = 0, costly: Cards = 0
  for card, points in game.scoring.cards {
    if points > 0 { rewarding |= only(card) }
    if points < 0 { costly |= only(card) }
  }

  PointSearcher {
    game,
    rewarding,
    costly,
    habits: Habits.new(game, dealt),
    table: PointTable.new(game, dealt, most_slots),
  }
}

// Returns what the first side scores from here on. It's quickest if the guess is right.
pub fn PointSearcher.solve(edit self, position: Position, guess: Int) -> Int {
  var known = @limits(position), target = guess, stride = 0
  while known.at_least < known.at_most {
    target = target.clamp(known.at_least + 1, known.at_most)
    bound = @choose(position, target)

    // The steps away from the guess get longer, until they'd go over half of what's left.
    if bound >= target {
      known.at_least = bound
      target = bound + 1 + min(stride, (known.at_most - bound) / 2)
    } else {
      known.at_most = bound
      target = bound - min(stride, (bound - known.at_least) / 2)
    }

    stride = min(2 * stride + 1, known.at_most - known.at_least)
  }

  known.at_least
}

// At worst the first side takes every penalty and no reward, and at best it's the other way round.
inline fn PointSearcher.limits(self, position: Position) -> Limits {
  (left, scoring) = (live(position.hands), @game.scoring)
  for_tricks = position.tricks_left() * scoring.trick
  for_last = if position.tricks_left() > 0 { scoring.last_trick } else { 0 }
  Limits {
    at_least: scoring.of_cards(left & @costly) + min(for_tricks, 0) + min(for_last, 0),
    at_most: scoring.of_cards(left & @rewarding) + max(for_tricks, 0) + max(for_last, 0),
  }
}

// Tries the cards of the player whose turn it is, until one succeeds for their side.
fn PointSearcher.choose(edit self, position: Position, target: Int) -> Int {
  wants = @game.sides[position.trick.turn] == :first
  var untried = position.legal(@game), failures: Cards = 0
  if untried.count_ones() > 1 { @rank(position, untried) }
  var best = if wants { Int.min_value() } else { Int.max_value() }
  while untried != 0 {
    card = best_of(@promises[position.tricks_left()], untried)
    bound = @play(position, card, target)
    if (bound >= target) == wants {
      if failures != 0 { @habits.learn(@game, position, card, failures) }
      return bound
    }

    failures |= only(card)
    best = if wants { max(best, bound) } else { min(best, bound) }
    untried &= ~only(card)

    // A neighbor fails too, unless it could make up for how far this card fell short.
    var rest = untried & neighbors(@game, position, card)
    while rest != 0 {
      other = lowest(rest)
      rest &= rest - 1
      edge = edge_over(@game, position, card, other)
      its_bound = if wants { bound + edge } else { bound - edge }
      if (its_bound >= target) == wants { continue }
      best = if wants { max(best, its_bound) } else { min(best, its_bound) }
      untried &= ~only(other)
    }
  }

  best
}

inline fn PointSearcher.rank(edit self, position: Position, options: Cards) {
  cards.each_card(options, card => {
    @promises[position.tricks_left()][card] = @habits.promise(@game, position, card)
  })
}

// Returns the cards of this one's suit that no card in another hand or on the table parts it from.
inline fn neighbors(game: Game, position: Position, card: Card) -> Cards {
  others = live(position.hands) & ~position.hands[position.trick.turn]
  under = others & below(card)
  cards.equivalents(under.bit_width(), game.suit_of[card], others)
}

// Returns the most that a side can gain by playing `other` in place of its neighbor `card`. They
// win and lose the same tricks, so all that can change is which side gets which of the two.
inline fn edge_over(game: Game, position: Position, card: Card, other: Card) -> Int {
  extra = game.scoring.cards[other] - game.scoring.cards[card]
  trick = game.play(position.trick, card)
  if not trick.is_complete() { return extra.abs() }
  is_taken = game.sides[trick.winner] == game.sides[position.trick.turn]
  max(if is_taken { extra } else { -extra }, 0)
}

inline fn PointSearcher.play(edit self, position: Position, card: Card, target: Int) -> Int {
  var next = copy position
  winner = next.play(@game, card) else return @choose(next, target)
  gained = if @game.sides[winner] == :first { position.trick_worth(@game, card) } else { 0 }
  gained + @between_tricks(next, target - gained)
}

fn PointSearcher.between_tricks(edit self, position: Position, target: Int) -> Int {
  limits = @limits(position)
  if limits.settle(target) is some(bound) { return bound }
  spot = @table.spot(live(position.hands), position.trick.turn)
  known = @table.recall(@game.scoring, spot, limits, target)
  if known.settle(target) is some(bound) { return bound }
  bound = @choose(position, target)
  @table.remember(spot, known.with_bound(target, bound))
  bound
}
