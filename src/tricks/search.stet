// Finds how many tricks a side takes when everyone sees every card and plays their best.
//
// The search only answers yes or no to "can the first side take this many?", since that prunes far
// more than asking "how many?" does. A few such questions then give the number. After each trick
// the ranks are closed up, so positions that differ only in which cards have gone are the same, and
// each answer is remembered as a bound on that position's tricks.
//
// Where nobody has to follow suit, most of the work is in trying every discard. So a player whose
// first card fails may try to pass, and keep all their cards. That's at least as good as any
// discard, so if it fails too, they all do. The rest of that search is loose: the side that passed
// may go on passing, and the other tries only its best few cards. If the side that passed succeeds
// there, nothing follows for the real game.
import /src/card_scores { Scores, best_of }
import /src/cards { Card, Cards, lowest, max_cards, only }
import /src/game { Game, Hands, Position, Seat, SuitEnds, Trick, live, max_hand, seat_count }
import ./bound { Answer, Bound, Goal, Query, Target }
import ./bounds { Bounds }
import ./journal { Journal }
import ./keys { Keys, Shape }
import ./ordering
import ./policy { Policy }
import ./sure_tricks
import ./trump_game { TrumpGame }

// With fewer tricks left, it doesn't pay to order the cards of a player who's expected to fail.
const order_all_from = 5

// It doesn't pay to begin a loose search with fewer tricks left.
pub const usually_pass_from = 5

// How many leads and other cards the side that can't pass tries in a loose search.
const loose_leads = 3
const loose_replies = 3

// For each number of tricks left, a hash of the position that's being searched.
pub type Trail = [u64; max_hand + 1]

// One core's part in a search.
pub type Searcher {
  game: Game,
  ends: SuitEnds,
  keys: Keys,
  policy: Policy,
  trump_game: TrumpGame?,
  card_count: Int,
  pub readonly journal: Journal = Journal.new(),
  pub readonly allowance: Int = 0,  // How many more positions it may look at in this round.
  pause_from: Int = 0,
  pub readonly paused_at: Waypoint? = none,
  may_pass_from: Int,
  pub readonly trail: Trail = [0; max_hand + 1],
  pub earlier_trails: List<Trail> = [],  // Where the searchers before this one last paused.

  hints: [Hints; max_hand + 1] = [Hints {}; max_hand + 1],  // For each number of tricks left.
}

// What helps to order the cards of one trick.
data Hints {
  good_leads: [Cards; seat_count] = [0; seat_count],  // Each seat's last lead that succeeded.
  scores: Scores = [0; max_cards],

  // How the cards of a player who's expected to fail are tried. If they aren't ordered by their
  // scores, they go from the lowest up, with those that are postponed last.
  is_all_ordered: Bool = false,
  postponed: Cards = 0,

  // For each place, what the trick looked like when its cards were scored, or 0 after a new lead.
  scored_for: [u64; seat_count] = [0; seat_count],
}

// The searcher is for positions that can arise from these hands.
pub fn Searcher.new(
  game: Game,
  dealt: Hands,
  take policy: Policy,
  pass_from: Int = usually_pass_from,
) -> Searcher {
  card_count = live(dealt).count_ones()
  Searcher {
    game,
    ends: game.suit_ends(),
    keys: Keys.new(game, dealt),
    policy,
    trump_game: TrumpGame.new(game),
    card_count,
    may_pass_from: if is_passing_useful(game) { pass_from } else { max_hand + 1 },
  }
}

// A player who passes escapes any duty to trump or to beat. That helps them so much that the loose
// search then proves little, and only wastes time.
pub fn is_passing_useful(game: Game) -> Bool {
  game.has_no_duties() or game.rules.is_trumping_optional()
}

// Once the allowance is spent, it pauses before the next new position that has at least
// `pause_from` tricks left. Only the trainer sets that.
pub fn Searcher.begin_round(edit self, allowance: Int, pause_from: Int = 0) {
  @pause_from = pause_from
  @journal.clear()
  @allowance = allowance
}

pub fn Searcher.allow(edit self, allowance: Int) { @allowance = allowance }

// A search fails with this when the round's allowance is spent.
pub data Paused {}

// A position between tricks, with its ranks closed up, and how it's to be searched.
pub data Waypoint { goal: Goal, leader: Seat, mode: Mode }

// In a loose search, the side that may pass is the one that's expected to fail.
pub data Mode { expects_to_reach: Bool, is_loose: Bool = false }

// What changes with each card. The shape leaves out the cards on the table, and `withheld` has the
// hands of those who have passed in this trick.
data Step { trick: Trick, shape: Shape, mode: Mode, withheld: Cards = 0 }

// Returns whether the first side can take `target` of the remaining tricks, counting the one in
// progress. It's quickest if the expectation is right.
pub fn Searcher.reaches(
  edit self,
  bounds: Bounds,
  position: Position,
  target: Target,
  expects_to_reach: Bool,
) -> Bool {
  gone = ~live(position.hands)
  hands = without(@game, position.hands, gone)
  [table] = without(@game, [position.trick.table], gone)
  leader = (position.trick.turn + seat_count - table.count_ones()) % seat_count
  goal = Goal { hands, tricks_left: position.tricks_left(), target }
  options = options_after(@distinct_cards(hands), hands, table)
  @search_from(bounds, Waypoint { goal, leader, mode: Mode { expects_to_reach } }, options)
}

// Returns whether a target is reached when only `options` may be played to the first trick.
pub fn Searcher.search_from(edit self, bounds: Bounds, start: Waypoint, options: Cards) -> Bool {
  shape = @keys.shape(start.goal.hands)
  @enter(start.goal, options, start.mode)
  @search_trick(bounds, start.goal, shape, start.leader, options, start.mode).is_reached
}

// Leaves those who have played with no other choice.
pub fn options_after(options: Cards, hands: Hands, played: Cards) -> Cards {
  var left = options
  for hand in hands {
    if hand & played != 0 { left &= ~hand }
  }

  left | played
}

// The ranks are closed up, so equivalent cards are neighbors. The lowest stands for its group.
pub inline fn Searcher.distinct_cards(self, hands: Hands) -> Cards {
  var distinct: Cards = 0
  for hand in hands { distinct |= cards.lowest_of_runs(hand, @ends.tops) }
  distinct
}

// Searchers in the same position would do the same work in step. So all but the first of them go
// through it in orders of their own.
inline fn Searcher.enter(edit self, goal: Goal, hash: u64, mode: Mode) {
  if goal.tricks_left < order_all_from { return }
  @trail[goal.tricks_left] = hash ^ u64(goal.target)
  earlier = @earlier_trails.count(trail => trail[goal.tricks_left] == hash ^ u64(goal.target))
  @hints[goal.tricks_left].is_all_ordered = earlier == 0 and not mode.is_loose

  // Cards that aren't ordered are tried from the lowest up. So the second searcher postpones three
  // quarters of the deal, to begin where the first would end. The third postpones two, the fourth
  // one, and then it goes round again.
  quarters = earlier * 3 % 4
  @hints[goal.tricks_left].postponed = cards.below(quarters * @card_count / 4)
}

// Searches a whole trick, in four nested loops.
simd fn Searcher.search_trick(
  edit self,
  bounds: Bounds,
  goal: Goal,
  shape: Shape,
  leader: Seat,
  options: Cards,
  mode: Mode,
) -> Answer {
  start = Step { trick: Trick.new(leader), shape, mode }
  @choose(goal, options, 0, start, (edit first, led) => {
    first.choose(goal, options, 1, led, (edit second, followed) => {
      second.choose(goal, options, 2, followed, (edit third, last) => {
        third.choose(
          goal,
          options,
          3,
          last,
          (edit fourth, done) => fourth.after_trick(bounds, goal, done),
        )
      })
    })
  })
}

// Tries the cards of the player whose turn it is, until one succeeds for their side. `place` is how
// many have played before them, and `play_on` searches the rest.
inline fn Searcher.choose<E>(
  edit self,
  goal: Goal,
  options: Cards,
  place: Seat,
  step: Step,
  play_on: fn(edit Searcher, Step) -> Answer fails E,
) -> Answer {
  seat = step.trick.turn
  hand = goal.hands[seat]
  wants = @game.sides[seat] == :first
  is_hopeful = step.mode.expects_to_reach == wants
  var is_passing = place > 0 and step.mode.is_loose and not is_hopeful
  var legal = hand, for_legality: Cards = 0
  if is_passing {
    legal &= step.trick.beaters
  } else if place > 0 {
    legal = @game.legal(step.trick, hand)
    for_legality = relevant_to_legality(@game, step.trick, hand)
  }

  var untried = legal & options, card: Card = 0, relevant = for_legality
  is_ordered = (untried.count_ones() > 1) & (is_hopeful | @hints[goal.tricks_left].is_all_ordered)
  if is_ordered {
    card = @first_choice(goal, step.trick, place, untried)
  } else if not is_passing {
    card = @hints[goal.tricks_left].next_unordered(untried)
  }

  var mode = step.mode, tries = 0
  var may_try_passing =
    place > 0 and goal.tricks_left >= @may_pass_from and not (mode.is_loose or is_hopeful)
  loop {
    // Whatever the networks and the hints say, the card tried is one that the player may play.
    invariant untried & ~(legal & options) == 0
      and (cards.has(untried, card) or (is_passing and mode.is_loose))

    if place == 0 { @hints[goal.tricks_left].scored_for = [0; seat_count] }
    answer = play_on(
      edit self,
      if is_passing {
        trick = Trick { ..step.trick, turn: game.next_seat(seat) }
        Step {
          ..step,
          trick,
          mode: Mode { ..mode, is_loose: true },
          withheld: step.withheld | hand,
        }
      } else {
        shape = @keys.shape_after(step.shape, seat, card)
        Step { ..step, trick: @game.play(step.trick, card), shape, mode }
      },
    )

    if answer.is_reached != wants {
      relevant |= answer.relevant
      untried &= if is_passing { step.trick.beaters } else { ~refuted_with(@game, card, answer) }
      if untried == 0 { break }
    } else if mode.is_loose or not is_passing {
      edit hints = @hints[goal.tricks_left]
      if place == 0 { hints.good_leads[seat] = only(card) }
      if place > 1 and tries > 0 { hints.scores[card] = i16.max_value() }
      return Answer { is_reached: wants, relevant: answer.relevant | for_legality }
    }

    tries += 1
    if not mode.is_loose {
      mode.expects_to_reach = not wants
    } else if is_hopeful and tries == if place == 0 { loose_leads } else { loose_replies } {
      break
    }

    card = if is_ordered {
      best_of(@hints[goal.tricks_left].scores, untried)
    } else {
      @hints[goal.tricks_left].next_unordered(untried)
    }

    // A pass is only worth trying in place of discards from several suits.
    discards = untried & ~step.trick.beaters
    is_passing =
      may_try_passing and cards.has(discards, card) and discards & ~@game.suit_of[card] != 0
    if is_passing { may_try_passing = false }
  }

  // Only the side that can't pass in a loose search may give up with cards still untried. This is a
  // rule, so don't prune it.
  prove untried == 0 or (mode.is_loose and is_hopeful)

  Answer { is_reached: not wants, relevant: with_equivalents(relevant, legal, @ends.tops) }
}

// Scores a player's cards, and returns the best. After one lead, the last two players face much the
// same choice many times. Keeping their scores then is quicker, and it leads to fewer positions.
inline fn Searcher.first_choice(
  edit self,
  goal: Goal,
  trick: Trick,
  place: Seat,
  untried: Cards,
) -> Card {
  claim if untried != 0 { cards.has(untried, result) }

  edit hints = @hints[goal.tricks_left]
  if place == 0 {
    good_lead = hints.good_leads[trick.turn]
    return ordering.score_leads(
      @game,
      @ends,
      @policy,
      goal,
      trick.turn,
      untried,
      good_lead,
      edit hints.scores,
    )
  }

  // A trick looks the same if the same seat is winning it, and the same cards would beat theirs.
  // The seat counts from 1, since 0 means that nothing was scored. Its three bits are turned round
  // to the top, where only a deal of sixteen tricks has cards, and a mix-up there only costs time.
  looks = (goal.hands[trick.turn] & trick.beaters) ^ u64(trick.winner + 1).rotate_right(3)
  if place > 1 and replace(edit hints.scored_for[place], looks) == looks {
    return best_of(hints.scores, untried)
  }

  ordering.score_replies(@game, @policy, goal, trick, place, untried, edit hints.scores)
}

// If a card's rank played no part in its failure, the bound holds for its suit's other low cards
// too. They may be worth different numbers of tricks, but they all fail at this target.
inline fn refuted_with(game: Game, card: Card, answer: Answer) -> Cards {
  // No card is skipped if its rank mattered, or the failed card's did, or it's of another suit.
  claim every other in 0..64 {
    if other != card and cards.has(result, other) {
      cards.has(game.suit_of[card], other) and answer.relevant & (only(card) | only(other)) == 0
    }
  }

  if cards.has(answer.relevant, card) { only(card) } else { game.suit_of[card] & ~answer.relevant }
}

inline fn Hints.next_unordered(self, untried: Cards) -> Card {
  lowest(if untried & ~@postponed != 0 { untried & ~@postponed } else { untried })
}

// Under a duty to beat, it matters which of a hand's cards are above the best one on the table.
inline fn relevant_to_legality(game: Game, trick: Trick, hand: Cards) -> Cards {
  contested = match game.rules.beat {
    :optional => return 0
    :in_trumps => game.suit_of[trick.best] & game.trumps
    :always => game.suit_of[trick.best]
  }

  if game.allowed_by_suit(trick.led, hand) & contested == 0 { return 0 }
  game.at_or_above(trick.best)
}

// Only one of each group of equivalent cards was tried. If part of a group is relevant then all of
// it is, or the bound would apply to positions where another hand's card splits the group.
inline fn with_equivalents(relevant: Cards, legal: Cards, tops: Cards) -> Cards {
  claim relevant & ~result == 0
  claim every card in 0..63 {
    if cards.has(legal & ~tops, card) and cards.has(legal & result, card + 1) {
      cards.has(result, card)
    }
  }

  var all = relevant
  loop {
    next_down = ((all & legal) >> 1) & legal & ~all & ~tops
    if next_down == 0 { return all }
    all |= next_down
  }
}

inline fn Searcher.after_trick(edit self, bounds: Bounds, goal: Goal, step: Step) -> Answer {
  trick = step.trick

  // A card that's the only one of its suit in the trick would have won with any rank.
  has_rival =
    (trick.table | step.withheld) & @game.suit_of[trick.best] & cards.below(trick.best) != 0
  for_winner = if has_rival { @game.at_or_above(trick.best) } else { 0 }

  target = goal.target - Int(@game.sides[trick.winner] == :first)
  if target <= 0 or target >= goal.tricks_left {
    return Answer { is_reached: target <= 0, relevant: for_winner }
  }

  hands = without(@game, goal.hands, trick.table)
  next = Goal { hands, tricks_left: goal.tricks_left - 1, target }
  answer = @between_tricks(bounds, next, step.shape, trick.winner, step.mode)
  Answer { ..answer, relevant: reopened(@game, answer.relevant, trick.table) | for_winner }
}

inline fn Searcher.between_tricks(
  edit self,
  bounds: Bounds,
  goal: Goal,
  shape: Shape,
  leader: Seat,
  mode: Mode,
) -> Answer {
  query = Query(goal.hands, goal.target)
  key = @keys.key(query, shape, leader, goal.tricks_left, mode.is_loose)
  bounds.prefetch(key)
  @allowance -= 1
  if sure_tricks.settle(@game, @ends.tops, edit @trump_game, goal, leader) is some(sure) {
    return sure
  }

  if @journal.recall(@ends, key, query) is some(known) { return known }
  if bounds.recall(@ends, key, query) is some(known) { return known }

  // Every round finds something new before it pauses.
  if @allowance <= 0 and goal.tricks_left >= @pause_from and not @journal.entries.is_empty() {
    @paused_at = Waypoint { goal, leader, mode }
    fail Paused {}
  }

  @enter(goal, key.hash(), mode)
  answer = @search_trick(bounds, goal, shape, leader, @distinct_cards(goal.hands), mode)
  @journal.remember(key, Bound(@ends, query, answer))
  answer
}

// Returns the relevant cards as they were numbered before a trick was closed up. A card of that
// trick is relevant too if a lower one of its suit is.
inline fn reopened(game: Game, relevant: Cards, table: Cards) -> Cards {
  var before = relevant
  cards.each_card(table, card => {
    before |= (before & game.suit_of[card] & ~cards.above(card)) >> 1
  })

  before
}

// Removes some cards from the hands, and closes up the ranks.
inline fn without<n>(game: Game, hands: [Cards; n], gone: Cards) -> [Cards; n] {
  var rest = hands, left = gone

  // The lowest goes first, since that leaves the others where they are.
  while left != 0 {
    card = lowest(left)
    for edit hand in rest { hand = cards.close_up(hand, card, game.suit_of[card]) }
    left &= left - 1
  }

  rest
}
