// Finds how many points the first side takes when everyone sees every card and plays their best.
//
// As with tricks, a search only asks "can it score this much?". But there are far more scores than
// tricks, so the answer is a bound, which often goes well past the target. It's at least the target
// if that's reached, and the score is then no lower. Otherwise the score is no higher.
//
// The same code searches two games, and a `team` parameter says which. With a side, it's the team
// game of team_play.stet, and with none it's the real one.
part proofs/point_search

import /src/best_play
import /src/card_scores { Scores, best_of }
import /src/cards { Card, Cards, below, has, lowest, max_cards, only }
import /src/game { Game, Hands, Position, Side, live, max_hand, seat_count }
import /src/question { can_arise, play_can_arise }
import /src/rulebook { is_valid }
import /src/symmetry
import /src/team_play { Team, led_by, may_lead, rivals, score, score_by }
import ./patterns
import ./point_ordering { Habits }
import ./point_table { Limits, PointTable }
import ./sure_points { Stake }
import ./targets { Targets }

pub type PointSearcher {
  pub readonly game: Game,
  pub readonly dealt: Hands,
  trio: Side?,  // The side of three players, if the team game is tried for it.
  real_table: PointTable,
  team_table: PointTable,
  habits: Habits,
  // For each number of tricks left.
  promises: [Scores; max_hand + 1] = [[0; max_cards]; max_hand + 1],
}
  claim @real_table.is_for(@game, none, @dealt) and @team_table.is_for(@game, @trio, @dealt)

pub spec fn PointSearcher.can_search(self, position: Position) -> Bool {
  can_arise(@game, @dealt, position)
}

spec fn PointSearcher.is_ready_for(self, team: Team, position: Position, stake: Stake) -> Bool {
  @can_search(position) and (team is none or team == @trio) and stake.is_of(@game.scoring, position)
}

spec fn PointSearcher.is_like(self, other: PointSearcher) -> Bool {
  @game == other.game and @dealt == other.dealt and @trio == other.trio
}

spec fn is_bound(bound: Int, target: Int, exact: Int) -> Bool {
  if bound >= target { exact >= bound } else { exact <= bound }
}

// The searcher is for positions that can arise from these hands.
pub fn PointSearcher.new(game: Game, dealt: Hands, most_slots: Int) -> PointSearcher {
  trio = team_play.team_of(game)
  PointSearcher {
    game,
    dealt,
    habits: Habits.new(game, dealt),
    trio,
    real_table: PointTable.new(game, none, dealt, most_slots),
    team_table: PointTable.new(game, trio, dealt, most_slots),
  }
}

// Returns what the first side scores from here on. It's quickest if the guess is right.
pub fn PointSearcher.solve(edit self, position: Position, guess: Int) -> Int {
  proved require @can_search(position)
  claim @game == old @game and @dealt == old @dealt
  claim result == best_play.score(@game, position, :first)

  proof team_play.helps_only_the_team(@game, none, position)
  stake = Stake.of(@game.scoring, position)
  var known = sure_points.limits(@game, none, position, stake), targets = Targets.new(guess, @trio)
  while known.at_least < known.at_most {
    // The score never leaves the limits, so it's where they meet.
    invariant known.has(score(@game, none, position))
    invariant position.tricks_left() > 0 or known.at_least == known.at_most

    target = targets.next(known)
    bound = @choose(none, position, stake, target)
    known = known.with_bound(target, bound)
    targets.learn(bound >= target, known)
  }

  known.at_least
}

// Tries the cards of the player whose turn it is, until one succeeds for their side.
fn PointSearcher.choose(
  edit self,
  team: Team,
  position: Position,
  stake: Stake,
  target: Int,
) -> Int {
  proved require @is_ready_for(team, position, stake), position.tricks_left() > 0
  claim @is_like(old self)
  claim is_bound(result, target, score(@game, team, position))

  wants = @game.sides[position.trick.turn] == :first
  var untried = position.legal(@game), failures: Cards = 0
  if untried.count_ones() > 1 {
    @habits.rank(@game, position, untried, edit @promises[position.tricks_left()])
  }

  worst = if wants { Int.min_value() } else { Int.max_value() }
  var best = worst
  proof best_play.has_a_card(@game, position)
  proof team_play.is_best_choice(@game, team, position)
  while untried != 0 {
    // Every card that was tried or skipped is no better than `best`, which falls short.
    invariant have_failed(@game, team, position, untried, best)
    invariant (untried == position.legal(@game) and best == worst) or (best >= target) != wants

    card = best_of(@promises[position.tricks_left()], untried)
    bound = @play(team, position, stake, card, target)
    if (bound >= target) == wants {
      if failures != 0 { @habits.learn(@game, position, card, failures) }
      return bound
    }

    proof one_more_failed(@game, team, position, untried, best, card, bound)
    failures |= only(card)
    best = if wants { max(best, bound) } else { min(best, bound) }
    untried &= ~only(card)

    // A neighbor fails too, unless it could make up for how far this card fell short.
    var rest = neighbors(@game, team, position, card, untried)
    while rest != 0 {
      invariant have_failed(@game, team, position, untried, best) and (best >= target) != wants
      invariant are_neighbors_of(@game, team, position, card, rest)

      other = lowest(rest)
      rest &= ~only(other)
      edge = edge_over(@game, team, position, card, other)
      its_bound = if wants { bound + edge } else { bound - edge }
      if (its_bound >= target) == wants { continue }
      proof one_more_failed(@game, team, position, untried, best, other, its_bound)
      best = if wants { max(best, its_bound) } else { min(best, its_bound) }
      untried &= ~only(other)
    }
  }

  best
}

// Returns the options of this card's suit that no rival, in a hand or on the table, parts it from.
inline fn neighbors(
  game: Game,
  team: Team,
  position: Position,
  card: Card,
  options: Cards,
) -> Cards {
  proved require is_valid(game, position),
    has(position.legal(game), card),
    options & ~position.legal(game) == 0
  claim are_neighbors_of(game, team, position, card, result)

  others = rivals(game, team, position.hands, position.trick.turn)
  bottom = (others & below(card)).bit_width()
  found = cards.equivalents(bottom, options & game.suit_of[card], others)
  proof run_has_neighbors(game, team, position, card, options, bottom)
  found
}

// Returns the most that a side can gain by playing `other` in place of its neighbor `card`. They
// win and lose the same tricks, so all that can change is which side gets which of the two.
inline fn edge_over(game: Game, team: Team, position: Position, card: Card, other: Card) -> Int {
  proved require is_valid(game, position),
    has(position.legal(game), card),
    has(position.legal(game), other)
  proved require team_play.is_allowed(game, team),
    team_play.are_neighbors(game, team, position, card, other)

  spec extra_for_first =
    score_by(game, team, position, other) - score_by(game, team, position, card)
  claim result
    >= if game.sides[position.trick.turn] == :first { extra_for_first } else { -extra_for_first }

  proof symmetry.neighbors_differ_by_their_points(game, team, position, card, other)
  extra = game.scoring.cards[other] - game.scoring.cards[card]
  trick = game.play(position.trick, card)
  if extra == 0 or not game.is_decided(position.hands, trick) { return extra.abs() }
  is_taken = game.sides[trick.winner] == game.sides[position.trick.turn]
  max(if is_taken { extra } else { -extra }, 0)
}

inline fn PointSearcher.play(
  edit self,
  team: Team,
  position: Position,
  stake: Stake,
  card: Card,
  target: Int,
) -> Int {
  proved require @is_ready_for(team, position, stake),
    has(position.legal(@game), card),
    position.tricks_left() > 0
  claim @is_like(old self)
  claim is_bound(result, target, score_by(@game, team, position, card))

  proof best_play.legal_play(@game, position, card)
  proof play_can_arise(@game, @dealt, position, card)
  var next = copy position
  taker = next.play(@game, card)
  side = @game.sides[next.trick.turn]
  proof if taker is none or team != side { team_play.goes_on_as_usual(@game, team, position, card) }

  if taker is none { return @choose(team, next, stake, target) }
  taken = Stake.of_trick(@game.scoring, position, card)
  proof sure_points.stake_after(@game, position, stake, card, taken)
  (gained, rest) = (if side == :first { taken.total() } else { 0 }, stake.without(taken))
  if team != side {
    return gained + @between_tricks(team, next, rest, target - gained)
  }

  gained + @choose_leader(team, position, card, next, rest, target - gained)
}

// Once a card has given the team a trick, this tries each player who may lead, from its taker on.
inline fn PointSearcher.choose_leader(
  edit self,
  team: Team,
  position: Position,
  card: Card,
  next: Position,
  stake: Stake,
  target: Int,
) -> Int {
  proved require is_valid(@game, position),
    has(position.legal(@game), card),
    rulebook.taker(@game, position, card) is not none
  proved require next == rulebook.after(@game, position, card), @is_ready_for(team, next, stake)
  claim @is_like(old self)
  claim is_bound(
    result,
    target,
    score_by(@game, team, position, card) - rulebook.gain(@game, position, :first, card),
  )

  trick = @game.play(position.trick, card)
  wants = @game.sides[trick.winner] == :first
  var best = @between_tricks(team, next, stake, target)
  proof team_play.is_best_lead(@game, team, position, card)
  proof team_play.who_goes_on(@game, team, position, card, trick.winner)
  if (best >= target) == wants { return best }
  for seat in 0..seat_count {
    // No leader so far is better for the team than `best`, which falls short.
    invariant @is_like(old self) and (best >= target) != wants
    invariant every each in 0..4 {
      if (each < seat or each == trick.winner)
          and team_play.may_go_on(@game, team, position, card, each) {
        team_play.is_no_worse(
          @game.sides[trick.winner],
          best,
          score(@game, team, led_by(next, each)),
        )
      }
    }

    prove team_play.may_go_on(@game, team, position, card, seat)
        == may_lead(@game, team, position.hands, trick, seat) by {
      unfold team_play.may_go_on(@game, team, position, card, seat)
    }

    if seat == trick.winner or not may_lead(@game, team, position.hands, trick, seat) { continue }
    proof team_play.any_player_may_lead(@game, next, seat)
    bound = @between_tricks(team, led_by(next, seat), stake, target)
    if (bound >= target) == wants { return bound }
    best = if wants { max(best, bound) } else { min(best, bound) }
  }

  best
}

fn PointSearcher.between_tricks(
  edit self,
  team: Team,
  position: Position,
  stake: Stake,
  target: Int,
) -> Int {
  proved require @is_ready_for(team, position, stake), position.trick.table == 0
  claim @is_like(old self)
  claim is_bound(result, target, score(@game, team, position))

  limits = sure_points.limits(@game, team, position, stake)
  if limits.settle(target) is some(bound) { return bound }
  proof patterns.is_its_cards(@game, @dealt, position)
  spot = @table(team).spot(live(position.hands), position.trick.turn)
  known = @table(team).recall(spot, limits, target)
  if known.settle(target) is some(bound) { return bound }
  if team is none and @settle_by_team_game(position, stake, target) is some(bound) { return bound }
  bound = @choose(team, position, stake, target)
  @table(team).remember(spot, known.with_bound(target, bound))
  bound
}

// With one player against three, most of the work is in showing that nothing the three do will stop
// the one. If they fail even as a team, which is quicker to search, this returns a bound for the
// real game.
inline fn PointSearcher.settle_by_team_game(
  edit self,
  position: Position,
  stake: Stake,
  target: Int,
) -> Int? {
  proved require @is_ready_for(none, position, stake), position.trick.table == 0
  claim @is_like(old self)
  claim if result is some(bound) { is_bound(bound, target, score(@game, none, position)) }

  trio = try @trio
  bound = @between_tricks(trio, position, stake, target)

  // The game with no team is the real one, and the trio does no better there than as a team.
  proof team_play.helps_only_the_team(@game, none, position)
  proof team_play.helps_only_the_team(@game, trio, position)
  has_trio_failed = (bound >= target) != (trio == :first)
  if has_trio_failed { bound } else { none }
}

inline fn PointSearcher.table(self, team: Team) -> edit PointTable {
  if team is none { @real_table } else { @team_table }
}
