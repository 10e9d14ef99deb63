// Collects examples to train on. It pauses real searches at random, and there measures what each of
// a player's cards would cost to search, given all that's in the table by then.
import random { Rng }
import /src/bound { Goal, Target }
import /src/bounds { Bounds }
import /src/cards { Card, Cards }
import /src/features { View }
import /src/game { Game, Position, Rules, Side, Trick, seat_count }
import /src/ordering
import /src/outlook { look_ahead }
import /src/policy { Kind, Policy }
import /src/search { Paused, Searcher, Waypoint }

// `cost` is how many positions the search looked at.
pub data Trial { card: Card, succeeds: Bool, cost: Int }

// `features` has `shared` that are the same for all the cards, and then as many for each trial.
pub data Example { is_lead: Bool, features: List<u16>, shared: Int, trials: List<Trial> }

// A deal is dropped after this many positions, so that the examples come from many deals.
const positions_per_deal = 400_000

pub fn examples(kind: Kind, policy: Policy, seed: Int, index: Int) -> List<Example> {
  var rng = random.stream(seed, index)
  (rules, start) = random_position(kind, edit rng)
  var sampler = Sampler { game: rules, searcher: Searcher.new(rules, start.hands, policy), rng }

  // Like a review, this values a few leads, each from the answer for the one before.
  var guess = start.tricks_left() / 2
  for _ in 0..4 {
    var position = copy start, at_least = 0, at_most = start.tricks_left()
    _ = position.play(rules, any_of(position.legal(rules), edit sampler.rng))
    while at_least < at_most {
      target = guess.clamp(at_least + 1, at_most)
      is_reached = sampler.search(position, target, target <= guess) else return sampler.found
      if is_reached { at_least = target } else { at_most = target - 1 }
    }

    guess = at_least
  }

  sampler.found
}

type Sampler {
  game: Game,
  searcher: Searcher,
  rng: Rng,
  bounds: Bounds = Bounds.new(positions_per_deal),
  spent: Int = 0,
  found: List<Example> = [],
}

// Returns whether the target is reached, or none once the deal has taken long enough.
fn Sampler.search(edit self, position: Position, target: Target, expects_to_reach: Bool) -> Bool? {
  while @spent < positions_per_deal {
    var tricks_left = ordering.networks_from - 1
    while tricks_left < position.tricks_left() - 1 and @rng.chance(0.45) { tricks_left += 1 }
    allowance = @rng.below(300)
    @searcher.begin_round(allowance, pause_from: tricks_left)
    var is_reached: Bool? = none
    _ = {
      is_reached = @searcher.reaches(@bounds, position, target, expects_to_reach)
    } catch Paused(_) {}

    @spent += allowance - @searcher.allowance
    @bounds.absorb([@searcher.journal])
    if is_reached is not none { return is_reached }
    @sample_trick(@searcher.paused_at else panic("the search has paused")) catch Paused(_) { break }
  }

  none
}

// Plays one trick. Those who are expected to fail play at random, and the others try every card.
fn Sampler.sample_trick(edit self, waypoint: Waypoint) {
  goal = waypoint.goal
  var position = Position { hands: goal.hands, trick: Trick.new(waypoint.leader) }
  var expects_to_reach = waypoint.expects_to_reach
  for place in 0..seat_count {
    seat = position.trick.turn
    wants = @game.sides[seat] == :first
    options = position.legal(@game) & cards.lowest_of_runs(goal.hands[seat], @game.suit_ends().tops)
    var card = any_of(options, edit @rng)

    // The last player's choice is usually easy, and a few unexpected successes are wanted too.
    chance = if expects_to_reach != wants { 0.1 } else if place == 3 { 0.4 } else { 1.0 }
    if options.count_ones() > 1 and @rng.chance(chance) {
      var trials = List<Trial>()
      for option in 0..cards.max_cards {
        if cards.has(options, option) { trials.push(@try_card(position, goal.target, option)) }
      }

      cheapest = trials.min_by(trial => (not trial.succeeds, trial.cost)) else panic("no trials")
      expects_to_reach = cheapest.succeeds == wants
      if cheapest.succeeds {
        card = cheapest.card
        @found.push(describe(@game, goal, position.trick, trials))
      }
    }

    _ = position.play(@game, card)
  }
}

// What this finds never reaches the table, so all of a player's cards are tried on equal terms.
fn Sampler.try_card(edit self, position: Position, target: Target, card: Card) -> Trial {
  wants = @game.sides[position.trick.turn] == :first
  var next = copy position
  needed = target - Int(next.play(@game, card) is some(seat) and @game.sides[seat] == :first)
  @searcher.begin_round(positions_per_deal)
  is_reached = needed <= 0
    or (needed <= next.tricks_left() and @searcher.reaches(@bounds, next, needed, wants))
  cost = positions_per_deal - @searcher.allowance
  @spent += cost
  Trial { card, succeeds: is_reached == wants, cost: cost + 1 }
}

fn describe(game: Game, goal: Goal, trick: Trick, take trials: List<Trial>) -> Example {
  view = View.new(game, goal, trick.turn, trick.table)
  place = trick.table.count_ones()
  var found = List<u16>(), shared = 0
  if place == 0 {
    features.of_leader(game, game.suit_ends(), view, feature => found.push(u16(feature)))
    shared = found.size
    for trial in trials {
      features.of_lead(game, goal, view, trial.card, feature => found.push(u16(feature)))
    }
  } else {
    outlook = look_ahead(game, goal.hands, trick, trick.turn, place)
    features.of_replier(game, view, trick, place, outlook, feature => found.push(u16(feature)))
    shared = found.size
    for trial in trials {
      features.of_reply(game, view, trick, place, outlook, trial.card, feature => {
        found.push(u16(feature))
      })
    }
  }

  Example { is_lead: place == 0, features: found, shared, trials }
}

fn any_of(options: Cards, edit rng: Rng) -> Card {
  var left = options
  for _ in 0..rng.below(options.count_ones()) { left &= left - 1 }
  cards.lowest(left)
}

// Deals a game of about the largest size that's practical for its kind, with any partnerships and
// duties, and plays it at random until it's quick to search.
fn random_position(kind: Kind, edit rng: Rng) -> (Game, Position) {
  (follow, hand_size, searched_size) = match kind {
    :suit | :suit_with_trumps => (game.Follow.suit, rng.between(13, 15), rng.between(10, 13))
    :suit_or_trump => (game.Follow.suit_or_trump, rng.between(11, 13), rng.between(8, 11))
    :any_card | :any_card_with_trumps => (game.Follow.any_card, 10, rng.between(7, 9))
  }

  suit_count = if rng.chance(0.2) { rng.between(2, 8) } else if hand_size > 13 { 5 } else { 4 }
  card_count = seat_count * hand_size
  var seats = List.filled_by(card_count, card => card % seat_count)
  rng.shuffle(edit seats)
  var hands = [Cards(0); seat_count], suit_of = [Cards(0); cards.max_cards]
  for card, seat in seats {
    hands[seat] |= cards.only(card)
    for other in 0..card_count {
      is_same_suit = other * suit_count / card_count == card * suit_count / card_count
      if is_same_suit { suit_of[card] |= cards.only(other) }
    }
  }

  var sides: [Side; seat_count] = [:first, :second, :first, :second], rules = Rules { follow }
  if rng.chance(0.2) {
    sides = [:first, if rng.chance(0.5) { :first } else { :second }, :second, :second]
  }

  if rng.chance(0.1) {
    rules.void = game.Void.all[rng.below(2)]
    rules.beat = game.Beat.all[rng.below(3)]
  }

  trumps = if kind is :suit | :any_card { 0 } else { suit_of[rng.below(card_count)] }
  dealt = Game { rules, sides, suit_of, trumps }
  var position = Position { hands, trick: Trick.new(rng.below(seat_count)) }
  while position.tricks_left() > searched_size {
    _ = position.play(dealt, any_of(position.legal(dealt), edit rng))
  }

  (dealt, position)
}
