// Collects examples to train on. It pauses real searches at random, and there measures what each of
// a player's cards would cost to search, given all that's in the table by then.
import random { Rng }
import /src/cards { Card, Cards }
import /src/game { Game, Position, Rules, Seat, Side, Trick, seat_count }
import /src/tricks/bound { Goal, Target }
import /src/tricks/bounds { Bounds }
import /src/tricks/features { View }
import /src/tricks/ordering
import /src/tricks/outlook { look_ahead }
import /src/tricks/policy { Kind, Policy }
import /src/tricks/search { Paused, Searcher, Waypoint }

// `cost` is how many positions the search looked at.
pub data Trial { card: Card, succeeds: Bool, cost: Int }

// `features` has `shared` that are the same for all the cards, and then as many for each trial.
pub data Example { is_lead: Bool, features: List<u16>, shared: Int, trials: List<Trial> }

// A deal is dropped after this many positions, so that the examples come from many deals.
const positions_per_deal = 400_000

pub fn examples(kind: Kind, policy: Policy, seed: Int, index: Int) -> List<Example> {
  var rng = random.stream(seed, index)
  (game, start) = random_position(kind, edit rng)
  var sampler = Sampler { game, searcher: Searcher.new(game, start.hands, policy), rng }

  // Like a review, this values a few leads, each from the answer for the one before.
  var guess = start.tricks_left() / 2
  for _ in 0..4 {
    var position = copy start, at_least = 0, at_most = start.tricks_left()
    _ = position.play(game, any_of(position.legal(game), edit sampler.rng))
    while at_least < at_most {
      target = guess.clamp(at_least + 1, at_most)
      is_reached = sampler.search(position, target, target <= guess) else return sampler.found
      if is_reached { at_least = target } else { at_most = target - 1 }
    }

    guess = at_least
  }

  sampler.found
}

type Sampler {
  game: Game,
  searcher: Searcher,
  rng: Rng,
  bounds: Bounds = Bounds.new(positions_per_deal),
  spent: Int = 0,
  found: List<Example> = [],
}

// Returns whether the target is reached, or none once the deal has taken long enough.
fn Sampler.search(edit self, position: Position, target: Target, expects_to_reach: Bool) -> Bool? {
  while @spent < positions_per_deal {
    var tricks_left = Kind.of(@game).networks_from() - 1
    while tricks_left < position.tricks_left() - 1 and @rng.chance(0.45) { tricks_left += 1 }
    allowance = @rng.below(300)
    @searcher.begin_round(allowance, pause_from: tricks_left)
    var is_reached: Bool? = none
    _ = {
      is_reached = @searcher.reaches(@bounds, position, target, expects_to_reach)
    } catch Paused(_) {}

    @spent += allowance - @searcher.allowance
    @bounds.absorb([@searcher.journal])
    if is_reached is not none { return is_reached }
    @sample_trick(@searcher.paused_at else panic("the search has paused")) catch Paused(_) { break }
  }

  none
}

// Plays one trick. Those who are expected to fail play at random, or pass if they may. The others
// try every card.
fn Sampler.sample_trick(edit self, waypoint: Waypoint) {
  (hands, is_loose) = (waypoint.goal.hands, waypoint.mode.is_loose)
  var start = copy waypoint, trick = Trick.new(waypoint.leader)
  var options = @searcher.distinct_cards(hands)
  for place in 0..seat_count {
    wants = @game.sides[trick.turn] == :first
    is_hopeful = start.mode.expects_to_reach == wants
    if is_loose and place > 0 and not is_hopeful {
      options &= ~hands[trick.turn]
      trick.turn = game.next_seat(trick.turn)
      continue
    }

    choices = @game.legal(trick, hands[trick.turn]) & options
    var card = any_of(choices, edit @rng)

    // The last player's choice is usually easy, and some unexpected successes are wanted too.
    chance = if is_hopeful {
      if place == 3 { 0.4 } else { 1.0 }
    } else if is_loose {
      0.0
    } else {
      0.2
    }

    if choices.count_ones() > 1 and @rng.chance(chance) {
      start.mode.expects_to_reach = wants
      var trials = List<Trial>()
      for choice in 0..cards.max_cards {
        if cards.has(choices, choice) { trials.push(@try_card(start, options, choice)) }
      }

      cheapest = trials.min_by(trial => (not trial.succeeds, trial.cost)) else panic("no trials")
      if cheapest.succeeds {
        card = cheapest.card
        @found.push(describe(@game, start.goal, trick, place, trials))
      } else if is_loose {
        return
      } else {
        start.mode.expects_to_reach = not wants
      }
    }

    options = search.options_after(options, hands, cards.only(card))
    trick = @game.play(trick, card)
  }
}

// What this finds never reaches the table, so all of a player's cards are tried on equal terms.
fn Sampler.try_card(edit self, start: Waypoint, options: Cards, card: Card) -> Trial {
  @searcher.begin_round(positions_per_deal)
  left = search.options_after(options, start.goal.hands, cards.only(card))
  succeeds = @searcher.search_from(@bounds, start, left) == start.mode.expects_to_reach
  cost = positions_per_deal - @searcher.allowance
  @spent += cost
  Trial { card, succeeds, cost: cost + 1 }
}

fn describe(
  game: Game,
  goal: Goal,
  trick: Trick,
  place: Seat,
  take trials: List<Trial>,
) -> Example {
  view = View.new(game, goal, trick.turn, trick.table)
  var found = List<u16>(), shared = 0
  if place == 0 {
    features.of_leader(game, game.suit_ends(), view, feature => found.push(u16(feature)))
    shared = found.size
    for trial in trials {
      features.of_lead(game, goal, view, trial.card, feature => found.push(u16(feature)))
    }
  } else {
    outlook = look_ahead(game, goal.hands, trick, trick.turn, place)
    features.of_replier(game, view, trick, place, outlook, feature => found.push(u16(feature)))
    shared = found.size
    for trial in trials {
      features.of_reply(game, view, trick, place, outlook, trial.card, feature => {
        found.push(u16(feature))
      })
    }
  }

  Example { is_lead: place == 0, features: found, shared, trials }
}

fn any_of(options: Cards, edit rng: Rng) -> Card {
  var left = options
  for _ in 0..rng.below(options.count_ones()) { left &= left - 1 }
  cards.lowest(left)
}

// Deals a game of about the largest size that's practical for its kind, with any partnerships and
// duties, and plays it at random until it's quick to search.
fn random_position(kind: Kind, edit rng: Rng) -> (Game, Position) {
  (follow, hand_size, searched_size) = match kind {
    :suit | :suit_with_trumps => (game.Follow.suit, rng.between(13, 15), rng.between(10, 13))
    :suit_or_trump => (game.Follow.suit_or_trump, rng.between(11, 13), rng.between(8, 11))
    :any_card | :any_card_with_trumps => (game.Follow.any_card, 10, rng.between(8, 10))
    :one_suit => (game.Follow.suit, 10, rng.between(8, 10))
  }

  suit_count = if kind == :one_suit {
    1
  } else if rng.chance(0.2) {
    rng.between(2, 8)
  } else if hand_size > 13 {
    5
  } else {
    4
  }

  card_count = seat_count * hand_size
  var seats = List.filled_by(card_count, card => card % seat_count)
  rng.shuffle(edit seats)
  var hands = [Cards(0); seat_count], suit_of = [Cards(0); cards.max_cards]
  for card, seat in seats {
    hands[seat] |= cards.only(card)
    for other in 0..card_count {
      is_same_suit = other * suit_count / card_count == card * suit_count / card_count
      if is_same_suit { suit_of[card] |= cards.only(other) }
    }
  }

  // With one suit, only the sides and a duty to beat make games differ, so they vary more often.
  (odd_sides, odd_rules) = if kind == :one_suit { (0.6, 0.7) } else { (0.2, 0.1) }
  var sides: [Side; seat_count] = [:first, :second, :first, :second], rules = Rules { follow }
  if rng.chance(odd_sides) {
    sides = [:first, if rng.chance(0.5) { :first } else { :second }, :second, :second]
  }

  if rng.chance(odd_rules) {
    rules.void = game.Void.all[rng.below(2)]
    rules.beat = game.Beat.all[rng.below(3)]
  }

  trumps = if kind is :suit | :any_card { 0 } else { suit_of[rng.below(card_count)] }
  dealt = Game { rules, sides, suit_of, trumps }.normalized()
  var position = Position { hands, trick: Trick.new(rng.below(seat_count)) }
  while position.tricks_left() > searched_size {
    _ = position.play(dealt, any_of(position.legal(dealt), edit rng))
  }

  (dealt, position)
}
