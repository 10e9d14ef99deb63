// Checks what sure_tricks promises against the plain search, on a random position.
import random { Rng }
import /src/cards
import /src/game { Follow, Hands, Side, seat_count }
import /src/tricks/bound { Goal }
import /src/tricks/search
import /src/tricks/sure_tricks
import /src/tricks/trump_game { TrumpGame }
import ./deals
import ./plain { Plain }

// How many other positions each count is tried on.
const twins = 4

// Returns what's wrong with the first count that's false.
//
// A count becomes part of a bound, so it has to hold however the cards that it calls irrelevant are
// dealt. In a loose search it also has to hold whichever cards a pass stood for.
pub fn find_wrong_count(
  seed: Int,
  follow: Follow,
  tricks_left: Int,
  suit_count: Int? = none,
) -> Text? {
  var rng = random.new(seed)
  (rules, sides) = (deals.any_rules(follow, edit rng), deals.any_sides(edit rng))
  passer: Side? = if follow == :any_card and rng.chance(0.4) {
    Side.all[rng.below(2)]
  } else {
    none
  }

  var sizes = [tricks_left; seat_count]
  for seat, edit size in sizes {
    if passer == sides[seat] { size += rng.below(3) }
  }

  (game, hands) = deals.any_deal(rules, sides, sizes, edit rng, suit_count)
  if passer is not none and not search.is_passing_useful(game) { return none }
  ends = game.suit_ends()
  var plain = Plain.new(game), trump_game = TrumpGame.new(game)
  for leader in 0..seat_count {
    for target in 1..=tricks_left {
      goal = Goal { hands, tricks_left, target }
      answer = sure_tricks.settle(game, ends.tops, edit trump_game, goal, leader) else continue
      if not ends.are_highest(answer.relevant) { return "{answer} has a gap, for {goal} in {game}" }
      if passer == if answer.is_reached { Side.first } else { Side.second } { continue }
      for _ in 0..twins {
        twin = deals.redealt(game, hands, answer.relevant, edit rng)
        position = deals.start(game, cut_to(tricks_left, twin, edit rng), leader)
        if plain.reaches(position, target) != answer.is_reached {
          return "{answer} for {goal} is false of {position}, in {game}"
        }
      }
    }
  }

  none
}

// Makes the discards that some passes stood for.
fn cut_to(size: Int, hands: Hands, edit rng: Rng) -> Hands {
  var cut = copy hands
  for edit hand in cut {
    while hand.count_ones() > size { hand &= ~cards.only(deals.any_card(hand, edit rng)) }
  }

  cut
}
