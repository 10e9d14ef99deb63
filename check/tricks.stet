// Checks the search for tricks, on a random deal.
import random { Rng }
import /src/cards { Cards }
import /src/game { Follow, Game, Hands, live, seat_count }
import /src/question { Question }
import ./answers { any_effort, ask_through_a_play, compare_with_plain }
import ./deals

// Returns what's wrong with the first answer that differs from the plain search's.
//
// It asks about every legal card in a random play of the deal, and of `twins` others that only
// differ in their lower cards. They all share one table, so a bound that leaves out a card which
// matters, or one from a loose search, soon answers a position that it's false of.
pub fn find_wrong_tricks(
  seed: Int,
  follow: Follow,
  hand_size: Int,
  twins: Int,
  suit_count: Int? = none,
) -> Text? {
  var rng = random.new(seed)
  (rules, sides) = (deals.any_rules(follow, edit rng), deals.any_sides(edit rng))
  (game, dealt) = deals.any_deal(rules, sides, [hand_size; seat_count], edit rng, suit_count)
  var questions = List<Question>(), hands = copy dealt
  leader = rng.below(seat_count)
  for _ in 0..=twins {
    ask_through_a_play(game, deals.start(game, hands, leader), edit rng, edit questions)
    hands = deals.redealt(game, dealt, some_high_cards(game, dealt, edit rng), edit rng)
  }

  compare_with_plain(game, dealt, questions, any_effort(edit rng))
}

fn some_high_cards(game: Game, hands: Hands, edit rng: Rng) -> Cards {
  var high: Cards = 0
  game.each_suit(live(hands), (suit, _) => {
    high |= game.at_or_above(deals.any_card(live(hands) & suit, edit rng))
  })

  high
}
