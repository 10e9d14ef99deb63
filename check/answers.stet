// Compares the solver's answers with the plain search's, on a random deal.
import random { Rng }
import /src/cards { Cards }
import /src/game { Follow, Game, Hands, Position, live, seat_count }
import /src/question { Question, are_from, can_arise, play_can_arise }
import /src/rulebook { is_valid }
import /src/solver { Effort }
import /src/tricks/trick_solver { Settings }
import ./deals
import ./plain { Plain }

// One to five workers, in rounds that are often so short that every search is paused many times.
// The table may keep filling up, and players often try passing far later than it pays to.
fn any_effort(edit rng: Rng) -> Effort {
  Effort {
    workers: rng.between(1, 5),
    tricks: Settings {
      shift: [1, 30, 8000][rng.below(3)],
      capacity: if rng.chance(0.1) { 300 } else { Settings {}.capacity },
      pass_from: [2, 2, 3, Settings {}.pass_from][rng.below(4)],
    },
  }
}

// Returns what's wrong with the first answer that differs.
//
// It asks about every legal card in a random play of the deal, and of `twins` others that only
// differ in their lower cards. They all share one table, so a bound that leaves out a card which
// matters, or one from a loose search, soon answers a position that it's false of.
pub fn find_wrong_answer(
  seed: Int,
  follow: Follow,
  hand_size: Int,
  twins: Int,
  suit_count: Int? = none,
) -> Text? {
  var rng = random.new(seed)
  (rules, sides) = (deals.any_rules(follow, edit rng), deals.any_sides(edit rng))
  (game, dealt) = deals.any_deal(rules, sides, [hand_size; seat_count], edit rng, suit_count)
  var questions = List<Question>(), hands = copy dealt
  leader = rng.below(seat_count)
  for _ in 0..=twins {
    ask_through_a_play(game, deals.start(game, hands, leader), edit rng, edit questions)
    hands = deals.redealt(game, dealt, some_high_cards(game, dealt, edit rng), edit rng)
  }

  var plain = Plain.new(game)
  for i, total in solver.solve(game, dealt, questions, any_effort(edit rng)) {
    Question { position, taken } = questions[i]
    if not plain.reaches(position, total - taken) or plain.reaches(position, total - taken + 1) {
      return "the first side doesn't take just {total - taken} in {position}, in {game}"
    }
  }

  none
}

pub fn ask_through_a_play(
  game: Game,
  start: Position,
  edit rng: Rng,
  edit questions: List<Question>,
) {
  proved require is_valid(game, start), are_valid(game, questions)
  claim are_valid(game, questions)
  claim if (old questions).is_empty() { are_from(game, start.hands, questions) }

  var position = copy start
  while position.tricks_left() > 0 {
    invariant can_arise(game, start.hands, position) and are_valid(game, questions)

    for card in 0..cards.max_cards {
      invariant if (old questions).is_empty() { are_from(game, start.hands, questions) }

      if not cards.has(position.legal(game), card) { continue }

      // The tricks taken are made up, to vary the solver's guesses.
      questions.push(Question {
        position: after(game, start.hands, position, card),
        taken: rng.below(2),
      })
    }

    position = after(game, start.hands, position, deals.any_card(position.legal(game), edit rng))
  }
}

pub spec fn are_valid(game: Game, questions: [Question]) -> Bool {
  every question in questions { is_valid(game, question.position) }
}

fn after(game: Game, dealt: Hands, position: Position, card: cards.Card) -> Position {
  proved require can_arise(game, dealt, position), cards.has(position.legal(game), card)
  claim can_arise(game, dealt, result) by { play_can_arise(game, dealt, position, card) }

  var next = copy position
  _ = next.play(game, card)
  next
}

fn some_high_cards(game: Game, hands: Hands, edit rng: Rng) -> Cards {
  var high: Cards = 0
  game.each_suit(live(hands), (suit, _) => {
    high |= game.at_or_above(deals.any_card(live(hands) & suit, edit rng))
  })

  high
}
