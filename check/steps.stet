// Checks the solver on deals under `follow: any-card` that are too large for the plain search.
//
// A player succeeds exactly if one of their cards does, in whatever order they're tried. So each
// answer is compared with the search's own answers a card later. A fault that needs a large
// position then shows in the smallest that it affects, since the answers after that are right.
import random { Rng }
import /src/cards { lowest }
import /src/game { Game, Position, live, seat_count }
import /src/groups { equivalent_groups }
import /src/question { Question }
import /src/rulebook { is_valid }
import /src/solver { Effort }
import /src/tricks/bounds { Bounds }
import /src/tricks/policy { Policy }
import /src/tricks/search { Paused, Searcher }
import /src/tricks/trick_solver { Settings }
import ./answers
import ./deals

// Returns what's wrong with the first answer that doesn't follow from those after it.
//
// It asks about every legal card in a random play of the deal, which has trumps if the seed is odd.
pub fn find_wrong_step(seed: Int, hand_size: Int, suit_count: Int? = none) -> Text? {
  var rng = random.new(seed)
  (rules, sides) = (deals.any_rules(:any_card, edit rng), deals.any_sides(edit rng))
  (drawn, dealt) = deals.any_deal(rules, sides, [hand_size; seat_count], edit rng, suit_count)
  trumps = if seed % 2 == 0 { 0 } else { drawn.suit_of[deals.any_card(live(dealt), edit rng)] }
  game = Game { ..drawn, trumps }
  start = deals.start(game, dealt, rng.below(seat_count))
  var questions: List<Question> = [Question { position: start, taken: 0 }]
  answers.ask_through_a_play(game, start, edit rng, edit questions)

  same = game.normalized()
  var judge = Judge { searcher: Searcher.new(same, dealt, Policy.for_game(same)), rng }
  for i, total in solver.solve(game, dealt, questions, Effort {}) {
    Question { position, taken } = questions[i]
    tricks = total - taken
    if not judge.confirms(game, position, tricks, true)
        or not judge.confirms(game, position, tricks + 1, false) {
      return "the first side's {tricks} doesn't follow from the next card in {position}, in {game}"
    }
  }

  none
}

// It has a table of its own, so it never repeats what the solver stored.
type Judge { searcher: Searcher, rng: Rng, bounds: Bounds = Bounds.new(Settings {}.capacity) }

// `is_reached` is the solver's answer to whether the first side can take `target` more tricks.
fn Judge.confirms(
  edit self,
  game: Game,
  position: Position,
  target: Int,
  is_reached: Bool,
) -> Bool {
  proved require is_valid(game, position)

  if not 1 <= target <= position.tricks_left() { return is_reached == (target <= 0) }
  wants = game.sides[position.trick.turn] == :first
  for group in equivalent_groups(game, position) {
    var next = copy position
    is_won = next.play(game, lowest(group)) is some(seat) and game.sides[seat] == :first
    if @reaches(next, target - Int(is_won), is_reached) == wants {
      return is_reached == wants and @reaches_in_a_poor_order(position, target, wants) == wants
    }
  }

  is_reached != wants
}

// The networks nearly always try a good card early, which would hide a search that gives up too
// soon. They aren't asked if a player is expected to fail, and another worker is in the same place.
fn Judge.reaches_in_a_poor_order(edit self, position: Position, target: Int, wants: Bool) -> Bool {
  _ = @reaches(position, target, wants)  // This leaves the position on the trail.
  @searcher.earlier_trails = List.filled(@rng.between(1, 4), @searcher.trail)
  is_reached = @reaches(position, target, not wants)
  @searcher.earlier_trails = []
  is_reached
}

fn Judge.reaches(edit self, position: Position, target: Int, expects_to_reach: Bool) -> Bool {
  if not 1 <= target <= position.tricks_left() { return target <= 0 }
  loop {
    return @searcher.reaches(@bounds, position, target, expects_to_reach) catch Paused(_) {
      @bounds.absorb([@searcher.journal])
      @searcher.begin_round(Settings {}.shift)
      continue
    }
  }
}
