import random
import /check/answers { any_effort, compare_with_plain }
import ./cards
import ./deal
import ./game { Position }
import ./model { Minimax, Sample, SmallHand }

fn solved(text: Str) -> Int {
  given = deal.parse(text)
  solve(given.game, given.start.hands, [Question { position: given.start, taken: 0 }], Effort {})[0]
}

fn effort_for(seed: Int) -> Effort {
  var rng = random.new(seed)
  any_effort(edit rng)
}

test "a finesse works only if the king is in front of the queen" {
  expect solved("hand S: 2S 3S\nhand W: KS 4S\nhand N: AS QS\nhand E: 5S 6S") == 2
  expect solved("hand S: 2S 3S\nhand W: 5S 6S\nhand N: AS QS\nhand E: KS 4S") == 1
}

test "a squeeze works only on the hand that discards before the threats" {
  expect solved("hand S: 4S 2H AC\nhand W: KS QS AH\nhand N: AS JS KH\nhand E: 3H 6D 7D") == 3
  expect solved("hand S: 4S 2H AC\nhand W: 3H 6D 7D\nhand N: AS JS KH\nhand E: KS QS AH") == 2
}

// Plays a random deal to its end, and compares every legal card of every turn with the model.
fn compare_with_model(sample: Sample, seed: Int) {
  given = deal.parse(sample.file())
  var minimax = Minimax { sample }, questions = List<Question>(), values = List<Int>()
  var rng = random.new(seed)
  var position = copy given.start, state = sample.start()
  while position.tricks_left() > 0 {
    var legal = Map<Text, cards.Card>()
    cards.each_card(position.legal(given.game), card => { legal[given.card_name(card)] = card })
    expected = sample.legal(state)
    expect legal.keys().sorted() == expected.map(card => card.name()).sorted()
    for card in expected {
      var next = copy position
      _ = next.play(given.game, legal[card.name()])
      taken = rng.below(sample.hands[0].size + 1)  // This varies the guesses too.
      questions.push(Question { position: next, taken })
      values.push(taken + minimax.outcome(sample.after(state, card).0)[0])
    }

    chosen = expected[rng.below(expected.size)]
    (after, winner) = sample.after(state, chosen)
    expect position.play(given.game, legal[chosen.name()]) == winner
    state = after
  }

  expect solve(given.game, given.start.hands, questions, effort_for(seed)) == values
}

test "every card's tricks are the model's" (seed: Int, hand_size: SmallHand) {
  compare_with_model(Sample.random(seed, hand_size), seed)
}

test "every card's points are the model's" (seed: Int, hand_size: SmallHand) {
  compare_with_model(Sample.random_in_points(seed, hand_size), seed)
}

test "the points are the model's if all the cards are worth the same, or all but one" (
  seed: Int,
  is_even: Bool,
) {
  sample = Sample.random(seed, 3)
  var rng = random.new(seed), worths = Map<model.Card, Int>()
  worth = rng.between(-1, 2)
  for card in sample.hands.flatten() { worths[card] = worth }
  if not is_even { worths[sample.hands[rng.below(4)][0]] += 1 }
  points = model.Points { cards: worths, trick: rng.between(-5, 5), last_trick: rng.below(4) / 3 }
  compare_with_model(Sample { ..sample, points }, seed)
}

// Plays a random deal to its end, and checks every legal card of its last few tricks.
fn play_against_plain(sample: Sample, seed: Int, last_tricks: Int, effort: Effort) {
  given = deal.parse(sample.file())
  var questions = List<Question>(), position = copy given.start, rng = random.new(seed)
  while position.tricks_left() > 0 {
    var successors = List<Position>()
    cards.each_card(position.legal(given.game), card => {
      var next = copy position
      _ = next.play(given.game, card)
      successors.push(next)
      if position.tricks_left() > last_tricks { return }
      questions.push(Question { position: next, taken: rng.below(3) })
    })

    position = successors[rng.below(successors.size)]
  }

  expect compare_with_plain(given.game, given.start.hands, questions, effort) is none
}

test "five-card deals agree with the plain search" (seed: Int) {
  play_against_plain(Sample.random(seed, 5), seed, 5, effort_for(seed))
}

// In these, partners' winners are counted together.
test "games with no duties agree with the plain search" (seed: Int) {
  sample = Sample {
    ..Sample.random(seed, 4),
    follow: "any-card",
    void: "any-card",
    beat: "optional",
  }

  play_against_plain(sample, seed, 4, effort_for(seed))
}

test "six-card deals in which players try passing agree with the plain search" {
  set_time_limit(120s)
  seed = each(0..12)
  play_against_plain(Sample { ..Sample.random(seed, 6), follow: "any-card" }, seed, 6, Effort {})
}

test "seven-card deals agree with the plain search" {
  set_time_limit(120s)
  seed = each(0..12)
  effort = Effort { workers: 4, tricks: trick_solver.Settings { shift: 500 } }
  play_against_plain(Sample.random(seed, 7), seed, 7, effort)
}

test "a table that keeps filling up gives the same answers" (seed: Int) {
  var effort = effort_for(seed)
  effort.tricks.capacity = 3
  play_against_plain(Sample.random(seed, 4), seed, 4, effort)
}

test "the endings of deals that use all 64 bits agree with the plain search" (seed: Int) {
  play_against_plain(Sample.random(seed, game.max_hand), seed, 4, effort_for(seed))
}

test "five-card deals in points agree with the plain search, however small the table" (seed: Int) {
  var effort = effort_for(seed)
  if seed & 1 == 0 { effort.points.shelf_slots = 16 }
  play_against_plain(Sample.random_in_points(seed, 5), seed, 5, effort)
}

test "the endings of the largest deals in points agree with the plain search" (seed: Int) {
  play_against_plain(Sample.random_in_points(seed, game.max_hand), seed, 4, effort_for(seed))
}
