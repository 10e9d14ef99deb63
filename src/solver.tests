import random
import /check/plain { Plain }
import ./cards
import ./deal
import ./game { Position }
import ./model { Minimax, Sample }

fn solved(text: Str) -> Int {
  given = deal.parse(text)
  solve(given.game, given.start.hands, [Question { position: given.start, taken: 0 }], Effort {})[0]
}

// One to five workers, in rounds that are often so short that every search is paused many times.
fn any_effort(seed: Int) -> Effort {
  var rng = random.new(seed)
  Effort {
    workers: rng.between(1, 5),
    tricks: trick_solver.Settings { shift: [1, 30, 8000][rng.below(3)] },
  }
}

test "a finesse works only if the king is in front of the queen" {
  expect solved("hand S: 2S 3S\nhand W: KS 4S\nhand N: AS QS\nhand E: 5S 6S") == 2
  expect solved("hand S: 2S 3S\nhand W: 5S 6S\nhand N: AS QS\nhand E: KS 4S") == 1
}

test "a squeeze works only on the hand that discards before the threats" {
  expect solved("hand S: 4S 2H AC\nhand W: KS QS AH\nhand N: AS JS KH\nhand E: 3H 6D 7D") == 3
  expect solved("hand S: 4S 2H AC\nhand W: 3H 6D 7D\nhand N: AS JS KH\nhand E: KS QS AH") == 2
}

// Plays a random deal to its end, and compares every legal card of every turn with the model.
fn compare_with_model(sample: Sample, seed: Int) {
  given = deal.parse(sample.file())
  var minimax = Minimax { sample }, questions = List<Question>(), values = List<Int>()
  var rng = random.new(seed)
  var position = copy given.start, state = sample.start()
  while position.tricks_left() > 0 {
    var legal = Map<Text, cards.Card>()
    cards.each_card(position.legal(given.game), card => { legal[given.card_name(card)] = card })
    expected = sample.legal(state)
    expect legal.keys().sorted() == expected.map(card => card.name()).sorted()
    for card in expected {
      var next = copy position
      _ = next.play(given.game, legal[card.name()])
      taken = rng.below(sample.hands[0].size + 1)  // This varies the guesses too.
      questions.push(Question { position: next, taken })
      values.push(taken + minimax.outcome(sample.after(state, card).0)[0])
    }

    chosen = expected[rng.below(expected.size)]
    (after, winner) = sample.after(state, chosen)
    expect position.play(given.game, legal[chosen.name()]) == winner
    state = after
  }

  expect solve(given.game, given.start.hands, questions, any_effort(seed)) == values
}

type SmallHand = Int where 1 <= it <= 4

test "every card's tricks are the model's" (seed: Int, hand_size: SmallHand) {
  compare_with_model(Sample.random(seed, hand_size), seed)
}

test "so are every card's points" (seed: Int, hand_size: SmallHand) {
  compare_with_model(Sample.random_in_points(seed, hand_size), seed)
}

test "and so they are if all the cards are worth the same, or all but one" (
  seed: Int,
  is_even: Bool,
) {
  sample = Sample.random(seed, 3)
  var rng = random.new(seed), worths = Map<model.Card, Int>()
  worth = rng.between(-1, 2)
  for card in sample.hands.flatten() { worths[card] = worth }
  if not is_even { worths[sample.hands[rng.below(4)][0]] += 1 }
  points = model.Points { cards: worths, trick: rng.between(-5, 5), last_trick: rng.below(4) / 3 }
  compare_with_model(Sample { ..sample, points }, seed)
}

// Plays a random deal to its end, and checks every legal card of its last few tricks.
fn compare_with_plain(seed: Int, hand_size: Int, last_tricks: Int, effort: Effort) {
  play_against_plain(Sample.random(seed, hand_size), seed, last_tricks, effort)
}

fn play_against_plain(sample: Sample, seed: Int, last_tricks: Int, effort: Effort) {
  given = deal.parse(sample.file())
  var questions = List<Question>(), position = copy given.start, rng = random.new(seed)
  while position.tricks_left() > 0 {
    var successors = List<Position>()
    cards.each_card(position.legal(given.game), card => {
      var next = copy position
      _ = next.play(given.game, card)
      successors.push(next)
      if position.tricks_left() > last_tricks { return }
      questions.push(Question { position: next, taken: rng.below(3) })
    })

    position = successors[rng.below(successors.size)]
  }

  var plain = Plain.new(given.game)
  for i, total in solve(given.game, given.start.hands, questions, effort) {
    Question { position: next, taken } = questions[i]
    expect plain.reaches(next, total - taken) and not plain.reaches(next, total - taken + 1)
  }
}

test "five-card deals agree with the plain search" (seed: Int) {
  compare_with_plain(seed, 5, 5, any_effort(seed))
}

test "so do games with no duties, where partners' winners are counted together" (seed: Int) {
  sample = Sample {
    ..Sample.random(seed, 4),
    follow: "any-card",
    void: "any-card",
    beat: "optional",
  }

  play_against_plain(sample, seed, 4, any_effort(seed))
}

test "so do six-card deals in which nobody has to follow suit, where players try passing" {
  set_time_limit(120s)
  seed = each(0..12)
  play_against_plain(Sample { ..Sample.random(seed, 6), follow: "any-card" }, seed, 6, Effort {})
}

test "seven-card deals agree with the plain search" {
  set_time_limit(120s)
  effort = Effort { workers: 4, tricks: trick_solver.Settings { shift: 500 } }
  compare_with_plain(each(0..12), 7, 7, effort)
}

test "a table that keeps filling up gives the same answers" (seed: Int) {
  var effort = any_effort(seed)
  effort.tricks.capacity = 3
  compare_with_plain(seed, 4, 4, effort)
}

test "the endings of the largest deals, which use all 64 bits, agree too" (seed: Int) {
  compare_with_plain(seed, game.max_hand, 4, any_effort(seed))
}

test "five-card deals in points agree with the plain search, however small the table" (seed: Int) {
  var effort = any_effort(seed)
  if seed & 1 == 0 { effort.points.shelf_slots = 16 }
  play_against_plain(Sample.random_in_points(seed, 5), seed, 5, effort)
}

test "so do the endings of the largest deals in points" (seed: Int) {
  play_against_plain(Sample.random_in_points(seed, game.max_hand), seed, 4, any_effort(seed))
}
