import random
import /check/plain { Plain }
import /src/deal
import /src/model { Minimax, Sample, SmallHand }

// Returns the most tricks that the small game promises to a side.
fn promised(text: Str, side: Side) -> Int {
  given = deal.parse(text)
  var small = TrumpGame.new(given.game) else return 0
  (hands, size) = (given.start.hands, given.start.tricks_left())
  var sure = 0
  while sure < size and small.is_sure(hands, size, given.start.trick.turn, side, sure + 1) {
    sure += 1
  }

  sure
}

const free_play = "trump: hearts\nfollow: any-card\nlead: N\n"

test "partners' trumps can be drawn together only if they have to follow" {
  hands = "hand N: AH 2S\nhand E: KH 3S\nhand S: 4S 5S\nhand W: QH 6S\n"
  expect promised("{hands}{free_play}", :second) == 1
  expect promised("{hands}trump: hearts\nfollow: suit-or-trump", :second) == 0
}

test "each side makes its trump, unless the rules put the small game out of reach" {
  hands = "hand N: AH 2S\nhand E: KH 3S\nhand S: 4S 5S\nhand W: 6S 7S\n"
  expect promised("{hands}{free_play}", :second) == 1
  expect promised("{hands}{free_play}", :first) == 1
  expect promised("{hands}{free_play}void: trump", :first) == 0
}

test "no side is promised more than the model gives it" (seed: Int, size: SmallHand, free: Bool) {
  follow = if free { "any-card" } else { "suit-or-trump" }
  sample = Sample { ..Sample.random(seed, size), trump: 0, follow, void: "any-card" }
  var minimax = Minimax { sample }
  tricks = minimax.outcome(sample.start())
  expect promised(sample.file(), :first) <= tricks[0]
  expect promised(sample.file(), :second) <= tricks[1]
}

// The other cards are one run in each hand, which lets the plain search reach ten tricks.
fn mostly_runs(seed: Int, size: Int, trump_count: Int, follow: Text) -> Sample {
  var rng = random.new(seed), hands = List.filled(4, List<model.Card>())
  for rank in 0..trump_count {
    seat = rng.choice([0, 1, 2, 3].filter(seat => hands[seat].size < size)) else panic("no room")
    hands[seat].push(model.Card { suit: 0, rank })
  }

  var order = [0, 1, 2, 3]
  rng.shuffle(edit order)
  for seat, edit hand in hands {
    while hand.size < size {
      hand.push(model.Card { suit: 1, rank: 16 * order[seat] + hand.size })
    }
  }

  Sample {
    ..Sample.random(seed, 1),
    suit_count: 2,
    hands,
    trump: 0,
    follow,
    void: "any-card",
    beat: "optional",
  }
}

test "with the most trumps that the small game takes, it promises no more than the plain search" {
  set_time_limit(120s)
  (size, trump_count, follow) =
    each((10, most_trumps, "any-card"), (7, most_followed, "suit-or-trump"))
  text = mostly_runs(each(0..40), size, trump_count, follow).file()
  given = deal.parse(text)
  (first, second) = (promised(text, :first), promised(text, :second))
  var plain = Plain.new(given.game)
  expect first + second > 0
  expect plain.reaches(given.start, first) and not plain.reaches(given.start, size - second + 1)
}
