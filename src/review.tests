import random
import ./model { Minimax, Sample, SmallHand }

const finesse = "hand S: 2S 3S\nhand W: KS 4S\nhand N: AS QS\nhand E: 5S 6S\n"

fn mistakes(text: Str) -> List<Int> {
  review(deal.parse(text)).turns.map(turn => turn.mistake() else 0)
}

test "only the play that lowers the guarantee is marked" {
  expect mistakes("{finesse}play: 2S 4S QS 5S AS 6S 3S KS") == [0, 0, 0, 0, 0, 0, 0, 0]
  expect mistakes("{finesse}play: 2S 4S AS 5S QS 6S 3S KS") == [0, 0, 1, 0, 0, 0, 0, 0]

  // The king looks rash, but it was lost anyway.
  expect mistakes("{finesse}play: 2S KS AS") == [0, 0, 0, 0]
}

fn last_groups(text: Str) -> List<Text> {
  given = deal.parse(text)
  turn = review(given).turns.last() else panic("no turns")
  turn.choices.map(choice => given.card_names(choice.cards, "="))
}

test "a card keeps two others apart while it's in any hand or on the table" {
  hands = "hand N: KS 2H 3H\nhand E: AS QS 2S\nhand S: 3S 4H 5H\nhand W: 4S 6H 7H\n"
  expect last_groups("{hands}lead: E") == ["AS", "QS", "2S"]
  expect last_groups("{hands}play: KS") == ["AS", "QS", "2S"]
  expect last_groups("{hands}lead: S\nplay: 3S 4S KS 2S 2H") == ["AS=QS"]
}

test "neighboring bits of different suits aren't merged" {
  expect last_groups("hand N: 2S AH\nhand E: 3S 2H\nhand S: 4S 3H\nhand W: 5S 4H") == ["2S", "AH"]
}

test "a review of random play agrees with the model" (seed: Int, hand_size: SmallHand, cut: Bool) {
  check_review(Sample.random(seed, hand_size), seed, cut)
}

test "a review of random play in points agrees with the model" (
  seed: Int,
  hand_size: SmallHand,
  cut: Bool,
) {
  check_review(Sample.random_in_points(seed, hand_size), seed, cut)
}

// The model's own rule for joining two of the player's cards.
fn are_joined(sample: Sample, state: model.State, a: model.Card, b: model.Card) -> Bool {
  own = state.hands[state.turn()]
  is_parted = (state.hands.flatten() + state.table).any(card => {
    not own.has(card)
      and card.suit == a.suit
      and min(a.rank, b.rank) < card.rank < max(a.rank, b.rank)
  })

  a.suit == b.suit and sample.card_worth(a) == sample.card_worth(b) and not is_parted
}

fn check_review(sample: Sample, seed: Int, cut: Bool) {
  hand_size = sample.hands[0].size
  var rng = random.new(seed)
  play_count = if cut { rng.below(4 * hand_size) } else { 4 * hand_size }
  record = sample.random_record(play_count, edit rng)
  given = deal.parse(sample.file_with(record))
  found = review(given)
  var minimax = Minimax { sample }, state = sample.start(), taken = [0, 0]
  expect [found.best_play.first, found.best_play.second] == minimax.outcome(state)
  expect found.turns.size == record.size + Int(cut)
  for i, turn in found.turns {
    side = sample.sides[state.turn()]
    var shown = Map<Text, Int>(), expected = Map<Text, Int>()
    for choice in turn.choices {
      cards.each_card(choice.cards, card => { shown[given.card_name(card)] = choice.score })
    }

    groups = turn.choices.map(it => given.card_names(it.cards, " "))
    for card in sample.legal(state) {
      for other in sample.legal(state) {
        expect groups.any(it => it.words().has(card.name()) and it.words().has(other.name()))
          == are_joined(sample, state, card, other)
      }

      expected[card.name()] = taken[side] + minimax.outcome_of(state, card)[side]
    }

    expect turn.seat == state.turn() and shown == expected
    played = record.get(i) else break
    lost = minimax.outcome(state)[side] - minimax.outcome_of(state, played)[side]
    expect turn.mistake() == if lost > 0 { lost } else { none }
    (next, winner) = sample.after(state, played)
    expect turn.winner == winner
    if winner is some(player) {
      expect turn.worth == sample.trick_worth(state, played)
      taken[sample.sides[player]] += turn.worth
    }

    state = next
  }

  to_come = minimax.outcome(state)
  expect [found.taken.first, found.taken.second] == taken
  expect [found.outcome.first - taken[0], found.outcome.second - taken[1]] == to_come
}

// Gives one player a whole hand of a new suit, which is trumps. Each card keeps its points.
fn with_all_trumps(take sample: Sample, player: Int) -> Sample {
  trump = sample.suit_count
  for rank, edit card in sample.hands[player] {
    traded = replace(edit card, model.Card { suit: trump, rank })
    if edit sample.points is some(points) { points.cards[card] = points.cards.get(traded) else 0 }
  }

  Sample { ..sample, suit_count: trump + 1, trump }
}

// A search of even one of these would take far longer than a test may.
test "a hand of all the trumps takes everything, and that's seen at once" (
  seed: Int,
  holder: Seat,
) {
  sample = with_all_trumps(Sample.random_in_points(seed, game.max_hand), holder)
  var rng = random.new(seed)
  play_count = rng.below(8)
  given = deal.parse(sample.file_with(sample.random_record(play_count, edit rng)))
  for turn in review(given).turns {
    is_with_holder = sample.sides[turn.seat] == sample.sides[holder]
    for choice in turn.choices {
      expect choice.score == if is_with_holder { given.start.at_stake(given.game) } else { 0 }
    }
  }
}
