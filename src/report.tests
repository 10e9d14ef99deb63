import random
import ./model { Sample, SmallHand }

// Reads a row such as "P1 s0r4 ? 3: s0r9=s0r8 2: s0r4", and returns each group's number.
fn numbers_in(words: [Str]) -> Map<Text, Int> {
  var numbers = Map<Text, Int>(), number: Int? = none
  for word in words {
    if word.strip_suffix(":") is some(digits) {
      number = digits.to_int() else panic("not a number")
    } else if number is some(score) {
      expect not numbers.has(word)
      numbers[word] = score
    }
  }

  numbers
}

fn both_sides(sample: Sample, split: Split) -> Text {
  [first, second] = [0, 1].map(
    side => [0, 1, 2, 3].filter(it => sample.sides[it] == side).map(it => "P{it}").join("+")
  ) else panic("two sides")
  "{first} {split.first}, {second} {split.second}"
}

fn place_in_pack(name: Str) -> (Int, Int) {
  (suit, some(rank)) = name[1..].cut('r') else panic("not a card")
  (suit.to_int() else panic("not a suit"), -(rank.to_int() else panic("not a rank")))
}

fn counted(number: Int, noun: Str) -> Text {
  if number is 1 | -1 { "{number} {noun}" } else { "{number} {noun}s" }
}

// The proofs stop at the Review, so this covers the step from there to the text.
fn check_report(sample: Sample, seed: Int, play_count: Int) {
  var rng = random.new(seed)
  (hand_size, record) = (sample.hands[0].size, sample.random_record(play_count, edit rng))
  noun = if sample.points is none { "trick" } else { "point" }
  is_finished = play_count == 4 * hand_size
  given = deal.parse(sample.file_with(record))
  found = review.review(given)
  lines = report(given, found).lines().map(line => copy line)
  rows = lines.filter(line => line.starts_with("  ") and line.contains(":"))
  expect rows.size == record.size + Int(not is_finished)
  var mistakes = List<Text>()
  for i, turn in found.turns {
    words = rows[i].words().list()
    expect words[0] == "P{turn.seat}" and words[1] == (record.get(i)?.name() else "to")
    expect (words[2] == "?") == (turn.mistake() is not none)
    numbers = numbers_in(words)
    expect numbers == Map.of(turn.choices, it => (given.card_names(it.cards, "="), it.score))
    expect numbers.values().reversed().is_sorted()
    expect numbers.keys()
      .map(group => (-numbers[group], place_in_pack(group.cut('=').0)))
      .is_sorted()
    lost = turn.mistake() else continue

    // The advice names just the cards after the row's highest number.
    groups = numbers.keys().filter(group => numbers[group] == numbers.values()[0])
    best = groups.join("=").split('=').map(name => copy name).sorted_by(name => place_in_pack(name))
    mistakes.push(
      "Mistake in trick {i / 4 + 1}: P{turn.seat}'s {record[i].name()} gave away "
        + "{counted(lost, noun)}. Best was {best.join(" or ")}."
    )
  }

  expect lines.filter(line => line.starts_with("Mistake")) == mistakes
  expect lines.has("Nobody gave away a {noun}.") == (mistakes.is_empty() and play_count > 0)
  expect lines.filter(line => line.contains(" takes it")) == found.turns.filter_map(turn => {
    worth = if sample.points is none { "" } else { ", for {counted(turn.worth, noun)}" }
    "  P{try turn.winner} takes it{worth}."
  })

  if sample.points is some(points) {
    total = points.cards.values().sum() + hand_size * points.trick + points.last_trick
    expect lines[0].starts_with("{counted(hand_size, "trick")}, {counted(total, noun)}, ")
    expect [found.best_play, found.outcome].all(split => split.first + split.second == total)
  }

  var totals: List<Text> = ["With best play: {both_sides(sample, found.best_play)}"]
  if is_finished {
    totals.push("Result: {both_sides(sample, found.taken)}")
  } else if play_count > 0 {
    totals.push("Taken so far: {both_sides(sample, found.taken)}")
    totals.push("With best play from here: {both_sides(sample, found.outcome)}")
  }

  expect lines.filter(line => line.contains(", P")) == totals
}

test "a finished deal's report shows just what the review found" (seed: Int, hand_size: SmallHand) {
  check_report(Sample.random(seed, hand_size), seed, 4 * hand_size)
}

test "an unfinished deal's report shows just what the review found" (
  seed: Int,
  hand_size: SmallHand,
  stop: u8,
) {
  check_report(Sample.random(seed, hand_size), seed, Int(stop) % (4 * hand_size))
}

test "a report in points shows just what the review found, finished or not" (
  seed: Int,
  hand_size: SmallHand,
  stop: u8?,
) {
  play_count = if stop is some(cards) { Int(cards) % (4 * hand_size) } else { 4 * hand_size }
  check_report(Sample.random_in_points(seed, hand_size), seed, play_count)
}

test "a record isn't finished just because every point has been taken" {
  hands = "hand N: AS 2H\nhand E: KS 3H\nhand S: QS 4H\nhand W: JS 5H"
  text = report_on("{hands}\npoints 1: AS\nplay: AS KS QS JS") else panic("it's a good deal")
  expect text.contains("\nTaken so far: N+S 1, E+W 0\n") and not text.contains("Result")
}

// Few small deals have a mistake with three different numbers in its row.
test "the advice leaves out a card that was better than the one played, but not the best" {
  given = deal.parse(
    "hand S: 4S 2H AC\nhand W: KS QS AH\nhand N: AS JS KH\nhand E: 3H 7D 6D\nplay: AC QS AS"
  )
  expect report(given, review.review(given))
    .ends_with("\nMistake in trick 1: N's AS gave away 2 tricks. Best was KH.\n")
}

// Returns each printable ASCII character in turn: alone, or at the start, middle or end of a name.
fn each_name() -> Text {
  mark = Char(u8(each(33..127)))
  each("{mark}", "{mark}x", "x{mark}y", "3{mark}")
}

fn report_on(text: Str) -> Text? {
  given = deal.parse(text) catch _ { return none }
  report(given, review.review(given))
}

test "no card's name can be taken for a number, a mistake or two equivalent cards" {
  name = each_name()
  hands = "hand N: {name} c7\nhand E: c1 c2\nhand S: c3 c4\nhand W: c5 c6"
  text = report_on("suit s: {name} c1 c2 c3 c4 c5 c6 c7\n{hands}\nplay: {name}") else return
  row = text.lines().first_where(line => line.starts_with("  N ")) else panic("N has a row")
  groups = numbers_in(row.words().list()).keys()
  expect groups.map(group => group.split('=').map(card => copy card)) == [[name], ["c7"]]
  expect not row.contains("?")
}

test "no player's name can be taken for a partnership, and each can be named in sides" {
  name = each_name()
  hands = "hand {name}: AS\nhand P1: KS\nhand P2: QS\nhand P3: JS"
  text = report_on(hands) else return
  side = text.lines()[1].trim_prefix("With best play: ").cut(' ').0
  expect side.split('+').map(player => copy player) == [name, "P2"]
  expect report_on("{hands}\nsides: {name} P2 / P1 P3") == text
}

// Returns what a short report offers the player who's to play.
fn short_choices(text: Str) -> Text {
  given = deal.parse(text)
  rest = report(given, review.review(given), is_short: true).cut_text("to play  ").1
    else panic("the deal is over")
  rest.lines()[0]
}

test "a suit isn't named when a duty to beat rules out some of the player's cards in it" {
  hands = "hand N: 9S 3S 2H\nhand E: AS KS 4S\nhand S: 3H 4H 5H\nhand W: 6H 7H 8H\ntrump: spades"
  beat = each("always", "in-trumps")
  expect short_choices("{hands}\nbeat: {beat}\nplay: 9S") == "3: AS=KS"

  // All three beat these leads, so only their numbers count.
  expect short_choices("{hands}\nbeat: {beat}\nplay: 3S") == "3: spades"
  expect short_choices("{hands}\nbeat: {beat}\nplay: 2H") == "3: 4S   2: AS=KS"
}

// N holds two cards in each suit. The first suit has this name, and `spare` isn't dealt.
fn two_suits(name: Str) -> Text {
  """
    suit {name}: c1 c2 c3 c4 c5 c6 c7 c8 spare
    suit low: d1 d2 d3 d4 d5 d6 d7 d8
    hand N: c1 c2 d1 d2
    hand E: c3 c4 d3 d4
    hand S: c5 c6 d5 d6
    hand W: c7 c8 d7 d8
    """
}

test "a suit isn't named if that could be taken for a card, equivalent cards or a mistake" {
  name = each("c1", "c3", "d1", "d8", "spare", "c1=c3", "?", "why?")
  expect short_choices(two_suits(name)) == "4: c1=c2 low"
}

test "a suit whose name can't mislead is named in a short row" {
  name = each("C1", "AS", "spades", "3", "F#", "a+b", "a/b", "cœur")
  expect short_choices(two_suits(name)) == "4: {name} low"
}

// Shortens a full row by README.md's words, given the model's hand for its player.
fn shortened(row: Str, hand: [model.Card]) -> Text {
  numbers = numbers_in(row.words().list())
  var number_of = Map<Text, Int>()
  for group, number in numbers {
    for name in group.split('=') { number_of[name] = number }
  }

  var words = List<Text>()
  head = row[..row.find(':') else panic("a row has a number")]
  for word in row[head.size..].split(' ') {
    if not numbers.has(word) {
      words.push(word)
      continue
    }

    suit = place_in_pack(word.cut('=').0).0
    held = hand.filter(card => card.suit == suit)
    is_whole = held.size >= 2 and held.all(card => number_of.get(card.name()) == numbers[word])
    if is_whole { words.push_unique("s{suit}") } else { words.push(word) }
  }

  "{head}{words.join(" ")}"
}

test "a short report is the full one with whole suits named" (
  seed: Int,
  in_points: Bool,
  stop: u8,
) {
  sample = if in_points { Sample.random_in_points(seed, 5) } else { Sample.random(seed, 5) }
  var rng = random.new(seed)
  record = sample.random_record(Int(stop) % 21, edit rng)
  given = deal.parse(sample.file_with(record))
  found = review.review(given)
  var expected = List<Text>(), played = 0
  for line in report(given, found).lines() {
    if line.starts_with("  ") and line.contains(":") {
      hand = sample.hands[found.turns[played].seat]
      expected.push(shortened(line, hand.filter(card => not record[..played].has(card))))
      played += 1
    } else {
      expected.push(line)
    }
  }

  expected.insert(4, "A suit's name stands for any of the player's cards in that suit.")
  expect report(given, found, is_short: true) == "{expected.join("\n")}\n"
}
