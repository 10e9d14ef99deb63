import random
import ./model { Sample }

// Reads a row such as "P1 s0r4 ? 3: s0r9=s0r8 2: s0r4", and returns each group's number.
fn numbers_in(words: [Str]) -> Map<Text, Int> {
  var numbers = Map<Text, Int>(), number = -1
  for word in words {
    if word.strip_suffix(":") is some(digits) {
      number = digits.to_int() else panic("not a number")
    } else if number >= 0 {
      expect not numbers.has(word)
      numbers[word] = number
    }
  }

  numbers
}

type SmallHand = Int where 1 <= it <= 4

// The proofs stop at the Review, so this covers the step from there to the text.
test "a report shows just what the review found" (seed: Int, hand_size: SmallHand) {
  sample = Sample.random(seed, hand_size)
  var rng = random.new(seed), state = sample.start(), record = List<Text>()
  for _ in 0..4 * hand_size {
    card = rng.choice(sample.legal(state)) else panic("no legal card")
    state = sample.after(state, card).0
    record.push(card.name())
  }

  given = deal.parse("{sample.file()}play: {record.join(" ")}")
  found = review.review(given)
  lines = report(given, found).lines().map(line => copy line)
  rows = lines.filter(line => line.starts_with("  ") and line.contains(":"))
  expect rows.size == record.size
  var mistakes = List<Text>()
  for i, turn in found.turns {
    words = rows[i].words().list()
    expect words[0] == "P{turn.seat}" and words[1] == record[i]
    expect (words[2] == "?") == (turn.mistake() is not none)
    expect numbers_in(words)
      == Map.of(turn.choices, it => (given.card_names(it.cards, "="), Int(it.tricks)))
    lost = turn.mistake() else continue
    mistakes.push("Mistake in trick {i / 4 + 1}: P{turn.seat}'s {record[i]} gave away {lost} trick")
  }

  listed = lines.filter(line => line.starts_with("Mistake"))
  expect listed.size == mistakes.size
  for i, mistake in mistakes { expect listed[i].starts_with(mistake) }
  expect lines.filter(line => line.ends_with(" takes it."))
    == found.turns.filter_map(turn => turn.winner).map(seat => "  P{seat} takes it.")

  [first, second] = [0, 1].map(
    side => [0, 1, 2, 3].filter(it => sample.sides[it] == side).map(it => "P{it}").join("+")
  ) else panic("two sides")
  expect lines.has(
    "With best play: {first} {found.best_play.first}, {second} {found.best_play.second}"
  )
  expect lines.has("Result: {first} {found.taken.first}, {second} {found.taken.second}")
}
