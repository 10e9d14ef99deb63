import ./deal

// Bits 7 to 4 are spades, and 3 to 0 are hearts.
const given = "hand N: AS AH\nhand E: KS KH\nhand S: QS QH\nhand W: JS JH"
const dealt: Hands = [0x88, 0x44, 0x22, 0x11]

fn table_of(capacity: Int) -> Bounds { Bounds.new(deal.parse(given).game, dealt, capacity) }

test "a bound applies wherever the relevant cards, the shape and the leader are the same" {
  var bounds = table_of(10)
  shape = bounds.shape(dealt)
  answer = Answer { is_reached: true, relevant: 0x88 }
  bounds.remember(dealt, shape, 0, 2, answer)
  expect bounds.recall([0x88, 0x12, 0x41, 0x24], shape, 0, each(1, 2)) == answer
  expect bounds.recall([0x48, 0x84, 0x22, 0x11], shape, 0, 2) is none
  expect bounds.recall([0x28, 0x44, 0x82, 0x11], shape, 0, 2) is none
  expect bounds.recall(dealt, shape, 1, 2) is none
  expect bounds.recall(dealt, shape - 1, 0, 2) is none
}

test "a target that was missed rules out the higher ones, and no lower one" {
  var bounds = table_of(10)
  answer = Answer { is_reached: false, relevant: 0 }
  bounds.remember(dealt, 0, 0, 2, answer)
  expect bounds.recall(dealt, 0, 0, each(2, 3)) == answer
  expect bounds.recall(dealt, 0, 0, 1) is none
}

test "a full table starts again" {
  var bounds = table_of(2)
  answer = Answer { is_reached: true, relevant: 0 }
  for shape in 0..3 { bounds.remember(dealt, Shape(shape), 0, 1, answer) }
  expect bounds.recall(dealt, 0, 0, 1) is none and bounds.recall(dealt, 2, 0, 1) == answer
}

test "different suit lengths have different shapes" {
  bounds = table_of(10)
  shapes = List.filled_by(256, held => {
    var hands = dealt
    for edit hand in hands { hand &= u64(held) }
    bounds.shape(hands)
  })

  expect Set.of(shapes).size == 256
  expect bounds.shape_after(shapes[0xff], dealt, 0xc3) == shapes[0x3c]
}

test "the most suits that a deal can have just fit in a shape" {
  var text = ""
  for i in 0..64 { text.add("suit s{i}: c{i}\n") }
  for seat in 0..4 {
    text.add("hand P{seat}: {List.filled_by(16, i => "c{4 * i + seat}").join(" ")}\n")
  }

  singletons = deal.parse(text)
  hands = singletons.start.hands
  expect Bounds.new(singletons.game, hands, 10).shape(hands) == u64.max_value()
}

test "nothing is lost as the table grows" {
  var bounds = table_of(10_000)
  answer_for = List.filled_by(2000, i => Answer { is_reached: i % 3 == 0, relevant: u64(i) })
  for i, answer in answer_for { bounds.remember(dealt, Shape(i / 4), i % 4, 1, answer) }
  for i, answer in answer_for {
    expect bounds.recall(dealt, Shape(i / 4), i % 4, 1) == answer
  }
}
