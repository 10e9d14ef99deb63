import /src/deal

// Bits 7 to 4 are spades, and 3 to 0 are hearts.
const dealt: Hands = [0x88, 0x44, 0x22, 0x11]

fn two_suits() -> Keys {
  Keys.new(deal.parse("hand N: AS AH\nhand E: KS KH\nhand S: QS QH\nhand W: JS JH").game, dealt)
}

test "different suit lengths have different shapes" {
  keys = two_suits()
  shapes = List.filled_by(256, held => {
    var hands = dealt
    for edit hand in hands { hand &= u64(held) }
    keys.shape(hands)
  })

  expect Set.of(shapes).size == 256
  expect shapes.all(shape => shape & keys.spare_bits == 0)
  expect keys.shape_after(shapes[0xff], 1, 6) == shapes[0xbf]
}

test "another shape, leader or kind of search has another key, and other low cards don't" {
  keys = two_suits()
  (query, shape) = (Query(dealt, 1), keys.shape(dealt))
  key = keys.key(query, shape, 0, 2, false)
  expect keys.key(Query([0x88, 0x12, 0x41, 0x24], 2), shape, 0, 2, false) == key
  expect keys.key(query, shape, 1, 2, false) != key
  expect keys.key(query, shape - 1, 0, 2, false) != key
  expect keys.key(query, shape, 0, 2, true) != key
}

test "the most suits that a deal can have just fit in a shape" {
  var text = ""
  for i in 0..64 { text.add("suit s{i}: c{i}\n") }
  for seat in 0..4 {
    text.add("hand P{seat}: {List.filled_by(16, i => "c{4 * i + seat}").join(" ")}\n")
  }

  singletons = deal.parse(text)
  hands = singletons.start.hands
  keys = Keys.new(singletons.game, hands)
  expect keys.shape(hands) == u64.max_value() and keys.spare_bits == 0
}
