import ./deal

fn points_from(text: Str) -> Int {
  given = deal.parse(text)
  var searcher = PointSearcher.new(given.game, given.start.hands, 16)
  searcher.solve(given.start, each(-50, 0, 50))
}

test "a neighbor that's worth more or less is still tried, where it makes a difference" {
  // East's ace takes whichever spade North leads, and North then trumps a heart with the other.
  hands = "hand N: KS QS\nhand E: AS 2H\nhand S: 2C 3C\nhand W: 2D 3D\ntrump: spades"
  expect points_from("{hands}\npoints 10: {each("KS", "QS")}") == 10
  expect points_from("{hands}\npoints -10: {each("KS", "QS")}") == 0
}

test "the last player keeps the better card from the other side" {
  hands = "hand N: AH 2C\nhand E: KS QS\nhand S: 2H 3C\nhand W: 3H AC\nlead: S"
  expect points_from("{hands}\npoints 10: {each("KS", "QS")}") == 0
}

test "positions only share a key if their cards have the same order, holders and points" {
  given = deal.parse(
    "hand N: AS QS 9S\nhand E: KS JS 8S\nhand S: 7S 6S 5S\nhand W: 4S 3S 2S\npoints 1: 5S"
  )
  searcher = PointSearcher.new(given.game, given.start.hands, 16)
  (one, other) = (u64(each(0..64)) << 6, u64(each(0..64)) << 6)
  expect (searcher.closed_up(one) == searcher.closed_up(other))
    == (holders(given, one) == holders(given, other))
  expect searcher.closed_up(0b100_000) == searcher.closed_up(0b010_000)
  expect searcher.closed_up(0b010_000) != searcher.closed_up(0b001_000)
}

fn holders(given: deal.Deal, left: Cards) -> List<Int?> {
  var seats = List<Int?>()
  cards.each_card(
    left,
    card => seats.push(given.start.hands.find_where(hand => cards.has(hand, card))),
  )
  seats
}
