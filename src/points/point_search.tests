import /src/deal

fn points_from(text: Str) -> Int {
  given = deal.parse(text)
  var searcher = PointSearcher.new(given.game, given.start.hands, 16)
  searcher.solve(given.start, each(-50, 0, 50))
}

test "a neighbor that's worth more or less is still tried, where it makes a difference" {
  // East's ace takes whichever spade North leads, and North then trumps a heart with the other.
  hands = "hand N: KS QS\nhand E: AS 2H\nhand S: 2C 3C\nhand W: 2D 3D\ntrump: spades"
  expect points_from("{hands}\npoints 10: {each("KS", "QS")}") == 10
  expect points_from("{hands}\npoints -10: {each("KS", "QS")}") == 0
}

test "the last player keeps the better card from the other side" {
  hands = "hand N: AH 2C\nhand E: KS QS\nhand S: 2H 3C\nhand W: 3H AC\nlead: S"
  expect points_from("{hands}\npoints 10: {each("KS", "QS")}") == 0
}

test "three partners get no credit for a lead that only the team game gives them" {
  // South's ace overtakes East's king, so East never cashes the ace of hearts.
  hands = "hand N: 2S AC\nhand E: KS AH\nhand S: AS 2C\nhand W: 3S 3C\nsides: N / E S W"
  given = deal.parse("{hands}\nlast-trick-points: 10\nplay: 2S")
  var position = copy given.start, searcher = PointSearcher.new(given.game, given.start.hands, 16)
  _ = position.play(given.game, given.plays[0])
  expect searcher.choose(Side.second, position, Stake.of(given.game.scoring, position), 10) == 0
  expect searcher.solve(position, 0) == 10
}

test "a dearer card is no help to a player who's sure to lose the trick" {
  spade = each("AS", "2S")
  hands = "hand N: JS 2H\nhand E: KD QD\nhand S: 3S 3H\nhand W: {spade} 4H"
  given = deal.parse("{hands}\npoints 10: KD\nplay: JS")
  var position = copy given.start
  _ = position.play(given.game, given.plays[0])
  queen = lowest(position.hands[1])
  expect edge_over(given.game, none, position, queen, queen + 1)
    == if spade == "AS" { 10 } else { 0 }
}
