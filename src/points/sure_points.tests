import /src/deal

fn limits_of(hands: Str) -> Limits {
  given = deal.parse("{hands}\ntrump: spades\npoints 10: AS 2H\npoints -3: KS 3H\ntrick-points: 1")
  limits(given.game, none, given.start, Stake.of(given.game.scoring, given.start))
}

test "a trump above all the other side's goes to its own side" {
  expect limits_of("hand N: AS 2H\nhand E: QS 3H\nhand S: KS 4H\nhand W: JS 5H")
    == Limits { at_least: 4, at_most: 19 }
  expect limits_of("hand N: KS 2H\nhand E: AS 3H\nhand S: JS 4H\nhand W: QS 5H")
    == Limits { at_least: -6, at_most: 12 }
}

test "a whole hand of trumps above the other side's takes everything" {
  expect limits_of("hand N: AS KS\nhand E: QS 3H\nhand S: 2H 4H\nhand W: JS 5H")
    == Limits { at_least: 16, at_most: 16 }
  expect limits_of("hand N: QS 3H\nhand E: AS KS\nhand S: 2H 4H\nhand W: JS 5H")
    == Limits { at_least: 0, at_most: 0 }
}
