import /src/deal

// Returns the most tricks that counting can promise N and S, and the cards that it relies on.
fn counted(holdings: Str, settings: Str) -> (Int, Text) {
  var text = "{settings}\n"
  for seat, holding in holdings.split('/').list() {
    text.add("hand {"NESW"[seat..seat + 1]}: {holding}\n")
  }

  given = deal.parse(text)
  (hands, size, leader) = (given.start.hands, given.start.tricks_left(), given.start.trick.turn)
  var no_small_game: TrumpGame? = none
  for target in reverse 1..=size {
    goal = Goal { hands, tricks_left: size, target }
    answer = settle(given.game, given.game.suit_ends().tops, edit no_small_game, goal, leader)
      else continue
    if answer.is_reached { return (target, given.card_names(answer.relevant, " ")) }
  }

  (0, "")
}

test "the leader cashes top cards, and a long suit once the others have had to follow" {
  hands = "AS 2S 2H / KS 3H 4H / 3S 5H 6H / 4S 7H 8H"
  expect counted(hands, "") == (2, "AS")
  expect counted(hands, "follow: suit-or-trump") == (2, "AS")
  expect counted(hands, "follow: any-card") == (1, "AS")
  expect counted(hands, "lead: E") == (0, "")
}

test "a winner doesn't count if it can be trumped" {
  hands = "AS KS QS / 2S 2H 3D / 3S 4S 4D / 5S 6S 5D"
  expect counted(hands, "trump: hearts") == (1, "AS")
  expect counted(hands, "trump: hearts\nfollow: suit-or-trump") == (0, "")
}

test "top trumps draw the others' trumps, if they have to follow" {
  hands = "AH KS QS / 2S 2H 3D / 3S 4S 4D / 5S 6S 5D"
  expect counted(hands, "trump: hearts\nfollow: suit-or-trump") == (3, "KS QS AH")
  expect counted(hands, "trump: hearts\nfollow: any-card") == (2, "KS QS")
  expect counted(hands, "trump: hearts\nfollow: any-card\nvoid: trump") == (1, "AH")
}

test "it takes a higher trump to beat each trump, and partners' trumps may fall together" {
  hands = "KH QH 2S / AH 3S 4S / JH 5S 6S / 2H 7S 8S"
  expect counted(hands, "trump: hearts\nlead: E") == (1, "AH KH QH")
  expect counted(hands, "trump: hearts\nlead: E\nfollow: any-card") == (2, "AH KH QH JH")
}

test "if only trumps are left, partners put their highest on different tricks" {
  hands = "AS 9S 2S / JS 8S 3S / KS QS 4S / 10S 7S 5S"
  expect counted(hands, "trump: spades\nlead: E") == (3, "AS KS QS")
  expect counted(hands, "trump: spades\nlead: E\nbeat: always") == (2, "AS KS QS")
}

test "with no duties, a partner's winners count if the leader can cross to them" {
  expect counted("AS 2H 2C / 2S 3H 3C / AH KH 4C / 3S 4H AC", "follow: any-card") == (3, "AS AH KH")
  expect counted("AS 5C 2C / 2S 3H 3C / AH KH 4C / 3S 4H AC", "follow: any-card") == (1, "AS")
}

test "with no duties, winners count if their holder can ruff back in" {
  hands = "AS KS 2H / 2S 3H 3D / 3S 4S 4D / 5S 6S 5D"
  expect counted(hands, "trump: hearts\nfollow: any-card") == (2, "AS KS")
  expect counted(hands, "trump: hearts\nfollow: any-card\nlead: E") == (0, "")
}

test "a duty about trumps changes nothing if there are none" {
  rules = "follow: any-card\n{each("void: trump", "beat: in-trumps")}"
  expect counted("AS 2H 2C / 2S 3H 3C / AH KH 4C / 3S 4H AC", rules) == (3, "AS AH KH")
}

test "a partner's winners count after the leader's, if there's an entry and nobody can ruff" {
  hands = "AS 2H 2C / 2S 3H 3C / AH KH 4C / 3S 4H AC"
  expect counted(hands, "") == (3, "AS AH")
  expect counted(hands, "trump: clubs") == (0, "")
  expect counted(hands, "sides: N E / S W") == (1, "AS")
  expect counted("AS 5C 2C / 2S 3H 3C / AH KH 4C / 3S 4H AC", "") == (1, "AS")
}
