const hands = "hand N: AS 2H\nhand E: KS 3H\nhand S: QS 4H\nhand W: 2C 5H\n"

// Returns the line and the message that a file is refused with.
pub fn refusal(text: Str) -> Text {
  _ = parse(text) catch e { return "{e.line else 0}: {e.message}" }
  "accepted"
}

test "four hands alone are a game of whist with no trumps" {
  deal = parse(hands)
  expect deal.players == ["N", "E", "S", "W"] and deal.trump_name is none
  expect deal.game.rules == Rules {} and deal.game.trumps == 0
  expect deal.game.sides == [:first, :second, :first, :second]
  expect deal.start.trick == Trick.new(0) and deal.plays.is_empty()
  expect deal.card_names(deal.start.hands[3], " ") == "5H 2C"
  expect parse("{hands}trump: none").game == deal.game
}

test "every setting is read, in any order" {
  deal = parse(
    "play: KS QS\nplay: 2C\nlead: E\ntrump: clubs\nsides: S / W N E\n{hands}"
      + "follow: suit-or-trump\nvoid: trump\nbeat: in-trumps"
  )
  expect deal.game.rules == Rules { follow: :suit_or_trump, void: :trump, beat: :in_trumps }
  expect deal.game.sides == [:second, :second, :first, :second]
  expect deal.trump_name == "clubs" and deal.card_names(deal.game.trumps, " ") == "2C"
  expect deal.plays.map(card => copy deal.card_name(card)) == ["KS", "QS", "2C"]
}

test "bad hands are refused" {
  expect refusal("") == "0: a deal needs 4 hands, and this has 0"
  expect refusal("{hands}hand X: 7C 8C") == "0: a deal needs 4 hands, and this has 5"
  expect refusal(hands.replace("AS 2H", "")) == "1: a hand has 1 to 16 cards"
  expect refusal(hands.replace("AS 2H", "AS ".repeat(17))) == "1: a hand has 1 to 16 cards"
  expect refusal(hands.replace("KS ", "")) == "2: E has 1 card, but N has 2"
  expect refusal(hands.replace("QS", "AS")) == "3: AS is dealt twice"
  expect refusal(hands.replace("QS", "TS"))
    == "3: TS isn't in the pack, where cards are written like AS, 10H, 7D and 2C"
}

test "bad settings are refused" {
  expect refusal("{hands}trump: S") == "5: trump is one of: spades, hearts, diamonds, clubs, none"
  expect refusal("{hands}trump: spades hearts") == "5: trump takes one word"
  expect refusal("{hands}follow: yes") == "5: follow is one of: suit, suit-or-trump, any-card"
  expect refusal("{hands}lead: X") == "5: X has no hand"
  expect refusal("{hands}sides: N X / E W") == "5: X has no hand"
  expect refusal("{hands}sides: {each("N S E W", "N S E W /", "N S / E", "N S / E S", "")}")
    == "5: name each player once, with a / between the two sides"
}

test "a record with an illegal play is refused" {
  expect refusal("{hands}play: AS 3H") == "5: E can't play 3H: the rules allow only KS"
  expect refusal("{hands}play: KS") == "5: it's N's turn, and N doesn't hold KS"
  expect refusal("{hands}play: AS AS") == "5: AS has already been played"
  expect refusal("{hands}play: 9D") == "5: 9D wasn't dealt"
  expect refusal("{hands}play: AS KS QS 2C\nplay: 2H 3H 4H 5H\nplay: 5H")
    == "7: 5H has already been played"
}

test "a name is refused for just the marks that could mislead, even if its card isn't dealt" {
  mark = Char(u8(each(33..127)))
  name = "x{mark}y"
  pack = "suit s: AS KS QS 2C 2H 3H 4H 5H"
  expect refusal("{hands}{pack} {name}")
    == if mark is '=' | ':' | '?' {
      "5: {name} can't be a card's name, as it contains {mark}"
    } else {
      "accepted"
    }

  // A colon would end the name of a hand or a suit.
  if mark == ':' { return }
  expect refusal(hands.replace("hand E", "hand {name}"))
    == if mark is '/' | '+' {
      "2: {name} can't be a player's name, as it contains {mark}"
    } else {
      "accepted"
    }

  expect refusal("{hands}{pack.replace("s:", "{name}:")}\ntrump: {name}") == "accepted"
}

fn worths(text: Str) -> List<Text> {
  deal = parse(text)
  var found = List<Text>()
  for card, points in deal.game.scoring.cards {
    if points != 0 { found.push("{deal.card_name(card)} {points}") }
  }

  found.reversed()
}

test "points are read from any number of lines, and an undealt card counts for nothing" {
  expect worths("points 11: AS AD\n{hands}points -1000: 2C\npoints 11: 2H\npoints 0: KS")
    == ["AS 11", "2H 11", "2C -1000"]
  expect parse("{hands}trick-points: -1").game.scoring == Scoring { trick: -1 }
  expect parse("{hands}last-trick-points:1000 # Ours").game.scoring == Scoring { last_trick: 1000 }
  expect worths("{hands}points {each("7", "007", "0".repeat(30) + "7")} : AS") == ["AS 7"]
}

test "any line about points makes it a deal in points, even with 0" {
  deal =
    parse(hands + each("points 0: AS", "points 5: AD", "trick-points: 0", "last-trick-points: -0"))
  expect deal.is_in_points and deal.game.scoring == Scoring {}
  expect not parse(hands).is_in_points and parse(hands).game.scoring == in_tricks
}

test "a bad number is refused, and named" {
  bad = each(
    "1001",
    "-1001",
    "+1",
    "-+1",
    "--1",
    "-",
    "- 1",
    "1 0",
    "1.0",
    "1e2",
    "1_0",
    "1,000",
    "0x1",
    "1-",
    "ten",
    "−1",
    "٣",
    "18446744073709551617",
    "-9223372036854775808",
  )
  line = each("points {bad}: AS", "trick-points: {bad}", "last-trick-points: {bad}")
  expect refusal(hands + line)
    == "5: {bad} isn't a whole number from -1000 to 1000, written like 10 or -1"
}

test "bad points lines are refused" {
  expect refusal("{hands}points: AS") == "5: expected `points N:`, with a number"
  expect refusal("{hands}points 4: # KS") == "5: points 4 has no cards"
  expect refusal("{hands}points 4: KS 1S").starts_with("5: 1S isn't in the pack")
  expect refusal("{hands}trick_points: 1").starts_with("5: trick_points isn't one of the keywords")

  card = each("AS", "AD")
  expect refusal("{hands}points 4: {card} {card}") == "5: {card} was already given points on line 5"
  expect refusal("{hands}points 0: {card}\npoints {each(0, 4)}: KS {card}")
    == "6: {card} was already given points on line 5"

  keyword = each("trick-points", "last-trick-points")
  expect refusal("{hands}{keyword}:") == "5: {keyword} takes a number"
  expect refusal("{hands}{keyword} 1:") == "5: expected `{keyword}:`"
  expect refusal("{hands}{keyword}: 1\n{keyword}: 1") == "6: this was already given on line 5"
}

const every_keyword = """
  suit up: a b c d e
  suit down: f g h
  hand N: a f
  hand E: b g
  hand S: c h
  hand W: d e
  sides: N E / S W
  trump: up
  follow: suit
  void: trump
  beat: always
  lead: E
  points -10: a h
  trick-points: 1
  last-trick-points: 5
  play: g h d f
  """

test "a damaged file is read or refused, with no panic" (at: u8, new_byte: u8?) {
  expect refusal(every_keyword) == "accepted"
  var bytes = copy every_keyword.bytes
  index = Int(at) % bytes.size
  if new_byte is some(byte) { bytes[index] = byte } else { bytes.truncate(index) }
  _ = refusal(bytes.utf8_lossy())
}
