import ./deal

// Returns the cards that the search would try after a record, in order.
fn tried_after(record: Str, good_lead: Cards = 0) -> Text {
  given = deal.parse("""
    hand N: 5S 4S 2S 2H
    hand E: KS 9S 3S 3H
    hand S: AS QS 6S 4H
    hand W: JS 8S 7S 5H
    play: {record}
    """)
  var position = copy given.start, names = List<Text>()
  for card in given.plays { _ = position.play(given.game, card) }
  legal = position.legal(given.game)
  var found = candidates(given.game, position.hands, position.trick, legal, good_lead)
  while found.take_best() is some(card) { names.push(given.card_name(card)) }
  names.join(" ")
}

test "one card of each group is tried" {
  expect tried_after("").words().list().sorted() == ["2H", "2S", "4S"]
}

test "the cheapest card that's sure to win comes first" {
  expect tried_after("2S 3S") == "QS AS 6S"
  expect tried_after("2S KS") == "AS 6S QS"
  expect tried_after("2S 3S 6S") == "7S JS"
}

test "a lead that has worked before moves up" {
  four_of_spades = cards.only(6)
  expect tried_after("") == "2S 4S 2H"
  expect tried_after("", four_of_spades) == "4S 2S 2H"
}
