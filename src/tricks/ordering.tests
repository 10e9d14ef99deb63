import /src/card_scores { best_of }
import /src/cards { max_cards }
import /src/deal
import /src/game { Position }

// Returns the cards that the search would try after a record, in order.
fn tried_after(record: Str, good_lead: Cards = 0) -> Text {
  given = deal.parse("""
    hand N: 5S 4S 2S 2H
    hand E: KS 9S 3S 3H
    hand S: AS QS 6S 4H
    hand W: JS 8S 7S 5H
    play: {record}
    """)
  var position = copy given.start, names = List<Text>()
  for card in given.plays { _ = position.play(given.game, card) }
  Position { hands, trick } = position
  hand = hands[trick.turn]
  goal = Goal { hands, tricks_left: position.tricks_left(), target: 1 }
  (ends, policy) = (given.game.suit_ends(), Policy.for_game(given.game))
  var scores = [i16(0); max_cards]
  var untried = position.legal(given.game) & cards.lowest_of_runs(hand, ends.tops)
  first = if trick.table == 0 {
    score_leads(given.game, ends, policy, goal, trick.turn, untried, good_lead, edit scores)
  } else {
    score_replies(given.game, policy, goal, trick, trick.table.count_ones(), untried, edit scores)
  }

  expect first == best_of(scores, untried)
  while untried != 0 {
    card = best_of(scores, untried)
    names.push(given.card_name(card))
    untried &= ~cards.only(card)
  }

  names.join(" ")
}

test "one card of each group is tried" {
  expect tried_after("").words().list().sorted() == ["2H", "2S", "4S"]
}

test "the cheapest card that's sure to win comes first" {
  expect tried_after("2S 3S") == "QS AS 6S"
  expect tried_after("2S KS") == "AS 6S QS"
  expect tried_after("2S 3S 6S") == "7S JS"
}

test "a lead that has worked before moves up" {
  four_of_spades = cards.only(6)
  expect tried_after("") == "2S 4S 2H"
  expect tried_after("", four_of_spades) == "4S 2S 2H"
}
