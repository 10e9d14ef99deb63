import ./deal

const hands = "hand N: QS\nhand E: AS\nhand S: KS\nhand W: JS\n"

test "three partners are a team, unless there's a duty to beat" {
  expect team_of(deal.parse("{hands}sides: N / E S W").game) == Side.second
  expect team_of(deal.parse("{hands}sides: N E S / W").game) == Side.first
  expect team_of(deal.parse(hands + each("", "sides: N / E S W\nbeat: always")).game) is none
}

fn leaders(text: Str, team: Team) -> List<Int> {
  given = deal.parse("{text}sides: N / E S W")
  var trick = given.start.trick
  for hand in given.start.hands { trick = given.game.play(trick, cards.lowest(hand)) }
  [0, 1, 2, 3].filter(seat => may_lead(given.game, team, given.start.hands, trick, seat))
}

test "a team may give the lead to any player whose card was high enough" {
  expect leaders(hands, Side.second) == [1, 2]
  expect leaders(hands, none) == [1]
  expect leaders("{hands.replace("JS", "2H")}trump: hearts\n", Side.second) == [3]
}
