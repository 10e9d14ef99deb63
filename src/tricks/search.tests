import /src/deal

// On the ace of clubs, West has to give up a spade or the ace of hearts.
const squeeze = "hand S: AC 2S 2H\nhand W: KS QS AH\nhand N: AS JS KH\nhand E: 3D 6D 7D"

fn takes_all(text: Str, is_loose: Bool) -> Bool {
  given = deal.parse("{text}\nfollow: any-card")
  hands = given.start.hands
  var searcher = Searcher.new(given.game, hands, Policy.for_game(given.game))
  searcher.begin_round(1_000_000)
  start = Waypoint {
    goal: Goal { hands, tricks_left: 3, target: 3 },
    leader: 0,
    mode: Mode { expects_to_reach: true, is_loose },
  }

  searcher.search_from(Bounds.new(1000), start, searcher.distinct_cards(hands))
}

test "a player who may pass can't be squeezed, but still loses to top cards" {
  expect takes_all(squeeze, false) and not takes_all(squeeze, true)
  expect takes_all("hand S: AS KS 2H\nhand W: 2S 3H 2D\nhand N: AH 3D 4D\nhand E: 3S 4H 5D", true)
}
