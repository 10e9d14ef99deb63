import ./deal

fn opening_groups(text: Str) -> List<Text> {
  given = deal.parse(text)
  equivalent_groups(given.game, given.start).map(group => given.card_names(group, "="))
}

test "only cards of the same worth are joined, even across one of the player's own" {
  hands = "hand N: KS QS JS\nhand E: 2H 3H 4H\nhand S: 5H 6H 7H\nhand W: 8H 9H 10H\n"
  groups = opening_groups("{hands}points 2: KS JS\npoints {each(3, 0, -2)}: QS")
  expect groups.sorted() == ["KS=JS", "QS"]
  expect opening_groups("{hands}points 2: KS JS\npoints 2: QS") == ["KS=QS=JS"]
}
