import /src/deal

// The lowest spade is bit 0.
const spades = "hand N: AS QS 9S\nhand E: KS JS 8S\nhand S: 7S 6S 5S\nhand W: 4S 3S 2S\n"

test "limits carry over to the same pattern and leader, widened by each card's difference" {
  given = deal.parse("{spades}points 11: AS\npoints 3: QS\npoints 4: KS\npoints 6: JS")
  var table = PointTable.new(given.game, none, given.start.hands, 16)
  (ace_king, queen_jack, king_queen) = (u64(0xc09), u64(0x309), u64(0x609))
  table.remember(table.spot(ace_king, 1), Limits { at_least: 4, at_most: 11 })

  wide = Limits { at_least: -99, at_most: 99 }
  expect table.recall(table.spot(ace_king, 1), wide, 4) == Limits { at_least: 4, at_most: 11 }
  expect table.recall(table.spot(queen_jack, 1), wide, 4) == Limits { at_least: -4, at_most: 13 }
  expect table.recall(table.spot(king_queen, 1), wide, 4) == wide
  expect table.recall(table.spot(ace_king, each(0, 2, 3)), wide, 4) == wide
}
