test "every kind of game has weights of the right size" {
  expect each(Kind.all).weights().size == width * (features.lead_count + features.reply_count)
}

test "a score is the positive sums of the first units, less those of the others" {
  var bytes = List.filled(2 * width, u8(0))
  (bytes[0], bytes[1], bytes[width - 1]) = (100, u8.wrap(-7), 30)
  (bytes[width], bytes[width + 1]) = (100, 5)
  network: Network<2> = read_network(bytes)
  var sums = network.start()
  for feature in 0..2 { network.add(edit sums, feature) }
  expect network.score(sums) == 200 - 30
}
