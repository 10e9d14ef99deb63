fn listed(cards: Cards) -> List<Int> {
  var list = List<Int>()
  each_card(cards, card => list.push(card))
  list
}

test "cards are visited from the highest down" {
  expect listed(0).is_empty()
  expect listed(0b1011 | only(63)) == [63, 3, 1, 0]
}

test "cards merge across a played card, and not across a live one" {
  expect equivalents(0, 0b1101, 0b0000) == 0b1101
  expect equivalents(0, 0b1101, 0b0010) == 0b0001
  expect equivalents(2, 0b1101, 0b0010) == 0b1100
  expect equivalents(63, only(63), 1) == only(63)
}

test "closing up moves only the lower cards of the same suit" {
  expect close_up(0x5_b_5, 6, 0x0_f_0) == 0x5_e_5
  expect close_up(0x5_f_5, 6, 0x0_f_0) == 0x5_e_5
  expect close_up(0x5_f_5, 4, 0x0_f_0) == 0x5_e_5
  expect close_up(only(63) | only(62), 63, u64.max_value()) == only(63)
}

test "a run from the top ends at a gap, and at the next suit" {
  expect top_runs(0x7_d_f, 0x8_8_8) == 0x0_c_f
  expect top_runs(0xf_7, 0x8_8) == 0xf_0
  expect top_runs(u64.max_value(), only(63)) == 0xffff << 48
}
