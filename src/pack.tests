fn pack_of(text: Str) -> Pack { Pack.from_lines(lines.parse(text)) }

fn set_of(names: Str) -> Set<Text> { Set.of(names.words().map(name => copy name)) }

test "dealt cards get neighboring bits, in the order of their ranks" {
  layout = pack_of("").lay_out(set_of("2S AS 10S 9C JC"))
  expect layout.names == ["9C", "JC", "2S", "10S", "AS"]
  expect layout.suits["spades"] == 0b11100 and layout.suits["hearts"] == 0
  expect layout.suit_of[..6] == [0b11, 0b11, 0b11100, 0b11100, 0b11100, 0]
  expect layout.card("10S") == 3 and layout.card("KS") is none
}

test "an invented pack has its own suits and its own order" {
  layout = pack_of("suit sun: joker JH JD AH\nsuit moon: owl bat").lay_out(set_of("AH JD owl bat"))
  expect layout.names == ["bat", "owl", "AH", "JD"]
  expect layout.suits["sun"] == 0b1100
}

test "one suit can fill the mask" {
  names = List.filled_by(max_cards, i => "c{i}").join(" ")
  expect pack_of("suit long: {names}").lay_out(set_of(names)).suit_of[63] == u64.max_value()
}

test "a pack that would be ambiguous is refused" {
  expect pack_of("suit a: x y\nsuit b: y") fails lines.Invalid {
    line: 2,
    message: "y is in the pack twice",
  }

  expect pack_of("suit none: x") fails lines.Invalid {
    line: 1,
    message: "a suit can't be called none",
  }
}
