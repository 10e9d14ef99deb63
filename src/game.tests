// Three suits of four cards, so that each hex digit of a mask is a suit. Hearts are trumps.
const clubs: Cards = 0x00f
const hearts: Cards = 0x0f0
const spades: Cards = 0xf00

fn game_with(rules: Rules) -> Game {
  var suit_of = [u64(0); cards.max_cards]
  for suit in [clubs, hearts, spades] {
    cards.each_card(suit, card => { suit_of[card] = suit })
  }

  Game { rules, sides: [:first, :second, :first, :second], suit_of, trumps: hearts }
}

fn trick_of(game: Game, played: [Cards]) -> Trick {
  var trick = Trick.new(0)
  for card in played { trick = game.play(trick, cards.lowest(card)) }
  trick
}

fn legal_after(rules: Rules, played: [Cards], hand: Cards) -> Cards {
  game = game_with(rules)
  game.legal(trick_of(game, played), hand)
}

test "the highest trump takes a trick, or else the highest card of the suit led" {
  game = game_with(Rules {})
  expect trick_of(game, [0x002, 0x800, 0x004, 0x001]).winner == 2
  expect trick_of(game, [0x008, 0x020, 0x010, 0x800]).winner == 1
  expect trick_of(game, [0x100, 0x010, 0x800, 0x020]).winner == 3
  expect trick_of(game, [0x010, 0x800, 0x008, 0x400]).winner == 0
}

test "a player who holds the suit led" {
  expect legal_after(Rules { follow: :suit }, [0x002], 0x115) == 0x005
  expect legal_after(Rules { follow: :suit_or_trump }, [0x002], 0x115) == 0x015
  expect legal_after(Rules { follow: :any_card }, [0x002], 0x115) == 0x115
}

test "a player who lacks the suit led" {
  expect legal_after(Rules { follow: each(Follow.all) }, [0x002], 0x110) == 0x110
  expect legal_after(Rules { void: :trump }, [0x002], 0x110) == 0x010
  expect legal_after(Rules { void: :trump }, [0x002], 0x300) == 0x300
}

test "the duty to beat never overrides the duty to follow" {
  expect legal_after(Rules { beat: :always }, [0x002], 0x115) == 0x004
  expect legal_after(Rules { beat: :always }, [0x002], 0x111) == 0x001
  expect legal_after(Rules { beat: :always }, [0x002, 0x020], 0x045) == 0x005
}

test "a duty to beat in trumps only rules out a trump that's too low" {
  expect legal_after(Rules { beat: :in_trumps }, [0x002], 0x005) == 0x005
  expect legal_after(Rules { beat: :in_trumps }, [0x002, 0x020], 0x150) == 0x140
  expect legal_after(Rules { beat: :in_trumps }, [0x002, 0x020], 0x110) == 0x110
}

test "the winner of a trick leads to the next" {
  game = game_with(Rules {})
  var position = Position { hands: [0x101, 0x202, 0x408, 0x804], trick: Trick.new(0) }
  for card in [0, 1, 3] { expect position.play(game, card) is none }
  expect position.play(game, 2) == 2
  expect position == Position { hands: [0x100, 0x200, 0x400, 0x800], trick: Trick.new(2) }
}

test "hands are fairly dealt only if they're equal and apart, and their cards have suits" {
  game = game_with(Rules {})
  expect rulebook.is_dealt(game, [0x101, 0x202, 0x408, 0x804])
  expect not rulebook.is_dealt(game, [0x101, 0x202, 0x408, 0x800])
  expect not rulebook.is_dealt(game, [0x101, 0x202, 0x408, 0x801])
  expect not rulebook.is_dealt(game, [0x101, 0x202, 0x408, 0x1004])
  expect not rulebook.is_dealt(Game { ..game, trumps: 0x110 }, [0x101, 0x202, 0x408, 0x804])
}
