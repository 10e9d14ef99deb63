part of groups

// Some legal cards, which have with each card all that are equivalent to it.
spec fn is_whole_groups(game: Game, position: Position, left: Cards) -> Bool {
  every a in 0..64 {
    if has(left, a) {
      has(position.legal(game), a) and every b in 0..64 {
        if has(position.legal(game), b) and are_equivalent(game, position, a, b) { has(left, b) }
      }
    }
  }
}

pub proof fn others_are_in_the_way(game: Game, position: Position) {
  require is_valid(game, position)

  spec hand = position.hands[position.trick.turn]
  claim every card in 0..64 {
    is_in_the_way(position, card) == (has(live(position.hands), card) and not has(hand, card))
  }

  claim every card in 0..64 {
    if has(position.legal(game), card) { has(hand, card) and has(live(position.hands), card) }
  }

  prove (hand & position.trick.table).count_ones() == 0
  prove hand & position.trick.table == 0
}

pub proof fn nothing_is_between(game: Game, position: Position, a: Card, b: Card) {
  spec others = live(position.hands) & ~position.hands[position.trick.turn]

  require is_valid(game, position), game.suit_of[a] == game.suit_of[b]
  require every card in 0..64 {
    if a < card < b or b < card < a { not has(others, card) }
  }

  claim are_neighbors(game, position, a, b)

  others_are_in_the_way(game, position)
}

proof fn next_group(
  game: Game,
  position: Position,
  left: Cards,
  alike: Cards,
  others: Cards,
  group: Cards,
) {
  require is_valid(game, position), is_whole_groups(game, position, left), left != 0
  require others == live(position.hands) & ~position.hands[position.trick.turn]
  require group == cards.equivalents(lowest(left), alike, others)
  require every card in 0..64 {
    has(alike, card)
      == (has(left & game.suit_of[lowest(left)], card)
        and game.scoring.cards[card] == game.scoring.cards[lowest(left)])
  }

  claim is_group(game, position, group) and group & ~left == 0
  claim is_whole_groups(game, position, left & ~group)

  spec card = lowest(left)
  spec legal = position.legal(game)
  others_are_in_the_way(game, position)
  prove has(left, card) and has(legal, card)
  prove every b in 0..64 {
    if has(left, b) { b >= card }
  }

  rulebook.suit_of_card(game, live(position.hands), card)
  prove every b in 0..64 {
    if has(legal, b) {
      has(game.suit_of[card], b) == (game.suit_of[b] == game.suit_of[card])
    }
  } by {
    rulebook.suit_of_card(game, live(position.hands), b)
  }

  prove every b in 0..64 {
    has(group, b) == (has(legal, b) and are_equivalent(game, position, card, b))
  }

  prove every a in 0..64 {
    every b in 0..64 {
      if has(group, a) {
        are_equivalent(game, position, card, b) == are_equivalent(game, position, a, b)
      }
    }
  }
}
