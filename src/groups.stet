// Divides a player's legal cards into groups of equivalent ones.
part proofs/groups

import ./cards { Card, Cards, has, lowest }
import ./game { Game, Position, live }
import ./rulebook { is_valid }

// Whether a card is in the hand of someone other than the player to move, or on the table.
pub spec fn is_in_the_way(position: Position, card: Card) -> Bool {
  has(position.trick.table, card) or any seat in 0..4 {
    seat != position.trick.turn and has(position.hands[seat], card)
  }
}

pub spec fn are_neighbors(game: Game, position: Position, a: Card, b: Card) -> Bool {
  game.suit_of[a] == game.suit_of[b] and every card in 0..64 {
    if a < card < b or b < card < a { not is_in_the_way(position, card) }
  }
}

pub spec fn are_equivalent(game: Game, position: Position, a: Card, b: Card) -> Bool {
  are_neighbors(game, position, a, b) and game.scoring.cards[a] == game.scoring.cards[b]
}

// A legal card, and just those other legal cards that are equivalent to it.
pub spec fn is_group(game: Game, position: Position, group: Cards) -> Bool {
  group != 0 and every a in 0..64 {
    if has(group, a) {
      every b in 0..64 {
        has(group, b) == (has(position.legal(game), b) and are_equivalent(game, position, a, b))
      }
    }
  }
}

// Each legal card is in exactly one of the groups.
pub spec fn are_the_groups(game: Game, position: Position, groups: [Cards]) -> Bool {
  (every group in groups { is_group(game, position, group) }) and every card in 0..64 {
    groups.count(group => has(group, card)) == Int(has(position.legal(game), card))
  }
}

// The groups go by their lowest cards, from the highest bits down.
pub fn equivalent_groups(game: Game, position: Position) -> List<Cards> {
  proved require is_valid(game, position)
  claim are_the_groups(game, position, result)

  others = live(position.hands) & ~position.hands[position.trick.turn]
  var groups = List<Cards>(), left = position.legal(game)
  while left != 0 {
    // A group is never split, so the lowest card that's left is always the lowest of its group.
    invariant is_whole_groups(game, position, left)

    // The groups so far are real ones, and hold each card that's been dealt with once.
    invariant every group in groups { is_group(game, position, group) }
    invariant every card in 0..64 {
      groups.count(group => has(group, card))
        == Int(has(position.legal(game), card) and not has(left, card))
    }

    card = lowest(left)
    alike = game.scoring.worth_the_same(card, left & game.suit_of[card])
    group = cards.equivalents(card, alike, others)
    proof next_group(game, position, left, alike, others, group)
    groups.insert(0, group)
    left &= ~group
  }

  groups
}
