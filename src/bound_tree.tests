import random

// Deals one suit of eight cards, with no regard for the sizes of the hands.
fn random_hands(edit rng: random.Rng) -> Hands {
  var hands = [u64(0); seat_count]
  for card in 0..8 { hands[rng.below(seat_count)] |= cards.only(card) }
  hands
}

test "a divided tree finds a bound exactly when a plain list would" {
  var rng = random.new(each(0..4)), tree = Tree.leaf([]), added = List<(Hands, Cards)>()
  for _ in 0..10 * crowded_size {
    hands = random_hands(edit rng)
    matching = added.filter(((other, relevant)) => {
      [0, 1, 2, 3].all(seat => other[seat] & relevant == hands[seat] & relevant)
    })

    match tree.find(Holders(hands), 1) {
      some(answer) => expect matching.any(((_, relevant)) => relevant == answer.relevant)
      none => expect matching.is_empty()
    }

    relevant = 0xff & ~cards.only(rng.below(8)) & ~cards.only(rng.below(8))
    tree.add(Entry(hands, 1, Answer { is_reached: true, relevant }))
    added.push((hands, relevant))
  }

  expect tree is :fork(_, branches) and branches.any(branch => branch is :fork(_, _))
}

test "entries that no card tells apart stay in one leaf" {
  var tree = Tree.leaf([])
  entry = Entry([1, 2, 4, 8], 1, Answer { is_reached: true, relevant: 0b1100 })
  for _ in 0..2 * crowded_size { tree.add(entry) }
  expect tree is :leaf(entries) and entries.size == 2 * crowded_size
}
