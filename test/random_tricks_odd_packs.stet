// Compares the solver with the plain search on packs of many short suits, where voids are the rule,
// and of one long one.
import /check/batches { Batch }

fn main() -> u8 {
  batches.run_tricks([
    Batch { follow: :suit, hand_size: 5, suits: 10, solved: 100, twins: 3, counted: 2000 },
    Batch { follow: :suit_or_trump, hand_size: 5, suits: 8, solved: 100, twins: 3, counted: 2000 },
    Batch { follow: :any_card, hand_size: 4, suits: 8, solved: 200, twins: 3, counted: 2000 },
    Batch { follow: :any_card, hand_size: 4, suits: 30, solved: 50, twins: 1, counted: 500 },
    Batch { follow: :suit, hand_size: 5, suits: 1, solved: 100, twins: 3, counted: 2000 },
    Batch { follow: :any_card, hand_size: 6, suits: 1, solved: 30, twins: 1, counted: 200 },
  ])
}
