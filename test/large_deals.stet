// Compares the solver with the plain search on more and larger deals than a test has time for.
// Unlike a test's, its workers really run at the same time.
import /check/batches { Batch }

fn main() -> u8 {
  batches.run([
    Batch { follow: :suit, hand_size: 4, deals: 300, twins: 10 },
    Batch { follow: :suit, hand_size: 6, deals: 60, twins: 3 },
    Batch { follow: :suit, hand_size: 7, deals: 20, twins: 1 },
    Batch { follow: :suit_or_trump, hand_size: 4, deals: 300, twins: 10 },
    Batch { follow: :suit_or_trump, hand_size: 6, deals: 60, twins: 3 },
    Batch { follow: :any_card, hand_size: 4, deals: 500, twins: 10 },
    Batch { follow: :any_card, hand_size: 5, deals: 150, twins: 3 },
    Batch { follow: :any_card, hand_size: 6, deals: 20, twins: 1 },
  ])
}
