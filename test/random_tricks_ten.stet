// Compares the solver with the plain search at the spec's size, from the opening lead on.
import /check/batches { Batch }

fn main() -> u8 {
  batches.run_tricks([
    Batch { follow: :suit, hand_size: 10, suits: 4, solved: 24, twins: 0, counted: 20 },
    Batch { follow: :suit_or_trump, hand_size: 10, suits: 4, solved: 6, twins: 0, counted: 0 },
  ])
}
