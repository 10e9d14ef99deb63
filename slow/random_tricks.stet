// Like test/random_tricks_*.stet, with far more deals. Run it with
// `stet run slow/random_tricks.stet` after a change to the search for tricks. It takes about twenty
// minutes.
import /check/batches { Batch }

fn main() -> u8 {
  batches.run_tricks([
    Batch { follow: :suit, hand_size: 5, solved: 5000, twins: 10, counted: 100_000 },
    Batch { follow: :suit, hand_size: 7, solved: 300, twins: 2, counted: 3000 },
    Batch { follow: :suit, hand_size: 8, solved: 60, twins: 1, counted: 1000 },
    Batch { follow: :suit, hand_size: 9, solved: 12, twins: 0, counted: 100 },
    Batch { follow: :suit, hand_size: 10, suits: 4, solved: 150, twins: 0, counted: 100 },
    Batch { follow: :suit_or_trump, hand_size: 5, solved: 3000, twins: 10, counted: 100_000 },
    Batch { follow: :suit_or_trump, hand_size: 7, solved: 150, twins: 2, counted: 3000 },
    Batch { follow: :suit_or_trump, hand_size: 8, solved: 20, twins: 0, counted: 300 },
    Batch { follow: :any_card, hand_size: 4, solved: 10_000, twins: 10, counted: 200_000 },
    Batch { follow: :any_card, hand_size: 5, solved: 3000, twins: 5, counted: 30_000 },
    Batch { follow: :any_card, hand_size: 6, solved: 400, twins: 2, counted: 3000 },
    Batch { follow: :any_card, hand_size: 7, solved: 40, twins: 0, counted: 300 },
  ])
}
