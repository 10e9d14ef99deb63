// Compares the search for tricks with the plain one on deals of three to seven cards, and on more
// of them than a test has time for. Unlike a test's, its workers really run at the same time.
import /check/batches { Batch }

fn main() -> u8 {
  batches.run_tricks([
    Batch { follow: :suit, hand_size: 4, solved: 300, twins: 10, counted: 10_000 },
    Batch { follow: :suit, hand_size: 6, solved: 60, twins: 3, counted: 500 },
    Batch { follow: :suit, hand_size: 7, solved: 20, twins: 1, counted: 200 },
    Batch { follow: :suit_or_trump, hand_size: 4, solved: 300, twins: 10, counted: 10_000 },
    Batch { follow: :suit_or_trump, hand_size: 6, solved: 60, twins: 3, counted: 500 },
    Batch { follow: :any_card, hand_size: 3, solved: 500, twins: 10, counted: 20_000 },
    Batch { follow: :any_card, hand_size: 4, solved: 500, twins: 10, counted: 10_000 },
    Batch { follow: :any_card, hand_size: 5, solved: 150, twins: 3, counted: 1000 },
    Batch { follow: :any_card, hand_size: 6, solved: 20, twins: 1, counted: 100 },
  ])
}
