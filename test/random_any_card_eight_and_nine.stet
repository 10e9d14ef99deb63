// Checks deals of eight and nine cards in which nobody has to follow suit, one card at a time.
import /check/batches

// These were picked for taking about a second each, since some others take far longer.
// slow/random_any_card.stet leaves none out. The odd ones have trumps.
const nine_card_seeds: List<Int> = [
  2, 5, 10, 16, 17, 21, 22, 24, 26, 29, 30, 31, 32, 36, 40, 42, 43, 44, 49, 52, 53, 54, 55, 61, 62,
  64, 65, 66, 68, 76, 77, 78, 85, 88, 92, 96, 98, 103, 105, 106, 108, 112, 114, 115, 117,
]

fn main() -> u8 {
  eight = batches.run_steps(8, batches.first_seeds(160))
  nine = batches.run_steps(9, nine_card_seeds)
  eight | nine
}
