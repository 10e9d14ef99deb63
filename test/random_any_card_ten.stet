// Checks deals of ten cards in which nobody has to follow suit, one card at a time.
import /check/batches

// These were picked for taking about a second each, since some others take minutes.
// slow/random_any_card.stet leaves none out. The odd ones have trumps.
const seeds: List<Int> = [
  2, 6, 10, 14, 17, 19, 20, 22, 24, 39, 42, 43, 47, 48, 50, 54, 60, 61, 64, 67, 68, 72, 75, 76, 78,
  80, 83, 84, 86, 101, 103, 115, 119, 121, 123, 127, 137, 139, 141, 155, 161, 171, 177, 179, 193,
  201, 205, 207, 221, 227, 231, 233, 237, 247, 251, 273, 277, 293,
]

fn main() -> u8 { batches.run_steps(10, seeds, suits: 4) }
