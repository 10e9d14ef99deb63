// Checks the search for points on more and larger deals than a test has time for. Unlike a test's,
// its workers really run at the same time.
import /check/batches { run_points, run_totals }

fn main() -> u8 {
  exit_codes = [
    run_points(:suit, 4, 1000),
    run_points(:suit, 5, 200),
    run_points(:suit, 5, 50, suits: 10),
    run_points(:suit, 6, 60, suits: 4),
    run_points(:suit, 7, 10, suits: 4),
    run_points(:suit, 8, 4, suits: 4),
    run_points(:suit_or_trump, 5, 200),
    run_points(:any_card, 4, 500),
    run_points(:any_card, 5, 40),
    run_totals(8, 20),
    run_totals(10, 6),
  ]

  if exit_codes.has(1) { 1 } else { 0 }
}
