// Like test/random_points.stet, with far more deals. Build and run it after a change to the search
// for points.
import /check/batches { run_points, run_totals }

fn main() -> u8 {
  exit_codes = [
    run_points(:suit, 5, 3000),
    run_points(:suit, 6, 500, suits: 4),
    run_points(:suit, 7, 100, suits: 4),
    run_points(:suit, 8, 20, suits: 4),
    run_points(:suit_or_trump, 5, 1000),
    run_points(:suit_or_trump, 6, 100, suits: 4),
    run_points(:any_card, 4, 5000),
    run_points(:any_card, 5, 300),
    run_totals(9, 40),
    run_totals(10, 20),
  ]

  if exit_codes.has(1) { 1 } else { 0 }
}
