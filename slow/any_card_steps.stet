// Like test/any_card_nine.stet and any_card_ten.stet, with more deals, and the slow ones too. Run
// it with `stet run slow/any_card_steps.stet` after a change to the search.
import /check/batches

fn main() -> u8 {
  eight = batches.run_steps(8, List.filled_by(600, seed => seed))
  nine = batches.run_steps(9, List.filled_by(200, seed => seed))
  ten = batches.run_steps(10, List.filled_by(60, seed => seed), suits: 4)
  eight | nine | ten
}
