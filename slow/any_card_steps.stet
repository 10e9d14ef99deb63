// Like test/any_card_nine.stet and any_card_ten.stet, with more deals, and the slow ones too. Run
// it with `stet run slow/any_card_steps.stet` after a change to the search.
import /check/batches

fn main() -> u8 {
  eight = batches.run_steps(8, batches.first_seeds(600))
  nine = batches.run_steps(9, batches.first_seeds(200))
  ten = batches.run_steps(10, batches.first_seeds(60), suits: 4)
  eight | nine | ten
}
