// Like test/random_any_card_*.stet, with more deals, and the slow ones too. Run it with
// `stet run slow/random_any_card.stet` after a change to the search for tricks. It takes about six
// minutes.
import /check/batches

fn main() -> u8 {
  eight = batches.run_steps(8, batches.first_seeds(600))
  nine = batches.run_steps(9, batches.first_seeds(200))
  ten = batches.run_steps(10, batches.first_seeds(60), suits: 4)
  eight | nine | ten
}
