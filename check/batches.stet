// Runs the comparisons on many deals, for the scripts.
import /src/game { Follow }
import ./answers

pub data Batch { follow: Follow, hand_size: Int, deals: Int, twins: Int }

// Prints each failure with what it takes to repeat it, and returns the exit code.
pub fn run(batches: [Batch]) -> u8 {
  var exit_code: u8 = 0
  for Batch { follow, hand_size, deals, twins } in batches {
    for seed in 0..deals {
      wrong = answers.find_wrong_answer(seed, follow, hand_size, twins) else continue
      Console.print("find_wrong_answer({seed}, :{follow.name}, {hand_size}, {twins}): {wrong}")
      exit_code = 1
    }
  }

  exit_code
}
