// Runs the comparisons on many deals, for the scripts.
import /src/game { Follow }
import ./counts
import ./points
import ./steps
import ./tricks

// How many deals of some kind are solved whole, each with some twins, and how many only have their
// sure tricks counted. Unless `suits` is given, each has one to five.
pub data Batch {
  follow: Follow,
  hand_size: Int,
  suits: Int? = none,
  solved: Int,
  twins: Int,
  counted: Int,
}

// Prints each failure with the call that repeats it, and returns the exit code.
pub fn run(batches: [Batch]) -> u8 {
  var exit_code: u8 = 0
  for Batch { follow, hand_size, suits, solved, twins, counted } in batches {
    kind = ":{follow.name}, {hand_size}"
    last = if suits is some(count) { ", {count}" } else { "" }
    for seed in 0..solved {
      wrong = tricks.find_wrong_tricks(seed, follow, hand_size, twins, suits) else continue
      Console.print("find_wrong_tricks({seed}, {kind}, {twins}{last}): {wrong}")
      exit_code = 1
    }

    for seed in 0..counted {
      wrong = counts.find_wrong_count(seed, follow, hand_size, suits) else continue
      Console.print("find_wrong_count({seed}, {kind}{last}): {wrong}")
      exit_code = 1
    }
  }

  exit_code
}

// The same for deals under `follow: any-card` that are checked one card at a time, on all cores.
pub fn run_steps(hand_size: Int, seeds: [Int], suits: Int? = none) -> u8 {
  var found = List<Text?>()
  found.grow_by(seeds.size, none)
  found.threaded_each((i, edit wrong) => {
    wrong = steps.find_wrong_step(seeds[i], hand_size, suits)
  })

  last = if suits is some(count) { ", {count}" } else { "" }
  var exit_code: u8 = 0
  for i, seed in seeds {
    wrong = found[i] else continue
    Console.print("find_wrong_step({seed}, {hand_size}{last}): {wrong}")
    exit_code = 1
  }

  exit_code
}

// The same for `count` deals in points, which are compared with the plain search.
pub fn run_points(follow: Follow, hand_size: Int, count: Int, suits: Int? = none) -> u8 {
  last = if suits is some(suit_count) { ", {suit_count}" } else { "" }
  var exit_code: u8 = 0
  for seed in 0..count {
    wrong = points.find_wrong_points(seed, follow, hand_size, suits) else continue
    Console.print("find_wrong_points({seed}, :{follow.name}, {hand_size}{last}): {wrong}")
    exit_code = 1
  }

  exit_code
}

// The same for those that are too large for it.
pub fn run_totals(hand_size: Int, count: Int) -> u8 {
  var exit_code: u8 = 0
  for seed in 0..count {
    wrong = points.find_wrong_total(seed, hand_size) else continue
    Console.print("find_wrong_total({seed}, {hand_size}): {wrong}")
    exit_code = 1
  }

  exit_code
}
