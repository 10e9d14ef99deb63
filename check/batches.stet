// Runs the comparisons on many deals, for the scripts.
import /src/game { Follow }
import ./counts
import ./points
import ./steps
import ./tricks

// How many deals of some kind are solved whole, each with some twins, and how many only have their
// sure tricks counted. Unless `suits` is given, each has one to five.
pub data Batch {
  follow: Follow,
  hand_size: Int,
  suits: Int? = none,
  solved: Int,
  twins: Int,
  counted: Int,
}

// Compares deals in tricks with the plain search. Like the others here, it returns the exit code.
pub fn run_tricks(batches: [Batch]) -> u8 {
  var exit_code: u8 = 0
  for Batch { follow, hand_size, suits, solved, twins, counted } in batches {
    (kind, last) = (":{follow.name}, {hand_size}", last_argument(suits))
    exit_code |= run(first_seeds(solved), "find_wrong_tricks", "{kind}, {twins}{last}", seed => {
      tricks.find_wrong_tricks(seed, follow, hand_size, twins, suits)
    })

    exit_code |= run(first_seeds(counted), "find_wrong_count", "{kind}{last}", seed => {
      counts.find_wrong_count(seed, follow, hand_size, suits)
    })
  }

  exit_code
}

// Checks deals under `follow: any-card` one card at a time. Each has only one worker, so they're
// spread over the cores.
pub fn run_steps(hand_size: Int, seeds: [Int], suits: Int? = none) -> u8 {
  var found: List<(Int, Text?)> = seeds.map(seed => (seed, none))
  found.threaded_each((_, edit it) => { it.1 = steps.find_wrong_step(it.0, hand_size, suits) })
  wrong = Map.of_pairs(found)
  run(seeds, "find_wrong_step", "{hand_size}{last_argument(suits)}", seed => wrong[seed])
}

// Compares `count` deals in points with the plain search.
pub fn run_points(follow: Follow, hand_size: Int, count: Int, suits: Int? = none) -> u8 {
  arguments = ":{follow.name}, {hand_size}{last_argument(suits)}"
  run(first_seeds(count), "find_wrong_points", arguments, seed => {
    points.find_wrong_points(seed, follow, hand_size, suits)
  })
}

// Checks the totals of `count` deals in points that are too large for the plain search.
pub fn run_totals(hand_size: Int, count: Int) -> u8 {
  run(first_seeds(count), "find_wrong_total", "{hand_size}", seed => {
    points.find_wrong_total(seed, hand_size)
  })
}

pub fn first_seeds(count: Int) -> List<Int> { List.filled_by(count, seed => seed) }

// Tries a check on each seed, and prints each failure with the call that repeats it. `arguments`
// are those after the seed.
fn run(seeds: [Int], name: Str, arguments: Str, find_wrong: fn(Int) -> Text?) -> u8 {
  var exit_code: u8 = 0
  for seed in seeds {
    wrong = find_wrong(seed) else continue
    Console.print("{name}({seed}, {arguments}): {wrong}")
    exit_code = 1
  }

  exit_code
}

fn last_argument(suits: Int?) -> Text {
  if suits is some(count) { ", {count}" } else { "" }
}
