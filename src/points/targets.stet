// Chooses the targets that close in on a position's score, one search at a time. A bad choice only
// costs time.
import /src/game { Side }
import ./point_table { Limits }

// Each target that's easy for a side goes one part in this many across the limits.
const easy_steps = 24

pub type Targets =
  | from_guess(target: Int, stride: Int)  // Away from a guess, in strides that get longer.
  | easy_for(Side)                        // A little more than that side is known to get.

// It's far quicker to show that three partners succeed than that they fail. So if there's a trio,
// the guess isn't used.
pub fn Targets.new(guess: Int, trio: Side?) -> Targets {
  if trio is some(side) { :easy_for(side) } else { :from_guess(guess, 0) }
}

// Returns a target that narrows the limits, whether or not it's reached.
pub fn Targets.next(self, known: Limits) -> Int {
  require known.at_least < known.at_most
  claim known.at_least < result <= known.at_most

  step = known.width() / easy_steps
  match self {
    :from_guess(target, _) => target.clamp(known.at_least + 1, known.at_most)
    :easy_for(:first) => known.at_least + 1 + step
    :easy_for(:second) => known.at_most - step
  }
}

// Takes in whether the last target was reached, and the limits that its search left. A stride never
// goes more than half way across them.
pub fn Targets.learn(edit self, is_reached: Bool, known: Limits) {
  :from_guess(_, stride) = self else return
  step = min(stride, known.width() / 2)
  target = if is_reached { known.at_least + 1 + step } else { known.at_most - step }
  self = :from_guess(target, min(2 * stride + 1, known.width()))
}
