// Fits a network to examples, by gradient descent with Adam.
//
// It imagines that the cards are tried in a random order that favors high scores, and minimizes the
// expected cost of searching them until one succeeds.
import random
import /src/tricks/policy { width }
import ./sampling { Example }

const epochs = 8
const steps_per_epoch = 500
const learning_rate: F32 = 0.03
const weight_decay: F32 = 0.01

// A weight of 1 is saved as this.
const scale: F32 = 32.0

// Costly examples matter more, but they're also noisier, so an example counts as this power of its
// cards' mean cost.
const emphasis: F32 = 0.4

// The expected cost has almost no slope where the network is confidently wrong. So this much of an
// ordinary cross-entropy, toward the cheap successes, is added to it.
const guidance: F32 = 0.25

type Row = [F32; width]

// Returns the weights as `Policy.from_bytes` reads them.
pub fn fit(examples: [Example], feature_count: Int) -> List<u8> {
  // With no examples, it would return the random weights that it starts from.
  proved require not examples.is_empty()

  var rng = random.new(0), order = List.filled_by(examples.size, i => i)
  var weights = List.filled(feature_count, [F32(0); width])
  var slopes = copy weights, means = copy weights, squares = copy weights
  for edit row in weights {
    for edit weight in row { weight = 0.05 * rng.normal32_pair().0 }
  }

  batch_size = max(examples.size.ceil_div(steps_per_epoch), 1)
  step_count = epochs * examples.size.ceil_div(batch_size)
  var step = 0
  for _ in 0..epochs {
    rng.shuffle(edit order)
    for batch in order.chunks(batch_size) {
      for index in batch { add_slopes(weights, examples[index], edit slopes) }
      step += 1
      rate = learning_rate * F32(min(step, 50)) / 50.0 * F32(step_count - step) / F32(step_count)
      warmth = 1.0 - F32(0.995).powi(step)
      for feature in 0..feature_count {
        for unit in 0..width {
          slope = replace(edit slopes[feature][unit], 0.0)
          means[feature][unit] += 0.1 * (slope - means[feature][unit])
          squares[feature][unit] += 0.005 * (slope * slope - squares[feature][unit])
          change = means[feature][unit] / ((squares[feature][unit] / warmth).sqrt() + 0.5)
          weights[feature][unit] -= rate * (change + weight_decay * weights[feature][unit])
        }
      }
    }
  }

  var bytes = List<u8>()
  for row in weights {
    for weight in row {
      bytes.push(u8.wrap((weight * scale).round().to_int_clamped(-127, 127)))
    }
  }

  bytes
}

// What a unit's sum adds to the score, if it's positive.
inline fn influence(unit: Int) -> F32 {
  if unit < width / 2 { 0.5 } else { -0.5 }
}

inline fn add(edit sums: Row, row: Row) {
  for unit in 0..width { sums[unit] += row[unit] }
}

// Adds the slope of one example's loss against each weight.
simd fn add_slopes(weights: [Row], example: Example, edit slopes: [Row]) {
  shared = example.features[..example.shared]
  own = example.features[example.shared..].chunks(
    (example.features.size - shared.size) / example.trials.size
  ).list()
  var start = [F32(0); width], sums = List<Row>(), scores = List<F32>()
  for feature in shared { add(edit start, weights[feature]) }
  for features in own {
    var card_sums = copy start, score: F32 = 0.0
    for feature in features { add(edit card_sums, weights[feature]) }
    for unit in 0..width { score += max(card_sums[unit], 0.0) * influence(unit) }
    sums.push(card_sums)
    scores.push(score)
  }

  var for_shared = [F32(0); width]
  for card, slope in score_slopes(example, scores) {
    var row = [F32(0); width]
    for unit in 0..width {
      row[unit] = if sums[card][unit] > 0.0 { slope * influence(unit) } else { 0.0 }
    }

    for feature in own[card] { add(edit slopes[feature], row) }
    add(edit for_shared, row)
  }

  for feature in shared { add(edit slopes[feature], for_shared) }
}

// Returns the slope of an example's loss against each card's score.
fn score_slopes(example: Example, scores: [F32]) -> List<F32> {
  trials = example.trials
  mean_cost = F32(trials.sum(trial => trial.cost)) / F32(trials.size)
  costs = trials.map(trial => F32(trial.cost) / mean_cost)
  highest = scores.max() else panic("an example has cards")
  odds = scores.map(score => (score - highest).exp() + 1e-12)
  merits = List.filled_by(trials.size, i => {
    if trials[i].succeeds { 1.0 / (costs[i] * costs[i] + 0.001) } else { F32(0) }
  })

  var all_odds: F32 = 0.0, all_merits: F32 = 0.0, success_odds: F32 = 0.0, success_cost: F32 = 0.0
  for i, trial in trials {
    all_odds += odds[i]
    all_merits += merits[i]
    if trial.succeeds {
      success_odds += odds[i]
      success_cost += odds[i] * costs[i]
    }
  }

  // A card that fails is paid for if it comes before all that succeed.
  var slopes = List.filled(trials.size, F32(0)), baseline = success_cost / success_odds
  for i, trial in trials {
    if trial.succeeds { continue }
    chance = odds[i] / (odds[i] + success_odds)
    slopes[i] = costs[i] * chance * (1.0 - chance)
    baseline += slopes[i]
  }

  importance = mean_cost.pow(emphasis)
  for i, trial in trials {
    if trial.succeeds { slopes[i] = odds[i] / success_odds * (costs[i] - baseline) }
    slopes[i] = importance * (slopes[i] + guidance * (odds[i] / all_odds - merits[i] / all_merits))
  }

  slopes
}
