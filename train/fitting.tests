import /src/tricks/policy { Policy }
import ./sampling { Trial }

test "a cheap success comes to score above a costly one, and above a failure" {
  trials = [
    Trial { card: 0, succeeds: false, cost: 50 },
    Trial { card: 1, succeeds: true, cost: 5 },
    Trial { card: 2, succeeds: true, cost: 20 },
  ]

  example = Example { is_lead: true, features: [3, 0, 1, 2], shared: 1, trials }
  var bytes = fit(List.filled(100, example), 4)
  bytes.grow_to(policy.Kind.suit.weights().size, 0)
  network = Policy.from_bytes(:suit, bytes).leads
  scores = List.filled_by(3, card => {
    var sums = network.start()
    for feature in [3, card] { network.add(edit sums, feature) }
    network.score(sums)
  })

  expect scores[1] > scores[2] and scores[1] > scores[0]
}
