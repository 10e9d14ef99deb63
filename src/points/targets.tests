// Returns the targets that find a score from 0 to 100, if no bound goes past its target.
fn asked(take targets: Targets, score: Int) -> List<Int> {
  var known = Limits { at_least: 0, at_most: 100 }, found = List<Int>()
  while known.width() > 0 {
    target = targets.next(known)
    found.push(target)
    known = known.with_bound(target, if score >= target { target } else { target - 1 })
    targets.learn(score >= target, known)
  }

  expect known.at_least == score
  found
}

test "a right guess takes two searches, or one if it's at a limit" {
  expect asked(Targets.new(40, none), 40) == [40, 41]
  expect asked(Targets.new(each(-5, 0), none), 0) == [1]
  expect asked(Targets.new(each(100, 500), none), 100) == [100]
}

test "the strides away from a wrong guess get longer" {
  expect asked(Targets.new(40, none), 60)[..6] == [40, 41, 43, 47, 55, 71]
  expect asked(Targets.new(40, none), 30)[..5] == [40, 39, 37, 33, 25]
}

test "three partners are asked for a little more each time, whatever the guess" {
  guess = each(0, 50, 100)
  expect asked(Targets.new(guess, Side.first), 12)[..3] == [5, 9, 13]
  expect asked(Targets.new(guess, Side.second), 88)[..3] == [96, 92, 88]
}
