test "a run prints the call that repeats each failure, and exits with 1 if there's any" {
  expect run(first_seeds(3), "check", ":suit", _ => none) == 0
  expect run(first_seeds(4), "check", ":suit", seed => if seed % 2 == 0 { "even" } else { none })
    == 1
  expect Console.print.calls.map(call => call.args.t)
    == ["check(0, :suit): even", "check(2, :suit): even"]
}
