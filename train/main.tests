// These tests run the real main on a simulated machine.
import server/scenarios { CommandResult, run_command }

test "training on no deals is refused, and prints no weights" with scenarios {
  scenarios.run(main, autostart: false, () => {
    expect run_command("suit --deals 0 {each("", "--generations 0")}") == CommandResult {
      exit_code: 2,
      stderr: "train: --deals must be at least 1, and not too large (see --help)\n",
    }
  })
}

// Which seeds deal one can change with the weights or the search.
test "training on a deal that's too easy to give any examples is refused" with scenarios {
  scenarios.run(main, autostart: false, () => {
    expect run_command("any-card --deals 1 --generations 1 --seed 5") == CommandResult {
      exit_code: 2,
      stderr: "train: --deals is too low to give anything to train on (see --help)\n",
    }
  })
}
