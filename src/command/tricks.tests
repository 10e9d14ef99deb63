// Whole reports of deals that are scored in tricks.
import server/scenarios { CommandResult, run_command }
import /src/main { legend, solo, with_tool }

test "a finished deal's report has every turn, the result and the mistake" with scenarios {
  expected = """
    3 tricks, no trumps
    With best play: South+North 3, West+East 0
    {legend}

    Trick 1
      South  AC    3: AC   1: 4S 2H
      West   QS    0: KS=QS AH
      North  JS ?  3: KH   2: JS   1: AS
      East   6D    1: 3H 7D=6D
      South takes it.

    Trick 2
      South  4S    2: 4S 2H
      West   KS    1: KS
      North  AS    2: AS
      East   7D    1: 3H 7D
      North takes it.

    Trick 3
      North  KH    2: KH
      East   3H    1: 3H
      South  2H    2: 2H
      West   AH    1: AH
      West takes it.

    Result: South+North 2, West+East 1
    Mistake in trick 1: North's JS gave away 1 trick. Best was KH.

    """
  with_tool(() => {
    expect run_command("squeeze.deal") == CommandResult { stdout: expected }
  })
}

test "an unfinished deal ends with the next player's choices" with scenarios {
  expected = """
    2 tricks, trump is clubs
    With best play: Di 2, Ann+Bo+Cy 0
    {legend}

    Trick 1
      Ann  AS       0: AS 2H
      Bo   KS       0: KS
      Cy   QS       0: QS
      Di   to play  2: 2C   1: 5H

    Taken so far: Di 0, Ann+Bo+Cy 0
    With best play from here: Di 2, Ann+Bo+Cy 0
    Nobody gave away a trick.

    """
  with_tool(() => {
    expect run_command(each("", "-"), input: "{solo}play: AS KS QS")
      == CommandResult { stdout: expected }
  })
}

test "a deal with no record shows the opening leads" with scenarios {
  with_tool(() => {
    expect run_command("", input: solo).stdout
      .ends_with("\nTrick 1\n  Ann  to play  0: AS 2H\n\nNo cards have been played.\n")
  })
}
