// These tests run the real main on a simulated machine.
import server/scenarios { CommandResult, run_command, start_command }

const squeeze: [u8] = embed "../examples/squeeze.deal"

fn with_tool(scene: fn()) {
  scenarios.run(main, autostart: false, () => {
    scenarios.write_file("squeeze.deal", squeeze)
    scenarios.write_file("binary", [0xff, 0xfe])
    scene()
  })
}

const legend = """
  Each number is the tricks that the player's side can be sure of, in all, by playing
  one of the cards after it. Cards joined by = are equivalent.
  """

test "a finished deal, with one mistake" with scenarios {
  expected = """
    3 tricks, no trumps
    With best play: South+North 3, West+East 0
    {legend}

    Trick 1
      South  AC    3: AC   1: 4S 2H
      West   QS    0: KS=QS AH
      North  JS ?  3: KH   2: JS   1: AS
      East   6D    1: 3H 7D=6D
      South takes it.

    Trick 2
      South  4S    2: 4S 2H
      West   KS    1: KS
      North  AS    2: AS
      East   7D    1: 3H 7D
      North takes it.

    Trick 3
      North  KH    2: KH
      East   3H    1: 3H
      South  2H    2: 2H
      West   AH    1: AH
      West takes it.

    Result: South+North 2, West+East 1
    Mistake in trick 1: North's JS gave away 1 trick. Best was KH.

    """
  with_tool(() => {
    expect run_command("squeeze.deal") == CommandResult { stdout: expected }
  })
}

const solo = """
  hand Ann: AS 2H
  hand Bo: KS 3H
  hand Cy: QS 4H
  hand Di: 2C 5H
  sides: Di / Ann Bo Cy
  trump: clubs

  """

test "an unfinished deal ends with the next player's choices" with scenarios {
  expected = """
    2 tricks, trump is clubs
    With best play: Di 2, Ann+Bo+Cy 0
    {legend}

    Trick 1
      Ann  AS       0: AS 2H
      Bo   KS       0: KS
      Cy   QS       0: QS
      Di   to play  2: 2C   1: 5H

    Taken so far: Di 0, Ann+Bo+Cy 0
    With best play from here: Di 2, Ann+Bo+Cy 0
    Nobody gave away a trick.

    """
  with_tool(() => {
    expect run_command(each("", "-"), input: "{solo}play: AS KS QS")
      == CommandResult { stdout: expected }
  })
}

test "a deal with no record shows the opening leads" with scenarios {
  with_tool(() => {
    expect run_command("", input: solo).stdout
      .ends_with("\nTrick 1\n  Ann  to play  0: AS 2H\n\nNo cards have been played.\n")
  })
}

fn refused(exit_code: u8, message: Str) -> CommandResult {
  CommandResult { exit_code, stderr: "tricks: {message}\n" }
}

test "each failure has its message and exit code" with scenarios {
  with_tool(() => {
    expect run_command("", input: "{solo}play: AS 3H")
      == refused(1, "line 7: Bo can't play 3H: the rules allow only KS")
    expect run_command("", input: "") == refused(1, "a deal needs 4 hands, and this has 0")
    expect run_command("binary") == refused(1, "the deal isn't UTF-8 text")
    expect run_command("x") == refused(2, "\"x\": no such file or folder")
    expect run_command("--fast").exit_code == 2
    expect run_command("--help").stdout.contains("usage")
  })
}

const notes = """
  #A pack of notes
  suit high: A G# G F#
  suit low: D# D C# C # from the top
  hand N: G# D#
  hand E: A C
  hand S: G C#
  hand W: F# D
  play:#as it went
  play: G# A G F# #East wins
  play: C C# D D#

  """

test "a # is part of a name, unless it begins a comment" with scenarios {
  expected = """
    2 tricks, no trumps
    With best play: N+S 1, E+W 1
    {legend}

    Trick 1
      N  G#  1: G# D#
      E  A   1: A
      S  G   1: G
      W  F#  1: F#
      E takes it.

    Trick 2
      E  C   1: C
      S  C#  1: C#
      W  D   1: D
      N  D#  1: D#
      N takes it.

    Result: N+S 1, E+W 1
    Nobody gave away a trick.

    """
  with_tool(() => {
    expect run_command("", input: notes) == CommandResult { stdout: expected }
    expect run_command(
      "",
      input: "hand N: AS 2S\nhand E: KS 3S\nhand S: QS 4S\nhand W: JS 5S\nplay: 2S#1 3S 4S 5S\n",
    )
      == refused(
        1,
        "line 5: 2S#1 isn't in the pack, where cards are written like AS, 10H, 7D and 2C",
      )
  })
}

test "a name with one of the report's marks is refused" with scenarios {
  with_tool(() => {
    cards = "suit s: a=b a b c d e f g\nhand N: a=b g\nhand E: a b\nhand S: c d\nhand W: e f\n"
    expect run_command("", input: cards)
      == refused(1, "line 1: a=b can't be a card's name, as it contains =")
    expect run_command("", input: "hand N/A: AS\nhand E: KS\nhand S: QS\nhand W: JS\n")
      == refused(1, "line 1: N/A can't be a player's name, as it contains /")
    expect run_command("", input: "hand A+B: AS\nhand A: KS\nhand C: QS\nhand D: JS\n")
      == refused(1, "line 1: A+B can't be a player's name, as it contains +")
  })
}

test "a reader that goes away ends the tool with 141" with scenarios {
  with_tool(() => {
    process = start_command("squeeze.deal")
    process.close_output()
    expect process.wait_for_exit(1m) == 141
  })
}
