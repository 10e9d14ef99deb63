// These tests run the real main on a simulated machine.
import server/scenarios { CommandResult, run_command, start_command }

const squeeze: [u8] = embed "../examples/squeeze.deal"

fn with_tool(scene: fn()) {
  scenarios.run(main, autostart: false, () => {
    scenarios.write_file("squeeze.deal", squeeze)
    scenarios.write_file("binary", [0xff, 0xfe])
    scene()
  })
}

const legend = """
  Each number is the tricks that the player's side can be sure of, in all, by playing
  one of the cards after it. Cards joined by = are equivalent.
  """

test "a finished deal, with one mistake" with scenarios {
  expected = """
    3 tricks, no trumps
    With best play: South+North 3, West+East 0
    {legend}

    Trick 1
      South  AC    3: AC   1: 4S 2H
      West   QS    0: KS=QS AH
      North  JS ?  3: KH   2: JS   1: AS
      East   6D    1: 3H 7D=6D
      South takes it.

    Trick 2
      South  4S    2: 4S 2H
      West   KS    1: KS
      North  AS    2: AS
      East   7D    1: 3H 7D
      North takes it.

    Trick 3
      North  KH    2: KH
      East   3H    1: 3H
      South  2H    2: 2H
      West   AH    1: AH
      West takes it.

    Result: South+North 2, West+East 1
    Mistake in trick 1: North's JS gave away 1 trick. Best was KH.

    """
  with_tool(() => {
    expect run_command("squeeze.deal") == CommandResult { stdout: expected }
  })
}

const solo = """
  hand Ann: AS 2H
  hand Bo: KS 3H
  hand Cy: QS 4H
  hand Di: 2C 5H
  sides: Di / Ann Bo Cy
  trump: clubs

  """

test "an unfinished deal ends with the next player's choices" with scenarios {
  expected = """
    2 tricks, trump is clubs
    With best play: Di 2, Ann+Bo+Cy 0
    {legend}

    Trick 1
      Ann  AS       0: AS 2H
      Bo   KS       0: KS
      Cy   QS       0: QS
      Di   to play  2: 2C   1: 5H

    Taken so far: Di 0, Ann+Bo+Cy 0
    With best play from here: Di 2, Ann+Bo+Cy 0
    Nobody gave away a trick.

    """
  with_tool(() => {
    expect run_command(each("", "-"), input: "{solo}play: AS KS QS")
      == CommandResult { stdout: expected }
  })
}

test "a deal with no record shows the opening leads" with scenarios {
  with_tool(() => {
    expect run_command("", input: solo).stdout
      .ends_with("\nTrick 1\n  Ann  to play  0: AS 2H\n\nNo cards have been played.\n")
  })
}

fn refused(exit_code: u8, message: Str) -> CommandResult {
  CommandResult { exit_code, stderr: "tricks: {message}\n" }
}

test "each failure has its message and exit code" with scenarios {
  with_tool(() => {
    expect run_command("", input: "{solo}play: AS 3H")
      == refused(1, "line 7: Bo can't play 3H: the rules allow only KS")
    expect run_command("", input: "") == refused(1, "a deal needs 4 hands, and this has 0")
    expect run_command("binary") == refused(1, "the deal isn't UTF-8 text")
    expect run_command("x") == refused(2, "\"x\": no such file or folder")
    expect run_command("--fast").exit_code == 2
    expect run_command("--help").stdout.contains("usage")
  })
}

const notes = """
  #A pack of notes
  suit high: A G# G F#
  suit low: D# D C# C # from the top
  hand N: G# D#
  hand E: A C
  hand S: G C#
  hand W: F# D
  play:#as it went
  play: G# A G F# #East wins
  play: C C# D D#

  """

test "a # is part of a name, unless it begins a comment" with scenarios {
  expected = """
    2 tricks, no trumps
    With best play: N+S 1, E+W 1
    {legend}

    Trick 1
      N  G#  1: G# D#
      E  A   1: A
      S  G   1: G
      W  F#  1: F#
      E takes it.

    Trick 2
      E  C   1: C
      S  C#  1: C#
      W  D   1: D
      N  D#  1: D#
      N takes it.

    Result: N+S 1, E+W 1
    Nobody gave away a trick.

    """
  with_tool(() => {
    expect run_command("", input: notes) == CommandResult { stdout: expected }
    expect run_command(
      "",
      input: "hand N: AS 2S\nhand E: KS 3S\nhand S: QS 4S\nhand W: JS 5S\nplay: 2S#1 3S 4S 5S\n",
    )
      == refused(
        1,
        "line 5: 2S#1 isn't in the pack, where cards are written like AS, 10H, 7D and 2C",
      )
  })
}

test "a name with one of the report's marks is refused" with scenarios {
  with_tool(() => {
    cards = "suit s: a=b a b c d e f g\nhand N: a=b g\nhand E: a b\nhand S: c d\nhand W: e f\n"
    expect run_command("", input: cards)
      == refused(1, "line 1: a=b can't be a card's name, as it contains =")
    expect run_command("", input: "hand N/A: AS\nhand E: KS\nhand S: QS\nhand W: JS\n")
      == refused(1, "line 1: N/A can't be a player's name, as it contains /")
    expect run_command("", input: "hand A+B: AS\nhand A: KS\nhand C: QS\nhand D: JS\n")
      == refused(1, "line 1: A+B can't be a player's name, as it contains +")
  })
}

const points_legend = """
  Each number is the points that the player's side can be sure of, in all, by playing
  one of the cards after it. Cards joined by = are equivalent.
  """

test "a finished deal in points, with three mistakes" with scenarios {
  input = """
    suit spades: AS 10S KS 9S 8S 7S
    suit hearts: AH 10H KH 9H 8H 7H
    suit diamonds: AD 10D KD 9D 8D 7D
    hand N: 9S KH 7H
    hand E: 9H KD 8D
    hand S: 10S KS 7S
    hand W: 8S 8H 10D
    sides: N S / E W
    trump: hearts
    follow: suit
    void: any-card
    beat: optional
    lead: N
    points 11: AS AH AD
    points 10: 10S 10H 10D
    points 4: KS KH KD
    play: 9S 8D KS 8S
    play: 7S 8H KH KD
    play: 7H 9H 10S 10D
    """
  expected = """
    3 tricks, 32 points, trump is hearts
    With best play: N+S 32, E+W 0
    {points_legend}

    Trick 1
      N  9S    32: 9S KH 7H
      E  8D    0: 9H KD 8D
      S  KS ?  32: 7S   24: 10S   22: KS
      W  8S    10: 8S
      S takes it, for 4 points.

    Trick 2
      S  7S    22: 10S 7S
      W  8H ?  10: 10D   4: 8H
      N  KH ?  28: 7H   12: KH
      E  KD    20: KD   0: 9H
      N takes it, for 8 points.

    Trick 3
      N  7H    12: 7H
      E  9H    20: 9H
      S  10S   12: 10S
      W  10D   20: 10D
      E takes it, for 20 points.

    Result: N+S 12, E+W 20
    Mistake in trick 1: S's KS gave away 10 points. Best was 7S.
    Mistake in trick 2: W's 8H gave away 6 points. Best was 10D.
    Mistake in trick 2: N's KH gave away 16 points. Best was 7H.

    """
  with_tool(() => {
    expect run_command("", input: input) == CommandResult { stdout: expected }
  })
}

test "an unfinished deal in points, where only cards of one worth are joined" with scenarios {
  input = """
    hand N: KS QS JS 2H
    hand E: AS 5S 9H 8H
    hand S: 4S 3S AH KH
    hand W: 10S 9S 4H 3H
    points 2: KS JS
    points 3: QS
    points 2: 9S
    points 50: AD  # not dealt
    points 0: 9H
    trick-points: 1
    play: 2H 8H AH 3H
    play: 3S 9S
    """
  expected = """
    4 tricks, 13 points, no trumps
    With best play: N+S 8, E+W 5
    {points_legend}

    Trick 1
      N  2H       8: KS=JS 2H   7: QS
      E  8H       5: 9H=8H
      S  AH       8: AH=KH
      W  3H       5: 4H=3H
      S takes it, for 1 point.

    Trick 2
      S  3S       8: 4S=3S KH
      W  9S       5: 10S 9S
      N  to play  8: KS=JS   7: QS

    Taken so far: N+S 1, E+W 0
    With best play from here: N+S 8, E+W 5
    Nobody gave away a point.

    """
  with_tool(() => {
    expect run_command("", input: input) == CommandResult { stdout: expected }
  })
}

test "a game of avoiding tricks" with scenarios {
  input = """
    hand N: KS 10S 5S 5C
    hand E: KH 2H 6C 2C
    hand S: QS 7H 6D KC
    hand W: JS 7D 3D 4C
    sides: N / E S W
    trump: none
    follow: suit
    void: any-card
    beat: optional
    lead: N
    trick-points: -1
    play: KS 2H QS JS
    play: 5C 6C KC 4C
    play: 6D 7D 5S 2C
    play: 3D 10S KH 7H
    """
  expected = """
    4 tricks, -4 points, no trumps
    With best play: N 0, E+S+W -4
    {points_legend}

    Trick 1
      N  KS ?  0: 10S=5S 5C   -1: KS
      E  2H    -3: KH 2H 6C 2C
      S  QS    -3: QS
      W  JS    -3: JS
      N takes it, for -1 point.

    Trick 2
      N  5C    -1: 5C   -4: 10S=5S
      E  6C    -3: 6C 2C
      S  KC    -3: KC
      W  4C    -3: 4C
      S takes it, for -1 point.

    Trick 3
      S  6D    -3: 7H 6D
      W  7D    -3: 7D 3D
      N  5S    -1: 10S=5S
      E  2C    -3: KH 2C
      W takes it, for -1 point.

    Trick 4
      W  3D    -3: 3D
      N  10S   -1: 10S
      E  KH    -3: KH
      S  7H    -3: 7H
      W takes it, for -1 point.

    Result: N -1, E+S+W -3
    Mistake in trick 1: N's KS gave away 1 point. Best was 10S or 5S or 5C.

    """
  with_tool(() => {
    expect run_command("", input: input) == CommandResult { stdout: expected }
  })
}

test "only the last trick counts" with scenarios {
  input = """
    hand N: AS 2H
    hand E: KS 3H
    hand S: QS 4D
    hand W: JS 5D
    last-trick-points: 1
    """
  expected = """
    2 tricks, 1 point, no trumps
    With best play: N+S 1, E+W 0
    {points_legend}

    Trick 1
      N  to play  1: 2H   0: AS

    No cards have been played.

    """
  with_tool(() => {
    expect run_command("", input: input) == CommandResult { stdout: expected }
  })
}

test "bad points are refused, with the line and what's at fault" with scenarios {
  hands = "hand N: AS 2S\nhand E: KS 3S\nhand S: QS 4S\nhand W: JS 5S\n"
  with_tool(() => {
    expect run_command("", input: "{hands}points 11: AS\npoints 4: KS AS\n")
      == refused(1, "line 6: AS was already given points on line 5")
    expect run_command("", input: "{hands}points 1000: AS\ntrick-points: -1001\n")
      == refused(1, "line 6: -1001 isn't a whole number from -1000 to 1000, written like 10 or -1")
  })
}

test "a reader that goes away ends the tool with 141" with scenarios {
  with_tool(() => {
    process = start_command("squeeze.deal")
    process.close_output()
    expect process.wait_for_exit(1m) == 141
  })
}
