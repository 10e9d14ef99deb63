// These tests run the real main on a simulated machine.
import server/scenarios { CommandResult, run_command, start_command }

const squeeze: [u8] = embed "../examples/squeeze.deal"

fn with_tool(scene: fn()) {
  scenarios.run(main, autostart: false, () => {
    scenarios.write_file("squeeze.deal", squeeze)
    scenarios.write_file("binary", [0xff, 0xfe])
    scene()
  })
}

const legend = """
  Each number is the tricks that the player's side can be sure of, in all, by playing
  one of the cards after it. Cards joined by = are equivalent.
  """

test "a finished deal, with one mistake" with scenarios {
  expected = """
    3 tricks, no trumps
    With best play: South+North 3, West+East 0
    {legend}

    Trick 1
      South  AC    3: AC   1: 4S 2H
      West   QS    0: KS=QS AH
      North  JS ?  3: KH   2: JS   1: AS
      East   6D    1: 3H 7D=6D
      South takes it.

    Trick 2
      South  4S    2: 4S 2H
      West   KS    1: KS
      North  AS    2: AS
      East   7D    1: 3H 7D
      North takes it.

    Trick 3
      North  KH    2: KH
      East   3H    1: 3H
      South  2H    2: 2H
      West   AH    1: AH
      West takes it.

    Result: South+North 2, West+East 1
    Mistake in trick 1: North's JS gave away 1 trick. Best was KH.

    """
  with_tool(() => {
    expect run_command("squeeze.deal") == CommandResult { stdout: expected }
  })
}

const solo = """
  hand Ann: AS 2H
  hand Bo: KS 3H
  hand Cy: QS 4H
  hand Di: 2C 5H
  sides: Di / Ann Bo Cy
  trump: clubs

  """

test "an unfinished deal ends with the next player's choices" with scenarios {
  expected = """
    2 tricks, trump is clubs
    With best play: Di 2, Ann+Bo+Cy 0
    {legend}

    Trick 1
      Ann  AS       0: AS 2H
      Bo   KS       0: KS
      Cy   QS       0: QS
      Di   to play  2: 2C   1: 5H

    Taken so far: Di 0, Ann+Bo+Cy 0
    With best play from here: Di 2, Ann+Bo+Cy 0
    Nobody gave away a trick.

    """
  with_tool(() => {
    expect run_command(each("", "-"), input: "{solo}play: AS KS QS")
      == CommandResult { stdout: expected }
  })
}

test "a deal with no record shows the opening leads" with scenarios {
  with_tool(() => {
    expect run_command("", input: solo).stdout
      .ends_with("\nTrick 1\n  Ann  to play  0: AS 2H\n\nNo cards have been played.\n")
  })
}

fn refused(exit_code: u8, message: Str) -> CommandResult {
  CommandResult { exit_code, stderr: "tricks: {message}\n" }
}

test "each failure has its message and exit code" with scenarios {
  with_tool(() => {
    expect run_command("", input: "{solo}play: AS 3H")
      == refused(1, "line 7: Bo can't play 3H: the rules allow only KS")
    expect run_command("", input: "") == refused(1, "a deal needs 4 hands, and this has 0")
    expect run_command("binary") == refused(1, "the deal isn't UTF-8 text")
    expect run_command("x") == refused(2, "\"x\": no such file or folder")
    expect run_command("--fast").exit_code == 2
    expect run_command("--help").stdout.contains("usage")
  })
}

const notes = """
  #A pack of notes
  suit high: A G# G F#
  suit low: D# D C# C # from the top
  hand N: G# D#
  hand E: A C
  hand S: G C#
  hand W: F# D
  play:#as it went
  play: G# A G F# #East wins
  play: C C# D D#

  """

test "a # is part of a name, unless it begins a comment" with scenarios {
  expected = """
    2 tricks, no trumps
    With best play: N+S 1, E+W 1
    {legend}

    Trick 1
      N  G#  1: G# D#
      E  A   1: A
      S  G   1: G
      W  F#  1: F#
      E takes it.

    Trick 2
      E  C   1: C
      S  C#  1: C#
      W  D   1: D
      N  D#  1: D#
      N takes it.

    Result: N+S 1, E+W 1
    Nobody gave away a trick.

    """
  with_tool(() => {
    expect run_command("", input: notes) == CommandResult { stdout: expected }
    expect run_command(
      "",
      input: "hand N: AS 2S\nhand E: KS 3S\nhand S: QS 4S\nhand W: JS 5S\nplay: 2S#1 3S 4S 5S\n",
    )
      == refused(
        1,
        "line 5: 2S#1 isn't in the pack, where cards are written like AS, 10H, 7D and 2C",
      )
  })
}

test "a name with one of the report's marks is refused" with scenarios {
  with_tool(() => {
    cards = "suit s: a=b a b c d e f g\nhand N: a=b g\nhand E: a b\nhand S: c d\nhand W: e f\n"
    expect run_command("", input: cards)
      == refused(1, "line 1: a=b can't be a card's name, as it contains =")
    expect run_command("", input: "hand N/A: AS\nhand E: KS\nhand S: QS\nhand W: JS\n")
      == refused(1, "line 1: N/A can't be a player's name, as it contains /")
    expect run_command("", input: "hand A+B: AS\nhand A: KS\nhand C: QS\nhand D: JS\n")
      == refused(1, "line 1: A+B can't be a player's name, as it contains +")
  })
}

const points_legend = """
  Each number is the points that the player's side can be sure of, in all, by playing
  one of the cards after it. Cards joined by = are equivalent.
  """

test "a finished deal in points, with three mistakes" with scenarios {
  input = """
    suit spades: AS 10S KS 9S 8S 7S
    suit hearts: AH 10H KH 9H 8H 7H
    suit diamonds: AD 10D KD 9D 8D 7D
    hand N: 9S KH 7H
    hand E: 9H KD 8D
    hand S: 10S KS 7S
    hand W: 8S 8H 10D
    sides: N S / E W
    trump: hearts
    follow: suit
    void: any-card
    beat: optional
    lead: N
    points 11: AS AH AD
    points 10: 10S 10H 10D
    points 4: KS KH KD
    play: 9S 8D KS 8S
    play: 7S 8H KH KD
    play: 7H 9H 10S 10D
    """
  expected = """
    3 tricks, 32 points, trump is hearts
    With best play: N+S 32, E+W 0
    {points_legend}

    Trick 1
      N  9S    32: 9S KH 7H
      E  8D    0: 9H KD 8D
      S  KS ?  32: 7S   24: 10S   22: KS
      W  8S    10: 8S
      S takes it, for 4 points.

    Trick 2
      S  7S    22: 10S 7S
      W  8H ?  10: 10D   4: 8H
      N  KH ?  28: 7H   12: KH
      E  KD    20: KD   0: 9H
      N takes it, for 8 points.

    Trick 3
      N  7H    12: 7H
      E  9H    20: 9H
      S  10S   12: 10S
      W  10D   20: 10D
      E takes it, for 20 points.

    Result: N+S 12, E+W 20
    Mistake in trick 1: S's KS gave away 10 points. Best was 7S.
    Mistake in trick 2: W's 8H gave away 6 points. Best was 10D.
    Mistake in trick 2: N's KH gave away 16 points. Best was 7H.

    """
  with_tool(() => {
    expect run_command("", input: input) == CommandResult { stdout: expected }
  })
}

test "an unfinished deal in points, where only cards of one worth are joined" with scenarios {
  input = """
    hand N: KS QS JS 2H
    hand E: AS 5S 9H 8H
    hand S: 4S 3S AH KH
    hand W: 10S 9S 4H 3H
    points 2: KS JS
    points 3: QS
    points 2: 9S
    points 50: AD  # not dealt
    points 0: 9H
    trick-points: 1
    play: 2H 8H AH 3H
    play: 3S 9S
    """
  expected = """
    4 tricks, 13 points, no trumps
    With best play: N+S 8, E+W 5
    {points_legend}

    Trick 1
      N  2H       8: KS=JS 2H   7: QS
      E  8H       5: 9H=8H
      S  AH       8: AH=KH
      W  3H       5: 4H=3H
      S takes it, for 1 point.

    Trick 2
      S  3S       8: 4S=3S KH
      W  9S       5: 10S 9S
      N  to play  8: KS=JS   7: QS

    Taken so far: N+S 1, E+W 0
    With best play from here: N+S 8, E+W 5
    Nobody gave away a point.

    """
  with_tool(() => {
    expect run_command("", input: input) == CommandResult { stdout: expected }
  })
}

test "a game of avoiding tricks" with scenarios {
  input = """
    hand N: KS 10S 5S 5C
    hand E: KH 2H 6C 2C
    hand S: QS 7H 6D KC
    hand W: JS 7D 3D 4C
    sides: N / E S W
    trump: none
    follow: suit
    void: any-card
    beat: optional
    lead: N
    trick-points: -1
    play: KS 2H QS JS
    play: 5C 6C KC 4C
    play: 6D 7D 5S 2C
    play: 3D 10S KH 7H
    """
  expected = """
    4 tricks, -4 points, no trumps
    With best play: N 0, E+S+W -4
    {points_legend}

    Trick 1
      N  KS ?  0: 10S=5S 5C   -1: KS
      E  2H    -3: KH 2H 6C 2C
      S  QS    -3: QS
      W  JS    -3: JS
      N takes it, for -1 point.

    Trick 2
      N  5C    -1: 5C   -4: 10S=5S
      E  6C    -3: 6C 2C
      S  KC    -3: KC
      W  4C    -3: 4C
      S takes it, for -1 point.

    Trick 3
      S  6D    -3: 7H 6D
      W  7D    -3: 7D 3D
      N  5S    -1: 10S=5S
      E  2C    -3: KH 2C
      W takes it, for -1 point.

    Trick 4
      W  3D    -3: 3D
      N  10S   -1: 10S
      E  KH    -3: KH
      S  7H    -3: 7H
      W takes it, for -1 point.

    Result: N -1, E+S+W -3
    Mistake in trick 1: N's KS gave away 1 point. Best was 10S or 5S or 5C.

    """
  with_tool(() => {
    expect run_command("", input: input) == CommandResult { stdout: expected }
  })
}

test "only the last trick counts" with scenarios {
  input = """
    hand N: AS 2H
    hand E: KS 3H
    hand S: QS 4D
    hand W: JS 5D
    last-trick-points: 1
    """
  expected = """
    2 tricks, 1 point, no trumps
    With best play: N+S 1, E+W 0
    {points_legend}

    Trick 1
      N  to play  1: 2H   0: AS

    No cards have been played.

    """
  with_tool(() => {
    expect run_command("", input: input) == CommandResult { stdout: expected }
  })
}

test "bad points are refused, with the line and what's at fault" with scenarios {
  hands = "hand N: AS 2S\nhand E: KS 3S\nhand S: QS 4S\nhand W: JS 5S\n"
  with_tool(() => {
    expect run_command("", input: "{hands}points 11: AS\npoints 4: KS AS\n")
      == refused(1, "line 6: AS was already given points on line 5")
    expect run_command("", input: "{hands}points 1000: AS\ntrick-points: -1001\n")
      == refused(1, "line 6: -1001 isn't a whole number from -1000 to 1000, written like 10 or -1")
  })
}

const suit_legend = "A suit's name stands for any of the player's cards in that suit."

test "--short names whole suits, which are otherwise spelled out" with scenarios {
  input = """
    hand N: KS 7S JD 6D
    hand E: AS QS 8S 9C
    hand S: 6S 2S AH 7C
    hand W: 4S AD 9D 3D
    sides: N S / E W
    trump: hearts
    follow: suit
    void: any-card
    beat: optional
    lead: N
    play: 7S 8S 6S 4S
    play: 9C 7C 9D JD
    play: QS 2S 3D KS
    play: 6D AS AH AD
    """
  short = """
    4 tricks, trump is hearts
    With best play: N+S 2, E+W 2
    {legend}
    {suit_legend}

    Trick 1
      N  7S ?  2: diamonds   1: spades
      E  8S    3: QS=8S   2: AS
      S  6S    1: spades
      W  4S    3: 4S
      E takes it.

    Trick 2
      E  9C    3: AS 9C   2: QS
      S  7C    1: 7C
      W  9D    3: diamonds
      N  JD    1: KS diamonds
      E takes it.

    Trick 3
      E  QS ?  3: AS   2: QS
      S  2S    2: 2S
      W  3D    2: diamonds
      N  KS    2: KS
      N takes it.

    Trick 4
      N  6D    2: 6D
      E  AS    2: AS
      S  AH    2: AH
      W  AD    2: AD
      S takes it.

    Result: N+S 2, E+W 2
    Mistake in trick 1: N's 7S gave away 1 trick. Best was JD or 6D.
    Mistake in trick 3: E's QS gave away 1 trick. Best was AS.

    """
  long = """
    4 tricks, trump is hearts
    With best play: N+S 2, E+W 2
    {legend}

    Trick 1
      N  7S ?  2: JD 6D   1: KS 7S
      E  8S    3: QS=8S   2: AS
      S  6S    1: 6S 2S
      W  4S    3: 4S
      E takes it.

    Trick 2
      E  9C    3: AS 9C   2: QS
      S  7C    1: 7C
      W  9D    3: AD 9D 3D
      N  JD    1: KS JD 6D
      E takes it.

    Trick 3
      E  QS ?  3: AS   2: QS
      S  2S    2: 2S
      W  3D    2: AD 3D
      N  KS    2: KS
      N takes it.

    Trick 4
      N  6D    2: 6D
      E  AS    2: AS
      S  AH    2: AH
      W  AD    2: AD
      S takes it.

    Result: N+S 2, E+W 2
    Mistake in trick 1: N's 7S gave away 1 trick. Best was JD or 6D.
    Mistake in trick 3: E's QS gave away 1 trick. Best was AS.

    """
  with_tool(() => {
    scenarios.write_file("hand.deal", input)
    expect run_command("--short hand.deal") == CommandResult { stdout: short }
    expect run_command("hand.deal") == CommandResult { stdout: long }
  })
}

test "--short uses an invented pack's names, in an unfinished deal" with scenarios {
  input = """
    suit sun: 7S 6S 5S 4S 3S 2S 1S
    suit rain: 7R 6R 5R 4R 3R 2R 1R
    suit fog: 7F 6F 5F 4F 3F 2F 1F
    hand Ann: 6S 3S 1S 6F 4F
    hand Bo: 5R 2R 1R 5F 1F
    hand Cy: 7S 5S 4S 2S 4R
    hand Di: 7R 6R 3R 3F 2F
    sides: Ann Bo / Cy Di
    trump: fog
    follow: suit-or-trump
    void: any-card
    beat: optional
    lead: Ann
    play: 1S 5R 5S 7R
    play: 4S 6R
    """
  expected = """
    5 tricks, trump is fog
    With best play: Ann+Bo 3, Cy+Di 2
    {legend}
    {suit_legend}

    Trick 1
      Ann  1S       3: sun fog
      Bo   5R       3: rain 5F   2: 1F
      Cy   5S       2: 5S=4S 2S   1: 7S
      Di   7R       2: rain fog
      Cy takes it.

    Trick 2
      Cy   4S       2: 4S 2S 4R   1: 7S
      Di   6R ?     2: fog   1: rain
      Ann  to play  4: sun   3: fog

    Taken so far: Ann+Bo 0, Cy+Di 1
    With best play from here: Ann+Bo 4, Cy+Di 1
    Mistake in trick 2: Di's 6R gave away 1 trick. Best was 3F or 2F.

    """
  with_tool(() => {
    expect run_command("--short", input: input) == CommandResult { stdout: expected }
  })
}

test "--short names a suit whose cards are worth different points" with scenarios {
  input = """
    suit spades: AS 10S KS QS JS
    suit hearts: AH 10H KH QH JH
    suit diamonds: AD 10D KD QD JD
    suit clubs: AC 10C KC QC JC
    hand N: KD KC QC
    hand E: AS KS QH
    hand S: AH AD 10D
    hand W: 10S 10H JH
    sides: N S / E W
    trump: spades
    follow: suit
    void: any-card
    beat: optional
    lead: N
    points 11: AS AH AD AC
    points 10: 10S 10H 10D 10C
    points 4: KS KH KD KC
    points 3: QS QH QD QC
    points 2: JS JH JD JC
    last-trick-points: 10
    play: KC QH AH 10H
    play: KD KS 10D JH
    play: AS AD 10S QC
    """
  expected = """
    3 tricks, 93 points, trump is spades
    With best play: N+S 0, E+W 93
    {points_legend}
    {suit_legend}

    Trick 1
      N  KC     0: KD clubs
      E  QH     93: QH   73: spades
      S  AH     0: AH diamonds
      W  10H ?  93: 10S   73: JH   65: 10H
      N takes it, for 28 points.

    Trick 2
      N  KD     28: KD QC
      E  KS     65: spades
      S  10D    28: diamonds
      W  JH     65: 10S JH
      E takes it, for 20 points.

    Trick 3
      E  AS     65: AS
      S  AD     28: AD
      W  10S    65: 10S
      N  QC     28: QC
      E takes it, for 45 points.

    Result: N+S 28, E+W 65
    Mistake in trick 1: W's 10H gave away 28 points. Best was 10S.

    """
  with_tool(() => {
    expect run_command("--short", input: input) == CommandResult { stdout: expected }
  })
}

test "--short may follow the file, and keeps the pack's order" with scenarios {
  input = """
    hand N: AH JH 8H 3H KD KC 10C
    hand E: JS 8S 6H 10D 8D 7C 5C
    hand S: 6S 4S 5H 4H AD 9D 6C
    hand W: QS 5S QH 9H 2H 3D 3C
    sides: N S / E W
    trump: none
    follow: suit
    void: any-card
    beat: optional
    lead: N
    """
  expected = """
    7 tricks, no trumps
    With best play: N+S 5, E+W 2
    {legend}
    {suit_legend}

    Trick 1
      N  to play  5: KD clubs   4: hearts

    No cards have been played.

    """
  with_tool(() => {
    scenarios.write_file("lead.deal", input)
    expect run_command("lead.deal --short") == CommandResult { stdout: expected }
  })
}

test "--short in a game of avoiding tricks" with scenarios {
  input = """
    hand N: JS 4S 2D
    hand E: 9S AH JC
    hand S: 8H 10C 3C
    hand W: QS JH 4H
    sides: N / E S W
    trump: none
    follow: any-card
    void: any-card
    beat: optional
    lead: N
    trick-points: -1
    play: 2D JC 8H JH
    play: 4S
    """
  expected = """
    3 tricks, -3 points, no trumps
    With best play: N -3, E+S+W 0
    {points_legend}
    {suit_legend}

    Trick 1
      N  2D       -3: spades 2D
      E  JC       0: 9S AH JC
      S  8H       0: 8H clubs
      W  JH ?     0: QS   -1: hearts
      N takes it, for -1 point.

    Trick 2
      N  4S       -2: spades
      E  to play  -1: AH   -2: 9S

    Taken so far: N -1, E+S+W 0
    With best play from here: N -2, E+S+W -1
    Mistake in trick 1: W's JH gave away 1 point. Best was QS.

    """
  with_tool(() => {
    expect run_command("--short", input: input) == CommandResult { stdout: expected }
  })
}

test "--short adds its legend even if no row is shortened" with scenarios {
  with_tool(() => {
    long = run_command("", input: solo).stdout
    expect run_command(each("--short", "--short -"), input: solo)
      == CommandResult { stdout: long.replace(legend, "{legend}\n{suit_legend}") }
  })
}

test "--short is in the help, and leaves a refusal as it is" with scenarios {
  input = "hand N: AS 2H\nhand E: KS 3H\nhand S: QS 4H\nhand W: JS 5H\nplay: AS 3H\n"
  with_tool(() => {
    expect run_command("--help").stdout.contains("--short  ")
    expect run_command(each("", "--short"), input: input)
      == refused(1, "line 5: E can't play 3H: the rules allow only KS")
  })
}

test "a no-break space before a comment doesn't stick to its word" with scenarios {
  hands = "hand N: AS 2H\nhand E: KS 3H\nhand S: QS 4H\nhand W: JS 2S\n"
  input = "{hands}trump: hearts\u{a0}# turned up\nplay: AS\u{a0}# why\n"
  expected = """
    2 tricks, trump is hearts
    With best play: N+S 2, E+W 0
    {legend}

    Trick 1
      N  AS       2: AS 2H
      E  to play  0: KS

    Taken so far: N+S 0, E+W 0
    With best play from here: N+S 2, E+W 0
    Nobody gave away a trick.

    """
  with_tool(() => {
    expect run_command("", input: input) == CommandResult { stdout: expected }
  })
}

test "other Unicode spaces part words too, so no name can have one" with scenarios {
  input = """
    suit sun: a\u{a0}b\u{2009}c\u{202f}d
    suit\u{3000}moon: e f g h\u{a0}
    \u{a0}hand\u{a0}N\u{202f}:\u{a0}a\u{a0}h
    hand E: b\u{2003}e
    hand S: c\u{205f}f
    hand W: d\u{1680}g
    sides: N\u{a0}/\u{a0}E S W
    points\u{a0}5: b\u{a0}\u{a0}f
    """
  expected = """
    2 tricks, 10 points, no trumps
    With best play: N 5, E+S+W 5
    {points_legend}

    Trick 1
      N  to play  5: a h

    No cards have been played.

    """
  with_tool(() => {
    expect run_command("", input: input) == CommandResult { stdout: expected }
    expect run_command("", input: "hand N: AS\nhand Mary\u{a0}Ann: KS\nhand S: QS\nhand W: JS\n")
      == refused(1, "line 2: expected `hand NAME:`, with a one-word name")
  })
}

test "a reader that goes away ends the tool with 141" with scenarios {
  with_tool(() => {
    process = start_command("squeeze.deal")
    process.close_output()
    expect process.wait_for_exit(1m) == 141
  })
}
