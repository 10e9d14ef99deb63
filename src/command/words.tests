// How a deal file's text is divided into words and comments, and what a name may contain.
import server/scenarios { CommandResult, run_command }
import /src/main { legend, points_legend, refused, with_tool }

const notes = """
  #A pack of notes
  suit high: A G# G F#
  suit low: D# D C# C # from the top
  hand N: G# D#
  hand E: A C
  hand S: G C#
  hand W: F# D
  play:#as it went
  play: G# A G F# #East wins
  play: C C# D D#

  """

test "a # is part of a name, unless it begins a comment" with scenarios {
  expected = """
    2 tricks, no trumps
    With best play: N+S 1, E+W 1
    {legend}

    Trick 1
      N  G#  1: G# D#
      E  A   1: A
      S  G   1: G
      W  F#  1: F#
      E takes it.

    Trick 2
      E  C   1: C
      S  C#  1: C#
      W  D   1: D
      N  D#  1: D#
      N takes it.

    Result: N+S 1, E+W 1
    Nobody gave away a trick.

    """
  with_tool(() => {
    expect run_command("", input: notes) == CommandResult { stdout: expected }
    expect run_command(
      "",
      input: "hand N: AS 2S\nhand E: KS 3S\nhand S: QS 4S\nhand W: JS 5S\nplay: 2S#1 3S 4S 5S\n",
    )
      == refused(
        1,
        "line 5: 2S#1 isn't in the pack, where cards are written like AS, 10H, 7D and 2C",
      )
  })
}

test "a name with one of the report's marks is refused" with scenarios {
  with_tool(() => {
    cards = "suit s: a=b a b c d e f g\nhand N: a=b g\nhand E: a b\nhand S: c d\nhand W: e f\n"
    expect run_command("", input: cards)
      == refused(1, "line 1: a=b can't be a card's name, as it contains =")
    expect run_command("", input: "hand N/A: AS\nhand E: KS\nhand S: QS\nhand W: JS\n")
      == refused(1, "line 1: N/A can't be a player's name, as it contains /")
    expect run_command("", input: "hand A+B: AS\nhand A: KS\nhand C: QS\nhand D: JS\n")
      == refused(1, "line 1: A+B can't be a player's name, as it contains +")
  })
}

test "a no-break space before a comment doesn't stick to its word" with scenarios {
  hands = "hand N: AS 2H\nhand E: KS 3H\nhand S: QS 4H\nhand W: JS 2S\n"
  input = "{hands}trump: hearts\u{a0}# turned up\nplay: AS\u{a0}# why\n"
  expected = """
    2 tricks, trump is hearts
    With best play: N+S 2, E+W 0
    {legend}

    Trick 1
      N  AS       2: AS 2H
      E  to play  0: KS

    Taken so far: N+S 0, E+W 0
    With best play from here: N+S 2, E+W 0
    Nobody gave away a trick.

    """
  with_tool(() => {
    expect run_command("", input: input) == CommandResult { stdout: expected }
  })
}

test "other Unicode spaces part words too, so no name can have one" with scenarios {
  input = """
    suit sun: a\u{a0}b\u{2009}c\u{202f}d
    suit\u{3000}moon: e f g h\u{a0}
    \u{a0}hand\u{a0}N\u{202f}:\u{a0}a\u{a0}h
    hand E: b\u{2003}e
    hand S: c\u{205f}f
    hand W: d\u{1680}g
    sides: N\u{a0}/\u{a0}E S W
    points\u{a0}5: b\u{a0}\u{a0}f
    """
  expected = """
    2 tricks, 10 points, no trumps
    With best play: N 5, E+S+W 5
    {points_legend}

    Trick 1
      N  to play  5: a h

    No cards have been played.

    """
  with_tool(() => {
    expect run_command("", input: input) == CommandResult { stdout: expected }
    expect run_command("", input: "hand N: AS\nhand Mary\u{a0}Ann: KS\nhand S: QS\nhand W: JS\n")
      == refused(1, "line 2: expected `hand NAME:`, with a one-word name")
  })
}

test "a stray carriage return in a comment is refused, as it could hide a setting" with scenarios {
  input = "hand N: AS\nhand E: KS\nhand S: QS\nhand W: 2H\n# our rule\rtrump: hearts\n"
  with_tool(() => {
    expect run_command("", input: input)
      == refused(1, "line 5: there's a line break that isn't LF or CR LF")
  })
}
