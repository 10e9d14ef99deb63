// Whole reports of deals that are scored in points.
import server/scenarios { CommandResult, run_command }
import /src/main { points_legend, with_tool }

test "a report in points gives what each trick was worth, and what each mistake cost"
    with scenarios {
  input = """
    suit spades: AS 10S KS 9S 8S 7S
    suit hearts: AH 10H KH 9H 8H 7H
    suit diamonds: AD 10D KD 9D 8D 7D
    hand N: 9S KH 7H
    hand E: 9H KD 8D
    hand S: 10S KS 7S
    hand W: 8S 8H 10D
    sides: N S / E W
    trump: hearts
    follow: suit
    void: any-card
    beat: optional
    lead: N
    points 11: AS AH AD
    points 10: 10S 10H 10D
    points 4: KS KH KD
    play: 9S 8D KS 8S
    play: 7S 8H KH KD
    play: 7H 9H 10S 10D
    """
  expected = """
    3 tricks, 32 points, trump is hearts
    With best play: N+S 32, E+W 0
    {points_legend}

    Trick 1
      N  9S    32: 9S KH 7H
      E  8D    0: 9H KD 8D
      S  KS ?  32: 7S   24: 10S   22: KS
      W  8S    10: 8S
      S takes it, for 4 points.

    Trick 2
      S  7S    22: 10S 7S
      W  8H ?  10: 10D   4: 8H
      N  KH ?  28: 7H   12: KH
      E  KD    20: KD   0: 9H
      N takes it, for 8 points.

    Trick 3
      N  7H    12: 7H
      E  9H    20: 9H
      S  10S   12: 10S
      W  10D   20: 10D
      E takes it, for 20 points.

    Result: N+S 12, E+W 20
    Mistake in trick 1: S's KS gave away 10 points. Best was 7S.
    Mistake in trick 2: W's 8H gave away 6 points. Best was 10D.
    Mistake in trick 2: N's KH gave away 16 points. Best was 7H.

    """
  with_tool(() => {
    expect run_command("", input: input) == CommandResult { stdout: expected }
  })
}

test "an unfinished deal's report in points joins only cards of one worth" with scenarios {
  input = """
    hand N: KS QS JS 2H
    hand E: AS 5S 9H 8H
    hand S: 4S 3S AH KH
    hand W: 10S 9S 4H 3H
    points 2: KS JS
    points 3: QS
    points 2: 9S
    points 50: AD  # not dealt
    points 0: 9H
    trick-points: 1
    play: 2H 8H AH 3H
    play: 3S 9S
    """
  expected = """
    4 tricks, 13 points, no trumps
    With best play: N+S 8, E+W 5
    {points_legend}

    Trick 1
      N  2H       8: KS=JS 2H   7: QS
      E  8H       5: 9H=8H
      S  AH       8: AH=KH
      W  3H       5: 4H=3H
      S takes it, for 1 point.

    Trick 2
      S  3S       8: 4S=3S KH
      W  9S       5: 10S 9S
      N  to play  8: KS=JS   7: QS

    Taken so far: N+S 1, E+W 0
    With best play from here: N+S 8, E+W 5
    Nobody gave away a point.

    """
  with_tool(() => {
    expect run_command("", input: input) == CommandResult { stdout: expected }
  })
}

test "in a game of avoiding tricks, taking one needlessly is a mistake" with scenarios {
  input = """
    hand N: KS 10S 5S 5C
    hand E: KH 2H 6C 2C
    hand S: QS 7H 6D KC
    hand W: JS 7D 3D 4C
    sides: N / E S W
    trump: none
    follow: suit
    void: any-card
    beat: optional
    lead: N
    trick-points: -1
    play: KS 2H QS JS
    play: 5C 6C KC 4C
    play: 6D 7D 5S 2C
    play: 3D 10S KH 7H
    """
  expected = """
    4 tricks, -4 points, no trumps
    With best play: N 0, E+S+W -4
    {points_legend}

    Trick 1
      N  KS ?  0: 10S=5S 5C   -1: KS
      E  2H    -3: KH 2H 6C 2C
      S  QS    -3: QS
      W  JS    -3: JS
      N takes it, for -1 point.

    Trick 2
      N  5C    -1: 5C   -4: 10S=5S
      E  6C    -3: 6C 2C
      S  KC    -3: KC
      W  4C    -3: 4C
      S takes it, for -1 point.

    Trick 3
      S  6D    -3: 7H 6D
      W  7D    -3: 7D 3D
      N  5S    -1: 10S=5S
      E  2C    -3: KH 2C
      W takes it, for -1 point.

    Trick 4
      W  3D    -3: 3D
      N  10S   -1: 10S
      E  KH    -3: KH
      S  7H    -3: 7H
      W takes it, for -1 point.

    Result: N -1, E+S+W -3
    Mistake in trick 1: N's KS gave away 1 point. Best was 10S or 5S or 5C.

    """
  with_tool(() => {
    expect run_command("", input: input) == CommandResult { stdout: expected }
  })
}

test "if only the last trick counts, the best lead keeps the ace for it" with scenarios {
  input = """
    hand N: AS 2H
    hand E: KS 3H
    hand S: QS 4D
    hand W: JS 5D
    last-trick-points: 1
    """
  expected = """
    2 tricks, 1 point, no trumps
    With best play: N+S 1, E+W 0
    {points_legend}

    Trick 1
      N  to play  1: 2H   0: AS

    No cards have been played.

    """
  with_tool(() => {
    expect run_command("", input: input) == CommandResult { stdout: expected }
  })
}
