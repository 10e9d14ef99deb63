// Whole reports of deals that are scored in points.
import server/scenarios { CommandResult, run_command }
import /src/main { points_legend, with_tool }

test "a report in points gives what each trick was worth, and what each mistake cost"
    with scenarios {
  input = """
    suit spades: AS 10S KS 9S 8S 7S
    suit hearts: AH 10H KH 9H 8H 7H
    suit diamonds: AD 10D KD 9D 8D 7D
    hand N: 9S KH 7H
    hand E: 9H KD 8D
    hand S: 10S KS 7S
    hand W: 8S 8H 10D
    sides: N S / E W
    trump: hearts
    follow: suit
    void: any-card
    beat: optional
    lead: N
    points 11: AS AH AD
    points 10: 10S 10H 10D
    points 4: KS KH KD
    play: 9S 8D KS 8S
    play: 7S 8H KH KD
    play: 7H 9H 10S 10D
    """
  expected = """
    3 tricks, 32 points, trump is hearts
    With best play: N+S 32, E+W 0
    {points_legend}

    Trick 1
      N  9S    32: 9S KH 7H
      E  8D    0: 9H KD 8D
      S  KS ?  32: 7S   24: 10S   22: KS
      W  8S    10: 8S
      S takes it, for 4 points.

    Trick 2
      S  7S    22: 10S 7S
      W  8H ?  10: 10D   4: 8H
      N  KH ?  28: 7H   12: KH
      E  KD    20: KD   0: 9H
      N takes it, for 8 points.

    Trick 3
      N  7H    12: 7H
      E  9H    20: 9H
      S  10S   12: 10S
      W  10D   20: 10D
      E takes it, for 20 points.

    Result: N+S 12, E+W 20
    Mistake in trick 1: S's KS gave away 10 points. Best was 7S.
    Mistake in trick 2: W's 8H gave away 6 points. Best was 10D.
    Mistake in trick 2: N's KH gave away 16 points. Best was 7H.

    """
  with_tool(() => {
    expect run_command("", input: input) == CommandResult { stdout: expected }
  })
}

test "an unfinished deal's report in points joins only cards of one worth" with scenarios {
  input = """
    hand N: KS QS JS 2H
    hand E: AS 5S 9H 8H
    hand S: 4S 3S AH KH
    hand W: 10S 9S 4H 3H
    points 2: KS JS
    points 3: QS
    points 2: 9S
    points 50: AD  # not dealt
    points 0: 9H
    trick-points: 1
    play: 2H 8H AH 3H
    play: 3S 9S
    """
  expected = """
    4 tricks, 13 points, no trumps
    With best play: N+S 8, E+W 5
    {points_legend}

    Trick 1
      N  2H       8: KS=JS 2H   7: QS
      E  8H       5: 9H=8H
      S  AH       8: AH=KH
      W  3H       5: 4H=3H
      S takes it, for 1 point.

    Trick 2
      S  3S       8: 4S=3S KH
      W  9S       5: 10S 9S
      N  to play  8: KS=JS   7: QS

    Taken so far: N+S 1, E+W 0
    With best play from here: N+S 8, E+W 5
    Nobody gave away a point.

    """
  with_tool(() => {
    expect run_command("", input: input) == CommandResult { stdout: expected }
  })
}

test "in a game of avoiding tricks, taking one needlessly is a mistake" with scenarios {
  input = """
    hand N: KS 10S 5S 5C
    hand E: KH 2H 6C 2C
    hand S: QS 7H 6D KC
    hand W: JS 7D 3D 4C
    sides: N / E S W
    trump: none
    follow: suit
    void: any-card
    beat: optional
    lead: N
    trick-points: -1
    play: KS 2H QS JS
    play: 5C 6C KC 4C
    play: 6D 7D 5S 2C
    play: 3D 10S KH 7H
    """
  expected = """
    4 tricks, -4 points, no trumps
    With best play: N 0, E+S+W -4
    {points_legend}

    Trick 1
      N  KS ?  0: 10S=5S 5C   -1: KS
      E  2H    -3: KH 2H 6C 2C
      S  QS    -3: QS
      W  JS    -3: JS
      N takes it, for -1 point.

    Trick 2
      N  5C    -1: 5C   -4: 10S=5S
      E  6C    -3: 6C 2C
      S  KC    -3: KC
      W  4C    -3: 4C
      S takes it, for -1 point.

    Trick 3
      S  6D    -3: 7H 6D
      W  7D    -3: 7D 3D
      N  5S    -1: 10S=5S
      E  2C    -3: KH 2C
      W takes it, for -1 point.

    Trick 4
      W  3D    -3: 3D
      N  10S   -1: 10S
      E  KH    -3: KH
      S  7H    -3: 7H
      W takes it, for -1 point.

    Result: N -1, E+S+W -3
    Mistake in trick 1: N's KS gave away 1 point. Best was 10S or 5S or 5C.

    """
  with_tool(() => {
    expect run_command("", input: input) == CommandResult { stdout: expected }
  })
}

test "if only the last trick counts, the best lead keeps the ace for it" with scenarios {
  input = """
    hand N: AS 2H
    hand E: KS 3H
    hand S: QS 4D
    hand W: JS 5D
    last-trick-points: 1
    """
  expected = """
    2 tricks, 1 point, no trumps
    With best play: N+S 1, E+W 0
    {points_legend}

    Trick 1
      N  to play  1: 2H   0: AS

    No cards have been played.

    """
  with_tool(() => {
    expect run_command("", input: input) == CommandResult { stdout: expected }
  })
}

test "one player against three gets exact numbers, with penalties" with scenarios {
  input = """
    suit sa: 8A 7A 6A 5A 4A 3A 2A 1A
    suit sb: 8B 7B 6B 5B 4B 3B 2B 1B
    hand N: 7A 4A 5B 4B
    hand E: 5A 3A 8B 1B
    hand S: 6A 2A 1A 2B
    hand W: 8A 7B 6B 3B
    sides: E / N S W
    trump: none
    follow: suit
    void: any-card
    beat: always
    lead: W
    points -1: 8A 6A 7B
    points -5: 7A
    points -13: 4A 1A 2B
    play: 7B 5B 8B 2B
    play: 3A 6A 8A 4A
    play: 3B 4B 1B 1A
    play: 7A 5A 2A 6B
    """
  expected = """
    4 tricks, -47 points, no trumps
    With best play: E -14, N+S+W -33
    {points_legend}

    Trick 1
      W  7B    -33: 8A 7B   -34: 6B 3B
      N  5B    -33: 5B=4B
      E  8B    -14: 8B
      S  2B    -33: 2B
      E takes it, for -14 points.

    Trick 2
      E  3A ?  -14: 5A 1B   -40: 3A
      S  6A    -7: 6A
      W  8A    -7: 8A
      N  4A ?  -7: 7A   -33: 4A
      W takes it, for -15 points.

    Trick 3
      W  3B    -33: 6B 3B
      N  4B    -33: 4B
      E  1B    -14: 1B
      S  1A    -33: 2A 1A
      N takes it, for -13 points.

    Trick 4
      N  7A    -33: 7A
      E  5A    -14: 5A
      S  2A    -33: 2A
      W  6B    -33: 6B
      N takes it, for -5 points.

    Result: E -14, N+S+W -33
    Mistake in trick 2: E's 3A gave away 26 points. Best was 5A or 1B.
    Mistake in trick 2: N's 4A gave away 26 points. Best was 7A.

    """
  with_tool(() => {
    expect run_command("", input: input) == CommandResult { stdout: expected }
  })
}

test "three players against one get exact numbers, with rewards and penalties" with scenarios {
  input = """
    suit sa: 6A 5A 4A 3A 2A 1A
    suit sb: 6B 5B 4B 3B 2B 1B
    suit sc: 6C 5C 4C 3C 2C 1C
    hand N: 6A 2A 6B 5B
    hand E: 4A 3A 3B 6C
    hand S: 4B 5C 4C 1C
    hand W: 5A 1B 3C 2C
    sides: N E W / S
    trump: sc
    follow: suit-or-trump
    void: any-card
    beat: optional
    lead: S
    points 10: 5A 2A 3C
    points 3: 6B 4B 5C
    points -4: 6A 1B
    points -9: 3B
    trick-points: 2
    last-trick-points: -7
    play: 4B 2C 5B 6C
    play: 3B 5C 1B 6B
    play: 4C 3C 6A 4A
    play: 1C 5A 2A 3A
    """
  expected = """
    4 tricks, 23 points, trump is sc
    With best play: N+E+W 21, S 2
    {points_legend}

    Trick 1
      S  4B ?  2: 4C 1C   -1: 5C   -8: 4B
      W  2C ?  31: 3C   21: 2C   19: 1B
      N  5B ?  21: 6B   18: 5B
      E  6C ?  18: 3B   5: 6C
      E takes it, for 5 points.

    Trick 2
      E  3B    5: 4A=3A 3B
      S  5C    18: 5C 4C   12: 1C
      W  1B    5: 1B 3C
      N  6B    5: 6B
      S takes it, for -5 points.

    Trick 3
      S  4C    18: 4C   -4: 1C
      W  3C    5: 3C
      N  6A    5: 6A 2A
      E  4A    5: 4A=3A
      S takes it, for 8 points.

    Trick 4
      S  1C    18: 1C
      W  5A    5: 5A
      N  2A    5: 2A
      E  3A    5: 3A
      S takes it, for 15 points.

    Result: N+E+W 5, S 18
    Mistake in trick 1: S's 4B gave away 10 points. Best was 4C or 1C.
    Mistake in trick 1: W's 2C gave away 10 points. Best was 3C.
    Mistake in trick 1: N's 5B gave away 3 points. Best was 6B.
    Mistake in trick 1: E's 6C gave away 13 points. Best was 3B.

    """
  with_tool(() => {
    expect run_command("", input: input) == CommandResult { stdout: expected }
  })
}

test "a deal whose cards are all worth the same is still reported in points" with scenarios {
  input = """
    hand N: 6S JH 10D
    hand E: 7S 4D QC
    hand S: 3H 9D 5C
    hand W: 10S AH QD
    sides: N S / E W
    trump: clubs
    follow: suit
    void: any-card
    beat: optional
    lead: N
    points 3: 10S 7S 6S AH JH 3H QD 10D 9D 4D QC 5C
    trick-points: -2
    play: 6S 7S 3H 10S
    play: QD 10D 4D
    """
  expected = """
    3 tricks, 30 points, trump is clubs
    With best play: N+S 10, E+W 20
    {points_legend}

    Trick 1
      N  6S       10: 6S   0: JH 10D
      E  7S       20: 7S
      S  3H ?     10: 5C   0: 3H 9D
      W  10S      30: 10S
      W takes it, for 10 points.

    Trick 2
      W  QD       30: QD   20: AH
      N  10D      0: 10D
      E  4D       30: 4D
      S  to play  0: 9D

    Taken so far: N+S 0, E+W 10
    With best play from here: N+S 0, E+W 30
    Mistake in trick 1: S's 3H gave away 10 points. Best was 5C.

    """
  with_tool(() => {
    expect run_command("", input: input) == CommandResult { stdout: expected }
  })
}

test "points that are all 0 are still reported, from a file with CR LF" with scenarios {
  input = """
    hand N: QH 4H
    hand E: 3D 2D
    hand S: 10D 6D
    hand W: 6S KC
    sides: N S / E W
    trump: none
    follow: suit
    void: any-card
    beat: optional
    lead: N
    points 000: QH
    trick-points: -0
    play: QH 3D 6D KC
    play: 4H 2D 10D 6S

    """
  expected = """
    2 tricks, 0 points, no trumps
    With best play: N+S 0, E+W 0
    {points_legend}

    Trick 1
      N  QH   0: QH=4H
      E  3D   0: 3D=2D
      S  6D   0: 10D=6D
      W  KC   0: 6S KC
      N takes it, for 0 points.

    Trick 2
      N  4H   0: 4H
      E  2D   0: 2D
      S  10D  0: 10D
      W  6S   0: 6S
      N takes it, for 0 points.

    Result: N+S 0, E+W 0
    Nobody gave away a point.

    """
  with_tool(() => {
    expect run_command("", input: input.replace("\n", "\r\n")) == CommandResult { stdout: expected }
  })
}
