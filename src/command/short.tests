// Whole reports with `--short`.
import server/scenarios { CommandResult, run_command }
import /src/main { legend, points_legend, refused, solo, with_tool }

const suit_legend = "A suit's name stands for any of the player's cards in that suit."

test "--short names whole suits, which are otherwise spelled out" with scenarios {
  input = """
    hand N: KS 7S JD 6D
    hand E: AS QS 8S 9C
    hand S: 6S 2S AH 7C
    hand W: 4S AD 9D 3D
    sides: N S / E W
    trump: hearts
    follow: suit
    void: any-card
    beat: optional
    lead: N
    play: 7S 8S 6S 4S
    play: 9C 7C 9D JD
    play: QS 2S 3D KS
    play: 6D AS AH AD
    """
  short = """
    4 tricks, trump is hearts
    With best play: N+S 2, E+W 2
    {legend}
    {suit_legend}

    Trick 1
      N  7S ?  2: diamonds   1: spades
      E  8S    3: QS=8S   2: AS
      S  6S    1: spades
      W  4S    3: 4S
      E takes it.

    Trick 2
      E  9C    3: AS 9C   2: QS
      S  7C    1: 7C
      W  9D    3: diamonds
      N  JD    1: KS diamonds
      E takes it.

    Trick 3
      E  QS ?  3: AS   2: QS
      S  2S    2: 2S
      W  3D    2: diamonds
      N  KS    2: KS
      N takes it.

    Trick 4
      N  6D    2: 6D
      E  AS    2: AS
      S  AH    2: AH
      W  AD    2: AD
      S takes it.

    Result: N+S 2, E+W 2
    Mistake in trick 1: N's 7S gave away 1 trick. Best was JD or 6D.
    Mistake in trick 3: E's QS gave away 1 trick. Best was AS.

    """
  long = """
    4 tricks, trump is hearts
    With best play: N+S 2, E+W 2
    {legend}

    Trick 1
      N  7S ?  2: JD 6D   1: KS 7S
      E  8S    3: QS=8S   2: AS
      S  6S    1: 6S 2S
      W  4S    3: 4S
      E takes it.

    Trick 2
      E  9C    3: AS 9C   2: QS
      S  7C    1: 7C
      W  9D    3: AD 9D 3D
      N  JD    1: KS JD 6D
      E takes it.

    Trick 3
      E  QS ?  3: AS   2: QS
      S  2S    2: 2S
      W  3D    2: AD 3D
      N  KS    2: KS
      N takes it.

    Trick 4
      N  6D    2: 6D
      E  AS    2: AS
      S  AH    2: AH
      W  AD    2: AD
      S takes it.

    Result: N+S 2, E+W 2
    Mistake in trick 1: N's 7S gave away 1 trick. Best was JD or 6D.
    Mistake in trick 3: E's QS gave away 1 trick. Best was AS.

    """
  with_tool(() => {
    scenarios.write_file("hand.deal", input)
    expect run_command("--short hand.deal") == CommandResult { stdout: short }
    expect run_command("hand.deal") == CommandResult { stdout: long }
  })
}

test "--short uses an invented pack's names, in an unfinished deal" with scenarios {
  input = """
    suit sun: 7S 6S 5S 4S 3S 2S 1S
    suit rain: 7R 6R 5R 4R 3R 2R 1R
    suit fog: 7F 6F 5F 4F 3F 2F 1F
    hand Ann: 6S 3S 1S 6F 4F
    hand Bo: 5R 2R 1R 5F 1F
    hand Cy: 7S 5S 4S 2S 4R
    hand Di: 7R 6R 3R 3F 2F
    sides: Ann Bo / Cy Di
    trump: fog
    follow: suit-or-trump
    void: any-card
    beat: optional
    lead: Ann
    play: 1S 5R 5S 7R
    play: 4S 6R
    """
  expected = """
    5 tricks, trump is fog
    With best play: Ann+Bo 3, Cy+Di 2
    {legend}
    {suit_legend}

    Trick 1
      Ann  1S       3: sun fog
      Bo   5R       3: rain 5F   2: 1F
      Cy   5S       2: 5S=4S 2S   1: 7S
      Di   7R       2: rain fog
      Cy takes it.

    Trick 2
      Cy   4S       2: 4S 2S 4R   1: 7S
      Di   6R ?     2: fog   1: rain
      Ann  to play  4: sun   3: fog

    Taken so far: Ann+Bo 0, Cy+Di 1
    With best play from here: Ann+Bo 4, Cy+Di 1
    Mistake in trick 2: Di's 6R gave away 1 trick. Best was 3F or 2F.

    """
  with_tool(() => {
    expect run_command("--short", input: input) == CommandResult { stdout: expected }
  })
}

test "--short names a suit whose cards are worth different points" with scenarios {
  input = """
    suit spades: AS 10S KS QS JS
    suit hearts: AH 10H KH QH JH
    suit diamonds: AD 10D KD QD JD
    suit clubs: AC 10C KC QC JC
    hand N: KD KC QC
    hand E: AS KS QH
    hand S: AH AD 10D
    hand W: 10S 10H JH
    sides: N S / E W
    trump: spades
    follow: suit
    void: any-card
    beat: optional
    lead: N
    points 11: AS AH AD AC
    points 10: 10S 10H 10D 10C
    points 4: KS KH KD KC
    points 3: QS QH QD QC
    points 2: JS JH JD JC
    last-trick-points: 10
    play: KC QH AH 10H
    play: KD KS 10D JH
    play: AS AD 10S QC
    """
  expected = """
    3 tricks, 93 points, trump is spades
    With best play: N+S 0, E+W 93
    {points_legend}
    {suit_legend}

    Trick 1
      N  KC     0: KD clubs
      E  QH     93: QH   73: spades
      S  AH     0: AH diamonds
      W  10H ?  93: 10S   73: JH   65: 10H
      N takes it, for 28 points.

    Trick 2
      N  KD     28: KD QC
      E  KS     65: spades
      S  10D    28: diamonds
      W  JH     65: 10S JH
      E takes it, for 20 points.

    Trick 3
      E  AS     65: AS
      S  AD     28: AD
      W  10S    65: 10S
      N  QC     28: QC
      E takes it, for 45 points.

    Result: N+S 28, E+W 65
    Mistake in trick 1: W's 10H gave away 28 points. Best was 10S.

    """
  with_tool(() => {
    expect run_command("--short", input: input) == CommandResult { stdout: expected }
  })
}

test "--short may follow the file, and keeps the pack's order" with scenarios {
  input = """
    hand N: AH JH 8H 3H KD KC 10C
    hand E: JS 8S 6H 10D 8D 7C 5C
    hand S: 6S 4S 5H 4H AD 9D 6C
    hand W: QS 5S QH 9H 2H 3D 3C
    sides: N S / E W
    trump: none
    follow: suit
    void: any-card
    beat: optional
    lead: N
    """
  expected = """
    7 tricks, no trumps
    With best play: N+S 5, E+W 2
    {legend}
    {suit_legend}

    Trick 1
      N  to play  5: KD clubs   4: hearts

    No cards have been played.

    """
  with_tool(() => {
    scenarios.write_file("lead.deal", input)
    expect run_command("lead.deal --short") == CommandResult { stdout: expected }
  })
}

test "--short names whole suits in a game of avoiding tricks" with scenarios {
  input = """
    hand N: JS 4S 2D
    hand E: 9S AH JC
    hand S: 8H 10C 3C
    hand W: QS JH 4H
    sides: N / E S W
    trump: none
    follow: any-card
    void: any-card
    beat: optional
    lead: N
    trick-points: -1
    play: 2D JC 8H JH
    play: 4S
    """
  expected = """
    3 tricks, -3 points, no trumps
    With best play: N -3, E+S+W 0
    {points_legend}
    {suit_legend}

    Trick 1
      N  2D       -3: spades 2D
      E  JC       0: 9S AH JC
      S  8H       0: 8H clubs
      W  JH ?     0: QS   -1: hearts
      N takes it, for -1 point.

    Trick 2
      N  4S       -2: spades
      E  to play  -1: AH   -2: 9S

    Taken so far: N -1, E+S+W 0
    With best play from here: N -2, E+S+W -1
    Mistake in trick 1: W's JH gave away 1 point. Best was QS.

    """
  with_tool(() => {
    expect run_command("--short", input: input) == CommandResult { stdout: expected }
  })
}

test "--short adds its legend even if no row is shortened" with scenarios {
  with_tool(() => {
    long = run_command("", input: solo).stdout
    expect run_command(each("--short", "--short -"), input: solo)
      == CommandResult { stdout: long.replace(legend, "{legend}\n{suit_legend}") }
  })
}

test "--short is in the help, and leaves a refusal as it is" with scenarios {
  input = "hand N: AS 2H\nhand E: KS 3H\nhand S: QS 4H\nhand W: JS 5H\nplay: AS 3H\n"
  with_tool(() => {
    expect run_command("--help").stdout.contains("--short  ")
    expect run_command(each("", "--short"), input: input)
      == refused(1, "line 5: E can't play 3H: the rules allow only KS")
  })
}

test "--short still names whole suits under a duty to beat" with scenarios {
  input = """
    hand N: 6S 10H 4H 3C
    hand E: KH 8H 2H KD
    hand S: 9S 6H KC 2C
    hand W: 4S 3S JD 7C
    sides: N S / E W
    trump: spades
    follow: suit
    void: any-card
    beat: always
    lead: N
    play: 4H 8H 6H 3S
    play: JD
    """
  expected = """
    4 tricks, trump is spades
    With best play: N+S 3, E+W 1
    {legend}
    {suit_legend}

    Trick 1
      N  4H ?     3: 3C   2: 6S hearts
      E  8H       2: KH 8H
      S  6H       2: 6H
      W  3S       2: spades
      W takes it.

    Trick 2
      W  JD       2: JD   1: 4S 7C
      N  to play  2: 6S

    Taken so far: N+S 0, E+W 1
    With best play from here: N+S 2, E+W 2
    Mistake in trick 1: N's 4H gave away 1 trick. Best was 3C.

    """
  with_tool(() => {
    expect run_command("--short", input: input) == CommandResult { stdout: expected }
  })
}

test "--short spells out a suit that has an undealt card's name" with scenarios {
  input = """
    suit star: a b c d e f g h
    suit moon: star p q r s t u v w
    hand N: a b p q
    hand E: c d r s
    hand S: e f t u
    hand W: g h v w
    sides: N S / E W
    trump: none
    follow: suit
    void: any-card
    beat: optional
    lead: N
    """
  expected = """
    4 tricks, no trumps
    With best play: N+S 4, E+W 0
    {legend}
    {suit_legend}

    Trick 1
      N  to play  4: a=b moon

    No cards have been played.

    """
  with_tool(() => {
    expect run_command("--short", input: input) == CommandResult { stdout: expected }
  })
}
