#!/bin/sh
# Runs the built program on finished deals in points: eight cards with rewards, and ten with
# penalties.
set -e

"$PROGRAM" > report <<'END'
suit spades: AS 10S KS QS JS 9S 8S 7S
suit hearts: AH 10H KH QH JH 9H 8H 7H
suit diamonds: AD 10D KD QD JD 9D 8D 7D
suit clubs: AC 10C KC QC JC 9C 8C 7C
hand N: QS JS 10H JH 10D AC KC 7C
hand E: AS 10S KS 9S AH 8H 7H KD
hand S: 7S QD JD 7D 10C QC JC 8C
hand W: 8S KH QH 9H AD 9D 8D 9C
sides: N S / E W
trump: hearts
follow: suit
void: trump
beat: in-trumps
lead: N
points 11: AS AH AD AC
points 10: 10S 10H 10D 10C
points 4: KS KH KD KC
points 3: QS QH QD QC
points 2: JS JH JD JC
last-trick-points: 10
play: 10H AH 7D KH
play: AS 7S 8S QS
play: KS JC 9H JS
play: 8D 10D KD JD
play: KC 7H 10C 9C
play: 8H 8C QH JH
play: 9D 7C 9S QD
play: QC AD AC 10S
END

diff report - <<'END'
8 tricks, 130 points, trump is hearts
With best play: N+S 20, E+W 110
Each number is the points that the player's side can be sure of, in all, by playing
one of the cards after it. Cards joined by = are equivalent.

Trick 1
  N  10H ?  20: JH   0: QS JS 10H 10D AC KC 7C
  E  AH     130: AH
  S  7D     0: 7S QD JD 7D 10C QC JC 8C
  W  KH     130: KH QH 9H
  E takes it, for 25 points.

Trick 2
  E  AS     130: AS 10S KS 8H=7H KD   110: 9S
  S  7S     0: 7S
  W  8S     130: 8S
  N  QS     0: QS JS
  E takes it, for 14 points.

Trick 3
  E  KS     130: 10S KS 9S   125: KD   116: 8H=7H
  S  JC     0: QD JD 10C QC JC 8C
  W  9H     130: 9H   125: QH
  N  JS     0: JS
  W takes it, for 8 points.

Trick 4
  W  8D ?   130: QH AD 9C   113: 9D=8D
  N  10D    17: 10D
  E  KD     113: KD
  S  JD ?   17: QD   16: JD
  N takes it, for 16 points.

Trick 5
  N  KC     16: JH AC KC 7C
  E  7H     114: 8H=7H
  S  10C    16: 10C QC 8C
  W  9C     114: 9C
  E takes it, for 14 points.

Trick 6
  E  8H     114: 10S 9S 8H
  S  8C     16: QD QC 8C
  W  QH     114: QH
  N  JH     16: JH
  W takes it, for 5 points.

Trick 7
  W  9D ?   114: AD   66: 9D
  N  7C     64: AC 7C
  E  9S     66: 10S 9S
  S  QD     64: QD
  S takes it, for 3 points.

Trick 8
  S  QC     64: QC
  W  AD     66: AD
  N  AC     64: AC
  E  10S    66: 10S
  N takes it, for 45 points.

Result: N+S 64, E+W 66
Mistake in trick 1: N's 10H gave away 20 points. Best was JH.
Mistake in trick 4: W's 8D gave away 17 points. Best was QH or AD or 9C.
Mistake in trick 4: S's JD gave away 1 point. Best was QD.
Mistake in trick 7: W's 9D gave away 48 points. Best was AD.
END

"$PROGRAM" > report <<'END'
suit spades: AS KS QS JS 10S 9S 8S 7S 6S 5S
suit hearts: AH KH QH JH 10H 9H 8H 7H 6H 5H
suit diamonds: AD KD QD JD 10D 9D 8D 7D 6D 5D
suit clubs: AC KC QC JC 10C 9C 8C 7C 6C 5C
hand N: QS JS 5S AH QD 10D 9D 7D QC JC
hand E: 9S 7S 6S KH 6H 5H AD 5D AC 5C
hand S: KS 10S QH 9H 8H 7H KD 6D KC 6C
hand W: AS 8S JH 10H JD 8D 10C 9C 8C 7C
sides: N S / E W
trump: none
follow: suit
void: any-card
beat: optional
lead: N
points -1: AH KH QH JH 10H 9H 8H 7H 6H 5H
points -13: QS
play: QC 5C KC 7C
play: KD 8D 9D 5D
play: 6C 10C JC AC
play: 5H 9H 10H AH
play: QD AD 6D JD
play: 6S 10S 8S 5S
play: QH JH JS 6H
play: 8H 9C 10D KH
play: 7S KS AS QS
play: 8C 7D 9S 7H
END

diff report - <<'END'
10 tricks, -23 points, no trumps
With best play: N+S -7, E+W -16
Each number is the points that the player's side can be sure of, in all, by playing
one of the cards after it. Cards joined by = are equivalent.

Trick 1
  N  QC    -7: AH QD 10D=9D 7D QC=JC   -20: QS   -22: JS 5S
  E  5C    -16: AC 5C
  S  KC    -7: KC 6C
  W  7C    -16: 10C=9C=8C=7C
  S takes it, for 0 points.

Trick 2
  S  KD ?  -7: QH 9H=8H=7H 6D   -8: KD   -9: KS 10S 6C
  W  8D    -15: JD 8D
  N  9D    -8: QD 10D=9D 7D
  E  5D ?  -15: AD   -16: 5D
  S takes it, for 0 points.

Trick 3
  S  6C ?  -7: QH 9H=8H=7H   -8: KS 10S 6D 6C
  W  10C   -15: 10C=9C=8C
  N  JC    -8: JC
  E  AC    -15: AC
  E takes it, for 0 points.

Trick 4
  E  5H ?  -15: 9S 7S=6S AD   -16: 6H=5H   -17: KH
  S  9H    -7: QH 9H=8H=7H
  W  10H   -16: JH=10H
  N  AH    -7: AH
  N takes it, for -4 points.

Trick 5
  N  QD    -7: JS 5S QD 10D=7D   -20: QS
  E  AD    -16: AD
  S  6D    -7: 6D
  W  JD    -16: JD
  E takes it, for 0 points.

Trick 6
  E  6S    -16: 9S 7S=6S KH   -19: 6H
  S  10S   -7: KS 10S
  W  8S    -16: AS 8S
  N  5S    -7: JS 5S   -20: QS
  S takes it, for 0 points.

Trick 7
  S  QH ?  -7: KS 8H=7H   -20: QH
  W  JH    -3: JH
  N  JS    -20: QS JS 10D=7D
  E  6H ?  -3: KH   -16: 6H
  S takes it, for -3 points.

Trick 8
  S  8H ?  -7: KS   -8: 8H=7H
  W  9C ?  -15: AS   -16: 9C=8C
  N  10D   -7: QS 10D=7D
  E  KH    -16: KH
  E takes it, for -2 points.

Trick 9
  E  7S    -16: 9S=7S
  S  KS    -7: KS
  W  AS    -16: AS
  N  QS    -7: QS
  W takes it, for -13 points.

Trick 10
  W  8C    -16: 8C
  N  7D    -7: 7D
  E  9S    -16: 9S
  S  7H    -7: 7H
  W takes it, for -1 point.

Result: N+S -7, E+W -16
Mistake in trick 2: S's KD gave away 1 point. Best was QH or 9H or 8H or 7H or 6D.
Mistake in trick 2: E's 5D gave away 1 point. Best was AD.
Mistake in trick 3: S's 6C gave away 1 point. Best was QH or 9H or 8H or 7H.
Mistake in trick 4: E's 5H gave away 1 point. Best was 9S or 7S or 6S or AD.
Mistake in trick 7: S's QH gave away 13 points. Best was KS or 8H or 7H.
Mistake in trick 7: E's 6H gave away 13 points. Best was KH.
Mistake in trick 8: S's 8H gave away 1 point. Best was KS.
Mistake in trick 8: W's 9C gave away 1 point. Best was AS.
END
