#!/bin/sh
# Runs the built program on deals in points where one player has all the trumps. In the last, that
# player has another card too, so the play makes a difference.
set -e
hard=$(dirname "$0")/../examples/hard

# This limits the processor's seconds, so other scripts can't use them up.
ulimit -t 1

"$PROGRAM" "$hard/all_trumps.deal" > report

diff report - <<'END'
13 tricks, 120 points, trump is spades
With best play: N+S 120, E+W 0
Each number is the points that the player's side can be sure of, in all, by playing
one of the cards after it. Cards joined by = are equivalent.

Trick 1
  N  to play  120: AS KS QS JS 10S 9S=8S=7S=6S=5S=4S=3S=2S

No cards have been played.
END

"$PROGRAM" --short > report <<'END'
hand N: AS KS QS JS 10S 9S 8S 7S 6S 5S 4S 3S 2S
hand E: AH KH 10H 8H 4H 10D 8D 7D 5D 4D 9C 3C 2C
hand S: QH 7H 5H AD KD QD 9D 6D 2D AC 10C 5C 4C
hand W: JH 9H 6H 3H 2H JD 3D KC QC JC 8C 7C 6C
sides: N / E S W
trump: spades
follow: suit
void: any-card
beat: optional
lead: E
points -2: 10S 10H 10D 10C
points -3: JS JH JD JC
points -4: QS QH QD QC
points -10: KS KH KD KC
points -11: AS AH AD AC
play: AH QH JH 2S
END

diff report - <<'END'
13 tricks, -120 points, trump is spades
With best play: N -120, E+S+W 0
Each number is the points that the player's side can be sure of, in all, by playing
one of the cards after it. Cards joined by = are equivalent.
A suit's name stands for any of the player's cards in that suit.

Trick 1
  E  AH       0: hearts diamonds clubs
  S  QH       0: hearts
  W  JH       0: hearts
  N  2S       -120: spades
  N takes it, for -18 points.

Trick 2
  N  to play  -120: spades

Taken so far: N -18, E+S+W 0
With best play from here: N -120, E+S+W 0
Nobody gave away a point.
END

"$PROGRAM" > report <<'END'
hand N: AS KS QS 2S 9H
hand E: AH 4H KD 3D 2C
hand S: QH 7H AD 6D AC
hand W: JH 3H JD KC QC
sides: N / E S W
trump: spades
follow: suit
void: any-card
beat: optional
lead: E
points -2: 10S 10H 10D 10C
points -3: JS JH JD JC
points -4: QS QH QD QC
points -10: KS KH KD KC
points -11: AS AH AD AC
play: 4H 7H
END

diff report - <<'END'
5 tricks, -92 points, trump is spades
With best play: N -92, E+S+W 0
Each number is the points that the player's side can be sure of, in all, by playing
one of the cards after it. Cards joined by = are equivalent.

Trick 1
  E  4H       0: 4H   -3: 3D   -11: AH   -13: KD   -15: 2C
  S  7H       0: 7H   -4: QH
  W  to play  0: 3H   -3: JH

Taken so far: N 0, E+S+W 0
With best play from here: N -92, E+S+W 0
Nobody gave away a point.
END
