#!/bin/sh
# Runs the built program on a hard deal of ten cards, with penalties and one player against three.
set -e

# This limits the processor's seconds, so other scripts can't use them up.
ulimit -t 40
STET_CORES=4 "$PROGRAM" > report <<'END'
hand N: 5S AH 10H QD 10D 8D 5D JC 10C 6C
hand E: AS JS 10S 6S QH 9H 6D KC 8C 5C
hand S: KS 7S KH JH 7H 5H AD KD JD 9D
hand W: QS 9S 8S 8H 6H 7D AC QC 9C 7C
trump: spades
sides: N / E S W
points -11: AS AH AD AC
points -10: KS KH KD KC
points -4: QS QH QD QC
points -3: JS JH JD JC
points -2: 10S 10H 10D 10C
END

diff report - <<'END'
10 tricks, -120 points, trump is spades
With best play: N -40, E+S+W -80
Each number is the points that the player's side can be sure of, in all, by playing
one of the cards after it. Cards joined by = are equivalent.

Trick 1
  N  to play  -40: AH   -51: 5S JC   -52: 10C   -53: QD   -55: 10H   -57: 10D 8D 5D 6C

No cards have been played.
END
