#!/bin/sh
# Runs the built program on a hard deal of ten cards, with penalties and one player against three.
set -e
hard=$(dirname "$0")/../examples/hard

# This limits the processor's seconds, so other scripts can't use them up.
ulimit -t 40
STET_CORES=4 "$PROGRAM" "$hard/one_against_three.deal" > report

diff report - <<'END'
10 tricks, -120 points, trump is spades
With best play: N -40, E+S+W -80
Each number is the points that the player's side can be sure of, in all, by playing
one of the cards after it. Cards joined by = are equivalent.

Trick 1
  N  to play  -40: AH   -51: 5S JC   -52: 10C   -53: QD   -55: 10H   -57: 10D 8D 5D 6C

No cards have been played.
END
