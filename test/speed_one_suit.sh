#!/bin/sh
# Runs the built program on a ten-card deal of one suit, with no trumps.
set -e
hard=$(dirname "$0")/../examples/hard

# This limits the processor's seconds, so other scripts can't use them up. The deal needs under one.
ulimit -t 15
"$PROGRAM" "$hard/one_suit.deal" > report

diff report - <<'END'
10 tricks, no trumps
With best play: N+E+S 6, W 4
Each number is the tricks that the player's side can be sure of, in all, by playing
one of the cards after it. Cards joined by = are equivalent.

Trick 1
  N  13A      6: 39A 36A 23A 19A=18A 16A=15A 13A=12A 3A
  E  29A      6: 38A 30A=29A=28A 26A 17A 9A=8A 5A 2A
  S  4A       6: 24A 21A=20A 14A 11A=10A 7A 4A 1A   5: 40A
  W  35A      4: 37A 35A=34A=33A=32A=31A 22A 6A   3: 27A 25A
  W takes it.

Trick 2
  W  25A ?    4: 37A 34A=33A=32A=31A 22A 6A   3: 27A 25A
  N  15A      7: 19A=18A 16A=15A 12A 3A   6: 39A 36A 23A
  E  2A ?     7: 30A=28A 26A   6: 38A 17A 9A=8A 5A 2A
  S  10A      6: 40A 24A 21A=20A 14A 11A=10A 7A 1A
  W takes it.

Trick 3
  W  31A      4: 37A 34A=33A=32A=31A 27A 22A 6A
  N  36A      6: 39A 36A 23A 19A=18A 16A 12A 3A
  E  38A ?    6: 30A=28A 26A 17A 9A=8A 5A   5: 38A
  S  40A ?    5: 24A 21A=20A 14A 11A 7A 1A   4: 40A
  S takes it.

Trick 4
  S  14A      4: 24A 21A=20A 14A 11A 7A 1A
  W  34A      6: 37A=34A=33A=32A 22A   5: 27A 6A
  N  23A      4: 39A 23A 19A=18A 16A 12A 3A
  E  26A      4: 30A=28A 26A 17A 9A=8A 5A
  W takes it.

Trick 5
  W  27A      6: 37A=33A=32A 27A 6A   5: 22A
  N  to play  4: 39A 19A=18A 16A=12A 3A

Taken so far: N+E+S 1, W 3
With best play from here: N+E+S 4, W 6
Mistake in trick 2: W's 25A gave away 1 trick. Best was 37A or 34A or 33A or 32A or 31A or 22A or 6A.
Mistake in trick 2: E's 2A gave away 1 trick. Best was 30A or 28A or 26A.
Mistake in trick 3: E's 38A gave away 1 trick. Best was 30A or 28A or 26A or 17A or 9A or 8A or 5A.
Mistake in trick 3: S's 40A gave away 1 trick. Best was 24A or 21A or 20A or 14A or 11A or 7A or 1A.
END
