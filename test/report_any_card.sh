#!/bin/sh
# Runs the built program on deals of eight and ten cards in which nobody has to follow suit. A search
# that gives up on a player after three cards gets both of them wrong.
set -e

"$PROGRAM" > report <<'END'
hand N: JS 10S JH 5H 3H 4D AC 8C
hand E: 9S 3S QD 9D 6D 5D 3D 3C
hand S: KS 5S KH 10H 8H 10D 7C 6C
hand W: QS 4H 2H 8D 2D KC JC 2C
sides: N S / E W
trump: none
follow: any-card
void: any-card
beat: optional
lead: N
END

diff report - <<'END'
8 tricks, no trumps
With best play: N+S 8, E+W 0
Each number is the tricks that the player's side can be sure of, in all, by playing
one of the cards after it. Cards joined by = are equivalent.

Trick 1
  N  to play  8: JH 5H   7: JS=10S 3H 4D AC   6: 8C

No cards have been played.
END

"$PROGRAM" > report <<'END'
hand N: AS 9S 8S 6S 5S AH KD 6D 5D 4D
hand E: KS 4S 3S 2S KH JH 3H 2H KC 2C
hand S: 10H 9H 7H JD 9D 7D 3D 7C 5C 4C
hand W: QH 8H 5H 4H AD QD 8D QC 8C 3C
sides: N S / E W
trump: spades
follow: any-card
void: any-card
beat: optional
lead: N
END

diff report - <<'END'
10 tricks, trump is spades
With best play: N+S 5, E+W 5
Each number is the tricks that the player's side can be sure of, in all, by playing
one of the cards after it. Cards joined by = are equivalent.

Trick 1
  N  to play  5: KD   4: AS 9S=8S=6S=5S AH 6D=5D=4D

No cards have been played.
END
