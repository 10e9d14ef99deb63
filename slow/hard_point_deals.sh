#!/bin/sh
# Solves two hard deals in points, each within a minute. Run it on four idle cores, as
# `sh slow/hard_point_deals.sh tmp/tricks`, after a change to the search for points.
set -e

# Thirteen cards of Hearts, with one player against three.
timeout 60 "$1" <<'END' | grep -xF 'With best play: N -19, E+S+W -7'
hand N: 8S 4S JH 9H 8H 5H 4H 2H QD 9D 6D 10C 4C
hand E: AS JS 7S 3S QH 6H 3H 7D 3D AC QC 6C 2C
hand S: KS QS 10S 9S 6S 5S 2S KH KD 10D 8D KC 5C
hand W: AH 10H 7H AD JD 5D 4D 2D JC 9C 8C 7C 3C
lead: S
sides: N / E S W
points -1: AH KH QH JH 10H 9H 8H 7H 6H 5H 4H 3H 2H
points -13: QS
END

# A composed deal, where each hand has two suits and the ranks alternate. NOTES.md aims for 10 s,
# which the search is still far from.
timeout 60 "$1" <<'END' | grep -xF 'With best play: N+S 58, E+W 62'
hand N: AS QS 10S 8S 6S KC JC 9C 7C 5C
hand E: KS JS 9S 7S 5S AH QH 10H 8H 6H
hand S: KH JH 9H 7H 5H AD QD 10D 8D 6D
hand W: KD JD 9D 7D 5D AC QC 10C 8C 6C
points 11: AS AH AD AC
points 10: KS KH KD KC
points 4: QS QH QD QC
points 3: JS JH JD JC
points 2: 10S 10H 10D 10C
END
