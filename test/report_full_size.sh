#!/bin/sh
# Runs the built program on finished deals of ten and sixteen cards a hand.
set -e
here=$(dirname "$0")

# The spec aims at seconds for ten cards. This one takes less than a tenth of a second.
timeout 10 "$PROGRAM" "$here/../examples/weather.deal" > ten
grep -E '^(With best play|Result|Mistake)' ten > summary
diff summary - <<'END'
With best play: Ann+Bo 1, Cy+Di 9
Result: Ann+Bo 3, Cy+Di 7
Mistake in trick 2: Cy's 3S gave away 1 trick. Best was 10W or 6W or 5W or 1W.
Mistake in trick 6: Di's 3F gave away 1 trick. Best was 10F.
END

"$PROGRAM" "$here/largest.deal" > sixteen
grep -E '^(With best play|Result|Mistake)' sixteen > summary
diff summary - <<'END'
With best play: N+S 10, E+W 6
Result: N+S 12, E+W 4
Mistake in trick 5: W's 16R gave away 1 trick. Best was 8R or 4R or 2R or 1R.
Mistake in trick 15: W's 10F gave away 1 trick. Best was 16F.
END

# Short rows change nothing else, and every row keeps its player, card, mark and numbers.
"$PROGRAM" --short "$here/largest.deal" > short
grep -qE '^  .*: (sun|rain|wind|fog)' short
without_choices() { sed -E '/^  /s/: [^:]*(   |$)/: /g' "$1"; }
without_choices sixteen > numbers
without_choices short | sed 5d | diff numbers -

# No plain search reaches this size. But the search counts only the first side's tricks, so naming
# the other side first checks every card's number against a separate count of the opponents'.
{ cat "$here/largest.deal"; echo 'sides: E W / N S'; } | "$PROGRAM" > swapped
grep '^  ' sixteen > turns
grep '^  ' swapped | diff turns -

# Where every trick is the same reward, a deal in points is as quick as one in tricks.
{ cat "$here/largest.deal"; echo 'trick-points: 1000'; } | timeout 100 "$PROGRAM" > thousands
grep -qxF 'With best play: N+S 10000, E+W 6000' thousands
grep -qxF 'Result: N+S 12000, E+W 4000' thousands

# These have the most points that a deal can, either way. North leads, and nobody can follow.
for points in 1000 -1000; do
  for player in N E S W; do
    cards=$(seq -s ' ' -f "%g$player" 16 -1 1)
    printf 'suit %s: %s\nhand %s: %s\n' "$player" "$cards" "$player" "$cards"
    echo "points $points: $cards"
  done > most
  printf 'trick-points: %s\nlast-trick-points: %s\n' "$points" "$points" >> most
  "$PROGRAM" most > report
  grep -qxF "16 tricks, $((81 * points)) points, no trumps" report
  grep -qxF "With best play: N+S $((81 * points)), E+W 0" report
done
