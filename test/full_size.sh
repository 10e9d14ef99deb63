#!/bin/sh
# Runs the built program on finished deals of ten and sixteen cards a hand.
set -e
here=$(dirname "$0")

# The spec aims at seconds for ten cards. This one takes less than a tenth of a second.
timeout 10 "$PROGRAM" "$here/../examples/weather.deal" > ten
grep -E '^(With best play|Result|Mistake)' ten > summary
diff summary - <<'END'
With best play: Ann+Bo 1, Cy+Di 9
Result: Ann+Bo 3, Cy+Di 7
Mistake in trick 2: Cy's 3S gave away 1 trick. Best was 10W or 6W or 5W or 1W.
Mistake in trick 6: Di's 3F gave away 1 trick. Best was 10F.
END

"$PROGRAM" "$here/largest.deal" > sixteen
grep -E '^(With best play|Result|Mistake)' sixteen > summary
diff summary - <<'END'
With best play: N+S 10, E+W 6
Result: N+S 12, E+W 4
Mistake in trick 5: W's 16R gave away 1 trick. Best was 8R or 4R or 2R or 1R.
Mistake in trick 15: W's 10F gave away 1 trick. Best was 16F.
END

# No plain search reaches this size. But the search counts only the first side's tricks, so naming
# the other side first checks every card's number against a separate count of the opponents'.
{ cat "$here/largest.deal"; echo 'sides: E W / N S'; } | "$PROGRAM" > swapped
grep '^  ' sixteen > turns
grep '^  ' swapped | diff turns -
