#!/bin/sh
# Tries the built program, $PROGRAM, on real files and pipes. It runs in an empty folder.
set -e
examples=$(dirname "$0")/../examples

"$PROGRAM" "$examples/squeeze.deal" > from-file
grep -qxF "Mistake in trick 1: North's JS gave away 1 trick. Best was KH." from-file
cat "$examples/squeeze.deal" | "$PROGRAM" | diff from-file -

code=0
sed 's/play: AC/play: AS/' "$examples/squeeze.deal" | "$PROGRAM" > out 2> err || code=$?
test "$code" = 1
test ! -s out
grep -qxF "tricks: line 8: it's South's turn, and South doesn't hold AS" err
