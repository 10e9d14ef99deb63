#!/bin/sh
# Solves two hard deals in points, each within a minute. Run it on four idle cores, as
# `sh slow/speed_hard_points.sh tmp/tricks`, after a change to the search for points.
set -e
hard=$(dirname "$0")/../examples/hard

timeout 60 "$1" "$hard/hearts.deal" | grep -xF 'With best play: N -19, E+S+W -7'
timeout 60 "$1" "$hard/composed.deal" | grep -xF 'With best play: N+S 58, E+W 62'
