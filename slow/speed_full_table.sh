#!/bin/sh
# Solves a ten-card deal of eight suits, which fills the table. It takes about 30 s on four cores,
# and 1 GB. Run it as `sh slow/speed_full_table.sh tmp/tricks` after a change to the table.
set -e
hard=$(dirname "$0")/../examples/hard
timeout 200 "$1" "$hard/eight_suits.deal" | grep -xF 'With best play: N+S 4, E+W 6'
