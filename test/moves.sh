#!/bin/sh
# Moves 100,000 named rows between two lists ten times, and then one of them 100,000 times. That
# takes well under a second, and would take minutes if a move took time for its siblings.
set -eu

work=$(mktemp -d)
trap 'rm -rf "$work"' EXIT

stet build bench/moves.stet -o "$work/moves"
timeout 10 "$work/moves"
