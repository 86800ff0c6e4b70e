#!/bin/sh
# Closes a list's 100,000 rows one by one, in several kinds of pass. That takes well under a second,
# and would take minutes if a close took time for its siblings.
set -eu

work=$(mktemp -d)
trap 'rm -rf "$work"' EXIT

stet build bench/closes.stet -o "$work/closes"
timeout 10 "$work/closes"
