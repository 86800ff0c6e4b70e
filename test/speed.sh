#!/bin/sh
# Closes and moves rows that have 100,000 siblings. Each program takes well under a second, and would
# take minutes if a close or a move took time for the row's siblings.
. test/common.sh

for name in closes moves; do
  build "$name"
  timeout 10 "$work/$name"
done
