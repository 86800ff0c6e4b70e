#!/bin/sh
# A development build, which is what `stet run` makes, checks contracts that a plain build has
# proved. None of those checks may take time for the whole map.
. test/common.sh

# The first two check their own times. The others would take minutes.
for name in crowded long_list closes moves; do
  build "$name" --dev
  timeout 30 "$work/$name"
done
