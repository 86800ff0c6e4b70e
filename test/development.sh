#!/bin/sh
# A development build, which is what `stet run` makes, checks contracts that a plain build has
# proved. None of those checks may take time for the whole map.
set -eu

work=$(mktemp -d)
trap 'rm -rf "$work"' EXIT

stet build bench/long_list.stet --dev -o "$work/long_list"
"$work/long_list"
