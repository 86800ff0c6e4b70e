#!/bin/sh
# Adds the package to a new program, and runs the README's examples there. That program has no
# claims of its own, so its `stet prove` has to pass with nothing to prove, which a `proved require`
# on a `pub` function of ours would prevent.
. test/common.sh

new_importer

# Takes an example's number, and what it should print.
check_example() {
  awk -v wanted="$1" '/^```/ { inside = /stet/ && ++count == wanted; next } inside' \
    "$package/README.md" > src/main.stet
  stet prove > "$work/report" 2>&1 || { cat "$work/report"; exit 1; }
  if grep '^Proved' "$work/report"; then exit 1; fi
  test "$(stet run src/main.stet)" = "$2"
}

check_example 1 "/search closed after 2 frames"
check_example 2 "/left/@doc is scrolled to 30
/right/@doc is scrolled to 40"
check_example 3 "/report/scroll was at 40"
