#!/bin/sh
# Runs the README's commands as they're shown, and then its other examples in the program that they
# make. That program has no claims of its own, so its `stet prove` has to pass with nothing to prove,
# which a `proved require` on a `pub` function of ours would prevent.
. test/common.sh

# Prints one of the README's blocks of code. Takes its language, and its number among those.
block() {
  awk -v fence="\`\`\`$1" -v wanted="$2" \
    '/^```/ { inside = $0 == fence && ++count == wanted; next } inside' "$package/README.md"
}

# Takes what the program should print.
check_program() {
  stet prove > "$work/report" 2>&1 || { cat "$work/report"; exit 1; }
  if grep '^Proved' "$work/report"; then exit 1; fi
  test "$(stet run src/main.stet)" = "$1"
}

# The commands make a temporary folder, and leave this script in the program's.
export TMPDIR="$work"
block sh 1 > "$work/commands"
. "$work/commands" > "$work/printed"
test "$(tail -n 1 "$work/printed")" = "/search closed after 2 frames"
check_program "/search closed after 2 frames"

block stet 1 > src/main.stet
check_program "/left/@doc is scrolled to 30
/right/@doc is scrolled to 40"

block stet 2 > src/main.stet
check_program "/report/scroll was at 40"
