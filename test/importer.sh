#!/bin/sh
# Adds the package to a new program, and runs the README's example there. That program has no claims
# of its own, so its `stet prove` has to pass too, which a `proved require` on a `pub` function of
# ours could prevent.
set -eu

package=$(pwd)
work=$(mktemp -d)
trap 'rm -rf "$work"' EXIT

stet new "$work/app" tool empty
cd "$work/app"
stet add "$package" local/visited
sed -n '/^```stet$/,/^```$/p' "$package/README.md" | grep -v '^```' > src/main.stet
stet prove
test "$(stet run src/main.stet)" = "/search closed after 2 frames"
