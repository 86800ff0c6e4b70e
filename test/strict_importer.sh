#!/bin/sh
# A program that says `must only panic explicitly` has to prove each `require` of ours. Those speak
# of private fields, which it can't test, so our claims have to show that its calls are in order.
set -eu

package=$(pwd)
work=$(mktemp -d)
trap 'rm -rf "$work"' EXIT

stet new "$work/app" tool empty
cd "$work/app"
stet add "$package" local/visited
cat > src/main.stet <<'END'
must only panic explicitly

import local/visited { VisitedMap }

fn main() {
  var map = VisitedMap<Text, Int>.new()
  map.begin_pass()
  map.enter("a")
  map.leave()
  _ = map.end_pass()
}
END
stet prove
