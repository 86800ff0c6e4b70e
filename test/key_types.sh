#!/bin/sh
# A program's claim that rests on ours has them proved again for its own type of key. This proves
# one for each type that's given as an argument, or else for the one-byte types.
set -eu

[ $# -gt 0 ] || set -- u8 i8

package=$(pwd)
work=$(mktemp -d)
trap 'rm -rf "$work"' EXIT

stet new "$work/app" tool empty
cd "$work/app"
stet add "$package" local/visited

for key in "$@"; do
  echo "Keys of type $key:"
  cat > src/main.stet <<END
import local/visited { VisitedMap }

pub type Side = left | right
pub type Item = row(Int) | title(Text)
pub data Cell { row: Int, column: Int }

fn idle(edit map: VisitedMap<$key, Int>) {
  claim map.has_same_states(old map)

  map.begin_pass()
  map.abandon_pass()
}

fn draw(edit map: VisitedMap<$key, Int>, keys: [$key]) {
  _ = map.run_pass((edit window) => for key in keys { window.skip(key) })
}

fn main() {
  var map = VisitedMap<$key, Int>.new()
  draw(edit map, [])
  idle(edit map)
}
END
  stet prove --thorough
done
