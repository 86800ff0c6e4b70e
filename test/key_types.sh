#!/bin/sh
# A program's claim that rests on ours has them proved again for its own types, and without the
# searches that are saved in proofs/found. This proves one for the type of key that's given as an
# argument, or else for the one-byte keys, and for Text keys with a record as the state.
. test/common.sh

new_importer

# Takes the types of the key and of the state.
prove_claim() {
  echo "Keys of type $1, and states of type $2:"
  cat > src/main.stet <<END
import local/visited { VisitedMap }

pub type Side = left | right
pub type Item = row(Int) | title(Text)
pub data Cell { row: Int, column: Int }
pub data Panel { frames_shown: Int = 0 }

fn idle(edit map: VisitedMap<$1, $2>) {
  claim map.has_same_states(old map)

  map.begin_pass()
  map.abandon_pass()
}

fn draw(edit map: VisitedMap<$1, $2>, keys: [$1]) {
  _ = map.run_pass((edit window) => for key in keys { window.skip(key) })
}

fn main() {
  var map = VisitedMap<$1, $2>.new()
  draw(edit map, [])
  idle(edit map)
}
END
  stet prove --thorough
}

if [ $# -gt 0 ]; then
  prove_claim "$1" Int
else
  prove_claim u8 Int
  prove_claim i8 Int
  prove_claim Text Panel
fi
