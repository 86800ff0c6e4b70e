#!/bin/sh
# A program that says `must only panic explicitly` has to prove each `require` of ours. Those speak
# of private fields, which it can't test, so our claims have to show that its calls are in order.
. test/common.sh

new_importer
cat > src/main.stet <<'END'
must only panic explicitly

import local/visited { VisitedMap }

type Counts = VisitedMap<Text, Int>

fn by_hand(edit map: Counts, names: [Str]) {
  require not map.is_in_pass()

  map.begin_pass()
  for name in names {
    map.enter(name)
    _ = map.state(() => 0)
    map.set_grace(1)
    map.keep_contents()
    map.leave()
  }

  map.enter_next()
  map.skip("a") catch _ {}
  map.skip_next()
  map.scope("b", _ => {})
  map.next_scope(_ => {})
  map.enter_named("a")
  map.skip_named("b") catch _ {}
  map.named_scope("c", _ => {})
  _ = map.path_of_name("a")
  map.leave()
  _ = map.get(map.path())
  _ = map.close(map.path() + [:key("a")])
  map.leave()
  _ = map.end_pass()
  _ = map.close([:key("x")])
  map.begin_pass()
  map.abandon_pass()
  _ = map.clear()
}

// The prover isn't told how a closure is called, so each body begins with a test.
fn by_bodies(edit map: Counts, names: [Str]) {
  require not map.is_in_pass()

  _ = map.run_pass((edit root) => {
    if not root.is_in_pass() { panic("a body runs in a pass") }
    for name in names {
      root.scope(name, (edit inner) => {
        if not inner.is_in_pass() { panic("a body runs in a pass") }
        _ = inner.state(() => 0)
        inner.enter("a")
        inner.leave()
      })
    }

    root.named_scope("a", _ => {}) catch _ {}
    if not root.is_in_pass() { panic("no body abandons the pass") }
    root.scope("a", _ => {}) catch _ {}
    if not root.is_in_pass() { panic("no body abandons the pass") }
    _ = root.close([:key("a")])
    root.skip_next()
  })

  _ = map.clear()
}

fn main() {
  var first = Counts.new()
  by_hand(edit first, ["x", "y"])
  var second = Counts.new()
  by_bodies(edit second, ["x", "y"])
}
END
stet prove
