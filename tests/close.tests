// Closing a scope without waiting for it to lapse.

import sim
import visited { DuplicateKey, VisitedMap, path_text }
import ./helpers {
  Counts, Texture, describe, find, finish, go, leave_all, make, panics, pass, place_of, steps,
  visit,
}

fn close(edit map: Counts, path: Str) -> Text { describe(map.close(steps(path))) }

// Returns a map that has /docs/a = 1 with a grace of 100, /docs/a/scroll = 40, /docs/a/@find = 5
// and /docs/b = 2.
fn two_docs() -> Counts {
  var map = Counts.new()
  map.begin_pass()
  make(edit map, "docs/a", 1)
  map.set_grace(100)
  make(edit map, "scroll", 40)
  map.leave()
  make(edit map, "@find", 5)
  for _ in 0..2 { map.leave() }
  make(edit map, "b", 2)
  leave_all(edit map)
  expect finish(edit map) == ""
  map
}

const all_of_a = "/docs/a/@find=5 /docs/a/scroll=40 /docs/a=1"

test "closing a scope between passes returns everything inside it, just once" {
  var map = two_docs()
  expect close(edit map, "/docs/a") == all_of_a
  expect map.path_of_name("find") is none and map.get(steps("/docs/a/scroll")) is none
  expect close(edit map, "/docs/a") == ""
  expect describe(map.clear()) == "/docs/b=2"
}

test "a closed scope starts afresh, with no state and no grace" {
  var map = two_docs()
  _ = close(edit map, "/docs/a")
  map.begin_pass()
  make(edit map, "docs/a", 9)
  map.leave()
  go(edit map, "b")
  leave_all(edit map)
  expect finish(edit map) == ""
  expect pass(edit map, ["docs/b"]) == "/docs/a=9"
}

test "a scope can be closed inside one that's skipped" {
  var map = two_docs()
  map.begin_pass()
  map.skip("docs")
  expect close(edit map, "/docs/b") == "/docs/b=2"
  expect finish(edit map) == "" and map.get(steps("/docs/a/scroll")) == 40
}

test "a scope can be closed by the pass that has just drawn it" {
  var map = two_docs()
  map.begin_pass()
  map.enter("docs")
  visit(edit map, "b")
  expect close(edit map, "/docs/b") == "/docs/b=2"
  map.skip("a")
  leave_all(edit map)
  expect finish(edit map) == "" and map.get(steps("/docs/b")) is none
}

test "abandoning the pass doesn't undo a close" {
  var map = two_docs()
  map.begin_pass()
  expect close(edit map, "/docs/b") == "/docs/b=2"
  map.abandon_pass()
  expect describe(map.clear()) == all_of_a
}

// Returns those documents, in a pass that has entered /docs/a.
fn editing_a() -> Counts {
  var map = two_docs()
  map.begin_pass()
  go(edit map, "docs/a")
  map
}

test "closing a scope that's still open panics" {
  sim.allow_panics(1)
  path = each("/docs/a", "/docs", "/")
  expect panics((edit map) => {
    map = editing_a()
    _ = close(edit map, path)
  })
}

test "a scope can be closed inside an open one, or beside it" {
  (path, closed) =
    each(("/docs/a/scroll", "/docs/a/scroll=40"), ("/docs/b", "/docs/b=2"), ("/a", ""))
  var map = editing_a()
  expect close(edit map, path) == closed
}

test "closing a scope without a key doesn't renumber its siblings" {
  var map = Counts.new()
  map.begin_pass()
  for state in 10..=12 {
    make(edit map, "#0", state)
    map.leave()
  }

  expect finish(edit map) == ""
  expect close(edit map, "/#1") == "/#1=11"

  map.begin_pass()
  for state in [10, -1, 12] {
    expect find(edit map, "#0") == state
    map.leave()
  }

  expect finish(edit map) == ""
}

test "a pass goes on numbering after it closes a scope without a key" {
  var map = Counts.new()
  map.begin_pass()
  map.skip_next()
  expect close(edit map, "/#0") == ""
  map.enter_next()
  expect map.path() == [:nth(1)]
}

test "closing the empty path between passes clears the map" {
  var map = two_docs()
  map.begin_pass()
  _ = map.state(() => 7)
  map.abandon_pass()
  expect close(edit map, "/") == "/docs/b=2 {all_of_a} /=7"
  expect map.clear().is_empty() and map.path_of_name("find") is none
}

test "closing a path that no scope has changes nothing" {
  var map = two_docs()
  expect close(edit map, each("/a", "/@find", "/docs/a/find", "/docs/b/x", "/docs/#0")) == ""
  expect describe(map.clear()) == "/docs/b=2 {all_of_a}"
}

test "closing a scope isn't a visit to those around it" {
  var map = two_docs()
  map.begin_pass()
  expect close(edit map, "/docs/b") == "/docs/b=2"
  expect finish(edit map) == all_of_a
}

test "closing a visited scope doesn't hide a sibling that the pass misses" {
  is_from_inside_a_sibling = each(false, true)
  var map = two_docs()
  map.begin_pass()
  map.enter("docs")
  map.skip("a")
  if is_from_inside_a_sibling { map.enter("c") }
  expect close(edit map, "/docs/a") == all_of_a
  leave_all(edit map)
  expect finish(edit map) == "/docs/b=2"
}

test "a scope that's closed after the pass has missed it isn't handed back again" {
  var map = two_docs()
  map.begin_pass()
  visit(edit map, "docs")
  expect close(edit map, each("/docs/b", "/docs")).starts_with("/docs/b=2")

  // A new scope may take the closed one's memory.
  make(edit map, "other", 3)
  leave_all(edit map)
  expect finish(edit map) == "" and map.get(steps("/other")) == 3
}

test "a named scope is closed where it is now, and not with its old parent" {
  var map = two_docs()
  map.begin_pass()
  visit(edit map, "docs/b/@find")
  expect close(edit map, "/docs/a/@find") == ""
  expect close(edit map, "/docs/a") == "/docs/a/scroll=40 /docs/a=1"
  expect place_of(map, "find") == "/docs/b/@find"
  expect close(edit map, "/docs/b") == "/docs/b/@find=5 /docs/b=2"
  expect finish(edit map) == ""
}

test "a key that the pass has used is still reported once its scope is closed" {
  is_abandoned = each(false, true)
  var map = two_docs()
  map.begin_pass()
  map.enter("docs")
  visit(edit map, "b")
  expect close(edit map, "/docs/b") == "/docs/b=2"
  refusal = DuplicateKey { path: steps("/docs/b") }
  expect map.enter("b") fails refusal
  expect map.skip("b") fails refusal
  expect map.scope("b", _ => panic("this body isn't run")) fails refusal

  // It's only used up as a key, in that scope, and for that pass.
  visit(edit map, "@b/b")
  if is_abandoned {
    map.abandon_pass()
  } else {
    leave_all(edit map)
    expect finish(edit map) == ""
  }

  map.begin_pass()
  make(edit map, "docs/b", 9)
}

test "a name that the pass has used is still reported once its scope is closed" {
  closed = each("/docs/a/@find", "/docs/a", "/docs")
  is_abandoned = each(false, true)
  var map = two_docs()
  map.begin_pass()
  visit(edit map, "docs/a/@find")
  _ = close(edit map, closed)
  map.enter("other")
  expect map.enter_named("find") fails DuplicateKey { path: steps("/other/@find") }
  expect map.skip_named("find") fails DuplicateKey { .. }
  expect map.path_of_name("find") is none

  if is_abandoned {
    map.abandon_pass()
  } else {
    leave_all(edit map)
    _ = finish(edit map)
  }

  map.begin_pass()
  make(edit map, "@find", 9)
}

test "a key or a name that the pass hasn't used starts afresh in the pass that closes it" {
  var map = two_docs()
  map.begin_pass()
  map.enter("docs")
  expect close(edit map, "/docs/b") == "/docs/b=2"
  make(edit map, "b", 8)
  map.leave()

  // This only carries the name along.
  map.skip("a")
  expect close(edit map, "/docs/a") == all_of_a
  make(edit map, "@find", 9)
  leave_all(edit map)
  expect finish(edit map) == ""
}

test "closing a scope that's absent within its grace frees the names inside it" {
  var map = Counts.new()
  map.begin_pass()
  make(edit map, "a", 1)
  map.set_grace(5)
  make(edit map, "@n", 2)
  leave_all(edit map)
  expect finish(edit map) == ""
  expect pass(edit map, []) == ""
  expect close(edit map, "/a") == "/a/@n=2 /a=1" and map.path_of_name("n") is none

  map.begin_pass()
  make(edit map, "@n", 9)
  map.leave()
  expect finish(edit map) == ""
  expect pass(edit map, []) == "/@n=9"
}

test "a state that can't be copied comes back from a close, in a body too" {
  var map = VisitedMap<Text, Texture>.new()
  lapsed = map.run_pass((edit window) => {
    window.scope("doc", (edit doc) => { _ = doc.state(() => Texture { id: 9 }) })
    closed = window.close([:key("doc")])
    expect closed.map(entry => "{path_text(entry.path)}={entry.state.id}") == ["/doc=9"]
  })

  expect lapsed.is_empty() and map.clear().is_empty()
}
