// The calls that run a body, and what happens when that fails.

import visited { DuplicateKey, Lapsed }
import ./helpers {
  Counts, GaveUp, count_each, describe, find, finish, leave_all, make, pass, steps, with_grace,
}

test "run_pass, scope and next_scope do the entering and leaving" {
  var map = Counts.new()
  _ = pass(edit map, ["old"])
  lapsed = map.run_pass((edit root) => {
    path = root.scope("a", (edit outer) => outer.next_scope((edit inner) => inner.path()))
    expect path == [:key("a"), :nth(0)] and root.path().is_empty()
  })

  expect lapsed == [Lapsed { path: [:key("old")], state: 1 }] and not map.is_in_pass()
}

test "a failure that reaches run_pass abandons the pass" {
  var map = Counts.new()
  _ = pass(edit map, ["a", "b"])
  expect map.run_pass((edit root) => count_each(edit root, ["a", "a"])) fails DuplicateKey { .. }
  expect not map.is_in_pass() and map.get([:key("b")]) == 1
}

test "a scope whose body fails is left, and keeps what the body hadn't reached" {
  var map = with_grace(0, 0)
  lapsed = map.run_pass((edit root) => {
    expect root.scope("a", (edit outer) => {
      outer.enter("by hand")
      fail GaveUp {}
    }) fails GaveUp {}

    expect root.path().is_empty()
  })

  expect lapsed.is_empty() and map.get([:key("a"), :key("x")]) == 1
}

// Runs `body` in the scope "a", or in the next scope that has no key.
fn in_scope<E>(edit map: Counts, is_keyed: Bool, body: fn(edit Counts) fails E) {
  if is_keyed { map.scope("a", body) } else { map.next_scope(body) }
}

test "a failed body keeps its scope's contents, and those of the scopes that it left open" {
  is_keyed = each(true, false)
  var map = Counts.new()
  map.begin_pass()
  in_scope(edit map, is_keyed, (edit outer) => {
    count_each(edit outer, ["x"])
    outer.enter("b")
    count_each(edit outer, ["y"])
    outer.enter("c")
    count_each(edit outer, ["z"])
    for _ in 0..2 { outer.leave() }
  })

  _ = map.end_pass()

  map.begin_pass()
  expect in_scope(edit map, is_keyed, (edit outer) => {
    outer.enter("b")
    outer.enter("c")
    fail GaveUp {}
  }) fails GaveUp {}

  expect map.path().is_empty()
  expect finish(edit map) == "" and map.clear().size == 3
}

test "a failed body doesn't keep its scope's siblings, or what it missed in a scope that it left" {
  is_keyed = each(true, false)
  var map = Counts.new()
  map.begin_pass()
  count_each(edit map, ["sibling"])
  in_scope(edit map, is_keyed, (edit outer) => {
    outer.scope("b", (edit inner) => count_each(edit inner, ["x"]))
  })

  _ = map.end_pass()

  map.begin_pass()
  expect in_scope(edit map, is_keyed, (edit outer) => {
    outer.scope("b", _ => {})
    fail GaveUp {}
  }) fails GaveUp {}

  expect finish(edit map) == if is_keyed { "/a/b/x=1 /sibling=1" } else { "/#0/b/x=1 /sibling=1" }
}

test "a body may abandon the pass and then fail, at any depth" {
  depth = each(0..3)
  var map = with_grace(0, 0)
  expect map.run_pass((edit root) => abandon_and_fail(edit root, depth)) fails GaveUp {}
  expect not map.is_in_pass()
  expect pass(edit map, []) == "/a/x=1 /a=1"
}

fn abandon_and_fail(edit map: Counts, depth: Int) {
  if depth == 0 {
    map.abandon_pass()
    fail GaveUp {}
  }

  in_scope(edit map, depth == 1, (edit inner) => abandon_and_fail(edit inner, depth - 1))
}

test "the body of a repeated key isn't run" {
  var map = Counts.new(), runs = 0
  map.begin_pass()
  map.scope("a", _ => { runs += 1 })
  expect map.scope("a", _ => { runs += 1 }) fails DuplicateKey { path: [:key("a")] }
  expect runs == 1 and map.path().is_empty()
}

test "a failed row without a key keeps its contents and its place in the order" {
  var map = Counts.new()
  map.begin_pass()
  make(edit map, "#0/x", 1)
  leave_all(edit map)
  make(edit map, "#1", 2)
  map.leave()
  expect finish(edit map) == ""

  map.begin_pass()
  expect map.next_scope(_ => fail GaveUp {}) fails GaveUp {}
  expect find(edit map, "#1") == 2 and map.path() == steps("/#1")
  map.leave()
  expect finish(edit map) == "" and map.get(steps("/#0/x")) == 1
}

test "a copy that's made inside a body can abandon its pass and carry on by itself" {
  var map = Counts.new()
  map.begin_pass()
  var snapshot = map.scope("a", (edit inner) => {
    _ = inner.state(() => 1)
    copy inner
  })

  snapshot.abandon_pass()
  expect pass(edit snapshot, []) == "/a=1"
  expect finish(edit map) == "" and map.get([:key("a")]) == 1
}

test "a body that puts back its own copy undoes what it closed and made since" {
  var map = Counts.new()
  map.begin_pass()
  make(edit map, "doc", 1)
  map.leave()
  expect finish(edit map) == ""

  lapsed = map.run_pass((edit root) => {
    saved = copy root
    expect describe(root.close(steps("/doc"))) == "/doc=1"
    make(edit root, "new", 2)
    root.leave()
    root = saved
  })

  expect describe(lapsed) == "/doc=1" and map.clear().is_empty()
}
