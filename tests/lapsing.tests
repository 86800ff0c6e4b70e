// What a pass hands back, and what it keeps by skipping a scope or by being abandoned.

import visited { DuplicateKey }
import ./helpers { Counts, count_each, enter_and_count, finish, pass, with_grace }

test "a lapsed entry is handed back once, and starts afresh if its key returns" {
  var map = Counts.new()
  _ = pass(edit map, ["a"])
  expect pass(edit map, []) == "/a=1" and map.get([:key("a")]) is none
  expect pass(edit map, []) == ""
  expect pass(edit map, ["a"]) == "" and map.get([:key("a")]) == 1
}

test "children are handed back before their parent" {
  var map = Counts.new()
  _ = pass(edit map, ["a", "a/x", "a/y"])
  expect pass(edit map, ["b", "b/x"]) == "/a/y=1 /a/x=1 /a=1"
}

test "a scope that has no state isn't handed back, but its contents are" {
  var map = Counts.new()
  map.begin_pass()
  map.enter("group")
  count_each(edit map, ["x"])
  map.leave()
  _ = map.end_pass()
  expect pass(edit map, []) == "/group/x=1"
}

test "a skipped scope keeps its contents for as long as it's skipped" {
  var map = Counts.new()
  _ = pass(edit map, ["a", "a/x", "a/y"])
  for _ in 0..3 {
    map.begin_pass()
    map.skip("a")
    expect map.enter("a") fails DuplicateKey { .. }
    expect finish(edit map) == ""
  }

  expect pass(edit map, ["a", "a/x"]) == "/a/y=1"
  expect map.get([:key("a"), :key("x")]) == 2
}

test "skipping a scope without a key holds its place in the order" {
  var map = Counts.new()
  map.begin_pass()
  map.enter_next()
  count_each(edit map, ["x"])
  map.leave()
  count_each(edit map, ["#1"])
  _ = map.end_pass()

  map.begin_pass()
  map.skip_next()
  count_each(edit map, ["#1"])
  expect finish(edit map) == ""
  expect map.get([:nth(0), :key("x")]) == 1 and map.get([:nth(1)]) == 2
}

test "keeping a scope's contents doesn't cover the children that the pass goes into" {
  var map = Counts.new()
  _ = pass(edit map, ["a", "a/x"])

  map.begin_pass()
  map.keep_contents()
  enter_and_count(edit map, "b")
  count_each(edit map, ["y"])
  map.leave()
  expect finish(edit map) == ""

  map.begin_pass()
  count_each(edit map, ["b"])
  map.keep_contents()
  expect finish(edit map) == "/b/y=1"
}

test "an abandoned pass expires nothing, even in the scopes that it had finished" {
  var map = Counts.new()
  _ = pass(edit map, ["a", "a/x"])
  map.begin_pass()
  count_each(edit map, ["a"])
  map.enter("b")
  map.abandon_pass()
  expect not map.is_in_pass()

  map.begin_pass()
  map.skip("a")
  expect finish(edit map) == "" and map.get([:key("a"), :key("x")]) == 1
}

test "a state that an abandoned pass made is handed back later" {
  var map = Counts.new()
  map.begin_pass()
  enter_and_count(edit map, "a")
  map.abandon_pass()
  expect pass(edit map, []) == "/a=1"
}

test "the root's state never lapses, and clear hands back everything" {
  var map = with_grace(9, 9)
  map.begin_pass()
  _ = map.state(() => 7)
  expect finish(edit map) == ""
  expect map.clear().map(entry => entry.state) == [1, 1, 7]
  expect map.clear().is_empty() and map.get([]) is none
  expect pass(edit map, ["a"]) == "" and map.get([:key("a")]) == 1
}
