// Grace periods, and what an abandoned pass does to them.

import ./helpers { Counts, finish, make, pass, steps, with_grace }

test "a scope and its contents survive exactly as many missed passes as its grace" {
  grace = each(0..4)
  var map = with_grace(grace, 0)
  for _ in 0..grace { expect pass(edit map, []) == "" }
  expect pass(edit map, []) == "/a/x=1 /a=1"
}

test "a visit starts the grace period again" {
  var map = with_grace(1, 0)
  for _ in 0..3 {
    expect pass(edit map, []) == ""
    expect pass(edit map, ["a", "a/x"]) == ""
  }

  expect map.get([:key("a"), :key("x")]) == 4
}

test "a scope's grace isn't used up while its parent is skipped or absent" {
  var map = with_grace(1, 1)
  expect pass(edit map, []) == ""
  map.begin_pass()
  map.skip("a")
  expect finish(edit map) == ""
  expect pass(edit map, ["a"]) == ""
  expect pass(edit map, ["a"]) == "/a/x=1"
}

test "a scope lapses with its parent, whatever its own grace" {
  var map = with_grace(0, 5)
  expect pass(edit map, []) == "/a/x=1 /a=1"
}

test "the largest grace doesn't overflow" {
  var map = with_grace(Int.max_value(), 0)
  for _ in 0..3 { expect pass(edit map, []) == "" }
}

test "an abandoned pass uses up no grace" {
  var map = with_grace(1, 0)
  for _ in 0..3 {
    map.begin_pass()
    map.abandon_pass()
  }

  expect pass(edit map, []) == ""
  expect pass(edit map, []) == "/a/x=1 /a=1"
}

// Returns a map that has just /a = 1, with this grace.
fn lone_entry(grace: Int) -> Counts {
  var map = Counts.new()
  map.begin_pass()
  make(edit map, "a", 1)
  map.set_grace(grace)
  map.leave()
  expect finish(edit map) == ""
  map
}

test "a grace that an abandoned pass lowered stays lowered" {
  var map = lone_entry(grace: 9)
  map.begin_pass()
  map.enter("a")
  map.set_grace(0)
  map.abandon_pass()
  expect pass(edit map, []) == "/a=1"
}

test "a visit in an abandoned pass starts the grace period again" {
  var map = lone_entry(grace: 1)
  expect pass(edit map, []) == ""
  map.begin_pass()
  map.skip("a")
  map.abandon_pass()
  expect pass(edit map, []) == ""
  expect pass(edit map, []) == "/a=1"
}

test "editing an absent scope's state doesn't lengthen its grace period" {
  var map = lone_entry(grace: 2)
  expect pass(edit map, []) == ""
  if edit map.get(steps("/a")) is some(state) { state = 40 }
  expect pass(edit map, []) == ""
  expect pass(edit map, []) == "/a=40"
}
