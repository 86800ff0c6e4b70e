// Grace periods, and what an abandoned pass does to them.

import ./helpers { Counts, finish, make, pass, steps }

// Returns a map that has just /a = 1, with this grace.
fn lone_entry(grace: Int) -> Counts {
  var map = Counts.new()
  map.begin_pass()
  make(edit map, "a", 1)
  map.set_grace(grace)
  map.leave()
  expect finish(edit map) == ""
  map
}

test "a grace that an abandoned pass lowered stays lowered" {
  var map = lone_entry(grace: 9)
  map.begin_pass()
  map.enter("a")
  map.set_grace(0)
  map.abandon_pass()
  expect pass(edit map, []) == "/a=1"
}

test "a visit in an abandoned pass starts the grace period again" {
  var map = lone_entry(grace: 1)
  expect pass(edit map, []) == ""
  map.begin_pass()
  map.skip("a")
  map.abandon_pass()
  expect pass(edit map, []) == ""
  expect pass(edit map, []) == "/a=1"
}

test "editing an absent scope's state doesn't lengthen its grace period" {
  var map = lone_entry(grace: 2)
  expect pass(edit map, []) == ""
  if edit map.get(steps("/a")) is some(state) { state = 40 }
  expect pass(edit map, []) == ""
  expect pass(edit map, []) == "/a=40"
}
