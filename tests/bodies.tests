// The calls that run a body, and what happens when that fails.

import ./helpers { Counts, GaveUp, describe, find, finish, leave_all, make, steps }

test "a failed row without a key keeps its contents and its place in the order" {
  var map = Counts.new()
  map.begin_pass()
  make(edit map, "#0/x", 1)
  leave_all(edit map)
  make(edit map, "#1", 2)
  map.leave()
  expect finish(edit map) == ""

  map.begin_pass()
  expect map.next_scope(_ => fail GaveUp {}) fails GaveUp {}
  expect find(edit map, "#1") == 2 and map.path() == steps("/#1")
  map.leave()
  expect finish(edit map) == "" and map.get(steps("/#0/x")) == 1
}

test "a body that puts back its own copy undoes what it closed and made since" {
  var map = Counts.new()
  map.begin_pass()
  make(edit map, "doc", 1)
  map.leave()
  expect finish(edit map) == ""

  lapsed = map.run_pass((edit root) => {
    saved = copy root
    expect describe(root.close(steps("/doc"))) == "/doc=1"
    make(edit root, "new", 2)
    root.leave()
    root = saved
  })

  expect describe(lapsed) == "/doc=1" and map.clear().is_empty()
}
