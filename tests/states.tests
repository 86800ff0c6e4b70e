// How keys and numbers lead to states.

import visited { DuplicateKey, Lapsed, VisitedMap, path_text }
import ./helpers {
  Counts, GaveUp, Texture, count_each, enter_and_count, finish, leave_all, make, pass,
}

test "an entry keeps its state when its siblings are reordered, added and dropped" {
  var map = Counts.new()
  expect pass(edit map, ["a", "b"]) == ""
  expect pass(edit map, ["c", "b", "a"]) == ""
  expect pass(edit map, ["a", "c"]) == "/b=2"
  expect map.get([:key("a")]) == 3 and map.get([:key("c")]) == 2
}

test "a key that's used twice in one scope is reported, and the pass can go on" {
  var map = Counts.new()
  map.begin_pass()
  enter_and_count(edit map, "a")
  count_each(edit map, ["a", "b"])
  expect map.enter("a") fails DuplicateKey { path: [:key("a"), :key("a")] }
  expect map.path() == [:key("a")]
  map.leave()
  count_each(edit map, ["b"])
  expect finish(edit map) == "" and map.get([:key("a"), :key("a")]) == 1
}

expect "{DuplicateKey<Int> { path: [:key(7), :nth(0), :key(8)] }}"
  == "a key was used twice in one pass: /7/#0/8"

expect path_text<Text>([:key("right"), :name("doc"), :key("scroll")]) == "/right/@doc/scroll"

test "a key that looks like a path is a single step" {
  var map = Counts.new()
  map.begin_pass()
  map.scope("a/b", (edit inner) => { _ = inner.state(() => 1) })
  make(edit map, "a/b", 2)
  leave_all(edit map)
  expect finish(edit map) == ""
  expect map.get([:key("a/b")]) == 1 and map.get([:key("a"), :key("b")]) == 2
  expect map.close([:key("a/b")]) == [Lapsed { path: [:key("a/b")], state: 1 }]
  expect map.get([:key("a"), :key("b")]) == 2
}

test "get can edit a state, and doesn't keep it alive" {
  var map = Counts.new()
  _ = pass(edit map, ["a"])
  map.begin_pass()
  if edit map.get([:key("a")]) is some(count) { count = 40 }
  expect finish(edit map) == "/a=40"
}

test "a scope's state is only made once" {
  var map = Counts.new()
  map.begin_pass()
  map.state(() => 1) += 10
  expect map.state(() => 2) == 11
}

test "if a state can't be made, the scope stays open and has none" {
  var map = Counts.new()
  map.begin_pass()
  map.enter("a")
  expect map.state(() => fail GaveUp {}) fails GaveUp {}
  expect map.get([:key("a")]) is none and map.state(() => 5) == 5
}

test "scopes without keys are matched by their order, which keyed siblings don't disturb" {
  var map = Counts.new()
  expect pass(edit map, ["#0", "#1", "#2"]) == ""
  expect pass(edit map, ["banner", "#0", "notice", "#1"]) == "/#2=1"
  expect map.get([:nth(0)]) == 2 and map.get([:nth(1)]) == 2
}

test "each scope numbers its own children, and a number isn't mistaken for a key" {
  var map = VisitedMap<Int, Text>.new()
  map.begin_pass()
  map.enter_next()
  map.leave()
  map.enter(0)
  map.enter_next()
  expect map.path() == [:key(0), :nth(0)]
}

test "scopes can nest far deeper than the stack would allow" {
  depth = 100_000
  var map = VisitedMap<Int, Int>.new()
  map.begin_pass()
  for _ in 0..depth { map.enter_next() }
  _ = map.state(() => 7)
  for _ in 0..depth { map.leave() }
  expect map.end_pass().is_empty()

  lapsed = map.run_pass(_ => {})
  expect lapsed.map(entry => (entry.path.size, entry.state)) == [(depth, 7)]
}

test "a long list that's reversed and scrolled loses only the rows that left" {
  rows = 50_000
  var map = VisitedMap<Int, Int>.new()
  _ = map.run_pass(
    (edit list) => for row in 0..rows {
      list.scope(row, (edit cell) => { _ = cell.state(() => row) })
    }
  )

  lapsed = map.run_pass(
    (edit list) => for row in reverse 3..rows {
      expect list.scope(row, (edit cell) => cell.state(() => -1)) == row
    }
  )

  expect lapsed.map(entry => entry.state).sorted() == [0, 1, 2]
}

data Cell { row: Int, column: Int }

test "a key can be a record, and a state needn't be copyable" {
  var map = VisitedMap<Cell, Texture>.new()
  _ = map.run_pass((edit grid) => {
    grid.scope(Cell { row: 1, column: 2 }, (edit cell) => {
      _ = cell.state(() => Texture { id: 9 })
    })
  })

  expect map.clear().map(entry => entry.state.id) == [9]
}
