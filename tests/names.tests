// Scopes that are entered by name, and move.

import visited { DuplicateKey, VisitedMap, path_text }
import ./helpers {
  Counts, GaveUp, Texture, find, finish, go, leave_all, make, pass, place_of, steps, visit,
}

// Returns a map that has /left = 7, /left/@doc = 1, /left/@doc/scroll = 40 and an empty /right.
fn docked_left() -> Counts {
  var map = Counts.new()
  map.begin_pass()
  make(edit map, "left", 7)
  make(edit map, "@doc", 1)
  make(edit map, "scroll", 40)
  leave_all(edit map)
  go(edit map, "right")
  leave_all(edit map)
  expect finish(edit map) == ""
  map
}

// Enters the tab and its scroll position in this dock, and goes back to the root.
fn show_doc(edit map: Counts, dock: Str) {
  expect find(edit map, "{dock}/@doc") == 1 and find(edit map, "scroll") == 40
  leave_all(edit map)
}

test "a dragged tab takes its states along, whichever dock comes first" {
  is_left_first = each(true, false)
  var map = docked_left()
  map.begin_pass()
  if is_left_first { visit(edit map, "left") }
  show_doc(edit map, "right")
  if not is_left_first { visit(edit map, "left") }
  expect finish(edit map) == ""
  expect map.get(steps("/right/@doc/scroll")) == 40 and map.get(steps("/left/@doc/scroll")) is none
  expect place_of(map, "doc") == "/right/@doc"
}

test "a tab that's skipped in a new dock outlives its old one" {
  var map = docked_left()
  map.begin_pass()
  map.enter("right")
  map.skip_named("doc")
  leave_all(edit map)
  expect finish(edit map) == "/left=7"
  expect map.get(steps("/right/@doc/scroll")) == 40
}

test "a tab moves out of a skipped dock, and back" {
  var map = docked_left()
  map.begin_pass()
  map.skip("left")
  show_doc(edit map, "right")
  expect finish(edit map) == ""

  map.begin_pass()
  show_doc(edit map, "left")
  visit(edit map, "right")
  expect finish(edit map) == ""
}

test "a name that's used twice anywhere is reported, and nothing moves" {
  var map = docked_left()
  map.begin_pass()
  go(edit map, "left/@doc")
  expect map.enter_named("doc") fails DuplicateKey(twice) and twice.path == steps("/left/@doc/@doc")
  go(edit map, "scroll")
  for _ in 0..2 { map.leave() }
  make(edit map, "doc", 9)
  leave_all(edit map)

  map.enter("right")
  refusal = DuplicateKey { path: steps("/right/@doc") }
  expect map.enter_named("doc") fails refusal
  expect map.skip_named("doc") fails refusal
  expect map.named_scope("doc", _ => panic("this body isn't run")) fails refusal
  expect map.path() == steps("/right")
  leave_all(edit map)
  expect finish(edit map) == ""
  expect place_of(map, "doc") == "/left/@doc" and map.get(steps("/left/doc")) == 9
}

test "the inner of two named scopes can become the outer" {
  var map = Counts.new()
  map.begin_pass()
  make(edit map, "@a", 1)
  make(edit map, "@b", 2)
  make(edit map, "x", 3)
  for _ in 0..2 { map.leave() }
  make(edit map, "y", 4)
  leave_all(edit map)
  expect finish(edit map) == ""

  map.begin_pass()
  expect find(edit map, "@b") == 2 and find(edit map, "@a") == 1 and find(edit map, "y") == 4
  leave_all(edit map)
  expect finish(edit map) == "/@b/x=3"
  expect pass(edit map, []) == "/@b/@a/y=4 /@b/@a=1 /@b=2"
}

test "grace, and the misses that have been used up, travel with a scope" {
  var map = Counts.new()
  map.begin_pass()
  make(edit map, "left/@doc", 1)
  map.set_grace(2)
  make(edit map, "tip", 5)
  map.set_grace(1)
  leave_all(edit map)
  expect finish(edit map) == ""
  expect pass(edit map, ["left/@doc"], is_counting: false) == ""
  for _ in 3..=4 { expect pass(edit map, ["left"], is_counting: false) == "" }

  map.begin_pass()
  expect find(edit map, "right/@doc") == 1
  leave_all(edit map)
  expect finish(edit map) == "/right/@doc/tip=5"
  for _ in 6..=7 { expect pass(edit map, ["right"], is_counting: false) == "" }
  expect pass(edit map, ["right"], is_counting: false) == "/right/@doc=1"
  expect map.path_of_name("doc") is none

  map.begin_pass()
  make(edit map, "right/@doc", 2)
}

test "a move stays when its pass is abandoned" {
  var map = docked_left()
  map.begin_pass()
  go(edit map, "right/@doc/scroll")
  map.abandon_pass()
  expect place_of(map, "doc") == "/right/@doc"

  map.begin_pass()
  show_doc(edit map, "left")
  visit(edit map, "right")
  expect finish(edit map) == ""
}

test "a move shows at once, and asking where a name is doesn't keep it alive" {
  var map = docked_left()
  map.begin_pass()
  expect place_of(map, "doc") == "/left/@doc" and map.path_of_name("left") is none
  go(edit map, "right/@doc")
  expect place_of(map, "doc") == "/right/@doc" and map.get(steps("/left/@doc")) is none
  expect map.get(steps("/right/@doc/scroll")) == 40
  leave_all(edit map)
  expect finish(edit map) == "/right/@doc/scroll=40 /left=7"

  map.begin_pass()
  expect place_of(map, "doc") == "/right/@doc"
  expect finish(edit map) == "/right/@doc=1"
}

test "a name starts afresh once the map is cleared" {
  var map = docked_left()
  expect map.clear().map(entry => entry.state) == [40, 1, 7]
  expect map.path_of_name("doc") is none
  map.begin_pass()
  make(edit map, "@doc", 2)
}

test "named scopes aren't counted among siblings without keys" {
  var map = docked_left()
  map.begin_pass()
  show_doc(edit map, "")
  map.enter_next()
  expect map.path() == [:nth(0)]
}

test "a named scope whose body fails has still moved, and keeps its contents" {
  var map = docked_left()
  map.begin_pass()
  map.enter("right")
  expect map.named_scope("doc", _ => fail GaveUp {}) fails GaveUp {}
  expect map.path() == steps("/right")
  leave_all(edit map)
  expect finish(edit map) == "/left=7" and map.get(steps("/right/@doc/scroll")) == 40
}

test "a body that fails before it fetches a named scope doesn't save it" {
  var map = docked_left()
  map.begin_pass()
  visit(edit map, "left")
  expect map.scope("right", _ => fail GaveUp {}) fails GaveUp {}
  expect finish(edit map) == "/left/@doc/scroll=40 /left/@doc=1"
}

test "a name that's carried along in a skipped scope can still be used in that pass" {
  var map = Counts.new()
  map.begin_pass()
  make(edit map, "left/@group/@doc", 1)
  leave_all(edit map)
  expect finish(edit map) == ""

  map.begin_pass()
  map.skip_named("group")
  expect place_of(map, "doc") == "/@group/@doc" and find(edit map, "right/@doc") == 1
  leave_all(edit map)
  expect finish(edit map) == ""
}

test "a state that can't be copied moves too" {
  var map = VisitedMap<Text, Texture>.new(), made = 0
  for dock in ["left", "right"] {
    lapsed = map.run_pass((edit window) => window.scope(dock, (edit tabs) => {
      tabs.named_scope("doc", (edit tab) => {
        _ = tab.state(() => {
          made += 1
          Texture { id: 9 }
        })
      })
    }))

    expect lapsed.is_empty()
  }

  expect made == 1
  expect map.clear().map(entry => "{path_text(entry.path)}={entry.state.id}") == ["/right/@doc=9"]
}

expect "{DuplicateKey<Text> { path: steps("/right/@doc") }}"
  == "a name was used twice in one pass: /right/@doc"
