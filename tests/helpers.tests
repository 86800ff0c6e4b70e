// What the tests in this folder share. Paths are written as text, in which "@doc" is a name, "#0" a
// number and "left" a key.

import tasks
import visited { Lapsed, Step, VisitedMap, path_text }

pub type Counts = VisitedMap<Text, Int>

// A state that can't be copied.
pub unique data Texture { id: Int }

// A failure of the caller's own.
pub data GaveUp {}

pub fn steps(path: Str) -> List<Step<Text>> {
  path.split('/').filter(word => not word.is_empty()).map(step_from)
}

fn step_from(word: Str) -> Step<Text> {
  if word.strip_prefix("@") is some(name) { return :name(name) }
  if word.strip_prefix("#")?.to_int() is some(number) { return :nth(number) }
  :key(word)
}

// A number only stands for the next scope without a key, whichever that is.
fn enter_step(edit map: Counts, step: Step<Text>) {
  match step {
    :key(key) => map.enter(key)
    :name(name) => map.enter_named(name)
    :nth(_) => map.enter_next()
  }
}

// Enters each scope on a path, starting from the current one.
pub fn go(edit map: Counts, path: Str) {
  for step in steps(path) { enter_step(edit map, step) }
}

// Enters the scopes on a path, and returns to the current one.
pub fn visit(edit map: Counts, path: Str) {
  go(edit map, path)
  for _ in steps(path) { map.leave() }
}

// Goes on along the path, and gives its last scope a state.
pub fn make(edit map: Counts, path: Str, state: Int) {
  go(edit map, path)
  expect map.state(() => state) == state
}

// Goes on along the path, and returns the state that's there already, or else -1.
pub fn find(edit map: Counts, path: Str) -> Int {
  go(edit map, path)
  map.state(() => -1)
}

// Goes on along the path, and counts the visit in its last scope's state.
pub fn enter_and_count(edit map: Counts, path: Str) {
  go(edit map, path)
  map.state(() => 0) += 1
}

// Counts a visit to each of these children of the current scope.
pub fn count_each(edit map: Counts, children: [Str]) {
  for child in children {
    enter_and_count(edit map, child)
    map.leave()
  }
}

pub fn leave_all(edit map: Counts) {
  for _ in map.path() { map.leave() }
}

// Describes entries, as in "/a/@b=1 /a=2".
pub fn describe(entries: [Lapsed<Text, Int>]) -> Text {
  entries.map(entry => "{path_text(entry.path)}={entry.state}").join(" ")
}

// Ends the pass, and describes what lapsed. This doesn't leave any scopes, so a call that wrongly
// left one open makes it panic.
pub fn finish(edit map: Counts) -> Text { describe(map.end_pass()) }

// Runs a pass that goes to each of these paths and counts the visit in its state, and describes
// what lapsed. It stays in the scopes on the way to the next path, so ["a", "a/x"] enters `a` once.
pub fn pass(edit map: Counts, paths: [Str], is_counting: Bool = true) -> Text {
  map.begin_pass()
  for path in paths {
    target = steps(path)
    while map.path()[..] != target[..target.size - 1].first_items(map.path().size) { map.leave() }
    for step in target[map.path().size..] { enter_step(edit map, step) }
    if is_counting { map.state(() => 0) += 1 }
  }

  leave_all(edit map)
  finish(edit map)
}

pub fn place_of(map: Counts, name: Str) -> Text? { path_text(try map.path_of_name(name)) }

// Returns a map that has the entries /a and /a/x, with these grace periods.
pub fn with_grace(outer: Int, inner: Int) -> Counts {
  var map = Counts.new()
  map.begin_pass()
  enter_and_count(edit map, "a")
  map.set_grace(outer)
  enter_and_count(edit map, "x")
  map.set_grace(inner)
  map.leave()
  map.leave()
  _ = map.end_pass()
  map
}

// Returns true if the calls panic. They're given a new map.
pub fn panics(calls: pure fn(edit Counts)) -> Bool {
  tasks.isolated(() => {
    var map = Counts.new()
    calls(edit map)
  }) catch tasks.StopReport(_) {
    return true
  }

  false
}
