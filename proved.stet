// Laws about several calls, and about `get` and `state`, which can't have claims of their own since
// they return places. This file is only here for its proofs, and callers can't import it.

part laws/bodies, laws/closes, laws/grace, laws/names, proofs/calls

import ./visited { Lapsed, Step, VisitedMap }

type Counts = VisitedMap<Text, Int>
type Route = List<Step<Text>>

// The package's claims speak of `state_at`, and this is what ties that to the real lookup.
pub proof fn get_finds_the_state(map: Counts, path: Route) {
  claim map.get(path) == map.state_at(path)
}

// `get` returns for any path, in a pass or between passes.
pub fn look_up(map: Counts, path: Route) -> Int? {
  claim never panics
  claim terminates
  claim result == map.state_at(path)

  try map.get(path)
}

// `state` returns the current scope's state, only makes one if there's none, and touches no other.
pub fn ask_for_state(edit map: Counts, fresh: Int) -> Int {
  require map.is_in_pass()

  spec here = (old map).current_path()

  claim never panics
  claim terminates
  claim map.is_in_same_body(old map)
  claim result == ((old map).state_at(here) else fresh) and map.state_at(here) == result
  claim map.current_path() == here
  claim map.keeps_scopes(old map)
  claim every path: Route {
    path == here or map.state_at(path) == (old map).state_at(path)
  }

  claim every path: Route { map.visits_at(path) == (old map).visits_at(path) }
  claim every path: Route { map.was_visited(path) == (old map).was_visited(path) }

  map.state(() => fresh)
}

// If `make` fails, `state` fails and changes nothing. It isn't called if there's a state already.
pub fn fail_to_make_state(edit map: Counts) -> Int {
  require map.is_in_pass()

  claim never panics
  claim fails == ((old map).state_at((old map).current_path()) is none)
  claim identical(map, old map)

  map.state(() => fail GaveUp {})
}

// No two entries share a state, so editing the one that `state` or `get` lends changes no other.
// Nor does it count as a visit.
pub fn edit_current_state(edit map: Counts, value: Int) {
  claim has_only_stored(map, old map, (old map).current_path(), value)

  map.state(() => 0) = value
}

pub fn edit_state_at(edit map: Counts, path: Route, value: Int) {
  claim if (old map).state_at(path) is none {
    identical(map, old map)
  } else {
    has_only_stored(map, old map, path, value)
  }

  if edit map.get(path) is some(state) { state = value }
}

spec fn has_only_stored(map: Counts, before: Counts, changed: [Step<Text>], value: Int) -> Bool {
  map.state_at(changed) == value
    and (every path: Route {
      path == changed or map.state_at(path) == before.state_at(path)
    })
    and every path: Route { map.visits_at(path) == before.visits_at(path) }
}

// In terms of paths, that means that each state is where it was, and that a scope that the pass
// hasn't visited is as it was. The only exception is a path by way of a name that the pass has used
// to move a scope.
pub proof fn only_moves_change_paths(map: Counts, before: Counts) {
  require map.keeps_scopes(before)

  claim every path: Route {
    if before.state_at(path) is some(state) and not map.is_rerouted(before, path) {
      map.state_at(path) == state
    }
  }

  claim every path: Route {
    if not map.was_visited(path) and not map.is_rerouted(before, path) {
      map.visits_at(path) == before.visits_at(path) and map.state_at(path) == before.state_at(path)
    }
  }

  claim every name: Text {
    if map.has_moved(before, name) { map.has_used(name) }
  }

  visited.paths_are_kept(map, before)
}

// Calls that are in order all return, from a new map to its last `clear`. The other laws, which are
// about the calls that return, would allow a panic, and each call's own `never panics` would allow
// a `require` that nobody could meet.
pub fn use_in_order(passes: [Pass]) {
  claim never panics except [visited.out_of_pass_numbers]
  claim terminates

  var map = Counts.new()
  for pass in passes {
    map.begin_pass()
    if pass.is_abandoned {
      make_calls_in_order(edit map, pass.calls)
      map.abandon_pass()
    } else {
      make_balanced_calls(edit map, pass.calls)
      _ = map.end_pass()
    }
  }

  _ = map.clear()
}

// An entry that a pass visits keeps its state, whatever the pass does before and after.
pub fn visit_among_others(edit map: Counts, earlier: [Call], key: Text, later: [Call]) -> Route {
  claim if succeeds and (old map).get(result) is some(state) { map.get(result) == state }

  map.begin_pass()
  make_calls(edit map, earlier)
  map.enter(key)
  path = map.path()
  make_calls(edit map, later)
  proof visited.paths_are_kept(map, old map)
  _ = map.end_pass()
  path
}

// A key that has been used in a scope is refused there for the rest of the pass, whatever it
// closes.
pub fn is_refused_again(edit map: Counts, key: Text, between: [Action]) -> Bool {
  claim result

  outer = map.path()
  map.enter(key) catch _ {}
  prove map.was_used(outer + [:key(key)])
  take_actions(edit map, between)
  if map.path() != outer { return true }  // The law is only about calls that lead back there.
  proof visited.visited_is_not_in_closed(map, outer)
  map.enter(key) catch _ { return true }
  false
}

// A scope without a key is numbered by how many such siblings the pass has entered or skipped
// before it. Keyed and named siblings, other scopes' children, closes and earlier passes make no
// difference.
pub fn is_numbered_in_order(edit map: Counts, outer: Route, actions: [Action]) -> Bool {
  claim result

  var count: Size = 0
  map.begin_pass()
  for action in actions {
    // A longer path couldn't have children, since theirs wouldn't fit in a list.
    invariant if outer.size < 1 << 48 and not map.is_in_closed(outer) {
      map.has_numbered(outer, count)
    }

    here = map.path()
    proof visited.visited_is_not_in_closed(map, here)
    prove if here == outer { map.next_number() == count } by {
      prove not map.was_used(here + [:nth(map.next_number())])
      prove not map.was_used(outer + [:nth(count)])
    }

    if action is :call(:enter_next | :skip_next) and here == outer { count += 1 }
    take_action(edit map, action)
  }

  if map.path() != outer { return true }  // The law is only about calls that lead there.
  proof visited.visited_is_not_in_closed(map, outer)
  map.enter_next()
  map.path() == outer + [:nth(count)]
}

// An abandoned pass expires nothing, whatever it did. Each state is where it was, unless it moved.
pub fn abandon_after(edit map: Counts, calls: [Call]) {
  claim map.keeps_scopes(old map)
  claim every path: Route {
    if (old map).get(path) is some(state) and not map.is_rerouted(old map, path) {
      map.get(path) == state
    }
  }

  map.begin_pass()
  make_calls(edit map, calls)
  map.abandon_pass()
  proof only_moves_change_paths(map, old map)
}

// After `clear`, every state that could be found has been handed back, and none can be found.
pub fn clear_all(edit map: Counts) -> List<Lapsed<Text, Int>> {
  claim terminates
  claim every path: Route { map.get(path) is none }
  claim every path: Route {
    if (old map).get(path) is some(state) { result.has(Lapsed { path, state }) }
  }

  map.clear()
}
