// Laws about the calls by hand, over a whole pass.

part of proved

// An entry that a pass visits keeps its state, whatever the pass does before and after.
pub fn visit_among_others(edit map: Counts, earlier: [Call], key: Text, later: [Call]) -> Route {
  claim if succeeds and (old map).get(result) is some(state) { map.get(result) == state }

  map.begin_pass()
  make_calls(edit map, earlier)
  map.enter(key)
  path = map.path()
  make_calls(edit map, later)
  proof visited.paths_are_kept(map, old map)
  _ = map.end_pass()
  path
}

// A key that has been used in a scope is refused there for the rest of the pass, whatever it
// closes.
pub fn is_refused_again(edit map: Counts, key: Text, between: [Action]) -> Bool {
  claim result

  outer = map.path()
  map.enter(key) catch _ {}
  prove map.was_used(outer + [:key(key)])
  take_actions(edit map, between)
  if map.path() != outer { return true }  // The law is only about calls that lead back there.
  proof visited.visited_is_not_in_closed(map, outer)
  map.enter(key) catch _ { return true }
  false
}

// A scope without a key is numbered by how many such siblings the pass has entered or skipped
// before it. Keyed and named siblings, other scopes' children, closes and earlier passes make no
// difference.
pub fn is_numbered_in_order(edit map: Counts, outer: Route, actions: [Action]) -> Bool {
  claim result

  var count: Size = 0
  map.begin_pass()
  for action in actions {
    // A longer path couldn't have children, since theirs wouldn't fit in a list.
    invariant if outer.size < 1 << 48 and not map.is_in_closed(outer) {
      map.has_numbered(outer, count)
    }

    here = map.path()
    proof visited.visited_is_not_in_closed(map, here)
    prove if here == outer { map.next_number() == count }

    if action is :call(:enter_next | :skip_next) and here == outer { count += 1 }
    take_action(edit map, action)
  }

  if map.path() != outer { return true }  // The law is only about calls that lead there.
  proof visited.visited_is_not_in_closed(map, outer)
  map.enter_next()
  map.path() == outer + [:nth(count)]
}

// An abandoned pass expires nothing, whatever it did. Each state is where it was, unless it moved.
pub fn abandon_after(edit map: Counts, calls: [Call]) {
  claim map.keeps_scopes(old map)
  claim every path: Route {
    if (old map).get(path) is some(state) and not map.is_rerouted(old map, path) {
      map.get(path) == state
    }
  }

  map.begin_pass()
  make_calls(edit map, calls)
  map.abandon_pass()
  proof only_moves_change_paths(map, old map)
}

// After any calls in a pass other than `close`, each state is where it was, and a scope that the
// pass hasn't visited is as it was. The only exception is a path by way of a name that the pass has
// used to move a scope.
pub proof fn only_moves_change_paths(map: Counts, before: Counts) {
  require map.keeps_scopes(before)

  claim every path: Route {
    if before.state_at(path) is some(state) and not map.is_rerouted(before, path) {
      map.state_at(path) == state
    }
  }

  claim every path: Route {
    if not map.was_visited(path) and not map.is_rerouted(before, path) {
      map.visits_at(path) == before.visits_at(path) and map.state_at(path) == before.state_at(path)
    }
  }

  claim every name: Text {
    if map.has_moved(before, name) { map.has_used(name) }
  }

  visited.paths_are_kept(map, before)
}

// After `clear`, every state that could be found has been handed back, and none can be found.
pub fn clear_all(edit map: Counts) -> List<Lapsed<Text, Int>> {
  claim terminates
  claim every path: Route { map.get(path) is none }
  claim every path: Route {
    if (old map).get(path) is some(state) { result.has(Lapsed { path, state }) }
  }

  map.clear()
}

// Calls that are in order all return, from a new map to its last `clear`. The other laws, which are
// about the calls that return, would allow a panic, and each call's own `never panics` would allow
// a `require` that nobody could meet.
pub fn use_in_order(passes: [Pass]) {
  claim never panics except [visited.out_of_pass_numbers]
  claim terminates

  var map = Counts.new()
  for pass in passes {
    map.begin_pass()
    make_calls_before_ending(edit map, pass.calls, is_cut_short: pass.is_abandoned)
    if pass.is_abandoned { map.abandon_pass() } else { _ = map.end_pass() }
  }

  _ = map.clear()
}
