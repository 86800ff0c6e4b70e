// Laws about closing a scope.

part of proved

// Every state at the path or below it comes back, children first, and no other does. Those paths
// and names then find nothing, and all the others find what they did.
pub fn close_all_inside(edit map: Counts, top: Route) -> List<Lapsed<Text, Int>> {
  claim every path: Route {
    every state: Int {
      result.has(Lapsed { path, state })
        == (top.is_prefix_of(path) and (old map).get(path) == state)
    }
  }

  claim every later in 0..result.size {
    every earlier in 0..later { not result[earlier].path.is_prefix_of(result[later].path) }
  }

  claim every path: Route {
    map.get(path) == if top.is_prefix_of(path) { none } else { (old map).get(path) }
  }

  claim every name: Text {
    every path: Route {
      (map.place_of(name) == path)
        == ((old map).place_of(name) == path and not top.is_prefix_of(path))
    }
  }

  map.close(top)
}

// Nothing that was closed is handed back again, by another close, the end of the pass or `clear`.
pub fn handed_back_after_close(
  edit map: Counts,
  top: Route,
  other: Route,
  is_abandoned: Bool,
) -> List<Lapsed<Text, Int>> {
  claim every entry in result { not top.is_prefix_of(entry.path) }

  _ = map.close(top)
  var entries = map.close(other)
  if map.is_in_pass() {
    if is_abandoned { map.abandon_pass() } else { entries.append(leave_and_end_pass(edit map)) }
  }

  entries + map.clear()
}

// Two copies of a map end their pass, and one of them closes a scope first. Outside that scope,
// they're left with the same states, graces and misses. So nothing lapses sooner or later for it.
pub fn end_with_and_without_close(start: Counts, top: Route) -> (Counts, Counts) {
  claim every path: Route {
    if not top.is_prefix_of(path) {
      result.0.state_at(path) == result.1.state_at(path)
        and result.0.visits_at(path) == result.1.visits_at(path)
    }
  }

  var closing = start, plain = start
  _ = closing.close(top)
  prove every path: Route {
    if not top.is_prefix_of(path) { closing.is_missed(path) == plain.is_missed(path) }
  }

  prove every path: Route {
    if not top.is_prefix_of(path) { closing.is_lapsing(path) == plain.is_lapsing(path) }
  }

  _ = leave_and_end_pass(edit closing)
  _ = leave_and_end_pass(edit plain)
  (closing, plain)
}

// A scope that's closed before the pass reaches it starts afresh, with no state and no grace.
pub fn close_and_enter(edit map: Counts, key: Text) -> Route {
  require map.is_in_pass()

  claim never panics
  claim fails == (old map).was_used((old map).current_path() + [:key(key)])
  claim if succeeds {
    map.state_at(result) is none and map.visits_at(result)?.grace == 0
  }

  path = map.path() + [:key(key)]
  _ = map.close(path)
  map.enter(key)
  path
}

// Closes that are in order return, and so do the calls among them.
pub fn close_in_order(edit map: Counts, before: Route, actions: [Action], is_abandoned: Bool) {
  require not map.is_in_pass()

  claim never panics except [visited.out_of_pass_numbers]
  claim terminates
  claim not map.is_in_pass()

  close_unopened(edit map, before)
  map.begin_pass()
  take_actions(edit map, actions)
  if is_abandoned { map.abandon_pass() } else { _ = leave_and_end_pass(edit map) }
}
