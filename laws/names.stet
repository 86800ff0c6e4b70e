// Laws about named scopes.

part of proved

// No two scopes have the same name, and `path_of_name` finds the one that has it.
pub proof fn a_name_has_one_scope(map: Counts, name: Text, path: Route) {
  claim (map.path_of_name(name) == path)
    == (map.visits_at(path) is not none and path.last() == :name(name))
}

// A name that has been used is refused anywhere for the rest of the pass, whatever it closes, and
// nothing changes.
pub fn name_is_refused_again(edit map: Counts, name: Text, between: [Action]) -> ProofOnly<Bool> {
  claim result

  map.enter_named(name) catch _ {}
  prove map.has_used(name)
  take_actions(edit map, between)
  spec before = map
  map.enter_named(name) catch _ { return proof_only(identical(map, before)) }
  proof_only(false)
}

// A scope that a pass asks for by name keeps its state, wherever that is, and whatever the pass
// does before and after.
pub fn visit_name_among_others(
  edit map: Counts,
  earlier: [Call],
  name: Text,
  later: [Call],
) -> Route {
  claim if succeeds { map.place_of(name) == result }
  claim if succeeds
      and (old map).place_of(name) is some(from)
      and (old map).state_at(from) is some(state) {
    map.state_at(result) == state
  }

  map.begin_pass()
  make_calls(edit map, earlier)
  map.enter_named(name)
  path = map.path()
  make_calls(edit map, later)
  prove map.place_of(name) == path and map.was_visited(path)
  proof visited.named_scope_keeps_state(map, old map, name)
  proof visited.spares_visited_and_skipped(map)
  _ = map.end_pass()
  path
}

// Moving a scope loses and ages nothing inside it, whatever the pass has done to its old parent.
pub fn drag_and_end_pass(edit map: Counts, name: Text) -> Route {
  claim every path: Route {
    if succeeds and (old map).place_of(name) is some(from) and result.is_prefix_of(path) {
      map.state_at(path) == (old map).state_at(from + path[result.size..])
        and (path == result
          or map.visits_at(path) == (old map).visits_at(from + path[result.size..]))
    }
  }

  to = map.path() + [:name(name)]
  map.skip_named(name)
  proof visited.fetch_spares_visited(map, old map, name, keeps_contents: true)
  leave_to_depth(edit map, 0)
  proof visited.spares_visited_and_skipped(map)
  prove every path: Route {
    if to.is_prefix_of(path) { not map.is_lapsing(path) and not map.is_missed(path) }
  } by {
    if to.is_prefix_of(path) and path.size > to.size {
      visited.prefix_was_visited(old map, path[..to.size + 1], to.size)
      prove map.is_skipped_over(to, path)
      visited.prefix_was_visited(map, path[..path.size - 1], min(to.size + 1, path.size - 1))
    }
  }

  _ = map.end_pass()
  to
}
