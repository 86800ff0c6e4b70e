// Lemmas on what a move carries along, and what it leaves alone.

part of visited

proof fn open_scopes_survive_a_move<K: Key + Copy + Owned, S: Owned>(
  before: Tree<K, S>,
  after: Tree<K, S>,
  pass: Int,
  closed: Closed<K, S>,
  open: [OpenScope<K, S>],
  moved: ScopeId<K, S>,
) {
  require open.size > 0 and after.has_only_moved(before, moved, open[open.size - 1].id)
  require visits_are_sound(before, pass) and not is_visited(before, pass, moved)
  require open_scopes_are_sound(before, pass, open)
  require every scope in open { count_is_sound(before, pass, scope) }
  require every scope in open { numbers_are_sound(before, pass, closed, scope) }
  require closed_are_sound(before, pass, closed)

  claim visits_are_sound(after, pass) and open_scopes_are_sound(after, pass, open)
  claim every scope in open { count_is_sound(after, pass, scope) }
  claim every scope in open { numbers_are_sound(after, pass, closed, scope) }
  claim closed_are_sound(after, pass, closed)
  claim every id: ScopeId<K, S> {
    if is_visited(before, pass, id) { after.path_of(id) == before.path_of(id) }
  }

  visited_are_outside(before, pass, moved)
  prove every id: ScopeId<K, S> {
    every step: Step<K> {
      has_visited_child(after, pass, id, step) == has_visited_child(before, pass, id, step)
    }
  } by {
    visited_child_stays(before, after, pass, id, step)
    visited_child_stays(after, before, pass, id, step)
  }
}

// The states and records that were at `from` and below it are now at `to` and below it.
spec fn is_carried<K: Key + Copy + Owned, S: Owned>(
  after: Tree<K, S>,
  before: Tree<K, S>,
  from: [Step<K>],
  to: [Step<K>],
) -> Bool {
  every path: List<Step<K>> {
    if to.is_prefix_of(path) {
      identical(after.state_at(path), before.state_at(from + path[to.size..]))
        and after.visits_at(path) == before.visits_at(from + path[to.size..])
    } else if from.is_prefix_of(path) {
      after.locate(path) is none
    } else {
      identical(after.state_at(path), before.state_at(path))
        and after.visits_at(path) == before.visits_at(path)
    }
  }
}

proof fn scopes_are_carried<K: Key + Copy + Owned, S: Owned>(
  after: Tree<K, S>,
  before: Tree<K, S>,
  from: [Step<K>],
  to: [Step<K>],
) {
  require (identical(after, before) and from == to) or after.has_moved_paths(before, from, to)
  require after.has_every_scope(before)
  require every id: ScopeId<K, S> { after.visits_of(id) == before.visits_of(id) }

  claim is_carried(after, before, from, to)
}

// Whatever has moved, a path that's in both maps leads to the same scope.
proof fn same_path_is_same_scope<K: Key + Copy + Owned, S: Owned>(
  now: Tree<K, S>,
  then: Tree<K, S>,
  pass: Int,
  path: [Step<K>],
) {
  require scopes_are_kept(now, then, pass)

  claim if now.locate(path) is some(id) and then.locate(path) is some(earlier) { id == earlier }

  if path.last() is some(step)
      and now.locate(path) is some(id)
      and then.locate(path) is some(earlier) {
    same_path_is_same_scope(now, then, pass, path[..path.size - 1])
    prove now.step_of(id) == step and now.step_of(earlier) == step
  }
}

// A path that no move has touched leads where it did, unless its scope is new.
proof fn unmoved_path_stays<K: Key + Copy + Owned, S: Owned>(
  map: VisitedMap<K, S>,
  before: VisitedMap<K, S>,
  path: [Step<K>],
) {
  require map.keeps_scopes(before) and not map.is_rerouted(before, path)

  claim if before.tree.locate(path) is some(id) { map.tree.locate(path) == id }
  claim if map.tree.locate(path) is some(id) and before.tree.has(id) {
    before.tree.locate(path) == id
  }

  if path.last() is some(step) {
    unmoved_path_stays(map, before, path[..path.size - 1])
    prove every id: ScopeId<K, S> {
      if before.tree.step_of(id) == step { map.tree.parent_of(id) == before.tree.parent_of(id) }
    } by {
      if step is :name(name) {
        prove before.tree.named(name) == id and not map.has_moved(before, name)
      }
    }

    if before.tree.locate(path) is some(id) { prove before.tree.step_of(id) == step }
    if map.tree.locate(path) is some(id) { prove map.tree.step_of(id) == step }
  }
}

// What `keeps_scopes` means for paths and names.
internal proof fn paths_are_kept<K: Key + Copy + Owned, S: Owned>(
  map: VisitedMap<K, S>,
  before: VisitedMap<K, S>,
) {
  require map.keeps_scopes(before)

  claim every path: List<Step<K>> {
    if before.state_at(path) is not none and map.visits_at(path) is not none {
      identical(map.state_at(path), before.state_at(path))
    }
  } by {
    same_path_is_same_scope(map.tree, before.tree, map.pass, path)
  }

  claim every path: List<Step<K>> {
    if before.visits_at(path) is not none and not map.is_rerouted(before, path) {
      map.visits_at(path) is not none
    }
  } by {
    if not map.is_rerouted(before, path) { unmoved_path_stays(map, before, path) }
  }

  claim every path: List<Step<K>> {
    if not map.was_visited(path) and not map.is_rerouted(before, path) {
      map.visits_at(path) == before.visits_at(path)
        and identical(map.state_at(path), before.state_at(path))
    }
  } by {
    // The path leads to the same scope, which can't have changed without a visit.
    if not map.is_rerouted(before, path) { unmoved_path_stays(map, before, path) }
  }

  claim every name: K {
    if map.has_moved(before, name) { map.has_used(name) }
  }
}

// Fetching a named scope visits it alone, and disturbs no scope that has been visited.
internal proof fn fetch_spares_visited<K: Key + Copy + Owned, S: Owned>(
  map: VisitedMap<K, S>,
  before: VisitedMap<K, S>,
  name: K,
  keeps_contents: Bool,
) {
  spec to = before.current_path() + [:name(name)]
  spec from = before.place_of(name) else to

  require map.pass == before.pass and not before.has_used(name)
  require map.has_only_fetched(before, name, to, keeps_contents)

  claim every path: List<Step<K>> {
    map.was_visited(path) == (before.was_visited(path) or path == to)
      and if before.was_visited(path) { map.visits_at(path) == before.visits_at(path) }
  } by {
    if to.is_prefix_of(path) {
      prefix_was_visited(before, path, to.size)
      prefix_was_visited(before, from + path[to.size..], from.size)
    } else if from.is_prefix_of(path) {
      prefix_was_visited(before, path, from.size)
    }
  }
}

// A name leads to the same scope wherever that has moved, and so to the same state. Without this,
// the law that says so takes a long search.
internal proof fn named_scope_keeps_state<K: Key + Copy + Owned, S: Owned>(
  map: VisitedMap<K, S>,
  before: VisitedMap<K, S>,
  name: K,
) {
  require map.keeps_scopes(before)

  claim if before.place_of(name) is some(from) and before.state_at(from) is not none {
    map.place_of(name) is some(to) and identical(map.state_at(to), before.state_at(from))
  }

  if before.tree.named(name) is some(id) { prove map.tree.named(name) == id }
}
