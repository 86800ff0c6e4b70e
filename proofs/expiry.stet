// Lemmas for the claims on `expire` and `end_pass`.

part of visited

// None of these scopes is inside another that's unvisited, so removing one of those leaves the
// rest.
spec fn are_apart<K: Key + Copy + Owned, S: Owned>(
  scopes: Tree<K, S>,
  pass: Int,
  ids: [ScopeId<K, S>],
) -> Bool {
  every id in ids {
    every other in ids {
      other == id
        or not scopes.has(id)
        or not scopes.has(other)
        or is_visited(scopes, pass, other)
        or not scopes.path_of(other).is_prefix_of(scopes.path_of(id))
    }
  }
}

// The path is at or below one of these scopes that's unvisited and has no grace left.
spec fn is_doomed<K: Key + Copy + Owned, S: Owned>(
  scopes: Tree<K, S>,
  pass: Int,
  missed: [ScopeId<K, S>],
  path: [Step<K>],
) -> Bool {
  any id in missed {
    scopes.visits_of(id) is some(visits)
      and visits.last_pass != pass
      and visits.misses >= visits.grace
      and scopes.path_of(id).is_prefix_of(path)
  }
}

// What `expire` has done once it has dealt with these scopes.
spec fn has_expired<K: Key + Copy + Owned, S: Owned>(
  scopes: Tree<K, S>,
  before: Tree<K, S>,
  pass: Int,
  missed: [ScopeId<K, S>],
) -> Bool {
  scopes.root == before.root
    and (every id: ScopeId<K, S> {
      scopes.has(id) == (before.has(id) and not is_doomed(before, pass, missed, before.path_of(id)))
    })
    and (every id: ScopeId<K, S> {
      if scopes.has(id) {
        scopes.path_of(id) == before.path_of(id) and scopes.parent_of(id) == before.parent_of(id)
      }
    })
    and (every id: ScopeId<K, S> {
      if scopes.has(id) and before.visits_of(id) is some(visits) {
        scopes.visits_of(id) == Visits {
          ..visits,
          misses: visits.misses + Int(missed.has(id) and visits.last_pass != pass),
        }
      }
    })
    and every path: List<Step<K>> {
      if is_doomed(before, pass, missed, path) {
        scopes.state_at(path) is none
      } else {
        identical(scopes.state_at(path), before.state_at(path))
      }
    }
}

proof fn missed_are_apart<K: Key + Copy + Owned, S: Owned>(
  map: VisitedMap<K, S>,
  missed: [ScopeId<K, S>],
) {
  require every id in missed {
    not map.tree.has(id)
      or map.is_missed(map.tree.path_of(id))
      or is_visited(map.tree, map.pass, id)
  }

  claim are_apart(map.tree, map.pass, missed)

  prove every id in missed {
    every other in missed {
      other == id
        or not map.tree.has(id)
        or not map.tree.has(other)
        or is_visited(map.tree, map.pass, other)
        or not map.tree.path_of(other).is_prefix_of(map.tree.path_of(id))
    }
  } by {
    spec inner = map.tree.path_of(id)
    spec outer = map.tree.path_of(other)
    if outer.size < inner.size { prefix_was_visited(map, inner[..inner.size - 1], outer.size) }
  }
}

// No scope on the way to a skipped entry counts as missed.
proof fn missed_is_off_the_way<K: Key + Copy + Owned, S: Owned>(
  map: VisitedMap<K, S>,
  outer: [Step<K>],
  skipped: [Step<K>],
  path: [Step<K>],
) {
  claim if map.is_skipped_over(skipped, path) and outer.is_prefix_of(path) {
    not map.is_missed(outer)
  }

  if map.is_skipped_over(skipped, path) and outer.is_prefix_of(path) {
    if outer.size <= skipped.size {
      prefix_was_visited(map, skipped, outer.size)
    } else if outer.size > skipped.size + 1 {
      prefix_was_visited(map, outer[..outer.size - 1], skipped.size + 1)
    }
  }
}

internal proof fn spares_visited_and_skipped<K: Key + Copy + Owned, S: Owned>(
  map: VisitedMap<K, S>,
) {
  claim every path: List<Step<K>> {
    if map.was_visited(path) { not map.is_lapsing(path) }
  } by {
    prove every outer: List<Step<K>> {
      if outer.is_prefix_of(path) { map.was_visited(outer) }
    } by {
      prefix_was_visited(map, path, outer.size)
    }
  }

  claim every skipped: List<Step<K>> {
    every path: List<Step<K>> {
      if map.is_skipped_over(skipped, path) { not map.is_lapsing(path) }
    }
  } by {
    prove every outer: List<Step<K>> {
      if outer.is_prefix_of(path) { not map.is_missed(outer) }
    } by {
      missed_is_off_the_way(map, outer, skipped, path)
    }
  }
}
