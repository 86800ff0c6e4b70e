// What holds of a VisitedMap between calls, and the lemmas for its claims.

part of visited

spec fn is_visited<K: Key + Copy + Owned, S: Owned>(
  scopes: Tree<K, S>,
  pass: Int,
  id: ScopeId<K, S>,
) -> Bool {
  scopes.visits_of(id) is some(visits) and visits.last_pass == pass
}

spec fn has_visited_child<K: Key + Copy + Owned, S: Owned>(
  scopes: Tree<K, S>,
  pass: Int,
  id: ScopeId<K, S>,
  step: Step<K>,
) -> Bool {
  scopes.child_of(id, step) is some(child) and is_visited(scopes, pass, child)
}

spec fn is_open<K: Key + Copy + Owned, S: Owned>(
  open: [OpenScope<K, S>],
  id: ScopeId<K, S>,
) -> Bool {
  any scope in open { scope.id == id }
}

// No visit is in the future, and a pass can only reach a scope through its parent.
spec fn visits_are_sound<K: Key + Copy + Owned, S: Owned>(scopes: Tree<K, S>, pass: Int) -> Bool {
  pass >= 0 and every id: ScopeId<K, S> {
    if scopes.visits_of(id) is some(visits) {
      visits.last_pass <= pass
        and if visits.last_pass == pass and scopes.parent_of(id) is some(parent) {
          is_visited(scopes, pass, parent)
        }
    }
  }
}

// A scope that the latest pass has visited has no misses.
spec fn misses_are_sound<K: Key + Copy + Owned, S: Owned>(scopes: Tree<K, S>, pass: Int) -> Bool {
  every id: ScopeId<K, S> {
    if scopes.visits_of(id) is some(visits) and visits.last_pass == pass { visits.missed == 0 }
  }
}

// The scope has counted only children that have been visited, and none of them twice.
spec fn count_is_sound<K: Key + Copy + Owned, S: Owned>(
  scopes: Tree<K, S>,
  pass: Int,
  scope: OpenScope<K, S>,
) -> Bool {
  scope.entered.size == scope.children_entered
    and scope.next_nth <= scope.children_entered
    and scope.entered.all_distinct(step => step)
    and every step in scope.entered {
      scopes.child_of(scope.id, step) is some(child) and is_visited(scopes, pass, child)
    }
}

// The scope's children without keys have been visited up to its next number, and no further.
spec fn numbers_are_sound<K: Key + Copy + Owned, S: Owned>(
  scopes: Tree<K, S>,
  pass: Int,
  scope: OpenScope<K, S>,
) -> Bool {
  every number: Size {
    has_visited_child(scopes, pass, scope.id, :nth(number)) == (number < scope.next_nth)
  }
}

// The open scopes have been visited, and each is inside the one before.
spec fn open_scopes_are_sound<K: Key + Copy + Owned, S: Owned>(
  scopes: Tree<K, S>,
  pass: Int,
  open: [OpenScope<K, S>],
) -> Bool {
  (open.size == 0 or pass > 0)
    and (every scope in open { is_visited(scopes, pass, scope.id) })
    and (every depth, scope in open { scopes.path_of(scope.id).size == depth })
    and every depth in 1..open.size { scopes.parent_of(open[depth].id) == open[depth - 1].id }
}

// The pass missed this scope, and has left its parent.
spec fn is_noted<K: Key + Copy + Owned, S: Owned>(
  scopes: Tree<K, S>,
  pass: Int,
  open: [OpenScope<K, S>],
  id: ScopeId<K, S>,
) -> Bool {
  not is_visited(scopes, pass, id)
    and scopes.parent_of(id) is some(parent)
    and scopes.visits_of(parent) is some(visits)
    and visits.last_pass == pass
    and not visits.keeps_contents
    and not is_open(open, parent)
}

// During a pass, the list has each scope that was missed in a parent that has been left, just once.
spec fn missed_scopes_are_sound<K: Key + Copy + Owned, S: Owned>(
  scopes: Tree<K, S>,
  pass: Int,
  open: [OpenScope<K, S>],
  missed: [ScopeId<K, S>],
) -> Bool {
  missed.all_distinct(id => id)
    and (every id in missed { is_noted(scopes, pass, open, id) })
    and if open.size == 0 {
      missed.size == 0
    } else {
      every id: ScopeId<K, S> {
        if is_noted(scopes, pass, open, id) { missed.has(id) }
      }
    }
}

// These scopes exist and none is inside another, so removing one leaves the rest.
spec fn are_apart<K: Key + Copy + Owned, S: Owned>(
  scopes: Tree<K, S>,
  ids: [ScopeId<K, S>],
) -> Bool {
  every id in ids {
    scopes.has(id) and every other in ids {
      other == id or not scopes.path_of(other).is_prefix_of(scopes.path_of(id))
    }
  }
}

// The path is at or below one of these scopes that has no grace left.
spec fn is_doomed<K: Key + Copy + Owned, S: Owned>(
  scopes: Tree<K, S>,
  missed: [ScopeId<K, S>],
  path: [Step<K>],
) -> Bool {
  any id in missed {
    scopes.visits_of(id) is some(visits)
      and visits.missed >= visits.grace
      and scopes.path_of(id).is_prefix_of(path)
  }
}

// What `expire` has done once it has dealt with these scopes.
spec fn has_expired<K: Key + Copy + Owned, S: Owned>(
  scopes: Tree<K, S>,
  before: Tree<K, S>,
  missed: [ScopeId<K, S>],
) -> Bool {
  scopes.root == before.root
    and (every id: ScopeId<K, S> {
      scopes.has(id) == (before.has(id) and not is_doomed(before, missed, before.path_of(id)))
    })
    and (every id: ScopeId<K, S> {
      if scopes.has(id) {
        scopes.path_of(id) == before.path_of(id) and scopes.parent_of(id) == before.parent_of(id)
      }
    })
    and (every id: ScopeId<K, S> {
      if scopes.has(id) and before.visits_of(id) is some(visits) {
        scopes.visits_of(id) == Visits { ..visits, missed: visits.missed + Int(missed.has(id)) }
      }
    })
    and every path: List<Step<K>> {
      if is_doomed(before, missed, path) {
        scopes.state_at(path) is none
      } else {
        identical(scopes.state_at(path), before.state_at(path))
      }
    }
}

internal proof fn prefix_was_visited<K: Key + Copy + Owned, S: Owned>(
  map: VisitedMap<K, S>,
  path: [Step<K>],
  size: Int,
) {
  require 0 <= size <= path.size

  claim if map.was_visited(path) { map.was_visited(path[..size]) }

  if size < path.size { prefix_was_visited(map, path[..path.size - 1], size) }
}

proof fn missed_are_apart<K: Key + Copy + Owned, S: Owned>(
  map: VisitedMap<K, S>,
  missed: [ScopeId<K, S>],
) {
  require every id in missed { map.tree.has(id) and map.is_missed(map.tree.path_of(id)) }

  claim are_apart(map.tree, missed)

  prove every id in missed {
    every other in missed {
      other == id or not map.tree.path_of(other).is_prefix_of(map.tree.path_of(id))
    }
  } by {
    spec inner = map.tree.path_of(id)
    spec outer = map.tree.path_of(other)
    if outer.size < inner.size { prefix_was_visited(map, inner[..inner.size - 1], outer.size) }
  }
}

// No scope on the way to a skipped entry counts as missed.
proof fn missed_is_off_the_way<K: Key + Copy + Owned, S: Owned>(
  map: VisitedMap<K, S>,
  outer: [Step<K>],
  skipped: [Step<K>],
  path: [Step<K>],
) {
  claim if map.is_skipped_over(skipped, path) and outer.is_prefix_of(path) {
    not map.is_missed(outer)
  }

  if map.is_skipped_over(skipped, path) and outer.is_prefix_of(path) {
    if outer.size <= skipped.size {
      prefix_was_visited(map, skipped, outer.size)
    } else if outer.size > skipped.size + 1 {
      prefix_was_visited(map, outer[..outer.size - 1], skipped.size + 1)
    }
  }
}

internal proof fn spares_visited_and_skipped<K: Key + Copy + Owned, S: Owned>(
  map: VisitedMap<K, S>,
) {
  claim every path: List<Step<K>> {
    if map.was_visited(path) { not map.is_lapsing(path) }
  } by {
    prove every outer: List<Step<K>> {
      if outer.is_prefix_of(path) { map.was_visited(outer) }
    } by {
      prefix_was_visited(map, path, outer.size)
    }
  }

  claim every skipped: List<Step<K>> {
    every path: List<Step<K>> {
      if map.is_skipped_over(skipped, path) { not map.is_lapsing(path) }
    }
  } by {
    prove every outer: List<Step<K>> {
      if outer.is_prefix_of(path) { not map.is_missed(outer) }
    } by {
      missed_is_off_the_way(map, outer, skipped, path)
    }
  }
}

// This is why a scope's counts can't overflow.
proof fn count_is_small<K: Key + Copy + Owned, S: Owned>(
  scopes: Tree<K, S>,
  pass: Int,
  scope: OpenScope<K, S>,
) {
  require scopes.has(scope.id) and count_is_sound(scopes, pass, scope)

  claim scope.children_entered <= scopes.children(scope.id).size

  pigeonhole(scope.entered, step => step, scopes.children(scope.id).keys())
}

proof fn counts_survive_a_visit<K: Key + Copy + Owned, S: Owned>(
  before: Tree<K, S>,
  after: Tree<K, S>,
  pass: Int,
  open: [OpenScope<K, S>],
  step: Step<K>,
  child: ScopeId<K, S>,
) {
  require open.size > 0 and every scope in open { count_is_sound(before, pass, scope) }
  require after.child_of(open[open.size - 1].id, step) == child
    and not is_visited(before, pass, child)
  require every id: ScopeId<K, S> {
    if is_visited(before, pass, id) { is_visited(after, pass, id) }
  }

  require every id: ScopeId<K, S> {
    every other: Step<K> {
      if before.child_of(id, other) is some(found) { after.child_of(id, other) == found }
    }
  }

  claim every scope in open { count_is_sound(after, pass, scope) }
  claim not open[open.size - 1].entered.has(step)
}

proof fn only_one_child_is_visited<K: Key + Copy + Owned, S: Owned>(
  before: Tree<K, S>,
  after: Tree<K, S>,
  pass: Int,
  parent: ScopeId<K, S>,
  step: Step<K>,
  child: ScopeId<K, S>,
) {
  require after.child_of(parent, step) == child and is_visited(after, pass, child)
  require every id: ScopeId<K, S> { id == child or after.visits_of(id) == before.visits_of(id) }
  require every id: ScopeId<K, S> {
    every other: Step<K> {
      (id == parent and other == step)
        or (after.child_of(id, other) == before.child_of(id, other)
          and after.child_of(id, other) != child)
    }
  }

  claim every id: ScopeId<K, S> {
    every other: Step<K> {
      has_visited_child(after, pass, id, other)
        == (has_visited_child(before, pass, id, other) or (id == parent and other == step))
    }
  }
}
