// What holds of a VisitedMap between calls, and the lemmas that follow from that alone.

part of visited

spec fn is_visited<K: Key + Copy + Owned, S: Owned>(
  scopes: Tree<K, S>,
  pass: Int,
  id: ScopeId<K, S>,
) -> Bool {
  scopes.visits_of(id) is some(visits) and visits.last_pass == pass
}

spec fn has_visited_child<K: Key + Copy + Owned, S: Owned>(
  scopes: Tree<K, S>,
  pass: Int,
  id: ScopeId<K, S>,
  step: Step<K>,
) -> Bool {
  scopes.child_of(id, step) is some(child) and is_visited(scopes, pass, child)
}

spec fn is_open<K: Key + Copy + Owned, S: Owned>(
  open: [OpenScope<K, S>],
  id: ScopeId<K, S>,
) -> Bool {
  any scope in open { scope.id == id }
}

// No visit is in the future, and a pass can only reach a scope through its parent.
spec fn visits_are_sound<K: Key + Copy + Owned, S: Owned>(scopes: Tree<K, S>, pass: Int) -> Bool {
  pass >= 0 and every id: ScopeId<K, S> {
    if scopes.visits_of(id) is some(visits) {
      visits.last_pass <= pass
        and if visits.last_pass == pass and scopes.parent_of(id) is some(parent) {
          is_visited(scopes, pass, parent)
        }
    }
  }
}

// A scope that the latest pass has visited has no misses.
spec fn visits_reset_misses<K: Key + Copy + Owned, S: Owned>(
  scopes: Tree<K, S>,
  pass: Int,
) -> Bool {
  every id: ScopeId<K, S> {
    if scopes.visits_of(id) is some(visits) and visits.last_pass == pass { visits.misses == 0 }
  }
}

spec fn Closed.has_step(self, parent: ScopeId<K, S>, step: Step<K>) -> Bool {
  @steps.get(parent) is some(steps) and steps.has(step)
}

// A scope that the pass has visited and closed had a parent that it visited, and hasn't been
// visited again.
spec fn closed_are_sound<K: Key + Copy + Owned, S: Owned>(
  scopes: Tree<K, S>,
  pass: Int,
  closed: Closed<K, S>,
) -> Bool {
  every id: ScopeId<K, S> {
    every step: Step<K> {
      if closed.has_step(id, step) {
        is_visited(scopes, pass, id)
          and not has_visited_child(scopes, pass, id, step)
          and if step is :name(name) { closed.names.has(name) }
      }
    }
  }
}

// The scope has counted just the children that have been visited, and none of them twice.
spec fn count_is_sound<K: Key + Copy + Owned, S: Owned>(
  scopes: Tree<K, S>,
  pass: Int,
  scope: OpenScope<K, S>,
) -> Bool {
  scope.entered.size == scope.children_entered
    and scope.entered.all_distinct(step => step)
    and every step: Step<K> {
      scope.entered.has(step) == has_visited_child(scopes, pass, scope.id, step)
    }
}

// The scope's children without keys have been visited up to its next number, and no further. Some
// may have been closed since.
spec fn numbers_are_sound<K: Key + Copy + Owned, S: Owned>(
  scopes: Tree<K, S>,
  pass: Int,
  closed: Closed<K, S>,
  scope: OpenScope<K, S>,
) -> Bool {
  every number: Size {
    (has_visited_child(scopes, pass, scope.id, :nth(number))
        or closed.has_step(scope.id, :nth(number)))
      == (number < scope.next_nth)
  }
}

// The open scopes have been visited, and each is inside the one before.
spec fn open_scopes_are_sound<K: Key + Copy + Owned, S: Owned>(
  scopes: Tree<K, S>,
  pass: Int,
  open: [OpenScope<K, S>],
) -> Bool {
  (open.size == 0 or pass > 0)
    and (every scope in open { is_visited(scopes, pass, scope.id) })
    and (every depth, scope in open { scopes.path_of(scope.id).size == depth })
    and every depth in 1..open.size { scopes.parent_of(open[depth].id) == open[depth - 1].id }
}

// The pass missed this scope, and has left its parent.
spec fn is_noted<K: Key + Copy + Owned, S: Owned>(
  scopes: Tree<K, S>,
  pass: Int,
  open: [OpenScope<K, S>],
  id: ScopeId<K, S>,
) -> Bool {
  not is_visited(scopes, pass, id)
    and scopes.parent_of(id) is some(parent)
    and scopes.visits_of(parent) is some(visits)
    and visits.last_pass == pass
    and not visits.keeps_contents
    and not is_open(open, parent)
}

// During a pass, the list has each scope that was missed in a parent that has been left, just once.
// Any others in it have since been closed, or have moved, which is a visit.
spec fn missed_scopes_are_sound<K: Key + Copy + Owned, S: Owned>(
  scopes: Tree<K, S>,
  pass: Int,
  open: [OpenScope<K, S>],
  missed: [ScopeId<K, S>],
) -> Bool {
  missed.all_distinct(id => id)
    and (every id in missed {
      is_noted(scopes, pass, open, id) or is_visited(scopes, pass, id) or not scopes.has(id)
    })
    and if open.size == 0 {
      missed.size == 0
    } else {
      every id: ScopeId<K, S> {
        if is_noted(scopes, pass, open, id) { missed.has(id) }
      }
    }
}

internal proof fn current_scope_is_sound<K: Key + Copy + Owned, S: Owned>(map: VisitedMap<K, S>) {
  claim if map.is_in_pass() {
    map.was_visited(map.current_path()) and map.current_path().size == map.open.size - 1
  }
}

internal proof fn prefix_was_visited<K: Key + Copy + Owned, S: Owned>(
  map: VisitedMap<K, S>,
  path: [Step<K>],
  size: Int,
) {
  require 0 <= size <= path.size

  claim if map.was_visited(path) { map.was_visited(path[..size]) }

  if size < path.size { prefix_was_visited(map, path[..path.size - 1], size) }
}

proof fn outer_is_visited<K: Key + Copy + Owned, S: Owned>(
  scopes: Tree<K, S>,
  pass: Int,
  outer: ScopeId<K, S>,
  inner: ScopeId<K, S>,
) {
  require visits_are_sound(scopes, pass) and scopes.has(outer)
  decreases scopes.path_of(inner).size

  claim if is_visited(scopes, pass, inner)
      and scopes.path_of(outer).is_prefix_of(scopes.path_of(inner)) {
    is_visited(scopes, pass, outer)
  }

  prove scopes.locate(scopes.path_of(outer)) == outer

  if scopes.parent_of(inner) is some(parent) { outer_is_visited(scopes, pass, outer, parent) }
}

// A scope that the pass hasn't visited holds none that it has, so moving it disturbs none of those.
proof fn visited_are_outside<K: Key + Copy + Owned, S: Owned>(
  scopes: Tree<K, S>,
  pass: Int,
  outer: ScopeId<K, S>,
) {
  require visits_are_sound(scopes, pass)
    and scopes.has(outer)
    and not is_visited(scopes, pass, outer)

  claim every id: ScopeId<K, S> {
    if is_visited(scopes, pass, id) { not scopes.path_of(outer).is_prefix_of(scopes.path_of(id)) }
  } by {
    outer_is_visited(scopes, pass, outer, id)
  }
}

proof fn visited_child_stays<K: Key + Copy + Owned, S: Owned>(
  one: Tree<K, S>,
  other: Tree<K, S>,
  pass: Int,
  id: ScopeId<K, S>,
  step: Step<K>,
) {
  require if one.child_of(id, step) is some(child) and is_visited(one, pass, child) {
    is_visited(other, pass, child)
      and other.parent_of(child) == one.parent_of(child)
      and other.step_of(child) == one.step_of(child)
  }

  claim if has_visited_child(one, pass, id, step) { has_visited_child(other, pass, id, step) }
}
