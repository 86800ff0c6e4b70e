// What holds of a VisitedMap between calls, and the lemmas for its claims.

part of visited

spec fn is_visited<K: Key + Copy + Owned, S: Owned>(
  scopes: Tree<K, S>,
  pass: Int,
  id: ScopeId<K, S>,
) -> Bool {
  scopes.visits_of(id) is some(visits) and visits.last_pass == pass
}

spec fn has_visited_child<K: Key + Copy + Owned, S: Owned>(
  scopes: Tree<K, S>,
  pass: Int,
  id: ScopeId<K, S>,
  step: Step<K>,
) -> Bool {
  scopes.child_of(id, step) is some(child) and is_visited(scopes, pass, child)
}

spec fn is_open<K: Key + Copy + Owned, S: Owned>(
  open: [OpenScope<K, S>],
  id: ScopeId<K, S>,
) -> Bool {
  any scope in open { scope.id == id }
}

// No visit is in the future, and a pass can only reach a scope through its parent.
spec fn visits_are_sound<K: Key + Copy + Owned, S: Owned>(scopes: Tree<K, S>, pass: Int) -> Bool {
  pass >= 0 and every id: ScopeId<K, S> {
    if scopes.visits_of(id) is some(visits) {
      visits.last_pass <= pass
        and if visits.last_pass == pass and scopes.parent_of(id) is some(parent) {
          is_visited(scopes, pass, parent)
        }
    }
  }
}

// A scope that the latest pass has visited has no misses.
spec fn visits_reset_misses<K: Key + Copy + Owned, S: Owned>(
  scopes: Tree<K, S>,
  pass: Int,
) -> Bool {
  every id: ScopeId<K, S> {
    if scopes.visits_of(id) is some(visits) and visits.last_pass == pass { visits.misses == 0 }
  }
}

spec fn Closed.has_step(self, parent: ScopeId<K, S>, step: Step<K>) -> Bool {
  @steps.get(parent) is some(steps) and steps.has(step)
}

// A scope that the pass has visited and closed had a parent that it visited, and hasn't been
// visited again.
spec fn closed_are_sound<K: Key + Copy + Owned, S: Owned>(
  scopes: Tree<K, S>,
  pass: Int,
  closed: Closed<K, S>,
) -> Bool {
  every id: ScopeId<K, S> {
    every step: Step<K> {
      if closed.has_step(id, step) {
        is_visited(scopes, pass, id)
          and not has_visited_child(scopes, pass, id, step)
          and if step is :name(name) { closed.names.has(name) }
      }
    }
  }
}

// The scope has counted just the children that have been visited, and none of them twice.
spec fn count_is_sound<K: Key + Copy + Owned, S: Owned>(
  scopes: Tree<K, S>,
  pass: Int,
  scope: OpenScope<K, S>,
) -> Bool {
  scope.entered.size == scope.children_entered
    and scope.entered.all_distinct(step => step)
    and every step: Step<K> {
      scope.entered.has(step) == has_visited_child(scopes, pass, scope.id, step)
    }
}

// The scope's children without keys have been visited up to its next number, and no further. Some
// may have been closed since.
spec fn numbers_are_sound<K: Key + Copy + Owned, S: Owned>(
  scopes: Tree<K, S>,
  pass: Int,
  closed: Closed<K, S>,
  scope: OpenScope<K, S>,
) -> Bool {
  every number: Size {
    (has_visited_child(scopes, pass, scope.id, :nth(number))
        or closed.has_step(scope.id, :nth(number)))
      == (number < scope.next_nth)
  }
}

// The open scopes have been visited, and each is inside the one before.
spec fn open_scopes_are_sound<K: Key + Copy + Owned, S: Owned>(
  scopes: Tree<K, S>,
  pass: Int,
  open: [OpenScope<K, S>],
) -> Bool {
  (open.size == 0 or pass > 0)
    and (every scope in open { is_visited(scopes, pass, scope.id) })
    and (every depth, scope in open { scopes.path_of(scope.id).size == depth })
    and every depth in 1..open.size { scopes.parent_of(open[depth].id) == open[depth - 1].id }
}

// The pass missed this scope, and has left its parent.
spec fn is_noted<K: Key + Copy + Owned, S: Owned>(
  scopes: Tree<K, S>,
  pass: Int,
  open: [OpenScope<K, S>],
  id: ScopeId<K, S>,
) -> Bool {
  not is_visited(scopes, pass, id)
    and scopes.parent_of(id) is some(parent)
    and scopes.visits_of(parent) is some(visits)
    and visits.last_pass == pass
    and not visits.keeps_contents
    and not is_open(open, parent)
}

// During a pass, the list has each scope that was missed in a parent that has been left, just once.
// Any others in it have since been closed, or have moved, which is a visit.
spec fn missed_scopes_are_sound<K: Key + Copy + Owned, S: Owned>(
  scopes: Tree<K, S>,
  pass: Int,
  open: [OpenScope<K, S>],
  missed: [ScopeId<K, S>],
) -> Bool {
  missed.all_distinct(id => id)
    and (every id in missed {
      is_noted(scopes, pass, open, id) or is_visited(scopes, pass, id) or not scopes.has(id)
    })
    and if open.size == 0 {
      missed.size == 0
    } else {
      every id: ScopeId<K, S> {
        if is_noted(scopes, pass, open, id) { missed.has(id) }
      }
    }
}

// None of these scopes is inside another that's unvisited, so removing one of those leaves the
// rest.
spec fn are_apart<K: Key + Copy + Owned, S: Owned>(
  scopes: Tree<K, S>,
  pass: Int,
  ids: [ScopeId<K, S>],
) -> Bool {
  every id in ids {
    every other in ids {
      other == id
        or not scopes.has(id)
        or not scopes.has(other)
        or is_visited(scopes, pass, other)
        or not scopes.path_of(other).is_prefix_of(scopes.path_of(id))
    }
  }
}

// The path is at or below one of these scopes that's unvisited and has no grace left.
spec fn is_doomed<K: Key + Copy + Owned, S: Owned>(
  scopes: Tree<K, S>,
  pass: Int,
  missed: [ScopeId<K, S>],
  path: [Step<K>],
) -> Bool {
  any id in missed {
    scopes.visits_of(id) is some(visits)
      and visits.last_pass != pass
      and visits.misses >= visits.grace
      and scopes.path_of(id).is_prefix_of(path)
  }
}

// What `expire` has done once it has dealt with these scopes.
spec fn has_expired<K: Key + Copy + Owned, S: Owned>(
  scopes: Tree<K, S>,
  before: Tree<K, S>,
  pass: Int,
  missed: [ScopeId<K, S>],
) -> Bool {
  scopes.root == before.root
    and (every id: ScopeId<K, S> {
      scopes.has(id) == (before.has(id) and not is_doomed(before, pass, missed, before.path_of(id)))
    })
    and (every id: ScopeId<K, S> {
      if scopes.has(id) {
        scopes.path_of(id) == before.path_of(id) and scopes.parent_of(id) == before.parent_of(id)
      }
    })
    and (every id: ScopeId<K, S> {
      if scopes.has(id) and before.visits_of(id) is some(visits) {
        scopes.visits_of(id) == Visits {
          ..visits,
          misses: visits.misses + Int(missed.has(id) and visits.last_pass != pass),
        }
      }
    })
    and every path: List<Step<K>> {
      if is_doomed(before, pass, missed, path) {
        scopes.state_at(path) is none
      } else {
        identical(scopes.state_at(path), before.state_at(path))
      }
    }
}

internal proof fn current_scope_is_sound<K: Key + Copy + Owned, S: Owned>(map: VisitedMap<K, S>) {
  claim if map.is_in_pass() {
    map.was_visited(map.current_path()) and map.current_path().size == map.open.size - 1
  }
}

internal proof fn prefix_was_visited<K: Key + Copy + Owned, S: Owned>(
  map: VisitedMap<K, S>,
  path: [Step<K>],
  size: Int,
) {
  require 0 <= size <= path.size

  claim if map.was_visited(path) { map.was_visited(path[..size]) }

  if size < path.size { prefix_was_visited(map, path[..path.size - 1], size) }
}

proof fn missed_are_apart<K: Key + Copy + Owned, S: Owned>(
  map: VisitedMap<K, S>,
  missed: [ScopeId<K, S>],
) {
  require every id in missed {
    not map.tree.has(id)
      or map.is_missed(map.tree.path_of(id))
      or is_visited(map.tree, map.pass, id)
  }

  claim are_apart(map.tree, map.pass, missed)

  prove every id in missed {
    every other in missed {
      other == id
        or not map.tree.has(id)
        or not map.tree.has(other)
        or is_visited(map.tree, map.pass, other)
        or not map.tree.path_of(other).is_prefix_of(map.tree.path_of(id))
    }
  } by {
    spec inner = map.tree.path_of(id)
    spec outer = map.tree.path_of(other)
    if outer.size < inner.size { prefix_was_visited(map, inner[..inner.size - 1], outer.size) }
  }
}

// No scope on the way to a skipped entry counts as missed.
proof fn missed_is_off_the_way<K: Key + Copy + Owned, S: Owned>(
  map: VisitedMap<K, S>,
  outer: [Step<K>],
  skipped: [Step<K>],
  path: [Step<K>],
) {
  claim if map.is_skipped_over(skipped, path) and outer.is_prefix_of(path) {
    not map.is_missed(outer)
  }

  if map.is_skipped_over(skipped, path) and outer.is_prefix_of(path) {
    if outer.size <= skipped.size {
      prefix_was_visited(map, skipped, outer.size)
    } else if outer.size > skipped.size + 1 {
      prefix_was_visited(map, outer[..outer.size - 1], skipped.size + 1)
    }
  }
}

internal proof fn spares_visited_and_skipped<K: Key + Copy + Owned, S: Owned>(
  map: VisitedMap<K, S>,
) {
  claim every path: List<Step<K>> {
    if map.was_visited(path) { not map.is_lapsing(path) }
  } by {
    prove every outer: List<Step<K>> {
      if outer.is_prefix_of(path) { map.was_visited(outer) }
    } by {
      prefix_was_visited(map, path, outer.size)
    }
  }

  claim every skipped: List<Step<K>> {
    every path: List<Step<K>> {
      if map.is_skipped_over(skipped, path) { not map.is_lapsing(path) }
    }
  } by {
    prove every outer: List<Step<K>> {
      if outer.is_prefix_of(path) { not map.is_missed(outer) }
    } by {
      missed_is_off_the_way(map, outer, skipped, path)
    }
  }
}

proof fn outer_is_visited<K: Key + Copy + Owned, S: Owned>(
  scopes: Tree<K, S>,
  pass: Int,
  outer: ScopeId<K, S>,
  inner: ScopeId<K, S>,
) {
  require visits_are_sound(scopes, pass) and scopes.has(outer)
  decreases scopes.path_of(inner).size

  claim if is_visited(scopes, pass, inner)
      and scopes.path_of(outer).is_prefix_of(scopes.path_of(inner)) {
    is_visited(scopes, pass, outer)
  }

  prove scopes.locate(scopes.path_of(outer)) == outer

  if scopes.parent_of(inner) is some(parent) { outer_is_visited(scopes, pass, outer, parent) }
}

// A scope that the pass hasn't visited holds none that it has, so moving it disturbs none of those.
proof fn visited_are_outside<K: Key + Copy + Owned, S: Owned>(
  scopes: Tree<K, S>,
  pass: Int,
  outer: ScopeId<K, S>,
) {
  require visits_are_sound(scopes, pass)
    and scopes.has(outer)
    and not is_visited(scopes, pass, outer)

  claim every id: ScopeId<K, S> {
    if is_visited(scopes, pass, id) { not scopes.path_of(outer).is_prefix_of(scopes.path_of(id)) }
  } by {
    outer_is_visited(scopes, pass, outer, id)
  }
}

proof fn open_scopes_survive_a_move<K: Key + Copy + Owned, S: Owned>(
  before: Tree<K, S>,
  after: Tree<K, S>,
  pass: Int,
  closed: Closed<K, S>,
  open: [OpenScope<K, S>],
  moved: ScopeId<K, S>,
) {
  require open.size > 0 and after.has_only_moved(before, moved, open[open.size - 1].id)
  require visits_are_sound(before, pass) and not is_visited(before, pass, moved)
  require open_scopes_are_sound(before, pass, open)
  require every scope in open { count_is_sound(before, pass, scope) }
  require every scope in open { numbers_are_sound(before, pass, closed, scope) }
  require closed_are_sound(before, pass, closed)

  claim visits_are_sound(after, pass) and open_scopes_are_sound(after, pass, open)
  claim every scope in open { count_is_sound(after, pass, scope) }
  claim every scope in open { numbers_are_sound(after, pass, closed, scope) }
  claim closed_are_sound(after, pass, closed)
  claim every id: ScopeId<K, S> {
    if is_visited(before, pass, id) { after.path_of(id) == before.path_of(id) }
  }

  visited_are_outside(before, pass, moved)
  prove every id: ScopeId<K, S> {
    every step: Step<K> {
      has_visited_child(after, pass, id, step) == has_visited_child(before, pass, id, step)
    }
  } by {
    visited_child_stays(before, after, pass, id, step)
    visited_child_stays(after, before, pass, id, step)
  }
}

proof fn visited_child_stays<K: Key + Copy + Owned, S: Owned>(
  one: Tree<K, S>,
  other: Tree<K, S>,
  pass: Int,
  id: ScopeId<K, S>,
  step: Step<K>,
) {
  require if one.child_of(id, step) is some(child) and is_visited(one, pass, child) {
    is_visited(other, pass, child)
      and other.parent_of(child) == one.parent_of(child)
      and other.step_of(child) == one.step_of(child)
  }

  claim if has_visited_child(one, pass, id, step) { has_visited_child(other, pass, id, step) }
}

// The states and records that were at `from` and below it are now at `to` and below it.
spec fn is_carried<K: Key + Copy + Owned, S: Owned>(
  after: Tree<K, S>,
  before: Tree<K, S>,
  from: [Step<K>],
  to: [Step<K>],
) -> Bool {
  every path: List<Step<K>> {
    if to.is_prefix_of(path) {
      identical(after.state_at(path), before.state_at(from + path[to.size..]))
        and after.visits_at(path) == before.visits_at(from + path[to.size..])
    } else if from.is_prefix_of(path) {
      after.locate(path) is none
    } else {
      identical(after.state_at(path), before.state_at(path))
        and after.visits_at(path) == before.visits_at(path)
    }
  }
}

proof fn scopes_are_carried<K: Key + Copy + Owned, S: Owned>(
  after: Tree<K, S>,
  before: Tree<K, S>,
  from: [Step<K>],
  to: [Step<K>],
) {
  require (identical(after, before) and from == to) or after.has_moved_paths(before, from, to)
  require after.has_every_scope(before)
  require every id: ScopeId<K, S> { after.visits_of(id) == before.visits_of(id) }

  claim is_carried(after, before, from, to)
}
