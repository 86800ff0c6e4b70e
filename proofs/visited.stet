// What holds of a VisitedMap between calls, and the lemmas for its claims.

part of visited

spec fn is_visited<K: Key + Copy + Owned, S: Owned>(
  scopes: Tree<K, S>,
  pass: Int,
  id: ScopeId<K, S>,
) -> Bool {
  scopes.visits_of(id) is some(visits) and visits.last_pass == pass
}

spec fn is_open<K: Key + Copy + Owned, S: Owned>(
  open: [OpenScope<K, S>],
  id: ScopeId<K, S>,
) -> Bool {
  any scope in open { scope.id == id }
}

// No visit is in the future, and a pass can only reach a scope through its parent.
spec fn visits_are_sound<K: Key + Copy + Owned, S: Owned>(scopes: Tree<K, S>, pass: Int) -> Bool {
  pass >= 0 and every id: ScopeId<K, S> {
    if scopes.visits_of(id) is some(visits) {
      visits.last_pass <= pass
        and if visits.last_pass == pass and scopes.parent_of(id) is some(parent) {
          is_visited(scopes, pass, parent)
        }
    }
  }
}

// The scope has counted only children that have been visited, and none of them twice.
spec fn count_is_sound<K: Key + Copy + Owned, S: Owned>(
  scopes: Tree<K, S>,
  pass: Int,
  scope: OpenScope<K, S>,
) -> Bool {
  scope.entered.size == scope.children_entered
    and scope.entered.all_distinct(step => step)
    and every step in scope.entered {
      scopes.child_of(scope.id, step) is some(child) and is_visited(scopes, pass, child)
    }
}

// The open scopes have been visited, and each is inside the one before.
spec fn open_scopes_are_sound<K: Key + Copy + Owned, S: Owned>(
  scopes: Tree<K, S>,
  pass: Int,
  open: [OpenScope<K, S>],
) -> Bool {
  (open.size == 0 or pass > 0)
    and (every scope in open { is_visited(scopes, pass, scope.id) })
    and (every depth, scope in open { scopes.path_of(scope.id).size == depth })
    and every depth in 1..open.size { scopes.parent_of(open[depth].id) == open[depth - 1].id }
}

spec fn is_noted<K: Key + Copy + Owned, S: Owned>(
  scopes: Tree<K, S>,
  pass: Int,
  open: [OpenScope<K, S>],
  id: ScopeId<K, S>,
) -> Bool {
  not is_visited(scopes, pass, id)
    and scopes.parent_of(id) is some(parent)
    and scopes.visits_of(parent) is some(visits)
    and visits.last_pass == pass
    and not visits.keeps_contents
    and not is_open(open, parent)
}

// During a pass, the list has each scope that was missed in a parent that has been left, just once.
spec fn missed_scopes_are_sound<K: Key + Copy + Owned, S: Owned>(
  scopes: Tree<K, S>,
  pass: Int,
  open: [OpenScope<K, S>],
  missed: [ScopeId<K, S>],
) -> Bool {
  missed.all_distinct(id => id)
    and (every id in missed { is_noted(scopes, pass, open, id) })
    and if open.size == 0 {
      missed.size == 0
    } else {
      every id: ScopeId<K, S> {
        if is_noted(scopes, pass, open, id) { missed.has(id) }
      }
    }
}
