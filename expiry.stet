// Expires what a pass has missed. The misses are noted as the pass leaves each scope, but they only
// count once it ends, so an abandoned pass expires nothing.

part of visited

// Notes the children that the pass has missed in a scope that it's leaving.
fn note_missed<K: Key + Copy + Owned, S: Owned>(
  scopes: Tree<K, S>,
  pass: Int,
  scope: OpenScope<K, S>,
  edit missed: List<ScopeId<K, S>>,
) {
  proved require scopes.has(scope.id) and count_is_sound(scopes, pass, scope)
  proved require missed.all_distinct(id => id) and every id in missed {
    scopes.parent_of(id) != scope.id or is_visited(scopes, pass, id)
  }

  claim missed.all_distinct(id => id)
  claim every id: ScopeId<K, S> {
    missed.has(id)
      == ((old missed).has(id)
        or (scopes.parent_of(id) == scope.id
          and not is_visited(scopes, pass, id)
          and scopes.visits_of(scope.id)?.keeps_contents == false))
  }

  children = scopes.children(scope.id)

  // No child is counted twice, so if the count is full, none was missed.
  proof pigeonhole(scope.entered, step => step, children.keys())
  if scopes.visits(scope.id).keeps_contents or scope.children_entered == children.size { return }
  for _, child in children {
    invariant missed.all_distinct(id => id)
    invariant every id: ScopeId<K, S> {
      missed.has(id)
        == ((old missed).has(id)
          or (scopes.parent_of(id) == scope.id
            and not is_visited(scopes, pass, id)
            and scopes.path_of(id).last() is some(last)
            and not _rest.has(last)))
    }

    if not scopes.visits(child).was_visited_in(pass) { missed.push(child) }
  }
}

// Uses up one pass of each missed scope's grace, or removes the scope if it has none left. One
// that the pass has since visited under another parent wasn't missed after all, and one that it has
// closed is gone already.
fn expire<K: Key + Copy + Owned, S: Owned>(
  edit scopes: Tree<K, S>,
  pass: Int,
  missed: [ScopeId<K, S>],
) -> List<Lapsed<K, S>> {
  proved require missed.all_distinct(id => id) and is_visited(scopes, pass, scopes.root)
  proved require are_apart(scopes, pass, missed)

  claim never panics
  claim scopes.accounts_for(old scopes, result)
  claim has_expired(scopes, old scopes, pass, missed)

  var lapsed = List<Lapsed<K, S>>()
  for done, id in missed {
    invariant scopes.accounts_for(old scopes, lapsed)
    invariant has_expired(scopes, old scopes, pass, missed[..done])

    spec previous = scopes
    prove if (old scopes).has(id) {
      not is_doomed(old scopes, pass, missed[..done], (old scopes).path_of(id))
    }

    if not scopes.contains(id) { continue }
    visits = scopes.visits(id)
    prove (old scopes).visits_of(id) == visits and scopes.path_of(id) == (old scopes).path_of(id)
    if visits.was_visited_in(pass) { continue }
    if visits.misses < visits.grace {
      scopes.set_visits(id, Visits { ..visits, misses: visits.misses + 1 })
      prove every path: List<Step<K>> {
        is_doomed(old scopes, pass, missed[..done + 1], path)
          == is_doomed(old scopes, pass, missed[..done], path)
      }
    } else {
      scopes.remove(id, edit lapsed)
      prove every path: List<Step<K>> {
        is_doomed(old scopes, pass, missed[..done + 1], path)
          == (is_doomed(old scopes, pass, missed[..done], path)
            or previous.path_of(id).is_prefix_of(path))
      }
    }
  }

  lapsed
}
