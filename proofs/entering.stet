// Lemmas for the claims on `enter_step`.

part of visited

// `moved` is the map's tree once the scope that the step names, if any, is under the current one.
spec fn has_made_way<K: Key + Copy + Owned, S: Owned>(
  moved: Tree<K, S>,
  map: VisitedMap<K, S>,
  step: Step<K>,
) -> Bool {
  if step is :name(name) and map.tree.named(name) is some(id) {
    not is_visited(map.tree, map.pass, id)
      and map.open.last() is some(parent)
      and moved.has_only_moved(map.tree, id, parent.id)
      and moved.has_moved_paths(map.tree, map.tree.path_of(id), moved.path_of(id))
  } else {
    identical(moved, map.tree)
  }
}

// The child at this step from `parent` has been added if it was missing, and is newly visited. No
// other scope has changed.
spec fn has_only_visited_child<K: Key + Copy + Owned, S: Owned>(
  after: Tree<K, S>,
  before: Tree<K, S>,
  pass: Int,
  parent: ScopeId<K, S>,
  step: Step<K>,
  child: ScopeId<K, S>,
) -> Bool {
  inner = before.path_of(parent) + [step]
  grace = before.visits_of(child)?.grace else 0
  after.has_every_scope(before)
    and after.has_same_states(before)
    and not is_visited(before, pass, child)
    and after.visits_of(child) == Visits { last_pass: pass, grace }
    and after.child_of(parent, step) == child
    and after.locate(inner) == child
    and before.locate(inner) == (if before.has(child) { some(child) } else { none })
    and (every path: List<Step<K>> { path == inner or after.locate(path) == before.locate(path) })
    and (every id: ScopeId<K, S> {
      id == child
        or (after.visits_of(id) == before.visits_of(id)
          and after.parent_of(id) == before.parent_of(id)
          and after.path_of(id) == before.path_of(id))
    })
    and every id: ScopeId<K, S> {
      every other: Step<K> {
        (id == parent and other == step)
          or (after.child_of(id, other) == before.child_of(id, other)
            and after.child_of(id, other) != child)
      }
    }
}

// `scopes` and `open` are the map's fields once it has entered `child`, and `moved` is its tree
// after the move, if there was one, and before the visit.
proof fn entering_is_sound<K: Key + Copy + Owned, S: Owned>(
  map: VisitedMap<K, S>,
  moved: Tree<K, S>,
  scopes: Tree<K, S>,
  open: [OpenScope<K, S>],
  step: Step<K>,
  child: ScopeId<K, S>,
) {
  require map.is_in_pass() and open.size == map.open.size + 1

  spec pass = map.pass
  spec last = map.open.size - 1
  spec parent = map.open[last]
  spec inner = map.current_path() + [step]
  spec from = if step is :name(name) { map.place_of(name) else inner } else { inner }

  require not map.closed.has_step(parent.id, step)
  require if step is :nth(number) { number == parent.next_nth }
  require has_made_way(moved, map, step)
  require has_only_visited_child(scopes, moved, pass, parent.id, step, child)
  require every depth in 0..last { identical(open[depth], map.open[depth]) }
  require open[last].id == parent.id
    and open[last].next_nth == parent.next_nth + Int(step is :nth(_))
    and open[last].children_entered == parent.children_entered + 1
    and open[last].entered == parent.entered + [step]
  require identical(open[last + 1], OpenScope { id: child })

  claim visits_are_sound(scopes, pass) and visits_reset_misses(scopes, pass)
  claim open_scopes_are_sound(scopes, pass, open)
  claim every scope in open { count_is_sound(scopes, pass, scope) }
  claim every scope in open { numbers_are_sound(scopes, pass, map.closed, scope) }
  claim closed_are_sound(scopes, pass, map.closed)
  claim missed_scopes_are_sound(scopes, pass, open, map.missed_scopes)
  claim scopes_are_kept(scopes, map.tree, pass)
  claim not map.was_visited(inner) and scopes.path_of(child) == inner
  claim is_carried(moved, map.tree, from, inner)
  claim every path: List<Step<K>> {
    path == inner or scopes.visits_at(path) == moved.visits_at(path)
  }

  claim scopes.visits_at(inner)
    == Visits { last_pass: pass, grace: map.tree.visits_at(from)?.grace else 0 }

  if step is :name(name) and map.tree.named(name) is some(id) {
    open_scopes_survive_a_move(map.tree, moved, pass, map.closed, map.open, id)
  }

  scopes_are_carried(moved, map.tree, from, inner)
  children_are_unvisited(moved, pass, child)
  only_one_child_is_visited(moved, scopes, pass, parent.id, step, child)
  prove count_is_sound(scopes, pass, open[last])
  prove every depth in 0..last {
    open[depth].id != parent.id and numbers_are_sound(scopes, pass, map.closed, open[depth])
  }

  prove numbers_are_sound(scopes, pass, map.closed, open[last])
  prove every depth in 0..last { count_is_sound(scopes, pass, open[depth]) }
  prove closed_are_sound(scopes, pass, map.closed)
  prove every other: Step<K> { not map.closed.has_step(child, other) }
  prove every other: Step<K> { not has_visited_child(scopes, pass, child, other) }
  visit_is_sound(map.tree, moved, scopes, pass, map.open, open, map.missed_scopes, child)
}

// This is why a scope's counts can't overflow.
proof fn count_is_small<K: Key + Copy + Owned, S: Owned>(
  scopes: Tree<K, S>,
  pass: Int,
  closed: Closed<K, S>,
  scope: OpenScope<K, S>,
) {
  require scopes.has(scope.id) and count_is_sound(scopes, pass, scope)
  require numbers_are_sound(scopes, pass, closed, scope)

  claim scope.children_entered <= scopes.children(scope.id).size
  claim scope.next_nth <= 1 << 49

  pigeonhole(scope.entered, step => step, scopes.children(scope.id).keys())
  spec used = scope.entered + (closed.steps.get(scope.id)?.keys() else [])
  spec numbers = used.map(step => if step is :nth(number) { Int(number) } else { -1 })
  prove every number: Size {
    if number < scope.next_nth { numbers.has(number) }
  } by {
    prove if number < scope.next_nth { used.has(:nth(number)) }
  }

  pigeonhole(range_list(0, scope.next_nth), number => number, numbers)
}

proof fn only_one_child_is_visited<K: Key + Copy + Owned, S: Owned>(
  before: Tree<K, S>,
  after: Tree<K, S>,
  pass: Int,
  parent: ScopeId<K, S>,
  step: Step<K>,
  child: ScopeId<K, S>,
) {
  require after.child_of(parent, step) == child and is_visited(after, pass, child)
  require every id: ScopeId<K, S> { id == child or after.visits_of(id) == before.visits_of(id) }
  require every id: ScopeId<K, S> {
    every other: Step<K> {
      (id == parent and other == step)
        or (after.child_of(id, other) == before.child_of(id, other)
          and after.child_of(id, other) != child)
    }
  }

  claim every id: ScopeId<K, S> {
    every other: Step<K> {
      has_visited_child(after, pass, id, other)
        == (has_visited_child(before, pass, id, other) or (id == parent and other == step))
    }
  }
}

proof fn children_are_unvisited<K: Key + Copy + Owned, S: Owned>(
  scopes: Tree<K, S>,
  pass: Int,
  id: ScopeId<K, S>,
) {
  require visits_are_sound(scopes, pass) and not is_visited(scopes, pass, id)

  claim every step: Step<K> { not has_visited_child(scopes, pass, id, step) }
}

// `moved` is the tree after the move, if there was one, and before the visit to `child`.
proof fn visit_is_sound<K: Key + Copy + Owned, S: Owned>(
  before: Tree<K, S>,
  moved: Tree<K, S>,
  after: Tree<K, S>,
  pass: Int,
  open: [OpenScope<K, S>],
  now_open: [OpenScope<K, S>],
  missed: [ScopeId<K, S>],
  child: ScopeId<K, S>,
) {
  require open.size > 0 and visits_are_sound(before, pass)
  require now_open.size == open.size + 1 and now_open[open.size].id == child
  require every depth in 0..open.size { now_open[depth].id == open[depth].id }
  require missed_scopes_are_sound(before, pass, open, missed)
  require moved.has_every_scope(before) and after.has_every_scope(moved)
  require not is_visited(before, pass, child) and is_visited(after, pass, child)
  require if before.has(child) and before.step_of(child) is not some(:name(_)) {
    after.parent_of(child) == before.parent_of(child)
  }

  require every id: ScopeId<K, S> {
    id == child
      or (after.visits_of(id) == before.visits_of(id)
        and after.parent_of(id) == before.parent_of(id))
  }

  require every id: ScopeId<K, S> {
    if is_visited(before, pass, id) { after.path_of(id) == before.path_of(id) }
  }

  claim scopes_are_kept(after, before, pass)
  claim missed_scopes_are_sound(after, pass, now_open, missed)

  prove every id: ScopeId<K, S> { is_open(now_open, id) == (is_open(open, id) or id == child) }
}
