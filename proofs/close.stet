// Lemmas for the claims on `close`.

part of visited

// The open scope at each depth is on the way to the current one.
internal proof fn open_scopes_are_on_the_path<K: Key + Copy + Owned, S: Owned>(
  map: VisitedMap<K, S>,
  depth: Int,
) {
  require depth >= 0
  decreases map.open.size - depth

  claim if depth < map.open.size {
    map.tree.path_of(map.open[depth].id) == map.current_path()[..depth]
  }

  if depth + 1 < map.open.size { open_scopes_are_on_the_path(map, depth + 1) }
}

proof fn nothing_to_close<K: Key + Copy + Owned, S: Owned>(map: VisitedMap<K, S>, path: [Step<K>]) {
  claim if map.tree.locate(path) is none { map.has_only_closed(map, path) }

  if map.tree.locate(path) is none { tree.nothing_below(map.tree, path) }
}

// What `note` does.
spec fn Closed.has_noted(
  self,
  before: Closed<K, S>,
  scopes: Tree<K, S>,
  pass: Int,
  top: ScopeId<K, S>,
) -> Bool {
  (every id: ScopeId<K, S> {
    every step: Step<K> {
      @has_step(id, step)
        == (scopes.child_of(id, step) == top
          or (before.has_step(id, step) and not scopes.is_within(id, top)))
    }
  })
    and every name: K {
      @names.has(name)
        == (before.names.has(name)
          or (scopes.named(name) is some(id)
            and is_visited(scopes, pass, id)
            and scopes.is_within(id, top)))
    }
}

// The same scopes are open, and they count the children that they did, apart from `child`.
spec fn has_uncounted<K: Key + Copy + Owned, S: Owned>(
  open: [OpenScope<K, S>],
  before: [OpenScope<K, S>],
  scopes: Tree<K, S>,
  child: ScopeId<K, S>,
) -> Bool {
  open.size == before.size and every depth in 0..open.size {
    open[depth].id == before[depth].id
      and open[depth].next_nth == before[depth].next_nth
      and open[depth].entered.size == open[depth].children_entered
      and open[depth].entered.all_distinct(step => step)
      and every step: Step<K> {
        open[depth].entered.has(step)
          == (before[depth].entered.has(step) and scopes.child_of(open[depth].id, step) != child)
      }
  }
}

// `after` is `before` without the scopes that were inside `top`, though the root always stays.
spec fn is_cut<K: Key + Copy + Owned, S: Owned>(
  after: Tree<K, S>,
  before: Tree<K, S>,
  top: ScopeId<K, S>,
) -> Bool {
  (every id: ScopeId<K, S> {
    after.has(id) == (before.has(id) and (id == before.root or not before.is_within(id, top)))
  })
    and every id: ScopeId<K, S> {
      if after.has(id) {
        after.visits_of(id) == before.visits_of(id)
          and after.parent_of(id) == before.parent_of(id)
          and after.step_of(id) == before.step_of(id)
          and after.path_of(id) == before.path_of(id)
      }
    }
}

proof fn cut_spares_the_rest<K: Key + Copy + Owned, S: Owned>(
  after: Tree<K, S>,
  before: Tree<K, S>,
  pass: Int,
  top: ScopeId<K, S>,
) {
  require before.has(top) and is_cut(after, before, top)

  claim every path: List<Step<K>> {
    if path.size > 0 and before.path_of(top).is_prefix_of(path) {
      after.locate(path) is none
    } else {
      after.locate(path) == before.locate(path)
    }
  }

  claim every id: ScopeId<K, S> {
    every step: Step<K> {
      if top != before.root {
        has_visited_child(after, pass, id, step)
          == (has_visited_child(before, pass, id, step)
            and before.child_of(id, step) != top
            and not before.is_within(id, top))
      }
    }
  } by {
    if before.child_of(id, step) is some(child) {
      prove before.path_of(child) == before.path_of(id) + [step]
      prove before.locate(before.path_of(child)) == child

      // A child is only cut if it's the top of the cut, or its parent is cut too.
      prove before.is_within(child, top) == (child == top or before.is_within(id, top))
      visited_child_stays(after, before, pass, id, step)
      if after.has(child) { visited_child_stays(before, after, pass, id, step) }
    } else {
      visited_child_stays(after, before, pass, id, step)
    }
  }

  claim every name: K {
    after.named(name)
      == if before.named(name) is some(id) and not before.is_within(id, top) {
        some(id)
      } else {
        none
      }
  }
}

// `scopes`, `open` and `closed` are the map's fields once it has closed `top`.
proof fn close_is_sound<K: Key + Copy + Owned, S: Owned>(
  map: VisitedMap<K, S>,
  scopes: Tree<K, S>,
  open: [OpenScope<K, S>],
  closed: Closed<K, S>,
  top: ScopeId<K, S>,
) {
  spec pass = map.pass
  spec is_used = map.is_in_pass() and is_visited(map.tree, pass, top)

  require map.tree.has(top) and not map.is_inside(map.tree.path_of(top))
  require is_cut(scopes, map.tree, top)
  require if is_used {
    closed.has_noted(map.closed, map.tree, pass, top)
  } else {
    identical(closed, map.closed)
  }

  require has_uncounted(open, map.open, map.tree, top)

  claim visits_are_sound(scopes, pass) and visits_reset_misses(scopes, pass)
  claim open_scopes_are_sound(scopes, pass, open)
  claim every scope in open { count_is_sound(scopes, pass, scope) }
  claim every scope in open { numbers_are_sound(scopes, pass, closed, scope) }
  claim closed_are_sound(scopes, pass, closed)
  claim missed_scopes_are_sound(scopes, pass, open, map.missed_scopes)

  cut_spares_the_rest(scopes, map.tree, pass, top)
  if not is_visited(map.tree, pass, top) { visited_are_outside(map.tree, pass, top) }
  prove every depth in 0..open.size { not map.tree.is_within(open[depth].id, top) } by {
    open_scopes_are_on_the_path(map, depth)
  }

  prove every id: ScopeId<K, S> { is_open(open, id) == is_open(map.open, id) }
  prove every id: ScopeId<K, S> {
    is_noted(scopes, pass, open, id) == (is_noted(map.tree, pass, map.open, id) and scopes.has(id))
  }
}

// The pass can't get back into a scope that it has visited and closed.
internal proof fn visited_is_not_in_closed<K: Key + Copy + Owned, S: Owned>(
  map: VisitedMap<K, S>,
  path: [Step<K>],
) {
  require map.was_visited(path)

  claim not map.is_in_closed(path)

  prove every outer: List<Step<K>> {
    if outer.is_prefix_of(path) { not map.was_closed(outer) }
  } by {
    prefix_was_visited(map, path, outer.size)
  }
}

// Calls other than `close` don't change what the pass has closed.
internal proof fn closed_stay_closed<K: Key + Copy + Owned, S: Owned>(
  map: VisitedMap<K, S>,
  before: VisitedMap<K, S>,
) {
  require map.is_in_same_body(before) and map.keeps_scopes(before)

  claim every path: List<Step<K>> { map.was_closed(path) == before.was_closed(path) } by {
    if path.last() is some(step) {
      if map.tree.locate(path[..path.size - 1]) is some(id) and map.closed.has_step(id, step) {
        prove is_visited(before.tree, map.pass, id)
      }
    }
  }

  claim every path: List<Step<K>> { map.is_in_closed(path) == before.is_in_closed(path) }
  claim every name: K {
    if before.has_used(name) { map.has_used(name) }
  }
}

// A close only forgets what was used inside a scope that the pass can't get back into.
internal proof fn close_remembers_uses<K: Key + Copy + Owned, S: Owned>(
  map: VisitedMap<K, S>,
  before: VisitedMap<K, S>,
  top: List<Step<K>>,
) {
  require top.size > 0 and map.pass == before.pass and map.has_only_closed(before, top)
  require every path: List<Step<K>> {
    map.was_closed(path)
      == if before.was_visited(top) and top.is_prefix_of(path) {
        path == top
      } else {
        before.was_closed(path)
      }
  }

  claim every path: List<Step<K>> {
    if before.is_in_closed(path) { map.is_in_closed(path) }
  }

  claim every path: List<Step<K>> {
    if path.size > 0 and not map.is_in_closed(path[..path.size - 1]) {
      map.was_used(path) == before.was_used(path)
    }
  } by {
    if top.is_prefix_of(path) { prefix_was_visited(before, path, top.size) }
  }
}
