// The terms that VisitedMap's claims are written in. They're never compiled.

part of visited

// What `get` returns.
pub spec fn VisitedMap.state_at(self, path: [Step<K>]) -> S? { @tree.state_at(path) }

pub spec fn VisitedMap.has_same_states(self, before: VisitedMap<K, S>) -> Bool {
  @tree.has_same_states(before.tree)
}

// What `path` returns.
pub spec fn VisitedMap.current_path(self) -> [Step<K>] {
  if @open.last() is some(scope) { @tree.path_of(scope.id) } else { [] }
}

// What `path_of_name` returns, which is the path of the one scope that has this name.
pub spec fn VisitedMap.place_of(self, name: K) -> [Step<K>]? {
  claim every path: List<Step<K>> {
    (result == path) == (@visits_at(path) is not none and path.last() == :name(name))
  }

  @tree.path_of(try @tree.named(name))
}

// The latest pass has entered or skipped this name, anywhere.
pub spec fn VisitedMap.has_used(self, name: K) -> Bool {
  @closed.names.has(name) or (@place_of(name) is some(path) and @was_visited(path))
}

// No other pass has begun, and no other body has begun or ended.
internal spec fn VisitedMap.is_in_same_pass(self, before: VisitedMap<K, S>) -> Bool {
  @pass == before.pass and @held == before.held
}

// The same, and the pass is still open.
internal spec fn VisitedMap.is_in_same_body(self, before: VisitedMap<K, S>) -> Bool {
  @is_in_pass() and @is_in_same_pass(before)
}

// What `end_pass` requires.
internal spec fn VisitedMap.can_end_pass(self) -> Bool { @open.size == 1 and @held.depth == 0 }

// Nothing differs but which body is running.
internal spec fn VisitedMap.has_only_changed_body(self, before: VisitedMap<K, S>) -> Bool {
  identical(self, VisitedMap { ..before, held: @held })
}

internal spec fn VisitedMap.visits_at(self, path: [Step<K>]) -> Visits? { @tree.visits_at(path) }

// The latest pass has entered or skipped this scope, and it's still there.
pub spec fn VisitedMap.was_visited(self, path: [Step<K>]) -> Bool {
  @visits_at(path)?.last_pass == @pass
}

// This pass has entered or skipped this scope and then closed it, and its parent is still there.
pub spec fn VisitedMap.was_closed(self, path: [Step<K>]) -> Bool {
  path.last() is some(step)
    and @tree.locate(path[..path.size - 1]) is some(parent)
    and @closed.has_step(parent, step)
}

// The latest pass has used this path's last step in its parent, whether or not it then closed it.
pub spec fn VisitedMap.was_used(self, path: [Step<K>]) -> Bool {
  @was_visited(path) or @was_closed(path)
}

// This pass has visited and then closed this scope, or one around it.
internal spec fn VisitedMap.is_in_closed(self, path: [Step<K>]) -> Bool {
  any outer: List<Step<K>> { outer.is_prefix_of(path) and @was_closed(outer) }
}

// This pass hasn't closed any scope that it had visited.
internal spec fn VisitedMap.has_closed_nothing(self) -> Bool { identical(@closed, Closed {}) }

// This pass has entered this scope, and hasn't left it yet.
pub spec fn VisitedMap.is_inside(self, path: [Step<K>]) -> Bool {
  @is_in_pass() and path.is_prefix_of(@current_path())
}

// The scopes without keys that the latest pass has visited in this one are numbers 0 to count - 1.
pub spec fn VisitedMap.has_numbered(self, outer: [Step<K>], count: Int) -> Bool {
  every number: Size { @was_used(outer + [:nth(number)]) == (number < count) }
}

// The number that the current scope gives out next.
pub spec fn VisitedMap.next_number(self) -> Size {
  claim if @is_in_pass() { @has_numbered(@current_path(), result) }

  @open.last()?.next_nth else 0
}

// One scope's record is now `visits`, and every other scope's is as it was.
spec fn VisitedMap.has_only_set(
  self,
  before: VisitedMap<K, S>,
  changed: [Step<K>],
  visits: Visits,
) -> Bool {
  @visits_at(changed) == visits and every path: List<Step<K>> {
    path == changed or @visits_at(path) == before.visits_at(path)
  }
}

// The scope is now visited, with no misses and the grace that it had. No other scope has changed.
internal spec fn VisitedMap.has_only_visited(
  self,
  before: VisitedMap<K, S>,
  path: [Step<K>],
) -> Bool {
  grace = before.visits_at(path)?.grace else 0
  @has_only_set(before, path, Visits { last_pass: @pass, keeps_contents: false, misses: 0, grace })
}

// The same, for a scope that has been left again with its contents kept.
spec fn VisitedMap.has_only_skipped(self, before: VisitedMap<K, S>, path: [Step<K>]) -> Bool {
  grace = before.visits_at(path)?.grace else 0
  @has_same_states(before)
    and @pass == before.pass
    and @current_path() == before.current_path()
    and @has_only_set(before, path, Visits {
      last_pass: @pass,
      keeps_contents: true,
      misses: 0,
      grace,
    })
}

// The scope that has this name is now at `to`. It's visited, with no misses and the grace that it
// had. Everything inside it has come along, with its state, its grace and its misses, and nothing
// is left where it was. No other scope has changed.
internal spec fn VisitedMap.has_only_fetched(
  self,
  before: VisitedMap<K, S>,
  name: K,
  to: [Step<K>],
  keeps_contents: Bool,
) -> Bool {
  from = before.place_of(name) else to
  grace = before.visits_at(from)?.grace else 0
  @visits_at(to) == Visits { last_pass: @pass, keeps_contents, misses: 0, grace }
    and every path: List<Step<K>> {
      if to.is_prefix_of(path) {
        identical(@state_at(path), before.state_at(from + path[to.size..]))
          and (path == to or @visits_at(path) == before.visits_at(from + path[to.size..]))
      } else if from.is_prefix_of(path) {
        @visits_at(path) is none and @state_at(path) is none
      } else {
        identical(@state_at(path), before.state_at(path))
          and @visits_at(path) == before.visits_at(path)
      }
    }
}

// What any calls in one pass keep to, apart from `close`. No scope is lost, and none loses its
// state or its visit. Only scopes that are now visited have been added or changed, and only named
// ones have a new parent. This follows scopes by their ids, so it holds however their paths have
// changed.
internal spec fn VisitedMap.keeps_scopes(self, before: VisitedMap<K, S>) -> Bool {
  scopes_are_kept(@tree, before.tree, @pass)
    and if @is_in_pass() { identical(@closed, before.closed) }
}

spec fn scopes_are_kept<K: Key + Copy + Owned, S: Owned>(
  now: Tree<K, S>,
  then: Tree<K, S>,
  pass: Int,
) -> Bool {
  now.root == then.root
    and (every id: ScopeId<K, S> {
      if then.has(id) {
        now.has(id)
          and now.step_of(id) == then.step_of(id)
          and (then.state_of(id) is none or identical(now.state_of(id), then.state_of(id)))
          and (then.step_of(id) is some(:name(_)) or now.parent_of(id) == then.parent_of(id))
      }
    })
    and (every id: ScopeId<K, S> {
      if is_visited(then, pass, id) {
        is_visited(now, pass, id) and now.path_of(id) == then.path_of(id)
      }
    })
    and every id: ScopeId<K, S> {
      if not is_visited(now, pass, id) {
        now.visits_of(id) == then.visits_of(id)
          and now.parent_of(id) == then.parent_of(id)
          and identical(now.state_of(id), then.state_of(id))
      }
    }
}

// The scope that has this name has another parent than it had.
internal spec fn VisitedMap.has_moved(self, before: VisitedMap<K, S>, name: K) -> Bool {
  before.tree.named(name) is some(id) and @tree.parent_of(id) != before.tree.parent_of(id)
}

// The path goes by way of a name whose scope has moved. That's never true of one without names.
internal spec fn VisitedMap.is_rerouted(self, before: VisitedMap<K, S>, path: [Step<K>]) -> Bool {
  any step in path { step is :name(name) and @has_moved(before, name) }
}

// The scopes that were open inside `outer` now keep their contents, and nothing else has changed.
internal spec fn VisitedMap.has_only_kept(
  self,
  before: VisitedMap<K, S>,
  outer: [Step<K>],
) -> Bool {
  @has_same_states(before) and @pass == before.pass and every path: List<Step<K>> {
    if path.size > outer.size and path.is_prefix_of(before.current_path()) {
      before.visits_at(path) is some(visits)
        and @visits_at(path) == Visits { ..visits, keeps_contents: true }
    } else {
      @visits_at(path) == before.visits_at(path)
    }
  }
}

// The same pass is back at the depth that it was at, unless a body has abandoned it and failed.
spec fn VisitedMap.is_back_from_body(self, before: VisitedMap<K, S>, has_failed: Bool) -> Bool {
  if @is_in_pass() {
    @is_in_same_body(before) and @open.size == before.open.size
  } else {
    has_failed and @pass == before.pass
  }
}

// The pass went into this scope's parent and didn't keep its contents, but hasn't visited the
// scope.
internal spec fn VisitedMap.is_missed(self, path: [Step<K>]) -> Bool {
  path.size > 0
    and @visits_at(path) is not none
    and not @was_visited(path)
    and @was_visited(path[..path.size - 1])
    and not @is_kept(path[..path.size - 1])
}

// The latest pass has asked to keep this scope's contents.
pub spec fn VisitedMap.is_kept(self, path: [Step<K>]) -> Bool {
  @was_visited(path) and @visits_at(path)?.keeps_contents == true
}

// The path is inside a scope whose contents the pass has kept, by way of a child that it hasn't
// visited.
pub spec fn VisitedMap.is_skipped_over(self, skipped: [Step<K>], path: [Step<K>]) -> Bool {
  @is_kept(skipped)
    and skipped.size < path.size
    and skipped.is_prefix_of(path)
    and not @was_visited(path[..skipped.size + 1])
}

// This scope, or one around it, is missed and has no grace left.
internal spec fn VisitedMap.is_lapsing(self, path: [Step<K>]) -> Bool {
  any outer: List<Step<K>> {
    outer.is_prefix_of(path)
      and @is_missed(outer)
      and @visits_at(outer) is some(visits)
      and visits.misses >= visits.grace
  }
}

// Exactly the scopes that were lapsing are gone, and their entries are in `lapsed`. Each scope that
// was missed and stays has used up one pass of its grace.
internal spec fn VisitedMap.has_ended_pass(
  self,
  before: VisitedMap<K, S>,
  lapsed: [Lapsed<K, S>],
) -> Bool {
  @tree.accounts_for(before.tree, lapsed)
    and (every path: List<Step<K>> {
      if before.is_lapsing(path) {
        @state_at(path) is none
      } else {
        identical(@state_at(path), before.state_at(path))
      }
    })
    and every path: List<Step<K>> {
      if before.visits_at(path) is some(visits) and not before.is_lapsing(path) {
        @visits_at(path) == Visits { ..visits, misses: visits.misses + Int(before.is_missed(path)) }
      } else {
        @visits_at(path) is none
      }
    }
}

// The scope at `top` and those inside it are gone, though the root only loses its state. Every
// other scope has the state, the grace, the misses and the visit that it had.
internal spec fn VisitedMap.has_only_closed(
  self,
  before: VisitedMap<K, S>,
  top: [Step<K>],
) -> Bool {
  every path: List<Step<K>> {
    if top.is_prefix_of(path) {
      @state_at(path) is none and (path.size == 0 or @visits_at(path) is none)
    } else {
      identical(@state_at(path), before.state_at(path))
        and @visits_at(path) == before.visits_at(path)
    }
  }
}
