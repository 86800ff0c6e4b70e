// Laws about a grace period, which runs over several passes.

part of proved

// The plainest case. An entry with a grace of g survives just g empty passes, however many
// abandoned ones come among them.
pub fn survives_empty_passes(grace: Size, are_abandoned: [Bool]) -> Bool {
  claim never panics except [visited.out_of_pass_numbers]
  claim succeeds and result == (are_abandoned.count(is_abandoned => not is_abandoned) <= grace)

  var map = Counts.new()
  map.begin_pass()
  map.enter("a")
  _ = ask_for_state(edit map, 7)
  path = map.path()
  map.set_grace(grace)
  map.leave()
  _ = map.end_pass()

  spec start = map
  for done, is_abandoned in are_abandoned {
    spec misses = are_abandoned[..done].count(each => not each)

    invariant not map.is_in_pass()
    invariant if misses <= grace {
      is_waiting(map, start, path, grace, misses)
    } else {
      is_gone(map, path)
    }

    map.begin_pass()
    if is_abandoned {
      map.abandon_pass()
    } else {
      proof lapses_as_one(map, path)
      _ = map.end_pass()
    }
  }

  look_up(map, path) == 7
}

// A grace period starts in full from the pass that visits the scope, even one that's abandoned,
// whatever else that pass does. This is where `stay_away` takes over.
pub fn give_grace(edit map: Counts, earlier: [Call], grace: Size, later: Pass) -> Route {
  claim is_waiting(map, map, result, grace, 0)

  map.begin_pass()
  make_calls(edit map, earlier)
  path = map.path()
  map.set_grace(grace)
  map.leave()
  for call in later.calls {
    invariant map.was_visited(path) and not path.is_prefix_of(map.current_path())
    invariant is_waiting(map, map, path, grace, 0)

    make_call(edit map, call)
  }

  proof visited.spares_visited_and_skipped(map)
  if later.is_abandoned { map.abandon_pass() } else { _ = map.end_pass() }
  path
}

// What a run of passes has done about one scope.
pub spec data Absence {
  // The passes that ended, having gone into the scope's parent without keeping its contents.
  misses: Int = 0,
  has_lost_parent: Bool = false,
  has_returned: Bool = false,
  has_moved: Bool = false,
}

// Any scope, with or without a key, at any depth, among any other calls. Until a pass visits it
// again, or moves it or a part of it, it keeps every state inside it for just as many misses as its
// grace, unless a scope around it lapses.
pub fn stay_away(edit map: Counts, path: Route, grace: Size, passes: [Pass]) -> ProofOnly<Absence> {
  require not map.is_in_pass() and path.size > 0

  claim never panics except [visited.out_of_pass_numbers]
  claim if is_waiting(old map, old map, path, grace, 0) {
    has_aged(map, old map, path, grace, result)
  }

  spec parent = path[..path.size - 1]
  spec var absence = Absence {}
  for pass in passes {
    invariant if is_waiting(old map, old map, path, grace, 0) {
      has_aged(map, old map, path, grace, absence)
    }

    spec previous = map
    begin_with_calls(edit map, path, pass)
    spec absence = Absence {
      ..absence,
      has_returned: absence.has_returned or map.was_visited(path),
      has_moved: absence.has_moved or has_moved_part(map, previous, path),
    }

    if pass.is_abandoned {
      map.abandon_pass()
      continue
    }

    spec absence = Absence {
      ..absence,
      misses: absence.misses + Int(map.was_visited(parent) and not map.is_kept(parent)),
      has_lost_parent: absence.has_lost_parent or map.is_lapsing(parent),
    }

    proof lapses_as_one(map, path)
    _ = map.end_pass()
  }

  proof_only(absence)
}

spec fn has_aged(map: Counts, start: Counts, path: Route, grace: Int, absence: Absence) -> Bool {
  absence.has_returned
    or absence.has_moved
    or if absence.misses <= grace and not absence.has_lost_parent {
      is_waiting(map, start, path, grace, absence.misses)
    } else {
      is_gone(map, path)
    }
}

// A move has carried a scope to or from this path, or a path below it.
spec fn has_moved_part(map: Counts, before: Counts, path: Route) -> Bool {
  any inner: Route {
    path.is_prefix_of(inner)
      and map.is_rerouted(before, inner)
      and (before.visits_at(inner) is not none or map.visits_at(inner) is not none)
  }
}

// The scope has been missed this many times, and it and its contents have the states that they had.
spec fn is_waiting(map: Counts, start: Counts, path: Route, grace: Int, misses: Int) -> Bool {
  map.visits_at(path) is some(visits)
    and visits.grace == grace
    and visits.misses == misses
    and every inner: Route {
      if path.is_prefix_of(inner) { map.state_at(inner) == start.state_at(inner) }
    }
}

spec fn is_gone(map: Counts, path: Route) -> Bool {
  map.visits_at(path) is none and every inner: Route {
    if path.is_prefix_of(inner) { map.state_at(inner) is none }
  }
}

// Runs a pass up to the point where it ends or is abandoned.
fn begin_with_calls(edit map: Counts, path: Route, pass: Pass) {
  require not map.is_in_pass()

  claim never panics except [visited.out_of_pass_numbers]
  claim map.is_in_pass() and (pass.is_abandoned or map.can_end_pass())
  claim if not map.was_visited(path) and not has_moved_part(map, old map, path) {
    map.visits_at(path) == (old map).visits_at(path) and every inner: Route {
      if path.is_prefix_of(inner) { map.state_at(inner) == (old map).state_at(inner) }
    }
  }

  map.begin_pass()
  make_calls_before_ending(edit map, pass.calls, is_cut_short: pass.is_abandoned)
  proof only_moves_change_paths(map, old map)
  proof lapses_as_one(map, path)
}

// Inside a scope that the pass hasn't visited, nothing is visited, and nothing lapses unless it all
// does.
proof fn lapses_as_one(map: Counts, path: Route) {
  claim every inner: Route {
    if path.is_prefix_of(inner) and map.was_visited(inner) { map.was_visited(path) }
  } by {
    if path.is_prefix_of(inner) { visited.prefix_was_visited(map, inner, path.size) }
  }

  claim every inner: Route {
    if path.is_prefix_of(inner) and not map.was_visited(path) {
      map.is_lapsing(inner) == map.is_lapsing(path)
    }
  }

  claim if path.size > 0 {
    map.is_lapsing(path)
      == (map.is_lapsing(path[..path.size - 1])
        or (map.is_missed(path)
          and map.visits_at(path) is some(visits)
          and visits.misses >= visits.grace))
  } by {
    prove path.is_prefix_of(path)
    prove every outer: Route {
      outer.is_prefix_of(path) == (outer == path or outer.is_prefix_of(path[..path.size - 1]))
    }
  }
}
