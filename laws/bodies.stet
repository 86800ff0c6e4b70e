// Laws about `scope`, `next_scope`, `named_scope` and `run_pass`. Each says exactly what the call
// does before its body begins and after it ends.

part of proved

// The scope at `inner` was entered as by `enter` or `enter_named`, and then left. If the body gave
// up, it and the scopes that were still open inside it keep their contents, and no others do on
// that account.
spec fn has_run_in_scope(
  map: Counts,
  before: Counts,
  inner: [Step<Text>],
  ending: Ending,
  run: Run,
) -> Bool {
  outer = before.current_path()
  run.first.current_path() == inner
    and run.first.keeps_scopes(before)
    and (if inner.last() is some(:name(name)) {
      run.first.has_only_fetched(before, name, inner, keeps_contents: false)
    } else {
      run.first.has_same_states(before) and run.first.has_only_visited(before, inner)
    })
    and loses_nothing(run.last, run.first)
    and run.has_failed == (ending is not :return_normally)
    and if ending is :abandon_and_give_up {
      map.has_only_changed_body(run.last) and map.is_in_same_pass(before)
    } else {
      map.is_in_same_body(before)
        and map.current_path() == outer
        and map.has_only_kept(run.last, if ending is :give_up { outer } else { inner })
    }
}

pub fn run_in_scope(edit map: Counts, key: Text, body: Body) -> Run {
  require map.is_in_pass()

  spec inner = (old map).current_path() + [:key(key)]

  claim never panics
  claim terminates
  claim if (old map).was_used(inner) {
    identical(map, old map) and identical(result, Run { first: map, last: map, has_failed: true })
  } else {
    has_run_in_scope(map, old map, inner, body.ending, result)
  }

  var run = Run { first: map, last: map }
  map.scope(key, (edit scope) => run_body(edit scope, body, edit run)) catch _ {
    run.has_failed = true
  }

  run
}

pub fn run_in_next_scope(edit map: Counts, body: Body) -> Run {
  require map.is_in_pass()

  spec inner = (old map).current_path() + [:nth((old map).next_number())]

  claim never panics
  claim terminates
  claim has_run_in_scope(map, old map, inner, body.ending, result)

  var run = Run { first: map, last: map }
  map.next_scope((edit scope) => run_body(edit scope, body, edit run)) catch _ {
    run.has_failed = true
  }

  run
}

pub fn run_in_named_scope(edit map: Counts, name: Text, body: Body) -> Run {
  require map.is_in_pass()

  spec inner = (old map).current_path() + [:name(name)]

  claim never panics
  claim terminates
  claim if (old map).has_used(name) {
    identical(map, old map) and identical(result, Run { first: map, last: map, has_failed: true })
  } else {
    has_run_in_scope(map, old map, inner, body.ending, result)
  }

  var run = Run { first: map, last: map }
  map.named_scope(name, (edit scope) => run_body(edit scope, body, edit run)) catch _ {
    run.has_failed = true
  }

  run
}

// The pass begins as by `begin_pass`. It ends as by `end_pass` if the body returns, and otherwise
// expires nothing and uses up no grace.
pub fn run_as_pass(edit map: Counts, body: Body) -> Run {
  require not map.is_in_pass()

  claim never panics except [visited.out_of_pass_numbers]
  claim terminates
  claim not map.is_in_pass() and result.has_failed == (body.ending is not :return_normally)
  claim result.first.current_path().size == 0 and result.first.has_same_states(old map)
  claim result.first.has_only_visited(old map, [])
  claim every path: Route { result.first.was_visited(path) == (path.size == 0) }
  claim if result.has_failed {
    map.has_same_states(result.last)
      and every path: Route { map.visits_at(path) == result.last.visits_at(path) }
  } else {
    map.has_ended_pass(result.last, result.lapsed)
  }

  var run = Run { first: map, last: map }
  lapsed = map.run_pass((edit root) => run_body(edit root, body, edit run)) catch _ {
    return Run { ..run, has_failed: true }
  }

  Run { ..run, lapsed }
}

// A failure that's caught loses nothing that the body hadn't reached, in its own scope or in one
// that it had entered by hand. Whatever was there as the pass began still is, unless it moved.
pub fn catch_in_a_pass(edit map: Counts, earlier: [Call], key: Text, calls: List<Call>) -> Run {
  require not map.is_in_pass()

  claim every unfinished: Route {
    every path: Route {
      if is_unreached(result.last, unfinished, path) {
        map.state_at(path) == result.last.state_at(path)
          and if (old map).state_at(path) is some(state)
              and not result.last.is_rerouted(old map, path) {
                map.state_at(path) == state
              }
      }
    }
  }

  map.begin_pass()
  make_balanced_calls(edit map, earlier)
  run = run_in_scope(edit map, key, Body { calls, ending: :give_up })
  proof only_moves_change_paths(run.last, old map)
  proof visited.current_scope_is_sound(run.last)
  prove every unfinished: Route {
    if unfinished.size > 0 and unfinished.is_prefix_of(run.last.current_path()) {
      map.is_kept(unfinished)
    }
  } by {
    visited.prefix_was_visited(
      run.last,
      run.last.current_path(),
      min(unfinished.size, run.last.current_path().size),
    )
  }

  prove every unfinished: Route {
    every path: Route {
      if is_unreached(run.last, unfinished, path) { map.is_skipped_over(unfinished, path) }
    }
  }

  _ = map.end_pass()
  run
}

// The path is inside a scope that's still open, other than the root, by way of a child that the
// pass hasn't visited.
spec fn is_unreached(map: Counts, unfinished: Route, path: Route) -> Bool {
  0 < unfinished.size < path.size
    and unfinished.is_prefix_of(map.current_path())
    and unfinished.is_prefix_of(path)
    and not map.was_visited(path[..unfinished.size + 1])
}
