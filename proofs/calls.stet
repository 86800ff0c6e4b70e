// The means by which a law makes arbitrary calls, and so covers whatever a caller might do. The
// laws themselves are in laws/.

part of proved

pub type Call =
  | enter(Text)
  | enter_next
  | enter_named(Text)
  | skip(Text)
  | skip_next
  | skip_named(Text)
  | leave
  | state(Int)
  | keep_contents
  | set_grace(Size)

// The scope that the call enters or skips.
spec fn is_visited_by(map: Counts, call: Call, path: [Step<Text>]) -> Bool {
  match call {
    :enter(key) | :skip(key) =>
      path == map.current_path() + [:key(key)] and not map.was_closed(path)
    :enter_next | :skip_next => path == map.current_path() + [:nth(map.next_number())]
    :enter_named(name) | :skip_named(name) =>
      path == map.current_path() + [:name(name)] and not map.has_used(name)
    else => false
  }
}

// A key or a name that's refused is passed over.
fn make_call(edit map: Counts, call: Call) {
  claim map.is_in_same_body(old map)
  claim loses_nothing(map, old map)
  claim every path: Route {
    if (old map).was_visited(path) and not path.is_prefix_of((old map).current_path()) {
      map.visits_at(path) == (old map).visits_at(path) and not path.is_prefix_of(map.current_path())
    }
  }

  claim every path: Route {
    map.was_visited(path) == ((old map).was_visited(path) or is_visited_by(old map, call, path))
  }

  match call {
    :enter(key) => map.enter(key) catch _ {}
    :enter_next => map.enter_next()
    :enter_named(name) => {
      map.enter_named(name) catch _ { return }
      proof visited.fetch_spares_visited(map, old map, name, keeps_contents: false)
    }
    :skip(key) => map.skip(key) catch _ {}
    :skip_next => map.skip_next()
    :skip_named(name) => {
      map.skip_named(name) catch _ { return }
      proof visited.fetch_spares_visited(map, old map, name, keeps_contents: true)
    }
    :leave => map.leave()
    :state(fresh) => _ = ask_for_state(edit map, fresh)
    :keep_contents => map.keep_contents()
    :set_grace(passes) => map.set_grace(passes)
  }
}

// No call in a pass takes away a state, or forgets a visit.
fn make_calls(edit map: Counts, calls: [Call]) {
  claim loses_nothing(map, old map)

  for call in calls { make_call(edit map, call) }
}

spec fn loses_nothing(map: Counts, before: Counts) -> Bool {
  map.keeps_scopes(before) and every path: Route {
    if before.was_visited(path) { map.was_visited(path) }
  }
}

// Calls are in order if each `leave` matches an earlier `enter`. This passes over any that doesn't.
fn make_calls_in_order(edit map: Counts, calls: [Call]) {
  require map.is_in_pass()

  claim never panics
  claim terminates
  claim stays_inside(map, old map) and loses_nothing(map, old map)

  depth = map.path().size
  for call in calls {
    invariant stays_inside(map, old map) and loses_nothing(map, old map)

    if call is not :leave or map.path().size > depth { make_call(edit map, call) }
  }
}

// The same, and then it leaves the scopes that the calls left open.
fn make_balanced_calls(edit map: Counts, calls: [Call]) {
  require map.is_in_pass()

  claim never panics
  claim terminates
  claim map.is_in_same_body(old map) and loses_nothing(map, old map)
  claim map.current_path() == (old map).current_path()

  depth = map.path().size
  make_calls_in_order(edit map, calls)
  leave_to_depth(edit map, depth)
}

// Makes the calls in order. If the pass or the body is then to end normally, they're balanced too.
fn make_calls_before_ending(edit map: Counts, calls: [Call], is_cut_short: Bool) {
  if is_cut_short {
    make_calls_in_order(edit map, calls)
  } else {
    make_balanced_calls(edit map, calls)
  }
}

// Leaves scopes until the current path has no more than this many steps.
fn leave_to_depth(edit map: Counts, depth: Size) {
  while map.path().size > depth {
    invariant map.current_path().is_prefix_of((old map).current_path())
    decreases map.current_path().size

    proof visited.current_scope_is_sound(map)
    map.leave()
  }
}

spec fn stays_inside(map: Counts, before: Counts) -> Bool {
  map.is_in_same_body(before) and before.current_path().is_prefix_of(map.current_path())
}

pub data Pass { calls: List<Call>, is_abandoned: Bool }

fn leave_and_end_pass(edit map: Counts) -> List<Lapsed<Text, Int>> {
  require map.is_in_pass()

  claim not map.is_in_pass() and map.has_ended_pass(old map, result)

  leave_to_depth(edit map, 0)
  proof visited.current_scope_is_sound(map)
  map.end_pass()
}

// Any call that can be made in a pass.
pub type Action = call(Call) | close(Route)

// What the pass has used stays used. A close or a `leave` that's out of order is passed over.
fn take_action(edit map: Counts, action: Action) {
  require map.is_in_pass()

  claim map.is_in_same_body(old map) and remembers_uses(map, old map)
  claim every path: Route {
    if path.size > 0 and not map.is_in_closed(path[..path.size - 1]) {
      map.was_used(path)
        == ((old map).was_used(path)
          or (action is :call(call) and is_visited_by(old map, call, path)))
    }
  }

  match action {
    :call(call) => {
      if call is :leave and map.path().is_empty() { return }
      make_call(edit map, call)
      proof visited.closed_stay_closed(map, old map)
    }
    :close(top) => {
      if map.path().first_items(top.size) == top[..] { return }
      close_unopened(edit map, top)
      proof visited.close_remembers_uses(map, old map, top)
    }
  }
}

fn take_actions(edit map: Counts, actions: [Action]) {
  require map.is_in_pass()

  claim map.is_in_same_body(old map) and remembers_uses(map, old map)

  for action in actions { take_action(edit map, action) }
}

spec fn remembers_uses(map: Counts, before: Counts) -> Bool {
  (every name: Text {
    if before.has_used(name) { map.has_used(name) }
  })
    and (every path: Route {
      if before.is_in_closed(path) { map.is_in_closed(path) }
    })
    and every path: Route {
      if path.size > 0 and before.was_used(path) {
        map.was_used(path) or map.is_in_closed(path[..path.size - 1])
      }
    }
}

// A close only panics if the scope is open.
fn close_unopened(edit map: Counts, top: Route) {
  proved require not map.is_inside(top)

  claim never panics
  claim terminates

  _ = map.close(top)
}

// A body makes any calls that are in order. It may then fail, with scopes still open.
pub data Body { calls: List<Call>, ending: Ending }
pub type Ending = return_normally | give_up | abandon_and_give_up
data GaveUp {}

// The map as a body found it and as it left it, and how the call that ran the body ended.
pub data Run {
  first: Counts,
  last: Counts,
  has_failed: Bool = false,
  lapsed: List<Lapsed<Text, Int>> = [],
}

fn run_body(edit map: Counts, body: Body, edit run: Run) fails GaveUp {
  require map.is_in_pass()

  claim never panics
  claim terminates
  claim fails == (body.ending is not :return_normally)
  claim identical(run, Run { ..old run, first: old map, last: map })
  claim loses_nothing(map, old map)
  claim match body.ending {
    :return_normally =>
      map.is_in_same_body(old map) and map.current_path() == (old map).current_path()
    :give_up => stays_inside(map, old map)
    :abandon_and_give_up => not map.is_in_pass() and map.is_in_same_pass(old map)
  }

  run.first = map
  make_calls_before_ending(edit map, body.calls, is_cut_short: body.ending is not :return_normally)
  if body.ending is :abandon_and_give_up { map.abandon_pass() }
  run.last = map
  if body.ending is not :return_normally { fail GaveUp {} }
}
