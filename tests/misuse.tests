// Calls that are out of order, and bodies that get out of their scope or replace their map.

import sim
import ./helpers { Counts, GaveUp, panics }

test "calls that are out of order panic, and don't expire anything by a guess" {
  sim.allow_panics(7)
  expect not panics((edit map) => {
    map.begin_pass()
    map.enter_next()
    map.leave()
  })

  expect panics((edit map) => map.enter_next())
  expect panics((edit map) => {
    map.begin_pass()
    map.begin_pass()
  })

  expect panics((edit map) => {
    map.begin_pass()
    map.leave()
  })

  expect panics((edit map) => {
    map.begin_pass()
    map.enter_next()
    _ = map.end_pass()
  })

  expect panics((edit map) => {
    map.begin_pass()
    _ = map.clear()
  })

  expect panics((edit map) => {
    map.begin_pass()
    map.set_grace(-1)
  })

  expect panics((edit map) => {
    map.begin_pass()
    map.next_scope((edit a) => a.enter_next())
  })
}

table Call      | needs_pass: Bool {
  enter         | true
  enter_next    | true
  enter_named   | true
  skip          | true
  skip_next     | true
  skip_named    | true
  scope         | true
  next_scope    | true
  named_scope   | true
  state         | true
  keep_contents | true
  set_grace     | true
  path          | true
  end_pass      | true
  abandon_pass  | true
  begin_pass    | false
  run_pass      | false
  clear         | false
}

fn make_call(edit map: Counts, call: Call) {
  match call {
    :enter => map.enter("a")
    :enter_next => map.enter_next()
    :enter_named => map.enter_named("a")
    :skip => map.skip("a")
    :skip_next => map.skip_next()
    :skip_named => map.skip_named("a")
    :scope => map.scope("a", _ => {})
    :next_scope => map.next_scope(_ => {})
    :named_scope => map.named_scope("a", _ => {})
    :state => _ = map.state(() => 0)
    :keep_contents => map.keep_contents()
    :set_grace => map.set_grace(1)
    :path => _ = map.path()
    :end_pass => _ = map.end_pass()
    :abandon_pass => map.abandon_pass()
    :begin_pass => map.begin_pass()
    :run_pass => _ = map.run_pass(_ => {})
    :clear => _ = map.clear()
  }
}

type Phase = never_begun | begun | ended | abandoned

test "a call panics if it needs a pass and none is open, or the other way round" {
  sim.allow_panics(1)
  phase = each(Phase.all)
  call = each(Call.all)
  is_in_order = call.needs_pass == (phase is :begun)
  expect is_in_order != panics((edit map) => {
    if phase is not :never_begun { map.begin_pass() }
    if phase is :ended { _ = map.end_pass() }
    if phase is :abandoned { map.abandon_pass() }
    make_call(edit map, call)
  })
}

// What a body might do that would take it out of its own scope or pass.
type Escape =
  | leave
  | leave_for_a_sibling
  | leave_and_abandon
  | end_pass
  | end_and_begin
  | abandon_and_begin
  | abandon_and_run_a_pass
  | replace_the_map

fn make_escape(edit map: Counts, escape: Escape) {
  depth = map.path().size
  match escape {
    :leave => map.leave()
    :leave_for_a_sibling => {
      map.leave()
      map.enter_next()
    }
    :leave_and_abandon => {
      map.leave()
      map.abandon_pass()
    }
    :end_pass | :end_and_begin => {
      for _ in 0..depth { map.leave() }
      _ = map.end_pass()
    }
    :abandon_and_begin => map.abandon_pass()
    :abandon_and_run_a_pass => {
      map.abandon_pass()
      _ = map.run_pass(_ => {})
    }
    :replace_the_map => map = Counts.new()
  }

  // This goes back to the same depth, so that the depth alone doesn't show what happened.
  if escape is :end_and_begin | :abandon_and_begin | :replace_the_map {
    map.begin_pass()
    for _ in 0..depth { map.enter_next() }
  }
}

type Runner = run_pass | scope | next_scope | named_scope

// Runs a body, and catches its failure.
fn run_by<E>(edit map: Counts, runner: Runner, body: fn(edit Counts) fails E) {
  if runner is not :run_pass { map.begin_pass() }
  match runner {
    :run_pass => _ = map.run_pass(body)
    :scope => map.scope("a", body)
    :next_scope => map.next_scope(body)
    :named_scope => map.named_scope("a", body)
  } catch _ {}
}

test "a body that gets out of its scope or its pass panics, whether it then returns or fails" {
  sim.allow_panics(1)
  runner = each(Runner.all)
  escape = each(Escape.all)
  is_failing = each(false, true)
  expect panics((edit map) => run_by(edit map, runner, (edit inner) => {
    // A body that ran inside this one mustn't loosen the check.
    inner.next_scope(_ => {})
    inner.next_scope(_ => fail GaveUp {}) catch _ {}
    make_escape(edit inner, escape)
    if is_failing { fail GaveUp {} }
  }))
}

test "a body that leaves a scope open, or abandons the pass, panics unless it fails" {
  sim.allow_panics(1)
  runner = each(Runner.all)
  is_abandoning = each(false, true)
  is_failing = each(false, true)
  expect is_failing != panics((edit map) => run_by(edit map, runner, (edit inner) => {
    if is_abandoning { inner.abandon_pass() } else { inner.enter_next() }
    if is_failing { fail GaveUp {} }
  }))
}

test "a body that puts back a copy from its sibling's body panics" {
  sim.allow_panics(1)
  expect panics((edit map) => {
    map.begin_pass()
    saved = map.scope("a", (edit inner) => copy inner)
    map.scope("b", (edit inner) => { inner = saved })
  })
}

test "a body that puts back a copy from a closed scope's body panics, though it reuses its slot" {
  sim.allow_panics(1)
  expect panics((edit map) => {
    map.begin_pass()
    saved = map.scope("a", (edit inner) => copy inner)
    _ = map.close([:key("a")])
    map.scope("b", (edit inner) => { inner = saved })
  })
}

test "a body that swaps in a map that's between passes panics, even if it then fails" {
  sim.allow_panics(1)
  runner = each(Runner.all)
  expect panics((edit map) => run_by(edit map, runner, (edit inner) => {
    inner = Counts.new()
    _ = inner.run_pass(_ => {})
    fail GaveUp {}
  }))
}

// Runs two passes, and calls `stop` at each point in them with a name for the body that's running
// there. The name is empty between passes.
fn tour<E>(edit map: Counts, stop: fn(edit Counts, Str) fails E) {
  for pass in ["first", "second"] {
    stop(edit map, "")
    _ = map.run_pass((edit root) => {
      stop(edit root, pass)
      for key in ["a", "b"] {
        root.scope(key, (edit outer) => {
          stop(edit outer, "{pass}/{key}")
          outer.next_scope((edit inner) => stop(edit inner, "{pass}/{key}/#0"))
        })
      }

      root.enter("by hand")
      stop(edit root, pass)
      root.next_scope((edit inner) => stop(edit inner, "{pass}/by hand/#0"))
      root.leave()
    })
  }
}

data Stop { body: Text, map: Counts }
type Ending = return_normally | give_up | abandon_and_give_up

test "the only copy of the map that a body can put back is one that was made in that body" {
  sim.allow_panics(1)
  var stops = List<Stop>(), first = Counts.new()
  tour(edit first, (edit map, body) => stops.push(Stop { body, map }))
  source = stops[each(0..stops.size)]
  target = each(0..stops.size)
  ending = each(Ending.all)
  if stops[target].body == "" { return }

  // A body that returns also has to be back in its own scope.
  is_allowed = source.body == stops[target].body
    and (ending is not :return_normally or source.map.path() == stops[target].map.path())
  expect is_allowed != panics((edit map) => {
    var passed = 0
    tour(edit map, (edit inner, _) => {
      passed += 1
      if passed != target + 1 { return }
      inner = copy source.map
      if ending is :abandon_and_give_up and inner.is_in_pass() { inner.abandon_pass() }
      if ending is not :return_normally { fail GaveUp {} }
    }) catch _ {}
  })
}
