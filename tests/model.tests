// Compares the package with a slow model that keeps a plain list of whole paths. It uses only what
// a caller can, and the model calls nothing of the package's.

import random
import visited { DuplicateKey, Lapsed, Step, VisitedMap }

// With only three keys, which are the names too, random calls often use the same one.
type Name = red | green | blue
type Route = List<Step<Name>>
type Grace = Int where 0 <= it <= 3

data Entry { path: Route, state: Int? = none, grace: Int = 0, missed: Int = 0 }

data Model {
  entries: List<Entry> = [Entry { path: [] }],
  current: Route = [],

  // What this pass has used, even if it has since been closed.
  visited: List<Route> = [[]],
  kept: List<Route> = [],

  // The paths that this pass has moved entries from, or closed.
  vacated: List<Route> = [],
}

fn is_within(path: Route, outer: Route) -> Bool { path.first_items(outer.size) == outer[..] }

fn parent_of(path: Route) -> Route { copy path[..path.size - 1] }

fn Model.entry(self, path: Route) -> edit Entry {
  @entries.first_where(entry => entry.path == path) else panic("the model has this path")
}

fn Model.next_step(self) -> Step<Name> {
  :nth(@visited.count(path => path.last() is some(:nth(_)) and parent_of(path) == @current))
}

fn Model.path_of_name(self, name: Name) -> Route? {
  (try @entries.first_where(entry => entry.path.last() == :name(name))).path
}

fn Model.move(edit self, from: Route, to: Route) {
  for edit entry in @entries {
    if not is_within(entry.path, from) { continue }
    @vacated.push(entry.path)
    entry.path = to + entry.path[from.size..]
  }
}

// If the pass has been there already, this returns the path that it should report.
fn Model.enter(edit self, step: Step<Name>) -> Route? {
  path = @current + [step]
  if @visited.has(path) { return path }
  if step is :name(name) {
    if @visited.any(other => other.last() == step) { return path }
    if @path_of_name(name) is some(from) { @move(from, path) }
  }

  if not @entries.any(entry => entry.path == path) { @entries.push(Entry { path }) }
  @entry(path).missed = 0
  @visited.push(path)
  @current = path
  none
}

fn Model.skip(edit self, step: Step<Name>) -> Route? {
  if @enter(step) is some(repeated) { return repeated }
  @kept.push(@current)
  @leave()
  none
}

fn Model.leave(edit self) { @current = parent_of(@current) }

// Returns the entries that are closed, in no particular order.
fn Model.close(edit self, path: Route) -> List<Entry> {
  closed = @entries.filter(entry => is_within(entry.path, path))
  @entries.retain(entry => not closed.has(entry))
  @vacated.append(closed.map(entry => entry.path))
  if path.is_empty() { @entries.push(Entry { path }) }
  closed
}

// What a failure does to the scopes that are open inside `outer`.
fn Model.fail_back_to(edit self, outer: Route) {
  @kept.append(@visited.filter(path => path.size > outer.size and is_within(@current, path)))
  @current = outer
}

fn Model.forget_pass(edit self) { self = Model { entries: @entries } }

// Returns the entries that lapse, in no particular order.
fn Model.end_pass(edit self) -> List<Entry> {
  for edit entry in @entries {
    if @visited.has(entry.path) { continue }
    parent = parent_of(entry.path)
    if @visited.has(parent) and not @kept.has(parent) { entry.missed += 1 }
  }

  overdue = @entries.filter(entry => entry.missed > entry.grace).map(entry => entry.path)
  lapsed = @entries.filter(entry => overdue.any(path => is_within(entry.path, path)))
  @entries.retain(entry => not lapsed.has(entry))
  @forget_pass()
  lapsed
}

// The calls that are made in a pass.
type Call =
  | enter(Name)
  | enter_next
  | enter_named(Name)
  | skip(Name)
  | skip_next
  | skip_named(Name)
  | leave
  | state
  | keep_contents
  | set_grace(Grace)
  | close(Target)
  | scope(Name, Body)
  | next_scope(Body)
  | named_scope(Name, Body)

// A made-up path seldom has a scope, so the others count through the paths that the model has, or
// back through those that the pass has used.
type Target = path(Route) | existing(u8) | used(u8)

fn Model.path_for(self, target: Target) -> Route {
  match target {
    :path(path) => path
    :existing(number) => @entries[number % @entries.size].path
    :used(number) => @visited[@visited.size - 1 - number % @visited.size]
  }
}

// A body catches the failures of the bodies inside it, unless they've abandoned the pass. It only
// leaves the scopes that are still open if it's going to return.
data Body { calls: List<Call>, ending: Ending }
type Ending = return_normally | give_up | abandon_and_give_up
data GaveUp { has_abandoned: Bool }

type Event = pass_by_hand(Body) | run_pass(Body) | close(Target) | clear

type Numbers = VisitedMap<Name, Int>

// Every state is a number of its own, so that one that's lost, swapped or returned twice shows.
type Trial { model: Model = Model {}, states_made: Int = 0, handed_back: List<Int> = [] }

fn Trial.run_event(edit self, edit map: Numbers, event: Event) {
  match event {
    :pass_by_hand(body) => {
      map.begin_pass()
      @run_body(edit map, body) catch failure {
        if not failure.has_abandoned { map.abandon_pass() }
        return @model.forget_pass()
      }

      lapsed = map.end_pass()
      @check_lapsed(map, lapsed, @model.end_pass())
    }
    :run_pass(body) => {
      lapsed = map.run_pass((edit root) => @run_body(edit root, body)) catch _ {
        return @model.forget_pass()
      }

      expect body.ending is :return_normally
      @check_lapsed(map, lapsed, @model.end_pass())
    }
    :close(target) => @close(edit map, @model.path_for(target))
    :clear => {
      lapsed = map.clear()
      @check_lapsed(map, lapsed, replace(edit @model, Model {}).entries)
    }
  }
}

fn Trial.run_body(edit self, edit map: Numbers, body: Body) fails GaveUp {
  home = copy @model.current
  expect map.path() == home
  for call in body.calls {
    if call is :leave and @model.current == home { continue }
    @make_call(edit map, call)
    expect map.path() == @model.current
    @check_states(map)
  }

  match body.ending {
    :return_normally => while @model.current != home { @make_call(edit map, :leave) }
    :give_up => fail GaveUp { has_abandoned: false }
    :abandon_and_give_up => {
      map.abandon_pass()
      fail GaveUp { has_abandoned: true }
    }
  }
}

fn Trial.make_call(edit self, edit map: Numbers, call: Call) fails GaveUp {
  match call {
    :enter(name) => expect repeated_path(() => map.enter(name)) == @model.enter(:key(name))
    :skip(name) => expect repeated_path(() => map.skip(name)) == @model.skip(:key(name))
    :enter_named(name) =>
      expect repeated_path(() => map.enter_named(name)) == @model.enter(:name(name))
    :skip_named(name) =>
      expect repeated_path(() => map.skip_named(name)) == @model.skip(:name(name))
    :enter_next => {
      expect @model.enter(@model.next_step()) is none
      map.enter_next()
    }
    :skip_next => {
      expect @model.skip(@model.next_step()) is none
      map.skip_next()
    }
    :leave => {
      @model.leave()
      map.leave()
    }
    :state => @ask_for_state(edit map)
    :keep_contents => {
      @model.kept.push(@model.current)
      map.keep_contents()
    }
    :set_grace(passes) => {
      @model.entry(copy @model.current).grace = passes
      map.set_grace(passes)
    }
    :close(target) => {
      path = @model.path_for(target)
      if not is_within(@model.current, path) { @close(edit map, path) }
    }
    :scope(name, body) => @run_scope(edit map, :key(name), body)
    :next_scope(body) => @run_scope(edit map, @model.next_step(), body)
    :named_scope(name, body) => @run_scope(edit map, :name(name), body)
  }
}

fn Trial.run_scope(edit self, edit map: Numbers, step: Step<Name>, body: Body) fails GaveUp {
  outer = copy @model.current
  repeated = @model.enter(step)
  match step {
    :key(name) => map.scope(name, (edit inner) => @run_body(edit inner, body))
    :nth(_) => map.next_scope((edit inner) => @run_body(edit inner, body))
    :name(name) => map.named_scope(name, (edit inner) => @run_body(edit inner, body))
  } catch failure {
    match failure {
      DuplicateKey(duplicate) => expect duplicate.path == repeated
      GaveUp(gave_up) => {
        expect repeated is none and map.is_in_pass() != gave_up.has_abandoned
        if gave_up.has_abandoned { fail gave_up }
        @model.fail_back_to(outer)
      }
    }

    return
  }

  expect repeated is none and body.ending is :return_normally
  @model.leave()
}

fn Trial.close(edit self, edit map: Numbers, path: Route) {
  closed = map.close(path)
  @check_lapsed(map, closed, @model.close(path))
}

fn repeated_path(call: fn() fails DuplicateKey<Name>) -> Route? {
  call() catch failure { return failure.path }
  none
}

fn Trial.ask_for_state(edit self, edit map: Numbers) {
  fresh = @states_made
  edit entry = @model.entry(copy @model.current)
  if entry.state is none {
    entry.state = fresh
    @states_made += 1
  }

  expect map.state(() => fresh) == entry.state
}

fn Trial.check_states(self, map: Numbers) {
  for entry in @model.entries { expect map.get(entry.path) == entry.state }
  for name in Name.all { expect map.path_of_name(name) == @model.path_of_name(name) }
  for path in @model.vacated {
    expect map.get(path) is none or @model.entries.any(entry => entry.path == path)
  }
}

fn Trial.check_lapsed(edit self, map: Numbers, lapsed: [Lapsed<Name, Int>], entries: [Entry]) {
  expected = entries.filter_map(entry => Lapsed { path: entry.path, state: try entry.state })
  expect lapsed.sorted_by(entry => entry.state) == expected.sorted_by(entry => entry.state)
  for position, entry in lapsed {
    expect not lapsed[position + 1..].any(later => is_within(later.path, entry.path))
    expect map.get(entry.path) is none
    @handed_back.push(entry.state)
  }
}

fn check_against_model(events: [Event]) {
  var trial = Trial {}, map = Numbers.new()
  for event in events {
    trial.run_event(edit map, event)
    expect not map.is_in_pass()
    trial.check_states(map)
  }

  trial.run_event(edit map, :clear)
  expect trial.handed_back.sorted() == List.filled_by(trial.states_made, number => number)
}

test "the map agrees with the model" (events: List<Event>) { check_against_model(events) }

// Generated lists are short, and seldom return to a nested scope. These are shaped like real
// passes.
test "the map agrees with the model over many passes" (seed: u64) {
  check_against_model(random_passes(seed, Mix {}))
}

test "the map agrees with the model over many passes that move named scopes" (seed: u64) {
  check_against_model(random_passes(seed, Mix { has_names: true }))
}

test "the map agrees with the model over many passes that close scopes" (seed: u64) {
  check_against_model(random_passes(seed, Mix { has_names: true, has_closes: true }))
}

data Mix { has_names: Bool = false, has_closes: Bool = false }

fn random_passes(seed: u64, mix: Mix) -> List<Event> {
  var rng = random.new(seed), events = List<Event>()
  for _ in 0..25 {
    if mix.has_closes and rng.below(4) == 0 { events.push(:close(random_target(edit rng))) }
    body = random_body(edit rng, 3, mix)
    events.push(if rng.below(2) == 0 { :pass_by_hand(body) } else { :run_pass(body) })
  }

  events
}

// A body that gives up does so partway, perhaps inside scopes that it entered by hand.
fn random_body(edit rng: random.Rng, levels: Int, mix: Mix) -> Body {
  var calls = List<Call>()
  add_scope_body(edit calls, edit rng, levels, mix)
  if rng.below(5) > 0 { return Body { calls, ending: :return_normally } }
  calls.truncate(rng.below(calls.size + 1))
  Body { calls, ending: if rng.below(6) == 0 { :abandon_and_give_up } else { :give_up } }
}

fn add_scope_body(edit calls: List<Call>, edit rng: random.Rng, levels: Int, mix: Mix) {
  if rng.below(4) > 0 { calls.push(:state) }
  if rng.below(4) == 0 { calls.push(:set_grace(rng.below(4))) }
  if levels == 0 { return }
  var used = List<Name>()
  for _ in 0..rng.below(6) {
    name = Name.all[rng.below(3)]
    call: Call = match rng.below(if mix.has_names { 14 } else { 10 }) {
      0 => :skip(name)
      1 => :skip_next
      2 => :keep_contents
      3 => :enter_next
      4 => :next_scope(random_body(edit rng, levels - 1, mix))
      5 | 6 => :scope(name, random_body(edit rng, levels - 1, mix))
      10 => :skip_named(name)
      11 | 12 => :named_scope(name, random_body(edit rng, levels - 1, mix))
      13 => :enter_named(name)
      else => :enter(name)
    }

    calls.push(call)

    // If a name is refused, its calls are made in the scope around it, which is a fair pass too.
    if call is :enter_next | :enter_named(_) or (call is :enter(_) and not used.has(name)) {
      add_scope_body(edit calls, edit rng, levels - 1, mix)
      calls.push(:leave)
    }

    if call is :enter(_) | :skip(_) | :scope(_, _) { used.push(name) }
    if mix.has_closes and rng.below(5) == 0 { calls.push(:close(random_target(edit rng))) }
  }
}

fn random_target(edit rng: random.Rng) -> Target {
  if rng.below(2) == 0 { :existing(u8(rng.below(256))) } else { :used(u8(rng.below(4))) }
}
