// Compares the package with a slow model that keeps a plain list of whole paths. It uses only what
// a caller can, and the model calls nothing of the package's.

import random
import visited { DuplicateKey, Lapsed, Step, VisitedMap }

// With only three keys, random calls often use the same one.
type Name = red | green | blue
type Route = List<Step<Name>>
type Grace = Int where 0 <= it <= 3

data Entry { path: Route, state: Int? = none, grace: Int = 0, missed: Int = 0 }

data Model {
  entries: List<Entry> = [Entry { path: [] }],
  current: Route = [],
  visited: List<Route> = [[]],
  kept: List<Route> = [],
}

fn is_within(path: Route, outer: Route) -> Bool { path.first_items(outer.size) == outer[..] }

fn parent_of(path: Route) -> Route { copy path[..path.size - 1] }

fn Model.entry(self, path: Route) -> edit Entry {
  @entries.first_where(entry => entry.path == path) else panic("the model has this path")
}

fn Model.next_step(self) -> Step<Name> {
  :nth(@visited.count(path => path.last() is some(:nth(_)) and parent_of(path) == @current))
}

// If the pass has been there already, this returns the path that it should report.
fn Model.enter(edit self, step: Step<Name>) -> Route? {
  path = @current + [step]
  if @visited.has(path) { return path }
  if not @entries.any(entry => entry.path == path) { @entries.push(Entry { path }) }
  @entry(path).missed = 0
  @visited.push(path)
  @current = path
  none
}

fn Model.skip(edit self, step: Step<Name>) -> Route? {
  if @enter(step) is some(repeated) { return repeated }
  @kept.push(@current)
  @leave()
  none
}

fn Model.leave(edit self) { @current = parent_of(@current) }

fn Model.forget_pass(edit self) { self = Model { entries: @entries } }

// Returns the entries that lapse, in no particular order.
fn Model.end_pass(edit self) -> List<Entry> {
  for edit entry in @entries {
    if @visited.has(entry.path) { continue }
    parent = parent_of(entry.path)
    if @visited.has(parent) and not @kept.has(parent) { entry.missed += 1 }
  }

  overdue = @entries.filter(entry => entry.missed > entry.grace).map(entry => entry.path)
  lapsed = @entries.filter(entry => overdue.any(path => is_within(entry.path, path)))
  @entries.retain(entry => not lapsed.has(entry))
  @forget_pass()
  lapsed
}

// The calls that are made in a pass. One that ends the pass also begins the next.
type Call =
  | enter(Name)
  | enter_next
  | skip(Name)
  | skip_next
  | leave
  | state
  | keep_contents
  | set_grace(Grace)
  | end_pass
  | abandon_pass
  | abandon_and_clear

// Every state is a number of its own, so that one that's lost, swapped or returned twice shows.
type Trial {
  map: VisitedMap<Name, Int> = VisitedMap.new(),
  model: Model = Model {},
  states_made: Int = 0,
  handed_back: List<Int> = [],
}

fn Trial.make_call(edit self, call: Call) {
  match call {
    :enter(name) => expect repeated_path(() => @map.enter(name)) == @model.enter(:key(name))
    :skip(name) => expect repeated_path(() => @map.skip(name)) == @model.skip(:key(name))
    :enter_next => {
      expect @model.enter(@model.next_step()) is none
      @map.enter_next()
    }
    :skip_next => {
      expect @model.skip(@model.next_step()) is none
      @map.skip_next()
    }
    :leave => if not @model.current.is_empty() { @leave() }
    :state => @ask_for_state()
    :keep_contents => {
      @model.kept.push(@model.current)
      @map.keep_contents()
    }
    :set_grace(passes) => {
      @model.entry(copy @model.current).grace = passes
      @map.set_grace(passes)
    }
    :end_pass => {
      while not @model.current.is_empty() { @leave() }
      @check_lapsed(@map.end_pass(), @model.end_pass())
      @map.begin_pass()
    }
    :abandon_pass => {
      @model.forget_pass()
      @map.abandon_pass()
      @map.begin_pass()
    }
    :abandon_and_clear => {
      @map.abandon_pass()
      @check_lapsed(@map.clear(), replace(edit @model, Model {}).entries)
      @map.begin_pass()
    }
  }
}

fn repeated_path(call: fn() fails DuplicateKey<Name>) -> Route? {
  call() catch failure { return failure.path }
  none
}

fn Trial.leave(edit self) {
  @model.leave()
  @map.leave()
}

fn Trial.ask_for_state(edit self) {
  fresh = @states_made
  edit entry = @model.entry(copy @model.current)
  if entry.state is none {
    entry.state = fresh
    @states_made += 1
  }

  expect @map.state(() => fresh) == entry.state
}

fn Trial.check_lapsed(edit self, lapsed: [Lapsed<Name, Int>], entries: [Entry]) {
  expected = entries.filter_map(entry => Lapsed { path: entry.path, state: try entry.state })
  expect lapsed.sorted_by(entry => entry.state) == expected.sorted_by(entry => entry.state)
  for position, entry in lapsed {
    expect not lapsed[position + 1..].any(later => is_within(later.path, entry.path))
    expect @map.get(entry.path) is none
    @handed_back.push(entry.state)
  }
}

fn check_against_model(calls: [Call]) {
  var trial = Trial {}
  trial.map.begin_pass()
  for call in calls {
    trial.make_call(call)
    expect trial.map.path() == trial.model.current
    for entry in trial.model.entries { expect trial.map.get(entry.path) == entry.state }
  }

  trial.make_call(:abandon_and_clear)
  expect trial.handed_back.sorted() == List.filled_by(trial.states_made, number => number)
}

test "the map agrees with the model" (calls: List<Call>) { check_against_model(calls) }

// Generated lists are short, and seldom return to a nested scope. These are shaped like real
// passes.
test "the map agrees with the model over many passes" (seed: u64) {
  var rng = random.new(seed), calls = List<Call>()
  for _ in 0..25 {
    add_scope_body(edit calls, edit rng, 3)
    calls.push(if rng.below(5) == 0 { :abandon_pass } else { :end_pass })
  }

  check_against_model(calls)
}

fn add_scope_body(edit calls: List<Call>, edit rng: random.Rng, levels: Int) {
  if rng.below(4) > 0 { calls.push(:state) }
  if rng.below(4) == 0 { calls.push(:set_grace(rng.below(4))) }
  if levels == 0 { return }
  var used = List<Call>()
  for _ in 0..rng.below(6) {
    name = Name.all[rng.below(3)]
    call: Call = match rng.below(10) {
      0 => :skip(name)
      1 => :skip_next
      2 => :keep_contents
      3 | 4 => :enter_next
      else => :enter(name)
    }

    calls.push(call)
    is_repeated = used.has(:enter(name)) or used.has(:skip(name))
    if call is :enter_next or (call is :enter(_) and not is_repeated) {
      add_scope_body(edit calls, edit rng, levels - 1)
      calls.push(:leave)
    }

    used.push(call)
  }
}
