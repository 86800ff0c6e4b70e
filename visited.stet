// A map for programs that redraw or rerun in passes. It keeps each entry's state under its nested
// key for as long as passes keep asking for it, and then hands the state back to be cleaned up.

pub module

part open, hold, closed, expiry, terms
part proofs/invariants, proofs/entering, proofs/moves, proofs/expiry, proofs/close

import ./tree { ScopeId, Tree, Visits }

// One part of a path: `:key(k)`, `:name(k)`, or `:nth(n)` for a scope that was entered by order of
// appearance.
pub type Step<K> = tree.Step<K>

// An entry that has left the map, with its `path` and its `state`.
pub type Lapsed<K, S> = tree.Lapsed<K, S>

// During a pass, a key was used twice in one scope, or a name twice anywhere. The path is where the
// second use was tried, so it ends with that key or name.
pub data DuplicateKey<K> { path: List<Step<K>> }

DuplicateKey<K: Shown> is Shown {
  fn text(self) -> Text {
    kind = if @path.last() is some(:name(_)) { "name" } else { "key" }
    "a {kind} was used twice in one pass: {path_text(@path)}"
  }
}

// Writes a path for a person to read, as in "/inbox/#0/@reply".
pub fn path_text<K: Shown>(path: [Step<K>]) -> Text {
  names = path.map(step => match step {
    :key(key) => "{key}"
    :nth(number) => "#{number}"
    :name(name) => "@{name}"
  })

  "/{names.join("/")}"
}

// Keeps states of type S in nested scopes, whose keys and names have type K.
//
// Each call says what it does to the depth in a short claim of its own, since a caller's guards are
// only proved from short ones.
pub type VisitedMap<K: Key + Copy + Owned, S: Owned> {
  tree: Tree<K, S>,

  // Counts the passes that have begun.
  pass: Int = 0,

  // The root comes first, and the current scope last. It's empty between passes.
  open: List<OpenScope<K, S>> = [],

  // The innermost body's scope, which can't be left. This outlasts an abandoned pass, so it still
  // shows whether the body has the map that it was given.
  held: Hold<K, S> = Hold {},

  // The scopes that this pass has missed, which are noted as it leaves their parents. Ending the
  // pass looks only at these, so it costs nothing for a scope that's unchanged or skipped. A named
  // scope stays listed even if the pass then asks for it elsewhere, and so does any that's closed,
  // since finding it would be slow.
  missed_scopes: List<ScopeId<K, S>> = [],

  // This isn't a part of each OpenScope, since that would slow down passes that close nothing.
  closed: Closed<K, S> = Closed {},
}
  claim @open.is_empty() or @held.depth <= @open.size
  claim visits_are_sound(@tree, @pass)
  claim visits_reset_misses(@tree, @pass)
  claim open_scopes_are_sound(@tree, @pass, @open)
  claim every scope in @open { count_is_sound(@tree, @pass, scope) }
  claim every scope in @open { numbers_are_sound(@tree, @pass, @closed, scope) }
  claim closed_are_sound(@tree, @pass, @closed)
  claim if @open.is_empty() { identical(@closed, Closed {}) }
  claim missed_scopes_are_sound(@tree, @pass, @open, @missed_scopes)

pub fn VisitedMap.new() -> VisitedMap<K, S> {
  claim never panics
  claim terminates
  claim not result.is_in_pass()
  claim every path: List<Step<K>> { result.state_at(path) is none }
  claim every path: List<Step<K>> { path.size == 0 or result.visits_at(path) is none }

  VisitedMap { tree: Tree.new() }
}

pub fn VisitedMap.is_in_pass(self) -> Bool { not @open.is_empty() }

// Returns the state at a path, to read or edit in place. This doesn't count as a visit, and also
// works between passes, as an event handler needs.
pub fn VisitedMap.get(self, path: [Step<K>]) -> edit S? { @tree.state(try @tree.find(path)) }

// Returns the present path of the scope that has this name. Like `get`, this doesn't count as a
// visit, and also works between passes.
pub fn VisitedMap.path_of_name(self, name: K) -> List<Step<K>>? {
  claim never panics
  claim terminates
  claim result == @place_of(name)

  @tree.path(try @tree.named(name))
}

// Begins a pass in the root scope, whose path is empty.
pub fn VisitedMap.begin_pass(edit self) {
  require not @is_in_pass()

  claim never panics except [out_of_pass_numbers]
  claim terminates
  claim @keeps_scopes(old self)
  claim @open.size == 1 and @held.depth == 0
  claim @has_same_states(old self) and @current_path().size == 0
  claim every path: List<Step<K>> { @was_visited(path) == (path.size == 0) }
  claim @has_only_visited(old self, []) and @has_closed_nothing()

  @pass = @pass.checked_add(1) else out_of_pass_numbers()
  @tree.trim_if_due()
  @tree.set_visits(@tree.root, @tree.visits(@tree.root).renewed(@pass))
  @open.push(OpenScope { id: @tree.root })
  @held = Hold {}
}

// Enters the scope that has this key inside the current one. If the pass has already used the key
// there, this fails and changes nothing, so there's no scope to leave.
pub fn VisitedMap.enter(edit self, take key: K) fails DuplicateKey<K> {
  require @is_in_pass()

  spec inner = (old self).current_path() + [:key(old key)]

  claim never panics
  claim terminates
  claim @keeps_scopes(old self)
  claim @open.size == old @open.size + Int(succeeds)
  claim fails == (old self).was_used(inner)
  claim if fails DuplicateKey { path } { path == inner }
  claim @has_same_states(old self) and @pass == old @pass
  claim if succeeds {
    @current_path() == inner and @has_only_visited(old self, inner)
  } else {
    identical(self, old self)
  }

  step: Step<K> = :key(key)
  if not @enter_step(step) { fail DuplicateKey { path: @path() + [step] } }
}

// Enters the scope that has this name. If it's under another parent, it first moves under the
// current scope, with everything inside it. If the pass has already used the name anywhere, this
// fails and changes nothing, so there's no scope to leave.
pub fn VisitedMap.enter_named(edit self, take name: K) fails DuplicateKey<K> {
  require @is_in_pass()

  spec inner = (old self).current_path() + [:name(old name)]

  claim never panics
  claim terminates
  claim @keeps_scopes(old self)
  claim @open.size == old @open.size + Int(succeeds)
  claim fails == (old self).has_used(old name)
  claim if fails DuplicateKey { path } { path == inner }
  claim @pass == old @pass
  claim if succeeds {
    @current_path() == inner and @has_only_fetched(old self, old name, inner, keeps_contents: false)
  } else {
    identical(self, old self)
  }

  step: Step<K> = :name(name)
  if not @enter_step(step) { fail DuplicateKey { path: @path() + [step] } }
}

// Enters the next scope by order of appearance. Siblings with keys or names aren't counted, so they
// can come and go without disturbing it.
pub fn VisitedMap.enter_next(edit self) {
  require @is_in_pass()

  spec inner = (old self).current_path() + [:nth((old self).next_number())]

  claim never panics
  claim terminates
  claim @keeps_scopes(old self)
  claim @open.size == old @open.size + 1
  claim @has_same_states(old self) and @pass == old @pass
  claim @current_path() == inner and @has_only_visited(old self, inner)

  if not @enter_step(:nth(@current().next_nth)) { panic("a scope gives out each number once") }
}

// Returns to the scope around the current one.
pub fn VisitedMap.leave(edit self) {
  require @open.size > 1, "every leave needs an enter"
  require @open.size > @held.depth, "a body can't leave the scope that it's run in"

  spec inner = (old self).current_path()

  claim never panics
  claim terminates
  claim @open.size == old @open.size - 1
  claim identical(@tree, old @tree) and @pass == old @pass
  claim @current_path() == inner[..inner.size - 1]

  scope = @open.pop() else panic("a pass is open")
  note_missed(@tree, @pass, scope, edit @missed_scopes)
}

// Returns the current scope's state, to read or edit in place. If it has none, `make` provides it.
// A scope that's never asked for a state only groups the scopes inside it.
pub fn VisitedMap.state<K: Key + Copy + Owned, S: Owned, E>(
  edit self,
  make: fn() -> S fails E,
) -> edit S fails E {
  require @is_in_pass()

  id = @current().id
  if @tree.state(id) is none { @set_state(make()) }
  @tree.state(id) else panic("the state was just stored")
}

// Has this pass keep the current scope's children that it doesn't enter, with everything inside
// them. Call it once a scope turns out to be collapsed or unchanged, or when only some of its rows
// are on screen.
pub fn VisitedMap.keep_contents(edit self) {
  require @is_in_pass()

  claim never panics
  claim terminates
  claim @keeps_scopes(old self)
  claim @has_same_states(old self) and @pass == old @pass and identical(@open, old @open)
  claim (old self).visits_at(@current_path()) is some(visits)
    and @has_only_set(old self, @current_path(), Visits { ..visits, keeps_contents: true })

  id = @current().id
  @tree.set_visits(id, Visits { ..@tree.visits(id), keeps_contents: true })
}

// Visits the scope that has this key without going into it, and keeps everything inside it.
pub fn VisitedMap.skip(edit self, take key: K) fails DuplicateKey<K> {
  require @is_in_pass()

  spec inner = (old self).current_path() + [:key(old key)]

  claim never panics
  claim terminates
  claim @keeps_scopes(old self)
  claim @open.size == old @open.size
  claim fails == (old self).was_used(inner)
  claim if fails DuplicateKey { path } { path == inner }
  claim if succeeds { @has_only_skipped(old self, inner) } else { identical(self, old self) }

  @enter(key)
  @keep_contents()
  @leave()
}

// Like `skip`, for the scope that has this name. It moves here as it does for `enter_named`.
pub fn VisitedMap.skip_named(edit self, take name: K) fails DuplicateKey<K> {
  require @is_in_pass()

  spec inner = (old self).current_path() + [:name(old name)]

  claim never panics
  claim terminates
  claim @keeps_scopes(old self)
  claim @open.size == old @open.size
  claim fails == (old self).has_used(old name)
  claim if fails DuplicateKey { path } { path == inner }
  claim @pass == old @pass and @current_path() == (old self).current_path()
  claim if succeeds {
    @has_only_fetched(old self, old name, inner, keeps_contents: true)
  } else {
    identical(self, old self)
  }

  @enter_named(name)
  @keep_contents()
  @leave()
}

// Like `skip`, for the next scope by order of appearance.
pub fn VisitedMap.skip_next(edit self) {
  require @is_in_pass()

  spec inner = (old self).current_path() + [:nth((old self).next_number())]

  claim never panics
  claim terminates
  claim @keeps_scopes(old self)
  claim @open.size == old @open.size
  claim @has_only_skipped(old self, inner)

  @enter_next()
  @keep_contents()
  @leave()
}

// Lets the current scope and its contents survive this many passes that miss it. The next one
// expires it, and a visit starts the count again. The setting stays until it's changed, and is 0 at
// first. A pass only misses a scope if it goes into the scope's parent and doesn't keep its
// contents. When the parent lapses, so does the scope, whatever its grace.
pub fn VisitedMap.set_grace(edit self, passes: Int) {
  require @is_in_pass(), passes >= 0

  claim never panics
  claim terminates
  claim @keeps_scopes(old self)
  claim @has_same_states(old self) and @pass == old @pass and identical(@open, old @open)
  claim (old self).visits_at(@current_path()) is some(visits)
    and @has_only_set(old self, @current_path(), Visits { ..visits, grace: passes })

  id = @current().id
  @tree.set_visits(id, Visits { ..@tree.visits(id), grace: passes })
}

// Returns the current scope's path, which `get` accepts later.
pub fn VisitedMap.path(self) -> List<Step<K>> {
  require @is_in_pass()

  claim never panics
  claim terminates
  claim result == @current_path()

  @tree.path(@current().id)
}

// Ends the pass, removes the entries that lapsed and returns them, children first.
pub fn VisitedMap.end_pass(edit self) -> List<Lapsed<K, S>> {
  require @open.size == 1, "a pass has to have begun, and to have left every scope that it entered"
  require @held.depth == 0, "a body can't end the pass that it's run in"

  spec before = old self

  claim never panics
  claim terminates
  claim not @is_in_pass()
  claim @has_ended_pass(before, result)

  // Whatever that rule says, nothing is lost that the pass visited, or that's in a scope it
  // skipped.
  claim every path: List<Step<K>> {
    if before.was_visited(path) { identical(@state_at(path), before.state_at(path)) }
  }

  claim every skipped: List<Step<K>> {
    every path: List<Step<K>> {
      if before.is_skipped_over(skipped, path) { identical(@state_at(path), before.state_at(path)) }
    }
  }

  proof spares_visited_and_skipped(before)
  scope = @open.pop() else panic("a pass is open")
  note_missed(@tree, @pass, scope, edit @missed_scopes)
  spec missed = @missed_scopes
  prove every id: ScopeId<K, S> {
    (missed.has(id) and before.tree.has(id) and not is_visited(before.tree, @pass, id))
      == (before.tree.has(id) and before.is_missed(before.tree.path_of(id)))
  }

  proof missed_are_apart(before, missed)
  lapsed = expire(edit @tree, @pass, @missed_scopes)
  @missed_scopes.clear()
  @closed = Closed {}
  prove every path: List<Step<K>> {
    before.is_lapsing(path) == is_doomed(before.tree, @pass, missed, path)
  }

  lapsed
}

// Gives up the pass, at any depth. It expires nothing and uses up no grace. What it did to states
// stays done, so those that it made will be handed back like any others.
pub fn VisitedMap.abandon_pass(edit self) {
  require @is_in_pass()

  claim never panics
  claim terminates
  claim identical(@tree, old @tree) and not @is_in_pass()

  @open.clear()
  @missed_scopes.clear()
  @closed = Closed {}
}

// Runs `body` as one pass, and returns what lapsed. If `body` fails, the pass is abandoned.
pub fn VisitedMap.run_pass<K: Key + Copy + Owned, S: Owned, E>(
  edit self,
  body: fn(edit VisitedMap<K, S>) fails E,
) -> List<Lapsed<K, S>> fails E {
  require not @is_in_pass()

  claim not @is_in_pass() and @pass == old @pass + 1

  @begin_pass()
  @run_held(body) catch failure {
    if @is_in_pass() { @abandon_pass() }
    fail failure
  }

  @end_pass()
}

// Enters the scope that has this key, runs `body` there and leaves. If `body` fails, the scope
// keeps its contents, so a caller that catches the failure loses nothing that `body` hadn't
// reached.
//
// If `body`'s type didn't list DuplicateKey apart from E, a caller couldn't catch and read one.
pub fn VisitedMap.scope<K: Key + Copy + Owned, S: Owned, R: Owned, E>(
  edit self,
  take key: K,
  body: fn(edit VisitedMap<K, S>) -> R fails DuplicateKey<K> | E,
) -> R fails DuplicateKey<K> | E {
  require @is_in_pass()

  spec inner = (old self).current_path() + [:key(old key)]

  claim if succeeds {
    @open.size == old @open.size and @held.depth == old @held.depth
  }

  claim @is_back_from_body(old self, has_failed: fails)
  claim if (old self).was_used(inner) {
    fails DuplicateKey { path } and path == inner and identical(self, old self)
  }

  @enter(key)
  @run_and_leave(body)
}

// Like `scope`, for the scope that has this name. It moves here as it does for `enter_named`.
pub fn VisitedMap.named_scope<K: Key + Copy + Owned, S: Owned, R: Owned, E>(
  edit self,
  take name: K,
  body: fn(edit VisitedMap<K, S>) -> R fails DuplicateKey<K> | E,
) -> R fails DuplicateKey<K> | E {
  require @is_in_pass()

  spec inner = (old self).current_path() + [:name(old name)]

  claim if succeeds {
    @open.size == old @open.size and @held.depth == old @held.depth
  }

  claim @is_back_from_body(old self, has_failed: fails)
  claim if (old self).has_used(old name) {
    fails DuplicateKey { path } and path == inner and identical(self, old self)
  }

  @enter_named(name)
  @run_and_leave(body)
}

// Like `scope`, for the next scope by order of appearance.
pub fn VisitedMap.next_scope<K: Key + Copy + Owned, S: Owned, R: Owned, E>(
  edit self,
  body: fn(edit VisitedMap<K, S>) -> R fails E,
) -> R fails E {
  require @is_in_pass()

  claim if succeeds {
    @open.size == old @open.size and @held.depth == old @held.depth
  }

  claim @is_back_from_body(old self, has_failed: fails)

  @enter_next()
  @run_and_leave(body)
}

// Removes the scope at this path and everything inside it, whatever their grace, and returns their
// entries, children first. This works between passes too. It isn't a visit, and abandoning the pass
// doesn't undo it. A key or a name that the pass has used stays used until the next pass.
//
// This panics if the pass has entered the scope and hasn't left it yet.
pub fn VisitedMap.close(edit self, path: [Step<K>]) -> List<Lapsed<K, S>> {
  spec before = old self

  claim never panics except [closed_too_soon]
  claim terminates
  claim not before.is_inside(path)
  claim @open.size == old @open.size
  claim @is_in_same_pass(before) and @current_path() == before.current_path()
  claim @has_only_closed(before, path) and @tree.accounts_for(before.tree, result)
  claim if before.visits_at(path) is none { identical(self, before) and result.is_empty() }
  claim every name: K {
    if @is_in_pass() { @has_used(name) == before.has_used(name) }
  }

  claim every other: List<Step<K>> {
    @was_closed(other)
      == if @is_in_pass() and before.was_visited(path) and path.is_prefix_of(other) {
        other == path
      } else {
        before.was_closed(other)
      }
  }

  var closed = List<Lapsed<K, S>>()
  proof nothing_to_close(self, path)
  proof open_scopes_are_on_the_path(self, path.size)
  id = @tree.find(path) else return closed

  // As a `require`, this would look the path up twice, and a caller's guards couldn't prove it.
  if @open.get(path.size)?.id == id { closed_too_soon() }
  if @is_in_pass() and @tree.visits(id).was_visited_in(@pass) {
    @closed.note(@tree, @pass, id)
    uncount_child(edit @open, @tree, @pass, id, path)
  }

  @tree.remove(id, edit closed)
  prove is_cut(@tree, before.tree, id)
  proof cut_spares_the_rest(@tree, before.tree, @pass, id)
  proof if not is_visited(before.tree, @pass, id) { visited_are_outside(before.tree, @pass, id) }
  proof close_is_sound(before, @tree, @open, @closed, id)
  closed
}

// Removes every entry, whatever its grace, and returns them children first. Call it when you're
// done with the map, if its states need cleaning up.
pub fn VisitedMap.clear(edit self) -> List<Lapsed<K, S>> {
  require not @is_in_pass()

  claim never panics
  claim terminates
  claim @tree.accounts_for(old @tree, result)
  claim every path: List<Step<K>> { @state_at(path) is none }
  claim every path: List<Step<K>> { path.size == 0 or @visits_at(path) is none }

  var lapsed = List<Lapsed<K, S>>()
  @tree.remove(@tree.root, edit lapsed)
  lapsed
}

// At a billion passes a second, this takes nearly three centuries.
internal fn out_of_pass_numbers() -> never { panic("a map can't run more than 2^63 - 1 passes") }

fn closed_too_soon() -> never { panic("a scope can't be closed until the pass has left it") }

// This is apart from `state` for the proofs' sake, since that can't have claims.
fn VisitedMap.set_state(edit self, take state: S) {
  proved require @is_in_pass()

  claim never panics
  claim if (old self).state_at(@current_path()) is none { @keeps_scopes(old self) }

  @tree.set_state(@current().id, state)
}
