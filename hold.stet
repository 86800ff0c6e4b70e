// Runs a caller's body, and holds it inside the scope and the pass that it was run in.

part of visited

// The scope that a body is running in, and its depth, where the root's is 1. No two bodies in a
// pass have the same scope.
type Hold<K: Key + Copy + Owned, S: Owned> { scope: ScopeId<K, S>? = none, depth: Size = 0 }

fn VisitedMap.run_and_leave<K: Key + Copy + Owned, S: Owned, R: Owned, E>(
  edit self,
  body: fn(edit VisitedMap<K, S>) -> R fails E,
) -> R fails E {
  proved require max(@held.depth, 1) < @open.size

  claim @pass == old @pass and @held == old @held
  claim if succeeds { @open.size == old @open.size - 1 }
  claim if @is_in_pass() { @open.size == old @open.size - 1 } else { fails }

  depth = @open.size
  answer = @run_held(body) catch failure {
    // The body may have failed inside scopes that it entered by hand, or have abandoned the pass.
    if @is_in_pass() { @keep_and_leave(depth) }
    fail failure
  }

  @leave()
  answer
}

// Leaves the open scope at this depth, where the root's is 1, and those that are open inside it.
// Each keeps its contents.
fn VisitedMap.keep_and_leave(edit self, depth: Size) {
  proved require max(@held.depth, 1) < depth <= @open.size

  spec stopped_at = (old self).current_path()

  claim never panics
  claim terminates
  claim @is_in_same_body(old self) and @open.size == depth - 1
  claim @current_path() == stopped_at[..depth - 2]
  claim @has_only_kept(old self, @current_path())

  while @open.size >= depth {
    invariant @current_path().is_prefix_of(stopped_at) and @has_only_kept(old self, @current_path())
    decreases @open.size

    @keep_contents()
    @leave()
  }
}

// Runs `body`, and panics unless it stays inside the current scope and the current pass. Only a
// body that fails may have left scopes open, or abandoned the pass.
fn VisitedMap.run_held<K: Key + Copy + Owned, S: Owned, R: Owned, E>(
  edit self,
  body: fn(edit VisitedMap<K, S>) -> R fails E,
) -> R fails E {
  proved require @is_in_pass()

  claim @pass == old @pass and @held == old @held
  claim if succeeds { @open.size == old @open.size }
  claim if @is_in_pass() { @open.size >= old @open.size }

  pass = @pass
  hold = Hold<K, S> { scope: @current().id, depth: @open.size }
  outer = replace(edit @held, hold)
  answer = body(edit self) catch failure {
    @release(pass, hold, outer)
    fail failure
  }

  @release(pass, hold, outer)
  if not @is_in_pass() { panic("a body that abandons its pass has to fail") }
  if @open.size != hold.depth { panic("a body has to leave the scopes that it entered") }
  answer
}

// Goes back to holding what was held before a body ran with this hold, in this pass.
fn VisitedMap.release(edit self, pass: Int, hold: Hold<K, S>, outer: Hold<K, S>) {
  proved require outer.depth <= hold.depth

  claim identical(self, VisitedMap { ..old self, held: outer })

  if @pass != pass { panic("a body can't begin another pass") }
  if @held != hold { panic("a body can't replace the map") }
  @held = outer
}
