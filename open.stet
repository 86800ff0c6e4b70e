// The scopes that a pass is inside, and how it enters one more.

part of visited

// A scope that the pass has entered, and hasn't left yet.
type OpenScope<K: Key + Copy + Owned, S: Owned> {
  id: ScopeId<K, S>,
  children_entered: Size = 0,
  next_nth: Size = 0,

  // The steps to the children that have been counted.
  entered: ProofOnly<List<Step<K>>> = proof_only([]),
}

inline fn OpenScope.count_child(edit self, step: Step<K>) {
  if step is :nth(_) { @next_nth += 1 }
  @children_entered += 1
  @entered = proof_only(@entered + [step])
}

// Takes a visited scope that's about to be closed out of its parent's count, if the parent is open.
// If it were still counted, that would hide a sibling that the pass misses.
inline fn uncount_child<K: Key + Copy + Owned, S: Owned>(
  edit open: List<OpenScope<K, S>>,
  scopes: Tree<K, S>,
  pass: Int,
  child: ScopeId<K, S>,
  path: [Step<K>],
) {
  proved require scopes.locate(path) == child and is_visited(scopes, pass, child)
  proved require open_scopes_are_sound(scopes, pass, open)
  proved require every scope in open { count_is_sound(scopes, pass, scope) }

  claim never panics
  claim has_uncounted(open, old open, scopes, child)

  if edit open.get(path.size - 1) is some(parent) and scopes.link(child)?.parent == parent.id {
    spec at = parent.entered.find(path[path.size - 1]) else 0
    prove parent.entered.has(path[path.size - 1])
    proof distinct_without(parent.entered, at, step => step)
    parent.children_entered -= 1
    parent.entered = proof_only(parent.entered.without(at))
  }
}

fn VisitedMap.current(self) -> edit OpenScope<K, S> { @open[@open.size - 1] }

// Returns false, and changes nothing, if this pass has already used the step. Passes run 3% more
// instructions if this is left as a call.
inline fn VisitedMap.enter_step(edit self, step: Step<K>) -> Bool {
  proved require @is_in_pass() and if step is :nth(number) { number == @next_number() }

  spec inner = (old self).current_path() + [step]

  claim never panics
  claim terminates
  claim @keeps_scopes(old self)
  claim @open.size == old @open.size + Int(result)
  claim result
    != if step is :name(name) { (old self).has_used(name) } else { (old self).was_used(inner) }
  claim @pass == old @pass
  claim if result { @current_path() == inner } else { identical(self, old self) }
  claim if result and step is :name(name) {
    @has_only_fetched(old self, name, inner, keeps_contents: false)
  }

  claim if result and step is not :name(_) {
    @has_same_states(old self) and @has_only_visited(old self, inner)
  }

  proof count_is_small(@tree, @pass, @closed, @open[@open.size - 1])

  // Most passes close nothing, and the first test spares them a lookup for every scope.
  if not @closed.is_empty() and @closed.has(@current().id, step) { return false }

  // A name's scope moves here first, unless the pass has visited it. The open scopes have all been
  // visited, so that also stops a scope from moving into itself.
  if step is :name(name) and @tree.named(name) is some(id) {
    if @tree.visits(id).was_visited_in(@pass) { return false }
    proof visited_are_outside(@tree, @pass, id)
    @tree.move(id, @current().id)
  }

  spec moved = @tree
  child = @tree.child_or_insert(@current().id, step, guess: @current().children_entered)
  visits = @tree.visits(child)
  if visits.was_visited_in(@pass) { return false }

  @tree.set_visits(child, visits.renewed(@pass))
  @current().count_child(step)
  @open.push(OpenScope { id: child })
  proof entering_is_sound(old self, moved, @tree, @open, step, child)
  true
}
