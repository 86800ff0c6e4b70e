// Remembers what a pass has closed, so that it can't use the same key, number or name again.

part of visited

// What the pass has visited and then closed. The tree has forgotten those scopes, but their keys,
// numbers and names still count as used.
type Closed<K: Key + Copy + Owned, S: Owned> {
  // The steps to them, from each parent that's still in the tree.
  steps: Map<ScopeId<K, S>, Set<Step<K>>> = Map(),
  names: Set<K> = Set(),
}
  claim if @steps.is_empty() { @names.is_empty() }

// There are never names without steps, so one test is enough.
inline fn Closed.is_empty(self) -> Bool { @steps.is_empty() }

// Whether the pass has used up this step from this parent, on a scope that it has since closed.
fn Closed.has(self, parent: ScopeId<K, S>, step: Step<K>) -> Bool {
  if step is :name(name) { return @names.has(name) }
  @steps.get(parent) is some(steps) and steps.has(step)
}

// Notes a scope that the pass has visited and is about to close, and the names that it used there.
fn Closed.note(edit self, scopes: Tree<K, S>, pass: Int, top: ScopeId<K, S>) {
  proved require scopes.has(top) and top != scopes.root

  claim never panics
  claim terminates
  claim @has_noted(old self, scopes, pass, top)

  inside = scopes.subtree(top)
  for done, id in inside {
    invariant every other: ScopeId<K, S> {
      every step: Step<K> {
        @has_step(other, step)
          == ((old self).has_step(other, step) and not inside[..done].has(other))
      }
    }

    invariant every name: K {
      @names.has(name)
        == ((old self).names.has(name)
          or (scopes.named(name) is some(named)
            and is_visited(scopes, pass, named)
            and inside[..done].has(named)))
    }

    @steps.swap_remove(id)
    if scopes.visits(id).was_visited_in(pass) and scopes.link(id)?.step is some(:name(name)) {
      @names.add(name)
    }
  }

  link = scopes.link(top) else panic("a pass can't close the root")
  @steps.get_or_insert(link.parent, Set()).add(link.step)
}
