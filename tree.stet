// The tree of scopes and the states in them. It knows nothing about passes, and only stores a
// record for each scope on their behalf.

import idmap { Id, IdMap }

// How a scope is told from its siblings: by its key, or by how many siblings without a key were
// entered before it.
pub type Step<K> = key(K) | nth(Size)

// An entry that has left the map. Its path has a step for each scope, from the outermost inward.
pub data Lapsed<K, S> { path: List<Step<K>>, state: S }

// What the passes remember about a scope.
pub data Visits {
  last_pass: Int = 0,

  // How many passes have missed the scope since its last visit, and how many may.
  missed: Int = 0,
  grace: Int = 0,
}

pub type Scope<K: Key + Copy + Owned, S: Owned> {
  link: Link<K, S>?,  // Only the root has none.
  children: Map<Step<K>, Id<Scope<K, S>>> = Map(),
  visits: Visits = Visits {},
  state: S? = none,
}

type Link<K: Key + Copy + Owned, S: Owned> { parent: Id<Scope<K, S>>, step: Step<K> }

pub type ScopeId<K: Key + Copy + Owned, S: Owned> = Id<Scope<K, S>>

// Scopes refer to each other by id, so no walk recurses, and any depth is safe.
pub type Tree<K: Key + Copy + Owned, S: Owned> {
  scopes: IdMap<Scope<K, S>>,
  pub readonly root: ScopeId<K, S>,
}

pub fn Tree.new() -> Tree<K, S> {
  var scopes = IdMap.new<Scope<K, S>>()
  root = scopes.add(Scope { link: none })
  Tree { scopes, root }
}

pub fn Tree.state(self, id: ScopeId<K, S>) -> edit S? { try @scopes.at(id).state }

// Returns a scope's state, after storing what `make` returns if it had none.
pub fn Tree.state_or_insert<K: Key + Copy + Owned, S: Owned, E>(
  edit self,
  id: ScopeId<K, S>,
  make: fn() -> S fails E,
) -> edit S fails E {
  edit scope = @scopes.at(id)
  if scope.state is none { scope.state = make() }
  scope.state else panic("the state was just stored")
}

pub fn Tree.visits(self, id: ScopeId<K, S>) -> edit Visits { @scopes.at(id).visits }

pub fn Tree.child_count(self, id: ScopeId<K, S>) -> Size { @scopes.at(id).children.size }

// Removing a child moves the last one into its position.
pub fn Tree.child_at(self, id: ScopeId<K, S>, position: Int) -> ScopeId<K, S> {
  @scopes.at(id).children.value_at(position)
}

pub fn Tree.child(self, id: ScopeId<K, S>, step: Step<K>) -> ScopeId<K, S>? {
  try @scopes.at(id).children.get(step)
}

// The child at position `guess` is tried first. Most passes repeat the one before, so that usually
// saves hashing the key.
pub fn Tree.child_or_insert(
  edit self,
  parent: ScopeId<K, S>,
  step: Step<K>,
  guess: Size,
) -> ScopeId<K, S> {
  children = @scopes.at(parent).children
  if guess < children.size and children.key_at(guess) == step { return children.value_at(guess) }
  if @child(parent, step) is some(child) { return child }
  child = @scopes.add(Scope { link: Link { parent, step } })
  @scopes.at(parent).children[step] = child
  child
}

pub fn Tree.find(self, path: [Step<K>]) -> ScopeId<K, S>? {
  var id = @root
  for step in path { id = try @child(id, step) }
  id
}

pub fn Tree.path(self, id: ScopeId<K, S>) -> List<Step<K>> {
  var steps = List<Step<K>>(), at = id
  while @scopes.at(at).link is some(link) {
    steps.push(link.step)
    at = link.parent
  }

  steps.reverse()
  steps
}

// Removes a scope and everything inside it, and adds their states to `lapsed`, children first. The
// root only loses its state and its contents.
pub fn Tree.remove(edit self, top: ScopeId<K, S>, edit lapsed: List<Lapsed<K, S>>) {
  var id = top
  loop {
    count = @child_count(id)
    if count > 0 {
      id = @child_at(id, count - 1)
      continue
    }

    if @scopes.at(id).state.take() is some(state) { lapsed.push(Lapsed { path: @path(id), state }) }
    if id == @root { return }
    parent = @remove_leaf(id)
    if id == top { return }
    id = parent
  }
}

// Returns the leaf's parent.
fn Tree.remove_leaf(edit self, leaf: ScopeId<K, S>) -> ScopeId<K, S> {
  scope = @scopes.remove(leaf) else panic("the leaf is in the tree")
  link = scope.link else panic("the root is never removed")
  @scopes.at(link.parent).children.swap_remove(link.step)
  link.parent
}
