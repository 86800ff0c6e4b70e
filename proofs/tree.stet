// Lemmas for the claims in tree.stet.

part of tree

// Every scope's path, as the changes that led to it. A move changes many paths at once, so they
// can't be kept in the scopes without the code visiting each.
spec type Paths<K: Key + Copy + Owned, S: Owned> =
  | empty
  | added(Paths<K, S>, ScopeId<K, S>, List<Step<K>>)
  | moved(Paths<K, S>, List<Step<K>>, List<Step<K>>)

spec fn Paths.of(self, id: ScopeId<K, S>) -> [Step<K>] {
  opaque

  match self {
    :empty => []
    :added(earlier, added, path) => if id == added { path } else { earlier.of(id) }
    :moved(earlier, from, to) => moved_path(earlier.of(id), from, to)
  }
}

spec fn Paths.with_path(self, id: ScopeId<K, S>, path: [Step<K>]) -> Paths<K, S> {
  opaque

  claim every other: ScopeId<K, S> {
    result.of(other) == if other == id { path } else { @of(other) }
  }

  :added(self, id, path)
}

spec fn Paths.with_move(self, from: [Step<K>], to: [Step<K>]) -> Paths<K, S> {
  opaque

  claim every id: ScopeId<K, S> { result.of(id) == moved_path(@of(id), from, to) }

  :moved(self, from, to)
}

// No path is longer than this, which is why a walk down the tree comes to an end.
spec fn Paths.size_limit(self) -> Int {
  opaque

  claim every id: ScopeId<K, S> { @of(id).size <= result }

  match self {
    :empty => 0
    :added(earlier, _, path) => max(earlier.size_limit(), path.size)
    :moved(earlier, _, to) => earlier.size_limit() + to.size
  }
}

proof fn parent_is_one_step_up<K: Key + Copy + Owned, S: Owned>(
  tree: Tree<K, S>,
  id: ScopeId<K, S>,
) {
  spec path = tree.path_of(id)

  claim if tree.has(id) { (id == tree.root) == (path.size == 0) }
  claim if tree.has(id) and path.last() is some(step) {
    tree.parent_of(id) is some(parent)
      and tree.has(parent)
      and tree.path_of(parent) == path[..path.size - 1]
      and tree.child_of(parent, step) == id
  }
}

proof fn leaf_has_no_contents<K: Key + Copy + Owned, S: Owned>(
  tree: Tree<K, S>,
  leaf: ScopeId<K, S>,
) {
  require tree.has(leaf) and tree.child_count(leaf) == 0

  claim every path: List<Step<K>> {
    if tree.path_of(leaf).is_prefix_of(path) and path.size > tree.path_of(leaf).size {
      tree.locate(path) is none
    }
  } by {
    if tree.path_of(leaf).is_prefix_of(path) and path.size > tree.path_of(leaf).size {
      prefix_is_located(tree, path, tree.path_of(leaf).size + 1)
    }
  }
}

proof fn only_root_is_left<K: Key + Copy + Owned, S: Owned>(tree: Tree<K, S>) {
  require tree.child_count(tree.root) == 0

  claim every id: ScopeId<K, S> { id == tree.root or not tree.has(id) } by {
    if tree.path_of(id).size > 0 { prefix_is_located(tree, tree.path_of(id), 1) }
  }
}

proof fn prefix_is_located<K: Key + Copy + Owned, S: Owned>(
  tree: Tree<K, S>,
  path: [Step<K>],
  size: Int,
) {
  require 0 <= size <= path.size

  claim if tree.locate(path) is not none { tree.locate(path[..size]) is not none }

  if size < path.size { prefix_is_located(tree, path[..path.size - 1], size) }
}

proof fn same_shape<K: Key + Copy + Owned, S: Owned>(after: Tree<K, S>, before: Tree<K, S>) {
  require every id: ScopeId<K, S> {
    after.has(id) == before.has(id) and after.path_of(id) == before.path_of(id)
  }

  claim every path: List<Step<K>> { after.locate(path) == before.locate(path) }
}

internal proof fn nothing_below<K: Key + Copy + Owned, S: Owned>(
  tree: Tree<K, S>,
  outer: [Step<K>],
) {
  require tree.locate(outer) is none

  claim every path: List<Step<K>> {
    if outer.is_prefix_of(path) { tree.locate(path) is none }
  } by {
    if outer.is_prefix_of(path) { prefix_is_located(tree, path, outer.size) }
  }

  claim every id: ScopeId<K, S> {
    if tree.has(id) { not outer.is_prefix_of(tree.path_of(id)) }
  } by {
    if outer.is_prefix_of(tree.path_of(id)) {
      prefix_is_located(tree, tree.path_of(id), outer.size)
    }
  }
}

proof fn one_more_path<K: Key + Copy + Owned, S: Owned>(
  after: Tree<K, S>,
  before: Tree<K, S>,
  added: ScopeId<K, S>,
) {
  require after.has(added) and not before.has(added)
  require every id: ScopeId<K, S> {
    id == added or (after.has(id) == before.has(id) and after.path_of(id) == before.path_of(id))
  }

  claim after.locate(after.path_of(added)) == added and before.locate(after.path_of(added)) is none
  claim every path: List<Step<K>> {
    path == after.path_of(added) or after.locate(path) == before.locate(path)
  }
}

// After a move, each path is still its parent's with one more step.
proof fn paths_follow_links<K: Key + Copy + Owned, S: Owned>(
  tree: Tree<K, S>,
  moved: ScopeId<K, S>,
  parent: ScopeId<K, S>,
  step: Step<K>,
) {
  require tree.has(moved) and moved != tree.root

  spec from = tree.path_of(moved)
  spec to = tree.path_of(parent) + [step]

  claim every id: ScopeId<K, S> {
    if id != moved and tree.scopes.get(id)?.link is some(link) {
      moved_path(tree.paths.of(id), from, to)
        == moved_path(tree.paths.of(link.parent), from, to) + [link.step]
    }
  } by {
    prove tree.locate(from) == moved
  }
}

proof fn paths_lead_to_moved_scopes<K: Key + Copy + Owned, S: Owned>(
  after: Tree<K, S>,
  before: Tree<K, S>,
  moved: ScopeId<K, S>,
  parent: ScopeId<K, S>,
) {
  require before.step_of(moved) is some(:name(_)) and after.has_only_moved(before, moved, parent)

  spec from = before.path_of(moved)
  spec to = after.path_of(moved)

  claim after.has_moved_paths(before, from, to)

  if from != to { nothing_below(before, to) }
  prove every id: ScopeId<K, S> { after.has(id) == before.has(id) }
  prove every path: List<Step<K>> {
    if to.is_prefix_of(path) { after.locate(path) == before.locate(from + path[to.size..]) }
  } by {
    if after.locate(path) is some(id) { prove before.path_of(id) == from + path[to.size..] }
    if before.locate(from + path[to.size..]) is some(id) { prove after.path_of(id) == path }
  }

  prove every path: List<Step<K>> {
    if not to.is_prefix_of(path) and after.locate(path) is some(id) {
      before.path_of(id) == path and not from.is_prefix_of(path)
    }
  }
}

// A list that has a scope, and the children of each scope that it has, has all that's inside it.
proof fn contents_are_listed<K: Key + Copy + Owned, S: Owned>(
  tree: Tree<K, S>,
  top: ScopeId<K, S>,
  listed: [ScopeId<K, S>],
  inner: ScopeId<K, S>,
) {
  require tree.has(top) and listed.has(top) and every id: ScopeId<K, S> {
    if tree.parent_of(id) is some(parent) and listed.has(parent) { listed.has(id) }
  }

  decreases tree.path_of(inner).size

  claim if tree.is_within(inner, top) { listed.has(inner) }

  prove tree.locate(tree.path_of(top)) == top

  if tree.parent_of(inner) is some(parent) { contents_are_listed(tree, top, listed, parent) }
}
