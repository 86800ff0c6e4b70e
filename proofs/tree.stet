// Lemmas for the claims in tree.stet.

part of tree

proof fn parent_is_one_step_up<K: Key + Copy + Owned, S: Owned>(
  tree: Tree<K, S>,
  id: ScopeId<K, S>,
) {
  spec path = tree.path_of(id)

  claim if tree.has(id) { (id == tree.root) == (path.size == 0) }
  claim if tree.has(id) and path.last() is some(step) {
    tree.parent_of(id) is some(parent)
      and tree.has(parent)
      and tree.path_of(parent) == path[..path.size - 1]
      and tree.child_of(parent, step) == id
  }
}

proof fn leaf_has_no_contents<K: Key + Copy + Owned, S: Owned>(
  tree: Tree<K, S>,
  leaf: ScopeId<K, S>,
) {
  require tree.has(leaf) and tree.child_count(leaf) == 0

  claim every path: List<Step<K>> {
    if tree.path_of(leaf).is_prefix_of(path) and path.size > tree.path_of(leaf).size {
      tree.locate(path) is none
    }
  } by {
    if tree.path_of(leaf).is_prefix_of(path) and path.size > tree.path_of(leaf).size {
      prefix_is_located(tree, path, tree.path_of(leaf).size + 1)
    }
  }
}

proof fn prefix_is_located<K: Key + Copy + Owned, S: Owned>(
  tree: Tree<K, S>,
  path: [Step<K>],
  size: Int,
) {
  require 0 <= size <= path.size

  claim if tree.locate(path) is not none { tree.locate(path[..size]) is not none }

  if size < path.size { prefix_is_located(tree, path[..path.size - 1], size) }
}

proof fn same_shape<K: Key + Copy + Owned, S: Owned>(after: Tree<K, S>, before: Tree<K, S>) {
  require every id: ScopeId<K, S> {
    after.has(id) == before.has(id) and after.path_of(id) == before.path_of(id)
  }

  claim every path: List<Step<K>> { after.locate(path) == before.locate(path) }
}

proof fn nothing_below<K: Key + Copy + Owned, S: Owned>(tree: Tree<K, S>, outer: [Step<K>]) {
  require tree.locate(outer) is none

  claim every path: List<Step<K>> {
    if outer.is_prefix_of(path) { tree.locate(path) is none }
  } by {
    if outer.is_prefix_of(path) { prefix_is_located(tree, path, outer.size) }
  }

  claim every id: ScopeId<K, S> {
    if tree.has(id) { not outer.is_prefix_of(tree.path_of(id)) }
  } by {
    if outer.is_prefix_of(tree.path_of(id)) {
      prefix_is_located(tree, tree.path_of(id), outer.size)
    }
  }
}

proof fn one_more_path<K: Key + Copy + Owned, S: Owned>(
  after: Tree<K, S>,
  before: Tree<K, S>,
  added: ScopeId<K, S>,
) {
  require after.has(added) and not before.has(added)
  require every id: ScopeId<K, S> {
    id == added or (after.has(id) == before.has(id) and after.path_of(id) == before.path_of(id))
  }

  claim after.locate(after.path_of(added)) == added and before.locate(after.path_of(added)) is none
  claim every path: List<Step<K>> {
    path == after.path_of(added) or after.locate(path) == before.locate(path)
  }
}

spec fn Tree.count_deeper(self, depth: Int) -> Int {
  @scopes.values.count(scope => scope.path.size > depth)
}

// This is why a walk down the tree comes to an end.
proof fn fewer_are_deeper<K: Key + Copy + Owned, S: Owned>(tree: Tree<K, S>, id: ScopeId<K, S>) {
  require tree.has(id)

  claim tree.count_deeper(tree.path_of(id).size) < tree.count_deeper(tree.path_of(id).size - 1)
}
