// Adds the scopes on a path, and gives the last of them a state.
fn Tree.put(edit self, path: [Step<K>], take state: S) {
  var id = @root
  for step in path { id = @child_or_insert(id, step, guess: 0) }
  @set_state(id, state)
}

fn sample() -> Tree<Text, Int> {
  var tree = Tree<Text, Int>.new()
  tree.put([:key("a")], 1)
  tree.put([:key("a"), :nth(0), :key("b")], 2)
  tree.put([:key("b")], 3)
  tree
}

test "a scope is found by its whole path" {
  tree = sample()
  path: List<Step<Text>> = [:key("a"), :nth(0), :key("b")]
  id = try tree.find(path)
  expect tree.state(id) == 2 and tree.path(id) == path
  expect tree.state(try tree.find([:key("b")])) == 3
  expect tree.find([:key("a"), :key("b")]) is none
}

test "removing a scope hands back the states inside it, children first, and frees its scopes" {
  var tree = sample(), lapsed = List<Lapsed<Text, Int>>()
  tree.remove(try tree.find([:key("a")]), edit lapsed)
  expect lapsed == [
    Lapsed { path: [:key("a"), :nth(0), :key("b")], state: 2 },
    Lapsed { path: [:key("a")], state: 1 },
  ]
  expect tree.find([:key("a")]) is none and tree.find([:key("b")]) is not none
  expect tree.scopes.size() == 2
}

test "removing the root leaves an empty tree" {
  var tree = sample(), lapsed = List<Lapsed<Text, Int>>()
  tree.put([], 0)
  tree.remove(tree.root, edit lapsed)
  expect lapsed.map(entry => entry.state) == [3, 2, 1, 0]
  expect tree.scopes.size() == 1 and tree.state(tree.root) is none
}

test "a wrong guess at a child's position doesn't change which child is found" {
  var tree = sample()
  expect tree.state(tree.child_or_insert(tree.root, :key("b"), guess: each(0..4))) == 3
}

test "a named scope moves with its contents, and is found by its name" {
  var tree = sample()
  tree.put([:key("a"), :name("b"), :key("x")], 4)
  id = try tree.named("b")
  inner = try tree.find([:key("a"), :name("b"), :key("x")])
  tree.move(id, tree.root)
  expect tree.named("b") == id and tree.find([:name("b")]) == id
  expect tree.path(inner) == [:name("b"), :key("x")] and tree.state(inner) == 4
  expect tree.find([:key("a"), :name("b")]) is none
  expect tree.state(try tree.find([:key("b")])) == 3
}

test "a name goes with its scope, and not with a key that's equal to it" {
  var tree = sample(), lapsed = List<Lapsed<Text, Int>>()
  tree.put([:key("a"), :name("b")], 4)
  tree.remove(try tree.find([:key("b")]), edit lapsed)
  expect tree.named("b") is not none
  tree.remove(try tree.find([:key("a")]), edit lapsed)
  expect tree.named("b") is none and tree.names.is_empty()
}

test "a subtree has a scope and those inside it, and no others" {
  tree = sample()
  expect tree.subtree(try tree.find([:key("a")])).map(id => tree.path(id).size) == [1, 2, 3]
  expect tree.subtree(tree.root).size == 5
}
