// Adds the scopes on a path, and gives the last of them a state.
fn Tree.put(edit self, path: [Step<K>], take state: S) {
  var id = @root
  for step in path { id = @child_or_insert(id, step, guess: 0) }
  @set_state(id, state)
}

fn sample() -> Tree<Text, Int> {
  var tree = Tree<Text, Int>.new()
  tree.put([:key("a")], 1)
  tree.put([:key("a"), :nth(0), :key("b")], 2)
  tree.put([:key("b")], 3)
  tree
}

test "a scope is found by its whole path" {
  tree = sample()
  path: List<Step<Text>> = [:key("a"), :nth(0), :key("b")]
  id = try tree.find(path)
  expect tree.state(id) == 2 and tree.path(id) == path
  expect tree.state(try tree.find([:key("b")])) == 3
  expect tree.find([:key("a"), :key("b")]) is none
}

test "removing a scope hands back the states inside it, children first, and frees its scopes" {
  var tree = sample(), lapsed = List<Lapsed<Text, Int>>()
  tree.remove(try tree.find([:key("a")]), edit lapsed)
  expect lapsed == [
    Lapsed { path: [:key("a"), :nth(0), :key("b")], state: 2 },
    Lapsed { path: [:key("a")], state: 1 },
  ]
  expect tree.find([:key("a")]) is none and tree.find([:key("b")]) is not none
  expect tree.scopes.size() == 2
}

test "removing the root leaves an empty tree" {
  var tree = sample(), lapsed = List<Lapsed<Text, Int>>()
  tree.put([], 0)
  tree.remove(tree.root, edit lapsed)
  expect lapsed.map(entry => entry.state) == [3, 2, 1, 0]
  expect tree.scopes.size() == 1 and tree.state(tree.root) is none
}

test "a wrong guess at a child's position doesn't change which child is found" {
  var tree = sample()
  expect tree.state(tree.child_or_insert(tree.root, :key("b"), guess: each(0..4))) == 3
}
