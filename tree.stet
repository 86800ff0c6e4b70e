// The tree of scopes and the states in them. It knows nothing about passes, and only stores a
// record for each scope on their behalf.

part proofs/tree

import ./arena { Arena, Id }

// How a scope is told from its siblings: by its key, by how many siblings without a key or a name
// were entered before it, or by a name that no other scope in the tree has.
pub type Step<K> = key(K) | nth(Size) | name(K)

// An entry that has left the map. Its path has a step for each scope, from the outermost inward.
pub data Lapsed<K, S> { path: List<Step<K>>, state: S }

// What the passes remember about a scope.
pub data Visits {
  last_pass: Int = 0,

  // Whether that pass asked to keep the children that it didn't enter.
  keeps_contents: Bool = false,

  // How many passes have missed the scope since its last visit, and how many may.
  misses: Int = 0,
  grace: Int = 0,
}

// Whether this pass, which has to be the latest, has entered or skipped the scope.
pub inline fn Visits.was_visited_in(self, pass: Int) -> Bool { @last_pass == pass }

// What's remembered once this pass has visited the scope. Only the grace carries over.
pub fn Visits.renewed(self, pass: Int) -> Visits { Visits { last_pass: pass, grace: @grace } }

pub type Scope<K: Key + Copy + Owned, S: Owned> {
  link: Link<K, S>?,  // Only the root has none.
  children: Map<Step<K>, Id<Scope<K, S>>> = Map(),
  visits: Visits = Visits {},
  state: S? = none,

  // How many children it has memory for, since a Map doesn't shrink as its entries leave.
  room: Size = 0,
}

// Lists a new child, and adds to `growth` if that takes more room.
fn Scope.adopt(edit self, step: Step<K>, child: ScopeId<K, S>, edit growth: Int) {
  @children[step] = child
  if @children.size > @room {
    @room = @children.size
    growth = growth.saturating_add(1)  // It only matters whether this is past a far lower limit.
  }
}

// Frees the room of the children that have left, and keeps the others in their order.
fn Scope.trim(edit self) {
  claim identical(self, Scope { ..old self, children: @children, room: @room })
  claim @children.entry_list() == (old @children).entry_list()
  claim every step: Step<K> { @children.get(step) == (old @children).get(step) }

  if @room == @children.size { return }

  // This builds a new Map, since `shrink_to_fit` frees nothing in JavaScript.
  @children = @children.filter((_, _) => true)
  @room = @children.size
}

pub data Link<K: Key + Copy + Owned, S: Owned> { parent: Id<Scope<K, S>>, step: Step<K> }

pub type ScopeId<K: Key + Copy + Owned, S: Owned> = Id<Scope<K, S>>

// Scopes refer to each other by id, so no walk recurses, and no depth overflows the stack.
pub type Tree<K: Key + Copy + Owned, S: Owned> {
  scopes: Arena<Scope<K, S>>,
  pub readonly root: ScopeId<K, S>,
  names: Map<K, ScopeId<K, S>> = Map(),

  // How much room for children the scopes have gained since they were last trimmed.
  growth: Int = 0,

  // The code finds a path by following the links.
  paths: ProofOnly<Paths<K, S>> = proof_only(:empty),
}
  claim @scopes.get(@root) is some(scope) and scope.link is none and @paths.of(@root).size == 0
  // Every other scope is listed by its parent, and its path is one step longer.
  claim every id: ScopeId<K, S> {
    if id != @root and @scopes.get(id) is some(scope) {
      scope.link is some(link)
        and @scopes.get(link.parent) is some(parent)
        and parent.children.get(link.step) == id
        and @paths.of(id) == @paths.of(link.parent) + [link.step]
    }
  }
  // Every child that's listed exists, and links back.
  claim every id: ScopeId<K, S> {
    every step: Step<K> {
      if @scopes.get(id) is some(scope) and scope.children.get(step) is some(child) {
        @scopes.get(child)?.link == Link { parent: id, step }
      }
    }
  }
  // Each name leads to a scope that has it, and every named scope is found that way. So no two
  // scopes have the same name.
  claim every name: K {
    if @names.get(name) is some(id) { @scopes.get(id)?.link?.step == :name(name) }
  }
  claim every id: ScopeId<K, S> {
    if @scopes.get(id)?.link?.step is some(:name(name)) { @names.get(name) == id }
  }

pub fn Tree.new() -> Tree<K, S> {
  var scopes = Arena<Scope<K, S>>.new()
  root = scopes.add(Scope { link: none })
  Tree { scopes, root }
}

// An id is never given out again, so this stays false once the scope has been removed.
pub fn Tree.contains(self, id: ScopeId<K, S>) -> Bool { @scopes.has(id) }

// Returns a scope's parent and its step from there. Only the root has none.
pub fn Tree.link(self, id: ScopeId<K, S>) -> read Link<K, S>? { try @scopes.at(id).link }

pub fn Tree.state(self, id: ScopeId<K, S>) -> edit S? { try @scopes.at(id).state }

pub fn Tree.set_state(edit self, id: ScopeId<K, S>, take state: S) {
  require @scopes.has(id)

  claim never panics
  claim @has_same_shape(old self)
  claim every other: ScopeId<K, S> { @visits_of(other) == (old self).visits_of(other) }
  claim identical(@state_at(@path_of(id)), some(old state))
  claim every other: ScopeId<K, S> {
    other == id or identical(@state_of(other), (old self).state_of(other))
  }

  claim every path: List<Step<K>> {
    path == @path_of(id) or identical(@state_at(path), (old self).state_at(path))
  }

  @scopes.at(id).state = state
  proof same_shape(self, old self)
}

pub fn Tree.visits(self, id: ScopeId<K, S>) -> Visits {
  require @scopes.has(id)

  claim never panics
  claim @visits_of(id) == result

  @scopes.at(id).visits
}

pub fn Tree.set_visits(edit self, id: ScopeId<K, S>, visits: Visits) {
  require @scopes.has(id)

  claim never panics
  claim @has_same_shape(old self) and @has_same_states(old self)
  claim @has_every_scope(old self)
  claim @visits_of(id) == visits
  claim every other: ScopeId<K, S> {
    other == id or @visits_of(other) == (old self).visits_of(other)
  }

  @scopes.at(id).visits = visits
  proof same_shape(self, old self)
}

// Trims every scope, once they've gained twice as much room as the largest tree so far has needed.
// Until then they keep it, so rows that come and go among a few parents don't pay for new room each
// time. The walk takes no more time than that growth did.
pub fn Tree.trim_if_due(edit self) {
  claim never panics
  claim terminates
  claim @has_same_shape(old self) and @has_same_states(old self)
  claim @has_every_scope(old self)
  claim every id: ScopeId<K, S> { @visits_of(id) == (old self).visits_of(id) }

  if @growth <= 2 * @scopes.slot_count() { return }
  for id in @scopes.ids() {
    invariant every other: ScopeId<K, S> {
      @has(other) == (old self).has(other) and if @has(other) { @has_same_scope(old self, other) }
    }

    invariant every other: ScopeId<K, S> {
      every step: Step<K> { @child_of(other, step) == (old self).child_of(other, step) }
    }

    @scopes.at(id).trim()
  }

  @growth = 0
  proof same_shape(self, old self)
}

pub fn Tree.children(self, id: ScopeId<K, S>) -> read Map<Step<K>, ScopeId<K, S>> {
  @scopes.at(id).children
}

fn Tree.child_count(self, id: ScopeId<K, S>) -> Size {
  proved require @has(id)

  claim never panics

  @scopes.at(id).children.size
}

fn Tree.child_at(self, id: ScopeId<K, S>, position: Int) -> ScopeId<K, S> {
  proved require @has(id) and 0 <= position < @child_count(id)

  claim never panics
  claim @has(result) and @parent_of(result) == id
  claim @child_of(id, @scopes.at(id).children.key_at(position)) == result
  claim @path_of(result) == @path_of(id) + [@scopes.at(id).children.key_at(position)]

  @scopes.at(id).children.value_at(position)
}

// `get` is a tenth slower if this is left as a call.
inline fn Tree.child(self, id: ScopeId<K, S>, step: Step<K>) -> ScopeId<K, S>? {
  proved require @has(id)

  claim never panics

  try @scopes.at(id).children.get(step)
}

pub fn Tree.named(self, name: K) -> ScopeId<K, S>? {
  claim never panics
  claim every id: ScopeId<K, S> { (result == id) == (@step_of(id) == :name(name)) }

  // The prover finds this by itself for most types of key, but not for `u8` or `i8`.
  prove if @names.get(name) is some(id) { @step_of(id) == :name(name) }
  try @names.get(name)
}

// Makes a named scope a child of `parent`, which mustn't be inside it. Its contents are linked to
// it and not to their paths, so they come along at no cost.
internal fn Tree.move(edit self, id: ScopeId<K, S>, parent: ScopeId<K, S>) {
  require @scopes.has(id) and @scopes.has(parent)
  proved require @step_of(id) is some(:name(_)) and not @path_of(id).is_prefix_of(@path_of(parent))

  spec before = old self

  claim never panics
  claim @has_only_moved(before, id, parent)
  claim @has_moved_paths(before, before.path_of(id), @path_of(id)) by {
    paths_lead_to_moved_scopes(self, before, id, parent)
  }

  link = @scopes.at(id).link else panic("the root has no name")
  if link.parent == parent { return }
  @scopes.at(link.parent).children.swap_remove(link.step)
  @scopes.at(parent).adopt(link.step, id, edit @growth)
  @paths = proof_only(@paths.with_move(before.path_of(id), before.path_of(parent) + [link.step]))
  proof paths_follow_links(before, id, parent, link.step)
  @scopes.at(id).link = Link { parent, step: link.step }
}

// The child at position `guess` is tried first. Most passes repeat the one before, so that usually
// saves hashing the key. If the step is a name that's in use, its scope has to be moved here first.
// Passes are a tenth slower if this is left as a call.
internal inline fn Tree.child_or_insert(
  edit self,
  parent: ScopeId<K, S>,
  step: Step<K>,
  guess: Size,
) -> ScopeId<K, S> {
  require @scopes.has(parent)
  proved require if step is :name(name) and @named(name) is some(id) { @parent_of(id) == parent }

  spec before = old self

  claim never panics
  claim @has_every_scope(before) and @step_of(result) == step
  claim @root == before.root and result != @root and @has_same_states(before)
  claim @parent_of(result) == parent and @child_of(parent, step) == result
  claim @path_of(result) == before.path_of(parent) + [step]
  claim @locate(@path_of(result)) == result
  claim every path: List<Step<K>> {
    path == @path_of(result) or (@locate(path) == before.locate(path) and @locate(path) != result)
  }

  claim if before.has(result) { identical(self, before) } else { @visits_of(result) == Visits {} }
  claim every id: ScopeId<K, S> {
    id == result
      or (@visits_of(id) == before.visits_of(id)
        and @parent_of(id) == before.parent_of(id)
        and @path_of(id) == before.path_of(id))
  }

  claim every id: ScopeId<K, S> {
    every other: Step<K> {
      if before.child_of(id, other) is some(child) { @child_of(id, other) == child }
    }
  }

  claim every id: ScopeId<K, S> {
    every other: Step<K> {
      (id == parent and other == step)
        or (@child_of(id, other) == before.child_of(id, other) and @child_of(id, other) != result)
    }
  }

  children = @scopes.at(parent).children
  if guess < children.size and children.key_at(guess) == step { return @child_at(parent, guess) }
  if @child(parent, step) is some(child) { return child }
  child = @scopes.add(Scope { link: Link { parent, step } })
  @paths = proof_only(@paths.with_path(child, before.path_of(parent) + [step]))
  @scopes.at(parent).adopt(step, child, edit @growth)
  if step is :name(name) { @names[name] = child }
  prove child != @root and not before.has(child) and @has(child)
  proof one_more_path(self, before, child)
  child
}

pub fn Tree.find(self, path: [Step<K>]) -> ScopeId<K, S>? {
  claim result == @locate(path)

  var id = @root
  for done, step in path {
    invariant @locate(path[..done]) == id

    id = try @child(id, step)
  }

  id
}

pub fn Tree.path(self, id: ScopeId<K, S>) -> List<Step<K>> {
  require @scopes.has(id)

  claim result == @path_of(id)

  var steps = List<Step<K>>(), at = id
  while @scopes.at(at).link is some(link) {
    invariant @has(at) and @path_of(id) == @path_of(at) + steps.reversed()
    decreases @path_of(at).size

    steps.push(link.step)
    at = link.parent
  }

  steps.reverse()
  steps
}

// Lists a scope and every scope inside it.
pub fn Tree.subtree(self, top: ScopeId<K, S>) -> List<ScopeId<K, S>> {
  require @scopes.has(top)

  claim never panics
  claim terminates
  claim every id: ScopeId<K, S> { result.has(id) == @is_within(id, top) }

  var found: List<ScopeId<K, S>> = [top], done = 0
  while done < found.size {
    invariant 0 <= done <= found.size and found.all_distinct(id => id)
    invariant every id in found { @is_within(id, top) }
    invariant every id: ScopeId<K, S> {
      found.has(id) == (id == top or @parent_of(id) is some(parent) and found[..done].has(parent))
    }

    decreases @scopes.size() - done

    proof pigeonhole(found, id => id, @scopes.ids())
    spec earlier = found
    parent = found[done]
    children = @children(parent)
    for step, child in children {
      invariant earlier.is_prefix_of(found) and found.all_distinct(id => id)
      invariant every id: ScopeId<K, S> {
        found.has(id)
          == (earlier.has(id)
            or (@parent_of(id) == parent and @step_of(id) is some(last) and not _rest.has(last)))
      }

      prove @child_of(parent, step) == child
      prove @parent_of(child) == parent and @step_of(child) == step
      prove not found.has(child)
      prove every id: ScopeId<K, S> {
        if @parent_of(id) == parent and @step_of(id) == step { id == child }
      }

      found.push(child)
    }

    done += 1
  }

  prove every id: ScopeId<K, S> {
    if @is_within(id, top) { found.has(id) }
  } by {
    contents_are_listed(self, top, found, id)
  }

  found
}

// Removes a scope and everything inside it, and adds their states to `lapsed`, children first. The
// root only loses its state and its contents.
pub fn Tree.remove(edit self, top: ScopeId<K, S>, edit lapsed: List<Lapsed<K, S>>) {
  require @scopes.has(top)

  spec top_path = (old self).path_of(top)

  claim @root == old @root and @has_only_lost_scopes(old self)
  claim every id: ScopeId<K, S> {
    if (old self).has(id) and not top_path.is_prefix_of((old self).path_of(id)) {
      @has_same_scope(old self, id)
    }
  }

  claim every id: ScopeId<K, S> {
    if @has(id) and id != @root { not top_path.is_prefix_of(@path_of(id)) }
  }

  claim every path: List<Step<K>> {
    if top_path.is_prefix_of(path) {
      @state_at(path) is none
    } else {
      identical(@state_at(path), (old self).state_at(path))
    }
  }

  claim every start: Tree<K, S> {
    if (old self).accounts_for(start, old lapsed) { @accounts_for(start, lapsed) }
  }

  var id = top
  loop {
    invariant @root == old @root and @has_only_lost_scopes(old self)
    invariant @has(top) and @has(id) and top_path.is_prefix_of(@path_of(id))
    invariant every other: ScopeId<K, S> {
      if (old self).has(other) and not top_path.is_prefix_of((old self).path_of(other)) {
        @has_same_scope(old self, other)
      }
    }

    invariant every path: List<Step<K>> {
      top_path.is_prefix_of(path) or identical(@state_at(path), (old self).state_at(path))
    }

    invariant every start: Tree<K, S> {
      if (old self).accounts_for(start, old lapsed) { @accounts_for(start, lapsed) }
    }

    decreases (@scopes.size(), @paths.size_limit() - @path_of(id).size)

    count = @child_count(id)
    if count > 0 {
      id = @child_at(id, count - 1)
      continue
    }

    @hand_back(id, edit lapsed)
    if id == @root {
      proof only_root_is_left(self)
      return
    }

    prove @path_of(top) == top_path
    parent = @remove_leaf(id)
    if id == top {
      proof nothing_below(self, top_path)
      return
    }

    id = parent
  }
}

fn Tree.hand_back(edit self, leaf: ScopeId<K, S>, edit lapsed: List<Lapsed<K, S>>) {
  proved require @has(leaf) and @child_count(leaf) == 0

  claim @root == old @root and @has_only_lost_scopes(old self)
  claim @scopes.size() == old @scopes.size()
  claim @has(leaf) and @child_count(leaf) == 0 and @state(leaf) is none
  claim every id: ScopeId<K, S> {
    if id != leaf and (old self).has(id) { @has_same_scope(old self, id) }
  }

  claim every path: List<Step<K>> {
    if @path_of(leaf).is_prefix_of(path) {
      @state_at(path) is none
    } else {
      identical(@state_at(path), (old self).state_at(path))
    }
  }

  claim every start: Tree<K, S> {
    if (old self).accounts_for(start, old lapsed) { @accounts_for(start, lapsed) }
  }

  proof leaf_has_no_contents(self, leaf)
  if @scopes.at(leaf).state.take() is some(state) {
    lapsed.push(Lapsed { path: @path(leaf), state })
  }

  prove every path: List<Step<K>> { @locate(path) == (old self).locate(path) }
  prove every path: List<Step<K>> {
    if path == @path_of(leaf) {
      @state_at(path) is none
    } else {
      identical(@state_at(path), (old self).state_at(path))
    }
  }
}

// Returns the leaf's parent.
fn Tree.remove_leaf(edit self, leaf: ScopeId<K, S>) -> ScopeId<K, S> {
  proved require @has(leaf) and @child_count(leaf) == 0 and @state(leaf) is none

  claim @root == old @root and @has_only_lost_scopes(old self) and @has_same_states(old self)
  claim every id: ScopeId<K, S> {
    if id != leaf and (old self).has(id) { @has_same_scope(old self, id) }
  }

  claim @locate((old self).path_of(leaf)) is none and @scopes.size() == old @scopes.size() - 1
  claim @has(result) and (old self).path_of(leaf).size == @path_of(result).size + 1
  claim @path_of(result).is_prefix_of((old self).path_of(leaf))

  scope = @scopes.remove(leaf) else panic("the leaf is in the tree")
  link = scope.link else panic("the root is never removed")
  @scopes.at(link.parent).children.swap_remove(link.step)
  if link.step is :name(name) { @names.swap_remove(name) }
  link.parent
}

// The claims are written in terms of these definitions, which are never compiled.

pub spec fn Tree.has(self, id: ScopeId<K, S>) -> Bool { @scopes.has(id) }

pub spec fn Tree.parent_of(self, id: ScopeId<K, S>) -> ScopeId<K, S>? {
  (try (try @scopes.get(id)).link).parent
}

pub spec fn Tree.step_of(self, id: ScopeId<K, S>) -> Step<K>? {
  (try (try @scopes.get(id)).link).step
}

pub spec fn Tree.state_of(self, id: ScopeId<K, S>) -> S? { (try @scopes.get(id)).state }

pub spec fn Tree.child_of(self, id: ScopeId<K, S>, step: Step<K>) -> ScopeId<K, S>? {
  try (try @scopes.get(id)).children.get(step)
}

pub spec fn Tree.visits_of(self, id: ScopeId<K, S>) -> Visits? { (try @scopes.get(id)).visits }

pub spec fn Tree.path_of(self, id: ScopeId<K, S>) -> [Step<K>] {
  if @scopes.has(id) { @paths.of(id) } else { [] }
}

// The scope is `outer`, or is somewhere inside it.
pub spec fn Tree.is_within(self, id: ScopeId<K, S>, outer: ScopeId<K, S>) -> Bool {
  @has(id) and @path_of(outer).is_prefix_of(@path_of(id))
}

// The one scope that has this path, if there is one.
pub spec fn Tree.locate(self, path: [Step<K>]) -> ScopeId<K, S>? {
  claim every id: ScopeId<K, S> { (result == id) == (@has(id) and @path_of(id) == path) } by {
    // Without this the search is long, and it fails for some importers' types.
    parent_is_one_step_up(self, id)
  }

  step = path.last() else return @root
  parent = try @locate(path[..path.size - 1])
  try (try @scopes.get(parent)).children.get(step)
}

pub spec fn Tree.state_at(self, path: [Step<K>]) -> S? {
  (try @scopes.get(try @locate(path))).state
}

pub spec fn Tree.visits_at(self, path: [Step<K>]) -> Visits? { @visits_of(try @locate(path)) }

pub spec fn Tree.has_same_states(self, before: Tree<K, S>) -> Bool {
  every path: List<Step<K>> { identical(@state_at(path), before.state_at(path)) }
}

pub spec fn Tree.has_same_shape(self, before: Tree<K, S>) -> Bool {
  @root == before.root
    and (every id: ScopeId<K, S> { @has(id) == before.has(id) })
    and (every id: ScopeId<K, S> { @parent_of(id) == before.parent_of(id) })
    and (every id: ScopeId<K, S> { @step_of(id) == before.step_of(id) })
    and (every id: ScopeId<K, S> { @path_of(id) == before.path_of(id) })
    and (every id: ScopeId<K, S> {
      every step: Step<K> { @child_of(id, step) == before.child_of(id, step) }
    })
    and every path: List<Step<K>> { @locate(path) == before.locate(path) }
}

// Each scope that `before` had is still here, with its step and its state.
pub spec fn Tree.has_every_scope(self, before: Tree<K, S>) -> Bool {
  @root == before.root and every id: ScopeId<K, S> {
    if before.has(id) {
      @has(id)
        and @step_of(id) == before.step_of(id)
        and identical(@state_of(id), before.state_of(id))
    }
  }
}

// What becomes of a path when the scope at `from` moves to `to`.
pub spec fn moved_path<K: Key + Copy + Owned>(
  path: [Step<K>],
  from: [Step<K>],
  to: [Step<K>],
) -> [Step<K>] {
  if from.is_prefix_of(path) { to + path[from.size..] } else { path }
}

// One scope has a new parent. Nothing else differs, apart from the paths of those inside it.
pub spec fn Tree.has_only_moved(
  self,
  before: Tree<K, S>,
  moved: ScopeId<K, S>,
  parent: ScopeId<K, S>,
) -> Bool {
  step = before.step_of(moved) else return false
  @has_every_scope(before)
    and (every id: ScopeId<K, S> { @visits_of(id) == before.visits_of(id) })
    and (every id: ScopeId<K, S> {
      @parent_of(id) == if id == moved { some(parent) } else { before.parent_of(id) }
    })
    and every id: ScopeId<K, S> {
      @path_of(id)
        == moved_path(before.path_of(id), before.path_of(moved), before.path_of(parent) + [step])
    }
}

// The scopes that were at `from` and below it are now at `to` and below it, and no others have
// moved.
pub spec fn Tree.has_moved_paths(self, before: Tree<K, S>, from: [Step<K>], to: [Step<K>]) -> Bool {
  every path: List<Step<K>> {
    if to.is_prefix_of(path) {
      @locate(path) == before.locate(from + path[to.size..])
    } else if from.is_prefix_of(path) {
      @locate(path) is none
    } else {
      @locate(path) == before.locate(path)
    }
  }
}

// The scope is in both trees, and at most its children differ.
pub spec fn Tree.has_same_scope(self, before: Tree<K, S>, id: ScopeId<K, S>) -> Bool {
  @scopes.get(id) is some(now)
    and before.scopes.get(id) is some(then)
    and now.link == then.link
    and @paths.of(id) == before.paths.of(id)
    and now.visits == then.visits
    and identical(now.state, then.state)
}

pub spec fn Tree.has_only_lost_scopes(self, before: Tree<K, S>) -> Bool {
  every id: ScopeId<K, S> {
    if @scopes.get(id) is some(now) {
      before.scopes.get(id) is some(then)
        and now.link == then.link
        and @paths.of(id) == before.paths.of(id)
        and now.visits == then.visits
    }
  }
}

// Whether this tree is `start` less exactly the entries in `lapsed`. In order, the parts say that:
// - each one was in `start`, with that path and state
// - no state is left at its path or below it
// - every other path has the state that it had
// - none comes twice, or before an entry that was inside it
pub spec fn Tree.accounts_for(self, start: Tree<K, S>, lapsed: [Lapsed<K, S>]) -> Bool {
  (every entry in lapsed { identical(start.state_at(entry.path), some(entry.state)) })
    and (every entry in lapsed {
      every path: List<Step<K>> {
        if entry.path.is_prefix_of(path) { @state_at(path) is none }
      }
    })
    and (every path: List<Step<K>> {
      identical(@state_at(path), start.state_at(path)) or any entry in lapsed { entry.path == path }
    })
    and every later in 0..lapsed.size {
      every earlier in 0..later { not lapsed[earlier].path.is_prefix_of(lapsed[later].path) }
    }
}
