// Has a crowd of rows come and go under one parent after another, in ways that are drawn at random,
// and weighs the map.

import random
import sim
import visited { Step, VisitedMap }

const parent_count = 150
const row_count = 500

// Each parent is in a group of its own and may keep a few rows, and two crowds overlap in a pass.
const few = 3
const most_alive = 1 + parent_count * (2 + few) + 2 * row_count

// A scope takes about 200 bytes, so this leaves as much again for spare room.
const bytes_for_each_scope = 400

type Rows = VisitedMap<Int, Int>
type Kind = keyed | numbered | named

// Rows only move if they're named, and otherwise they lapse.
type Exit = lapse | lapse_after_grace | close_in_pass | close_between_passes | move

data Habits { parents: Kind, rows: Kind, exit: Exit, is_made_by_abandoned_pass: Bool }

// Returns the path of the scope that it has entered.
fn enter_as(edit map: Rows, kind: Kind, key: Int) -> List<Step<Int>> {
  match kind {
    :keyed => map.enter(key)
    :numbered => map.enter_next()
    :named => map.enter_named(key)
  }

  map.path()
}

// Skips the other parents, and leaves a pass open in this one.
fn begin_in_parent(edit map: Rows, habits: Habits, parent: Int) {
  map.begin_pass()
  map.keep_contents()
  map.enter(parent)
  _ = enter_as(edit map, habits.parents, -1 - parent)
}

fn end_from_parent(edit map: Rows) {
  for _ in 0..2 { map.leave() }
  _ = map.end_pass()
}

// Returns the paths of the rows that aren't to stay.
fn draw_rows(
  edit map: Rows,
  habits: Habits,
  parent: Int,
  staying: Int,
  count: Int,
) -> List<List<Step<Int>>> {
  var paths = List<List<Step<Int>>>()
  for row in 0..count {
    is_shared = habits.exit is :move and row >= staying
    path =
      enter_as(edit map, habits.rows, if is_shared { row } else { (parent + 1) * row_count + row })
    _ = map.state(() => row)
    if habits.exit is :lapse_after_grace { map.set_grace(1) }
    map.leave()
    if row >= staying { paths.push(path) }
  }

  paths
}

fn fill_and_empty(edit map: Rows, habits: Habits, parent: Int, staying: Int) {
  begin_in_parent(edit map, habits, parent)
  paths = draw_rows(edit map, habits, parent, staying, row_count)
  if habits.exit is :close_in_pass {
    for path in paths { _ = map.close(path) }
  }

  if habits.is_made_by_abandoned_pass { map.abandon_pass() } else { end_from_parent(edit map) }
  if habits.exit is :close_between_passes {
    for path in paths { _ = map.close(path) }
  }

  if habits.exit is :move and habits.rows is :named { return }
  for _ in 0..2 {
    begin_in_parent(edit map, habits, parent)
    _ = draw_rows(edit map, habits, parent, staying, staying)
    end_from_parent(edit map)
  }
}

// A copy gets hash tables as large as the original's, so it shows their spare room too.
fn weigh(map: Rows) -> Int {
  var copies = List<Rows>()
  sim.bytes_allocated(() => copies.push(copy map))
}

test "the map's memory is in proportion to the most scopes that were alive at once" (
  habits: Habits,
  seed: u64,
) {
  var map = Rows.new(), rng = random.new(seed)
  for parent in 0..parent_count { fill_and_empty(edit map, habits, parent, rng.below(few + 1)) }
  expect weigh(map) <= most_alive * bytes_for_each_scope
}
