// Times moves in a large map, and panics if one loses a state. test/speed.sh and
// test/development.sh run it.

import /bench/timing { time_runs }
import ./rows { Rows }

const row_count = 100_000

// Enters the lists 0 and 1, and puts every row in one of them. Returns how many states were made.
fn draw_lists(edit map: Rows, full_list: Int) -> Int {
  var made = 0
  for list in 0..2 {
    map.enter(list)
    if list == full_list { made += draw_rows(edit map) }
    map.leave()
  }

  made
}

fn draw_rows(edit map: Rows) -> Int {
  var made = 0
  for row in 0..row_count {
    map.enter_named(row)
    state = map.state(() => {
      made += 1
      row
    })

    if state != row { panic("a row has another's state") }
    map.leave()
  }

  made
}

// Keeps both lists' contents, and puts just one row in one of them.
fn drag_row(edit map: Rows, target: Int) {
  for list in 0..2 {
    map.scope(list, (edit rows) => {
      rows.keep_contents()
      if list == target { rows.skip_named(0) }
    })
  }

  if map.get([:key(target), :name(0)]) != 0 { panic("the row didn't arrive") }
}

fn redraw_lists(edit map: Rows, full_list: Int) {
  if draw_lists(edit map, full_list) > 0 { panic("a row's state was made again") }
}

fn check_pass<E>(edit map: Rows, draw: fn(edit Rows) fails E) {
  if not map.run_pass(draw).is_empty() { panic("a row lapsed") }
}

fn main() {
  var map = Rows.new()
  _ = map.run_pass((edit root) => { _ = draw_lists(edit root, 0) })
  _ = time_runs("none move", 10, _ => {
    check_pass(edit map, (edit root) => redraw_lists(edit root, 0))
  })

  _ = time_runs("all move", 10, pass => {
    check_pass(edit map, (edit root) => redraw_lists(edit root, pass % 2))
  })

  _ = time_runs("one moves", 100_000, pass => {
    check_pass(edit map, (edit root) => drag_row(edit root, pass % 2))
  })

  if map.clear().size != row_count { panic("a row wasn't handed back") }
}
