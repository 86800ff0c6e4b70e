// Times moves in a large map, and panics if one loses a state. test/speed.sh and
// test/development.sh run it.

import visited { VisitedMap }

const row_count = 100_000

type Rows = VisitedMap<Int, Int>

// Enters the lists 0 and 1, and puts every row in one of them. Returns how many states were made.
fn draw_lists(edit map: Rows, full_list: Int) -> Int {
  var made = 0
  for list in 0..2 {
    map.enter(list)
    if list == full_list { made += draw_rows(edit map) }
    map.leave()
  }

  made
}

fn draw_rows(edit map: Rows) -> Int {
  var made = 0
  for row in 0..row_count {
    map.enter_named(row)
    state = map.state(() => {
      made += 1
      row
    })

    if state != row { panic("a row has another's state") }
    map.leave()
  }

  made
}

// Keeps both lists' contents, and puts just one row in one of them.
fn drag_row(edit map: Rows, target: Int) {
  for list in 0..2 {
    map.scope(list, (edit rows) => {
      rows.keep_contents()
      if list == target { rows.skip_named(0) }
    })
  }

  if map.get([:key(target), :name(0)]) != 0 { panic("the row didn't arrive") }
}

fn time_passes<E>(caption: Str, edit map: Rows, passes: Int, draw: fn(edit Rows, Int) fails E) {
  start = Clock.monotonic()
  for pass in 1..=passes {
    lapsed = map.run_pass((edit root) => draw(edit root, pass))
    if not lapsed.is_empty() { panic("a row lapsed") }
  }

  Console.print("{caption}: {Clock.monotonic() - start} for {passes.with_commas()} passes")
}

fn redraw_lists(edit map: Rows, full_list: Int) {
  if draw_lists(edit map, full_list) > 0 { panic("a row's state was made again") }
}

fn main() {
  var map = Rows.new()
  _ = map.run_pass((edit root) => { _ = draw_lists(edit root, 0) })
  time_passes("none move", edit map, 10, (edit root, _) => redraw_lists(edit root, 0))
  time_passes("all move", edit map, 10, (edit root, pass) => redraw_lists(edit root, pass % 2))
  time_passes("one moves", edit map, 100_000, (edit root, pass) => drag_row(edit root, pass % 2))
  if map.clear().size != row_count { panic("a row wasn't handed back") }
}
