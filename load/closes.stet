// Times closes in a large map, and panics if one returns the wrong entries. test/speed.sh and
// test/development.sh run it.

import visited { Lapsed }
import /bench/timing { time_runs }
import ./rows { Rows, close_rows }

const row_count = 100_000

// Enters the list 0, and gives each of its rows a state.
fn draw_list(edit map: Rows, is_named: Bool) {
  map.enter(0)
  for row in 0..row_count {
    if is_named { map.enter_named(row) } else { map.enter(row) }
    _ = map.state(() => row)
    map.leave()
  }

  map.leave()
}

fn entry_of(row: Int, is_named: Bool) -> Lapsed<Int, Int> {
  Lapsed { path: [:key(0), if is_named { :name(row) } else { :key(row) }], state: row }
}

// Fills a map, and then times a pass that has to close every row.
fn check_pass<E>(caption: Str, is_named: Bool, draw: fn(edit Rows) fails E) {
  var map = Rows.new()
  _ = map.run_pass((edit root) => draw_list(edit root, is_named))
  _ = time_runs("{caption}, {if is_named { "named" } else { "keyed" }}", 1, _ => {
    if not map.run_pass(draw).is_empty() { panic("a row lapsed") }
  })

  if not map.clear().is_empty() { panic("a row wasn't closed") }
}

fn main() {
  for is_named in [false, true] {
    check_pass("kept rows", is_named, (edit root) => root.scope(0, (edit list) => {
      list.keep_contents()
      close_rows(edit list, row_count, row => entry_of(row, is_named))
    }))

    check_pass("missed rows", is_named, (edit root) => {
      root.scope(0, _ => {})
      close_rows(edit root, row_count, row => entry_of(row, is_named))
    })

    check_pass("drawn rows", is_named, (edit root) => {
      draw_list(edit root, is_named)
      close_rows(edit root, row_count, row => entry_of(row, is_named))
    })

    check_pass("the drawn list", is_named, (edit root) => {
      draw_list(edit root, is_named)
      if root.close([:key(0)]).size != row_count { panic("a row wasn't handed back") }
    })
  }
}
