// Times making, closing and lapsing the rows of one long list, and panics if a step is slow or
// returns the wrong entries. test/development.sh runs it in a development build.

import visited { Lapsed }
import /bench/timing { time_runs }
import ./rows { Rows, close_rows }

const row_count = 200_000
const time_limit = 2s

fn make_rows(edit map: Rows) {
  lapsed = map.run_pass((edit root) => root.scope(0, (edit list) => {
    for row in 0..row_count {
      list.scope(row, (edit cell) => { _ = cell.state(() => row) })
    }
  }))

  if not lapsed.is_empty() { panic("a row lapsed") }
}

fn miss_rows(edit map: Rows) {
  lapsed = map.run_pass((edit root) => root.scope(0, _ => {}))
  if lapsed.size != row_count { panic("a row wasn't handed back") }
}

fn entry_of(row: Int) -> Lapsed<Int, Int> { Lapsed { path: [:key(0), :key(row)], state: row } }

fn main() {
  var map = Rows.new()
  times = [
    time_runs("made", 1, _ => make_rows(edit map)),
    time_runs("closed", 1, _ => close_rows(edit map, row_count, entry_of)),
    time_runs("made again", 1, _ => make_rows(edit map)),
    time_runs("lapsed", 1, _ => miss_rows(edit map)),
  ]

  if times.any(time => time >= time_limit) { panic("a step was too slow") }
}
