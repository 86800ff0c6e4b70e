// Times making, closing and lapsing the rows of one long list, and panics if a step is slow or
// returns the wrong entries. test/development.sh runs it in a development build.

import visited { Lapsed, Step, VisitedMap }

const row_count = 200_000
const time_limit = 2s

type Rows = VisitedMap<Int, Int>

fn make_rows(edit map: Rows) {
  lapsed = map.run_pass((edit root) => root.scope(0, (edit list) => {
    for row in 0..row_count {
      list.scope(row, (edit cell) => { _ = cell.state(() => row) })
    }
  }))

  if not lapsed.is_empty() { panic("a row lapsed") }
}

fn close_rows(edit map: Rows) {
  for row in 0..row_count {
    path: List<Step<Int>> = [:key(0), :key(row)]
    if map.close(path) != [Lapsed { path, state: row }] { panic("a close returns just its row") }
  }
}

fn miss_rows(edit map: Rows) {
  lapsed = map.run_pass((edit root) => root.scope(0, _ => {}))
  if lapsed.size != row_count { panic("a row wasn't handed back") }
}

fn time_step<E>(caption: Str, step: fn() fails E) {
  start = Clock.monotonic()
  step()
  time = Clock.monotonic() - start
  Console.print("{caption}: {time}")
  if time >= time_limit { panic("that step was too slow") }
}

fn main() {
  var map = Rows.new()
  time_step("made", () => make_rows(edit map))
  time_step("closed", () => close_rows(edit map))
  time_step("made again", () => make_rows(edit map))
  time_step("lapsed", () => miss_rows(edit map))
}
