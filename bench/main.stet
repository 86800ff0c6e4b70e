// Times passes over a large interface: 1,000 panels of 100 rows each.

import random
import visited { VisitedMap }
import ./timing { time_runs }

const panel_count = 1000
const row_count = 100
const frame_count = 100

type Counts = VisitedMap<Int, Int>

fn count_visit(edit map: Counts) { map.state(() => 0) += 1 }

fn visit(edit map: Counts, key: Int) {
  map.enter(key)
  count_visit(edit map)
}

fn draw_panels(edit map: Counts, rows: [Int]) {
  for panel in 0..panel_count {
    visit(edit map, panel)
    for row in rows {
      visit(edit map, row)
      map.leave()
    }

    map.leave()
  }
}

fn draw_panels_by_scope(edit map: Counts) {
  for panel in 0..panel_count {
    map.scope(panel, (edit rows) => {
      count_visit(edit rows)
      for row in 0..row_count { rows.scope(row, count_visit) }
    })
  }
}

// Reaches each row by its path, as an event handler would, and skips the panels.
fn look_up_rows(edit map: Counts) {
  for panel in 0..panel_count {
    map.skip(panel)
    for row in 0..row_count {
      edit count = map.get([:key(panel), :key(row)]) else panic("a skipped row is kept")
      count += 1
    }
  }
}

fn rows_from(first: Int) -> List<Int> { List.filled_by(row_count, row => first + row) }

// Fills a map, and then times `draw`, which is given each frame's number.
fn time_frames<E>(name: Str, draw: fn(edit Counts, Int) fails E) {
  var map = Counts.new(), lapsed = 0
  _ = map.run_pass((edit root) => draw_panels(edit root, rows_from(0)))
  _ = time_runs(name, frame_count, frame => {
    lapsed += map.run_pass((edit root) => draw(edit root, frame)).size
  })

  if lapsed > 0 { Console.print("  {lapsed.with_commas()} lapsed") }
}

fn main() {
  time_frames("unchanged", (edit map, _) => draw_panels(edit map, rows_from(0)))
  time_frames("unchanged, by scope", (edit map, _) => draw_panels_by_scope(edit map))

  var rng = random.new(1), rows = rows_from(0)
  time_frames("shuffled", (edit map, _) => {
    rng.shuffle(edit rows)
    draw_panels(edit map, rows)
  })

  time_frames("scrolled by a row", (edit map, frame) => draw_panels(edit map, rows_from(frame)))
  time_frames("replaced", (edit map, frame) => draw_panels(edit map, rows_from(frame * row_count)))
  time_frames("skipped", (edit map, _) => for panel in 0..panel_count { map.skip(panel) })
  time_frames("looked up by path", (edit map, _) => look_up_rows(edit map))
}
