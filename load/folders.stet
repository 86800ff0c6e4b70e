// Opens each of a window's folders in turn, and panics if that takes too much memory or returns the
// wrong entries. Its argument says how a folder loses its rows. test/memory.sh runs it.
// Build it first, since under `stet run` the peak includes the compiler's.

import unix { Process }
import visited { Lapsed, Step, VisitedMap }
import ./rows { close_rows }

const folder_count = 1000
const row_count = 10_000
const memory_limit = 50_000_000

type Views = VisitedMap<Text, Int>
type Mode = lapse | lapse_under_headings | close | move

// Enters every folder, and gives the rows of the open one its number as their state.
fn draw(edit window: Views, mode: Mode, open: Int) {
  for folder in 0..folder_count {
    window.enter("folder{folder}")
    if mode is :lapse_under_headings { window.skip("heading") }
    if folder == open {
      for row in 0..row_count {
        if mode is :move { window.enter_named("row{row}") } else { window.enter("row{row}") }
        _ = window.state(() => open)
        window.leave()
      }
    }

    window.leave()
  }
}

fn entry_of(folder: Int, row: Int) -> Lapsed<Text, Int> {
  Lapsed { path: [:key("folder{folder}"), :key("row{row}")], state: folder }
}

fn are_all_rows(entries: [Lapsed<Text, Int>], folder: Int, state: Int) -> Bool {
  outer: Step<Text> = :key("folder{folder}")
  entries.size == row_count
    and entries.all(entry => entry.path[0] == outer and entry.state == state)
}

fn main() {
  [name] = Env.args() else panic("the argument is a mode")
  mode = Mode.from_name(name) else panic("the argument is a mode")
  var views = Views.new()
  for open in 0..folder_count {
    lapsed = views.run_pass((edit window) => draw(edit window, mode, open))
    is_right = if open == 0 or mode is :close | :move {
      lapsed.is_empty()
    } else {
      are_all_rows(lapsed, open - 1, state: open - 1)
    }

    if not is_right { panic("a pass handed back the wrong entries") }
    if mode is :close {
      close_rows(edit views, row_count, row => entry_of(open, row))
    }
  }

  last = folder_count - 1
  cleared = views.clear()
  is_right = match mode {
    :lapse | :lapse_under_headings => are_all_rows(cleared, last, state: last)
    :close => cleared.is_empty()
    :move => are_all_rows(cleared, last, state: 0)
  }

  if not is_right { panic("clearing returned the wrong entries") }
  :ok(_, _, peak) = Process.resource_usage() else panic("the system reports the peak memory")
  Console.print("{mode}: {peak / 1_000_000} MB")
  if peak >= memory_limit { panic("the map took too much memory") }
}
