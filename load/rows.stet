// What the programs in this folder share. Each is a test that needs a built program, since it's
// about time or memory, and a script in test/ runs it.

import visited { Lapsed, VisitedMap }

pub type Rows = VisitedMap<Int, Int>

// Closes the rows one by one, from the first, and panics unless each close returns just that row's
// entry.
pub fn close_rows<K: Key + Copy + Owned>(
  edit map: VisitedMap<K, Int>,
  count: Int,
  entry_of: fn(Int) -> Lapsed<K, Int>,
) {
  for row in 0..count {
    entry = entry_of(row)
    if map.close(entry.path) != [entry] { panic("a close returns just its row") }
  }
}
