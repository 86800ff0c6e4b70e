#!/bin/sh
# A caller can catch a repeated key where it asks for a row, even if the row has scopes of its own.
# This is a script since what can go wrong is that the caller's program doesn't compile.
set -eu

package=$(pwd)
work=$(mktemp -d)
trap 'rm -rf "$work"' EXIT

stet new "$work/app" tool empty
cd "$work/app"
stet add "$package" local/visited
cat > src/main.stet <<'END'
import local/visited { DuplicateKey, VisitedMap }

type Views = VisitedMap<Text, Int>

fn put(edit views: Views, key: Str, state: Int) {
  views.scope(key, (edit inner) => { _ = inner.state(() => state) })
}

fn print_entries(edit views: Views) {
  entries = views.clear().map(entry => "{visited.path_text(entry.path)}={entry.state}")
  Console.print(entries.sorted().join(" "))
}

fn repeat_a_row() {
  var views = Views.new()
  _ = views.run_pass((edit list) => for id in ["a", "a", "b"] {
    list.scope(id, (edit row) => put(edit row, "title", 0)) catch e { Console.print("{e}") }
  })

  print_entries(edit views)
}

fn repeat_a_named_row() {
  var views = Views.new()
  _ = views.run_pass((edit list) => for id in ["a", "a", "b"] {
    list.named_scope(id, (edit row) => put(edit row, "title", 0)) catch e { Console.print("{e}") }
  })

  print_entries(edit views)
}

fn repeat_inside_a_row() {
  var views = Views.new()
  _ = views.run_pass((edit list) => list.scope("a", (edit row) => {
    put(edit row, "title", 1)
    put(edit row, "notes", 2)
  }))

  lapsed = views.run_pass((edit list) => list.scope("a", (edit row) => {
    for key in ["title", "title", "notes"] { row.skip(key) }
  }) catch DuplicateKey { path } {
    Console.print(visited.path_text(path))
  })

  Console.print("{lapsed.size} lapsed")
  print_entries(edit views)
}

fn main() {
  repeat_a_row()
  repeat_a_named_row()
  repeat_inside_a_row()
}
END
stet run src/main.stet > "$work/printed"
diff - "$work/printed" <<'END'
a key was used twice in one pass: /a
/a/title=0 /b/title=0
a name was used twice in one pass: /@a
/@a/title=0 /@b/title=0
/a/title
0 lapsed
/a/notes=2 /a/title=1
END
