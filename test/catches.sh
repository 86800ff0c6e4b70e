#!/bin/sh
# A caller can catch a repeated key where it asks for a row, even if the row has scopes of its own.
# This is a script since what can go wrong is that the caller's program doesn't compile.
. test/common.sh

new_importer
cat > src/main.stet <<'END'
import local/visited { DuplicateKey, VisitedMap }

type Views = VisitedMap<Text, Int>

fn put(edit views: Views, key: Str, state: Int) {
  views.scope(key, (edit inner) => { _ = inner.state(() => state) })
}

fn print_entries(edit views: Views) {
  entries = views.clear().map(entry => "{visited.path_text(entry.path)}={entry.state}")
  Console.print(entries.sorted().join(" "))
}

fn repeat_a_row() {
  var views = Views.new()
  _ = views.run_pass((edit list) => for id in ["a", "a", "b"] {
    list.scope(id, (edit row) => put(edit row, "title", 0)) catch e { Console.print("{e}") }
  })

  print_entries(edit views)
}

fn repeat_a_named_row() {
  var views = Views.new()
  _ = views.run_pass((edit list) => for id in ["a", "a", "b"] {
    list.named_scope(id, (edit row) => put(edit row, "title", 0)) catch e { Console.print("{e}") }
  })

  print_entries(edit views)
}

fn repeat_inside_a_row() {
  var views = Views.new()
  _ = views.run_pass((edit list) => list.scope("a", (edit row) => {
    put(edit row, "title", 1)
    put(edit row, "notes", 2)
  }))

  lapsed = views.run_pass((edit list) => list.scope("a", (edit row) => {
    for key in ["title", "title", "notes"] { row.skip(key) }
  }) catch DuplicateKey { path } {
    Console.print(visited.path_text(path))
  })

  Console.print("{lapsed.size} lapsed")
  print_entries(edit views)
}

fn main() {
  repeat_a_row()
  repeat_a_named_row()
  repeat_inside_a_row()
}
END
stet run src/main.stet > "$work/printed"
diff - "$work/printed" <<'END'
a key was used twice in one pass: /a
/a/title=0 /b/title=0
a name was used twice in one pass: /@a
/@a/title=0 /@b/title=0
/a/title
0 lapsed
/a/notes=2 /a/title=1
END

# The same holds for every call that runs a body, whichever call in that body repeats a key or a
# name. A failure of the body's own arrives unchanged beside those.
cat > src/main.stet <<'END'
import local/visited { DuplicateKey, VisitedMap }

type Views = VisitedMap<Text, Int>
data NoRoom { needed: Int }

// A call that asks for no key or name adds no failure of its own.
fn draw_nothing(edit views: Views) fails nothing {
  _ = views.run_pass((edit root) => root.next_scope(_ => {}))
}

// A function that passes a body on needn't say whether that can repeat a key.
fn draw_row<E>(edit views: Views, body: fn(edit Views) fails E) {
  views.scope("row", (edit row) => row.named_scope("row", body))
}

fn main() {
  var views = Views.new()
  draw_nothing(edit views)
  _ = views.run_pass((edit root) => draw_row(edit root, (edit row) => row.skip("x")))
END
: > "$work/expected"

# Takes a call that lacks its body and its last parenthesis, and the path where it runs the body.
add_catches() {
  for repeat in 'enter("x"); row.leave()' 'skip("x")' 'scope("x", _ => {})' \
    'enter_named("x"); row.leave()' 'skip_named("x")' 'named_scope("x", _ => {})'
  do
    cat >> src/main.stet <<END
  for is_full in [false, true] {
    if "$2" != "" { views.begin_pass() }
    _ = views.$1(edit row) => for _ in 0..2 {
      row.$repeat
      if is_full { fail NoRoom { needed: 7 } }
    }) catch failure {
      match failure {
        DuplicateKey { path } => Console.print(visited.path_text(path))
        NoRoom { needed } => Console.print("needed {needed}")
      }
    }

    if "$2" != "" { _ = views.end_pass() }
  }

END
    case $repeat in *named*) step=@x ;; *) step=x ;; esac
    printf '%s\n' "$2/$step" "needed 7" >> "$work/expected"
  done
}

add_catches 'scope("a", ' /a
add_catches 'named_scope("a", ' /@a
add_catches 'next_scope(' '/#0'
add_catches 'run_pass(' ''
echo '}' >> src/main.stet
stet run src/main.stet > "$work/printed"
diff "$work/expected" "$work/printed"
