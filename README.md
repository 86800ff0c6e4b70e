# visited

This is a Stet package for programs that redraw or rerun in passes. An interface that's rebuilt in
every frame, for example, still needs somewhere to remember its scroll positions and open panels.
The package's `VisitedMap` keeps each of those states for as long as passes keep asking for it, and
then hands it back for you to clean up. Only Stet programs can call it, since it's generic.

In each *pass*, your code enters nested *scopes*, by key or by order of appearance, and asks each
for its *state*. The steps that lead to a scope are its *path*, and a path with its state is an
*entry*. When a pass no longer visits a scope, its entry *lapses*, and ending the pass returns it.

## A first program

You need `stet` on your PATH, and a copy of this folder. Run these commands from that folder. They
make a program in a new temporary folder, add this package to it, and run it.

```sh
package=$PWD
cd "$(mktemp -d)"
stet new panels tool empty
cd panels
stet add "$package" local/visited
cat > src/main.stet <<'END'
import local/visited { VisitedMap }

data Panel { frames_shown: Int = 0 }

fn draw(edit panels: VisitedMap<Text, Panel>, names: [Str]) {
  lapsed = panels.run_pass((edit window) => {
    for name in names {
      window.scope(name, (edit scope) => {
        edit panel = scope.state(() => Panel {})
        panel.frames_shown += 1
      })
    }
  })

  for entry in lapsed {
    Console.print("{visited.path_text(entry.path)} closed after {entry.state.frames_shown} frames")
  }
}

fn main() {
  var panels = VisitedMap<Text, Panel>.new()
  draw(edit panels, ["inbox", "search"])
  draw(edit panels, ["search", "inbox"])
  draw(edit panels, ["inbox"])  // This prints "/search closed after 2 frames".
}
END
stet run src/main.stet
```

The last command prints `/search closed after 2 frames`. Both panels kept their counts when they
changed places, and the third pass handed back the one that it didn't draw.

To run the other examples on this page, put each in src/main.stet and repeat the last command.
[demo/main.stet](demo/main.stet) is a longer one, with nesting, a collapsed folder, a grace period
and an abandoned frame. In this package's folder, `stet run demo/main.stet` runs it.

## When an entry lapses

An entry lapses at the end of the first pass that misses it, unless you've asked to keep it longer.
You can *skip* a scope, which visits it and keeps everything inside it, or give it a *grace*, which
is a number of misses that it survives. Children are handed back before their parents.

A pass *misses* a scope if it goes into the scope's parent, doesn't keep the parent's contents, and
neither enters nor skips the scope. A scope lapses once it has been missed more times since its last
visit than its grace, which is 0 unless you set it. Everything inside it lapses with it, whatever
grace that had. So while a scope is skipped, or absent within its grace, nothing inside it ages.
Entries are handed back under their latest paths.

A pass can be *abandoned*, as it is when a failure reaches `run_pass`, and then it misses nothing.
States that it made or edited stay, and so do its moves and any grace that it set. So if it lowered
a grace, the next pass may expire that scope. If the body of a `scope`, a `next_scope` or a
`named_scope` fails and you catch that, the scope keeps the contents that the body hadn't reached.

## Dragging a tab

A key belongs to its parent scope, but a *name* belongs to the whole map. A named scope moves to
wherever a pass asks for it, and takes everything inside it along.

```stet
import local/visited { VisitedMap }

type Views = VisitedMap<Text, Int>

fn draw_tab(edit tab: Views) {
  tab.scope("scroll", (edit scroll) => { _ = scroll.state(() => 0) })
}

fn draw(edit views: Views, doc_dock: Str) {
  _ = views.run_pass((edit window) => {
    for side in ["left", "right"] {
      window.scope(side, (edit dock) => if side == doc_dock { dock.named_scope("doc", draw_tab) })
    }
  })
}

// An event handler knows the tab, but not its dock.
fn scroll_by(edit views: Views, name: Str, pixels: Int) {
  tab = views.path_of_name(name) else return
  edit scroll = views.get(tab + [:key("scroll")]) else return
  scroll += pixels
  Console.print("{visited.path_text(tab)} is scrolled to {scroll}")
}

fn main() {
  var views = Views.new()
  draw(edit views, "left")
  scroll_by(edit views, "doc", 30)  // This prints "/left/@doc is scrolled to 30".
  draw(edit views, "right")
  scroll_by(edit views, "doc", 10)  // This prints "/right/@doc is scrolled to 40".
}
```

- The move happens at once, and the old paths then find nothing. No state is made again, copied or
  handed back. The old parent may come earlier or later, be skipped, or lapse in the same pass.
- A move is a visit. The scope keeps its grace, and everything inside it keeps its own grace and the
  misses that it has used up. Named scopes may nest, and the inner may become the outer.
- A pass can use each name once, anywhere. A name and a key never stand for the same scope, even if
  they're equal.
- A named scope that a pass doesn't ask for is an ordinary child of its latest parent, even if a
  body that failed elsewhere would have fetched it.

## Closing a document

`close` removes one scope at once, with everything inside it, and returns their entries as the end
of a pass does. It doesn't wait for any grace, and it reaches inside skipped scopes.

```stet
import local/visited { VisitedMap }

fn main() {
  var views = VisitedMap<Text, Int>.new()
  _ = views.run_pass((edit window) => window.scope("report", (edit doc) => {
    doc.set_grace(100)
    doc.scope("scroll", (edit scroll) => { _ = scroll.state(() => 40) })
  }))

  for entry in views.close([:key("report")]) {
    // This prints "/report/scroll was at 40".
    Console.print("{visited.path_text(entry.path)} was at {entry.state}")
  }
}
```

- It works between passes and during one. It isn't a visit, and abandoning the pass doesn't undo it.
- It panics if the pass has entered the scope and hasn't left it, which includes the root. So if you
  notice a close button inside a scope, keep its `path()`, and close that once you've left.
- The closed paths and names then find nothing. A scope that returns has no state and no grace.
- A key or a name that the pass has already used stays used, so using it again fails with
  `DuplicateKey` until the next pass. Siblings without keys keep their numbers.

## Calls

A `VisitedMap<K, S>` has keys and names of type K, and states of type S. A key's type has to be one
that a Map accepts, that can be copied and that owns its data. So `Text` works, but `Str` is
refused. A state can be of any type that holds no borrows, even one that can't be copied, but not
one that `must finish`. For several kinds of key or of state, use a variant.

A *body* is the function that you give to `run_pass` or to one of the three kinds of scope.

| Call | What it does |
|-|-|
| `run_pass(body)` | Runs one pass, and returns the entries that lapsed, each with its `path` and `state`. Children come before their parents. If `body` fails, the pass is abandoned. |
| `scope(key, body)` | Runs `body` in the scope that has this key. It fails with `DuplicateKey` if the pass has already used the key in the current scope. |
| `next_scope(body)` | The same, by order of appearance. Only siblings without keys or names are counted. |
| `named_scope(name, body)` | The same, for the scope that has this name, which first moves here. It fails with `DuplicateKey`, and moves nothing, if the pass has already used the name anywhere. |
| `state(make)` | Returns the current scope's state, to read or edit in place. `make` provides it the first time. |
| `skip(key)`, `skip_next()`, `skip_named(name)` | Visits a scope without going into it, and keeps everything inside it. A named one moves here. |
| `keep_contents()` | Keeps the current scope's children that this pass doesn't enter, as for the rows of a list that are off screen. |
| `set_grace(passes)` | Lets the current scope survive that many passes that miss it. It stays set until you change it. A negative grace panics. |
| `path()` | Returns the current scope's path, such as `[:key("inbox"), :nth(0), :name("doc")]`. |
| `get(path)` | Returns the state at a path, if there is one, to read or edit. It isn't a visit, and it works between passes too. |
| `path_of_name(name)` | Returns the present path of the scope that has this name, if there is one. It isn't a visit either, and works between passes too. |
| `close(path)` | Removes the scope at a path and everything inside it, and returns their entries, children first. If no scope has the path, it does nothing. Between passes, closing the empty path clears the map. |
| `clear()` | Between passes, removes and returns every entry, children first. Call it at shutdown. |
| `visited.path_text(path)` | Writes a path for a person to read, as in `/inbox/#0/@doc`. Don't use it as an id: the key "a/b" looks like two steps, "#0" like a number, and "@doc" like a name. |

### Catching a repeated key

You can catch a `DuplicateKey` wherever you ask for a scope, and go on with the pass, as in
`list.scope(id, draw_row) catch DuplicateKey { path } { … }`. The path says whether the repeat was
that scope or one inside it. If you catch it around a generic function of your own that passes a
body on, list it in that body's type, as in `fails DuplicateKey<Text> | E`. A function can't fail
with `DuplicateKey`s of two key types, so if it uses two such maps, catch one.

### Making the calls by hand

Where closures don't suit, use `begin_pass()`, `enter(key)`, `enter_next()`, `enter_named(name)`,
`leave()`, and `end_pass()` or `abandon_pass()`. `is_in_pass()` says whether a pass is open. Calls
that are out of order panic, such as ending a pass with a scope still open.

A body can use those calls too. It panics if it leaves the scope that it's run in, ends the pass or
begins another. It may abandon the pass, or stop with scopes still open, but only if it then fails.

### Putting back a copy of the map

A body may put back a copy of the map that was made in that same body. That drops the states made
since, and brings back those closed since. It mustn't put any other copy or map in its place. That
usually panics as the body ends, but a map has no identity, so one from another body can go
unnoticed, even if it's a copy of the same map. For example, two `run_pass` bodies can swap their
maps if those have begun as many passes.

### Programs that prove their guards

A program that says `must only panic explicitly` has to prove that its calls are in order. For that,
begin each body with `if not scope.is_in_pass() { panic("…") }`, and repeat the test after you catch
a body's failure. The prover then no longer knows the depth, so catch those inside `run_pass` or
`scope`, and not before a `leave` or an `end_pass` of your own. `close` needs no proof, since it
panics explicitly.

## Speed

Entering a scope takes constant time on average, even if it moves, and whatever it carries. Leaving
one looks through its children only if some were missed. Ending a pass leaves the root, and
otherwise takes time only for what was missed or has lapsed, so skipped contents cost nothing. A
close takes time only for its path and for what it removes. A development build, as from
`stet run`, is a few times slower, however large the map is.

The map's memory is in proportion to the most scopes that were alive at once, whichever parents they
were under, and it may stay at that peak. For that, beginning a pass now and then looks through
every scope to free spare room, which takes no longer than adding the scopes that needed it did. A
pass also remembers each scope that it has visited and closed, until it ends.
[load/folders.stet](load/folders.stet) opens 1,000 folders of 10,000 rows in turn, in 10 MB.

Each entry gets its own copy of its path, and of every key in it. So handing back a chain of nested
states takes time and memory that grow as the square of its depth, and more for keys that own
memory. Longer keys than these take more still.

| Keys | A chain of 1,000 | A chain of 10,000 |
|-|-|-|
| Int | 7 MB, and under 0.01 s | 580 MB, and up to 0.9 s |
| The Text "reply" | 27 MB, and 0.01 s | 3 GB, and up to 2.6 s |

[bench/main.stet](bench/main.stet) makes passes over 100,000 scopes with Int keys. On one core, a
pass took about 2 ms if nothing had changed, 4 to 8 ms if the rows were shuffled, and 12 to 20 ms if
all were replaced. Skipping their 1,000 parents took 0.03 ms.
[load/moves.stet](load/moves.stet) has 100,000 named rows. A pass took about 2 ms if none moved,
and 8 ms if all of them moved to another list.
[load/closes.stet](load/closes.stet) closes 100,000 rows one by one, in a pass of 7 to 20 ms.

## What's proved

The compiler proves these rules, for Text keys and Int states. Each call's own claims are in
[visited.stet](visited.stet). The laws about several calls are in [laws/](laws), and
[proved.stet](proved.stet) lists the ones behind each rule.

- An entry that a pass visits keeps its state, whichever other scopes the pass enters or moves, and
  in whatever order, unless you close it. Editing one entry's state changes no other.
- A scope that a pass asks for by name keeps its state, wherever that is. Everything inside it comes
  along, with its state, its grace and its misses. Nothing is left at the old paths, and no other
  scope changes.
- No two scopes have the same name, and `path_of_name` finds the one that has it, if any does.
- A key is refused exactly when the pass has already used it in that scope, and a name when the pass
  has used it anywhere. Closing the scope in between makes no difference. A refusal changes nothing,
  and has the path that you tried to enter.
- Each pass numbers a scope's children without keys from 0, one by one, whatever keyed or named
  siblings come among them, and whatever it closes.
- Ending a pass removes exactly the entries that [lapse](#when-an-entry-lapses). It never removes
  one that the pass visited, or that's still inside a scope that it skipped.
- `end_pass`, `close` and `clear` return each entry that they remove just once, with its latest path
  and its state, and children before parents. The other calls by hand remove no state.
- `close` removes the scope at its path and everything inside it. Those paths and names then find
  nothing, and their entries aren't handed back again. Every other scope keeps its state, its grace
  and its misses, so it lapses no sooner or later.
- An abandoned pass expires nothing and uses up no grace.
- A scope with a grace of g keeps all of its states through g misses and loses them at the next,
  with any number of abandoned passes among those. It only goes sooner if a scope around it lapses,
  or you close it.
- `scope`, `next_scope` and `named_scope` enter and leave as the calls by hand do. If the body
  fails, the scopes that it was still in keep their contents, from its own scope inward, and no
  other scope is changed on that account.
- `run_pass` ends the pass as `end_pass` does if the body returns, and expires nothing if it fails.
- Calls that are in order end, and don't panic, unless a map begins more than 2^63 - 1 passes.

### Where the proofs stop

- A claim of your own that rests on these has them proved again, for your own types. The claim that
  beginning a pass and abandoning it leaves the states the same is checked for these keys: `Text`,
  `Int`, `Size`, `Bool`, `Char`, `u8`, `u16`, `u32`, `u64`, `i8`, `i16`, `i32`, `i128`, `Int?`,
  `u8?`, `List<u8>`, `[u8; 4]`, `(Int, Text)`, one record and two variants. With other types of key,
  or other claims, the proof may fail inside this package, which would stop your release.
  [slow/key_types.sh](slow/key_types.sh) checks that list, and
  [test/key_types.sh](test/key_types.sh) checks `Text`, `u8` and `i8`.
- The rules about `run_pass` and the three kinds of scope are proved for a body that makes its calls
  by hand, and then returns, fails, or abandons the pass and fails. A body that calls `close` or
  runs another body is only tested. That includes a `scope` inside `run_pass`, as in the examples
  above.
- What each close, each move and each end of a pass does is proved. But the proofs only follow a
  state through a whole pass, or a whole grace period, if nothing is closed meanwhile. They also
  stop following a grace period if a move carries the scope elsewhere, or takes a named scope out of
  it.
- The rules don't hold if you put an earlier copy of the map back in its place. Entries that were
  handed back since then can come back again, and states that were made since then are dropped.
- No proof covers speed, how much memory the map takes, running out of it, or what your own body or
  `make` does besides calling the map. Like a Map, it runs out of memory at 2^32 - 1 scopes, which
  is why your release lists the opt-out `out_of_memory`.

### What's checked on every call

The map checks that calls are in order, that a scope has been left before it's closed, that a body
stays in its scope and its pass, and that a grace isn't negative. That these checks stop a misuse is
only tested, and they [can miss](#putting-back-a-copy-of-the-map) a body that replaces its map.

## What's only tested

Only tests cover `path_text`, the text of a `DuplicateKey`, and that a body's result or failure
reaches its caller unchanged. They also try a state that's 100,000 scopes deep, 50,000 siblings,
record keys, and states that can't be copied.

[tests/model.tests](tests/model.tests) compares the map with a plain model over random passes, which
move and close scopes and mix calls by hand with nested bodies that fail partway.
[tests/memory.tests](tests/memory.tests) weighs the map after rows have come and gone in random
ways. These scripts test what only a built program, or one that imports the package, can show.

| Script | What it checks |
|-|-|
| [test/readme.sh](test/readme.sh) | The first program's commands run as shown, and each example on this page prints what it says. |
| [test/catches.sh](test/catches.sh) | A program can catch a repeated key or name at each call that runs a body. |
| [test/strict_importer.sh](test/strict_importer.sh) | A program that makes every call can prove its guards. |
| [test/key_types.sh](test/key_types.sh) | A program can prove a claim that rests on this package's, with one-byte keys or with a record as the state. |
| [test/speed.sh](test/speed.sh) | Moves and closes among 100,000 siblings are fast. |
| [test/development.sh](test/development.sh) | A development build doesn't slow down as the map grows. |
| [test/memory.sh](test/memory.sh) | Opening 1,000 folders of 10,000 rows in turn takes under 50 MB. |

## Working on the package

A change has to pass `stet prove --thorough`, and then `stet test --thorough --scripts`. After a
change to the claims or their proofs, run `slow/key_types.sh` too. [NOTES.md](NOTES.md) has the
rules that must always hold, and a few smaller ones that this page leaves out.

| Where | What's there |
|-|-|
| visited.stet | It has the map and all of its public calls. |
| open.stet, hold.stet, closed.stet, expiry.stet | These parts of it enter a scope, hold a body in its scope, remember what a pass has closed, and expire what it missed. |
| tree.stet, arena.stet | These store the scopes. Each has its own tests beside it. |
| terms.stet | It defines the terms that the map's claims are written in. |
| proved.stet, laws/ | These state the laws about several calls. |
| proofs/ | It has the invariants, the lemmas, and the means by which a law makes arbitrary calls. Stet saves its long searches in proofs/found/. |
| tests/ | It has the tests that are written in Stet, a file for each subject. They share helpers.tests, and plain `stet test` runs them. |
| test/ | It has the shell scripts above, which only run with `--scripts`. They share common.sh. |
| load/ | It has the programs that those scripts build to test time and memory. |
| slow/ | It has the script that takes too long to run on every change. |
| bench/ | It has the benchmark, which only reports its times. Build it with `stet build bench/main.stet -o tmp/bench`, since `stet run` doesn't optimize. |
