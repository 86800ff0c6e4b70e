# Reviews

## 2027-01-09, at 055b49a

One bug, in speed. I found no wrong answer, lost state or panic for calls that are in order.

### Bug: in a development build, a close takes time for the whole map

So does making a scope, and so does each scope that lapses. This is what a caller gets from
`stet run` or `stet build --dev`. A plain `stet build`, which test/closes.sh uses, isn't affected.

**Input.** In a `VisitedMap<Int, Int>`, one pass enters a list and gives n rows a state. The next
enters the list, keeps its contents, and closes the rows one by one, as in the ticket's case 8.
`stet run bench/closes.stet` shows it too: it takes 51 s, and a plain build of it takes 0.14 s.

**Right answer.** Time in proportion to n. README.md says that entering a scope takes constant time
on average, and that "a close takes time only for its path and for what it removes". The ticket
rules out time for "its siblings or the rest of the map". Neither excepts a kind of build.

**What it did.** The answers were right, but the time grew as the square of n.

| Rows | Making them | Closing them | Or letting them lapse | Closing them, in a plain build |
|-|-|-|-|-|
| 100,000 | 3 s | 3 s | 3 s | 0.008 s |
| 200,000 | 12 s | 12 s | 12 s | |
| 500,000 | 77 s | 78 s | 79 s | 0.05 s |

Closing the 1,000 rows of a small list took 0.5 ms, but 64 ms if another list had 100,000 rows.

### For the owner to decide

Each of these follows from README.md or NOTES.md, but could hurt a user. I saw each one happen.

1. **A document can't be closed and reopened in one pass, once it's been drawn.** Draw `/left/@doc`,
   close it, and ask for `@doc` under `/right`: that fails with `DuplicateKey`, which abandons the
   pass unless it's caught. A key does the same. The ticket says that it starts afresh when it's
   "next entered". This is the open question in NOTES.md.
2. **A dragged tab can be handed back while it's still wanted.** `/left/@doc` = 7 came back:
   - when a pass drew `left` empty, and `right`'s body failed before it asked for the tab
   - when a drag to `right` was abandoned, and the next pass skipped `left` and drew `right` empty
   - when a pass closed `/left` before it asked for the tab under `right`
3. **Deleting a row without a key loses the last row's state too.** With the rows 10, 11 and 12,
   close `/#1` and draw the two that are left. The second starts afresh, and `/#2` = 12 lapses. The
   ticket asks for no renumbering, so such rows need keys.
4. **Putting back a copy of the map can hand an entry back twice, or never.** A body copies the map,
   closes `/doc` = 1, makes `/new` = 2 and puts the copy back. The pass then returns `/doc` = 1
   again, and 2 never comes back.
5. **Some swaps of the map don't panic.** Two maps that are each in their first `run_pass` trade
   states unnoticed. One map is enough: a pass saves a copy, makes another inside `scope("a")`, puts
   the first back, and then puts the second in place inside `scope("b")`. Nothing panics, and `b`'s
   state is lost. NOTES.md says that "any other copy" panics, before it excepts bodies that look
   the same.
6. **An abandoned pass can shorten a life.** If it lowers a grace from 9 to 0, the next miss expires
   that scope.
7. **A deep chain of states costs more than README.md's figure.** Closing 10,000 nested states with
   the Text key "reply" took 2.6 s and 3 GB. README.md gives 580 MB, and doesn't say for which keys.

### What I tried

All of it was from a separate program that had added the package.

- 7.7 million random calls against a new model, in a native build and in JavaScript, with up to 80
  keys and 160 names. They moved, skipped, closed, repeated and abandoned. Every answer agreed.
- Keys and states that are optional, empty, recursive, tuples, bytes or large arrays, and states
  that can't be copied. All worked. `Str` is refused as a key, though README.md allows any that a
  Map does.
- In a plain build, closing 1,000,000 keyed or named rows forward, backward and shuffled: in a pass,
  between passes, and one in each pass. None took 2 s, and small passes were no slower afterwards.
- 20,000,000 passes that make, close and abandon, in steady memory, and bodies nested 100,000 deep.
- A body that abandons its pass and closes the root, a close by a path that a move had made stale,
  and an importer's own claim about `close`, with Int keys and states that can't be copied.

## 2027-01-09, a second review, at f7aaac9

Two bugs: one in memory, and one that stops a caller from compiling. I found no wrong answer, lost
state or panic for calls that are in order. The code hasn't changed since the review above.

### Bug 1: the memory of rows that have gone isn't reused under another parent

**Input.** A window lists 1,000 folders, and the user opens each in turn. Only the open one shows
its 10,000 rows, so the map never holds more than about 21,000 scopes.

```stet
var views = VisitedMap<Text, Int>.new()
for turn in 0..1000 {
  _ = views.run_pass((edit window) => {
    for folder in 0..1000 {
      window.scope("folder{folder}", (edit list) => {
        if folder != turn { return }
        for row in 0..10_000 { list.scope("row{row}", (edit r) => { _ = r.state(() => 0) }) }
      })
    }
  })
}
```

**Right answer.** Memory for the most scopes that were alive at once, which is about 13 MB here.
README.md says that the map "reuses the memory of lapsed and closed scopes, and doesn't shrink".
That allows it to stay at its peak, but not to go on growing while the number of scopes doesn't.

**What it did.** It grew by 0.75 MB for each folder that had ever been open, to 750 MB, in a plain
build and in a release. In JavaScript it reached 1.8 GB. These are from plain builds:

| Folders | Rows in the open one | Peak memory |
|-|-|-|
| 100 | 10,000 | 79 MB |
| 1,000 | 10,000 | 749 MB |
| 2,000 | 10,000 | 1.5 GB |
| 500 | 100,000 | 3.8 GB |
| 1,000, but each turn's new rows go in the same folder | 10,000 | 13 MB |
| 1,000, but only the open folder is drawn | 10,000 | 13 MB |

Closing the rows one by one also took 750 MB. So did moving the same 10,000 named rows from each
folder to the next, when no row is made after the first pass.

### Bug 2: a caller can't catch and read the failure of a scope that has keyed children

**Input.** A list logs a repeated row and goes on. Each row has a scope inside it.

```stet
var views = VisitedMap<Text, Int>.new()
_ = views.run_pass((edit list) => {
  for id in ["a", "a", "b"] {
    list.scope(id, (edit row) => row.scope("title", _ => {})) catch e { Console.print("{e}") }
  }
})
```

**Right answer.** It prints "a key was used twice in one pass: /a" and draws `b`, as it does if the
row's body is empty. NOTES.md says that the caller "may catch that and go on with the pass", and
README.md describes catching a body's failure at its `scope`. Neither excepts nested scopes.

**What it did.** It doesn't compile: "type-shape: A call before this `catch` can fail with
`DuplicateKey<Text>` by itself or through the function passed to it, so the `catch` couldn't tell
which one failed". The same goes for `named_scope`, for a body that only calls `skip`, and for
`catch DuplicateKey { path }`. `catch _` compiles, but loses the path and swallows the body's other
failures. Moving the call into a function of the caller's own works, as the error suggests.

### For the owner to decide

This follows the seven above.

8. **An importer's claim about a map with `u8` or `i8` keys can stop its release.** With those
   keys, the claim on `idle` in test/importer.sh fails inside this package, at tree.stet:168, even
   with `--thorough`. README.md only promises the proofs for Text keys, but doesn't say that others
   can fail. The 18 other types of key that I tried were proved.

### What I tried

All of it was from separate programs that had added the package.

- 150,000 random passes of nested bodies that close, move, skip, fail and abandon, with states that
  can't be copied. Every answer agreed with a new model in Python. A release, a development build,
  JavaScript and Wasm all printed the same as a plain build.
- 200,000 keys in each of 18 patterns that might hash badly, and one key or name made and closed
  100,000 times among 140,000 siblings. None was slow, natively or in JavaScript.
- Calls that use the map in their own arguments, or hold a state while they draw its children. Each
  was either refused by the compiler or stayed fast.
- A map as another map's state, bodies and `make`s that sleep, results that are optional or can't be
  copied, and a repeated key with control characters, which the log escapes.
- A map in a web page's var, in a simulated browser. I couldn't see how the page carries on after a
  body panics, since that ends a page test.
