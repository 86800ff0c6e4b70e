# Reviews

## 2027-01-09, at 055b49a

One bug, in speed. I found no wrong answer, lost state or panic for calls that are in order.

### Bug: in a development build, a close takes time for the whole map

So does making a scope, and so does each scope that lapses. This is what a caller gets from
`stet run` or `stet build --dev`. A plain `stet build`, which test/closes.sh uses, isn't affected.

**Input.** In a `VisitedMap<Int, Int>`, one pass enters a list and gives n rows a state. The next
enters the list, keeps its contents, and closes the rows one by one, as in the ticket's case 8.
`stet run bench/closes.stet` shows it too: it takes 51 s, and a plain build of it takes 0.14 s.

**Right answer.** Time in proportion to n. README.md says that entering a scope takes constant time
on average, and that "a close takes time only for its path and for what it removes". The ticket
rules out time for "its siblings or the rest of the map". Neither excepts a kind of build.

**What it did.** The answers were right, but the time grew as the square of n.

| Rows | Making them | Closing them | Or letting them lapse | Closing them, in a plain build |
|-|-|-|-|-|
| 100,000 | 3 s | 3 s | 3 s | 0.008 s |
| 200,000 | 12 s | 12 s | 12 s | |
| 500,000 | 77 s | 78 s | 79 s | 0.05 s |

Closing the 1,000 rows of a small list took 0.5 ms, but 64 ms if another list had 100,000 rows.

### For the owner to decide

Each of these follows from README.md or NOTES.md, but could hurt a user. I saw each one happen.

1. **A document can't be closed and reopened in one pass, once it's been drawn.** Draw `/left/@doc`,
   close it, and ask for `@doc` under `/right`: that fails with `DuplicateKey`, which abandons the
   pass unless it's caught. A key does the same. The ticket says that it starts afresh when it's
   "next entered". This is the open question in NOTES.md.
2. **A dragged tab can be handed back while it's still wanted.** `/left/@doc` = 7 came back:
   - when a pass drew `left` empty, and `right`'s body failed before it asked for the tab
   - when a drag to `right` was abandoned, and the next pass skipped `left` and drew `right` empty
   - when a pass closed `/left` before it asked for the tab under `right`
3. **Deleting a row without a key loses the last row's state too.** With the rows 10, 11 and 12,
   close `/#1` and draw the two that are left. The second starts afresh, and `/#2` = 12 lapses. The
   ticket asks for no renumbering, so such rows need keys.
4. **Putting back a copy of the map can hand an entry back twice, or never.** A body copies the map,
   closes `/doc` = 1, makes `/new` = 2 and puts the copy back. The pass then returns `/doc` = 1
   again, and 2 never comes back.
5. **Some swaps of the map don't panic.** Two maps that are each in their first `run_pass` trade
   states unnoticed. One map is enough: a pass saves a copy, makes another inside `scope("a")`, puts
   the first back, and then puts the second in place inside `scope("b")`. Nothing panics, and `b`'s
   state is lost. NOTES.md says that "any other copy" panics, before it excepts bodies that look
   the same.
6. **An abandoned pass can shorten a life.** If it lowers a grace from 9 to 0, the next miss expires
   that scope.
7. **A deep chain of states costs more than README.md's figure.** Closing 10,000 nested states with
   the Text key "reply" took 2.6 s and 3 GB. README.md gives 580 MB, and doesn't say for which keys.

### What I tried

All of it was from a separate program that had added the package.

- 7.7 million random calls against a new model, in a native build and in JavaScript, with up to 80
  keys and 160 names. They moved, skipped, closed, repeated and abandoned. Every answer agreed.
- Keys and states that are optional, empty, recursive, tuples, bytes or large arrays, and states
  that can't be copied. All worked. `Str` is refused as a key, though README.md allows any that a
  Map does.
- In a plain build, closing 1,000,000 keyed or named rows forward, backward and shuffled: in a pass,
  between passes, and one in each pass. None took 2 s, and small passes were no slower afterwards.
- 20,000,000 passes that make, close and abandon, in steady memory, and bodies nested 100,000 deep.
- A body that abandons its pass and closes the root, a close by a path that a move had made stale,
  and an importer's own claim about `close`, with Int keys and states that can't be copied.
