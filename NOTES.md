# Notes

## Rules that must always hold
1. An entry that I visit in every pass keeps its state until I close it, however I reorder its keyed
   siblings.
2. If I use a key twice in one scope during a pass, I'm told, even if I closed its scope in between.
   The two never share a state.
3. However scopes have moved, every entry that lapses is handed back to me exactly once. No state
   just disappears.
4. I get children back before their latest parents.
5. A pass that I abandon expires nothing, and uses up nobody's grace.
6. What's inside a scope that I skip is kept unless I close it, though a named scope moves out if I
   ask for it.
7. A scope that I stop visiting, and don't close, lapses when its grace period is over, no sooner
   and no later.
8. Scopes without keys are numbered from 0 in each pass, one by one, whatever their keyed and named
   siblings do, and whichever of them I close.
9. If a body fails and I catch that, I lose nothing in its scope that it hadn't reached. A named
   scope that it would have fetched from elsewhere is left to its latest parent.
10. Calls that I make in order return. One that's out of order panics, and so does a body that gets
    out of its scope or its pass.
11. A scope that I ask for by name in every pass keeps its state wherever I put it, until I close
    it, and moving it loses or ages nothing inside it.
12. No two scopes ever have the same name, and if I use a name twice in a pass, I'm told, even if I
    closed its scope in between.
13. Every entry that I close comes back from that call, children first, and is never handed back
    again.
14. Closing a scope loses no state outside it, and nothing outside it lapses sooner or later for
    that.
15. The map's memory stays in proportion to the most scopes that were alive at once, whichever
    parents they were under. For rules 2, 8 and 12, a scope that a pass has visited and closed
    counts as alive until that pass ends.
16. Wherever I ask for a scope, I can catch a repeated key or name, read its path, and go on with
    the pass.

## Other rules
- A scope that was never asked for a state isn't handed back when it lapses or is closed, though its
  contents are.
- The root scope, whose path is empty, can have a state too. It never lapses, and `clear` returns it.
- Lapsed entries come in the same order for the same calls, but only "children first" is promised.
- A key or a name that returns after its scope has lapsed, or the map was cleared, starts afresh,
  with no state and no grace.
- A repeated key or name fails at its second use, and enters and moves nothing. The failure's text
  says whether it was a key or a name.
- An abandoned pass isn't undone. A scope that it visited starts its grace period afresh, and if it
  lowered a grace, the next pass may expire that scope.
- Moving a named scope isn't a visit to its old parent, and doesn't keep that alive.
- A name that's only carried along inside a moved or skipped scope hasn't been used, so the same
  pass can still ask for it.
- A negative grace panics.
- If `make` fails, `state` passes the failure on, and the scope stays open with no state.
- A body may put back a copy of the map that was made in that same body, which drops the states made
  since and brings back those closed since. If it puts any other copy or map in its place, it panics
  as it ends.
- A map has no identity, so swapping two maps isn't noticed if each is in a body that looks the
  same, as two `run_pass` bodies do if their maps have begun as many passes.
- A body that abandons its pass and begins another only panics as it ends, so that pass may have run.
- A copy of the map that's made inside a body can't leave that body's scope. It can abandon the pass.
- Dropping the map drops its states without handing them back.
- Only Stet programs can call the package, since it's generic.
