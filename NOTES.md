# Notes

## Rules that must always hold
1. An entry that I visit in every pass keeps its state until I close it, however I reorder its keyed
   siblings. If I ask for it by name, that holds wherever I put it, and moving it loses or ages
   nothing inside it.
2. If I use a key twice in one scope during a pass, or a name twice anywhere, I'm told, even if I
   closed its scope in between. The two uses never share a state, and no two scopes ever have the
   same name. Wherever I ask for a scope, I can catch the repeat, read its path, and go on with the
   pass.
3. Every entry that lapses or that I close is handed back to me exactly once, however scopes have
   moved, and one that I close comes back from that call. I get children before their latest
   parents. No state just disappears.
4. A pass that I abandon expires nothing, and uses up nobody's grace.
5. What's inside a scope that I skip is kept unless I close it, though a named scope moves out if I
   ask for it.
6. A scope that I stop visiting, and don't close, lapses when its grace period is over, no sooner
   and no later.
7. Closing a scope loses no state outside it, and nothing outside it lapses sooner or later for
   that.
8. Scopes without keys are numbered from 0 in each pass, one by one, whatever their keyed and named
   siblings do, and whichever of them I close.
9. If a body fails and I catch that, I lose nothing in its scope that it hadn't reached. A named
   scope that it would have fetched from elsewhere is left to its latest parent.
10. Calls that I make in order return. One that's out of order panics, and so does a body that gets
    out of its scope or its pass.
11. The map's memory stays in proportion to the most scopes that were alive at once, whichever
    parents they were under. For rules 2 and 8, a scope that a pass has visited and closed counts as
    alive until that pass ends.

## Other rules
- A scope that was never asked for a state isn't handed back when it lapses or is closed, though its
  contents are.
- The root scope, whose path is empty, can have a state too. It never lapses, and `clear` returns it.
- Lapsed entries come in the same order for the same calls, but only "children first" is promised.
- A key or a name that returns after its scope has lapsed, or the map was cleared, starts afresh,
  with no state and no grace.
- The text of a `DuplicateKey` says whether a key or a name was repeated.
- A visit counts even if its pass is abandoned, so it starts the scope's grace period afresh.
- Moving a named scope isn't a visit to its old parent, and doesn't keep that alive.
- A name that's only carried along inside a moved or skipped scope hasn't been used, so the same
  pass can still ask for it.
- If `make` fails, `state` passes the failure on, and the scope stays open with no state.
- A body that abandons its pass and begins another only panics as it ends, so that pass may have run.
- A copy of the map that's made inside a body can't leave that body's scope. It can abandon the pass.
- Dropping the map drops its states without handing them back.
