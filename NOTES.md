# Notes

## Open questions
- **Can a scope's grace period outlast the scope around it?** Here it can't: when a scope lapses,
  everything inside it lapses too. Otherwise a parent would be handed back before its child, or be
  kept after passes had stopped asking for it. To keep a subtree, give its top scope the grace.
- **Is an abandoned pass undone?** Here it isn't. States that it made or changed stay, so that they
  are still handed back one day, and a scope that it visited starts its grace period afresh. A grace
  that it set stays too, so if it lowered one, the next pass may expire that scope.
- **How is a repeated key reported?** Here the second use fails at once, and enters nothing. The
  caller may catch that and go on with the pass.
- **May a body abandon its pass?** Here it may, if it then fails. One that abandons the pass and
  returns panics, since its callers would go on as if the pass were open.
- **Should swapping two maps always be noticed?** A map has no identity, so it isn't if each is in
  a body that looks the same, as two `run_pass` bodies do if their maps have begun as many passes.
  An id would have to come from the caller, or from a port that each importer had to grant.
- **Must very deep chains of states be cheap to hand back?** Here each lapsed entry has its whole
  path, so the cost is the square of the depth: 580 MB at 10,000, which would be 58 GB at 100,000.
  An entry could have just its last step and its parent's position, but callers would have to change.
- **Should `path_text` tell every two paths apart?** Here it doesn't, since it writes keys as they
  are. Quoting keys would, and would change the text of each `DuplicateKey`.

## Rules that must always hold
1. An entry that I visit in every pass keeps its state, however I reorder its keyed siblings.
2. If I use a key twice in one scope during a pass, I'm told, and the two never share a state.
3. Every entry that lapses is handed back to me exactly once. No state just disappears.
4. I get children back before their parents.
5. A pass that I abandon expires nothing, and uses up nobody's grace.
6. What's inside a scope that I skip is kept.
7. A scope that I stop visiting lapses when its grace period is over, no sooner and no later.
8. Scopes without keys are numbered from 0 in each pass, one by one, whatever their keyed siblings do.
9. If a body fails and I catch that, I lose nothing that it hadn't reached.
10. Calls that I make in order return. One that's out of order panics, and so does a body that gets
    out of its scope or its pass.

## Other rules
- A scope that was never asked for a state isn't handed back when it lapses, though its contents are.
- The root scope, whose path is empty, can have a state too. It never lapses, and `clear` returns it.
- Lapsed entries come in the same order for the same calls, but only "children first" is promised.
- A key that returns after its scope has lapsed starts afresh, with no state and no grace.
- A negative grace panics.
- If `make` fails, `state` passes the failure on, and the scope stays open with no state.
- A body may put back a copy of the map that was made in that same body, which drops the states made
  since. If it puts any other copy or map in its place, it panics as it ends, apart from the swap
  that's an open question above.
- A body that abandons its pass and begins another only panics as it ends, so that pass may have run.
- A copy of the map that's made inside a body can't leave that body's scope. It can abandon the pass.
- Dropping the map drops its states without handing them back.
- Only Stet programs can call the package, since it's generic.
