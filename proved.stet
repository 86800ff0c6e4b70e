// The laws, which are claims about several calls. Each is a function in laws/ that makes the real
// calls. They're only here for their proofs, and callers can't import them.
//
// This is where to find the laws behind each rule in NOTES.md. A call that's named here has the
// claim itself, in visited.stet.
//
// 1. A visited entry keeps its state.
//    - states.stet: ask_for_state, edit_current_state, edit_state_at
//    - passes.stet: visit_among_others
//    - names.stet: visit_name_among_others, drag_and_end_pass
// 2. A repeated key or name is reported.
//    - passes.stet: is_refused_again
//    - names.stet: name_is_refused_again, a_name_has_one_scope
// 3. Every entry is handed back just once, children first.
//    - The calls `end_pass`, `close` and `clear`
//    - passes.stet: clear_all
//    - closes.stet: close_all_inside, handed_back_after_close
// 4. An abandoned pass expires nothing, and uses up no grace.
//    - passes.stet: abandon_after
//    - bodies.stet: run_as_pass
//    - grace.stet: survives_empty_passes, stay_away
// 5. A skipped scope keeps its contents.
//    - The calls `skip`, `skip_next`, `skip_named` and `end_pass`
// 6. A scope lapses just when its grace is over.
//    - grace.stet: survives_empty_passes, give_grace, stay_away
// 7. A close changes nothing outside its scope.
//    - closes.stet: close_all_inside, end_with_and_without_close
// 8. Scopes without keys are numbered in order.
//    - passes.stet: is_numbered_in_order
// 9. A failure that's caught loses nothing.
//    - bodies.stet: catch_in_a_pass, run_in_scope, run_in_next_scope, run_in_named_scope
// 10. Calls that are in order return.
//    - passes.stet: use_in_order
//    - closes.stet: close_in_order
// 11. The limit on memory has no law.

part laws/states, laws/passes, laws/names, laws/closes, laws/grace, laws/bodies, proofs/calls

import ./visited { Lapsed, Step, VisitedMap }

type Counts = VisitedMap<Text, Int>
type Route = List<Step<Text>>
