// Makes the same random calls in an empty map and in one that's crowded with other scopes, and
// panics if the crowd makes them much slower. test/development.sh runs it.

import random
import visited { Step }
import /bench/timing { time_runs }
import ./rows { Rows }

const crowd_size = 100_000
const pass_count = 300

// The random calls use the keys and names below this, and the crowd uses those above.
const key_count = 8

// A call that looks through the crowd is hundreds of times slower, so this allows for much noise.
const slowdown_limit = 10

// Half of the crowd are keyed and named children of the root, where the random calls are made too.
fn add_crowd(edit map: Rows) {
  _ = map.run_pass((edit root) => {
    for key in key_count..key_count + crowd_size / 2 {
      if key % 2 == 0 { root.enter(key) } else { root.enter_named(key) }
      root.next_scope((edit inner) => { _ = inner.state(() => key) })
      root.leave()
    }
  })
}

type Call =
  | enter
  | enter_next
  | enter_named
  | skip
  | skip_next
  | skip_named
  | scope
  | leave
  | state
  | keep_contents
  | set_grace
  | look_up
  | close

fn make_call(edit map: Rows, call: Call, key: Int) {
  match call {
    :enter => map.enter(key)
    :enter_next => map.enter_next()
    :enter_named => map.enter_named(key)
    :skip => map.skip(key)
    :skip_next => map.skip_next()
    :skip_named => map.skip_named(key)
    :scope => map.scope(key, (edit inner) => inner.next_scope(_ => {}))
    :leave => if not map.path().is_empty() { map.leave() }
    :state => _ = map.state(() => key)
    :keep_contents => map.keep_contents()
    :set_grace => map.set_grace(key % 2)
    :look_up => _ = map.get(map.path_of_name(key) else map.path())
    :close => _ = map.close(map.path() + [if key % 2 == 0 { Step.key(key) } else { :name(key) }])
  }
}

fn run_random_pass(edit map: Rows, edit rng: random.Rng) {
  map.begin_pass()
  map.keep_contents()
  for _ in 0..rng.below(40) {
    // A repeated key or name is refused, which has to be quick too.
    make_call(edit map, Call.all[rng.below(Call.all.size)], rng.below(key_count)) catch _ {}
  }

  if rng.below(5) == 0 {
    map.abandon_pass()
  } else {
    while not map.path().is_empty() { map.leave() }
    _ = map.end_pass()
  }

  _ = map.close([:key(rng.below(key_count))])
}

// Returns the best of several times, since other programs may interrupt some.
fn best_time(caption: Str, edit map: Rows) -> Duration {
  times = List.filled_by(7, seed => {
    var rng = random.new(u64(seed))
    time_runs("{caption}, seed {seed}", pass_count, _ => run_random_pass(edit map, edit rng))
  })

  times.min() else panic("some passes were timed")
}

fn main() {
  var empty = Rows.new(), crowded = Rows.new()
  add_crowd(edit crowded)
  alone = best_time("alone", edit empty)
  in_crowd = best_time("among {crowd_size.with_commas()} other scopes", edit crowded)
  if in_crowd > alone * slowdown_limit { panic("a call takes time for the rest of the map") }
}
