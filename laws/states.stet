// Laws about `get` and `state`, which can't have claims of their own since they return places.

part of proved

// The package's claims speak of `state_at`, and this is what ties that to the real lookup.
pub proof fn get_finds_the_state(map: Counts, path: Route) {
  claim map.get(path) == map.state_at(path)
}

// `get` returns for any path, in a pass or between passes.
pub fn look_up(map: Counts, path: Route) -> Int? {
  claim never panics
  claim terminates
  claim result == map.state_at(path)

  try map.get(path)
}

// `state` returns the current scope's state, only makes one if there's none, and touches no other.
pub fn ask_for_state(edit map: Counts, fresh: Int) -> Int {
  require map.is_in_pass()

  spec here = (old map).current_path()

  claim never panics
  claim terminates
  claim map.is_in_same_body(old map)
  claim result == ((old map).state_at(here) else fresh) and map.state_at(here) == result
  claim map.current_path() == here
  claim map.keeps_scopes(old map)
  claim every path: Route {
    path == here or map.state_at(path) == (old map).state_at(path)
  }

  claim every path: Route { map.visits_at(path) == (old map).visits_at(path) }
  claim every path: Route { map.was_visited(path) == (old map).was_visited(path) }

  map.state(() => fresh)
}

// If `make` fails, `state` fails and changes nothing. It isn't called if there's a state already.
pub fn fail_to_make_state(edit map: Counts) -> Int {
  require map.is_in_pass()

  claim never panics
  claim fails == ((old map).state_at((old map).current_path()) is none)
  claim identical(map, old map)

  map.state(() => fail GaveUp {})
}

// No two entries share a state, so editing the one that `state` or `get` lends changes no other.
// Nor does it count as a visit.
pub fn edit_current_state(edit map: Counts, value: Int) {
  claim has_only_stored(map, old map, (old map).current_path(), value)

  map.state(() => 0) = value
}

pub fn edit_state_at(edit map: Counts, path: Route, value: Int) {
  claim if (old map).state_at(path) is none {
    identical(map, old map)
  } else {
    has_only_stored(map, old map, path, value)
  }

  if edit map.get(path) is some(state) { state = value }
}

spec fn has_only_stored(map: Counts, before: Counts, changed: [Step<Text>], value: Int) -> Bool {
  map.state_at(changed) == value
    and (every path: Route {
      path == changed or map.state_at(path) == before.state_at(path)
    })
    and every path: Route { map.visits_at(path) == before.visits_at(path) }
}
