// What follows from the main rule and its traces.
import ./readership_rules { holds, is_clear_counting_moves }
import ./saved_rows { has_trace, is_moving_into, reaches }
import ./state { PlacementKey, State }
import ./trace_rules { remembers_move, traces_just_moves }

pub proof fn holds_on_a_new_server() { claim holds(State {}) }

// A change keeps the rule if it leaves the papers alone, and each puzzle that it gives out is
// clear.
pub proof fn stays_true(before: State, after: State) {
  require identical(before.papers, after.papers) and traces_just_moves(before, after)
  require every key: PlacementKey {
    after.placements.row(key) is none
      or before.placements.row(key) is not none
      or is_clear_counting_moves(after, key)
  }

  claim if holds(before) { holds(after) }
}

// The harm to rule out is that a region's readers get a puzzle from a paper that's moving in, and
// again from another, wherever the first is by then. `State.rules` has each premise, and lets no
// puzzle go out unless it `is_clear_counting_moves`.
pub proof fn stays_out(went: State, later: State, key: PlacementKey, region: Text, other: Text) {
  require is_moving_into(went, key.1, region) and remembers_move(went, key)
  require every it: Text { not has_trace(went, key, it) or has_trace(later, key, it) }
  require other != key.1 and reaches(later, other, region)
  claim not is_clear_counting_moves(later, (key.0, other))
}
