// The main rule: no puzzle goes to a region where another paper has had it, even if that paper has
// since left. These specs call nothing that the server runs, so a slip in that can't weaken them.
import ./saved_rows { circulates_in, has_trace, will_circulate_in }
import ./state { PlacementKey, State }

// `State.invariants` proves that every change keeps this true.
pub spec fn holds(db: State) -> Bool {
  every number: Int, one: Text, other: Text { not is_breach(db, number, one, other) }
}

pub spec fn is_breach(db: State, number: Int, one: Text, other: Text) -> Bool {
  db.placements.row((number, one)) is not none and is_rival(db, (number, one), other)
}

// Whether no other paper has had the puzzle in a region that this one lists.
pub spec fn is_clear(db: State, key: PlacementKey) -> Bool {
  every other: Text { not is_rival(db, key, other) }
}

pub spec fn is_rival(db: State, key: PlacementKey, other: Text) -> Bool {
  is_there = db.placements.row((key.0, other)) is not none and overlap(db, key.1, other)
  other != key.1 and (is_there or lists_a_trace_of(db, key, other))
}

pub spec fn lists_a_trace_of(db: State, key: PlacementKey, other: Text) -> Bool {
  any region: Text {
    circulates_in(db, key.1, region) and has_trace(db, (key.0, other), region)
  }
}

pub spec fn overlap(db: State, one: Text, other: Text) -> Bool {
  any region: Text {
    circulates_in(db, one, region) and circulates_in(db, other, region)
  }
}

// These three are the same, but also count the regions that a paper is moving into. They apply when
// a puzzle goes out, and not to those that papers already have.
pub spec fn will_be_clear(db: State, key: PlacementKey) -> Bool {
  has_no_neighbor = every other: Text {
    other == key.1
      or db.placements.row((key.0, other)) is none
      or not will_overlap(db, key.1, other)
  }

  has_no_neighbor and every other: Text, region: Text {
    // Once a puzzle has gone out, it counts where its own paper is moving.
    (other == key.1 and db.placements.row(key) is not none)
      or not (will_circulate_in(db, key.1, region) and has_trace(db, (key.0, other), region))
  }
}

pub spec fn will_overlap(db: State, one: Text, other: Text) -> Bool {
  any region: Text {
    will_circulate_in(db, one, region) and will_circulate_in(db, other, region)
  }
}
