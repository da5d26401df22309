// The main rule: no puzzle goes to a region where another paper has had it, even if that paper has
// since left. These specs call nothing that the server runs, so a slip in that can't weaken them.
import ./saved_rows { circulates_in, has_trace, reaches }
import ./state { PlacementKey, State }

// `State.invariants` proves that every change keeps this true.
pub spec fn holds(db: State) -> Bool {
  every number: Int, one: Text, other: Text { not is_breach(db, number, one, other) }
}

pub spec fn is_breach(db: State, number: Int, one: Text, other: Text) -> Bool {
  db.placements.row((number, one)) is not none and is_rival(db, (number, one), other)
}

// Whether no other paper has had the puzzle in a region that this one lists.
pub spec fn is_clear(db: State, key: PlacementKey) -> Bool {
  every other: Text { not is_rival(db, key, other) }
}

pub spec fn is_rival(db: State, key: PlacementKey, other: Text) -> Bool {
  is_there = db.placements.row((key.0, other)) is not none and overlap(db, key.1, other)
  other != key.1 and (is_there or lists_a_trace_of(db, key, other))
}

pub spec fn lists_a_trace_of(db: State, key: PlacementKey, other: Text) -> Bool {
  any region: Text {
    circulates_in(db, key.1, region) and has_trace(db, (key.0, other), region)
  }
}

pub spec fn overlap(db: State, one: Text, other: Text) -> Bool {
  any region: Text {
    circulates_in(db, one, region) and circulates_in(db, other, region)
  }
}

// ## Counting moves

// These four are like the four above, but count the regions that a paper is moving into as its own.
// They apply when a puzzle goes out, and not to those that papers already have.
pub spec fn is_clear_counting_moves(db: State, key: PlacementKey) -> Bool {
  every other: Text { not is_rival_counting_moves(db, key, other) }
}

spec fn is_rival_counting_moves(db: State, key: PlacementKey, other: Text) -> Bool {
  is_there =
    db.placements.row((key.0, other)) is not none and overlap_counting_moves(db, key.1, other)
  other != key.1 and (is_there or reaches_a_trace_of(db, key, other))
}

pub spec fn reaches_a_trace_of(db: State, key: PlacementKey, other: Text) -> Bool {
  any region: Text {
    reaches(db, key.1, region) and has_trace(db, (key.0, other), region)
  }
}

pub spec fn overlap_counting_moves(db: State, one: Text, other: Text) -> Bool {
  any region: Text { reaches(db, one, region) and reaches(db, other, region) }
}
