// Which traces a change has to leave, in terms of the saved rows. These rules call none of the code
// that the server runs.
import ./saved_rows { circulates_in, has_trace, is_moving_into }
import ./state { PlacementKey, State }

// Whether each region that the paper's puzzles had gone to before a change still counts after it.
pub spec fn remembers_departures(before: State, after: State, paper_id: Text) -> Bool {
  every number: Int, region: Text {
    if before.placements.row((number, paper_id)) is not none
        and circulates_in(before, paper_id, region) {
      circulates_in(after, paper_id, region) or has_trace(after, (number, paper_id), region)
    }
  }
}

// A change adds traces only to the paper's own puzzles, and only in regions that it leaves.
pub spec fn traces_just_departures(before: State, after: State, paper_id: Text) -> Bool {
  after.papers.row(paper_id) is not none and every key: PlacementKey {
    identical(after.traces.row(key), before.traces.row(key))
      or (key.1 == paper_id
        and before.placements.row(key) is not none
        and after.placements.row(key) is not none
        and every region: Text {
          has_trace(after, key, region)
            == (has_trace(before, key, region)
              or (circulates_in(before, paper_id, region)
                and not circulates_in(after, paper_id, region)))
        })
  }
}

// Whether the puzzle counts for good in each region that its paper is moving into.
pub spec fn remembers_move(db: State, key: PlacementKey) -> Bool {
  every region: Text {
    if is_moving_into(db, key.1, region) { has_trace(db, key, region) }
  }
}

// Each puzzle that goes out in a change gains just those regions, and no other gains or loses any.
pub spec fn traces_just_moves(before: State, after: State) -> Bool {
  every key: PlacementKey {
    if before.placements.row(key) is none and after.placements.row(key) is not none {
      (before.traces.row(key) is none or after.traces.row(key) is not none) and every region: Text {
        has_trace(after, key, region)
          == (has_trace(before, key, region) or is_moving_into(after, key.1, region))
      }
    } else {
      identical(after.traces.row(key), before.traces.row(key))
    }
  }
}

// These puzzles gain just these traces, and no other gains or loses any.
pub spec fn have_gained(
  before: State,
  after: State,
  keys: [PlacementKey],
  regions: [Text],
) -> Bool {
  every key: PlacementKey {
    if keys.has(key) {
      (before.traces.row(key) is none or after.traces.row(key) is not none) and every region: Text {
        has_trace(after, key, region) == (has_trace(before, key, region) or regions.has(region))
      }
    } else {
      identical(after.traces.row(key), before.traces.row(key))
    }
  }
}
