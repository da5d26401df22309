// A puzzle leaves a *trace* in each region that its paper leaves while it has the puzzle, or is
// moving into when it gets it. That's how the main rule remembers where a paper has been.
import ./saved_rows { has_trace, is_traced_in }
import ./state { PlacementKey, State }
import ./trace_rules { have_gained }

// Each of these puzzles counts as having gone to these regions with its paper, for good.
pub fn leave_traces(edit db: State, keys: [PlacementKey], regions: [Text]) {
  claim have_gained(old db, db, keys, regions)

  if regions.is_empty() { return }
  spec start = db
  for done, key in keys {
    invariant have_gained(start, db, keys[..done], regions)

    earlier = traces_of(db, key)
    db.traces.put(key, earlier + regions.filter(region => not earlier.has(region)))
  }
}

// The regions where the puzzle has left a trace with this paper.
pub fn traces_of(db: State, key: PlacementKey) -> List<Text> {
  claim every region: Text { result.has(region) == has_trace(db, key, region) }

  db.traces.get(key) else []
}

// The regions where it has with any paper.
pub fn all_traces_of(db: State, number: Int) -> List<Text> {
  claim every region: Text { result.has(region) == is_traced_in(db, number, region) }

  tracers_of(db, number).flat_map(paper_id => traces_of(db, (number, paper_id)))
}

pub fn has_trace_among(db: State, key: PlacementKey, regions: [Text]) -> Bool {
  claim result == any region: Text { regions.has(region) and has_trace(db, key, region) }

  traces_of(db, key).any(region => regions.has(region))
}

// The ids of the papers with which the puzzle has left a trace.
pub fn tracers_of(db: State, number: Int) -> List<Text> {
  claim every id: Text { result.has(id) == (db.traces.row((number, id)) is not none) }

  db.traces.all().under(number).keys().map(key => key.1)
}
