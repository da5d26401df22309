// The main rule trusts `State.traces`, so these say just what's in it.
part of state

fn guard_traces(before: State, after: State, edit tx: Tx) {
  kept_departures_traced = tx.keeps_rule(
    "a region that a paper leaves counts for each of its puzzles",
    traces_each_departure(before, after),
  )
  proved require kept_departures_traced

  kept_moves_traced = tx.keeps_rule(
    "a puzzle counts in the regions that its paper is moving into as it goes out",
    traces_each_move(before, after),
  )
  proved require kept_moves_traced

  kept_old_traces = tx.keeps_rule(
    "a region that a puzzle went to is never forgotten",
    forgets_no_trace(before, after),
  )
  proved require kept_old_traces

  kept_other_traces_out = tx.keeps_rule(
    "a region only counts if it's left with the puzzle, or moved into as that goes out",
    only_traces_reached(before, after),
  )
  proved require kept_other_traces_out
}

fn traces_each_departure(before: State, after: State) -> Bool {
  after.papers.all_changes(before.papers, (paper_id, _, _) => {
    has_traced_departures(before, after, paper_id)
  })
}

fn has_traced_departures(before: State, after: State, paper_id: Text) -> Bool {
  claim if after.papers.row(paper_id) is not none {
    result == trace_rules.remembers_departures(before, after, paper_id)
  }

  left = regions_left_by(before, after, paper_id)
  if left.is_empty() { return true }
  readership.puzzles_of(before, paper_id).all(number => {
    traces = traces_of(after, (number, paper_id))
    left.all(region => traces.has(region))
  })
}

fn traces_each_move(before: State, after: State) -> Bool {
  all_new_placements(before, after, key => has_traced_move(after, key))
}

fn has_traced_move(db: State, key: PlacementKey) -> Bool {
  claim result == trace_rules.remembers_move(db, key)

  traces = traces_of(db, key)
  readership.moves_of(db, key.1).all(region => traces.has(region))
}

fn forgets_no_trace(before: State, after: State) -> Bool {
  after.traces.all_changes(before.traces, (_, old_row, new_row) => {
    had = old_row else return true
    new_row is some(regions) and had.all(region => regions.has(region))
  })
}

fn only_traces_reached(before: State, after: State) -> Bool {
  claim if trace_rules.traces_just_moves(before, after) { result }
  claim every paper_id: Text {
    if trace_rules.traces_just_departures(before, after, paper_id) { result }
  }

  after.traces.all_changes(before.traces, (key, old_row, new_row) => {
    traces = new_row else return true
    gained = if before.placements.has(key) {
      regions_left_by(before, after, key.1)
    } else {
      readership.moves_of(after, key.1)
    }

    after.placements.has(key)
      and traces.all(region => gained.has(region) or (old_row is some(had) and had.has(region)))
  })
}

// The regions that a paper listed before a change, and doesn't after it.
fn regions_left_by(before: State, after: State, paper_id: Text) -> List<Text> {
  claim if after.papers.row(paper_id) is not none {
    every region: Text {
      result.has(region)
        == (circulates_in(before, paper_id, region) and not circulates_in(after, paper_id, region))
    }
  }

  (some(was), some(is_now)) =
    (before.papers.get(paper_id), after.papers.get(paper_id)) else return []
  was.regions.filter(region => not is_now.regions.has(region))
}
