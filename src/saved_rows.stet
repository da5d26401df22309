// What the saved rows say, for the specs and claims to build on. The server runs none of this.
import time { Date }
import server/private_rows { Private }
import ./records { Placement, Run }
import ./state { PlacementKey, State }

pub spec fn saved_run(db: State, paper_id: Text, run_number: Int) -> Run? {
  inside(db.runs.row((paper_id, run_number)))
}

pub spec fn is_dropped(db: State, paper_id: Text, run_number: Int, date: Date) -> Bool {
  saved_run(db, paper_id, run_number) is some(run) and run.dropped.has(date)
}

// Whether the puzzle is on the date now, and so hasn't been withdrawn.
pub spec fn is_placed(db: State, number: Int, paper_id: Text, run_number: Int, date: Date) -> Bool {
  inside(db.placements.row((number, paper_id)))
    == Placement { run_number, date, is_withdrawn: false }
}

// Whether the puzzle has gone to the paper, even if it's since been withdrawn.
pub spec fn has_had(db: State, paper_id: Text, number: Int) -> Bool {
  db.placements.row((number, paper_id)) is not none
}

pub spec fn are_holders(db: State, number: Int, paper_ids: [Text]) -> Bool {
  every id: Text { paper_ids.has(id) == has_had(db, id, number) }
}

pub spec fn circulates_in(db: State, paper_id: Text, region: Text) -> Bool {
  db.papers.row(paper_id) is some(paper) and paper.regions.has(region)
}

pub spec fn is_moving_into(db: State, paper_id: Text, region: Text) -> Bool {
  db.papers.row(paper_id) is some(paper) and paper.moving_into.has(region)
}

// Whether the paper lists the region or is moving into it.
pub spec fn reaches(db: State, paper_id: Text, region: Text) -> Bool {
  db.papers.row(paper_id) is some(paper)
    and (paper.regions.has(region) or paper.moving_into.has(region))
}

// Whether the puzzle has left a trace in the region with this paper.
pub spec fn has_trace(db: State, key: PlacementKey, region: Text) -> Bool {
  db.traces.row(key) is some(regions) and regions.has(region)
}

// Whether it has with any paper.
pub spec fn is_traced_in(db: State, number: Int, region: Text) -> Bool {
  any paper_id: Text { has_trace(db, (number, paper_id), region) }
}

// Looks inside a private row, whichever paper it belongs to.
pub spec fn inside<T: Copy + Owned>(stored: Private<T>?) -> T? {
  row = try stored
  row.read(private_rows.read_as(row.owner))
}
