// What the saved rows say, for the specs and claims to build on. The server runs none of this.
import time { Date }
import server/private_rows { Private }
import ./records { Placement, Run }
import ./state { State }

pub spec fn saved_run(db: State, paper_id: Text, run_number: Int) -> Run? {
  inside(db.runs.row((paper_id, run_number)))
}

pub spec fn is_dropped(db: State, paper_id: Text, run_number: Int, date: Date) -> Bool {
  saved_run(db, paper_id, run_number) is some(run) and run.dropped.has(date)
}

// Whether the puzzle is on the date now, and so hasn't been withdrawn.
pub spec fn is_placed(db: State, number: Int, paper_id: Text, run_number: Int, date: Date) -> Bool {
  inside(db.placements.row((number, paper_id)))
    == Placement { run_number, date, is_withdrawn: false }
}

// Whether the puzzle has gone to the paper, even if it's since been withdrawn.
pub spec fn has_had(db: State, paper_id: Text, number: Int) -> Bool {
  db.placements.row((number, paper_id)) is not none
}

// Looks inside a private row, whichever paper it belongs to.
pub spec fn inside<T: Copy + Owned>(stored: Private<T>?) -> T? {
  row = try stored
  row.read(private_rows.read_as(row.owner))
}
