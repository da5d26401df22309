// The confirmed dates that are in trouble, which the editor has to call a paper about. Nothing is
// saved for them, so a date leaves the list as soon as it has passed or its reasons have gone.
import time { Date }
import server/backend { Now, Staff }
import ../share/ordering { tokyo_date }
import ./access { Pass }
import ./kinds
import ./papers
import ./readership
import ./records { Run }
import ./shelf { Readers, holders_of }
import ./state { State }

// `also_in` names the other papers with the same readers that the date's puzzle has gone to.
pub data DateToCheck { key date: Date, is_retired: Bool, also_in: List<Text> }

pub data RunToCheck {
  paper_id: Text,
  paper: Text,
  number: Int,
  kind: Text,
  date_count: Int,
  nearest: Date,
}

// The nearest comes first. Ties are in the order of the papers and then of their runs, as in the
// queue.
export query list(editor: Staff, db: State, now: Now) -> List<RunToCheck> {
  found = db.papers.all().keys().flat_map(paper_id => {
    runs_to_check(db, access.editor_pass(db, editor, paper_id), tokyo_date(now))
  })

  found.sorted_by(run => run.nearest)
}

export query on_run(
  editor: Staff,
  db: State,
  now: Now,
  paper_id: Text,
  number: Int,
) -> List<DateToCheck> {
  pass = access.editor_pass(db, editor, paper_id)
  dates_of(db, pass, number, pass.run(db, number), tokyo_date(now))
}

fn runs_to_check(db: State, pass: Pass, today: Date) -> List<RunToCheck> {
  pass.runs(db).filter_map(((number, run)) => {
    dates = dates_of(db, pass, number, run, today)
    nearest = try dates.first()
    RunToCheck {
      paper_id: pass.paper_id(),
      paper: papers.name_of(db, pass.paper_id()),
      number,
      kind: kinds.name_of(db, run.order.kind_id),
      date_count: dates.size,
      nearest: nearest.date,
    }
  })
}

fn dates_of(db: State, pass: Pass, run_number: Int, run: Run, today: Date) -> List<DateToCheck> {
  // Most runs are over, and needn't look up their paper's neighbors.
  if run.status is not :confirmed or run.order.slots.all(slot => slot.date < today) { return [] }
  neighbors = Readers(db, pass.paper_id()).paper_ids
  run.order.slots.filter_map(slot => {
    if slot.date < today { return none }
    number = try pass.puzzle_on(db, run_number, slot.date)
    is_retired = db.puzzles.get(number)?.is_retired == true
    also_in =
      with_same_readers(db, number, pass.paper_id(), neighbors).map(id => papers.name_of(db, id))
    if is_retired or not also_in.is_empty() {
      DateToCheck { date: slot.date, is_retired, also_in }
    } else {
      none
    }
  })
}

// The ids of the other papers that have brought the puzzle to this one's readers.
fn with_same_readers(db: State, number: Int, paper_id: Text, neighbors: [Text]) -> List<Text> {
  // A puzzle may be in dozens of papers, and this runs for every date to come. Those that aren't
  // neighbors only need a look if one of the two has dropped a region.
  leavers = readership.leavers_of(db, number)
  suspects = if leavers.has(paper_id) { holders_of(db, number) } else { leavers }
  strangers =
    suspects.filter(other => not neighbors.has(other) and readers_meet(db, number, paper_id, other))
  (neighbors + strangers)
    .filter(other => other != paper_id and db.placements.has((number, other)))
    .sorted()
}

fn readers_meet(db: State, number: Int, one: Text, other: Text) -> Bool {
  regions = readers_of(db, number, one)
  readers_of(db, number, other).any(region => regions.has(region))
}

fn readers_of(db: State, number: Int, paper_id: Text) -> List<Text> {
  readership.reach_of(db, paper_id) + readership.left_by(db, (number, paper_id))
}
