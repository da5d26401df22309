// The confirmed dates that are in trouble, which the editor has to call a paper about. Nothing is
// saved for them, so a date leaves the list as soon as it has passed or its reasons have gone.
import time { Date }
import server/backend { Now, Staff }
import ../share/ordering { tokyo_date }
import ./access { Pass }
import ./kinds
import ./papers
import ./readership
import ./records { Run }
import ./shelf { holders_of }
import ./state { State }

// `also_in` names the other papers with the same readers that the date's puzzle has gone to.
pub data DateToCheck { key date: Date, is_retired: Bool, also_in: List<Text> }

pub data RunToCheck {
  paper_id: Text,
  paper: Text,
  number: Int,
  kind: Text,
  date_count: Int,
  nearest: Date,
}

// The nearest comes first. Ties are in the order of the papers and then of their runs, as in the
// queue.
export query list(editor: Staff, db: State, now: Now) -> List<RunToCheck> {
  found = db.papers.all().keys().flat_map(paper_id => {
    runs_to_check(db, access.editor_pass(db, editor, paper_id), tokyo_date(now))
  })

  found.sorted_by(run => run.nearest)
}

export query on_run(
  editor: Staff,
  db: State,
  now: Now,
  paper_id: Text,
  number: Int,
) -> List<DateToCheck> {
  pass = access.editor_pass(db, editor, paper_id)
  dates_of(db, pass, number, pass.run(db, number), tokyo_date(now))
}

fn runs_to_check(db: State, pass: Pass, today: Date) -> List<RunToCheck> {
  pass.runs(db).filter_map(((number, run)) => {
    dates = dates_of(db, pass, number, run, today)
    nearest = try dates.first()
    RunToCheck {
      paper_id: pass.paper_id(),
      paper: papers.name_of(db, pass.paper_id()),
      number,
      kind: kinds.name_of(db, run.order.kind_id),
      date_count: dates.size,
      nearest: nearest.date,
    }
  })
}

fn dates_of(db: State, pass: Pass, run_number: Int, run: Run, today: Date) -> List<DateToCheck> {
  if run.status is not :confirmed { return [] }
  run.order.slots.filter_map(slot => {
    if slot.date < today { return none }
    number = try pass.puzzle_on(db, run_number, slot.date)
    is_retired = db.puzzles.get(number)?.is_retired == true
    also_in = with_same_readers(db, number, pass.paper_id()).map(id => papers.name_of(db, id))
    if is_retired or not also_in.is_empty() {
      DateToCheck { date: slot.date, is_retired, also_in }
    } else {
      none
    }
  })
}

// The ids of the other papers that have brought the puzzle to this one's readers.
fn with_same_readers(db: State, number: Int, paper_id: Text) -> List<Text> {
  own = readers_of(db, number, paper_id)
  holders_of(db, number).filter(other => {
    other != paper_id and readers_of(db, number, other).any(region => own.has(region))
  })
}

fn readers_of(db: State, number: Int, paper_id: Text) -> List<Text> {
  readership.reach_of(db, paper_id) + readership.left_by(db, (number, paper_id))
}
