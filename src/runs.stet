// What a paper and the editor can both see of its runs. Proposals aren't here.
import fields
import time { Date }
import server/backend { User }
import ../share/ordering { Difficulty, tokyo_date }
import ./access { Pass }
import ./account
import ./kinds
import ./papers
import ./records { Run, RunStatus }
import ./state { State }

pub data Day { key date: Date, difficulty: Difficulty, puzzle: Int? }

pub data RunSummary {
  paper_id: Text,
  paper: Text,
  number: Int,
  kind: Text,
  status: RunStatus,
  first: Date,
  last: Date,
  date_count: Int,
  unfilled_count: Int,  // This is 0 until the run is confirmed.
}

pub RunSummary is fields.Fields

pub data RunSheet {
  summary: RunSummary,
  kind_id: Text,
  days: List<Day>,
  placed_by: Text,
  placed_on: Date,
  note: Text,
  reason: Text,
}

pub fn days_of(db: State, pass: Pass, number: Int, run: Run) -> List<Day> {
  run.order.slots.map(slot => Day {
    date: slot.date,
    difficulty: slot.difficulty,
    puzzle: pass.puzzle_on(db, number, slot.date),
  })
}

pub fn RunSummary.new(db: State, pass: Pass, number: Int, run: Run) -> RunSummary {
  days = days_of(db, pass, number, run)
  RunSummary {
    paper_id: pass.paper_id(),
    paper: papers.name_of(db, pass.paper_id()),
    number,
    kind: kinds.name_of(db, run.order.kind_id),
    status: run.status,
    first: days[0].date,
    last: days[days.size - 1].date,
    date_count: days.size,
    unfilled_count: if run.status is :confirmed {
      days.count(day => day.puzzle is none)
    } else {
      0
    },
  }
}

// Every run that the user may see.
export query list(user: User, db: State) -> List<RunSummary> {
  access.visible_papers(db, user).flat_map(paper_id => {
    pass = access.pass(db, user, paper_id)
    pass.runs(db).map(((number, run)) => RunSummary(db, pass, number, run))
  })
}

export query sheet(user: User, db: State, paper_id: Text, number: Int) -> RunSheet {
  pass = access.pass(db, user, paper_id)
  run = pass.run(db, number)
  RunSheet {
    summary: RunSummary(db, pass, number, run),
    kind_id: run.order.kind_id,
    days: days_of(db, pass, number, run),
    placed_by: account.name_of(db, run.order.placed_by),
    placed_on: tokyo_date(run.order.placed_at),
    note: run.order.note,
    reason: run.reason,
  }
}

pub data ScheduledDay { run_number: Int, kind: Text, status: RunStatus, day: Day }

// What a paper has on order or confirmed, in the month that `date` is in.
export query schedule(user: User, db: State, paper_id: Text, date: Date) -> List<ScheduledDay> {
  pass = access.pass(db, user, paper_id)
  var scheduled = List<ScheduledDay>()
  for (run_number, run) in pass.runs(db) {
    if not run.status.is_live() { continue }
    kind = kinds.name_of(db, run.order.kind_id)
    for day in days_of(db, pass, run_number, run) {
      if day.date.year_month() == date.year_month() {
        scheduled.push(ScheduledDay { run_number, kind, status: run.status, day })
      }
    }
  }

  scheduled
}
