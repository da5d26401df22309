// What a paper and the editor can both see of its runs. Proposals aren't here.
import fields
import time { Date }
import server/backend { User }
import ../share/ordering { Difficulty, tokyo_date }
import ./access { Pass }
import ./account
import ./kinds
import ./papers
import ./records { Run, RunStatus }
import ./saved_rows { is_placed, saved_run }
import ./state { State }

pub data Day { key date: Date, difficulty: Difficulty, puzzle: Int?, is_dropped: Bool }

pub data RunSummary {
  paper_id: Text,
  paper: Text,
  number: Int,
  kind: Text,
  status: RunStatus,
  first: Date,
  last: Date,
  date_count: Int,
  unfilled_count: Int,  // This is 0 until the run is confirmed.
}

pub RunSummary is fields.Fields

pub data RunSheet {
  summary: RunSummary,
  kind_id: Text,
  days: List<Day>,
  placed_by: Text,
  placed_on: Date,
  note: Text,
  reason: Text,
}

// A run, with the puzzle on each of its dates. Each query here reads these first, and builds its
// reply from them with no further look at runs or placements, which privacy.stet's proofs rely on.
pub data FilledRun { paper_id: Text, number: Int, run: Run, days: List<Day> }

pub fn FilledRun.new(db: State, pass: Pass, number: Int, run: Run) -> FilledRun {
  days = run.order.slots.map(slot => Day {
    date: slot.date,
    difficulty: slot.difficulty,
    puzzle: pass.puzzle_on(db, number, slot.date),
    is_dropped: run.dropped.has(slot.date),
  })

  FilledRun { paper_id: pass.paper_id(), number, run, days }
}

pub fn filled_runs(db: State, pass: Pass) -> List<FilledRun> {
  pass.runs(db).map(((number, run)) => FilledRun(db, pass, number, run))
}

pub fn RunSummary.new(db: State, filled: FilledRun) -> RunSummary {
  FilledRun { paper_id, number, run, days } = filled
  RunSummary {
    paper_id,
    paper: papers.name_of(db, paper_id),
    number,
    kind: kinds.name_of(db, run.order.kind_id),
    status: run.status,
    first: days[0].date,
    last: days[days.size - 1].date,
    date_count: days.size,
    unfilled_count: if run.status is :confirmed {
      days.count(day => day.puzzle is none and not day.is_dropped)
    } else {
      0
    },
  }
}

// Every run that the user may see.
export query list(user: User, db: State) -> List<RunSummary> {
  summarize(db, access.all_passes(db, user).map(pass => filled_runs(db, pass)))
}

fn summarize(db: State, by_paper: [List<FilledRun>]) -> List<RunSummary> {
  by_paper.flat_map(runs => runs.map(filled => RunSummary(db, filled)))
}

export query sheet(user: User, db: State, paper_id: Text, number: Int) -> RunSheet {
  spec saved = saved_run(db, paper_id, number)
  spec is_own_paper = db.employers.row(user.id) == paper_id and db.papers.row(paper_id) is not none
  claim if is_own_paper and saved is not none { succeeds }

  // It has each date that was ordered, with the puzzle that's saved for it, or else none.
  claim if succeeds {
    saved is some(it) and result.days.map(day => day.date) == it.order.slots.map(slot => slot.date)
  }

  claim if succeeds {
    every day in result.days {
      every puzzle: Int {
        (day.puzzle == puzzle) == is_placed(db, puzzle, paper_id, number, day.date)
      }
    }
  }

  pass = access.pass(db, user, paper_id)
  run = pass.run(db, number)
  filled = FilledRun(db, pass, number, run)
  RunSheet {
    summary: RunSummary(db, filled),
    kind_id: run.order.kind_id,
    days: filled.days,
    placed_by: account.name_of(db, run.order.placed_by),
    placed_on: tokyo_date(run.order.placed_at),
    note: run.order.note,
    reason: run.reason,
  }
}

pub data ScheduledDay { run_number: Int, kind: Text, status: RunStatus, day: Day }

// What a paper has on order or confirmed, in the month that `date` is in.
export query schedule(user: User, db: State, paper_id: Text, date: Date) -> List<ScheduledDay> {
  days_in_month(db, filled_runs(db, access.pass(db, user, paper_id)), date)
}

fn days_in_month(db: State, runs: [FilledRun], date: Date) -> List<ScheduledDay> {
  var scheduled = List<ScheduledDay>()
  for FilledRun { number, run, days, .. } in runs {
    if not run.status.is_live() { continue }
    kind = kinds.name_of(db, run.order.kind_id)
    for day in days {
      if day.date.year_month() == date.year_month() {
        scheduled.push(ScheduledDay { run_number: number, kind, status: run.status, day })
      }
    }
  }

  scheduled
}
