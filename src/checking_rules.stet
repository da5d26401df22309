// Which dates the editor has to check, in terms of the saved rows. The queries in
// dates_to_check.stet are proved to keep these rules, which call none of the code that those run.
import time { Date }
import ./dates_to_check { DateToCheck, RunToCheck }
import ./saved_rows { has_had, has_trace, is_placed, reaches, saved_run }
import ./state { State }

pub spec fn needs_checking(
  db: State,
  paper_id: Text,
  run_number: Int,
  today: Date,
  date: Date,
) -> Bool {
  saved_run(db, paper_id, run_number) is some(run)
    and run.status is :confirmed
    and run.order.slots.any(slot => slot.date == date)
    and date >= today
    and has_a_reason(db, paper_id, run_number, date)
}

pub spec fn has_a_reason(db: State, paper_id: Text, run_number: Int, date: Date) -> Bool {
  any number: Int {
    is_placed(db, number, paper_id, run_number, date)
      and (is_retired(db, number)
        or any other: Text { is_repeated_by(db, number, paper_id, other) })
  }
}

spec fn is_retired(db: State, number: Int) -> Bool {
  db.puzzles.row(number) is some(puzzle) and puzzle.is_retired
}

pub spec fn is_repeated_by(db: State, number: Int, paper_id: Text, other: Text) -> Bool {
  other != paper_id
    and has_had(db, other, number)
    and db.known_in_time.row((number, other)) is none
    and have_same_readers(db, number, paper_id, other)
}

pub spec fn have_same_readers(db: State, number: Int, one: Text, other: Text) -> Bool {
  any region: Text {
    has_readers_in(db, number, one, region) and has_readers_in(db, number, other, region)
  }
}

pub spec fn has_readers_in(db: State, number: Int, paper_id: Text, region: Text) -> Bool {
  reaches(db, paper_id, region) or has_trace(db, (number, paper_id), region)
}

// These are all of a run's dates to check and no others, and each has just its own reasons.
pub spec fn hold_for_run(
  db: State,
  paper_id: Text,
  run_number: Int,
  today: Date,
  dates: [DateToCheck],
) -> Bool {
  has_the_dates = every date: Date {
    dates.any(it => it.date == date) == needs_checking(db, paper_id, run_number, today, date)
  }

  has_the_dates and every it in dates { gives_the_reasons(db, paper_id, run_number, it) }
}

pub spec fn gives_the_reasons(
  db: State,
  paper_id: Text,
  run_number: Int,
  marked: DateToCheck,
) -> Bool {
  every number: Int {
    if is_placed(db, number, paper_id, run_number, marked.date) {
      marked.is_retired == is_retired(db, number) and every name: Text {
        marked.also_in.has(name) == any other: Text {
          is_repeated_by(db, number, paper_id, other)
            and db.papers.row(other) is some(paper)
            and paper.name == name
        }
      }
    }
  }
}

// Each of the paper's runs that has a date to check has a line.
pub spec fn misses_no_run(db: State, paper_id: Text, today: Date, lines: [RunToCheck]) -> Bool {
  every number: Int { lists_if_needed(db, paper_id, number, today, lines) }
}

pub spec fn lists_if_needed(
  db: State,
  paper_id: Text,
  number: Int,
  today: Date,
  lines: [RunToCheck],
) -> Bool {
  lines.any(line => line.paper_id == paper_id and line.number == number)
    or every date: Date { not needs_checking(db, paper_id, number, today, date) }
}

// The line's run has a date to check, and the line gives the nearest.
pub spec fn hold_for_line(db: State, today: Date, line: RunToCheck) -> Bool {
  needs_checking(db, line.paper_id, line.number, today, line.nearest) and every date: Date {
    if needs_checking(db, line.paper_id, line.number, today, date) { line.nearest <= date }
  }
}
