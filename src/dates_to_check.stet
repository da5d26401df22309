// The confirmed dates that are in trouble, which the editor may have to replace. Nothing is
// saved for them, so a date leaves the list as soon as it has passed or its reasons have gone.
import time { Date }
import server/backend { Now, Staff }
import ../share/ordering { tokyo_date }
import ./access { Pass }
import ./checking_rules
import ./kinds
import ./papers
import ./readership { Readers, holders_of }
import ./readership_rules
import ./records { Run }
import ./roles { Role }
import ./saved_rows { saved_run }
import ./state { State }
import ./traces { tracers_of, traces_of }

// `also_in` names the other papers with the same readers that the date's puzzle has gone to.
pub data DateToCheck { key date: Date, is_retired: Bool, also_in: List<Text> }

pub data RunToCheck {
  paper_id: Text,
  paper: Text,
  number: Int,
  kind: Text,
  date_count: Int,
  nearest: Date,
}

// The nearest comes first. Ties are in the order of the papers and then of their runs, as in the
// queue.
export query list(editor: Staff, db: State, now: Now) -> List<RunToCheck> {
  claim succeeds or editor.role < Role.editor.rank()
  claim if succeeds {
    every paper_id: Text {
      db.papers.row(paper_id) is none
        or checking_rules.misses_no_run(db, paper_id, tokyo_date(now), result)
    }
  }

  claim if succeeds {
    every line in result { checking_rules.hold_for_line(db, tokyo_date(now), line) }
  }

  claim if succeeds {
    every i in 1..result.size { result[i - 1].nearest <= result[i].nearest }
  }

  var found = List<RunToCheck>()
  paper_ids = db.papers.all().keys()
  for done, paper_id in paper_ids {
    invariant every seen in paper_ids[..done] {
      checking_rules.misses_no_run(db, seen, tokyo_date(now), found)
    }

    found.append(runs_to_check(db, access.editor_pass(db, editor, paper_id), tokyo_date(now)))
  }

  found.sorted_by(run => run.nearest)
}

export query on_run(
  editor: Staff,
  db: State,
  now: Now,
  paper_id: Text,
  number: Int,
) -> List<DateToCheck> {
  spec is_saved =
    db.papers.row(paper_id) is not none and db.runs.row((paper_id, number)) is not none
  claim if editor.role >= Role.editor.rank() and is_saved { succeeds }
  claim if succeeds {
    checking_rules.hold_for_run(db, paper_id, number, tokyo_date(now), result)
  }

  pass = access.editor_pass(db, editor, paper_id)
  dates_of(db, pass, number, pass.run(db, number), tokyo_date(now))
}

fn runs_to_check(db: State, pass: Pass, today: Date) -> List<RunToCheck> {
  claim checking_rules.misses_no_run(db, pass.paper_id(), today, result)
  claim every line in result { checking_rules.hold_for_line(db, today, line) }

  var lines = List<RunToCheck>()
  runs = pass.runs(db)
  prove every number: Int {
    if saved_run(db, pass.paper_id(), number) is not none { runs.any(it => it.0 == number) }
  }

  for done, (number, run) in runs {
    invariant every (seen, _) in runs[..done] {
      checking_rules.lists_if_needed(db, pass.paper_id(), seen, today, lines)
    }

    if line_for(db, pass, number, run, today) is some(line) { lines.push(line) }
  }

  lines
}

fn line_for(db: State, pass: Pass, number: Int, run: Run, today: Date) -> RunToCheck? {
  proved require saved_run(db, pass.paper_id(), number) == run
  claim if result is some(line) {
    line.paper_id == pass.paper_id()
      and line.number == number
      and checking_rules.hold_for_line(db, today, line)
  } else {
    every date: Date {
      not checking_rules.needs_checking(db, pass.paper_id(), number, today, date)
    }
  }

  dates = dates_of(db, pass, number, run, today)
  nearest = try dates.min_by(it => it.date)
  RunToCheck {
    paper_id: pass.paper_id(),
    paper: papers.name_of(db, pass.paper_id()),
    number,
    kind: kinds.name_of(db, run.order.kind_id),
    date_count: dates.size,
    nearest: nearest.date,
  }
}

fn dates_of(db: State, pass: Pass, run_number: Int, run: Run, today: Date) -> List<DateToCheck> {
  proved require saved_run(db, pass.paper_id(), run_number) == run
  claim checking_rules.hold_for_run(db, pass.paper_id(), run_number, today, result)

  // Most runs are over, and needn't look up their paper's neighbors.
  to_come = run.order.slots.filter(slot => slot.date >= today)
  if run.status is not :confirmed or to_come.is_empty() { return [] }
  neighbors = Readers(db, pass.paper_id()).paper_ids
  var dates = List<DateToCheck>()
  for done, slot in to_come {
    invariant every it in dates {
      checking_rules.needs_checking(db, pass.paper_id(), run_number, today, it.date)
        and checking_rules.gives_the_reasons(db, pass.paper_id(), run_number, it)
    }

    invariant every seen in to_come[..done] {
      if checking_rules.has_a_reason(db, pass.paper_id(), run_number, seen.date) {
        dates.any(it => it.date == seen.date)
      }
    }

    if check_date(db, pass, run_number, slot.date, neighbors) is some(marked) { dates.push(marked) }
  }

  dates
}

fn check_date(
  db: State,
  pass: Pass,
  run_number: Int,
  date: Date,
  neighbors: [Text],
) -> DateToCheck? {
  proved require are_neighbors(db, pass.paper_id(), neighbors)
  claim (result is not none) == checking_rules.has_a_reason(db, pass.paper_id(), run_number, date)
  claim if result is some(marked) {
    marked.date == date
      and checking_rules.gives_the_reasons(db, pass.paper_id(), run_number, marked)
  }

  number = try pass.puzzle_on(db, run_number, date)
  is_retired = db.puzzles.get(number)?.is_retired == true
  others = with_same_readers(db, number, pass.paper_id(), neighbors)
  if not is_retired and others.is_empty() { return none }
  DateToCheck { date, is_retired, also_in: others.map(id => papers.name_of(db, id)) }
}

// The ids of the other papers that have brought the puzzle to this one's readers.
fn with_same_readers(db: State, number: Int, paper_id: Text, neighbors: [Text]) -> List<Text> {
  proved require are_neighbors(db, paper_id, neighbors)
  claim every other: Text {
    result.has(other) == checking_rules.is_repeated_by(db, number, paper_id, other)
  }

  // A puzzle may be in dozens of papers, and this runs for every date to come. Those that aren't
  // neighbors only need a look if it has left a trace with one of the two.
  tracers = tracers_of(db, number)
  suspects = if tracers.has(paper_id) { holders_of(db, number) } else { tracers }
  strangers =
    suspects.filter(other => not neighbors.has(other) and readers_meet(db, number, paper_id, other))
  (neighbors + strangers)
    .filter(other => other != paper_id and db.placements.has((number, other)))
    .filter(other => not db.known_in_time.has((number, other)))
    .sorted()
}

spec fn are_neighbors(db: State, paper_id: Text, ids: [Text]) -> Bool {
  every id: Text {
    ids.has(id) == (id == paper_id or readership_rules.overlap_counting_moves(db, paper_id, id))
  }
}

fn readers_meet(db: State, number: Int, one: Text, other: Text) -> Bool {
  claim result == checking_rules.have_same_readers(db, number, one, other)

  regions = readers_of(db, number, one)
  readers_of(db, number, other).any(region => regions.has(region))
}

fn readers_of(db: State, number: Int, paper_id: Text) -> List<Text> {
  claim every region: Text {
    result.has(region) == checking_rules.has_readers_in(db, number, paper_id, region)
  }

  readership.reach_of(db, paper_id) + traces_of(db, (number, paper_id))
}
