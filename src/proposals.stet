// The puzzles that the desk proposes for a run, and the editor's confirmation of them. A proposal
// reserves nothing. It's worked out again inside the change that confirms it, so of two runs that
// are confirmed together, the second sees what the first has taken.
import calls { Seen }
import time { Date }
import server/backend { Now, Staff }
import server/private_rows { Private }
import ../share/ordering { Difficulty, Slot, tokyo_date }
import ./access { Pass }
import ./choices { Choices, fill_around }
import ./papers
import ./placing { Pick }
import ./privacy
import ./proposal_rules
import ./readership { holders_of }
import ./readership_lemmas
import ./readership_rules
import ./records { Run }
import ./revision_rules
import ./roles { Role }
import ./saved_rows { is_placed }
import ./shelf
import ./state { State }
import ./trace_rules

// All that the editor's decision rests on. `passed_over` has the puzzles that they've turned down,
// and `choices` has all that they've asked for, even any that can't be had. A pick is chosen if
// it's its date's choice.
pub data Plan {
  paper_id: Text,
  run_number: Int,
  passed_over: List<Int>,
  choices: Choices = Map(),
  picks: List<Pick>,
}

pub data Reuse { puzzle: Int, paper_names: List<Text> }

// A pick that isn't in `reuses` is fresh. An unfilled date whose difficulty is in `passed_over_at`
// could have had a puzzle that was passed over.
pub data Proposal { plan: Plan, reuses: List<Reuse>, passed_over_at: List<Difficulty> }

// The dates that still need a puzzle, which leaves out those that have passed or been dropped.
pub fn open_slots(db: State, pass: Pass, number: Int, today: Date) -> List<Slot> {
  claim if succeeds {
    proposal_rules.are_open_slots(db, pass.paper_id(), number, today, result)
  }

  run = pass.run(db, number)
  if not run.status.is_live() { return [] }
  run.order.slots.filter(
    slot => slot.date >= today
      and not run.dropped.has(slot.date)
      and pass.puzzle_on(db, number, slot.date) is none
  )
}

fn Plan.new(
  db: State,
  pass: Pass,
  run_number: Int,
  passed_over: [Int],
  choices: Choices,
  today: Date,
) -> Plan {
  claim succeeds == (db.runs.row((pass.paper_id(), run_number)) is not none)
  claim if succeeds {
    result.paper_id == pass.paper_id()
      and result.run_number == run_number
      and result.passed_over == passed_over
      and identical(result.choices, choices)
  }

  claim if succeeds { proposal_rules.hold_for(db, result, today) }

  eligible = shelf.eligible_for(db, pass.paper_id(), pass.run(db, run_number).order.kind_id)
  slots = open_slots(db, pass, run_number, today)
  puzzles = fill_around(choices, eligible, passed_over, slots)
  picks = List.filled_by(slots.size, i => Pick { slot: slots[i], puzzle: puzzles[i]?.number })
  plan = Plan { paper_id: pass.paper_id(), run_number, passed_over, choices, picks }

  // These are quicker to prove one at a time.
  prove proposal_rules.covers_open_dates(db, plan, today)
  prove proposal_rules.picks_only_eligible(db, plan)
  prove proposal_rules.keeps_choices(db, plan)
  prove proposal_rules.fills_all_it_can(db, plan)
  prove proposal_rules.reuses_before_fresh(db, plan)
  plan
}

export query propose(
  editor: Staff,
  db: State,
  now: Now,
  paper_id: Text,
  number: Int,
  passed_over: List<Int>,
  choices: Choices = Map(),
) -> Proposal {
  claim if editor.role >= Role.editor.rank()
      and db.papers.row(paper_id) is not none
      and db.runs.row((paper_id, number)) is not none {
    succeeds
  }

  claim if succeeds {
    result.plan.paper_id == paper_id
      and result.plan.run_number == number
      and result.plan.passed_over == passed_over
      and identical(result.plan.choices, choices)
  }

  claim if succeeds { proposal_rules.hold_for(db, result.plan, tokyo_date(now)) }
  claim if succeeds { proposal_rules.marks_reuses(db, result) }
  claim if succeeds { proposal_rules.marks_passing_over(db, result) }

  pass = access.editor_pass(db, editor, paper_id)
  plan = Plan(db, pass, number, passed_over, choices, tokyo_date(now))
  reuses = plan.picks.filter_map(pick => reuse_of(db, try pick.puzzle))
  kind_id = pass.run(db, number).order.kind_id
  unused = passed_over.filter(puzzle => not plan.picks.any(pick => pick.puzzle == puzzle))
  Proposal { plan, reuses, passed_over_at: difficulties_among(db, paper_id, kind_id, unused) }
}

// The difficulties of those of these puzzles that the paper may have.
fn difficulties_among(
  db: State,
  paper_id: Text,
  kind_id: Text,
  numbers: [Int],
) -> List<Difficulty> {
  if numbers.is_empty() { return [] }
  eligible = shelf.eligible_for(db, paper_id, kind_id)
  eligible.filter(it => numbers.has(it.number)).map(it => it.difficulty)
}

fn reuse_of(db: State, puzzle: Int) -> Reuse? {
  paper_names = holders_of(db, puzzle).map(id => papers.name_of(db, id))
  if paper_names.is_empty() { none } else { Reuse { puzzle, paper_names } }
}

pub const changed_message =
  "The proposal has changed, so nothing was confirmed. Check it and confirm again."

// Confirms a waiting run, or fills more dates of one that was confirmed with some unfilled.
export mutation confirm(editor: Staff, edit db: State, now: Now, seen: Seen<Plan>) {
  spec shown = seen.value

  // It's accepted just when it has a date, and is what `propose` would send now.
  claim if propose(
    editor,
    old db,
    now,
    shown.paper_id,
    shown.run_number,
    shown.passed_over,
    choices: shown.choices,
  ) returns current {
    succeeds == (current.plan == shown and not shown.picks.is_empty())
  }

  claim if succeeds { proposal_rules.hold_for(old db, shown, tokyo_date(now)) }
  claim if succeeds { proposal_rules.saves_exactly(old db, db, shown) }
  claim if succeeds { proposal_rules.fills_no_date_twice(db, shown) }
  claim if succeeds { placing.adds_only_allowed(old db, db) }
  claim if succeeds { trace_rules.traces_just_moves(old db, db) }
  claim if succeeds and readership_rules.holds(old db) { readership_rules.holds(db) }
  claim proposal_rules.only_confirms(old db, db)
  claim revision_rules.drops_nothing(old db, db)
  claim privacy.changes_only(old db, db, shown.paper_id)

  spec start = db
  Plan { paper_id, run_number, passed_over, choices, .. } = seen.value
  pass = access.editor_pass(db, editor, paper_id)
  run = pass.run(db, run_number)
  plan = Plan(db, pass, run_number, passed_over, choices, tokyo_date(now))
  if not run.status.is_live() or (run.status is :confirmed and plan.picks.is_empty()) {
    fail calls.invalid("This run has already been {run.status.name}.")
  }

  seen.check_unchanged(plan, message: changed_message)
  if plan.picks.is_empty() { fail calls.invalid("All of this run's dates have passed.") }

  // `place_all` only takes dates that were ordered.
  prove every pick in plan.picks { run.order.slots.has(pick.slot) }
  if run.status is :waiting {
    db.runs.put((paper_id, run_number), Private(paper_id, Run { ..run, status: :confirmed }))
  }

  // No date gets a second puzzle, since each is empty so far, and is in the plan once.
  prove every pick in plan.picks {
    every number: Int {
      not is_placed(db, number, paper_id, run_number, pick.slot.date)
    }
  }

  prove every one in plan.picks {
    every other in plan.picks {
      if one.slot.date == other.slot.date { one.puzzle == other.puzzle }
    }
  }

  prove identical(plan.picks, shown.picks)
  placing.place_all(edit db, paper_id, run_number, plan.picks)
  proof readership_lemmas.stays_true(start, db)
}
