// What a proposal has to do, in terms of the saved rows. `propose` and `confirm` are proved to keep
// these rules, which call none of the code that those run.
import time { Date }
import ../share/ordering { Difficulty, Slot }
import ./choices { Choices }
import ./eligibility { is_fresh, is_in_stock, is_new_to_readers }
import ./proposals { Plan, Proposal }
import ./records { Run }
import ./saved_rows { has_had, is_placed, saved_run }
import ./state { RunKey, State }

pub spec fn hold_for(db: State, plan: Plan, today: Date) -> Bool {
  covers_open_dates(db, plan, today)
    and picks_only_eligible(db, plan)
    and keeps_choices(db, plan)
    and fills_all_it_can(db, plan)
    and reuses_before_fresh(db, plan)
}

// It has each of a live run's dates that's still to come, isn't dropped and has no puzzle, in
// order.
pub spec fn covers_open_dates(db: State, plan: Plan, today: Date) -> Bool {
  are_open_slots(db, plan.paper_id, plan.run_number, today, plan.picks.map(pick => pick.slot))
}

// Each puzzle is eligible and comes once. One that's passed over is only there if it was chosen.
pub spec fn picks_only_eligible(db: State, plan: Plan) -> Bool {
  every i in 0..plan.picks.size {
    if plan.picks[i].puzzle is some(number) {
      is_eligible(db, plan, i, number)
        and (is_chosen(plan, i, number) or not plan.passed_over.has(number))
        and every earlier in 0..i { plan.picks[earlier].puzzle != number }
    }
  }
}

// A date has its choice if that's eligible, unless an earlier date has the same one.
pub spec fn keeps_choices(db: State, plan: Plan) -> Bool {
  every i in 0..plan.picks.size {
    if plan.choices.get(plan.picks[i].slot.date) is some(number)
        and is_eligible(db, plan, i, number) {
      any at in 0..=i { is_chosen(plan, at, number) }
    }
  }
}

pub spec fn fills_all_it_can(db: State, plan: Plan) -> Bool {
  every i in 0..plan.picks.size {
    if plan.picks[i].puzzle is none {
      every other: Int { not is_available(db, plan, i, other) }
    }
  }
}

pub spec fn reuses_before_fresh(db: State, plan: Plan) -> Bool {
  every i in 0..plan.picks.size {
    if plan.picks[i].puzzle is some(number)
        and is_fresh(db, number)
        and not is_chosen(plan, i, number) {
      every other: Int {
        if is_available(db, plan, i, other) { is_fresh(db, other) }
      }
    }
  }
}

// The date is open, the puzzle is eligible for it, and it isn't chosen for another that could have
// it.
pub spec fn may_choose(
  db: State,
  paper_id: Text,
  run_number: Int,
  today: Date,
  choices: Choices,
  date: Date,
  number: Int,
) -> Bool {
  saved_run(db, paper_id, run_number) is some(run)
    and db.puzzles.row(number) is some(puzzle)
    and is_open(db, paper_id, run_number, today, Slot { date, difficulty: puzzle.difficulty })
    and is_in_stock(db, number, run.order.kind_id, puzzle.difficulty)
    and is_new_to_readers(db, number, paper_id)
    and every other: Slot {
      if is_open(db, paper_id, run_number, today, other) and other.difficulty == puzzle.difficulty {
        other.date == date or choices.get(other.date) != number
      }
    }
}

// The page calls a pick reused if it's in `reuses`, and fresh if it isn't.
pub spec fn marks_reuses(db: State, proposal: Proposal) -> Bool {
  every pick in proposal.plan.picks {
    if pick.puzzle is some(number) {
      proposal.reuses.any(reuse => reuse.puzzle == number) != is_fresh(db, number)
    }
  }
}

// The page says "Passed over" of an unfilled date whose difficulty is in `passed_over_at`, and
// "None eligible" of any other.
pub spec fn marks_passing_over(db: State, proposal: Proposal) -> Bool {
  plan = proposal.plan
  saved_run(db, plan.paper_id, plan.run_number) is some(run) and every difficulty: Difficulty {
    proposal.passed_over_at.has(difficulty) == any number in plan.passed_over {
      is_in_stock(db, number, run.order.kind_id, difficulty)
        and is_new_to_readers(db, number, plan.paper_id)
        and every i in 0..plan.picks.size { not is_chosen(plan, i, number) }
    }
  }
}

// The run is confirmed, each pick is on its date, and no other puzzle has gone to any paper.
pub spec fn saves_exactly(before: State, after: State, plan: Plan) -> Bool {
  has_each_pick = every pick in plan.picks {
    if pick.puzzle is some(number) {
      is_placed(after, number, plan.paper_id, plan.run_number, pick.slot.date)
    }
  }

  has_no_others = every number: Int, paper_id: Text {
    if has_had(after, paper_id, number) and not has_had(before, paper_id, number) {
      paper_id == plan.paper_id and plan.picks.any(pick => pick.puzzle == number)
    }
  }

  saved_run(after, plan.paper_id, plan.run_number)?.status == some(:confirmed)
    and has_each_pick
    and has_no_others
}

// No run changes, but for a waiting one's being confirmed.
pub spec fn only_confirms(before: State, after: State) -> Bool {
  every key: RunKey {
    identical(after.runs.row(key), before.runs.row(key))
      or (saved_run(before, key.0, key.1) is some(run)
        and run.status is :waiting
        and saved_run(after, key.0, key.1) == Run { ..run, status: :confirmed })
  }
}

// The harm to rule out is that the desk would take a choice, and yet its date is saved without it.
// `confirm` claims both `hold_for` and `saves_exactly`.
pub proof fn swaps_no_choice(
  before: State,
  after: State,
  plan: Plan,
  today: Date,
  date: Date,
  number: Int,
) {
  require hold_for(before, plan, today) and saves_exactly(before, after, plan)
  require plan.choices.get(date) == number
    and may_choose(before, plan.paper_id, plan.run_number, today, plan.choices, date, number)
  claim is_placed(after, number, plan.paper_id, plan.run_number, date)

  // The plan has the date, so some date is given the choice, and no other date can be.
  prove any i in 0..plan.picks.size {
    plan.picks[i].slot.date == date and is_eligible(before, plan, i, number)
  }

  prove every at in 0..plan.picks.size {
    if is_chosen(plan, at, number) { plan.picks[at].slot.date == date }
  }
}

// The store would refuse the change otherwise, since its index of dates is unique.
pub spec fn fills_no_date_twice(after: State, plan: Plan) -> Bool {
  every pick in plan.picks {
    every number: Int {
      if is_placed(after, number, plan.paper_id, plan.run_number, pick.slot.date) {
        pick.puzzle == number
      }
    }
  }
}

// Whether the plan's date at position `at` has this puzzle, and the page marks it "Chosen".
spec fn is_chosen(plan: Plan, at: Int, number: Int) -> Bool {
  plan.picks.get(at) is some(pick)
    and pick.puzzle == number
    and plan.choices.get(pick.slot.date) == number
}

// Whether the puzzle is eligible for that date, and hasn't been passed over, taken by an earlier
// date or chosen for a later one.
spec fn is_available(db: State, plan: Plan, at: Int, number: Int) -> Bool {
  is_untaken = every earlier in 0..at { plan.picks[earlier].puzzle != number }
  is_eligible(db, plan, at, number)
    and not plan.passed_over.has(number)
    and is_untaken
    and every later in at + 1..plan.picks.size { not is_chosen(plan, later, number) }
}

spec fn is_eligible(db: State, plan: Plan, at: Int, number: Int) -> Bool {
  saved_run(db, plan.paper_id, plan.run_number) is some(run)
    and plan.picks.get(at) is some(pick)
    and is_in_stock(db, number, run.order.kind_id, pick.slot.difficulty)
    and is_new_to_readers(db, number, plan.paper_id)
}

pub spec fn are_open_slots(
  db: State,
  paper_id: Text,
  run_number: Int,
  today: Date,
  slots: [Slot],
) -> Bool {
  is_in_order = every later in 0..slots.size {
    every earlier in 0..later { slots[earlier].date < slots[later].date }
  }

  is_in_order and every slot: Slot {
    slots.has(slot) == is_open(db, paper_id, run_number, today, slot)
  }
}

spec fn is_open(db: State, paper_id: Text, run_number: Int, today: Date, slot: Slot) -> Bool {
  saved_run(db, paper_id, run_number) is some(run)
    and run.status is :waiting | :confirmed
    and run.order.slots.has(slot)
    and slot.date >= today
    and not run.dropped.has(slot.date)
    and every number: Int { not is_placed(db, number, paper_id, run_number, slot.date) }
}
