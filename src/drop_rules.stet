// What a drop has to do, in terms of the saved rows. `drop` in drops.stet is proved to keep these
// rules, which call none of the code that it runs.
import time { Date }
import server/private_rows { Private }
import ./notice_rules { is_known, was_left }
import ./records { Notice, Placement, Run }
import ./revision_rules
import ./saved_rows { inside, is_dropped, is_placed, saved_run }
import ./state { PlacementKey, RunKey, State }

pub spec fn can_drop(run: Run, dates: [Date], today: Date) -> Bool {
  run.status is :confirmed and not dates.is_empty() and every date in dates {
    run.order.slots.any(slot => slot.date == date) and not run.dropped.has(date) and date > today
  }
}

// The paper is left an open notice of the drop, which gives the kind and the date's puzzle.
pub spec fn tells_of(
  before: State,
  after: State,
  paper_id: Text,
  run_number: Int,
  date: Date,
) -> Bool {
  any notice: Notice {
    was_left(before, after, paper_id, date, notice)
      and is_of_drop(before, paper_id, run_number, date, notice)
  }
}

spec fn is_of_drop(db: State, paper_id: Text, run_number: Int, date: Date, notice: Notice) -> Bool {
  notice.is_open
    and notice.run_number == run_number
    and notice.outcome is :dropped
    and saved_run(db, paper_id, run_number)?.order.kind_id == notice.kind_id
    and every number: Int {
      (notice.old_puzzle == number) == is_placed(db, number, paper_id, run_number, date)
    }
}

// These dates become dropped, and no others do.
pub spec fn drops_just(
  before: State,
  after: State,
  paper_id: Text,
  run_number: Int,
  dates: [Date],
) -> Bool {
  every key: RunKey, date: Date {
    is_dropped(after, key.0, key.1, date)
      == (is_dropped(before, key.0, key.1, date)
        or (key.0 == paper_id and key.1 == run_number and dates.has(date)))
  }
}

// No run changes, but for a confirmed one's list of dropped dates.
pub spec fn keeps_orders(before: State, after: State) -> Bool {
  every key: RunKey {
    identical(after.runs.row(key), before.runs.row(key))
      or (saved_run(before, key.0, key.1) is some(was)
        and was.status is :confirmed
        and saved_run(after, key.0, key.1) is some(run)
        and (run.order, run.status, run.reason) == (was.order, was.status, was.reason))
  }
}

// Every puzzle that these dates have had counts as known in time, and no other comes to.
pub spec fn lets_off_theirs(
  before: State,
  after: State,
  paper_id: Text,
  run_number: Int,
  dates: [Date],
) -> Bool {
  every key: PlacementKey {
    is_known(after, key)
      == (is_known(before, key) or is_on_one_of(before, key, paper_id, run_number, dates))
  }
}

// The puzzles on these dates are withdrawn, and every other stays where it is.
pub spec fn withdraws_just_theirs(
  before: State,
  after: State,
  paper_id: Text,
  run_number: Int,
  dates: [Date],
) -> Bool {
  every key: PlacementKey {
    if is_on_one_of(before, key, paper_id, run_number, dates)
        and inside(before.placements.row(key)) is some(placement)
        and not placement.is_withdrawn {
      identical(
        after.placements.row(key),
        some(Private(key.1, Placement { ..placement, is_withdrawn: true })),
      )
    } else {
      identical(after.placements.row(key), before.placements.row(key))
    }
  }
}

// Whether the puzzle is on one of the run's dates, or was withdrawn from one.
pub spec fn is_on_one_of(
  db: State,
  key: PlacementKey,
  paper_id: Text,
  run_number: Int,
  dates: [Date],
) -> Bool {
  key.1 == paper_id
    and inside(db.placements.row(key)) is some(placement)
    and placement.run_number == run_number
    and dates.has(placement.date)
}

// ## Lemmas

pub proof fn is_told_by(
  before: State,
  after: State,
  paper_id: Text,
  run_number: Int,
  date: Date,
  notice: Notice,
) {
  require was_left(before, after, paper_id, date, notice)
    and is_of_drop(before, paper_id, run_number, date, notice)
  claim tells_of(before, after, paper_id, run_number, date)
}

pub proof fn keep_the_stored_rules(
  before: State,
  after: State,
  paper_id: Text,
  run_number: Int,
  dates: [Date],
  is_editor: Bool,
  today: Date,
) {
  require every date in dates {
    date > today and not is_dropped(before, paper_id, run_number, date)
  }

  require drops_just(before, after, paper_id, run_number, dates)
  require withdraws_just_theirs(before, after, paper_id, run_number, dates)
  require if is_editor {
    identical(after.known_in_time, before.known_in_time)
      and every date in dates { tells_of(before, after, paper_id, run_number, date) }
  } else {
    lets_off_theirs(before, after, paper_id, run_number, dates)
  }

  claim revision_rules.drops_in_advance(before, after, today)
  claim revision_rules.withdraws_in_advance(before, after, today)
  claim revision_rules.withdraws_by_dropping(before, after, paper_id)
  claim revision_rules.lets_off_rightly(before, after, is_editor, today)
  claim if is_editor { revision_rules.tells_of_withdrawals(before, after) }
  claim if is_editor { revision_rules.tells_of_drops(before, after) }
}
