// The tests that `State.rules` makes of a change which may have replaced or dropped confirmed
// dates. Each compares the rows before it with those after it.
import time { Date }
import ./notice_rules { was_left }
import ./proposal_rules { is_dropped, is_placed }
import ./records { Notice, Placement }
import ./revision_rules
import ./state { NoticeKey, PlacementKey, RunKey, State, opened }

// ## Dropped dates

pub fn keeps_drops(before: State, after: State) -> Bool {
  claim if revision_rules.drops_nothing(before, after) { result }
  claim every today: Date {
    if revision_rules.drops_in_advance(before, after, today) { result }
  }

  after.runs.all_changes(before.runs, (key, _, _) => dropped_only_in(before, after, key).is_empty())
}

pub fn drops_cleanly(before: State, after: State, today: Date) -> Bool {
  claim if revision_rules.drops_nothing(before, after)
      or revision_rules.drops_in_advance(before, after, today) {
    result
  }

  after.runs.all_changes(before.runs, (key, _, _) => {
    dropped_only_in(after, before, key)
      .all(date => date > today and not has_puzzle(after, key, date))
  })
}

// The dates that are dropped from the run in `one`, and not in `other`.
fn dropped_only_in(one: State, other: State, key: RunKey) -> List<Date> {
  claim every date: Date {
    result.has(date)
      == (is_dropped(one, key.0, key.1, date) and not is_dropped(other, key.0, key.1, date))
  }

  in_other = dropped_from(other, key)
  dropped_from(one, key).filter(date => not in_other.has(date))
}

fn dropped_from(db: State, key: RunKey) -> List<Date> {
  claim every date: Date { result.has(date) == is_dropped(db, key.0, key.1, date) }

  opened(db.runs.get(key))?.dropped else []
}

fn has_puzzle(db: State, key: RunKey, date: Date) -> Bool {
  claim result == any number: Int { is_placed(db, number, key.0, key.1, date) }

  db.placements.find(it => it.slot, (key.0, key.1, date)) is not none
}

// ## Withdrawn puzzles

pub fn only_withdraws(before: State, after: State) -> Bool {
  claim every today: Date {
    if revision_rules.withdraws_in_advance(before, after, today) { result }
  }

  after.placements.all_changes(before.placements, (_, old_row, new_row) => {
    if old_row is none { return true }
    placement = opened(old_row) else return false
    opened(new_row) == Placement { ..placement, is_withdrawn: true }
  })
}

pub fn only_withdraws_after(before: State, after: State, today: Date) -> Bool {
  claim if revision_rules.withdraws_in_advance(before, after, today) { result }

  after.placements.all_changes(before.placements, (_, old_row, _) => {
    old_row is none or (opened(old_row) is some(placement) and placement.date > today)
  })
}

pub fn only_withdraws_by_dropping(before: State, after: State, paper_id: Text?) -> Bool {
  claim if revision_rules.withdraws_by_dropping(before, after, paper_id) { result }

  after.placements.all_changes(before.placements, (key, old_row, _) => {
    Placement { run_number, date, .. } = opened(old_row) else return false
    paper_id == key.1 and dropped_from(after, (key.1, run_number)).has(date)
  })
}

// A withdrawn puzzle is let off, for good, only before its date, and only as a client drops that
// date or once its notice is ticked off.
pub fn lets_off_rightly(before: State, after: State, is_editor: Bool, today: Date) -> Bool {
  claim if revision_rules.lets_off_rightly(before, after, is_editor, today) { result }

  after.known_in_time.all_changes(before.known_in_time, (key, _, new_row) => {
    Placement { run_number, date, is_withdrawn } =
      opened(after.placements.get(key)) else return false
    run_key = (key.1, run_number)
    is_own_drop = not is_editor
      and dropped_from(after, run_key).has(date)
      and not dropped_from(before, run_key).has(date)
    new_row is not none
      and is_withdrawn
      and date > today
      and (is_own_drop or is_ticked_off(after, key, date))
  })
}

// ## Notices

pub fn tells_of_withdrawals(before: State, after: State) -> Bool {
  claim if revision_rules.tells_of_withdrawals(before, after) { result }

  after.placements.all_changes(before.placements, (key, old_row, _) => {
    Placement { run_number, date, .. } = opened(old_row) else return true
    new_notices(before, after, key.1, date)
      .any(it => it.run_number == run_number and it.old_puzzle == key.0)
  })
}

pub fn tells_of_drops(before: State, after: State) -> Bool {
  claim if revision_rules.drops_nothing(before, after)
      or revision_rules.tells_of_drops(before, after) {
    result
  }

  after.runs.all_changes(before.runs, (key, _, _) => {
    dropped_only_in(after, before, key).all(date => {
      new_notices(before, after, key.0, date)
        .any(it => it.run_number == key.1 and it.outcome is :dropped)
    })
  })
}

pub fn keeps_notices(before: State, after: State) -> Bool {
  claim if revision_rules.keeps_notices(before, after) { result }

  after.notices.all_changes(before.notices, (_, old_row, new_row) => {
    if old_row is none { return opened(new_row)?.is_open == true }
    notice = opened(old_row) else return false
    opened(new_row) == Notice { ..notice, is_open: false }
  })
}

// The notices that a change leaves a paper about one date.
fn new_notices(before: State, after: State, paper_id: Text, date: Date) -> List<Notice> {
  claim every notice: Notice {
    result.has(notice) == was_left(before, after, paper_id, date, notice)
  }

  notices_about(after, paper_id, date).filter_map(key => if before.notices.get(key) is none {
    opened(after.notices.get(key))
  } else {
    none
  })
}

fn notices_about(db: State, paper_id: Text, date: Date) -> List<NoticeKey> {
  claim every key: NoticeKey {
    result.has(key) == (key.0 == paper_id and key.1 == date and db.notices.row(key) is not none)
  }

  db.notices.all_with_key(it => it.about, (paper_id, date)).keys()
}

// Whether the notice that withdrew this puzzle from the date has been ticked off.
fn is_ticked_off(db: State, key: PlacementKey, date: Date) -> Bool {
  claim result == revision_rules.is_ticked_off(db, key, date)

  notices_about(db, key.1, date).any(it => {
    opened(db.notices.get(it)) is some(notice) and notice.old_puzzle == key.0 and not notice.is_open
  })
}
