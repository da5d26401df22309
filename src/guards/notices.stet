// How a paper is told of a change to its dates, and when it counts as knowing.
part of state

fn guard_notices(before: State, after: State, edit tx: Tx) {
  kept_papers_told = tx.keeps_rule(
    "an editor who replaces or drops a date leaves a notice",
    not is_by_editor(tx) or (tells_of_withdrawals(before, after) and tells_of_drops(before, after)),
  )
  proved require kept_papers_told

  kept_notices =
    tx.keeps_rule("a notice begins open, and is only ticked off", keeps_notices(before, after))
  proved require kept_notices

  kept_known_in_time = tx.keeps_rule(
    "a withdrawn puzzle is only let off if its paper knew in time",
    lets_off_rightly(before, after, is_by_editor(tx), tokyo_date(tx.now)),
  )
  proved require kept_known_in_time
}

fn tells_of_withdrawals(before: State, after: State) -> Bool {
  claim if revision_rules.tells_of_withdrawals(before, after) { result }

  after.placements.all_changes(before.placements, (key, old_row, _) => {
    Placement { run_number, date, .. } = opened(old_row) else return true
    new_notices(before, after, key.1, date)
      .any(it => it.run_number == run_number and it.old_puzzle == key.0)
  })
}

fn tells_of_drops(before: State, after: State) -> Bool {
  claim if revision_rules.drops_nothing(before, after)
      or revision_rules.tells_of_drops(before, after) {
    result
  }

  after.runs.all_changes(before.runs, (key, _, _) => {
    dropped_only_in(after, before, key).all(date => {
      new_notices(before, after, key.0, date)
        .any(it => it.run_number == key.1 and it.outcome is :dropped)
    })
  })
}

fn keeps_notices(before: State, after: State) -> Bool {
  claim if revision_rules.keeps_notices(before, after) { result }

  after.notices.all_changes(before.notices, (_, old_row, new_row) => {
    if old_row is none { return opened(new_row)?.is_open == true }
    notice = opened(old_row) else return false
    opened(new_row) == Notice { ..notice, is_open: false }
  })
}

// A withdrawn puzzle is let off, for good, only before its date, and only as a client drops that
// date or once its notice is ticked off.
fn lets_off_rightly(before: State, after: State, is_editor: Bool, today: Date) -> Bool {
  claim if revision_rules.lets_off_rightly(before, after, is_editor, today) { result }

  after.known_in_time.all_changes(before.known_in_time, (key, _, new_row) => {
    Placement { run_number, date, is_withdrawn } =
      opened(after.placements.get(key)) else return false
    run_key = (key.1, run_number)
    is_own_drop = not is_editor
      and dropped_from(after, run_key).has(date)
      and not dropped_from(before, run_key).has(date)
    new_row is not none
      and is_withdrawn
      and date > today
      and (is_own_drop or is_ticked_off(after, key, date))
  })
}

// The notices that a change leaves a paper about one date.
fn new_notices(before: State, after: State, paper_id: Text, date: Date) -> List<Notice> {
  claim every notice: Notice {
    result.has(notice) == was_left(before, after, paper_id, date, notice)
  }

  notices_about(after, paper_id, date).filter_map(key => if before.notices.get(key) is none {
    opened(after.notices.get(key))
  } else {
    none
  })
}

fn notices_about(db: State, paper_id: Text, date: Date) -> List<NoticeKey> {
  claim every key: NoticeKey {
    result.has(key) == (key.0 == paper_id and key.1 == date and db.notices.row(key) is not none)
  }

  db.notices.all_with_key(it => it.about, (paper_id, date)).keys()
}

// Whether the notice that withdrew this puzzle from the date has been ticked off.
fn is_ticked_off(db: State, key: PlacementKey, date: Date) -> Bool {
  claim result == revision_rules.is_ticked_off(db, key, date)

  notices_about(db, key.1, date).any(it => {
    opened(db.notices.get(it)) is some(notice) and notice.old_puzzle == key.0 and not notice.is_open
  })
}
