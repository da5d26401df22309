// How a run may change once it's ordered.
part of state

fn guard_runs(before: State, after: State, edit tx: Tx) {
  kept_decided_once =
    tx.keeps_rule("a run is decided once, as it was ordered", decides_once(before, after))
  proved require kept_decided_once

  kept_dates_dropped =
    tx.keeps_rule("a dropped date stays dropped", keeps_dates_dropped(before, after))
  proved require kept_dates_dropped

  kept_dropping_in_advance = tx.keeps_rule(
    "a date is dropped in advance, with its puzzle",
    drops_dates_cleanly(before, after, tokyo_date(tx.now)),
  )
  proved require kept_dropping_in_advance
}

fn decides_once(before: State, after: State) -> Bool {
  after.runs.all_changes(before.runs, (_, old_row, new_row) => {
    old_run = opened(old_row) else return true
    run = opened(new_row) else return false
    if old_run.status is :waiting { return run.order == old_run.order }
    old_run.status is :confirmed
      and (run.order, run.status, run.reason) == (old_run.order, old_run.status, old_run.reason)
  })
}

fn keeps_dates_dropped(before: State, after: State) -> Bool {
  claim if revision_rules.drops_nothing(before, after) { result }
  claim every today: Date {
    if revision_rules.drops_in_advance(before, after, today) { result }
  }

  after.runs.all_changes(before.runs, (key, _, _) => dropped_only_in(before, after, key).is_empty())
}

fn drops_dates_cleanly(before: State, after: State, today: Date) -> Bool {
  claim if revision_rules.drops_nothing(before, after)
      or revision_rules.drops_in_advance(before, after, today) {
    result
  }

  after.runs.all_changes(before.runs, (key, _, _) => {
    dropped_only_in(after, before, key)
      .all(date => date > today and not has_puzzle(after, key, date))
  })
}

// The dates that are dropped from the run in `one`, and not in `other`.
fn dropped_only_in(one: State, other: State, key: RunKey) -> List<Date> {
  claim every date: Date {
    result.has(date)
      == (is_dropped(one, key.0, key.1, date) and not is_dropped(other, key.0, key.1, date))
  }

  in_other = dropped_from(other, key)
  dropped_from(one, key).filter(date => not in_other.has(date))
}

fn dropped_from(db: State, key: RunKey) -> List<Date> {
  claim every date: Date { result.has(date) == is_dropped(db, key.0, key.1, date) }

  opened(db.runs.get(key))?.dropped else []
}

fn has_puzzle(db: State, key: RunKey, date: Date) -> Bool {
  claim result == any number: Int { is_placed(db, number, key.0, key.1, date) }

  db.placements.find(it => it.slot, (key.0, key.1, date)) is not none
}
