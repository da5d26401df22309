// Which puzzles may go out, and what may become of one that has.
part of state

fn guard_puzzles(before: State, after: State, edit tx: Tx) {
  kept_history = tx.keeps_rule(
    "a confirmed puzzle can be withdrawn, but not forgotten or moved",
    only_withdraws(before, after),
  )
  proved require kept_history

  kept_past_dates = tx.keeps_rule(
    "a puzzle that has gone to press never changes",
    only_withdraws_after(before, after, tokyo_date(tx.now)),
  )
  proved require kept_past_dates

  kept_labels =
    tx.keeps_rule("a confirmed puzzle is never relabeled or deleted", keeps_labels(before, after))
  proved require kept_labels

  kept_to_orders = tx.keeps_rule(
    "a date gets the kind and difficulty that were ordered",
    were_all_ordered(before, after),
  )
  proved require kept_to_orders

  // This isn't an invariant, since a puzzle stays where it is when it's retired.
  kept_retired_back =
    tx.keeps_rule("a retired puzzle goes to no more papers", sends_none_retired(before, after))
  proved require kept_retired_back
}

fn only_withdraws(before: State, after: State) -> Bool {
  claim every today: Date {
    if revision_rules.withdraws_in_advance(before, after, today) { result }
  }

  after.placements.all_changes(before.placements, (_, old_row, new_row) => {
    if old_row is none { return true }
    placement = opened(old_row) else return false
    opened(new_row) == Placement { ..placement, is_withdrawn: true }
  })
}

fn only_withdraws_after(before: State, after: State, today: Date) -> Bool {
  claim if revision_rules.withdraws_in_advance(before, after, today) { result }

  after.placements.all_changes(before.placements, (_, old_row, _) => {
    old_row is none or (opened(old_row) is some(placement) and placement.date > today)
  })
}

fn keeps_labels(before: State, after: State) -> Bool {
  after.puzzles.all_changes(before.puzzles, (number, old_row, new_row) => {
    after.placements.count_under(number) == 0
      or old_row is none
      or (old_row?.kind_id == new_row?.kind_id and old_row?.difficulty == new_row?.difficulty)
  })
}

fn were_all_ordered(before: State, after: State) -> Bool {
  claim if placing.adds_only_allowed(before, after) { result }

  all_new_placements(before, after, key => after.was_ordered(key))
}

// Whether a confirmed run asked for this puzzle's kind and difficulty on its date, and still does.
pub fn State.was_ordered(self, key: PlacementKey) -> Bool {
  puzzle = @puzzles.get(key.0) else return false
  placement = opened(@placements.get(key)) else return false
  run = opened(@runs.get((key.1, placement.run_number))) else return false
  run.status is :confirmed
    and run.order.kind_id == puzzle.kind_id
    and run.order.slots.has(Slot { date: placement.date, difficulty: puzzle.difficulty })
    and not run.dropped.has(placement.date)
}

fn sends_none_retired(before: State, after: State) -> Bool {
  all_new_placements(before, after, key => after.puzzles.get(key.0)?.is_retired != true)
}

// Tests each puzzle that goes out in a change, and not those that it withdraws.
fn all_new_placements(before: State, after: State, rule: fn(PlacementKey) -> Bool) -> Bool {
  after.placements.all_changes(
    before.placements,
    (key, old_row, _) => old_row is not none or rule(key),
  )
}
