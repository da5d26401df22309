// Who may change what. An editor passes all of these.
part of state

fn guard_permissions(before: State, after: State, edit tx: Tx) {
  own_paper = before.employers.get(tx.user_id)

  tx.guard_rule(
    "only an editor sets someone else's name",
    is_by_editor(tx) or sets_only_own_name(before, after, tx.user_id),
  )

  kept_desk_records = tx.keeps_rule(
    "only an editor keeps the desk's records",
    is_by_editor(tx) or spares_desk_records(before, after, own_paper),
  )
  proved require kept_desk_records

  kept_to_own_runs = tx.keeps_rule(
    "a client only orders, cancels and drops for their own paper",
    is_by_editor(tx) or changes_only_own_runs(before, after, own_paper),
  )
  proved require kept_to_own_runs

  kept_to_own_dates = tx.keeps_rule(
    "a client only withdraws a puzzle by dropping their own date",
    is_by_editor(tx) or only_withdraws_by_dropping(before, after, own_paper),
  )
  proved require kept_to_own_dates
}

fn is_by_editor(tx: Tx) -> Bool { tx.role >= Role.editor.rank() }

fn sets_only_own_name(before: State, after: State, user_id: Text) -> Bool {
  after.names.all_changes(before.names, (id, _, _) => id == user_id)
}

fn spares_desk_records(before: State, after: State, own_paper: Text?) -> Bool {
  // A new table won't compile until it's listed here. Names and runs have their own rules.
  State {
    names: _,
    employers,
    kinds,
    puzzles,
    regions_abroad,
    papers,
    runs: _,
    placements,
    traces,
    notices,
    known_in_time,
    waiting_letters,
  } = after

  employers.all_changes(before.employers, (_, _, _) => false)
    and kinds.all_changes(before.kinds, (_, _, _) => false)
    and puzzles.all_changes(before.puzzles, (_, _, _) => false)
    and regions_abroad.all_changes(before.regions_abroad, (_, _, _) => false)
    and papers.all_changes(before.papers, (_, _, _) => false)
    and placements.all_changes(before.placements, (_, old_row, _) => old_row is not none)
    and traces.all_changes(before.traces, (_, _, _) => false)
    and known_in_time.all_changes(before.known_in_time, (key, _, _) => own_paper == key.1)
    and waiting_letters.all_changes(before.waiting_letters, (_, _, letter) => letter is none)
    and notices.all_changes(
      before.notices,
      (key, old_row, _) => old_row is not none and own_paper == key.0,
    )
}

fn changes_only_own_runs(before: State, after: State, own_paper: Text?) -> Bool {
  after.runs.all_changes(before.runs, (key, old_row, new_row) => {
    own_paper == key.0
      and (opened(new_row)?.status is some(:waiting | :canceled)
        or opened(old_row)?.status is some(:confirmed))
  })
}

fn only_withdraws_by_dropping(before: State, after: State, paper_id: Text?) -> Bool {
  claim if revision_rules.withdraws_by_dropping(before, after, paper_id) { result }

  after.placements.all_changes(before.placements, (key, old_row, _) => {
    Placement { run_number, date, .. } = opened(old_row) else return false
    paper_id == key.1 and dropped_from(after, (key.1, run_number)).has(date)
  })
}
