// Dropping dates of a confirmed run, such as a press holiday, or all that are left.
import calls
import time { Date }
import server/backend { Now, Tx, User }
import server/private_rows { Private }
import ../share/ordering { tokyo_date }
import ./access { Pass }
import ./drop_rules { is_on_one_of }
import ./notice_rules { is_known }
import ./notices { Change }
import ./placing
import ./privacy
import ./readership_lemmas
import ./readership_rules
import ./records { Notice, Placement, Run }
import ./revision_rules
import ./roles { Role }
import ./saved_rows { inside, is_placed, saved_run }
import ./state { PlacementKey, State }

// Drops all of the dates or none.
export mutation drop(
  user: User,
  edit db: State,
  edit tx: Tx,
  now: Now,
  paper_id: Text,
  number: Int,
  dates: List<Date>,
) {
  spec is_entitled = user.role >= Role.editor.rank() or (old db).employers.row(user.id) == paper_id
  claim succeeds
    == (is_entitled
      and (old db).papers.row(paper_id) is not none
      and saved_run(old db, paper_id, number) is some(saved)
      and drop_rules.can_drop(saved, dates, tokyo_date(now)))
  claim if succeeds { drop_rules.drops_just(old db, db, paper_id, number, dates) }
  claim drop_rules.keeps_orders(old db, db)
  claim if succeeds {
    drop_rules.withdraws_just_theirs(old db, db, paper_id, number, dates)
  }

  claim if succeeds and user.role >= Role.editor.rank() {
    every date in dates { drop_rules.tells_of(old db, db, paper_id, number, date) }
  }

  claim if succeeds and user.role < Role.editor.rank() {
    drop_rules.lets_off_theirs(old db, db, paper_id, number, dates)
  }

  claim if user.role < Role.editor.rank() { identical(db.notices, (old db).notices) }
  claim if succeeds {
    revision_rules.hold_for(old db, db, user.role >= Role.editor.rank(), paper_id, tokyo_date(now))
  }

  claim if succeeds { placing.adds_or_withdraws(old db, db, tokyo_date(now)) }
  claim if succeeds and readership_rules.holds(old db) { readership_rules.holds(db) }
  claim if fails { identical(db, old db) }
  claim privacy.changes_only(old db, db, paper_id)

  pass = access.pass(db, user, paper_id)
  run = pass.run(db, number)
  if refusal(run, dates, tokyo_date(now)) is some(reason) { fail calls.invalid(reason) }
  dropping = run.order.slots.map(slot => slot.date).filter(date => dates.has(date))
  prove every date: Date { dropping.has(date) == dates.has(date) }
  changes = changes_on(db, pass, number, run.order.kind_id, dropping)
  spec start = db
  db.runs.put((paper_id, number), Private(paper_id, Run { ..run, dropped: run.dropped + dropping }))
  prove drop_rules.drops_just(start, db, paper_id, number, dates)
  placing.withdraw_all(edit db, changes)
  prove drop_rules.withdraws_just_theirs(start, db, paper_id, number, dates)
  if access.is_editor(user) {
    notices.leave(edit db, edit tx, changes)
    prove every i in 0..dropping.size {
      drop_rules.tells_of(start, db, paper_id, number, dropping[i])
    } by {
      drop_rules.is_told_by(start, db, paper_id, number, dropping[i], changes[i].notice)
    }
  } else {
    mark_as_known(edit db, paper_id, number, dropping)
  }

  proof drop_rules.keep_the_stored_rules(
    start,
    db,
    paper_id,
    number,
    dates,
    access.is_editor(user),
    tokyo_date(now),
  )
  proof readership_lemmas.stays_true(start, db)
}

fn changes_on(
  db: State,
  pass: Pass,
  run_number: Int,
  kind_id: Text,
  dates: [Date],
) -> List<Change> {
  claim result.size == dates.size
  claim every i in 0..dates.size {
    notice = result[i].notice
    result[i].paper_id == pass.paper_id()
      and result[i].date == dates[i]
      and notice == Notice { run_number, kind_id, old_puzzle: notice.old_puzzle, outcome: :dropped }
      and every number: Int {
        (notice.old_puzzle == number)
          == is_placed(db, number, pass.paper_id(), run_number, dates[i])
      }
  }

  var changes = List<Change>()
  for date in dates {
    old_puzzle = pass.puzzle_on(db, run_number, date)
    notice = Notice { run_number, kind_id, old_puzzle, outcome: :dropped }
    changes.push(Change { paper_id: pass.paper_id(), date, notice })
  }

  changes
}

// The paper won't print any puzzle that it has had on these dates, even one that was replaced.
fn mark_as_known(edit db: State, paper_id: Text, run_number: Int, dates: [Date]) {
  claim every key: PlacementKey {
    is_known(db, key)
      == (is_known(old db, key)
        or (is_on_one_of(db, key, paper_id, run_number, dates)
          and inside(db.placements.row(key))?.is_withdrawn == true))
  }

  keys = dates.flat_map(date => withdrawn_from(db, paper_id, run_number, date))
  spec start = db
  for done, key in keys {
    invariant every other: PlacementKey {
      is_known(db, other) == (is_known(start, other) or keys[..done].has(other))
    }

    db.known_in_time.put(key, ())
  }
}

fn withdrawn_from(db: State, paper_id: Text, run_number: Int, date: Date) -> List<PlacementKey> {
  claim every key: PlacementKey {
    result.has(key)
      == (key.1 == paper_id
        and inside(db.placements.row(key)) == Placement { run_number, date, is_withdrawn: true })
  }

  db.placements.all_with_key(it => it.withdrawn_from, (paper_id, run_number, date)).keys()
}

// Says why these dates can't all be dropped, or returns none if they can.
fn refusal(run: Run, dates: [Date], today: Date) -> Text? {
  claim (result is none) == drop_rules.can_drop(run, dates, today)

  if run.status is not :confirmed { return "Only a confirmed run can drop dates." }
  if dates.is_empty() { return "Choose at least one date." }
  date = try dates.first_where(it => obstacle(run, it, today) is not none)
  "{date} {try obstacle(run, date, today)}, so nothing was dropped."
}

fn obstacle(run: Run, date: Date, today: Date) -> Text? {
  if not run.order.slots.any(slot => slot.date == date) { return "isn't in this run" }
  if run.dropped.has(date) { return "has already been dropped" }
  if date <= today { return "has gone to press" }
  none
}
