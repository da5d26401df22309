// Dropping dates of a confirmed run, such as a press holiday, or all that are left.
import calls
import time { Date }
import server/backend { Now, Tx, User }
import server/private_rows { Private }
import ../share/ordering { tokyo_date }
import ./access
import ./notices { Change }
import ./placing
import ./records { Notice, Run }
import ./state { State }

// Drops all of the dates or none.
export mutation drop(
  user: User,
  edit db: State,
  edit tx: Tx,
  now: Now,
  paper_id: Text,
  number: Int,
  dates: List<Date>,
) {
  pass = access.pass(db, user, paper_id)
  run = pass.run(db, number)
  check_can_drop(run, dates, tokyo_date(now))
  dropping = run.order.slots.map(slot => slot.date).filter(date => dates.has(date))
  db.runs.put((paper_id, number), Private(paper_id, Run { ..run, dropped: run.dropped + dropping }))
  var changes = List<Change>()
  for date in dropping {
    old_puzzle = placing.withdraw(edit db, pass, number, date)
    notice = Notice {
      run_number: number,
      kind_id: run.order.kind_id,
      old_puzzle,
      outcome: :dropped,
    }

    changes.push(Change { paper_id, date, notice })
  }

  if access.is_editor(user) {
    notices.leave(edit db, edit tx, changes)
  } else {
    mark_as_known(edit db, paper_id, number, dropping)
  }
}

// The paper won't print any puzzle that it has had on these dates, even one that was replaced.
fn mark_as_known(edit db: State, paper_id: Text, run_number: Int, dates: [Date]) {
  keys = dates.flat_map(date => {
    db.placements.all_with_key(it => it.withdrawn_from, (paper_id, run_number, date)).keys()
  })

  for key in keys { db.known_in_time.put(key, ()) }
}

fn check_can_drop(run: Run, dates: [Date], today: Date) {
  if run.status is not :confirmed { fail calls.invalid("Only a confirmed run can drop dates.") }
  if dates.is_empty() { fail calls.invalid("Choose at least one date.") }
  for date in dates {
    if not run.order.slots.any(slot => slot.date == date) {
      fail refusal(date, "isn't in this run")
    }

    if run.dropped.has(date) { fail refusal(date, "has already been dropped") }
    if date <= today { fail refusal(date, "has gone to press") }
  }
}

fn refusal(date: Date, reason: Str) -> calls.CallError {
  calls.invalid("{date} {reason}, so nothing was dropped.")
}
