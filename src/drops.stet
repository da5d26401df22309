// Dropping dates of a confirmed run, such as a press holiday, or all that are left.
import calls
import time { Date }
import server/backend { Now, User }
import server/private_rows { Private }
import ../share/ordering { tokyo_date }
import ./access
import ./placing
import ./records { Run }
import ./state { State }

// Drops all of the dates or none.
export mutation drop(
  user: User,
  edit db: State,
  now: Now,
  paper_id: Text,
  number: Int,
  dates: List<Date>,
) {
  pass = access.pass(db, user, paper_id)
  if access.is_editor(user) { fail calls.forbidden("Only the paper can drop its dates.") }
  run = pass.run(db, number)
  check_can_drop(run, dates, tokyo_date(now))
  dropping = run.order.slots.map(slot => slot.date).filter(date => dates.has(date))
  db.runs.put((paper_id, number), Private(paper_id, Run { ..run, dropped: run.dropped + dropping }))
  for date in dropping { _ = placing.withdraw(edit db, pass, number, date) }
}

fn check_can_drop(run: Run, dates: [Date], today: Date) {
  if run.status is not :confirmed { fail calls.invalid("Only a confirmed run can drop dates.") }
  if dates.is_empty() { fail calls.invalid("Choose at least one date.") }
  for date in dates {
    if not run.order.slots.any(slot => slot.date == date) {
      fail refusal(date, "isn't in this run")
    }

    if run.dropped.has(date) { fail refusal(date, "has already been dropped") }
    if date <= today { fail refusal(date, "has gone to press") }
  }
}

fn refusal(date: Date, reason: Str) -> calls.CallError {
  calls.invalid("{date} {reason}, so nothing was dropped.")
}
