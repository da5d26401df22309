// Ordering a run, and calling one off before it's confirmed.
import calls
import time { Date }
import server/backend { Now, Staff, User }
import server/private_rows { Private }
import ../share/ordering { Slot, span_refusal, tokyo_date }
import ./access { Pass }
import ./kinds
import ./papers
import ./privacy
import ./records { Note, Order, Run, Slots }
import ./revision_rules
import ./saved_rows { saved_run }
import ./state { State }

// Runs are never deleted, and the editor's screens read them all. The dates on offer limit a
// paper's live runs, and this limits those that its clients can add by ordering and canceling.
const max_canceled_in_a_year = 500

pub data Request { kind_id: Text, slots: List<Slot>, note: Note = "" }

// What the order form starts from.
pub data BlankOrder { paper: Text, today: Date }

export query blank(user: User, db: State, now: Now, paper_id: Text) -> BlankOrder {
  pass = access.pass(db, user, paper_id)
  BlankOrder { paper: papers.name_of(db, pass.paper_id()), today: tokyo_date(now) }
}

// Returns the run's number.
export mutation place(
  user: User,
  edit db: State,
  now: Now,
  paper_id: Text,
  request: Request,
) -> Int {
  // The run that's saved is waiting, and has just what was asked for.
  claim if succeeds {
    saved_run(db, paper_id, result) is some(run)
      and run.status is :waiting
      and run.order.kind_id == request.kind_id
      and run.order.note == request.note
      and is_permutation(run.order.slots, request.slots)
  }

  claim revision_rules.drops_nothing(old db, db)
  claim privacy.changes_only(old db, db, paper_id)

  pass = access.pass(db, user, paper_id)
  _ = kinds.find(db, request.kind_id)
  order = Order {
    kind_id: request.kind_id,
    slots: checked_slots(request.slots, tokyo_date(now)),
    note: request.note,
    placed_by: user.id,
    placed_at: now,
  }

  earlier = pass.runs(db)
  check_is_not_a_repeat(earlier, order)
  if not access.is_editor(user) { check_has_canceled_few(earlier, now) }
  number = earlier.size + 1
  db.runs.insert((paper_id, number), Private(paper_id, Run { order }))
  number
}

export mutation cancel(user: User, edit db: State, paper_id: Text, number: Int) {
  claim if succeeds { saved_run(db, paper_id, number)?.status == some(:canceled) }
  claim revision_rules.drops_nothing(old db, db)
  claim privacy.changes_only(old db, db, paper_id)

  run = waiting_run(db, access.pass(db, user, paper_id), number)
  db.runs.put((paper_id, number), Private(paper_id, Run { ..run, status: :canceled }))
}

export mutation decline(editor: Staff, edit db: State, paper_id: Text, number: Int, reason: Note) {
  claim if succeeds { saved_run(db, paper_id, number)?.status == some(:declined) }
  claim revision_rules.drops_nothing(old db, db)
  claim privacy.changes_only(old db, db, paper_id)

  run = waiting_run(db, access.editor_pass(db, editor, paper_id), number)
  if reason.is_blank() { fail calls.invalid("Tell the paper why.", field: "reason") }
  db.runs.put((paper_id, number), Private(paper_id, Run { ..run, status: :declined, reason }))
}

// An order never changes, so a run that's still waiting is the one that the person saw.
fn waiting_run(db: State, pass: Pass, number: Int) -> Run {
  run = pass.run(db, number)
  if run.status is not :waiting {
    fail calls.invalid("This run has already been {run.status.name}.")
  }

  run
}

fn checked_slots(requested: [Slot], today: Date) -> Slots {
  slots = requested.sorted_by(slot => slot.date)
  (some(first), some(last)) =
    (slots.first(), slots.last()) else fail calls.invalid("Choose at least one date.")
  if span_refusal(first.date, last.date, today) is some(reason) { fail calls.invalid(reason) }
  Slots.of(slots) else fail calls.invalid("A run can have each date only once.")
}

// Two colleagues may both think that next month is theirs to order.
fn check_is_not_a_repeat(earlier: [(Int, Run)], order: Order) {
  wanted = Set.of(order.slots)
  for (number, run) in earlier {
    if not run.status.is_live() or run.order.kind_id != order.kind_id { continue }
    if run.order.slots.first_where(slot => wanted.has(slot) and not run.dropped.has(slot.date))
        is some(repeat) {
      fail calls.invalid("Run {number} already has that kind and difficulty on {repeat.date}.")
    }
  }
}

fn check_has_canceled_few(earlier: [(Int, Run)], now: Moment) {
  year_ago = now - 24h * 365
  canceled = earlier.count(((_, run)) => run.status is :canceled and run.order.placed_at > year_ago)
  if canceled >= max_canceled_in_a_year {
    fail calls.invalid("Your paper has canceled too many runs this year. Ask the editor to order.")
  }
}
