// The notices that tell a paper what an editor has replaced or dropped.
import calls { Seen }
import time { Date }
import server/backend { Now, Staff, Tx, User }
import server/private_rows { Private }
import ../share/ordering { tokyo_date }
import ../share/outcomes { Outcome }
import ./access { Pass }
import ./kinds
import ./notice_mail
import ./notice_rules { leaves_exactly, leaves_the_first, ticks_off_exactly }
import ./papers
import ./privacy
import ./records { Notice, Placement }
import ./revision_rules
import ./roles { Role }
import ./state { NoticeKey, State }

// A notice that's about to be left.
pub data Change { paper_id: Text, date: Date, notice: Notice }

// Saves the notices, and mails them to their papers' clients.
pub fn leave(edit db: State, edit tx: Tx, changes: [Change]) {
  claim leaves_exactly(old db, db, changes)

  spec start = db
  for done, Change { paper_id, date, notice } in changes {
    invariant leaves_the_first(start, db, changes, done)

    number = db.notices.count_by(it => it.about, (paper_id, date)) + 1
    db.notices.insert((paper_id, date, number), Private(paper_id, notice))
    prove notice_rules.saved_notice(db, (paper_id, date, number)) == changes[done].notice
  }

  notice_mail.queue(edit db, edit tx, changes)
}

// `number` tells it from the paper's other notices about that date.
pub data OpenNotice {
  date: Date,
  number: Int,
  run_number: Int,
  kind: Text,
  old_puzzle: Int?,
  outcome: Outcome,
}

// The earliest date comes first, and then the oldest notice.
export query list(user: User, db: State, paper_id: Text) -> List<OpenNotice> {
  spec is_own_paper = db.employers.row(user.id) == paper_id and db.papers.row(paper_id) is not none
  claim if is_own_paper { succeeds }
  claim if succeeds { notice_rules.are_the_open_notices(db, paper_id, result) }

  pass = access.pass(db, user, paper_id)
  open_keys(db, paper_id).map(((_, date, number)) => {
    Notice { run_number, kind_id, old_puzzle, outcome, .. } = pass.notice(db, date, number)
    OpenNotice { date, number, run_number, kind: kinds.name_of(db, kind_id), old_puzzle, outcome }
  })
}

pub spec fn comes_before(one: NoticeKey, other: NoticeKey) -> Bool {
  one.1 < other.1 or (one.1 == other.1 and one.2 < other.2)
}

// These claims fix the result, so privacy.stet can show that other papers' rows don't affect it.
pub fn open_keys(db: State, paper_id: Text) -> List<NoticeKey> {
  claim every key: NoticeKey {
    result.has(key) == (key.0 == paper_id and notice_rules.is_open(db, key))
  }

  claim result.strictly_sorted((a, b) => comes_before(a, b))

  db.notices.all_with_key(it => it.open, paper_id).keys()
}

// Ticks off just the notices that were on the screen. What one says never changes, so there's
// nothing to compare, and it's no matter if a colleague got there first.
export mutation tick_off(
  user: User,
  edit db: State,
  now: Now,
  paper_id: Text,
  seen: Seen<List<OpenNotice>>,
) {
  spec is_entitled = user.role >= Role.editor.rank() or (old db).employers.row(user.id) == paper_id
  spec are_saved = every it in seen.value {
    (old db).notices.row((paper_id, it.date, it.number)) is not none
  }

  claim succeeds == (is_entitled and (old db).papers.row(paper_id) is not none and are_saved)
  claim if succeeds {
    ticks_off_exactly(old db, db, paper_id, seen.value, seen.value.size, tokyo_date(now))
  }

  claim if succeeds {
    revision_rules.hold_for(old db, db, user.role >= Role.editor.rank(), paper_id, tokyo_date(now))
  }

  claim privacy.changes_only(old db, db, paper_id)

  pass = access.pass(db, user, paper_id)
  if not seen.value.all(it => db.notices.has((paper_id, it.date, it.number))) {
    fail calls.not_found()
  }

  close_all(edit db, pass, seen.value, tokyo_date(now))
}

fn close_all(edit db: State, pass: Pass, seen: [OpenNotice], today: Date) {
  claim ticks_off_exactly(old db, db, pass.paper_id(), seen, seen.size, today)

  paper_id = pass.paper_id()
  spec start = db
  for done, OpenNotice { date, number, .. } in seen {
    invariant ticks_off_exactly(start, db, paper_id, seen, done, today)

    notice = pass.notice(db, date, number)
    if not notice.is_open { continue }
    db.notices.put((paper_id, date, number), Private(paper_id, Notice { ..notice, is_open: false }))
    if notice.old_puzzle is some(puzzle) and date > today {
      withdrawn = Placement { run_number: notice.run_number, date, is_withdrawn: true }
      if pass.placement(db, puzzle) != withdrawn { panic("a notice's old puzzle was withdrawn") }
      db.known_in_time.put((puzzle, paper_id), ())
    }
  }
}

pub data UnseenChanges { key paper_id: Text, paper: Text, count: Int, earliest: Date }

// A line for each paper that has open notices. The earliest comes first, and then the paper that
// was added first.
export query unseen(_editor: Staff, db: State) -> List<UnseenChanges> {
  lines = db.papers.all().keys().filter_map(paper_id => {
    keys = open_keys(db, paper_id)
    (_, earliest, _) = try keys.first()
    UnseenChanges { paper_id, paper: papers.name_of(db, paper_id), count: keys.size, earliest }
  })

  lines.sorted_by(line => line.earliest)
}
