// What leaving and ticking off notices have to do, in terms of the saved rows. These rules call
// none of the code that the server runs.
import time { Date }
import server/private_rows { Private }
import ./notices { Change, OpenNotice }
import ./records { Notice }
import ./saved_rows { inside }
import ./state { NoticeKey, PlacementKey, State }

pub spec fn saved_notice(db: State, key: NoticeKey) -> Notice? { inside(db.notices.row(key)) }

pub spec fn is_open(db: State, key: NoticeKey) -> Bool {
  saved_notice(db, key) is some(notice) and notice.is_open
}

pub spec fn was_left(
  before: State,
  after: State,
  paper_id: Text,
  date: Date,
  notice: Notice,
) -> Bool {
  any key: NoticeKey {
    key.0 == paper_id
      and key.1 == date
      and before.notices.row(key) is none
      and saved_notice(after, key) == notice
  }
}

// Each of these notices is left, and no other is left or changed.
pub spec fn leaves_exactly(before: State, after: State, changes: [Change]) -> Bool {
  leaves_the_first(before, after, changes, changes.size)
}

pub spec fn leaves_the_first(before: State, after: State, changes: [Change], count: Int) -> Bool {
  has_each = every i in 0..count {
    changes.get(i) is some(it) and was_left(before, after, it.paper_id, it.date, it.notice)
  }

  has_each and every key: NoticeKey {
    identical(after.notices.row(key), before.notices.row(key))
      or (before.notices.row(key) is none and any i in 0..count {
        changes.get(i) is some(it)
          and it.paper_id == key.0
          and saved_notice(after, key) == it.notice
      })
  }
}

// Those of the first `count` notices that were open are ticked off, and no others change. Their old
// puzzles count as known if their dates are still to come, and no others do.
pub spec fn ticks_off_exactly(
  before: State,
  after: State,
  paper_id: Text,
  seen: [OpenNotice],
  count: Int,
  today: Date,
) -> Bool {
  has_the_notices = every key: NoticeKey {
    is_seen = any i in 0..count {
      seen.get(i) is some(it) and it.date == key.1 and it.number == key.2
    }

    if key.0 == paper_id and is_seen and is_open(before, key) {
      was_ticked_off(before, after, key)
    } else {
      identical(after.notices.row(key), before.notices.row(key))
    }
  }

  has_the_notices and every key: PlacementKey {
    is_known(after, key) == (is_known(before, key) or is_ticked_in_time(before, after, key, today))
  }
}

spec fn was_ticked_off(before: State, after: State, key: NoticeKey) -> Bool {
  saved_notice(before, key) is some(notice)
    and notice.is_open
    and identical(after.notices.row(key), some(Private(key.0, Notice { ..notice, is_open: false })))
}

// Whether the notice that withdrew the puzzle is ticked off in this change, before its date comes.
spec fn is_ticked_in_time(before: State, after: State, key: PlacementKey, today: Date) -> Bool {
  inside(before.placements.row(key)) is some(placement)
    and placement.is_withdrawn
    and placement.date > today
    and any number: Int {
      was_ticked_off(before, after, (key.1, placement.date, number))
        and saved_notice(before, (key.1, placement.date, number))?.old_puzzle == key.0
    }
}

pub spec fn is_known(db: State, key: PlacementKey) -> Bool { db.known_in_time.row(key) is not none }

// These are all of the paper's open notices and no others, each as it was saved.
pub spec fn are_the_open_notices(db: State, paper_id: Text, shown: [OpenNotice]) -> Bool {
  misses_none = every key: NoticeKey {
    if key.0 == paper_id and is_open(db, key) {
      shown.any(it => it.date == key.1 and it.number == key.2)
    }
  }

  misses_none and every it in shown {
    saved_notice(db, (paper_id, it.date, it.number)) is some(notice)
      and notice.is_open
      and (notice.old_puzzle, notice.outcome) == (it.old_puzzle, it.outcome)
  }
}
