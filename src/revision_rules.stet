// What a change may do to confirmed dates and their notices, in terms of the saved rows. A mutation
// that edits runs, placements or notices claims these, and the code in guards/ claims to pass any
// change that keeps them. They're opaque so that the proofs of `State.rules` needn't look inside.
import time { Date }
import ./notice_rules { is_known, is_open, saved_notice, was_left }
import ./records { Notice, Placement }
import ./saved_rows { inside, is_dropped, is_placed }
import ./state { NoticeKey, PlacementKey, RunKey, State }

pub spec fn hold_for(
  before: State,
  after: State,
  is_editor: Bool,
  paper_id: Text?,
  today: Date,
) -> Bool {
  drops_in_advance(before, after, today)
    and withdraws_in_advance(before, after, today)
    and (is_editor or withdraws_by_dropping(before, after, paper_id))
    and (not is_editor or (tells_of_withdrawals(before, after) and tells_of_drops(before, after)))
    and keeps_notices(before, after)
    and lets_off_rightly(before, after, is_editor, today)
}

pub spec fn drops_nothing(before: State, after: State) -> Bool {
  opaque
  every key: RunKey, date: Date {
    is_dropped(after, key.0, key.1, date) == is_dropped(before, key.0, key.1, date)
  }
}

pub spec fn drops_in_advance(before: State, after: State, today: Date) -> Bool {
  opaque
  every key: RunKey, date: Date {
    if is_dropped(after, key.0, key.1, date) != is_dropped(before, key.0, key.1, date) {
      is_dropped(after, key.0, key.1, date)
        and date > today
        and every number: Int { not is_placed(after, number, key.0, key.1, date) }
    }
  }
}

pub spec fn withdraws_in_advance(before: State, after: State, today: Date) -> Bool {
  opaque
  every key: PlacementKey {
    if before.placements.row(key) is not none and is_changed(before, after, key) {
      inside(before.placements.row(key)) is some(placement)
        and placement.date > today
        and inside(after.placements.row(key)) == Placement { ..placement, is_withdrawn: true }
    }
  }
}

pub spec fn withdraws_by_dropping(before: State, after: State, paper_id: Text?) -> Bool {
  opaque
  every key: PlacementKey {
    if is_changed(before, after, key) {
      paper_id == key.1
        and inside(before.placements.row(key)) is some(placement)
        and is_dropped(after, key.1, placement.run_number, placement.date)
    }
  }
}

pub spec fn tells_of_withdrawals(before: State, after: State) -> Bool {
  opaque
  every key: PlacementKey {
    if is_changed(before, after, key) and inside(before.placements.row(key)) is some(placement) {
      any notice: Notice {
        was_left(before, after, key.1, placement.date, notice)
          and notice.run_number == placement.run_number
          and notice.old_puzzle == key.0
      }
    }
  }
}

pub spec fn tells_of_drops(before: State, after: State) -> Bool {
  opaque
  every key: RunKey, date: Date {
    if is_dropped(after, key.0, key.1, date) and not is_dropped(before, key.0, key.1, date) {
      any notice: Notice {
        was_left(before, after, key.0, date, notice)
          and notice.run_number == key.1
          and notice.outcome is :dropped
      }
    }
  }
}

pub spec fn keeps_notices(before: State, after: State) -> Bool {
  opaque
  every key: NoticeKey {
    identical(after.notices.row(key), before.notices.row(key))
      or (before.notices.row(key) is none and is_open(after, key))
      or (saved_notice(before, key) is some(notice)
        and saved_notice(after, key) == Notice { ..notice, is_open: false })
  }
}

pub spec fn lets_off_rightly(before: State, after: State, is_editor: Bool, today: Date) -> Bool {
  opaque
  every key: PlacementKey {
    if is_known(after, key) != is_known(before, key) {
      is_known(after, key)
        and inside(after.placements.row(key)) is some(placement)
        and placement.is_withdrawn
        and placement.date > today
        and (is_ticked_off(after, key, placement.date)
          or (not is_editor
            and is_dropped(after, key.1, placement.run_number, placement.date)
            and not is_dropped(before, key.1, placement.run_number, placement.date)))
    }
  }
}

pub spec fn is_ticked_off(db: State, key: PlacementKey, date: Date) -> Bool {
  any number: Int {
    saved_notice(db, (key.1, date, number)) is some(notice)
      and notice.old_puzzle == key.0
      and not notice.is_open
  }
}

spec fn is_changed(before: State, after: State, key: PlacementKey) -> Bool {
  not identical(after.placements.row(key), before.placements.row(key))
}
