// The one place where a puzzle is given to a paper, or withdrawn. Its caller has to prove that each
// pick is eligible, so a run is never given up halfway. `State.rules` checks what's saved as well.
import time { Date }
import server/private_rows { Private }
import ../share/ordering { Slot }
import ./eligibility { is_in_stock, is_new_to_readers }
import ./notices { Change }
import ./readership
import ./readership_rules
import ./records { Placement }
import ./saved_rows { inside, is_placed, saved_run }
import ./state { PlacementKey, State }
import ./trace_rules
import ./traces { leave_traces }

// `puzzle` is none if no puzzle is eligible.
pub data Pick { slot: Slot, puzzle: Int? }

// What the proofs of `State.rules` need to know of each placement that a change adds.
pub spec fn adds_only_allowed(before: State, after: State) -> Bool {
  every key: PlacementKey {
    identical(after.placements.row(key), before.placements.row(key))
      or is_allowed(before, after, key)
  }
}

// The same, for a change that also withdraws puzzles from dates after today.
pub spec fn adds_or_withdraws(before: State, after: State, today: Date) -> Bool {
  every key: PlacementKey {
    identical(after.placements.row(key), before.placements.row(key))
      or is_allowed(before, after, key)
      or (inside(before.placements.row(key)) is some(placement)
        and placement.date > today
        and was_withdrawn(before, after, key))
  }
}

spec fn is_allowed(before: State, after: State, key: PlacementKey) -> Bool {
  before.placements.row(key) is none
    and after.puzzles.row(key.0)?.is_retired != true
    and readership_rules.is_clear_counting_moves(after, key)
    and after.was_ordered(key)
}

spec fn was_withdrawn(before: State, after: State, key: PlacementKey) -> Bool {
  inside(before.placements.row(key)) is some(placement)
    and identical(
      after.placements.row(key),
      some(Private(key.1, Placement { ..placement, is_withdrawn: true })),
    )
}

pub fn place_all(edit db: State, paper_id: Text, run_number: Int, picks: [Pick]) {
  proved require every i in 0..picks.size {
    if picks[i].puzzle is some(number) {
      is_new_to_readers(db, number, paper_id)
        and every earlier in 0..i { picks[earlier].puzzle != number }
    }
  }

  proved require saved_run(db, paper_id, run_number) is some(run)
    and run.status is :confirmed
    and every pick in picks {
      if pick.puzzle is some(number) {
        run.order.slots.has(pick.slot)
          and not run.dropped.has(pick.slot.date)
          and is_in_stock(db, number, run.order.kind_id, pick.slot.difficulty)
      }
    }

  claim every number: Int, id: Text {
    identical(db.placements.row((number, id)), (old db).placements.row((number, id)))
      or (id == paper_id and picks.any(pick => pick.puzzle == number))
  }

  claim every pick in picks {
    if pick.puzzle is some(number) { is_placed(db, number, paper_id, run_number, pick.slot.date) }
  }

  claim adds_only_allowed(old db, db)
  claim trace_rules.traces_just_moves(old db, db)

  spec start = db
  for done, pick in picks {
    // Each row that's been added is one of the picks so far, and the others are as they were.
    invariant every number: Int, id: Text {
      if start.placements.row((number, id)) is none
          and db.placements.row((number, id)) is some(stored) {
        id == paper_id and any i in 0..done {
          picks[i].puzzle == number and identical(stored, Private(paper_id, Placement {
            run_number,
            date: picks[i].slot.date,
          }))
        }
      } else {
        identical(db.placements.row((number, id)), start.placements.row((number, id)))
      }
    }

    invariant every i in 0..done {
      if picks[i].puzzle is some(number) {
        identical(
          db.placements.row((number, paper_id)),
          some(Private(paper_id, Placement { run_number, date: picks[i].slot.date })),
        )
      }
    }

    number = pick.puzzle else continue
    placement = Placement { run_number, date: pick.slot.date }

    // So `insert` doesn't panic.
    prove db.placements.row((number, paper_id)) is none
    db.placements.insert((number, paper_id), Private(paper_id, placement))
  }

  keys: List<PlacementKey> = picks.filter_map(pick => (try pick.puzzle, copy paper_id))
  leave_traces(edit db, keys, readership.moves_of(db, paper_id))
}

pub spec fn withdraws_exactly(before: State, after: State, changes: [Change]) -> Bool {
  every key: PlacementKey {
    if changes.any(it => it.paper_id == key.1 and it.notice.old_puzzle == key.0) {
      was_withdrawn(before, after, key)
    } else {
      identical(after.placements.row(key), before.placements.row(key))
    }
  }
}

// Takes each change's old puzzle off its date.
pub fn withdraw_all(edit db: State, changes: [Change]) {
  proved require every it in changes {
    if it.notice.old_puzzle is some(number) {
      is_placed(db, number, it.paper_id, it.notice.run_number, it.date)
    }
  }

  claim withdraws_exactly(old db, db, changes)

  spec start = db
  for done, Change { paper_id, date, notice } in changes {
    invariant withdraws_exactly(start, db, changes[..done])

    number = notice.old_puzzle else continue
    withdrawn = Placement { run_number: notice.run_number, date, is_withdrawn: true }
    db.placements.put((number, paper_id), Private(paper_id, withdrawn))
  }
}
