// What a proposal of replacements has to do, in terms of the saved rows. `propose` and `confirm` in
// replacements.stet are proved to keep these rules, which call none of the code that those run.
import time { Date }
import ../share/outcomes { Outcome }
import ./eligibility { is_fresh, is_in_stock, is_new_to_readers }
import ./notice_rules { was_left }
import ./readership_rules { overlap_counting_moves }
import ./records { Notice, Placement }
import ./replacements { Scope, Swap, Target }
import ./saved_rows { inside, is_placed, saved_run }
import ./state { PlacementKey, State }

// These are just the dates that were asked for, which are after today and have a puzzle.
pub spec fn are_targets(db: State, scope: Scope, today: Date, targets: [Target]) -> Bool {
  every target: Target {
    targets.has(target) == (can_replace(db, today, target) and is_in(db, scope, target))
  }
}

pub spec fn can_replace(db: State, today: Date, target: Target) -> Bool {
  saved_run(db, target.paper_id, target.run_number) is some(run)
    and run.status is :confirmed
    and run.order.kind_id == target.kind_id
    and run.order.slots.has(target.slot)
    and not run.dropped.has(target.slot.date)
    and target.slot.date > today
    and is_placed(db, target.puzzle, target.paper_id, target.run_number, target.slot.date)
}

spec fn is_in(db: State, scope: Scope, target: Target) -> Bool {
  match scope {
    :picked(paper_id, run_number, dates) => target.paper_id == paper_id
      and target.run_number == run_number
      and dates.has(target.slot.date)
    :retired(number) => target.puzzle == number and db.puzzles.row(number)?.is_retired == true
  }
}

pub spec fn are_well_chosen(db: State, passed_over: [Int], swaps: [Swap]) -> Bool {
  every at in 0..swaps.size { is_well_chosen(db, passed_over, swaps, at, swaps[at]) }
}

// The swap gets a puzzle that's available if there is one, and a fresh one only if none is used. It
// counts the first `count` swaps as confirmed.
pub spec fn is_well_chosen(
  db: State,
  passed_over: [Int],
  swaps: [Swap],
  count: Int,
  swap: Swap,
) -> Bool {
  if swap.new_puzzle is some(number) {
    is_available(db, passed_over, swaps, count, swap.target, number) and every other: Int {
      if is_available(db, passed_over, swaps, count, swap.target, other)
          and is_used(db, swaps, count, other) {
        is_used(db, swaps, count, number)
      }
    }
  } else {
    every other: Int {
      not is_available(db, passed_over, swaps, count, swap.target, other)
    }
  }
}

pub spec fn is_available(
  db: State,
  passed_over: [Int],
  swaps: [Swap],
  count: Int,
  target: Target,
  number: Int,
) -> Bool {
  is_in_stock(db, number, target.kind_id, target.slot.difficulty)
    and is_new_to_readers(db, number, target.paper_id)
    and not passed_over.has(number)
    and every id: Text {
      if is_given(swaps, count, number, id) {
        id != target.paper_id and not overlap_counting_moves(db, target.paper_id, id)
      }
    }
}

spec fn is_used(db: State, swaps: [Swap], count: Int, number: Int) -> Bool {
  not is_fresh(db, number) or any id: Text { is_given(swaps, count, number, id) }
}

// Whether one of the first `count` swaps gives the puzzle to the paper.
pub spec fn is_given(swaps: [Swap], count: Int, number: Int, paper_id: Text) -> Bool {
  any i in 0..count {
    swaps.get(i) is some(swap) and swap.new_puzzle == number and swap.target.paper_id == paper_id
  }
}

// Each old puzzle is withdrawn, each new one is on its date, and no other puzzle has moved.
pub spec fn saves_exactly(before: State, after: State, swaps: [Swap]) -> Bool {
  has_each = every swap in swaps {
    Target { paper_id, run_number, slot, puzzle, .. } = swap.target
    inside(after.placements.row((puzzle, paper_id)))
        == Placement { run_number, date: slot.date, is_withdrawn: true }
      and if swap.new_puzzle is some(number) {
        is_placed(after, number, paper_id, run_number, slot.date)
      }
  }

  has_each and every key: PlacementKey {
    identical(after.placements.row(key), before.placements.row(key))
      or swaps.any(
        it => it.target.paper_id == key.1 and (it.target.puzzle == key.0 or it.new_puzzle == key.0)
      )
  }
}

// Each swap leaves its paper an open notice, which gives the kind and the right numbers.
pub spec fn tells_of_each(before: State, after: State, swaps: [Swap]) -> Bool {
  every swap in swaps {
    Target { paper_id, run_number, kind_id, slot, puzzle } = swap.target
    outcome: Outcome = if swap.new_puzzle is some(number) { :replaced(number) } else { :unfilled }
    was_left(before, after, paper_id, slot.date, Notice {
      run_number,
      kind_id,
      old_puzzle: puzzle,
      outcome,
      is_open: true,
    })
  }
}
