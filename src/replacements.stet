// Replacing the puzzles on confirmed dates. As with a run's first puzzles, a proposal reserves
// nothing, and is worked out again inside the change that confirms it.
import calls { Seen }
import time { Date }
import server/backend { Now, Staff, Tx }
import ../share/ordering { Slot, tokyo_date }
import ../share/outcomes { Outcome }
import ./access { Pass }
import ./notices { Change }
import ./papers
import ./placing { Pick }
import ./privacy
import ./proposals { changed_message }
import ./readership { Readers, holders_of }
import ./readership_lemmas
import ./readership_rules
import ./records { Notice, Placement }
import ./replacement_rules {
  are_targets, are_well_chosen, can_replace, is_available, is_given, is_well_chosen,
}
import ./revision_rules
import ./saved_rows { is_placed, saved_run }
import ./shelf { Shelf }
import ./state { PlacementKey, State }
import ./trace_rules

// The editor replaces some of a run's dates, or all that a retired puzzle has in any paper.
pub type Scope = picked(paper_id: Text, run_number: Int, dates: List<Date>) | retired(puzzle: Int)

// A date that can be replaced, and the puzzle that it has now.
pub data Target { paper_id: Text, run_number: Int, kind_id: Text, slot: Slot, puzzle: Int }

// `new_puzzle` is none if no puzzle is eligible.
pub data Swap { target: Target, new_puzzle: Int? }

// All that the editor's decision rests on.
pub data Plan { scope: Scope, passed_over: List<Int>, swaps: List<Swap> }

// What's shown beside a swap. Its new puzzle is fresh if `also_in` names no papers. If it has none,
// `is_passed_over` says that it could have had one that was passed over.
pub data Remark { paper: Text, also_in: List<Text>, is_passed_over: Bool }

// There's a remark for each swap, in the same order.
pub data Proposal { plan: Plan, remarks: List<Remark> }

export query propose(
  editor: Staff,
  db: State,
  now: Now,
  scope: Scope,
  passed_over: List<Int>,
) -> Proposal {
  claim if succeeds {
    result.plan.scope == scope and result.plan.passed_over == passed_over
  }

  claim if succeeds {
    are_targets(db, scope, tokyo_date(now), result.plan.swaps.map(it => it.target))
  }

  claim if succeeds { are_well_chosen(db, passed_over, result.plan.swaps) }

  (swaps, remarks) = choose(db, targets_in(db, editor, scope, tokyo_date(now)), passed_over)
  Proposal { plan: Plan { scope, passed_over, swaps }, remarks }
}

// In the order that they're filled.
fn targets_in(db: State, editor: Staff, scope: Scope, today: Date) -> List<Target> {
  claim if succeeds { are_targets(db, scope, today, result) }

  match scope {
    :picked(paper_id, run_number, dates) =>
      targets_on(db, access.editor_pass(db, editor, paper_id), run_number, dates, today)
    :retired(puzzle) => targets_with(db, editor, puzzle, today)
  }
}

// The nearest comes first, and then the paper that was added first, as in the queue.
fn targets_with(db: State, editor: Staff, puzzle: Int, today: Date) -> List<Target> {
  claim if succeeds { are_targets(db, :retired(puzzle), today, result) }

  if db.puzzles.get(puzzle)?.is_retired != true { return [] }
  var targets = List<Target>()
  holders = holders_of(db, puzzle)
  for done, paper_id in holders {
    invariant every target: Target {
      targets.has(target)
        == (can_replace(db, today, target)
          and target.puzzle == puzzle
          and holders[..done].has(target.paper_id))
    }

    pass = access.editor_pass(db, editor, paper_id)
    Placement { run_number, date, is_withdrawn } =
      pass.placement(db, puzzle) else panic("a placement is saved under its own paper")
    if not is_withdrawn {
      targets.append(targets_on(db, pass, run_number, [date], today))
    }
  }

  targets.sorted_by(target => target.slot.date)
}

// Those of these dates that are after today and have a puzzle.
fn targets_on(
  db: State,
  pass: Pass,
  run_number: Int,
  dates: List<Date>,
  today: Date,
) -> List<Target> {
  claim if succeeds {
    are_targets(db, :picked(pass.paper_id(), run_number, dates), today, result)
  }

  run = pass.run(db, run_number)
  if run.status is not :confirmed { return [] }
  run.order.slots
    .filter(slot => slot.date > today and dates.has(slot.date) and not run.dropped.has(slot.date))
    .filter_map(slot => {
      puzzle = try pass.puzzle_on(db, run_number, slot.date)
      Target { paper_id: pass.paper_id(), run_number, kind_id: run.order.kind_id, slot, puzzle }
    })
}

// Each date counts those before it as confirmed.
fn choose(db: State, targets: [Target], passed_over: [Int]) -> (List<Swap>, List<Remark>) {
  claim result.0.size == targets.size
    and every i in 0..targets.size { result.0[i].target == targets[i] }
  claim are_well_chosen(db, passed_over, result.0)

  first = targets.first() else return ([], [])
  var shelf = Shelf(db, first.kind_id), swaps = List<Swap>(), remarks = List<Remark>()
  for done, target in targets {
    invariant swaps.size == done and every i in 0..done { swaps[i].target == targets[i] }
    invariant shelf.is_after(db, first.kind_id, swaps)
    invariant are_well_chosen(db, passed_over, swaps)

    if target.kind_id != first.kind_id { panic("a run, or a puzzle's dates, are all of one kind") }
    swap = next_swap(db, shelf, passed_over, swaps, target)
    remarks.push(Remark(db, shelf, swap))
    if swap.new_puzzle is some(number) { shelf.hand_out(number, target.paper_id) }
    swaps.push(swap)
  }

  (swaps, remarks)
}

fn next_swap(db: State, shelf: Shelf, passed_over: [Int], earlier: [Swap], target: Target) -> Swap {
  proved require shelf.is_after(db, target.kind_id, earlier)
  claim result.target == target and is_well_chosen(db, passed_over, earlier, earlier.size, result)

  best = shelf.best_for(Readers(db, target.paper_id), target.slot.difficulty, passed_over)
  Swap { target, new_puzzle: best?.number }
}

// `shelf` is as it was when the swap's puzzle was chosen.
fn Remark.new(db: State, shelf: Shelf, swap: Swap) -> Remark {
  Target { paper_id, slot, .. } = swap.target
  holders = swap.new_puzzle.map(number => shelf.holders(number)) else []
  Remark {
    paper: papers.name_of(db, paper_id),
    also_in: holders.map(id => papers.name_of(db, id)),
    is_passed_over: swap.new_puzzle is none
      and shelf.best_for(Readers(db, paper_id), slot.difficulty, []) is not none,
  }
}

export mutation confirm(editor: Staff, edit db: State, edit tx: Tx, now: Now, seen: Seen<Plan>) {
  spec shown = seen.value

  // It's accepted just when it has a date, and is what `propose` would send now.
  claim if propose(editor, old db, now, shown.scope, shown.passed_over) returns current {
    succeeds == (current.plan == shown and not shown.swaps.is_empty())
  }

  claim if succeeds { replacement_rules.saves_exactly(old db, db, shown.swaps) }
  claim if succeeds { replacement_rules.tells_of_each(old db, db, shown.swaps) }
  claim if succeeds { placing.adds_or_withdraws(old db, db, tokyo_date(now)) }
  claim if succeeds { trace_rules.traces_just_moves(old db, db) }
  claim if succeeds {
    revision_rules.hold_for(old db, db, true, none, tokyo_date(now))
  }

  claim if succeeds and readership_rules.holds(old db) { readership_rules.holds(db) }
  claim privacy.changes_only_theirs(old db, db, shown.swaps)

  plan = propose(editor, db, now, seen.value.scope, seen.value.passed_over).plan
  seen.check_unchanged(plan, message: changed_message)
  if plan.swaps.is_empty() { fail calls.invalid("There's nothing to replace.") }

  spec start = db
  changes = plan.swaps.map(change_by)
  prove every swap in plan.swaps { can_replace(db, tokyo_date(now), swap.target) }
  swap_puzzles(edit db, plan.swaps, changes, tokyo_date(now))
  notices.leave(edit db, edit tx, changes)
  prove identical(plan.swaps, shown.swaps)
  proof readership_lemmas.stays_true(start, db)
}

fn swap_puzzles(edit db: State, swaps: [Swap], changes: [Change], today: Date) {
  proved require changes.size == swaps.size and every at in 0..swaps.size {
    changes[at] == change_by(swaps[at])
      and can_replace(db, today, swaps[at].target)
      and can_place(db, swaps, at)
  }

  claim replacement_rules.saves_exactly(old db, db, swaps)
  claim placing.adds_or_withdraws(old db, db, today)
  claim trace_rules.traces_just_moves(old db, db)

  spec start = db
  placing.withdraw_all(edit db, changes)
  spec withdrawn = db
  prove every key: PlacementKey {
    (db.placements.row(key) is none) == (start.placements.row(key) is none)
  }

  place_new_puzzles(edit db, swaps)
  prove every key: PlacementKey {
    start.placements.row(key) is none
      or identical(db.placements.row(key), withdrawn.placements.row(key))
  }
}

fn place_new_puzzles(edit db: State, swaps: [Swap]) {
  proved require every at in 0..swaps.size { can_place(db, swaps, at) }
  claim placing.adds_only_allowed(old db, db)
  claim trace_rules.traces_just_moves(old db, db)
  claim has_added(old db, db, swaps, swaps.size)

  spec start = db
  for done, Swap { target, new_puzzle } in swaps {
    invariant placing.adds_only_allowed(start, db)
    invariant trace_rules.traces_just_moves(start, db)
    invariant has_added(start, db, swaps, done)

    placing.place_all(edit db, target.paper_id, target.run_number, [
      Pick { slot: target.slot, puzzle: new_puzzle },
    ])
  }
}

spec fn can_place(db: State, swaps: [Swap], at: Int) -> Bool {
  swaps.get(at) is some(swap)
    and saved_run(db, swap.target.paper_id, swap.target.run_number) is some(run)
    and run.status is :confirmed
    and run.order.kind_id == swap.target.kind_id
    and run.order.slots.has(swap.target.slot)
    and not run.dropped.has(swap.target.slot.date)
    and if swap.new_puzzle is some(number) { is_available(db, [], swaps, at, swap.target, number) }
}

// The first `count` swaps have their new puzzles on their dates, and no other placement has
// changed.
spec fn has_added(before: State, after: State, swaps: [Swap], count: Int) -> Bool {
  has_each = every i in 0..count {
    if swaps.get(i) is some(swap) and swap.new_puzzle is some(number) {
      is_placed(after, number, swap.target.paper_id, swap.target.run_number, swap.target.slot.date)
    }
  }

  has_each and every key: PlacementKey {
    is_given(swaps, count, key.0, key.1)
      or identical(after.placements.row(key), before.placements.row(key))
  }
}

fn change_by(swap: Swap) -> Change {
  Target { paper_id, run_number, kind_id, slot, puzzle } = swap.target
  outcome: Outcome = if swap.new_puzzle is some(number) { :replaced(number) } else { :unfilled }
  Change {
    paper_id,
    date: slot.date,
    notice: Notice { run_number, kind_id, old_puzzle: puzzle, outcome },
  }
}
