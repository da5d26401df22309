// Replacing the puzzles on confirmed dates. As with a run's first puzzles, a proposal reserves
// nothing, and is worked out again inside the change that confirms it.
import calls { Seen }
import time { Date }
import server/backend { Now, Staff, Tx }
import ../share/ordering { Slot, tokyo_date }
import ../share/outcomes { Outcome }
import ./access { Pass }
import ./notices { Change }
import ./papers
import ./placing { Pick }
import ./proposals { changed_message }
import ./records { Notice, Placement }
import ./shelf { Readers, Shelf, holders_of }
import ./state { State }

// The editor replaces some of a run's dates, or all that a retired puzzle has in any paper.
pub type Scope = picked(paper_id: Text, run_number: Int, dates: List<Date>) | retired(puzzle: Int)

// A date that can be replaced, and the puzzle that it has now.
pub data Target { paper_id: Text, run_number: Int, kind_id: Text, slot: Slot, puzzle: Int }

// `new_puzzle` is none if no puzzle is eligible.
pub data Swap { target: Target, new_puzzle: Int? }

// All that the editor's decision rests on.
pub data Plan { scope: Scope, passed_over: List<Int>, swaps: List<Swap> }

// What's shown beside a swap. Its new puzzle is fresh if `also_in` names no papers. If it has none,
// `is_passed_over` says that it could have had one that was passed over.
pub data Remark { paper: Text, also_in: List<Text>, is_passed_over: Bool }

// There's a remark for each swap, in the same order.
pub data Proposal { plan: Plan, remarks: List<Remark> }

export query propose(
  editor: Staff,
  db: State,
  now: Now,
  scope: Scope,
  passed_over: List<Int>,
) -> Proposal {
  (swaps, remarks) = choose(db, targets_in(db, editor, scope, tokyo_date(now)), passed_over)
  Proposal { plan: Plan { scope, passed_over, swaps }, remarks }
}

// In the order that they're filled.
fn targets_in(db: State, editor: Staff, scope: Scope, today: Date) -> List<Target> {
  match scope {
    :picked(paper_id, run_number, dates) =>
      targets_on(db, access.editor_pass(db, editor, paper_id), run_number, dates, today)
    :retired(puzzle) => targets_with(db, editor, puzzle, today)
  }
}

// The nearest comes first, and then the paper that was added first, as in the queue.
fn targets_with(db: State, editor: Staff, puzzle: Int, today: Date) -> List<Target> {
  if db.puzzles.get(puzzle)?.is_retired != true { return [] }
  var targets = List<Target>()
  for paper_id in holders_of(db, puzzle) {
    pass = access.editor_pass(db, editor, paper_id)
    Placement { run_number, date, is_withdrawn } =
      pass.placement(db, puzzle) else panic("a placement is saved under its own paper")
    if not is_withdrawn {
      targets.append(targets_on(db, pass, run_number, [date], today))
    }
  }

  targets.sorted_by(target => target.slot.date)
}

// Those of these dates that are after today and have a puzzle.
fn targets_on(db: State, pass: Pass, run_number: Int, dates: [Date], today: Date) -> List<Target> {
  run = pass.run(db, run_number)
  run.order.slots.filter(slot => slot.date > today and dates.has(slot.date)).filter_map(slot => {
    puzzle = try pass.puzzle_on(db, run_number, slot.date)
    Target { paper_id: pass.paper_id(), run_number, kind_id: run.order.kind_id, slot, puzzle }
  })
}

// Each date counts those before it as confirmed. They're all of one kind.
fn choose(db: State, targets: [Target], passed_over: [Int]) -> (List<Swap>, List<Remark>) {
  first = targets.first() else return ([], [])
  var shelf = Shelf(db, first.kind_id), swaps = List<Swap>(), remarks = List<Remark>()
  for target in targets {
    (readers, difficulty) = (Readers(db, target.paper_id), target.slot.difficulty)
    new_puzzle = shelf.best_for(readers, difficulty, passed_over)?.number
    var remark = Remark {
      paper: papers.name_of(db, target.paper_id),
      also_in: [],
      is_passed_over: false,
    }

    if new_puzzle is some(number) {
      remark.also_in = shelf.holders(number).map(id => papers.name_of(db, id))
      shelf.hand_out(number, target.paper_id)
    } else {
      remark.is_passed_over = shelf.best_for(readers, difficulty, []) is not none
    }

    swaps.push(Swap { target, new_puzzle })
    remarks.push(remark)
  }

  (swaps, remarks)
}

export mutation confirm(editor: Staff, edit db: State, edit tx: Tx, now: Now, seen: Seen<Plan>) {
  plan = propose(editor, db, now, seen.value.scope, seen.value.passed_over).plan
  seen.check_unchanged(plan, message: changed_message)
  if plan.swaps.is_empty() { fail calls.invalid("There's nothing to replace.") }

  for Swap { target, new_puzzle } in plan.swaps {
    Target { paper_id, run_number, slot, .. } = target
    _ = placing.withdraw(edit db, access.editor_pass(db, editor, paper_id), run_number, slot.date)
    placing.place_all(edit db, paper_id, run_number, [Pick { slot, puzzle: new_puzzle }])
  }

  notices.leave(edit db, edit tx, plan.swaps.map(change_by))
}

fn change_by(swap: Swap) -> Change {
  Target { paper_id, run_number, kind_id, slot, puzzle } = swap.target
  outcome: Outcome = if swap.new_puzzle is some(number) { :replaced(number) } else { :unfilled }
  Change {
    paper_id,
    date: slot.date,
    notice: Notice { run_number, kind_id, old_puzzle: puzzle, outcome },
  }
}
