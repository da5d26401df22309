// The one place where a puzzle is given to a paper. It checks each one itself, so the rules' proofs
// don't rest on the search that made the proposal.
import server/private_rows { Private }
import ../share/ordering { Slot }
import ./readership
import ./records { Order, Placement }
import ./state { State }

// `puzzle` is none if no puzzle is eligible.
pub data Pick { slot: Slot, puzzle: Int? }

pub fn place_all(edit db: State, paper_id: Text, run_number: Int, order: Order, picks: [Pick]) {
  spec start = db
  for pick in picks {
    // Each row that's been added passed both checks, and the others are as they were.
    invariant every number: Int, id: Text {
      if start.placements.row((number, id)) is none
          and db.placements.row((number, id)) is some(stored) {
        id == paper_id
          and readership.will_be_clear(start, (number, id))
          and any slot in order.slots {
            suits(start, number, order, slot)
              and identical(stored, Private(paper_id, Placement { run_number, date: slot.date }))
          }
      } else {
        identical(db.placements.row((number, id)), start.placements.row((number, id)))
      }
    }

    number = pick.puzzle else continue
    if not suits(db, number, order, pick.slot) { panic("a proposal doesn't fit its order") }
    if not readership.will_be_kept_apart(db, (number, paper_id)) {
      panic("a proposal would share readers")
    }

    placement = Placement { run_number, date: pick.slot.date }
    db.placements.insert((number, paper_id), Private(paper_id, placement))
  }
}

fn suits(db: State, number: Int, order: Order, slot: Slot) -> Bool {
  puzzle = db.puzzles.get(number) else return false
  not puzzle.is_retired
    and puzzle.kind_id == order.kind_id
    and puzzle.difficulty == slot.difficulty
    and order.slots.has(slot)
}
