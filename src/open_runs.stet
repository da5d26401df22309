// The runs that are waiting, or that have unfilled dates still to come.
import time { Date }
import server/backend { Staff }
import ../share/ordering { Slot }
import ./access
import ./matching { Candidate }
import ./proposals { open_slots }
import ./readership { Readers }
import ./shelf { Shelf }
import ./state { State }

// `slots` has the dates still to fill, and `due` is the first of those. For a waiting run whose
// dates have all passed, it's the first that was ordered.
pub data OpenRun { paper_id: Text, number: Int, kind_id: Text, slots: List<Slot>, due: Date }

// The run that's due soonest comes first.
pub fn all(db: State, editor: Staff, today: Date) -> List<OpenRun> {
  var found = List<OpenRun>()
  for paper_id in db.papers.all().keys() {
    pass = access.editor_pass(db, editor, paper_id)
    for (number, run) in pass.runs(db) {
      slots = open_slots(db, pass, number, today)
      if slots.is_empty() and run.status is not :waiting { continue }
      due = slots.first()?.date else run.order.slots[0].date
      found.push(OpenRun { paper_id, number, kind_id: run.order.kind_id, slots, due })
    }
  }

  found.sorted_by(run => run.due)
}

pub fn OpenRun.choose_from(self, db: State, shelf: Shelf) -> List<Candidate?> {
  matching.choose(
    shelf.unseen_by(Readers(db, @paper_id)),
    @slots.map(slot => some(slot.difficulty)),
  )
}
