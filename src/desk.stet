// The runs that need the editor.
import time { Date }
import server/backend { Now, Staff }
import ../share/ordering { tokyo_date }
import ./access
import ./open_runs
import ./runs { FilledRun, RunSummary }
import ./shelf { Shelf }
import ./state { State }

// `fillable_count` is how many of the open dates would get a puzzle if this run were confirmed
// next.
pub data QueuedRun { summary: RunSummary, due: Date, open_count: Int, fillable_count: Int }

export query queue(editor: Staff, db: State, now: Now) -> List<QueuedRun> {
  shelves = Map.of(db.kinds.all().keys(), id => (id, Shelf(db, id)))
  open_runs.all(db, editor, tokyo_date(now)).map(run => {
    pass = access.editor_pass(db, editor, run.paper_id)
    QueuedRun {
      summary: RunSummary(db, FilledRun(db, pass, run.number, pass.run(db, run.number))),
      due: run.due,
      open_count: run.slots.size,
      fillable_count: run.choose_from(db, shelves[run.kind_id]).count(pick => pick is not none),
    }
  })
}
