// Which kinds are running low. This looks ahead to when every open run has been confirmed, so that
// two papers that are waiting for the same last puzzle show up as a shortage now.
import time { Date }
import server/backend { Now, Staff, User }
import ../share/ordering { Difficulty, Slot, tokyo_date }
import ./access
import ./kinds { KindDetails }
import ./matching
import ./proposals { open_slots }
import ./shelf { Shelf, readership_of }
import ./state { State }

// From best to worst.
pub table Health | label: Str {
  ample          | "In stock"
  low            | "Running low"
  short          | "Short"
}

pub data Level {
  key difficulty: Difficulty,
  fresh: Int,
  fresh_left: Int,  // once the open runs have had theirs
  reusable: Int,
  shortfall: Int,  // the dates that would then be unfilled
  health: Health,
}

pub data KindStock { key id: Text, details: KindDetails, levels: List<Level> }

// A run that has dates still to fill.
pub data OpenRun { paper_id: Text, number: Int, kind_id: Text, slots: List<Slot> }
  where slots.size > 0

// The run with the nearest open date comes first.
pub fn open_runs(db: State, editor: Staff, today: Date) -> List<OpenRun> {
  var found = List<OpenRun>()
  for paper_id in db.papers.all().keys() {
    pass = access.editor_pass(db, editor, paper_id)
    for (number, run) in pass.runs(db) {
      slots = open_slots(db, pass, number, today)
      if slots.size > 0 {
        found.push(OpenRun { paper_id, number, kind_id: run.order.kind_id, slots })
      }
    }
  }

  found.sorted_by(run => run.slots[0].date)
}

export query outlook(editor: Staff, db: State, now: Now) -> List<KindStock> {
  runs = open_runs(db, editor, tokyo_date(now))
  kinds.list(User.of_staff(editor), db).map(kind => {
    KindStock(db, kind.id, runs.filter(run => run.kind_id == kind.id))
  })
}

fn KindStock.new(db: State, id: Text, runs: [OpenRun]) -> KindStock {
  kind = kinds.find(db, id)
  shelf = Shelf(db, id)
  var later = copy shelf
  unfilled = serve(edit later, db, runs)
  levels = Difficulty.all.map(difficulty => {
    fresh_left = later.fresh_count(difficulty)
    shortfall = unfilled.count(slot => slot.difficulty == difficulty)
    Level {
      difficulty,
      fresh: shelf.fresh_count(difficulty),
      fresh_left,
      reusable: shelf.used_count(difficulty),
      shortfall,
      health: if shortfall > 0 {
        :short
      } else if fresh_left < kind.reserve {
        :low
      } else {
        :ample
      },
    }
  })

  KindStock { id, details: KindDetails { name: kind.name, reserve: kind.reserve }, levels }
}

// Hands out the shelf's puzzles to each run in turn, and returns the dates that get none.
fn serve(edit shelf: Shelf, db: State, runs: [OpenRun]) -> List<Slot> {
  var unfilled = List<Slot>()
  for run in runs {
    eligible = shelf.unseen_by(readership_of(db, run.paper_id))
    for i, pick in matching.choose(eligible, run.slots.map(slot => slot.difficulty)) {
      match pick {
        some(puzzle) => shelf.hand_out(puzzle.number, run.paper_id)
        none => unfilled.push(run.slots[i])
      }
    }
  }

  unfilled
}
