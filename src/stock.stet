// Which kinds are running low. This looks ahead to when every open run has been confirmed, so that
// two papers that are waiting for the same last puzzle show up as a shortage now.
import server/backend { Now, Staff, User }
import ../share/ordering { Difficulty, Slot, tokyo_date }
import ./kinds { KindDetails }
import ./open_runs { OpenRun }
import ./shelf { Shelf }
import ./state { State }

// From best to worst.
pub table Health | label: Str {
  ample          | "In stock"
  low            | "Running low"
  short          | "Short"
}

pub data Level {
  key difficulty: Difficulty,
  fresh: Int,
  fresh_left: Int,  // once the open runs have had theirs
  reusable: Int,
  shortfall: Int,  // the dates that would then be unfilled
  health: Health,
}

pub data KindStock { key id: Text, details: KindDetails, levels: List<Level> }

export query outlook(editor: Staff, db: State, now: Now) -> List<KindStock> {
  runs = open_runs.all(db, editor, tokyo_date(now))
  kinds.list(User.of_staff(editor), db).map(kind => {
    KindStock(db, kind.id, runs.filter(run => run.kind_id == kind.id))
  })
}

fn KindStock.new(db: State, id: Text, runs: [OpenRun]) -> KindStock {
  kind = kinds.find(db, id)
  shelf = Shelf(db, id)
  var later = copy shelf
  unfilled = serve(edit later, db, runs)
  levels = Difficulty.all.map(difficulty => {
    fresh_left = later.fresh_count(difficulty)
    shortfall = unfilled.count(slot => slot.difficulty == difficulty)
    Level {
      difficulty,
      fresh: shelf.fresh_count(difficulty),
      fresh_left,
      reusable: shelf.used_count(difficulty),
      shortfall,
      health: if shortfall > 0 {
        :short
      } else if fresh_left < kind.reserve {
        :low
      } else {
        :ample
      },
    }
  })

  KindStock { id, details: KindDetails { name: kind.name, reserve: kind.reserve }, levels }
}

// Hands out the shelf's puzzles to each run in turn, and returns the dates that get none.
fn serve(edit shelf: Shelf, db: State, runs: [OpenRun]) -> List<Slot> {
  var unfilled = List<Slot>()
  for run in runs {
    for i, pick in run.choose_from(db, shelf) {
      match pick {
        some(puzzle) => shelf.hand_out(puzzle.number, run.paper_id)
        none => unfilled.push(run.slots[i])
      }
    }
  }

  unfilled
}
