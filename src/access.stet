// Who may see and do what. An export that's only for editors takes `Staff`. Runs and their puzzles
// are private to a paper, and every export reads them through a Pass.
import calls
import time { Date }
import server/backend { Staff, User }
import server/private_rows { Reader }
import ./proposal_rules { is_placed }
import ./records { Placement, Run }
import ./roles { Role }
import ./state { State }

pub fn is_editor(user: User) -> Bool { user.role >= Role.editor.rank() }
pub fn is_admin(user: User) -> Bool { user.role >= Role.admin.rank() }

// Opens one paper's rows. Only this module can make one.
pub check Pass { reader: Reader }

// Another paper's id gets the same answer as one that doesn't exist.
pub fn pass(db: State, user: User, paper_id: Text) -> Pass {
  spec is_entitled = user.role >= Role.editor.rank() or db.employers.row(user.id) == paper_id
  claim succeeds == (is_entitled and db.papers.row(paper_id) is not none)
  claim if succeeds { result.reader.owner == paper_id }

  if not may_see(db, user, paper_id) or not db.papers.has(paper_id) { fail calls.not_found() }
  Pass { reader: private_rows.read_as(paper_id) }
}

pub fn editor_pass(db: State, editor: Staff, paper_id: Text) -> Pass {
  pass(db, User.of_staff(editor), paper_id)
}

pub fn visible_papers(db: State, user: User) -> List<Text> {
  db.papers.all().keys().filter(paper_id => may_see(db, user, paper_id))
}

fn may_see(db: State, user: User, paper_id: Text) -> Bool {
  is_editor(user) or db.employers.get(user.id) == paper_id
}

pub fn Pass.paper_id(self) -> Text { @reader.owner }

pub fn Pass.run(self, db: State, number: Int) -> Run {
  stored = db.runs.get((@paper_id(), number)) else fail calls.not_found()
  stored.read(@reader) else panic("a run is saved under its own paper")
}

// The paper's runs, with their numbers.
pub fn Pass.runs(self, db: State) -> List<(Int, Run)> {
  db.runs.all().under(@paper_id()).keys().map(key => (key.1, @run(db, key.1)))
}

pub fn Pass.puzzle_on(self, db: State, run_number: Int, date: Date) -> Int? {
  claim if result is some(number) { is_placed(db, number, @paper_id(), run_number, date) }
  claim if result is none {
    every number: Int { not is_placed(db, number, @paper_id(), run_number, date) }
  }

  (key, _) = try db.placements.find(it => it.slot, (@paper_id(), run_number, date))
  key.0
}

pub fn Pass.placement(self, db: State, puzzle_number: Int) -> Placement? {
  stored = try db.placements.get((puzzle_number, @paper_id()))
  stored.read(@reader)
}
