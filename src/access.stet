// Who may see and do what. An export that's only for editors takes `Staff`. Runs, their puzzles
// and notices are private to a paper, and it takes a Pass to look inside one. Their keys aren't
// private, and say which paper has which puzzle on which date, so each export for clients has a
// proof in privacy.stet.
import calls
import time { Date }
import server/backend { Staff, User }
import server/private_rows { Private, Reader }
import ./records { Notice, Placement, Run }
import ./roles { Role }
import ./saved_rows { is_placed }
import ./state { RunKey, State }

pub fn is_editor(user: User) -> Bool { user.role >= Role.editor.rank() }
pub fn is_admin(user: User) -> Bool { user.role >= Role.admin.rank() }

// Opens one paper's rows. Only this module can make one.
pub check Pass { reader: Reader }

// Another paper's id gets the same answer as one that doesn't exist.
pub fn pass(db: State, user: User, paper_id: Text) -> Pass {
  spec is_entitled = user.role >= Role.editor.rank() or db.employers.row(user.id) == paper_id
  claim succeeds == (is_entitled and db.papers.row(paper_id) is not none)
  claim if succeeds { result.reader.owner == paper_id }

  if not may_see(db, user, paper_id) or not db.papers.has(paper_id) { fail calls.not_found() }
  Pass { reader: private_rows.read_as(paper_id) }
}

pub fn editor_pass(db: State, editor: Staff, paper_id: Text) -> Pass {
  pass(db, User.of_staff(editor), paper_id)
}

// One for each paper that the user may see.
pub fn all_passes(db: State, user: User) -> List<Pass> {
  claim is_editor(user) or every it in result { db.employers.row(user.id) == it.paper_id() }

  db.papers.all().keys().filter_map(paper_id => some(pass(db, user, paper_id)) catch _ { none })
}

fn may_see(db: State, user: User, paper_id: Text) -> Bool {
  is_editor(user) or db.employers.get(user.id) == paper_id
}

pub fn Pass.paper_id(self) -> Text { @reader.owner }

pub fn Pass.run(self, db: State, number: Int) -> Run {
  @open(db.runs.get((@paper_id(), number)) else fail calls.not_found())
}

// The paper's runs, with their numbers.
pub fn Pass.runs(self, db: State) -> List<(Int, Run)> {
  @stored_runs(db).map(((key, stored)) => (key.1, @open(stored)))
}

// These claims fix the result, so privacy.stet can show that other papers' rows don't affect it.
pub fn Pass.stored_runs(self, db: State) -> List<(RunKey, Private<Run>)> {
  claim every key: RunKey, stored: Private<Run> {
    result.has((key, stored)) == (key.0 == @paper_id() and db.runs.row(key) == stored)
  }

  claim result.strictly_sorted((a, b) => a.0.1 < b.0.1)

  db.runs.all().under(@paper_id()).to_list()
}

fn Pass.open(self, stored: Private<Run>) -> Run {
  stored.read(@reader) else panic("a run is saved under its own paper")
}

pub fn Pass.puzzle_on(self, db: State, run_number: Int, date: Date) -> Int? {
  claim every number: Int {
    (result == number) == is_placed(db, number, @paper_id(), run_number, date)
  }

  (key, _) = try db.placements.find(it => it.slot, (@paper_id(), run_number, date))
  key.0
}

pub fn Pass.placement(self, db: State, puzzle_number: Int) -> Placement? {
  stored = try db.placements.get((puzzle_number, @paper_id()))
  stored.read(@reader)
}

pub fn Pass.notice(self, db: State, date: Date, number: Int) -> Notice {
  stored = db.notices.get((@paper_id(), date, number)) else panic("there's no such notice")
  stored.read(@reader) else panic("a notice is saved under its own paper")
}
