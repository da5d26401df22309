// The tests in guards/ use these helpers to break each rule on purpose. The mutations never do, so
// nothing else would notice if a rule were weakened or removed.
import ./records { Order, RunStatus }

const monday = Date { year: 2027, month: 3, day: 8 }
const tuesday = Date { year: 2027, month: 3, day: 9 }
const easy_sudoku = Puzzle { kind_id: "sudoku", difficulty: :easy }

// The Post and the Bay share Chiba. Each paper has a confirmed run and a waiting one, puzzle 1 has
// gone to the Post, and Ann works there.
fn sample_state() -> State {
  var db = State {}
  db.kinds.insert("sudoku", Kind { name: "Sudoku", reserve: 5 })
  for number in [1, 2] { db.puzzles.insert(number, easy_sudoku) }
  db.puzzles.insert(3, Puzzle { kind_id: "sudoku", difficulty: :hard })
  db.puzzles.insert(4, Puzzle { kind_id: "kakuro", difficulty: :easy })
  set_regions(edit db, "post", ["Tokyo", "Chiba"])
  set_regions(edit db, "bay", ["Ibaraki", "Chiba"])
  set_regions(edit db, "north", ["Hokkaido"])
  for paper_id in db.papers.all().keys() {
    set_run(edit db, paper_id, 1, :confirmed)
    set_run(edit db, paper_id, 2, :waiting)
  }

  place(edit db, 1, "post")
  db.employers.insert("ann", "post")
  db
}

fn set_regions(edit db: State, paper_id: Str, regions: List<Text>, moving_into: List<Text> = []) {
  db.papers.put(paper_id, Paper { name: "A paper", regions, moving_into })
}

fn set_run(edit db: State, paper_id: Str, number: Int, status: RunStatus, kind_id: Str = "sudoku") {
  slots = [monday, tuesday].map(date => Slot { date, difficulty: :easy })
  order = Order { kind_id, slots, note: "", placed_by: "ann", placed_at: Moment.epoch() }
  db.runs.put((paper_id, number), Private(paper_id, Run { order, status }))
}

fn place(edit db: State, number: Int, paper_id: Str, date: Date = monday, run_number: Int = 1) {
  db.placements.put((number, paper_id), Private(paper_id, Placement { run_number, date }))
}

fn place_moving(edit db: State, number: Int, paper_id: Str, moving_into: List<Text>) {
  place(edit db, number, paper_id)
  db.traces.put((number, paper_id), moving_into)
}

fn withdraw(edit db: State, number: Int, paper_id: Str) {
  withdrawn = Placement { run_number: 1, date: monday, is_withdrawn: true }
  db.placements.put((number, paper_id), Private(paper_id, withdrawn))
}

fn set_dropped(edit db: State, paper_id: Str, dropped: List<Date>) {
  run = opened(db.runs.get((paper_id, 1))) else panic("each paper has that run")
  db.runs.put((paper_id, 1), Private(paper_id, Run { ..run, dropped }))
}

fn drop_monday(edit db: State) {
  set_dropped(edit db, "post", [monday])
  withdraw(edit db, 1, "post")
}

fn leave_chiba(edit db: State) {
  set_regions(edit db, "post", ["Tokyo"])
  db.traces.put((1, "post"), ["Chiba"])
}

// Returns the name of the rule that Ann would break by making this edit, or "" if there's none.
fn broken_by(
  role: Role,
  before: State = sample_state(),
  now: Moment = Moment.epoch(),
  make_edit: fn(edit State),
) -> Text {
  var after = copy before, tx = saved_state.fake_tx("ann", now, role.rank())
  make_edit(edit after)
  saved_state.run_rules(before, after, edit tx)
  if tx.broken_rule is some(rule) { "{rule.text()}" } else { "" }
}

// When Monday begins in Tokyo.
fn midnight() -> Moment {
  time.parse("2027-03-07T15:00:00Z") else panic("that's a time")
}

// A paper that's gone shares no region, so its neighbors could be given its puzzles.
test "a paper or a kind can be renamed, but not deleted" {
  expect broken_by(:editor, db => db.kinds.put("sudoku", Kind { name: "Su", reserve: 5 })) == ""
  expect broken_by(:editor, db => leave_chiba(edit db)) == ""
  expect broken_by(:editor, db => db.kinds.remove("sudoku")).contains("never deleted")
  expect broken_by(:editor, db => {
    db.papers.remove("post")
    place(edit db, 1, "bay")
  }).contains("never deleted")
}
