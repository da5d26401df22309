// These tests break each rule on purpose. The mutations never do, so nothing else would notice if a
// rule were weakened or removed.
import ./records { Order, RunStatus }

const monday = Date { year: 2027, month: 3, day: 8 }
const tuesday = Date { year: 2027, month: 3, day: 9 }
const easy_sudoku = Puzzle { kind_id: "sudoku", difficulty: :easy }

// The Post and the Bay share Chiba. Each paper has a confirmed run and a waiting one, puzzle 1 has
// gone to the Post, and Ann works there.
fn sample_state() -> State {
  var db = State {}
  db.kinds.insert("sudoku", Kind { name: "Sudoku", reserve: 5 })
  for number in [1, 2] { db.puzzles.insert(number, easy_sudoku) }
  db.puzzles.insert(3, Puzzle { kind_id: "sudoku", difficulty: :hard })
  db.puzzles.insert(4, Puzzle { kind_id: "kakuro", difficulty: :easy })
  set_regions(edit db, "post", ["Tokyo", "Chiba"])
  set_regions(edit db, "bay", ["Ibaraki", "Chiba"])
  set_regions(edit db, "north", ["Hokkaido"])
  for paper_id in db.papers.all().keys() {
    set_run(edit db, paper_id, 1, :confirmed)
    set_run(edit db, paper_id, 2, :waiting)
  }

  place(edit db, 1, "post")
  db.employers.insert("ann", "post")
  db
}

fn set_regions(edit db: State, paper_id: Str, regions: List<Text>, moving_into: List<Text> = []) {
  db.papers.put(paper_id, Paper { name: "A paper", regions, moving_into })
}

fn set_run(edit db: State, paper_id: Str, number: Int, status: RunStatus, kind_id: Str = "sudoku") {
  slots = [monday, tuesday].map(date => Slot { date, difficulty: :easy })
  order = Order { kind_id, slots, note: "", placed_by: "ann", placed_at: Moment.epoch() }
  db.runs.put((paper_id, number), Private(paper_id, Run { order, status }))
}

fn place(edit db: State, number: Int, paper_id: Str, date: Date = monday, run_number: Int = 1) {
  db.placements.put((number, paper_id), Private(paper_id, Placement { run_number, date }))
}

fn place_moving(edit db: State, number: Int, paper_id: Str, moving_into: List<Text>) {
  place(edit db, number, paper_id)
  db.traces.put((number, paper_id), moving_into)
}

fn withdraw(edit db: State, number: Int, paper_id: Str) {
  withdrawn = Placement { run_number: 1, date: monday, is_withdrawn: true }
  db.placements.put((number, paper_id), Private(paper_id, withdrawn))
}

fn set_dropped(edit db: State, paper_id: Str, dropped: List<Date>) {
  run = opened(db.runs.get((paper_id, 1))) else panic("each paper has that run")
  db.runs.put((paper_id, 1), Private(paper_id, Run { ..run, dropped }))
}

fn drop_monday(edit db: State) {
  set_dropped(edit db, "post", [monday])
  withdraw(edit db, 1, "post")
}

const monday_dropped = Notice { run_number: 1, kind_id: "sudoku", old_puzzle: 1, outcome: :dropped }

fn set_notice(edit db: State, notice: Notice, paper_id: Str = "post", date: Date = monday) {
  db.notices.put((paper_id, date, 1), Private(paper_id, notice))
}

fn leave_chiba(edit db: State) {
  set_regions(edit db, "post", ["Tokyo"])
  db.traces.put((1, "post"), ["Chiba"])
}

// Returns the name of the rule that Ann would break by making this edit, or "" if there's none.
fn broken_by(
  role: Role,
  before: State = sample_state(),
  now: Moment = Moment.epoch(),
  make_edit: fn(edit State),
) -> Text {
  var after = copy before, tx = saved_state.fake_tx("ann", now, role.rank())
  make_edit(edit after)
  saved_state.run_rules(before, after, edit tx)
  if tx.broken_rule is some(rule) { "{rule.text()}" } else { "" }
}

test "only an editor sets someone else's name" {
  expect broken_by(:client, db => db.names.put("ann", "Ann")) == ""
  expect broken_by(:editor, db => db.names.put("bo", "Bo")) == ""
  expect broken_by(:client, db => db.names.put("bo", "Bo")).contains("someone else's name")
}

test "only an editor keeps the desk's records" {
  kakuro = Kind { name: "Kakuro", reserve: 5 }
  expect broken_by(:editor, db => db.kinds.put("kakuro", kakuro)) == ""
  expect broken_by(:client, db => db.kinds.put("kakuro", kakuro)).contains("only an editor")
  expect broken_by(:client, db => db.employers.put("ann", "bay")).contains("only an editor")
  expect broken_by(:client, db => db.puzzles.remove(2)).contains("only an editor")
  expect broken_by(:client, db => set_regions(edit db, "post", ["Mie"])).contains("only an editor")
  expect broken_by(:client, db => db.regions_abroad.put("guam", "Guam")).contains("only an editor")
  expect broken_by(:client, db => place(edit db, 2, "post", tuesday)).contains("only an editor")
  expect broken_by(:client, db => db.traces.put((1, "post"), [])).contains("only an editor")

  letter = Letter { user_id: "ann", paper_id: "post", lines: [] }
  expect broken_by(:client, db => db.waiting_letters.put(("ann", 1), letter))
    .contains("only an editor")
}

test "a client only orders and cancels for their own paper" {
  expect broken_by(:client, db => set_run(edit db, "post", 3, :waiting)) == ""
  expect broken_by(:client, db => set_run(edit db, "post", 2, :canceled)) == ""
  expect broken_by(:client, db => set_run(edit db, "bay", 3, :waiting)).contains("own paper")
  expect broken_by(:client, db => set_run(edit db, "bay", 2, :canceled)).contains("own paper")
  expect broken_by(:client, db => set_run(edit db, "post", 2, :confirmed)).contains("own paper")
}

test "a run is decided once, as it was ordered" {
  expect broken_by(:editor, db => set_run(edit db, "post", 2, :declined)) == ""
  expect broken_by(:editor, db => set_run(edit db, "post", 1, :canceled)).contains("decided once")
  expect broken_by(:editor, db => set_run(edit db, "post", 2, :waiting, "kakuro"))
    .contains("decided once")
  expect broken_by(:editor, db => db.runs.remove(("post", 2))).contains("decided once")
}

test "a confirmed puzzle can't be forgotten, or sent to the same paper for another date" {
  expect broken_by(:editor, db => db.placements.remove((1, "post"))).contains("forgotten or moved")
  expect broken_by(:editor, db => place(edit db, 1, "post", tuesday)).contains("forgotten or moved")
}

test "a withdrawn puzzle still counts as having gone to its paper" {
  var before = sample_state()
  withdraw(edit before, 1, "post")
  expect broken_by(:editor, before: before, db => place(edit db, 2, "post")) == ""
  expect broken_by(:editor, before: before, db => place(edit db, 1, "post")).contains("forgotten")
  expect broken_by(:editor, before: before, db => place(edit db, 1, "bay"))
    .contains("share a region")
  expect broken_by(:editor, before: before, db => db.puzzles.remove(1)).contains("relabeled")
}

test "a client only withdraws a puzzle by dropping their own date" {
  expect broken_by(:client, db => drop_monday(edit db)) == ""
  expect broken_by(:client, db => withdraw(edit db, 1, "post")).contains("by dropping")
  expect broken_by(:client, db => set_dropped(edit db, "bay", [monday])).contains("own paper")
}

test "a dropped date stays dropped, and has no puzzle" {
  expect broken_by(:client, db => set_dropped(edit db, "post", [monday]))
    .contains("with its puzzle")

  var before = sample_state()
  drop_monday(edit before)
  expect broken_by(:client, before: before, db => set_dropped(edit db, "post", [tuesday]))
    .contains("stays dropped")
  expect broken_by(:editor, before: before, db => place(edit db, 2, "post"))
    .contains("were ordered")
}

// When Monday begins in Tokyo.
fn midnight() -> Moment {
  time.parse("2027-03-07T15:00:00Z") else panic("that's a time")
}

test "nothing on a date changes once it has come in Tokyo" {
  expect broken_by(:client, now: midnight() - 1s, db => drop_monday(edit db)) == ""
  now = each(midnight(), midnight() + 24h)
  expect broken_by(:client, now: now, db => drop_monday(edit db)).contains("in advance")
  expect broken_by(:editor, now: now, db => withdraw(edit db, 1, "post")).contains("gone to press")
}

test "a confirmed puzzle can be retired, but not relabeled or deleted" {
  retired = Puzzle { ..easy_sudoku, is_retired: true }
  relabeled =
    each(Puzzle { ..easy_sudoku, difficulty: :hard }, Puzzle { ..easy_sudoku, kind_id: "kakuro" })
  expect broken_by(:editor, db => db.puzzles.put(1, retired)) == ""
  expect broken_by(:editor, db => db.puzzles.put(2, relabeled)) == ""
  expect broken_by(:editor, db => db.puzzles.put(1, relabeled)).contains("relabeled")
  expect broken_by(:editor, db => db.puzzles.remove(1)).contains("relabeled")
}

// A paper that's gone shares no region, so its neighbors could be given its puzzles.
test "a paper or a kind can be renamed, but not deleted" {
  expect broken_by(:editor, db => db.kinds.put("sudoku", Kind { name: "Su", reserve: 5 })) == ""
  expect broken_by(:editor, db => leave_chiba(edit db)) == ""
  expect broken_by(:editor, db => db.kinds.remove("sudoku")).contains("never deleted")
  expect broken_by(:editor, db => {
    db.papers.remove("post")
    place(edit db, 1, "bay")
  }).contains("never deleted")
}

test "a date gets the kind and difficulty that a confirmed run ordered" {
  sunday = Date { year: 2027, month: 3, day: 7 }
  unsuitable = each(3, 4, 99)
  expect broken_by(:editor, db => place(edit db, unsuitable, "bay")).contains("were ordered")
  expect broken_by(:editor, db => place(edit db, 2, "bay", sunday)).contains("were ordered")
  expect broken_by(:editor, db => place(edit db, 2, "bay", run_number: 2)).contains("were ordered")
}

test "no puzzle goes to two papers that share a region" {
  expect broken_by(:editor, db => place(edit db, 1, "north")) == ""
  expect broken_by(:editor, db => place(edit db, 1, "bay")).contains("share a region")

  both_at_once = broken_by(:editor, db => {
    place(edit db, 2, "post", tuesday)
    place(edit db, 2, "bay")
  })

  expect both_at_once.contains("share a region")
}

test "papers with a puzzle in common can't come to share a region" {
  expect broken_by(:editor, db => set_regions(edit db, "north", ["Tokyo"])) == ""

  var before = sample_state()
  place(edit before, 1, "north")
  expanding =
    broken_by(:editor, before: before, db => set_regions(edit db, "north", ["Hokkaido", "Tokyo"]))
  expect expanding.contains("share no region")
}

test "a retired puzzle goes to no more papers, whether it's fresh or used" {
  number = each(1, 2)
  expect broken_by(:editor, db => place(edit db, number, "north")) == ""

  var before = sample_state()
  before.puzzles.put(number, Puzzle { ..easy_sudoku, is_retired: true })
  expect broken_by(:editor, before: before, db => place(edit db, number, "north"))
    .contains("a retired puzzle")
}

test "no puzzle goes to two papers that are about to share a region, whichever is moving" {
  (post_target, north_target, will_meet) = each(
    ("Hokkaido", "Aomori", true),
    ("Nara", "Tokyo", true),
    ("Nara", "Nara", true),
    ("Nara", "Aomori", false),
  )

  var before = sample_state()
  set_regions(edit before, "post", ["Tokyo"], moving_into: [post_target])
  set_regions(edit before, "north", ["Hokkaido"], moving_into: [north_target])
  broken =
    broken_by(:editor, before: before, db => place_moving(edit db, 1, "north", [north_target]))
  expect if will_meet { broken.contains("are about to") } else { broken == "" }
}

test "papers with a puzzle in common keep it when one begins moving into the other's region" {
  var before = sample_state()
  place(edit before, 1, "north")
  moving = broken_by(:editor, before: before, db => {
    set_regions(edit db, "north", ["Hokkaido"], moving_into: ["Tokyo"])
  })

  expect moving == ""
}

test "a dropped region counts for each puzzle that the paper has, and for no other" {
  expect broken_by(:editor, db => set_regions(edit db, "bay", ["Ibaraki"])) == ""
  expect broken_by(:editor, db => set_regions(edit db, "post", ["Tokyo"], moving_into: ["Chiba"]))
    .contains("counts for each")
  expect broken_by(:editor, db => db.traces.put((1, "post"), ["Nara"])).contains("only counts")
  expect broken_by(:editor, db => {
    leave_chiba(edit db)
    db.traces.put((2, "post"), ["Chiba"])
  }).contains("only counts")

  var before = sample_state()
  place(edit before, 2, "post", tuesday)
  expect broken_by(:editor, before: before, db => leave_chiba(edit db)).contains("counts for each")
}

test "a puzzle stays out of a region that its paper has left, for good" {
  var before = sample_state()
  leave_chiba(edit before)
  expect broken_by(:editor, before: before, db => place(edit db, 1, "bay"))
    .contains("share a region")
  expect broken_by(:editor, before: before, db => db.traces.remove((1, "post")))
    .contains("never forgotten")
  expect broken_by(:editor, before: before, db => db.traces.put((1, "post"), []))
    .contains("never forgotten")

  set_regions(edit before, "north", ["Hokkaido"], moving_into: ["Chiba"])
  expect broken_by(:editor, before: before, db => place_moving(edit db, 1, "north", ["Chiba"]))
    .contains("are about to")

  place(edit before, 1, "north")
  expect broken_by(:editor, before: before, db => set_regions(edit db, "north", [
    "Hokkaido", "Chiba",
  ])).contains("share no region")
  expect broken_by(:editor, before: before, db => set_regions(edit db, "post", ["Tokyo", "Chiba"]))
    == ""
}

test "a puzzle counts in just the regions that its paper is moving into as it goes out" {
  var before = sample_state()
  set_regions(edit before, "north", ["Hokkaido"], moving_into: ["Nara", "Mie"])
  (saved, rule) = each(
    (List<Text>(), "as it goes out"),
    (["Nara"], "as it goes out"),
    (["Nara", "Mie"], ""),
    (["Nara", "Mie", "Hokkaido"], "only counts"),
  )

  broken = broken_by(:editor, before: before, db => place_moving(edit db, 2, "north", saved))
  expect if rule == "" { broken == "" } else { broken.contains(rule) }
  expect broken_by(:editor, before: before, db => place(edit db, 2, "north"))
    .contains("as it goes out")
}

test "a move doesn't count for a puzzle that the paper already had, or hasn't got" {
  var before = sample_state()
  set_regions(edit before, "post", ["Tokyo", "Chiba"], moving_into: ["Nara"])
  number = each(1, 2)
  expect broken_by(:editor, before: before, db => db.traces.put((number, "post"), ["Nara"]))
    .contains("only counts")
}

test "an editor who replaces or drops a date leaves a notice of it" {
  expect broken_by(:editor, db => withdraw(edit db, 1, "post")).contains("leaves a notice")
  expect broken_by(:editor, db => set_dropped(edit db, "bay", [monday])).contains("leaves a notice")

  (notice, paper_id, date, is_right) = each(
    (monday_dropped, "post", monday, true),
    (monday_dropped, "bay", monday, false),
    (monday_dropped, "post", tuesday, false),
    (Notice { ..monday_dropped, run_number: 2 }, "post", monday, false),
    (Notice { ..monday_dropped, old_puzzle: 2 }, "post", monday, false),
    (Notice { ..monday_dropped, outcome: :unfilled }, "post", monday, false),
  )

  broken = broken_by(:editor, db => {
    drop_monday(edit db)
    set_notice(edit db, notice, paper_id: paper_id, date: date)
  })

  expect if is_right { broken == "" } else { broken.contains("leaves a notice") }
}

test "a notice stays until its paper or an editor ticks it off" {
  ticked = Notice { ..monday_dropped, is_open: false }
  expect broken_by(:client, db => set_notice(edit db, monday_dropped)).contains("only an editor")
  expect broken_by(:editor, db => set_notice(edit db, ticked)).contains("begins open")

  var before = sample_state()
  for paper_id in ["post", "bay"] { set_notice(edit before, monday_dropped, paper_id: paper_id) }
  expect broken_by(:client, before: before, db => set_notice(edit db, ticked)) == ""
  expect broken_by(:client, before: before, db => set_notice(edit db, ticked, paper_id: "bay"))
    .contains("only an editor")
  expect broken_by(:editor, before: before, db => db.notices.remove(("post", monday, 1)))
    .contains("only ticked off")
  expect broken_by(:editor, before: before, db => set_notice(edit db, Notice {
    ..ticked,
    old_puzzle: 2,
  })).contains("only ticked off")

  expect broken_by(:editor, before: before, db => drop_monday(edit db)).contains("leaves a notice")
}

test "a withdrawn puzzle is only let off if its paper knew in time" {
  let_off = "only let off"
  expect broken_by(:client, db => {
    drop_monday(edit db)
    db.known_in_time.put((1, "post"), ())
  }) == ""

  expect broken_by(:editor, db => db.known_in_time.put((1, "post"), ())).contains(let_off)

  var before = sample_state()
  drop_monday(edit before)
  set_notice(edit before, monday_dropped)
  role = each(Role.client, Role.editor)
  expect broken_by(role, before: before, db => db.known_in_time.put((1, "post"), ()))
    .contains(let_off)

  now = each(midnight() - 1s, midnight())
  broken = broken_by(role, before: before, now: now, db => {
    set_notice(edit db, Notice { ..monday_dropped, is_open: false })
    db.known_in_time.put((1, "post"), ())
  })

  expect if now < midnight() { broken == "" } else { broken.contains(let_off) }
}
