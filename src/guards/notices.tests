const monday_dropped = Notice { run_number: 1, kind_id: "sudoku", old_puzzle: 1, outcome: :dropped }

fn set_notice(edit db: State, notice: Notice, paper_id: Str = "post", date: Date = monday) {
  db.notices.put((paper_id, date, 1), Private(paper_id, notice))
}

test "an editor who replaces or drops a date leaves a notice of it" {
  expect broken_by(:editor, db => withdraw(edit db, 1, "post")).contains("leaves a notice")
  expect broken_by(:editor, db => set_dropped(edit db, "bay", [monday])).contains("leaves a notice")

  (notice, paper_id, date, is_right) = each(
    (monday_dropped, "post", monday, true),
    (monday_dropped, "bay", monday, false),
    (monday_dropped, "post", tuesday, false),
    (Notice { ..monday_dropped, run_number: 2 }, "post", monday, false),
    (Notice { ..monday_dropped, old_puzzle: 2 }, "post", monday, false),
    (Notice { ..monday_dropped, outcome: :unfilled }, "post", monday, false),
  )

  broken = broken_by(:editor, db => {
    drop_monday(edit db)
    set_notice(edit db, notice, paper_id: paper_id, date: date)
  })

  expect if is_right { broken == "" } else { broken.contains("leaves a notice") }
}

test "a notice stays until its paper or an editor ticks it off" {
  ticked = Notice { ..monday_dropped, is_open: false }
  expect broken_by(:client, db => set_notice(edit db, monday_dropped)).contains("only an editor")
  expect broken_by(:editor, db => set_notice(edit db, ticked)).contains("begins open")

  var before = sample_state()
  for paper_id in ["post", "bay"] { set_notice(edit before, monday_dropped, paper_id: paper_id) }
  expect broken_by(:client, before: before, db => set_notice(edit db, ticked)) == ""
  expect broken_by(:client, before: before, db => set_notice(edit db, ticked, paper_id: "bay"))
    .contains("only an editor")
  expect broken_by(:editor, before: before, db => db.notices.remove(("post", monday, 1)))
    .contains("only ticked off")
  expect broken_by(:editor, before: before, db => set_notice(edit db, Notice {
    ..ticked,
    old_puzzle: 2,
  })).contains("only ticked off")

  expect broken_by(:editor, before: before, db => drop_monday(edit db)).contains("leaves a notice")
}

test "a withdrawn puzzle is only let off if its paper knew in time" {
  let_off = "only let off"
  expect broken_by(:client, db => {
    drop_monday(edit db)
    db.known_in_time.put((1, "post"), ())
  }) == ""

  expect broken_by(:editor, db => db.known_in_time.put((1, "post"), ())).contains(let_off)

  var before = sample_state()
  drop_monday(edit before)
  set_notice(edit before, monday_dropped)
  role = each(Role.client, Role.editor)
  expect broken_by(role, before: before, db => db.known_in_time.put((1, "post"), ()))
    .contains(let_off)

  now = each(midnight() - 1s, midnight())
  broken = broken_by(role, before: before, now: now, db => {
    set_notice(edit db, Notice { ..monday_dropped, is_open: false })
    db.known_in_time.put((1, "post"), ())
  })

  expect if now < midnight() { broken == "" } else { broken.contains(let_off) }
}
