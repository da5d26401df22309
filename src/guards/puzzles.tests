test "a confirmed puzzle can't be forgotten, or sent to the same paper for another date" {
  expect broken_by(:editor, db => db.placements.remove((1, "post"))).contains("forgotten or moved")
  expect broken_by(:editor, db => place(edit db, 1, "post", tuesday)).contains("forgotten or moved")
}

test "a withdrawn puzzle still counts as having gone to its paper" {
  var before = sample_state()
  withdraw(edit before, 1, "post")
  expect broken_by(:editor, before: before, db => place(edit db, 2, "post")) == ""
  expect broken_by(:editor, before: before, db => place(edit db, 1, "post")).contains("forgotten")
  expect broken_by(:editor, before: before, db => place(edit db, 1, "bay"))
    .contains("share a region")
  expect broken_by(:editor, before: before, db => db.puzzles.remove(1)).contains("relabeled")
}

test "nothing on a date changes once it has come in Tokyo" {
  expect broken_by(:client, now: midnight() - 1s, db => drop_monday(edit db)) == ""
  now = each(midnight(), midnight() + 24h)
  expect broken_by(:client, now: now, db => drop_monday(edit db)).contains("in advance")
  expect broken_by(:editor, now: now, db => withdraw(edit db, 1, "post")).contains("gone to press")
}

test "a confirmed puzzle can be retired, but not relabeled or deleted" {
  retired = Puzzle { ..easy_sudoku, is_retired: true }
  relabeled =
    each(Puzzle { ..easy_sudoku, difficulty: :hard }, Puzzle { ..easy_sudoku, kind_id: "kakuro" })
  expect broken_by(:editor, db => db.puzzles.put(1, retired)) == ""
  expect broken_by(:editor, db => db.puzzles.put(2, relabeled)) == ""
  expect broken_by(:editor, db => db.puzzles.put(1, relabeled)).contains("relabeled")
  expect broken_by(:editor, db => db.puzzles.remove(1)).contains("relabeled")
}

test "a date gets the kind and difficulty that a confirmed run ordered" {
  sunday = Date { year: 2027, month: 3, day: 7 }
  unsuitable = each(3, 4, 99)
  expect broken_by(:editor, db => place(edit db, unsuitable, "bay")).contains("were ordered")
  expect broken_by(:editor, db => place(edit db, 2, "bay", sunday)).contains("were ordered")
  expect broken_by(:editor, db => place(edit db, 2, "bay", run_number: 2)).contains("were ordered")
}

test "a retired puzzle goes to no more papers, whether it's fresh or used" {
  number = each(1, 2)
  expect broken_by(:editor, db => place(edit db, number, "north")) == ""

  var before = sample_state()
  before.puzzles.put(number, Puzzle { ..easy_sudoku, is_retired: true })
  expect broken_by(:editor, before: before, db => place(edit db, number, "north"))
    .contains("a retired puzzle")
}
