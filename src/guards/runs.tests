test "a run is decided once, as it was ordered" {
  expect broken_by(:editor, db => set_run(edit db, "post", 2, :declined)) == ""
  expect broken_by(:editor, db => set_run(edit db, "post", 1, :canceled)).contains("decided once")
  expect broken_by(:editor, db => set_run(edit db, "post", 2, :waiting, "kakuro"))
    .contains("decided once")
  expect broken_by(:editor, db => db.runs.remove(("post", 2))).contains("decided once")
}

test "a dropped date stays dropped, and has no puzzle" {
  expect broken_by(:client, db => set_dropped(edit db, "post", [monday]))
    .contains("with its puzzle")

  var before = sample_state()
  drop_monday(edit before)
  expect broken_by(:client, before: before, db => set_dropped(edit db, "post", [tuesday]))
    .contains("stays dropped")
  expect broken_by(:editor, before: before, db => place(edit db, 2, "post"))
    .contains("were ordered")
}
