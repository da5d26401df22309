test "only an editor sets someone else's name" {
  expect broken_by(:client, db => db.names.put("ann", "Ann")) == ""
  expect broken_by(:editor, db => db.names.put("bo", "Bo")) == ""
  expect broken_by(:client, db => db.names.put("bo", "Bo")).contains("someone else's name")
}

test "only an editor keeps the desk's records" {
  kakuro = Kind { name: "Kakuro", reserve: 5 }
  expect broken_by(:editor, db => db.kinds.put("kakuro", kakuro)) == ""
  expect broken_by(:client, db => db.kinds.put("kakuro", kakuro)).contains("only an editor")
  expect broken_by(:client, db => db.employers.put("ann", "bay")).contains("only an editor")
  expect broken_by(:client, db => db.puzzles.remove(2)).contains("only an editor")
  expect broken_by(:client, db => set_regions(edit db, "post", ["Mie"])).contains("only an editor")
  expect broken_by(:client, db => db.regions_abroad.put("guam", "Guam")).contains("only an editor")
  expect broken_by(:client, db => place(edit db, 2, "post", tuesday)).contains("only an editor")
  expect broken_by(:client, db => db.traces.put((1, "post"), [])).contains("only an editor")

  letter = Letter { user_id: "ann", paper_id: "post", lines: [] }
  expect broken_by(:client, db => db.waiting_letters.put(("ann", 1), letter))
    .contains("only an editor")
}

test "a client only orders and cancels for their own paper" {
  expect broken_by(:client, db => set_run(edit db, "post", 3, :waiting)) == ""
  expect broken_by(:client, db => set_run(edit db, "post", 2, :canceled)) == ""
  expect broken_by(:client, db => set_run(edit db, "bay", 3, :waiting)).contains("own paper")
  expect broken_by(:client, db => set_run(edit db, "bay", 2, :canceled)).contains("own paper")
  expect broken_by(:client, db => set_run(edit db, "post", 2, :confirmed)).contains("own paper")
}

test "a client only withdraws a puzzle by dropping their own date" {
  expect broken_by(:client, db => drop_monday(edit db)) == ""
  expect broken_by(:client, db => withdraw(edit db, 1, "post")).contains("by dropping")
  expect broken_by(:client, db => set_dropped(edit db, "bay", [monday])).contains("own paper")
}
