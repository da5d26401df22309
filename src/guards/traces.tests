test "a region that a paper leaves counts for each puzzle that it has, and for no other" {
  expect broken_by(:editor, db => set_regions(edit db, "bay", ["Ibaraki"])) == ""
  expect broken_by(:editor, db => set_regions(edit db, "post", ["Tokyo"], moving_into: ["Chiba"]))
    .contains("counts for each")
  expect broken_by(:editor, db => db.traces.put((1, "post"), ["Nara"])).contains("only counts")
  expect broken_by(:editor, db => {
    leave_chiba(edit db)
    db.traces.put((2, "post"), ["Chiba"])
  }).contains("only counts")

  var before = sample_state()
  place(edit before, 2, "post", tuesday)
  expect broken_by(:editor, before: before, db => leave_chiba(edit db)).contains("counts for each")
}

test "a puzzle stays out of a region that its paper has left, for good" {
  var before = sample_state()
  leave_chiba(edit before)
  expect broken_by(:editor, before: before, db => place(edit db, 1, "bay"))
    .contains("share a region")
  expect broken_by(:editor, before: before, db => db.traces.remove((1, "post")))
    .contains("never forgotten")
  expect broken_by(:editor, before: before, db => db.traces.put((1, "post"), []))
    .contains("never forgotten")

  set_regions(edit before, "north", ["Hokkaido"], moving_into: ["Chiba"])
  expect broken_by(:editor, before: before, db => place_moving(edit db, 1, "north", ["Chiba"]))
    .contains("are about to")

  place(edit before, 1, "north")
  expect broken_by(:editor, before: before, db => set_regions(edit db, "north", [
    "Hokkaido", "Chiba",
  ])).contains("share no region")
  expect broken_by(:editor, before: before, db => set_regions(edit db, "post", ["Tokyo", "Chiba"]))
    == ""
}

test "a puzzle counts in just the regions that its paper is moving into as it goes out" {
  var before = sample_state()
  set_regions(edit before, "north", ["Hokkaido"], moving_into: ["Nara", "Mie"])
  (saved, rule) = each(
    (List<Text>(), "as it goes out"),
    (["Nara"], "as it goes out"),
    (["Nara", "Mie"], ""),
    (["Nara", "Mie", "Hokkaido"], "only counts"),
  )

  broken = broken_by(:editor, before: before, db => place_moving(edit db, 2, "north", saved))
  expect if rule == "" { broken == "" } else { broken.contains(rule) }
  expect broken_by(:editor, before: before, db => place(edit db, 2, "north"))
    .contains("as it goes out")
}

test "a move doesn't count for a puzzle that the paper already had, or hasn't got" {
  var before = sample_state()
  set_regions(edit before, "post", ["Tokyo", "Chiba"], moving_into: ["Nara"])
  number = each(1, 2)
  expect broken_by(:editor, before: before, db => db.traces.put((number, "post"), ["Nara"]))
    .contains("only counts")
}
