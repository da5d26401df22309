test "no puzzle goes to two papers that share a region" {
  expect broken_by(:editor, db => place(edit db, 1, "north")) == ""
  expect broken_by(:editor, db => place(edit db, 1, "bay")).contains("share a region")

  both_at_once = broken_by(:editor, db => {
    place(edit db, 2, "post", tuesday)
    place(edit db, 2, "bay")
  })

  expect both_at_once.contains("share a region")
}

test "papers with a puzzle in common can't come to share a region" {
  expect broken_by(:editor, db => set_regions(edit db, "north", ["Tokyo"])) == ""

  var before = sample_state()
  place(edit before, 1, "north")
  expanding =
    broken_by(:editor, before: before, db => set_regions(edit db, "north", ["Hokkaido", "Tokyo"]))
  expect expanding.contains("share no region")
}

test "no puzzle goes to two papers that are about to share a region, whichever is moving" {
  (post_target, north_target, will_meet) = each(
    ("Hokkaido", "Aomori", true),
    ("Nara", "Tokyo", true),
    ("Nara", "Nara", true),
    ("Nara", "Aomori", false),
  )

  var before = sample_state()
  set_regions(edit before, "post", ["Tokyo"], moving_into: [post_target])
  set_regions(edit before, "north", ["Hokkaido"], moving_into: [north_target])
  broken =
    broken_by(:editor, before: before, db => place_moving(edit db, 1, "north", [north_target]))
  expect if will_meet { broken.contains("are about to") } else { broken == "" }
}

test "papers with a puzzle in common keep it when one begins moving into the other's region" {
  var before = sample_state()
  place(edit before, 1, "north")
  moving = broken_by(:editor, before: before, db => {
    set_regions(edit db, "north", ["Hokkaido"], moving_into: ["Tokyo"])
  })

  expect moving == ""
}
