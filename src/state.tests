// These tests break each rule on purpose. The mutations never do, so nothing else would notice if a
// rule were weakened or removed.

fn sample_state() -> State {
  var db = State {}
  db.kinds.insert("sudoku", Kind { name: "Sudoku", reserve: 5 })
  db
}

// Returns the name of the rule that Ann would break by making this edit, or "" if there's none.
fn broken_by(role: Role, make_edit: fn(edit State)) -> Text {
  before = sample_state()
  var after = copy before, tx = saved_state.fake_tx("ann", Moment.epoch(), role.rank())
  make_edit(edit after)
  saved_state.run_rules(before, after, edit tx)
  if tx.broken_rule is some(rule) { "{rule.text()}" } else { "" }
}

test "only an editor sets someone else's name" {
  expect broken_by(:client, db => db.names.put("ann", "Ann")) == ""
  expect broken_by(:editor, db => db.names.put("bo", "Bo")) == ""
  expect broken_by(:client, db => db.names.put("bo", "Bo")).contains("someone else's name")
}

test "only an editor keeps the desk's records" {
  kakuro = Kind { name: "Kakuro", reserve: 5 }
  expect broken_by(:editor, db => db.kinds.put("kakuro", kakuro)) == ""
  expect broken_by(:client, db => db.kinds.put("kakuro", kakuro)).contains("only an editor")
}
