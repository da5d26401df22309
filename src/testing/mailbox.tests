// Reads the mail that a scene's server has sent.
import server/scenarios { Checkpoint, becomes_true, last_as_reply, wait }

// Returns the code in the newest mail to them, which starts with a link that ends in it.
pub fn mailed_code(name: Str, since: Checkpoint) -> Text {
  to_them: Text = "MAIL {name.lower_ascii()}@example.com"
  expect becomes_true(20s, () => not since.outgoing_calls(to_them).is_empty())
  line = copy last_as_reply(since.outgoing_calls(to_them)).body.lines()[0]
  Text(line.cut('#').1 else panic("that mail has no link"))
}

// The changes that each mail to this person has listed, once any that's due has had time to go.
pub fn mailed_to(name: Str, since: Checkpoint) -> List<List<Text>> {
  wait(20s)
  since.outgoing_calls("MAIL {name}@example.com").map(
    sent => sent.body.lines().filter(line => line.starts_with("Sudoku")).map(line => Text(line))
  )
}
