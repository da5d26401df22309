import server/scenarios { Checkpoint, checkpoint, kill, set_peer, start, wait }
import ./main { play }
import ./office { StockedOffice, daily, stocked_office }
import ./people { invited }

// The changes that each mail to this person has listed, once any that's due has had time to go.
pub fn mailed_to(name: Str, since: Checkpoint) -> List<List<Text>> {
  wait(20s)
  since.outgoing_calls("MAIL {name}@example.com").map(
    sent => sent.body.lines().filter(line => line.starts_with("Sudoku")).map(line => Text(line))
  )
}

test "each of a paper's clients gets one mail for an editor's drop, and none for their own"
    with scenarios {
  play(() => {
    StockedOffice { editor, sudoku, post, .. } = stocked_office()

    // She hasn't accepted.
    editor.send(Server.people.invite("Di", "di@example.com", :client, post.id))
    wait(20s)
    _ = post.supply(editor, sudoku, daily(15, [:easy, :easy, :hard]))
    since = checkpoint()
    post.client.send(post.dropping(1, [16]))
    expect mailed_to("ann", since).is_empty()

    editor.send(post.dropping(1, [17, 15]))
    for name in ["ann", "di"] {
      expect mailed_to(name, since)
        == [["Sudoku, 2027-03-15: No. 1 → Dropped", "Sudoku, 2027-03-17: Dropped"]]
    }

    sent = since.outgoing_calls("MAIL")
    expect sent.size == 2 and sent[0].contains("https://app.example")
  })
}

test "a mail waits for the relay through a restart, and skips whoever has left by then"
    with scenarios {
  play(() => {
    StockedOffice { editor, sudoku, post, news, .. } = stocked_office()
    (mover, leaver) = (invited("di", paper_id: post.id).1, invited("ed", paper_id: post.id).1)
    _ = post.supply(editor, sudoku, daily(15, [:easy]))
    since = checkpoint()
    set_peer("smtp", :down)
    editor.send(post.dropping(1, [15]))
    expect post.notices().size == 1 and mailed_to("ann", since).is_empty()

    editor.send(Server.people.set_paper(mover, news.id))
    editor.send(Server.people.set_disabled(leaver, true))
    kill()
    set_peer("smtp", :ok)
    start([])
    wait(15m)
    expect mailed_to("ann", since) == [["Sudoku, 2027-03-15: No. 1 → Dropped"]]
    expect since.outgoing_calls("MAIL").size == 1
  })
}
