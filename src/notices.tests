import test_tabs
import server/scenarios { TestClient, becomes_true, kill, start, wait }
import ./main { play }
import ./testing/accounts { invited }
import ./testing/dates { daily, march }
import ./testing/office { Office, stocked_office }
import ./testing/screens { notices_on, unseen_on }

fn unseen_by_paper(editor: TestClient) -> List<(Text, Int, Int)> {
  editor.send(Server.notices.unseen()).map(it => (it.paper, it.count, Int(it.earliest.day)))
}

test "an editor's drop leaves a notice for each date, and a client's leaves none" with scenarios {
  play(() => {
    Office { editor, sudoku, post, .. } = stocked_office()
    _ = post.supply(editor, sudoku, daily(15, [:easy, :easy, :hard]))
    post.client.send(post.dropping(1, [16]))
    expect post.notices().is_empty() and unseen_by_paper(editor).is_empty()

    editor.send(post.dropping(1, [17]))
    editor.send(post.dropping(1, [15]))
    kill()
    start([])
    first = OpenNotice {
      date: march(15),
      number: 1,
      run_number: 1,
      kind: "Sudoku",
      old_puzzle: 1,
      outcome: :dropped,
    }

    expect post.notices() == [first, OpenNotice { ..first, date: march(17), old_puzzle: none }]
  })
}

test "notices go by date and then by age, and stay open once their dates have passed"
    with scenarios {
  play(() => {
    Office { editor, sudoku, post, news, times } = stocked_office()
    _ = post.supply(editor, sudoku, daily(3, [:easy, :easy]))
    _ = post.supply(editor, sudoku, daily(3, [:hard]))
    _ = (
      news.supply(editor, sudoku, daily(3, [:easy])),
      times.supply(editor, sudoku, daily(2, [:easy])),
    )
    editor.send(news.dropping(1, [3]))
    editor.send(post.dropping(1, [4]))
    editor.send(post.dropping(2, [3]))
    editor.send(post.dropping(1, [3]))
    editor.send(times.dropping(1, [2]))
    wait(96h)
    expect post.notices().map(it => (it.date.day, it.run_number)) == [(3, 2), (3, 1), (4, 1)]
    expect unseen_by_paper(editor) == [("Times", 1, 2), ("Post", 3, 3), ("News", 1, 3)]
  })
}

test "the paper or an editor ticks off just the notices that they saw, for the whole paper"
    with scenarios {
  play(() => {
    Office { editor, sudoku, post, news, .. } = stocked_office()
    colleague = invited("di", paper_id: post.id).0
    _ = post.supply(editor, sudoku, daily(15, [:easy, :easy]))
    editor.send(post.dropping(1, [16]))
    ticking_first = post.ticking_off()
    editor.send(post.dropping(1, [15]))
    expect news.client.send(Server.notices.list(post.id)) fails e and e.kind is :not_found
    expect news.client.send(ticking_first) fails e and e.kind is :not_found
    expect news.client.send(Server.notices.tick_off(news.id, Seen.of(post.notices()))) fails e
      and e.kind is :not_found

    colleague.send(ticking_first)
    post.client.send(ticking_first)
    expect post.notices().map(it => it.date) == [march(15)]
    expect editor.send(Server.notices.list(post.id)) == post.notices()
    editor.send(post.ticking_off())
    expect post.notices().is_empty() and unseen_by_paper(editor).is_empty()
  })
}

// ## Through the page

test "the editor drops dates, and they head the front page until the client has got them"
    with scenarios, test_tabs {
  play(() => {
    Office { editor, sudoku, post, news, .. } = stocked_office()
    _ = post.supply(editor, sudoku, daily(15, [:easy, :easy, :hard]))
    desk = editor.open_tab("/runs/{post.id}/1")
    for day in [15, 17] { desk.click("Pick Mar {day}, 2027") }
    desk.click("Drop")
    desk.click("Drop 2 dates")
    desk.click("Desk")
    expect unseen_on(desk) == ["Post 2 notices, from Mar 15, 2027"]
    expect not news.client.open_tab("/").is_visible("Got it")

    tab = post.client.open_tab("/?month=2027-06")
    expect notices_on(tab)
      == ["Sudoku, Mar 15, 2027 No. 1 → Dropped", "Sudoku, Mar 17, 2027 Dropped"]
    tab.click("Got it")
    expect notices_on(tab).is_empty() and not tab.is_visible("Got it")
    expect becomes_true(15s, () => not desk.is_visible("Changes not yet seen"))
  })
}

test "the editor opens a paper's notices from the desk, and ticks them off"
    with scenarios, test_tabs {
  play(() => {
    Office { editor, sudoku, post, .. } = stocked_office()
    _ = post.supply(editor, sudoku, daily(15, [:easy]))
    editor.send(post.dropping(1, [15]))
    desk = editor.open_tab("/")
    desk.click("Post")
    expect notices_on(desk) == ["Sudoku, Mar 15, 2027 No. 1 → Dropped"]
    desk.click("Tick them off")
    expect desk.is_visible("This paper has seen every change.") and post.notices().is_empty()
  })
}

test "a notice that appears while the screen is open isn't ticked off unread"
    with scenarios, test_tabs {
  play(() => {
    Office { editor, sudoku, post, .. } = stocked_office()
    _ = post.supply(editor, sudoku, daily(15, [:easy, :easy]))
    editor.send(post.dropping(1, [15]))
    tab = post.client.open_tab("/")
    editor.send(post.dropping(1, [16]))
    expect becomes_true(15s, () => notices_on(tab).size == 2)
    tab.click("Got it")
    expect post.notices().size == 2
    tab.click("Got it")
    expect post.notices().is_empty()
  })
}
