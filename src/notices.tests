import server/scenarios { TestClient, kill, start, wait }
import ./main { play }
import ./office { StockedOffice, daily, march, stocked_office }
import ./people { invited }

fn unseen_by_paper(editor: TestClient) -> List<(Text, Int, Int)> {
  editor.send(Server.notices.unseen()).map(it => (it.paper, it.count, Int(it.earliest.day)))
}

test "an editor's drop leaves a notice for each date, and a client's leaves none" with scenarios {
  play(() => {
    StockedOffice { editor, sudoku, post, .. } = stocked_office()
    _ = post.supply(editor, sudoku, daily(15, [:easy, :easy, :hard]))
    post.client.send(post.dropping(1, [16]))
    expect post.notices().is_empty() and unseen_by_paper(editor).is_empty()

    editor.send(post.dropping(1, [17]))
    editor.send(post.dropping(1, [15]))
    kill()
    start([])
    first = OpenNotice {
      date: march(15),
      number: 1,
      run_number: 1,
      kind: "Sudoku",
      old_puzzle: 1,
      outcome: :dropped,
    }

    expect post.notices() == [first, OpenNotice { ..first, date: march(17), old_puzzle: none }]
  })
}

test "notices go by date and then by age, and stay open once their dates have passed"
    with scenarios {
  play(() => {
    StockedOffice { editor, sudoku, post, news, times } = stocked_office()
    _ = post.supply(editor, sudoku, daily(3, [:easy, :easy]))
    _ = post.supply(editor, sudoku, daily(3, [:hard]))
    _ = (
      news.supply(editor, sudoku, daily(3, [:easy])),
      times.supply(editor, sudoku, daily(2, [:easy])),
    )
    editor.send(news.dropping(1, [3]))
    editor.send(post.dropping(1, [4]))
    editor.send(post.dropping(2, [3]))
    editor.send(post.dropping(1, [3]))
    editor.send(times.dropping(1, [2]))
    wait(96h)
    expect post.notices().map(it => (it.date.day, it.run_number)) == [(3, 2), (3, 1), (4, 1)]
    expect unseen_by_paper(editor) == [("Times", 1, 2), ("Post", 3, 3), ("News", 1, 3)]
  })
}

test "the paper or an editor ticks off just the notices that they saw, for the whole paper"
    with scenarios {
  play(() => {
    StockedOffice { editor, sudoku, post, news, .. } = stocked_office()
    colleague = invited("di", paper_id: post.id).0
    _ = post.supply(editor, sudoku, daily(15, [:easy, :easy]))
    editor.send(post.dropping(1, [16]))
    ticking_first = post.ticking_off()
    editor.send(post.dropping(1, [15]))
    expect news.client.send(Server.notices.list(post.id)) fails e and e.kind is :not_found
    expect news.client.send(ticking_first) fails e and e.kind is :not_found
    expect news.client.send(Server.notices.tick_off(news.id, Seen.of(post.notices()))) fails e
      and e.kind is :not_found

    colleague.send(ticking_first)
    post.client.send(ticking_first)
    expect post.notices().map(it => it.date) == [march(15)]
    expect editor.send(Server.notices.list(post.id)) == post.notices()
    editor.send(post.ticking_off())
    expect post.notices().is_empty() and unseen_by_paper(editor).is_empty()
  })
}
