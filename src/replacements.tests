import tasks
import server/scenarios { checkpoint, kill, start, wait }
import ./main { play }
import ./notice_mail { mailed_to }
import ./office { StockedOffice, daily, march, stocked_office }

test "a replacement is refused whole if one of its dates has been dropped" with scenarios {
  play(() => {
    StockedOffice { editor, sudoku, post, .. } = stocked_office()
    expect post.supply(editor, sudoku, daily(15, [:easy, :easy])) == [1, 2]
    plan =
      editor.send(Server.replacements.propose(:picked(post.id, 1, [march(16), march(15)]), [])).plan
    expect plan.swaps.map(it => (it.target.puzzle, it.new_puzzle)) == [(1, 3), (2, 4)]

    post.client.send(post.dropping(1, [16]))
    expect editor.send(Server.replacements.confirm(Seen.of(plan))) fails e
      and e.message == changed_message
    expect post.numbers(1) == [1, none] and post.notices().is_empty()
  })
}

test "of a replacement and a neighbor's run that want one puzzle, just one is saved"
    with scenarios {
  play(() => {
    StockedOffice { editor, sudoku, post, news, .. } = stocked_office()
    _ = post.supply(editor, sudoku, daily(15, [:easy, :easy]))
    post.client.send(post.dropping(1, [16]))
    both = [
      post.replacing(editor, 1, [15]),
      news.confirming(editor, news.order(sudoku, daily(15, [:easy]))),
    ]
    replies = simulate(only: [], () => tasks.map_index(2, i => editor.post_call(both[i])))
    if replies[0].status() == 200 {
      expect replies[1].contains(changed_message) and post.notices().size == 1
      expect post.numbers(1) == [3, none] and news.numbers(1) == [none]
    } else {
      expect replies[0].contains(changed_message) and post.notices().is_empty()
      expect post.numbers(1) == [1, none] and news.numbers(1) == [3]
    }
  })
}

test "nothing is replaced from a forged plan, by a client, twice, or once its date has come"
    with scenarios {
  play(() => {
    StockedOffice { editor, sudoku, post, .. } = stocked_office()
    _ = post.supply(editor, sudoku, daily(2, [:easy, :easy, :hard]))
    var forged = editor.send(Server.replacements.propose(:picked(post.id, 1, [march(2)]), [])).plan
    forged.swaps[0].new_puzzle = 2
    expect editor.send(Server.replacements.confirm(Seen.of(forged))) fails e
      and e.message == changed_message
    expect editor.send(post.replacing(editor, 1, [4, 5])) fails e
      and e.message == "There's nothing to replace."

    replacing = post.replacing(editor, 1, [3])
    expect post.client.send(replacing) fails e and e.kind is :forbidden
    editor.send(replacing)
    expect editor.send(replacing) fails e and e.message == changed_message

    overnight = post.replacing(editor, 1, [2, 3])
    wait(6h)  // It's now March 2 in Tokyo.
    expect editor.send(overnight) fails e and e.message == changed_message
    expect post.numbers(1) == [1, 3, none] and post.notices().size == 1
  })
}

test "a replacement, its notices and its mail are saved together, through a crash" with scenarios {
  play(() => {
    StockedOffice { editor, sudoku, post, .. } = stocked_office()
    _ = post.supply(editor, sudoku, daily(15, [:easy, :easy]))
    (replacing, since) = (post.replacing(editor, 1, [15, 16]), checkpoint())
    same_call = editor.with_header("idempotency-key", "first-replacement")
    _ = simulate(() => same_call.post_call(replacing))
    saved = (post.numbers(1), post.notices().size)
    expect saved == ([1, 2], 0) or saved == ([3, 4], 2)

    same_call.send(replacing)
    kill()
    start([])
    wait(15m)
    expect post.numbers(1) == [3, 4] and post.notices().size == 2

    // A mail goes again if the server stops just as the relay takes it.
    mails = mailed_to("ann", since)
    expect not mails.is_empty() and mails.all(lines => {
      lines == ["Sudoku, 2027-03-15: No. 1 → No. 3", "Sudoku, 2027-03-16: No. 2 → No. 4"]
    })
  })
}
