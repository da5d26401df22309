import calls { Edit }
import tasks
import test_tabs { css }
import server/scenarios { becomes_true, kill, start, wait }
import ./catalog { Labels }
import ./main { play }
import ./orders
import ./testing/accounts { invited }
import ./testing/dates { daily }
import ./testing/office { Office, add_kind, add_puzzles, open_office, stocked_office }
import ./testing/screens { calendar_of, lines_of }

test "an unfilled date is filled later, unless it has passed, and the others stay" with scenarios {
  play(() => {
    Office { editor, sudoku, post, .. } = open_office()
    add_puzzles(editor, "5", sudoku, :easy)
    expect post.supply(editor, sudoku, daily(1, [:hard, :hard, :easy])) == [none, none, 5]
    _ = post.order(sudoku, daily(1, [:easy]))
    add_puzzles(editor, "1", sudoku, :easy)
    add_puzzles(editor, "7-8", sudoku, :hard)
    wait(6h)  // Tokyo's March 1 is now over.
    editor.send(post.confirming(editor, 1))
    expect post.numbers(1) == [none, 7, 5]
    expect editor.send(post.confirming(editor, 2)) fails e
      and e.message == "All of this run's dates have passed."
  })
}

test "a puzzle that has gone out can only be retired, and is then not proposed" with scenarios {
  play(() => {
    Office { editor, sudoku, post, times, .. } = open_office()
    add_puzzles(editor, "1-2", sudoku, :easy)
    _ = post.supply(editor, sudoku, daily(8, [:easy]))
    refusal = "No. 1 has gone to a paper, so it can only be retired."
    deleting = Server.catalog.delete(Seen.of(editor.send(Server.catalog.entry(1))))
    expect editor.send(deleting) fails e and e.message == refusal
    change = Edit.of(
      Labels { kind_id: sudoku, difficulty: :easy },
      Labels { kind_id: sudoku, difficulty: :hard },
    )
    expect editor.send(Server.catalog.relabel(1, change)) fails e and e.message == refusal

    editor.send(Server.catalog.set_retired(1, true))
    expect times.supply(editor, sudoku, daily(8, [:easy])) == [2] and post.numbers(1) == [1]
  })
}

test "nothing is confirmed from a forged plan, by a client, twice, or after a cancel"
    with scenarios {
  play(() => {
    Office { editor, sudoku, post, news, .. } = open_office()
    add_puzzles(editor, "1-2", sudoku, :easy)
    for_post = post.confirming(editor, post.order(sudoku, daily(8, [:easy])))
    expect post.client.send(for_post) fails e and e.kind is :forbidden
    editor.send(for_post)
    expect editor.send(for_post) fails e and e.message == "This run has already been confirmed."

    for_news = news.confirming(editor, news.order(sudoku, daily(8, [:easy])))
    var forged = editor.send(Server.proposals.propose(news.id, 1, [])).plan
    forged.picks[0].puzzle = 1
    expect editor.send(Server.proposals.confirm(Seen.of(forged))) fails e
      and e.message == changed_message
    news.client.send(Server.orders.cancel(news.id, 1))
    expect editor.send(for_news) fails e and e.message == "This run has already been canceled."
    expect news.numbers(1) == [none]
  })
}

test "of three runs that are confirmed together, the two that share a region never share a puzzle"
    with scenarios {
  play(() => {
    Office { editor, sudoku, post, news, times } = open_office()
    add_puzzles(editor, "1-3", sudoku, :easy)
    rooms = [copy post, copy news, copy times]
    confirmations =
      rooms.map(room => room.confirming(editor, room.order(sudoku, daily(8, [:easy, :easy]))))
    replies = simulate(only: [], () => tasks.map_index(3, i => editor.post_call(confirmations[i])))
    (winner, loser) = if replies[0].status() == 200 { (0, 1) } else { (1, 0) }
    expect rooms[winner].numbers(1) == [1, 2] and times.numbers(1) == [1, 2]
    expect replies[loser].contains(changed_message) and rooms[loser].numbers(1) == [none, none]

    editor.send(rooms[loser].confirming(editor, 1))
    expect rooms[loser].numbers(1) == [3, none]
  })
}

test "a run is confirmed whole and once through a crash, and a restart remembers it"
    with scenarios {
  play(() => {
    Office { editor, sudoku, post, news, .. } = open_office()
    add_puzzles(editor, "1-3", sudoku, :easy)
    confirming = post.confirming(editor, post.order(sudoku, daily(8, [:easy, :easy])))
    same_call = editor.with_header("idempotency-key", "first-run")
    _ = simulate(() => same_call.post_call(confirming))
    expect post.numbers(1) == [1, 2] or post.numbers(1) == [none, none]
    same_call.send(confirming)
    kill()
    start([])
    expect post.numbers(1) == [1, 2]
    expect news.supply(editor, sudoku, daily(8, [:easy, :easy])) == [3, none]
  })
}

// ## Through the page

test "the editor reviews and confirms a run, and only then the client sees its numbers"
    with scenarios, test_tabs {
  play(() => {
    Office { editor, sudoku, post, times, .. } = open_office()
    add_puzzles(editor, "1-4", sudoku, :easy)
    _ = times.supply(editor, sudoku, daily(20, [:easy]))
    _ = post.order(sudoku, daily(8, [:easy, :hard, :easy, :easy]))
    (desk, tab) = (editor.open_tab("/runs/{post.id}/1"), post.client.open_tab("/runs/{post.id}/1"))
    expect lines_of(desk, ".tally") == ["Reused 1 Fresh 2 Unfilled 1"]
    desk.set_network(:late_request(2s), only: "proposals/propose")
    desk.click("Pass over No. 2")
    expect desk.is_disabled("Confirm this run")
    desk.set_network(:ok)
    wait(3s)
    expect calendar_of(desk) == [
      "Mar 8 Easy No. 1 Reused",
      "9 Hard Unfilled None eligible",
      "10 Easy No. 3 Fresh",
      "11 Easy No. 4 Fresh",
    ]
    expect not tab.has_text(css("main"), "No.")

    desk.click("Confirm this run")
    expect becomes_true(15s, () => tab.has_text(css("main"), "1 date has no puzzle."))
    expect calendar_of(tab)
      == ["Mar 8 Easy No. 1", "9 Hard Unfilled", "10 Easy No. 3", "11 Easy No. 4"]

    desk.click("Add puzzles")
    desk.type("Numbers", "9")
    desk.click("Add to catalog")
    desk.click("Confirm the new puzzles")
    expect becomes_true(15s, () => calendar_of(tab)[1] == "9 Hard No. 9")

    desk.click("No. 1")
    expect lines_of(desk, ".printings li") == ["Post Mar 8, 2027", "Times Mar 20, 2027"]
    expect lines_of(desk, ".tile.covered") == ["Chiba", "Tokyo", "Osaka"]
  })
}

test "an editor whose puzzle was just taken is told, and shown the new proposal"
    with scenarios, test_tabs {
  play(() => {
    Office { editor, sudoku, post, news, .. } = open_office()
    add_puzzles(editor, "1-2", sudoku, :easy)
    _ = (post.order(sudoku, daily(8, [:easy])), news.order(sudoku, daily(8, [:easy])))
    quick = editor.open_tab("/runs/{post.id}/1")
    slow = invited("emi", :editor).0.open_tab("/runs/{news.id}/1")
    slow.set_network(:late_request(2s))
    slow.click("Confirm this run")
    quick.click("Confirm this run")
    slow.set_network(:ok)
    expect becomes_true(15s, () => slow.has_text(css("body"), changed_message))
    expect calendar_of(slow) == ["Mar 8 Easy No. 2 Fresh"] and news.numbers(1) == [none]
    slow.click("Confirm this run")
    expect post.numbers(1) == [1] and news.numbers(1) == [2]
  })
}

test "a date that could have had a puzzle which was passed over says so" with scenarios, test_tabs {
  play(() => {
    Office { editor, sudoku, times, .. } = stocked_office()
    tab = editor.open_tab("/runs/{times.id}/{times.order(sudoku, daily(15, [:easy, :hard]))}")
    for number in 1..=5 { tab.click("Pass over No. {number}") }
    expect calendar_of(tab)
      == ["Mar 15 Easy Unfilled Passed over", "16 Hard Unfilled None eligible"]
  })
}

test "a puzzle that was passed over only counts while it's eligible" with scenarios, test_tabs {
  play(() => {
    Office { editor, sudoku, post, news, .. } = stocked_office()
    add_puzzles(editor, "9", sudoku, :hard)
    tab = editor.open_tab("/runs/{news.id}/{news.order(sudoku, daily(15, [:hard, :hard]))}")
    expect calendar_of(tab) == ["Mar 15 Hard No. 9 Fresh", "16 Hard Unfilled None eligible"]
    tab.click("Pass over No. 9")
    expect calendar_of(tab) == ["Mar 15 Hard Unfilled Passed over", "16 Hard Unfilled Passed over"]

    expect post.supply(editor, sudoku, daily(15, [:hard])) == [9]
    tab.reload()
    expect calendar_of(tab)
      == ["Mar 15 Hard Unfilled None eligible", "16 Hard Unfilled None eligible"]
  })
}
