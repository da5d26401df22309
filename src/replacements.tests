import tasks
import test_tabs { BrowserTab, css }
import server/scenarios { becomes_true, checkpoint, kill, set_peer, start, wait }
import ./catalog
import ./desk
import ./main { play }
import ./notices
import ./stock
import ./testing/dates { a_whole_year, daily, march }
import ./testing/mailbox { mailed_to }
import ./testing/office { Office, add_puzzles, newsroom, set_regions, stocked_office }
import ./testing/screens { calendar_of, lines_of, notices_on, unseen_on }

test "a replacement is refused whole if one of its dates has been dropped" with scenarios {
  play(() => {
    Office { editor, sudoku, post, .. } = stocked_office()
    expect post.supply(editor, sudoku, daily(15, [:easy, :easy])) == [1, 2]
    plan =
      editor.send(Server.replacements.propose(:picked(post.id, 1, [march(16), march(15)]), [])).plan
    expect plan.swaps.map(it => (it.target.puzzle, it.new_puzzle)) == [(1, 3), (2, 4)]

    post.client.send(post.dropping(1, [16]))
    expect editor.send(Server.replacements.confirm(Seen.of(plan))) fails e
      and e.message == changed_message
    expect post.numbers(1) == [1, none] and post.notices().is_empty()
  })
}

test "of a replacement and a neighbor's run that want one puzzle, just one is saved"
    with scenarios {
  play(() => {
    Office { editor, sudoku, post, news, .. } = stocked_office()
    _ = post.supply(editor, sudoku, daily(15, [:easy, :easy]))
    post.client.send(post.dropping(1, [16]))
    both = [
      post.replacing(editor, 1, [15]),
      news.confirming(editor, news.order(sudoku, daily(15, [:easy]))),
    ]
    replies = simulate(only: [], () => tasks.map_index(2, i => editor.post_call(both[i])))
    if replies[0].status() == 200 {
      expect replies[1].contains(changed_message) and post.notices().size == 1
      expect post.numbers(1) == [3, none] and news.numbers(1) == [none]
    } else {
      expect replies[0].contains(changed_message) and post.notices().is_empty()
      expect post.numbers(1) == [1, none] and news.numbers(1) == [3]
    }
  })
}

test "nothing is replaced from a forged plan, by a client, twice, or once its date has come"
    with scenarios {
  play(() => {
    Office { editor, sudoku, post, .. } = stocked_office()
    _ = post.supply(editor, sudoku, daily(2, [:easy, :easy, :hard]))
    var forged = editor.send(Server.replacements.propose(:picked(post.id, 1, [march(2)]), [])).plan
    forged.swaps[0].new_puzzle = 2
    expect editor.send(Server.replacements.confirm(Seen.of(forged))) fails e
      and e.message == changed_message
    expect editor.send(post.replacing(editor, 1, [4, 5])) fails e
      and e.message == "There's nothing to replace."

    replacing = post.replacing(editor, 1, [3])
    expect post.client.send(replacing) fails e and e.kind is :forbidden
    editor.send(replacing)
    expect editor.send(replacing) fails e and e.message == changed_message

    overnight = post.replacing(editor, 1, [2, 3])
    wait(6h)  // It's now March 2 in Tokyo.
    expect editor.send(overnight) fails e and e.message == changed_message
    expect post.numbers(1) == [1, 3, none] and post.notices().size == 1
  })
}

test "a replacement, its notices and its mail are saved together, through a crash" with scenarios {
  play(() => {
    Office { editor, sudoku, post, .. } = stocked_office()
    _ = post.supply(editor, sudoku, daily(15, [:easy, :easy]))
    (replacing, since) = (post.replacing(editor, 1, [15, 16]), checkpoint())
    same_call = editor.with_header("idempotency-key", "first-replacement")
    _ = simulate(() => same_call.post_call(replacing))
    saved = (post.numbers(1), post.notices().size)
    expect saved == ([1, 2], 0) or saved == ([3, 4], 2)

    same_call.send(replacing)
    kill()
    start([])
    wait(15m)
    expect post.numbers(1) == [3, 4] and post.notices().size == 2

    // A mail goes again if the server stops just as the relay takes it.
    mails = mailed_to("ann", since)
    expect not mails.is_empty() and mails.all(lines => {
      lines == ["Sudoku, 2027-03-15: No. 1 → No. 3", "Sudoku, 2027-03-16: No. 2 → No. 4"]
    })
  })
}

// ## Through the page

fn swaps_on(desk: BrowserTab) -> List<Text> {
  cells = lines_of(desk, ".swaps tbody td").filter(cell => not cell.is_empty())
  cells.chunks(5).map(row => row.join(" | "))
}

test "the editor replaces a date, the paper is told, and the old puzzle stays used"
    with scenarios, test_tabs {
  play(() => {
    Office { editor, sudoku, post, news, times } = stocked_office()
    _ = post.supply(editor, sudoku, daily(15, [:easy, :easy]))
    (desk, since) = (editor.open_tab("/runs/{post.id}/1"), checkpoint())
    expect desk.is_disabled("Replace") and not desk.is_visible("Pick the dates to check")
    desk.click("Pick Mar 15, 2027")
    desk.click("Replace")
    expect swaps_on(desk) == ["Mar 15, 2027 | Post | Easy | No. 1 | No. 3 Fresh"]
    desk.click("Confirm the replacements")
    expect calendar_of(desk) == ["Mar 15 Easy No. 3", "16 Easy No. 2"]
    expect mailed_to("ann", since) == [["Sudoku, 2027-03-15: No. 1 → No. 3"]]

    kill()
    start([])
    desk.visit("/")
    tab = post.client.open_tab("/runs/{post.id}/1")
    expect calendar_of(tab) == ["Mar 15 Easy No. 3", "16 Easy No. 2"]
      and not tab.is_visible("Replace")
    tab.click("Schedule")
    expect notices_on(tab) == ["Sudoku, Mar 15, 2027 No. 1 → No. 3"]
    expect unseen_on(desk) == ["Post 1 notice, from Mar 15, 2027"]
    tab.click("Got it")
    expect notices_on(tab).is_empty() and becomes_true(15s, () => unseen_on(desk).is_empty())

    desk.visit("/runs/{news.id}/{news.order(sudoku, daily(15, [:easy]))}")
    expect calendar_of(desk) == ["Mar 15 Easy No. 4 Fresh"]
    desk.visit("/runs/{times.id}/{times.order(sudoku, daily(15, [:easy]))}")
    expect calendar_of(desk) == ["Mar 15 Easy No. 1 Reused"]
    desk.click("No. 1")
    expect lines_of(desk, ".printings li") == ["Post Withdrawn Mar 15, 2027"]
    deleting = Server.catalog.delete(Seen.of(editor.send(Server.catalog.entry(1))))
    expect editor.send(deleting) fails e and e.message.contains("can only be retired")
    expect since.outgoing_calls("MAIL").size == 1
  })
}

test "a date with no replacement is marked, becomes unfilled, and is filled later"
    with scenarios, test_tabs {
  play(() => {
    Office { editor, sudoku, post, .. } = stocked_office()
    _ = post.supply(editor, sudoku, daily(15, List.filled(5, :easy)))
    editor.send(Server.catalog.set_retired(1, true))
    (desk, since) = (editor.open_tab("/runs/{post.id}/1"), checkpoint())
    desk.click("Pick the dates to check")
    desk.click("Replace")
    expect swaps_on(desk) == ["Mar 15, 2027 | Post | Easy | No. 1 | Unfilled None eligible"]
    desk.click("Confirm the replacements")
    expect calendar_of(desk)[0] == "Mar 15 Easy Unfilled None eligible"
    expect calendar_of(post.client.open_tab("/runs/{post.id}/1"))[0] == "Mar 15 Easy Unfilled"
    expect notices_on(post.client.open_tab("/")) == ["Sudoku, Mar 15, 2027 No. 1 → Unfilled"]
    expect editor.send(Server.desk.queue()).map(it => (it.summary.paper, it.due))
      == [("Post", march(15))]
    expect editor.send(Server.stock.outlook())[0].levels[0].shortfall == 1

    editor.send(Server.catalog.set_retired(1, false))
    desk.reload()
    expect calendar_of(desk)[0] == "Mar 15 Easy Unfilled None eligible"
    add_puzzles(editor, "6", sudoku, :easy)
    desk.reload()
    expect calendar_of(desk)[0] == "Mar 15 Easy No. 6 Fresh"
    desk.click("Confirm the new puzzles")
    expect post.numbers(1) == [6, 2, 3, 4, 5] and post.notices().size == 1
    expect mailed_to("ann", since) == [["Sudoku, 2027-03-15: No. 1 → Unfilled"]]
  })
}

test "there's nothing to confirm once the client has dropped the only date that's picked"
    with scenarios, test_tabs {
  play(() => {
    Office { editor, sudoku, post, .. } = stocked_office()
    expect post.supply(editor, sudoku, daily(15, [:easy, :easy])) == [1, 2]
    desk = editor.open_tab("/runs/{post.id}/1")
    desk.click("Pick Mar 15, 2027")
    desk.click("Replace")
    expect desk.is_visible("Confirm the replacements")
    post.client.send(post.dropping(1, [15]))
    expect becomes_true(15s, () => desk.is_visible("There's nothing to replace after today."))
    expect not desk.is_visible("Confirm the replacements")
  })
}

test "one button picks the dates to check after today, and the editor can pass over"
    with scenarios, test_tabs {
  play(() => {
    Office { editor, sudoku, post, times, .. } = stocked_office()
    add_puzzles(editor, "6", sudoku, :easy)
    _ = post.supply(editor, sudoku, daily(1, List.filled(4, :easy)))
    _ = times.supply(editor, sudoku, daily(1, List.filled(5, :easy)))
    for number in [1, 2, 4] { editor.send(Server.catalog.set_retired(number, true)) }
    desk = editor.open_tab("/runs/{post.id}/1")
    desk.click("Pick the dates to check")
    expect desk.is_visible("2 dates picked")
    desk.click("Replace")
    expect swaps_on(desk) == [
      "Mar 2, 2027 | Post | Easy | No. 2 | No. 5 Reused",
      "Mar 4, 2027 | Post | Easy | No. 4 | No. 6 Fresh",
    ]
    expect lines_of(desk, ".tally") == ["Reused 1 Fresh 1 Unfilled 0"]

    desk.set_network(:late_request(2s), only: "replacements/propose")
    desk.click("Pass over No. 5")
    expect desk.is_disabled("Confirm the replacements")
    desk.set_network(:ok)
    wait(3s)
    expect swaps_on(desk) == [
      "Mar 2, 2027 | Post | Easy | No. 2 | No. 6 Fresh",
      "Mar 4, 2027 | Post | Easy | No. 4 | Unfilled Passed over",
    ]
    desk.click("Confirm the replacements")
    expect post.numbers(1) == [1, 6, 3, none]
  })
}

test "“Got it” on an old screen leaves a newer notice open, whether or not mail can be sent"
    with scenarios, test_tabs {
  play(() => {
    Office { editor, sudoku, post, news, .. } = stocked_office()
    _ = post.supply(editor, sudoku, daily(15, [:easy]))
    set_peer("smtp", :down)
    editor.send(post.replacing(editor, 1, [15]))
    tab = post.client.open_tab("/")
    tab.set_network(:offline)  // so that the screen falls behind
    editor.send(post.replacing(editor, 1, [15]))
    wait(10s)
    expect notices_on(tab) == ["Sudoku, Mar 15, 2027 No. 1 → No. 2"]
    tab.click("Got it")
    tab.set_network(:ok)
    expect becomes_true(1m, () => notices_on(tab) == ["Sudoku, Mar 15, 2027 No. 2 → No. 3"])

    expect news.client.send(Server.notices.list(post.id)) fails e and e.kind is :not_found
    expect news.client.send(post.ticking_off()) fails e and e.kind is :not_found
    desk = editor.open_tab("/papers/{post.id}/notices")
    expect notices_on(desk) == ["Sudoku, Mar 15, 2027 No. 2 → No. 3"]
    desk.click("Tick them off")
    expect post.notices().is_empty()
  })
}

test "a whole year's replacements are on the screen together" with scenarios, test_tabs {
  set_time_limit(5m)
  play(() => {
    Office { editor, sudoku, post, times, .. } = stocked_office()
    add_puzzles(editor, "6-731", sudoku, :easy)
    year = a_whole_year()
    expect post.supply(editor, sudoku, year) == times.supply(editor, sudoku, year)
    set_regions(editor, times.id, ["Osaka"], moving_into: ["Tokyo"])
    desk = editor.open_tab("/runs/{times.id}/1")
    desk.click("Pick the dates to check")
    desk.click("Replace")
    desk.reload()
    swaps = swaps_on(desk)
    expect swaps.size == 366
      and swaps[365] == "Mar 1, 2028 | Times | Easy | No. 366 | Unfilled None eligible"
    desk.click("Confirm the replacements")
    expect times.numbers(1)[364..] == [731, none]
      and notices_on(times.client.open_tab("/")).size == 366
  })
}

// ## A retired puzzle

// The Post has No. 1 on March 15, and the Times has it on March 12.
fn office_with_a_faulty_puzzle() -> Office {
  office = stocked_office()
  expect office.post.supply(office.editor, office.sudoku, daily(15, [:easy])) == [1]
  expect office.times.supply(office.editor, office.sudoku, daily(12, [:easy])) == [1]
  office.editor.send(Server.catalog.set_retired(1, true))
  office
}

test "a retired puzzle's page replaces it in every paper, and tells each of its own date"
    with scenarios, test_tabs {
  play(() => {
    Office { editor, post, times, .. } = office_with_a_faulty_puzzle()
    (desk, since) = (editor.open_tab("/catalog/1"), checkpoint())
    expect swaps_on(desk) == [
      "Mar 12, 2027 | Times | Easy | No. 1 | No. 2 Fresh",
      "Mar 15, 2027 | Post | Easy | No. 1 | No. 2 Reused",
    ]
    desk.click("Confirm the replacements")
    expect post.numbers(1) == [2] and times.numbers(1) == [2] and swaps_on(desk).is_empty()
    expect lines_of(desk, ".printings li")
      == ["Times Withdrawn Mar 12, 2027", "Post Withdrawn Mar 15, 2027"]
    desk.click("Desk")
    expect not desk.is_visible("Dates to check")
    expect unseen_on(desk)
      == ["Times 1 notice, from Mar 12, 2027", "Post 1 notice, from Mar 15, 2027"]

    expect notices_on(post.client.open_tab("/")) == ["Sudoku, Mar 15, 2027 No. 1 → No. 2"]
    expect notices_on(times.client.open_tab("/")) == ["Sudoku, Mar 12, 2027 No. 1 → No. 2"]
    expect mailed_to("ann", since) == [["Sudoku, 2027-03-15: No. 1 → No. 2"]]
    expect mailed_to("cy", since) == [["Sudoku, 2027-03-12: No. 1 → No. 2"]]
    expect not since.outgoing_calls("MAIL ann")[0].contains("Times")
    expect not since.outgoing_calls("MAIL cy")[0].contains("Post")
    expect since.outgoing_calls("MAIL").size == 2
  })
}

test "each of a retired puzzle's dates counts those before it as confirmed"
    with scenarios, test_tabs {
  play(() => {
    Office { editor, post, times, .. } = office_with_a_faulty_puzzle()
    set_regions(editor, times.id, ["Osaka"], moving_into: ["Tokyo"])
    desk = editor.open_tab("/catalog/1")
    expect swaps_on(desk) == [
      "Mar 12, 2027 | Times | Easy | No. 1 | No. 2 Fresh",
      "Mar 15, 2027 | Post | Easy | No. 1 | No. 3 Fresh",
    ]
    desk.click("Pass over No. 2")
    desk.reload()
    desk.click("Confirm the replacements")
    expect times.numbers(1) == [3] and post.numbers(1) == [4]
  })
}

test "a retired puzzle's dates tie by paper, and leave out today and those that it has left"
    with scenarios {
  play(() => {
    Office { editor, sudoku, post, times, .. } = stocked_office()
    (echo, star) =
      (newsroom(editor, "Echo", ["Nara"], "di"), newsroom(editor, "Star", ["Mie"], "ed"))
    for (room, day) in [(copy times, 15), (copy post, 15), (copy echo, 1), (copy star, 9)] {
      expect room.supply(editor, sudoku, daily(day, [:easy])) == [1]
    }

    editor.send(star.replacing(editor, 1, [9]))
    editor.send(Server.catalog.set_retired(1, true))
    proposal = editor.send(Server.replacements.propose(:retired(1), []))
    expect proposal.remarks.map(it => (it.paper, it.also_in))
      == [("Post", ["Star"]), ("Times", ["Star", "Post"])]

    editor.send(Server.catalog.set_retired(1, false))
    expect editor.send(Server.replacements.confirm(Seen.of(proposal.plan))) fails e
      and e.message == changed_message
  })
}

// ## What's passed over

// The Post has No. 1 on March 20 and No. 11 on March 21. March 22 is proposed No. 12, out of the
// medium Nos. 12 to 15.
fn office_with_a_gap() -> Office {
  office = stocked_office()
  Office { editor, sudoku, post, .. } = office
  add_puzzles(editor, "11", sudoku, :medium)
  expect post.supply(editor, sudoku, daily(20, [:easy, :medium, :medium])) == [1, 11, none]
  add_puzzles(editor, "12-15", sudoku, :medium)
  office
}

test "what's passed over on a run, or while replacing its dates, stays so after the replacement"
    with scenarios, test_tabs {
  play(() => {
    Office { editor, post, .. } = office_with_a_gap()
    desk = editor.open_tab("/runs/{post.id}/1")
    for target in [
      "Pass over No. 12",
      "Pick Mar 21, 2027",
      "Replace",
      "Pass over No. 13",
      "Confirm the replacements",
    ] {
      desk.click(target)
    }

    expect calendar_of(desk) == ["Mar 20 Easy No. 1", "21 Medium No. 14", "22 Medium No. 15 Fresh"]
    expect desk.has_text(css("main"), "You've passed over No. 12, No. 13.")
    expect desk.is_visible("Tick any dates that you want to change.")
    desk.click("Start over")
    expect calendar_of(desk)[2] == "22 Medium No. 12 Fresh"
  })
}
