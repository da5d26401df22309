import calls { Seen }
import test_tabs { BrowserTab, css }
import server/scenarios { TestClient, becomes_true, checkpoint, kill, start, wait }
import ../share/ordering { Difficulty }
import ./catalog
import ./desk
import ./main { play }
import ./proposals { Plan, changed_message }
import ./runs
import ./stock
import ./testing/accounts { invited }
import ./testing/dates { a_whole_year, daily, march }
import ./testing/mailbox { mailed_to }
import ./testing/office { Newsroom, Office, add_kind, add_puzzles, set_regions, stocked_office }
import ./testing/screens { calendar_of, choose_on, lines_of }

// Each pair is a day of March and the puzzle that's chosen for it.
fn choosing(pairs: [(Int, Int)]) -> Choices {
  Map.of(pairs, ((day, puzzle)) => (march(day), puzzle))
}

fn plan_for(editor: TestClient, paper: Newsroom, pairs: [(Int, Int)]) -> Plan {
  editor.send(Server.proposals.propose(paper.id, 1, [], choices: choosing(pairs))).plan
}

fn puzzles_in(plan: Plan) -> List<Int?> { plan.picks.map(pick => pick.puzzle) }

test "a chosen puzzle is on its date, and no other date is proposed it" with scenarios {
  play(() => {
    Office { editor, sudoku, post, .. } = stocked_office()
    _ = post.order(sudoku, daily(15, [:easy, :easy, :easy]))
    expect puzzles_in(plan_for(editor, post, [(16, 5)])) == [1, 5, 2]
    plan = plan_for(editor, post, [(17, 1), (15, 2)])
    expect puzzles_in(plan) == [2, 3, 1]
    editor.send(Server.proposals.confirm(Seen.of(plan)))
    expect post.numbers(1) == [2, 3, 1]
  })
}

test "a choice that can't be had leaves its puzzle for the other dates" with scenarios {
  play(() => {
    Office { editor, sudoku, post, .. } = stocked_office()
    add_puzzles(editor, "6", sudoku, :hard)
    _ = post.order(sudoku, daily(15, [:easy, :easy, :hard]))
    expect puzzles_in(plan_for(editor, post, [(15, 6), (17, 1)])) == [1, 2, 6]
    expect puzzles_in(plan_for(editor, post, [(14, 1), (16, 99)])) == [1, 2, 6]
    expect puzzles_in(plan_for(editor, post, [(16, 5), (15, 5)])) == [5, 1, 6]
  })
}

test "a choice reserves nothing, and isn't confirmed once a neighbor has its puzzle"
    with scenarios {
  play(() => {
    Office { editor, sudoku, post, news, .. } = stocked_office()
    _ = (post.order(sudoku, daily(15, [:easy])), news.order(sudoku, daily(16, [:easy])))
    (queue, stock) = (editor.send(Server.desk.queue()), editor.send(Server.stock.outlook()))
    plan = plan_for(editor, post, [(15, 1)])
    expect editor.send(Server.desk.queue()) == queue
    expect editor.send(Server.stock.outlook()) == stock

    editor.send(news.confirming(editor, 1))
    expect editor.send(Server.proposals.confirm(Seen.of(plan))) fails e
      and e.message == changed_message
    expect news.numbers(1) == [1] and post.numbers(1) == [none]
  })
}

test "a puzzle that's passed over, but chosen, isn't why another date is unfilled" with scenarios {
  play(() => {
    Office { editor, sudoku, post, .. } = stocked_office()
    add_puzzles(editor, "6", sudoku, :hard)
    _ = post.order(sudoku, daily(15, [:hard, :hard]))
    proposal = editor.send(Server.proposals.propose(post.id, 1, [6], choices: choosing([(16, 6)])))
    expect puzzles_in(proposal.plan) == [none, 6] and proposal.passed_over_at.is_empty()
  })
}

// Why the puzzle can't be chosen for this day of the Post's second run, or "" if it can.
fn reason_against(office: Office, day: Int, puzzle: Int, pairs: [(Int, Int)] = []) -> Text {
  vetting = Server.choices.vet(office.post.id, 2, choosing(pairs), march(day), puzzle)
  office.editor.send(vetting) catch e { return e.message }
  ""
}

test "a puzzle that isn't eligible for the date is refused, with the reason" with scenarios {
  play(() => {
    office = stocked_office()
    Office { editor, sudoku, post, news, times } = office
    add_puzzles(editor, "6", sudoku, :hard)
    add_puzzles(editor, "7", add_kind(editor, "Kakuro"), :easy)
    expect post.supply(editor, sudoku, daily(8, [:easy])) == [1]
    editor.send(post.dropping(1, [8]))
    expect news.supply(editor, sudoku, daily(8, [:easy])) == [2]
    expect times.supply(editor, sudoku, daily(8, [:easy, :easy, :easy])) == [1, 2, 3]
    editor.send(Server.catalog.set_retired(4, true))
    _ = post.order(sudoku, daily(15, [:easy]))
    expect [0, 1, 2, 3, 4, 5, 6, 7].map(puzzle => reason_against(office, 15, puzzle)) == [
      "No. 0 isn't in the catalog.",
      "No. 1 has already gone to this paper.",
      "No. 2 has gone to another paper with the same readers.",
      "",
      "No. 4 is retired.",
      "",
      "No. 6 is hard, and this date is easy.",
      "No. 7 is Kakuro, and this run is Sudoku.",
    ]

    set_regions(editor, post.id, ["Tokyo", "Chiba"], moving_into: ["Osaka"])
    expect reason_against(office, 15, 3) == "No. 3 has gone to another paper with the same readers."
  })
}

test "a puzzle isn't chosen for two dates, or for one that isn't open" with scenarios {
  play(() => {
    office = stocked_office()
    Office { editor, sudoku, post, .. } = office
    _ = post.order(sudoku, daily(30, [:easy]))
    _ = post.order(sudoku, daily(1, [:easy, :easy, :easy, :hard]))
    expect reason_against(office, 1, 5, pairs: [(2, 5)])
      == "No. 5 is already chosen for 2027-03-02."
    expect reason_against(office, 3, 5, pairs: [(2, 5)])
      == "No. 5 is already chosen for 2027-03-02."
    expect reason_against(office, 2, 5, pairs: [(2, 5), (4, 5)]) == ""

    wait(6h)  // Tokyo's March 1 is now over.
    closed = "The desk is no longer proposing for this date."
    expect reason_against(office, 1, 5) == closed and reason_against(office, 9, 5) == closed
    expect reason_against(office, 2, 5, pairs: [(1, 5)]) == ""
    editor.send(post.confirming(editor, 2))
    expect reason_against(office, 2, 5) == closed
  })
}

// ## Through the page

// The editor's view of a new run of easy dates.
fn Office.review(self, paper: Newsroom, from: Int, count: Int) -> BrowserTab {
  number = paper.order(@sudoku, daily(from, List.filled(count, Difficulty.easy)))
  @editor.open_tab("/runs/{paper.id}/{number}")
}

test "the editor chooses one date's puzzle, and the client sees just its number"
    with scenarios, test_tabs {
  play(() => {
    office = stocked_office()
    desk = office.review(office.post, 15, 3)
    expect calendar_of(desk)
      == ["Mar 15 Easy No. 1 Fresh", "16 Easy No. 2 Fresh", "17 Easy No. 3 Fresh"]
    choose_on(desk, 16, "5")
    expect calendar_of(desk)
      == ["Mar 15 Easy No. 1 Fresh", "16 Easy No. 5 Fresh Chosen", "17 Easy No. 2 Fresh"]
    expect lines_of(desk, ".tally") == ["Reused 0 Fresh 3 Unfilled 0"]
    expect not desk.is_visible("Pass over No. 5")
    since = checkpoint()
    desk.click("Confirm this run")
    expect not desk.has_text(css("main"), "Chosen")
      and not desk.is_visible("Choose for Mar 16, 2027")

    kill()
    start([])
    tab = office.post.client.open_tab("/runs/{office.post.id}/1")
    expect calendar_of(tab) == ["Mar 15 Easy No. 1", "16 Easy No. 5", "17 Easy No. 2"]
    expect office.post.notices().is_empty() and mailed_to("ann", since).is_empty()
  })
}

test "a fresh puzzle can be chosen while used ones are left, and a choice can be changed"
    with scenarios, test_tabs {
  play(() => {
    office = stocked_office()
    expect office.post.supply(office.editor, office.sudoku, daily(15, [:easy, :easy])) == [1, 2]
    desk = office.review(office.times, 22, 2)
    expect calendar_of(desk) == ["Mar 22 Easy No. 1 Reused", "23 Easy No. 2 Reused"]
    choose_on(desk, 22, "4")
    expect calendar_of(desk) == ["Mar 22 Easy No. 4 Fresh Chosen", "23 Easy No. 1 Reused"]
    expect lines_of(desk, ".tally") == ["Reused 1 Fresh 1 Unfilled 0"]
    choose_on(desk, 22, "2")
    expect calendar_of(desk) == ["Mar 22 Easy No. 2 Reused Chosen", "23 Easy No. 1 Reused"]
    expect lines_of(desk, ".tally") == ["Reused 2 Fresh 0 Unfilled 0"]
    desk.click("Confirm this run")
    expect office.times.numbers(1) == [2, 1]
  })
}

test "choices last through a reload and Back, until they're cleared or the run is opened afresh"
    with scenarios, test_tabs {
  play(() => {
    office = stocked_office()
    desk = office.review(office.post, 15, 2)
    both: List<Text> = ["Mar 15 Easy No. 5 Fresh Chosen", "16 Easy No. 4 Fresh Chosen"]
    neither: List<Text> = ["Mar 15 Easy No. 1 Fresh", "16 Easy No. 2 Fresh"]
    choose_on(desk, 15, "5")
    choose_on(desk, 16, "4")
    desk.reload()
    expect calendar_of(desk) == both
    desk.click("No. 5")
    desk.back()
    expect calendar_of(desk) == both

    desk.click("Clear the choice for Mar 15, 2027")
    expect calendar_of(desk) == ["Mar 15 Easy No. 1 Fresh", "16 Easy No. 4 Fresh Chosen"]
    desk.click("Start over")
    expect calendar_of(desk) == neither

    choose_on(desk, 15, "5")
    choose_on(desk, 16, "4")
    expect calendar_of(desk) == both
    desk.click("Desk")
    desk.click(css(".queue a"))
    expect calendar_of(desk) == neither
  })
}

test "an address's entries that can't be read are left out, and the others count"
    with scenarios, test_tabs {
  play(() => {
    Office { editor, sudoku, post, .. } = stocked_office()
    _ = post.order(sudoku, daily(15, [:easy, :easy, :easy]))
    desk = editor.open_tab("/runs/{post.id}/1?chosen=oops.2027-03-15_x.2027-03-16_5&passed_over=1")
    expect calendar_of(desk)
      == ["Mar 15 Easy No. 2 Fresh", "16 Easy No. 5 Fresh Chosen", "17 Easy No. 3 Fresh"]
    expect lines_of(desk, "p").has("You've passed over No. 1. You've chosen for 1 date. Start over")

    choose_on(desk, 15, "4")
    expect desk.address() == "/runs/{post.id}/1?chosen=2027-03-16_5.2027-03-15_4&passed_over=1"
    desk.click("Start over")
    expect desk.address() == "/runs/{post.id}/1"
  })
}

test "what the desk can't take is refused with a reason, and the date keeps its choice"
    with scenarios, test_tabs {
  (typed, reason) = each(
    ("99", "No. 99 isn't in the catalog."),
    ("0", "No. 0 isn't in the catalog."),
    ("five", "Enter a whole number."),
    ("1.5", "Enter a whole number."),
    ("4", "No. 4 is already chosen for 2027-03-16."),
  )

  play(() => {
    office = stocked_office()
    desk = office.review(office.post, 15, 2)
    choose_on(desk, 15, "5")
    choose_on(desk, 16, "4")
    choose_on(desk, 15, typed)
    expect desk.has_text(css("dialog"), reason)
    desk.click("Cancel")
    expect calendar_of(desk) == ["Mar 15 Easy No. 5 Fresh Chosen", "16 Easy No. 4 Fresh Chosen"]
  })
}

test "a client has no way to choose" with scenarios, test_tabs {
  play(() => {
    Office { editor, sudoku, post, .. } = stocked_office()
    _ = post.order(sudoku, daily(15, [:easy]))
    tab = post.client.open_tab("/runs/{post.id}/1?chosen=2027-03-15_5")
    expect calendar_of(tab) == ["Mar 15 Easy Waiting"] and tab.count(css(".calendar button")) == 0

    confirming = Server.proposals.confirm(Seen.of(plan_for(editor, post, [(15, 5)])))
    expect post.client.send(confirming) fails e and e.kind is :forbidden
    expect post.client.send(Server.choices.vet(post.id, 1, Map(), march(15), 5)) fails e
      and e.kind is :forbidden
    expect post.numbers(1) == [none]
  })
}

test "a puzzle that was passed over can be chosen" with scenarios, test_tabs {
  play(() => {
    office = stocked_office()
    desk = office.review(office.post, 15, 2)
    desk.click("Pass over No. 1")
    expect calendar_of(desk) == ["Mar 15 Easy No. 2 Fresh", "16 Easy No. 3 Fresh"]
    choose_on(desk, 16, "1")
    expect calendar_of(desk) == ["Mar 15 Easy No. 2 Fresh", "16 Easy No. 1 Fresh Chosen"]
    desk.click("Confirm this run")
    expect office.post.numbers(1) == [2, 1]
  })
}

test "a date that's filled later can be chosen for" with scenarios, test_tabs {
  play(() => {
    Office { editor, sudoku, post, .. } = stocked_office()
    expect post.supply(editor, sudoku, daily(17, [:hard])) == [none]
    add_puzzles(editor, "6-7", sudoku, :hard)
    desk = editor.open_tab("/runs/{post.id}/1")
    expect calendar_of(desk) == ["Mar 17 Hard No. 6 Fresh"]
    choose_on(desk, 17, "7")
    desk.click("Confirm the new puzzles")
    expect calendar_of(post.client.open_tab("/runs/{post.id}/1")) == ["Mar 17 Hard No. 7"]
    expect editor.send(Server.desk.queue()).is_empty()
    expect editor.send(Server.catalog.entry(6)).standing is :fresh
  })
}

test "a choice isn't made if its dialog is closed before the desk answers"
    with scenarios, test_tabs {
  play(() => {
    office = stocked_office()
    desk = office.review(office.post, 15, 1)
    desk.set_network(:late_request(2s), only: "choices/vet")
    choose_on(desk, 15, "5")
    desk.press("escape")
    wait(3s)
    expect calendar_of(desk) == ["Mar 15 Easy No. 1 Fresh"]
  })
}

test "a whole year's choices last through a reload" with scenarios, test_tabs {
  set_time_limit(5m)
  play(() => {
    Office { editor, sudoku, post, .. } = stocked_office()
    add_puzzles(editor, "9999634-9999999", sudoku, :easy)
    year = a_whole_year()
    chosen = List.filled_by(365, i => Text("{year[i + 1].date}_{9_999_998 - i}")).join(".")
    desk = editor.open_tab("/runs/{post.id}/{post.order(sudoku, year)}?chosen={chosen}")
    choose_on(desk, 2, "9999999")
    desk.reload()
    expect calendar_of(desk).count(line => line.ends_with("Chosen")) == 366
    desk.click("Confirm this run")
    expect post.numbers(1) == List.filled_by(366, i => some(9_999_999 - i))
  })
}

// ## A choice that stops being possible

test "a choice whose puzzle is deleted isn't confirmed, and its date says so"
    with scenarios, test_tabs {
  // The deletion has either reached the editor's screen, or only the server.
  is_drawn = each(true, false)
  play(() => {
    office = stocked_office()
    desk = office.review(office.post, 15, 1)
    choose_on(desk, 15, "5")
    other = invited("emi", :editor).0
    expect calendar_of(other.open_tab("/runs/{office.post.id}/1")) == ["Mar 15 Easy No. 1 Fresh"]

    deleting = Server.catalog.delete(Seen.of(other.send(Server.catalog.entry(5))))
    if is_drawn {
      other.send(deleting)
      wait(15s)
      expect desk.is_visible("No. 5 can't be had")
      desk.click("Confirm this run")
    } else {
      desk.set_network(:late_request(2s))
      desk.click("Confirm this run")
      other.send(deleting)
      desk.set_network(:ok)
      expect becomes_true(15s, () => desk.has_text(css("body"), changed_message))
    }

    expect other.send(Server.runs.sheet(office.post.id, 1)).summary.status is :waiting
    expect calendar_of(desk) == ["Mar 15 Easy No. 1 Fresh No. 5 can't be had"]
    expect desk.is_visible("What you chose can't be had for Mar 15.")

    desk.click("Confirm this run")
    expect calendar_of(desk) == ["Mar 15 Easy No. 1"] and office.post.numbers(1) == [1]
  })
}

test "a choice that can't be had stays until it's cleared, and comes back if it can be"
    with scenarios, test_tabs {
  play(() => {
    office = stocked_office()
    desk = office.review(office.post, 15, 2)
    choose_on(desk, 15, "5")
    choose_on(desk, 16, "4")
    for number in [4, 5] { office.editor.send(Server.catalog.set_retired(number, true)) }
    desk.reload()
    expect desk.is_visible("What you chose can't be had for Mar 15, Mar 16.")
    desk.click("Clear the choice for Mar 15, 2027")
    expect calendar_of(desk)
      == ["Mar 15 Easy No. 1 Fresh", "16 Easy No. 2 Fresh No. 4 can't be had"]

    for number in [4, 5] {
      office.editor.send(Server.catalog.set_retired(number, false))
    }

    desk.reload()
    expect calendar_of(desk) == ["Mar 15 Easy No. 1 Fresh", "16 Easy No. 4 Fresh Chosen"]
    expect not desk.has_text(css("main"), "can't be had")
  })
}

test "a date that has passed, been dropped or been filled says that its choice can't be had"
    with scenarios, test_tabs {
  play(() => {
    office = stocked_office()
    desk = office.review(office.post, 1, 4)
    for (day, puzzle) in [(1, "3"), (2, "4"), (3, "5"), (4, "1")] { choose_on(desk, day, puzzle) }
    wait(6h)  // Tokyo's March 1 is now over.
    other = invited("emi", :editor).0
    other.send(Server.proposals.confirm(Seen.of(plan_for(other, office.post, [(4, 1)]))))
    office.post.client.send(office.post.dropping(1, [3]))
    desk.reload()
    expect calendar_of(desk) == [
      "Mar 1 Easy Unfilled Date has passed No. 3 can't be had",
      "2 Easy No. 2 No. 4 can't be had",
      "3 Easy Dropped No. 5 can't be had",
      "4 Easy No. 1",
    ]
  })
}

test "a replacement takes no account of the choices, and doesn't clear them"
    with scenarios, test_tabs {
  play(() => {
    Office { editor, sudoku, post, .. } = stocked_office()
    add_puzzles(editor, "11", sudoku, :medium)
    expect post.supply(editor, sudoku, daily(20, [:medium, :medium, :medium])) == [11, none, none]
    add_puzzles(editor, "12-15", sudoku, :medium)

    desk = editor.open_tab("/runs/{post.id}/1")
    choose_on(desk, 21, "13")
    choose_on(desk, 22, "15")
    for target in [
      "Pick Mar 20, 2027",
      "Replace",
      "Pass over No. 12",
      "Start over",
      "Back to the run",
      "Replace",
      "Pass over No. 12",
      "Confirm the replacements",
    ] {
      desk.click(target)
    }

    expect calendar_of(desk) == [
      "Mar 20 Medium No. 13",
      "21 Medium No. 14 Fresh No. 13 can't be had",
      "22 Medium No. 15 Fresh Chosen",
    ]
  })
}
