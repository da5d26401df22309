import test_tabs { css }
import server/scenarios { wait }
import ./catalog
import ./dates_to_check
import ./desk
import ./main { play }
import ./runs
import ./stock
import ./testing/dates { daily }
import ./testing/office { Office, stocked_office }
import ./testing/screens { calendar_of, lines_of }

test "a dropped date leaves the queue and the forecast, and its puzzle is used up" with scenarios {
  play(() => {
    Office { editor, sudoku, post, news, times } = stocked_office()
    expect post.supply(editor, sudoku, daily(15, [:easy, :easy, :hard])) == [1, 2, none]
    expect editor.send(Server.stock.outlook())[0].levels[2].shortfall == 1
    expect news.client.send(post.dropping(1, [16])) fails e and e.kind is :not_found

    post.client.send(post.dropping(1, [17, 16, 17]))
    sheet = post.client.send(Server.runs.sheet(post.id, 1))
    expect sheet.days.map(day => (day.puzzle, day.is_dropped))
      == [(1, false), (none, true), (none, true)]
    expect sheet.summary.unfilled_count == 0 and editor.send(Server.desk.queue()).is_empty()
    levels = copy editor.send(Server.stock.outlook())[0].levels
    expect (levels[0].fresh, levels[0].reusable, levels[2].shortfall) == (3, 2, 0)

    expect post.order(sudoku, daily(15, [:easy])) fails e and e.message.starts_with("Run 1 already")
    expect post.supply(editor, sudoku, daily(16, [:easy])) == [3]
    expect news.supply(editor, sudoku, daily(16, [:easy])) == [4]
    editor.send(Server.catalog.set_retired(2, true))
    expect editor.send(Server.dates_to_check.list()).is_empty()
    editor.send(Server.catalog.set_retired(2, false))
    expect times.supply(editor, sudoku, daily(16, [:easy, :easy])) == [1, 2]
  })
}

test "if any date can't be dropped, none is" with scenarios {
  play(() => {
    Office { editor, sudoku, post, .. } = stocked_office()
    _ = post.supply(editor, sudoku, daily(1, [:easy, :easy, :easy, :easy, :easy]))
    post.client.send(post.dropping(1, [5]))
    wait(6h)  // It's now March 2 in Tokyo, and still March 1 in UTC.
    for (day, reason) in [
      (1, "has gone to press"),
      (2, "has gone to press"),
      (5, "has already been dropped"),
      (6, "isn't in this run"),
    ] {
      expect post.client.send(post.dropping(1, [3, day])) fails e
        and e.message == "2027-03-0{day} {reason}, so nothing was dropped."
    }

    expect post.client.send(post.dropping(1, [])) fails e and e.kind is :invalid
    expect post.client.send(post.dropping(post.order(sudoku, daily(9, [:easy])), [9])) fails e
      and e.message == "Only a confirmed run can drop dates."
    post.client.send(post.dropping(1, [4]))
    expect post.numbers(1) == [1, 2, 3, none, none]
  })
}

// ## Through the page

test "a client drops all from a date, which stays on the run and the schedule"
    with scenarios, test_tabs {
  play(() => {
    Office { editor, sudoku, post, .. } = stocked_office()
    _ = post.supply(editor, sudoku, daily(15, [:easy, :easy, :hard, :hard]))
    post.client.send(post.dropping(1, [18]))
    tab = post.client.open_tab("/runs/{post.id}/1")
    tab.click("Drop all from…")
    tab.type("First date to drop", "2027-03-19")
    tab.click("Continue")
    expect tab.is_visible("This run has no dates left from then on.")
    tab.type("First date to drop", "2027-03-16")
    tab.click("Continue")
    expect tab.is_visible("Mar 16, 2027 · Mar 17, 2027. This can't be undone.")
    tab.click("Drop 2 dates")

    dates: List<Text> = [
      "Mar 15 Easy No. 1", "16 Easy Dropped", "17 Hard Dropped", "18 Hard Dropped",
    ]
    expect calendar_of(tab) == dates and not tab.has_text(css("main"), "no puzzle")
    expect calendar_of(editor.open_tab("/runs/{post.id}/1")) == dates
    expect tab.count(css(".pick")) == 1 and not tab.is_visible("End this run early")

    tab.click("Schedule")
    expect calendar_of(tab)[14..17]
      == ["15 Sudoku Easy No. 1", "16 Sudoku Easy Dropped", "17 Sudoku Hard Dropped"]
    expect lines_of(tab, ".tally") == ["Confirmed 1 Waiting 0 Unfilled 0"]
    expect lines_of(editor.open_tab("/catalog/2"), ".printings li")
      == ["Post Withdrawn Mar 16, 2027"]
  })
}

test "the question gives more than five dates as a span, and counts one that's unfilled"
    with scenarios, test_tabs {
  play(() => {
    Office { editor, sudoku, post, .. } = stocked_office()
    expect post.supply(editor, sudoku, daily(15, List.filled(6, :easy))) == [1, 2, 3, 4, 5, none]
    tab = post.client.open_tab("/runs/{post.id}/1")
    tab.click("Drop all from…")
    tab.click("Continue")
    expect tab.is_visible("Drop 6 dates?")
    expect tab.is_visible("Mar 15 – Mar 20, 2027. This can't be undone.")
  })
}

test "a client picks dates after today, and is asked before they're dropped"
    with scenarios, test_tabs {
  play(() => {
    Office { editor, sudoku, post, .. } = stocked_office()
    _ = post.order(sudoku, daily(1, [:easy, :easy, :easy, :easy]))
    tab = post.client.open_tab("/runs/{post.id}/1")
    expect tab.count(css(".pick")) == 0 and not tab.is_visible("Drop")

    editor.send(post.confirming(editor, 1))
    tab.reload()
    expect not tab.is_visible("Pick Mar 1, 2027") and tab.is_disabled("Drop")
    for day in [4, 3, 2, 3] { tab.click("Pick Mar {day}, 2027") }
    tab.click("Drop")
    tab.click("Cancel")
    expect post.numbers(1) == [1, 2, 3, 4] and tab.is_visible("2 dates picked")
    tab.click("Drop")
    tab.click("Drop 2 dates")
    expect post.numbers(1) == [1, none, 3, none] and tab.is_disabled("Drop")

    tab.click("Drop all from…")
    tab.type("First date to drop", "2027-03-01")
    tab.click("Continue")
    tab.click("Drop 2 dates")
    expect tab.is_visible("2027-03-01 has gone to press, so nothing was dropped.")
    expect post.numbers(1) == [1, none, 3, none]
  })
}
