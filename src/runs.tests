import test_tabs { css }
import server/scenarios
import ../share/ordering { Slot }
import ./main { play }
import ./orders
import ./testing/accounts { invited }
import ./testing/dates { daily }
import ./testing/office { Office, add_kind, add_puzzles, open_office }
import ./testing/screens { calendar_of, lines_of }

test "a client finds their run, sees its dates, and cancels it" with scenarios, test_tabs {
  play(() => {
    Office { sudoku, post, news, .. } = open_office()
    _ = post.order(sudoku, daily(8, [:easy]) + daily(10, [:hard]))
    _ = news.order(sudoku, daily(8, [:easy]))
    tab = post.client.open_tab("/runs")
    expect lines_of(tab, "td") == ["Sudoku run 1", "Mar 8 – Mar 10, 2027", "Waiting", "2", "–"]
    tab.click("Sudoku run 1")
    expect calendar_of(tab) == ["Mar 8 Easy Waiting", "9", "10 Hard Waiting"]
    tab.click("Cancel this run")
    tab.click("Cancel it")
    expect lines_of(tab, ".byline")
      == ["Canceled Run 1 · Mar 8 – Mar 10, 2027 · 2 dates · Ordered by ann on Mar 1, 2027"]
  })
}

test "a client is told why the editor declined a run" with scenarios, test_tabs {
  play(() => {
    Office { editor, sudoku, post, .. } = open_office()
    address: Text = "/runs/{post.id}/{post.order(sudoku, daily(8, [:easy]))}"
    desk = editor.open_tab(address)
    desk.click("Decline")
    desk.type("What to tell the paper", "We're closed that week.")
    desk.click("Decline it")
    tab = post.client.open_tab(address)
    expect tab.is_visible("The editor declined this run: We're closed that week.")
  })
}

test "a client's schedule has this month of their own live runs" with scenarios, test_tabs {
  play(() => {
    Office { editor, sudoku, post, times, .. } = open_office()
    add_puzzles(editor, "1-3", sudoku, :easy)
    in_april = Slot { date: Date { year: 2027, month: 4, day: 1 }, difficulty: :easy }
    _ = post.supply(editor, sudoku, daily(1, [:easy, :hard, :easy]) + [in_april])
    _ = post.order(add_kind(editor, "Kakuro"), daily(3, [:medium]) + daily(30, [:easy, :easy]))
    post.client.send(Server.orders.cancel(post.id, post.order(sudoku, daily(4, [:easy]))))
    _ = times.supply(editor, sudoku, daily(5, [:easy]))

    tab = post.client.open_tab("/")
    expect lines_of(tab, ".tally") == ["Confirmed 2 Waiting 3 Unfilled 1"]
    expect calendar_of(tab)[..5] == [
      "Mar 1 Sudoku Easy No. 1",
      "2 Sudoku Hard Unfilled",
      "3 Sudoku Easy No. 2 Kakuro Medium Waiting",
      "4",
      "5",
    ]

    tab.click("Next month")
    expect calendar_of(tab)[0] == "Apr 1 Sudoku Easy No. 3" and calendar_of(tab).size == 30
    expect tab.attribute(css(".calendar li:first-child"), "style") == "--weekday: 4;"

    tab.click("Runs")
    expect lines_of(tab, "td")[10..]
      == ["Sudoku run 1", "Mar 1 – Apr 1, 2027", "Confirmed", "4", "1"]
  })
}

test "someone who has no paper is told what to do" with scenarios, test_tabs {
  play(() => {
    expect invited("di").0.open_tab("/").has_text(css("main"), "Ask the editor")
  })
}
