import tasks
import test_tabs { css }
import server/scenarios { anonymous, wait }
import ./main { play }
import ./runs
import ./testing/accounts { invited }
import ./testing/dates { daily }
import ./testing/office { Office, add_kind, open_office, stocked_office }
import ./testing/screens { calendar_of, lines_of }

test "each paper's runs are numbered from 1, and only an editor sees them all" with scenarios {
  play(() => {
    Office { editor, sudoku, post, news, .. } = open_office()
    expect post.order(sudoku, daily(8, [:easy, :hard]).reversed()) == 1
    expect news.order(sudoku, daily(8, [:easy])) == 1
    expect post.order(sudoku, daily(10, [:easy])) == 2

    days = post.client.send(Server.runs.sheet(post.id, 1)).days
    expect days.map(day => (day.date.day, day.difficulty)) == [(8, :easy), (9, :hard)]
    expect news.client.send(Server.runs.list()).map(run => run.paper) == ["News"]
    expect editor.send(Server.runs.list()).map(run => run.paper) == ["Post", "Post", "News"]
  })
}

test "an order's mistakes are explained" with scenarios {
  play(() => {
    Office { sudoku, post, .. } = open_office()
    next_year = Slot { date: Date { year: 2028, month: 3, day: 8 }, difficulty: :easy }
    far_off = Slot { date: Date { year: 9999, month: 12, day: 31 }, difficulty: :easy }
    mistakes: List<(List<Slot>, Str)> = [
      ([], "Choose at least one date."),
      (daily(8, [:easy]) + daily(8, [:hard]), "A run can have each date only once."),
      (daily(8, [:easy]) + [next_year], "A run can last a year at most."),
      ([far_off], "Order at most two years ahead."),
    ]

    for (slots, message) in mistakes {
      expect post.order(sudoku, slots) fails e and e.message == message
    }

    expect post.order("chess", daily(8, [:easy])) fails e and e.kind is :not_found
    expect post.order(sudoku, daily(9, [:easy]) + [next_year]) == 1
  })
}

test "a date has passed once it's over in Tokyo" with scenarios {
  play(() => {
    Office { sudoku, post, .. } = open_office()
    wait(350m)  // It's now 23:50 in Tokyo, and 14:50 in UTC.
    _ = post.order(sudoku, daily(1, [:easy]))
    wait(10m)
    expect post.order(sudoku, daily(1, [:hard])) fails e
      and e.message == "2027-03-01 has already passed in Tokyo."
  })
}

test "of two people who order the same date at once, one is told of the other's run"
    with scenarios {
  play(() => {
    Office { editor, sudoku, post, .. } = open_office()
    ordering = Server.orders.place(post.id, Request { kind_id: sudoku, slots: daily(8, [:easy]) })
    callers = [copy editor, copy post.client]
    replies = tasks.map_index(2, i => callers[i].post_call(ordering))
    expect replies.count(reply => reply.status() == 200) == 1
    expect replies.any(reply => reply.contains("Run 1 already has that kind and difficulty"))

    post.client.send(Server.orders.cancel(post.id, 1))
    expect post.client.send(ordering) == 2
    expect post.order(sudoku, daily(8, [:hard])) == 3
    expect post.order(add_kind(editor, "Kakuro"), daily(8, [:easy])) == 4
  })
}

test "a run is canceled or declined only while it's waiting" with scenarios {
  play(() => {
    Office { editor, sudoku, post, .. } = open_office()
    _ = post.order(sudoku, daily(8, [:easy]))
    declining = Server.orders.decline(post.id, 1, "We're closed that week.")
    expect post.client.send(declining) fails e and e.kind is :forbidden
    expect editor.send(Server.orders.decline(post.id, 1, " ")) fails e
      and e.message == "Tell the paper why."
    editor.send(declining)
    expect post.client.send(Server.orders.cancel(post.id, 1)) fails e
      and e.message == "This run has already been declined."
  })
}

test "nobody outside a paper can read, cancel or add to its runs" with scenarios {
  play(() => {
    Office { sudoku, post, news, .. } = open_office()
    _ = post.order(sudoku, daily(8, [:easy]))
    request = Request { kind_id: sudoku, slots: daily(8, [:easy]) }
    for outsider in [copy news.client, invited("di").0] {
      expect outsider.send(Server.runs.list()).is_empty()
      expect outsider.send(Server.runs.sheet(post.id, 1)) fails e and e.kind is :not_found
      expect outsider.send(Server.orders.cancel(post.id, 1)) fails e and e.kind is :not_found
      expect outsider.send(Server.orders.place(post.id, request)) fails e and e.kind is :not_found
    }

    expect anonymous().send(Server.runs.list()) fails e and e.kind is :signed_out
  })
}

// ## Through the page

test "a client orders a usual week with an exception, once, whatever the network does"
    with scenarios, test_tabs {
  play(() => {
    Office { post, .. } = open_office()
    tab = post.client.open_tab("/runs")
    tab.click("Order")
    expect tab.is_visible("14 puzzles: 4 easy, 6 medium, 4 hard")
    tab.type("Last date", "2027-03-11")
    tab.type("Mar 9, 2027", "None")
    tab.type("Wednesday", "Hard")
    expect tab.is_visible("3 puzzles: 1 easy, 1 medium, 1 hard")
    tab.type("A note for the editor, if you have one", "For the spring issue")
    tab.set_network(each(:ok, :lost_request(1), :lost_reply(1)))
    tab.click("Place the order")
    wait(45s)
    expect calendar_of(tab) == ["Mar 8 Easy Waiting", "9", "10 Hard Waiting", "11 Medium Waiting"]
    expect tab.is_visible("For the spring issue")
    expect post.client.send(Server.runs.list()).size == 1
  })
}

test "an editor orders for a paper, whose client sees who did and can cancel it"
    with scenarios, test_tabs {
  play(() => {
    Office { editor, post, .. } = stocked_office()
    desk = editor.open_tab("/papers/{post.id}")
    desk.click("Order for them")
    desk.type("Last date", "2027-03-09")
    desk.click("Place the order")

    tab = post.client.open_tab("/runs")
    tab.click("Sudoku run 1")
    expect calendar_of(tab) == ["Mar 8 Easy Waiting", "9 Easy Waiting"]
    expect lines_of(tab, ".byline")
      == ["Waiting Run 1 · Mar 8 – Mar 9, 2027 · 2 dates · Ordered by Admin on Mar 1, 2027"]
    expect tab.is_visible("Cancel this run")
  })
}

test "the form says what's wrong with its dates" with scenarios, test_tabs {
  play(() => {
    Office { post, .. } = open_office()
    tab = post.client.open_tab("/order/{post.id}")
    tab.type("Last date", "2027-03-07")
    expect tab.is_visible("The last date is before the first.")
    tab.type("Last date", "2027-03-08")
    tab.type("Monday", "None")
    tab.click("Place the order")
    expect tab.has_text(css("form"), "Choose at least one date.")
  })
}

test "a half-made order is still there after a look at the runs" with scenarios, test_tabs {
  play(() => {
    Office { post, .. } = open_office()
    tab = post.client.open_tab("/order/{post.id}")
    tab.type("Last date", "2027-03-11")
    tab.type("Mar 9, 2027", "None")
    tab.type("Wednesday", "Hard")
    tab.click("Runs")
    tab.back()
    expect tab.is_visible("3 puzzles: 1 easy, 1 medium, 1 hard")
  })
}
