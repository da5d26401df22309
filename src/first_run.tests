// Follows the example in README.md, so that it goes on working as it's written.
import test_tabs { css, open_tab }
import server/scenarios { becomes_true, checkpoint }
import ./main { play }
import ./testing/mailbox { mailed_code }
import ./testing/screens { calendar_of, sign_in_by_form }

test "a new desk goes from its first sign-in to a client seeing their numbers"
    with scenarios, test_tabs {
  play(() => {
    desk = open_tab("/")
    sign_in_by_form(desk, "admin", "a-password")
    desk.click("Stock")
    desk.click("New kind")
    desk.type("Name", "Sudoku")
    desk.click("Add kind")

    desk.click("Catalog")
    for (numbers, difficulty) in [("1-10", "Easy"), ("11-20", "Medium"), ("21-23", "Hard")] {
      desk.click("Add puzzles")
      desk.type("Numbers", numbers)
      desk.type("How hard", difficulty)
      desk.click("Add to catalog")
    }

    desk.click(css("nav a", text: "Papers"))
    desk.click("New paper")
    desk.type("Name", "Post")
    desk.click(css(".tile", text: "Tokyo"))
    desk.click("Add paper")

    since = checkpoint()
    desk.click("People")
    desk.click("Invite someone")
    desk.type("Their name", "Ann")
    desk.type("Their email", "ann@example.com")
    desk.type("Their paper", "Post")
    desk.click("Invite")

    ann = open_tab("/reset#{mailed_code("ann", since)}", browser: "private")
    ann.type("Password", "another-password")
    ann.click("Set password")
    ann.click("Sign in with it")
    sign_in_by_form(ann, "ann", "another-password")
    ann.click("Order")
    expect ann.is_visible("14 puzzles: 4 easy, 6 medium, 4 hard")
    ann.click("Place the order")

    desk.click("Desk")
    desk.click("Sudoku for Post")
    desk.click("Confirm this run")
    expect becomes_true(
      15s,
      () => calendar_of(ann) == [
        "Mar 8 Easy No. 1", "9 Easy No. 2", "10 Medium No. 11", "11 Medium No. 12",
        "12 Medium No. 13", "13 Hard No. 21", "14 Hard No. 22", "15 Easy No. 3", "16 Easy No. 4",
        "17 Medium No. 14", "18 Medium No. 15", "19 Medium No. 16", "20 Hard No. 23",
        "21 Hard Unfilled",
      ],
    )
  })
}
