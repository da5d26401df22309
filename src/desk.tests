import test_tabs { css }
import server/scenarios { wait }
import ./main { play }
import ./testing/accounts { signed_in }
import ./testing/office { Office, add_puzzles, busy_office, open_office }
import ./testing/screens { lines_of }

test "the desk lists what needs doing, soonest first" with scenarios, test_tabs {
  play(() => {
    Office { editor, sudoku, post, news, .. } = busy_office()
    tab = editor.open_tab("/")
    expect lines_of(tab, ".stats dd") == ["3", "6", "1", "7"]
    expect lines_of(tab, ".low-stock li") == ["Sudoku Medium 1 left", "Sudoku Hard 1 short"]

    editor.send(news.confirming(editor, 1))
    tab.reload()
    expect lines_of(tab, ".queue li") == [
      "Sudoku for Times Mar 5, 2027 · Due in 4 days To confirm",
      "Sudoku for Post Mar 8 – Mar 11, 2027 · Due in 1 week 1 unfilled To confirm",
    ]

    editor.send(post.confirming(editor, 1))
    add_puzzles(editor, "22", sudoku, :hard)
    tab.close()
    wait(120h)
    later = signed_in("admin").open_tab("/")
    expect lines_of(later, ".stats dd") == ["1", "1", "0", "5"]
    expect lines_of(later, ".queue li") == [
      "Sudoku for Times Mar 5, 2027 · Due yesterday Its dates have passed",
      "Sudoku for Post Mar 8 – Mar 11, 2027 · Due in 5 days 1 can now be filled",
    ]
  })
}

test "a new desk says how to begin" with scenarios, test_tabs {
  play(() => {
    expect signed_in("admin").open_tab("/").is_visible("Add the kinds of puzzle")
  })
}

test "each link in the menu leads to its own screen, for an editor and for a client"
    with scenarios, test_tabs {
  play(() => {
    Office { editor, post, .. } = open_office()
    for person in [copy editor, copy post.client] {
      tab = person.open_tab("/account")
      for link in tab.texts(css("nav a")) {
        tab.click(css("nav a", text: link))
        expect tab.texts(css(".shell > header [aria-current=page]")) == [link]
      }
    }
  })
}
