import test_tabs { BrowserTab, css }
import server/scenarios
import ./main { play }
import ./office { Office, daily, open_office }

// Reads each date of the calendar as one line, such as "9 Easy No. 101".
pub fn calendar_of(tab: BrowserTab) -> List<Text> { lines_of(tab, ".calendar li") }

pub fn lines_of(tab: BrowserTab, selector: Str) -> List<Text> {
  tab.texts(css(selector)).map(text => text.words().list().join(" "))
}

test "a client finds their run, sees its dates, and cancels it" with scenarios, test_tabs {
  play(() => {
    Office { sudoku, post, bay, .. } = open_office()
    _ = post.order(sudoku, daily(8, [:easy]) + daily(10, [:hard]))
    _ = bay.order(sudoku, daily(8, [:easy]))
    tab = post.client.open_tab("/runs")
    expect lines_of(tab, "td") == ["Sudoku run 1", "Mar 8 – Mar 10, 2027", "Waiting", "2", "–"]
    tab.click("Sudoku run 1")
    expect calendar_of(tab) == ["Mar 8 Easy Waiting", "9", "10 Hard Waiting"]
    tab.click("Cancel this run")
    tab.click("Cancel it")
    expect lines_of(tab, ".byline")
      == ["Canceled Run 1 · Mar 8 – Mar 10, 2027 · 2 dates · Ordered by ann on Mar 1, 2027"]
  })
}

test "a client is told why the editor declined a run" with scenarios, test_tabs {
  play(() => {
    Office { editor, sudoku, post, .. } = open_office()
    address: Text = "/runs/{post.id}/{post.order(sudoku, daily(8, [:easy]))}"
    desk = editor.open_tab(address)
    desk.click("Decline")
    desk.type("What to tell the paper", "We're closed that week.")
    desk.click("Decline it")
    tab = post.client.open_tab(address)
    expect tab.is_visible("The editor declined this run: We're closed that week.")
  })
}
