import test_tabs { BrowserTab }
import server/scenarios
import ./catalog
import ./main { play }
import ./office { StockedOffice, daily, stocked_office }
import ./papers { set_regions }
import ./runs { calendar_of, lines_of }

pub fn listed_on(desk: BrowserTab) -> List<Text> { lines_of(desk, ".to-check li") }

// The Post has Nos. 1 to 3 from March 15, and the Times has Nos. 1 and 2 from March 22.
fn supplied_office() -> StockedOffice {
  office = stocked_office()
  StockedOffice { editor, sudoku, post, times, .. } = office
  expect post.supply(editor, sudoku, daily(15, [:easy, :easy, :easy])) == [1, 2, 3]
  expect times.supply(editor, sudoku, daily(22, [:easy, :easy])) == [1, 2]
  office
}

test "the desk lists the dates whose puzzles are shared or retired, and the run says why"
    with scenarios, test_tabs {
  play(() => {
    StockedOffice { editor, post, times, .. } = supplied_office()
    tab = editor.open_tab("/")
    expect not tab.is_visible("Dates to check")

    set_regions(editor, times.id, ["Osaka"], moving_into: ["Tokyo"])
    tab.reload()
    expect tab.is_visible("Dates to check")
    expect listed_on(tab) == [
      "Sudoku for Post 2 dates, from Mar 15, 2027",
      "Sudoku for Times 2 dates, from Mar 22, 2027",
    ]

    tab.click("Sudoku for Post")
    expect calendar_of(tab)
      == ["Mar 15 Easy No. 1 Also in Times", "16 Easy No. 2 Also in Times", "17 Easy No. 3"]

    for number in [2, 3] { editor.send(Server.catalog.set_retired(number, true)) }
    tab.reload()
    expect calendar_of(tab) == [
      "Mar 15 Easy No. 1 Also in Times",
      "16 Easy No. 2 Retired Also in Times",
      "17 Easy No. 3 Retired",
    ]

    tab.click("Desk")
    expect listed_on(tab)[0] == "Sudoku for Post 3 dates, from Mar 15, 2027"
    expect post.numbers(1) == [1, 2, 3]
  })
}
