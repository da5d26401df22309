import test_tabs { css }
import server/scenarios
import ./catalog { add_puzzles }
import ./kinds { add_kind }
import ./main { play }
import ./office { Office, daily, open_office }
import ./orders
import ./runs { lines_of }

// Sudoku's reserve is 2.
// - Easy: the Times has had No. 1, No. 5 is retired, and the Post's two dates will take 1 and 2.
// - Medium: the Post and the Times will share one puzzle, and the News has canceled.
// - Hard: the Post and the News both want the only one.
pub fn busy_office() -> Office {
  office = open_office()
  Office { editor, sudoku, post, news, times } = office
  add_puzzles(editor, "1-5", sudoku, :easy)
  add_puzzles(editor, "11-12", sudoku, :medium)
  add_puzzles(editor, "21", sudoku, :hard)
  add_puzzles(editor, "31", add_kind(editor, "Kakuro", reserve: 0), :hard)
  editor.send(Server.catalog.set_retired(5, true))
  _ = times.supply(editor, sudoku, daily(2, [:easy]))
  _ = post.order(sudoku, daily(8, [:easy, :easy, :medium, :hard]))
  _ = times.order(sudoku, daily(5, [:medium]))
  _ = news.order(sudoku, daily(20, [:hard]))
  news.client.send(Server.orders.cancel(news.id, news.order(sudoku, daily(8, [:medium]))))
  office
}

test "the stock counts what open runs will take, and what they can share"
    with scenarios, test_tabs {
  play(() => {
    tab = busy_office().editor.open_tab("/stock")
    expect tab.texts(css(".kind .badge")) == ["In stock", "Short"]
    expect lines_of(tab, ".stock-level")[3..] == [
      "Easy 2 left 3 fresh now · 1 reusable",
      "Medium 1 left 2 fresh now · 0 reusable",
      "Hard 1 short 1 fresh now · 0 reusable",
    ]
    expect tab.texts(css(".low strong")) == ["1 left"]
    bars =
      [".low .left", ".low .wanted", ".low .reserve"].map(bar => tab.attribute(css(bar), "style"))
    expect bars == ["width: 20%;", "width: 40%;", "left: 40%;"]

    tab.click("Edit Sudoku")
    tab.type("Reserve", "3")
    tab.click("Save")
    expect tab.texts(css(".low strong")) == ["2 left", "1 left"]
  })
}
