import test_tabs { css }
import server/scenarios
import ./main { play }
import ./testing/office { busy_office }
import ./testing/screens { lines_of }

test "the stock counts what open runs will take, and what they can share"
    with scenarios, test_tabs {
  play(() => {
    tab = busy_office().editor.open_tab("/stock")
    expect tab.texts(css(".kind .badge")) == ["In stock", "Short"]
    expect lines_of(tab, ".stock-level")[3..] == [
      "Easy 2 left 3 fresh now · 1 reusable",
      "Medium 1 left 2 fresh now · 0 reusable",
      "Hard 1 short 1 fresh now · 0 reusable",
    ]
    expect tab.texts(css(".low strong")) == ["1 left"]
    bars =
      [".low .left", ".low .wanted", ".low .reserve"].map(bar => tab.attribute(css(bar), "style"))
    expect bars == ["width: 20%;", "width: 40%;", "left: 40%;"]

    tab.click("Edit Sudoku")
    tab.type("Reserve", "3")
    tab.click("Save")
    expect tab.texts(css(".low strong")) == ["2 left", "1 left"]
  })
}
