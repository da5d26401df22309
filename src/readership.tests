// What becomes of a paper's puzzles when it drops a region.
import test_tabs
import server/scenarios { kill, start }
import ./main { play }
import ./office { StockedOffice, daily, stocked_office }
import ./papers { set_regions }
import ./runs { calendar_of }

test "a dropped region isn't sent the paper's puzzles, and can be listed again"
    with scenarios, test_tabs {
  play(() => {
    StockedOffice { editor, sudoku, post, news, times } = stocked_office()
    expect post.supply(editor, sudoku, daily(15, [:easy])) == [1]
    set_regions(editor, post.id, ["Tokyo"])
    kill()
    start([])

    tab = editor.open_tab("/runs/{news.id}/{news.order(sudoku, daily(15, [:easy]))}")
    expect calendar_of(tab) == ["Mar 15 Easy No. 2 Fresh"]
    tab.click("Confirm this run")
    expect news.numbers(1) == [2]

    set_regions(editor, post.id, ["Tokyo", "Chiba"])
    expect editor.send(Server.papers.profile(post.id)).details.regions == ["Chiba", "Tokyo"]
    tab.visit("/runs/{times.id}/{times.order(sudoku, daily(15, [:easy]))}")
    expect calendar_of(tab) == ["Mar 15 Easy No. 1 Reused"]
  })
}
