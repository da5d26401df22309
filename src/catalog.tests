import test_tabs { css }
import server/scenarios { TestClient }
import ./main { play }
import ./testing/accounts { signed_in }
import ./testing/dates { daily }
import ./testing/office { Office, add_kind, add_puzzles, busy_office, stocked_office }

test "an editor catalogs a batch, and none of one that repeats a number" with scenarios, test_tabs {
  play(() => {
    editor = signed_in("admin")
    _ = (add_kind(editor, "Kakuro"), add_kind(editor, "Sudoku"))
    tab = editor.open_tab("/catalog")
    for numbers in ["101-102", "99-101"] {
      tab.click("Add puzzles")
      tab.type("Numbers", numbers)
      tab.type("Kind of puzzle", "Sudoku")
      tab.type("How hard", "Hard")
      tab.click("Add to catalog")
    }

    expect tab.is_visible("No. 101 is already in the catalog.")
    tab.click("Cancel")
    expect tab.texts(css("td")).join(" ")
      == "No. 102 Sudoku Hard Fresh 0 No. 101 Sudoku Hard Fresh 0"
  })
}

test "the catalog is searched, filtered, sorted and paged" with scenarios {
  play(() => {
    editor = signed_in("admin")
    (kakuro, sudoku) = (add_kind(editor, "Kakuro"), add_kind(editor, "Sudoku"))
    add_puzzles(editor, "1-2", sudoku, :hard)
    add_puzzles(editor, "3", sudoku, :easy)
    add_puzzles(editor, "14", kakuro, :medium)
    editor.send(Server.catalog.set_retired(2, true))

    expect numbers_for(editor, Query {}) == [14, 3, 2, 1]
    expect numbers_for(editor, Query { search: "sud 1" }) == [1]
    expect numbers_for(editor, Query { filter: "kind:{kakuro}" }) == [14]
    expect numbers_for(editor, Query { filter: "difficulty:hard,standing:fresh" }) == [1]
    expect numbers_for(editor, Query { sort: "difficulty" }) == [3, 14, 1, 2]
    expect numbers_for(editor, Query { sort: "kind", page: 2, page_size: 2 }) == [2, 3]
  })
}

fn numbers_for(editor: TestClient, query: Query) -> List<Int> {
  editor.send(Server.catalog.list(query)).rows.map(row => row.number)
}

test "the catalog is sorted by how many papers have had a puzzle, or by its standing"
    with scenarios, test_tabs {
  play(() => {
    Office { editor, sudoku, post, times, .. } = stocked_office()
    expect post.supply(editor, sudoku, daily(15, [:easy, :easy])) == [1, 2]
    expect times.supply(editor, sudoku, daily(15, [:easy])) == [1]
    editor.send(Server.catalog.set_retired(3, true))
    tab = editor.open_tab("/catalog")
    tab.click(css("th button", text: "Papers"))
    expect tab.texts(css("td a")) == ["No. 3", "No. 4", "No. 5", "No. 2", "No. 1"]
    tab.click(css("th button", text: "Standing"))
    expect tab.texts(css("td a")) == ["No. 4", "No. 5", "No. 1", "No. 2", "No. 3"]
  })
}

test "an editor corrects a fresh puzzle, retires it and deletes it" with scenarios, test_tabs {
  play(() => {
    editor = signed_in("admin")
    add_puzzles(editor, "7", add_kind(editor, "Sudoku"), :easy)
    _ = add_kind(editor, "Kakuro")
    tab = editor.open_tab("/catalog/7")
    tab.click("Correct")
    tab.type("Kind of puzzle", "Kakuro")
    tab.type("How hard", "Medium")
    tab.click("Save")
    expect tab.is_visible("Kakuro No. 7") and tab.is_visible("Medium")
    tab.click("Retire")
    expect tab.is_visible("Retired")
    tab.click("Delete")
    tab.click("Delete it")
    expect tab.is_visible("No puzzles have been cataloged yet.")
  })
}

test "a puzzle is reusable once a paper has had it, and not when it's only proposed"
    with scenarios, test_tabs {
  play(() => {
    tab = busy_office().editor.open_tab("/catalog?filter=standing:reusable")
    expect tab.texts(css("td")) == ["No. 1", "Sudoku", "Easy", "Reusable", "1"]
  })
}
