import test_tabs { css }
import server/scenarios
import ./main { play }
import ./testing/accounts { signed_in }
import ./testing/office { add_kind }

test "an editor adds kinds, but not the same one twice" with scenarios, test_tabs {
  play(() => {
    tab = signed_in("admin").open_tab("/stock")
    for name in ["Sudoku", "Kakuro", " SUDOKU"] {
      tab.click("New kind")
      tab.type("Name", name)
      tab.click("Add kind")
    }

    expect tab.is_visible("There's already a kind called Sudoku.")
    tab.click("Cancel")
    expect tab.texts(css(".kind h2")) == ["Kakuro", "Sudoku"]
  })
}

test "a kind keeps its own name through an edit, and can't take another's" with scenarios {
  play(() => {
    editor = signed_in("admin")
    (sudoku, _) = (add_kind(editor, "Sudoku"), add_kind(editor, "Kakuro"))
    saved = KindDetails { name: "Sudoku", reserve: 2 }
    renaming = Server.kinds.update(sudoku, Edit.of(saved, KindDetails { ..saved, name: "kakuro" }))
    expect editor.send(renaming) fails e and e.message == "There's already a kind called Kakuro."
    raising = Server.kinds.update(sudoku, Edit.of(saved, KindDetails { ..saved, reserve: 9 }))
    expect editor.send(raising).reserve == 9
  })
}
