import test_tabs { css }
import server/scenarios
import ./main { play }
import ./testing/accounts { signed_in }
import ./testing/office { add_paper, set_regions }

test "a paper's neighbors are those that share a region, or are moving into one" with scenarios {
  play(() => {
    editor = signed_in("admin")
    post = add_paper(editor, "Post", ["Tokyo", "Chiba", "Tokyo"])
    _ = (add_paper(editor, "Bay", ["Chiba", "Ibaraki"]), add_paper(editor, "West", ["Osaka"]))
    set_regions(editor, add_paper(editor, "North", ["Aomori"]), ["Aomori"], ["Tokyo"])

    shown = editor.send(Server.papers.profile(post))
    expect shown.details.regions == ["Chiba", "Tokyo"]
    expect shown.neighbors.map(it => "{it.name}: {it.shared.join(" ")}")
      == ["Bay: Chiba", "North: Tokyo"]
  })
}

test "a paper needs a name of its own, and regions from the list" with scenarios {
  play(() => {
    editor = signed_in("admin")
    _ = add_paper(editor, "Post", ["Tokyo"])
    expect add_paper(editor, "POST ", ["Osaka"]) fails e
      and e.message == "There's already a paper called Post."
    expect add_paper(editor, "Bay", ["tokyo"]) fails e
      and e.message == "tokyo isn't on the list of regions."
  })
}

// ## Through the page

test "an editor picks a paper's regions on the map, or by typing" with scenarios, test_tabs {
  play(() => {
    editor = signed_in("admin")
    _ = add_paper(editor, "Bay", ["Chiba"])
    tab = editor.open_tab("/papers/new")
    tab.type("Name", "Post")
    tab.click("Add paper")
    expect tab.has_text(css("form"), "Choose at least one region.")
    for region in ["Tokyo", "Nara", "Chiba", "Nara"] { tab.click(css(".tile", text: region)) }
    tab.click("Add paper")
    expect tab.texts(css(".tile.covered")) == ["Chiba", "Tokyo"]
    expect tab.texts(css(".neighbors li")) == ["Bay in Chiba"]

    tab.click("Edit")
    tab.type("Moving into", "kana")
    tab.click(css("[role=option]", text: "Kanagawa"))
    tab.click("Save")
    expect tab.is_visible("Circulates in Chiba, Tokyo. Moving into Kanagawa.")

    tab.click("Papers")
    expect tab.texts(css("td")) == ["Bay", "Chiba", "Post", "Post", "Chiba, Tokyo", "Bay"]
    expect tab.texts(css(".tile.covered")) == ["Chiba 2"]
    expect tab.texts(css(".tile.served")) == ["Tokyo 1"]
  })
}

test "a national paper with readers abroad shares them with every other" with scenarios, test_tabs {
  play(() => {
    editor = signed_in("admin")
    _ = add_paper(editor, "Bay", ["Chiba"])
    tab = editor.open_tab("/papers")
    tab.type("New region", "Hawaii")
    tab.click("Add")
    tab.click("New paper")
    tab.type("Name", "Nation")
    tab.type("Circulates in", "haw")
    tab.click(css("[role=option]", text: "Hawaii"))
    tab.click("Choose all of Japan")
    tab.click("Add paper")
    expect tab.is_visible("Circulates in all of Japan, Hawaii.")
    expect tab.texts(css(".neighbors li")) == ["Bay in Chiba"]
  })
}
