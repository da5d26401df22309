// What a paper's regions mean for its puzzles, as it lists them, leaves them and moves into them.
import test_tabs
import server/scenarios { kill, start, wait }
import ../share/ordering { Difficulty }
import ./catalog
import ./choices
import ./dates_to_check
import ./desk
import ./main { play }
import ./papers
import ./testing/dates { daily, march }
import ./testing/office {
  Office, add_kind, add_puzzles, newsroom, open_office, set_regions, stocked_office,
}
import ./testing/screens { calendar_of, lines_of, to_check_on }

test "a puzzle is reused where no readers are shared, and nowhere else" with scenarios {
  play(() => {
    Office { editor, sudoku, post, news, times } = open_office()

    // The Post and the News now each have a region that the other lacks.
    set_regions(editor, news.id, ["Ibaraki", "Chiba"])
    add_puzzles(editor, "1", add_kind(editor, "Kakuro"), :easy)
    add_puzzles(editor, "21-22", sudoku, :easy)
    expect post.supply(editor, sudoku, daily(8, [:easy, :easy])) == [21, 22]
    add_puzzles(editor, "11-13", sudoku, :easy)
    expect times.supply(editor, sudoku, daily(8, [:easy, :easy, :easy])) == [21, 22, 11]
    expect news.supply(editor, sudoku, daily(8, [:easy, :easy])) == [11, 12]
    expect post.supply(editor, sudoku, daily(15, [:easy, :easy])) == [13, none]
  })
}

test "a paper can't take a region where its puzzles have run, but can be moving into it"
    with scenarios {
  play(() => {
    Office { editor, sudoku, post, times, .. } = open_office()
    add_puzzles(editor, "1-4", sudoku, :easy)
    expect post.supply(editor, sudoku, daily(8, [:easy, :easy])) == [1, 2]
    expect times.supply(editor, sudoku, daily(8, [:easy])) == [1]
    expect set_regions(editor, times.id, ["Osaka", "Tokyo"]) fails e
      and e.message.starts_with("No. 1 has gone to both this paper and Post,")

    set_regions(editor, times.id, ["Osaka"], moving_into: ["Tokyo"])
    expect times.supply(editor, sudoku, daily(9, [:easy])) == [3]
    expect post.supply(editor, sudoku, daily(10, [:easy])) == [4]
  })
}

// ## Leaving a region

test "a region that a paper has left isn't sent its puzzles, and can be listed again"
    with scenarios, test_tabs {
  play(() => {
    Office { editor, sudoku, post, news, times } = stocked_office()
    expect post.supply(editor, sudoku, daily(15, [:easy])) == [1]
    set_regions(editor, post.id, ["Tokyo"])
    kill()
    start([])

    tab = editor.open_tab("/runs/{news.id}/{news.order(sudoku, daily(15, [:easy]))}")
    expect calendar_of(tab) == ["Mar 15 Easy No. 2 Fresh"]
    tab.click("Confirm this run")
    expect news.numbers(1) == [2]
    tab.visit("/papers/{news.id}")
    expect tab.is_visible(
      "No other paper, so it can reuse any puzzle that hasn't gone to its regions."
    )

    set_regions(editor, post.id, ["Tokyo", "Chiba"])
    expect editor.send(Server.papers.profile(post.id)).details.regions == ["Chiba", "Tokyo"]
    tab.visit("/runs/{times.id}/{times.order(sudoku, daily(15, [:easy]))}")
    expect calendar_of(tab) == ["Mar 15 Easy No. 1 Reused"]
  })
}

test "puzzles that a paper gets after leaving a region don't count there" with scenarios {
  play(() => {
    Office { editor, sudoku, post, news, .. } = stocked_office()
    expect post.supply(editor, sudoku, daily(15, [:easy])) == [1]
    set_regions(editor, post.id, ["Tokyo"])
    expect post.supply(editor, sudoku, daily(16, [:easy])) == [2]
    expect news.supply(editor, sudoku, daily(15, [:easy, :easy])) == [2, 3]
    expect set_regions(editor, post.id, ["Tokyo", "Chiba"]) fails e
      and e.message.starts_with("No. 2 has gone to both this paper and News,")
  })
}

test "a paper can't list a region that another left with the same puzzle" with scenarios {
  play(() => {
    Office { editor, sudoku, post, times, .. } = stocked_office()
    for room in [copy post, copy times] {
      expect room.supply(editor, sudoku, daily(15, [:easy])) == [1]
    }

    set_regions(editor, post.id, ["Tokyo"])
    refusal = "No. 1 has gone to both this paper and Post, so they can't share a region."
    advice = "List the new region under “Moving into” instead, to keep them apart from now on."
    expect set_regions(editor, times.id, ["Osaka", "Chiba"]) fails e
      and e.message == "{refusal} {advice}"

    // The Post is in one of these and has left the other, and is named once.
    expect set_regions(editor, times.id, ["Tokyo", "Chiba"]) fails e
      and e.message == "{refusal} {advice}"
    set_regions(editor, times.id, ["Osaka"], moving_into: ["Chiba"])
  })
}

test "the queue and the stock go by the regions that a paper has left" with scenarios, test_tabs {
  play(() => {
    Office { editor, sudoku, post, news, .. } = stocked_office()
    expect post.supply(editor, sudoku, daily(15, [Difficulty.easy; 5])) == [1, 2, 3, 4, 5]
    set_regions(editor, post.id, ["Tokyo"])
    _ = news.order(sudoku, daily(15, [:easy]))
    expect editor.send(Server.desk.queue()).map(run => (run.open_count, run.fillable_count))
      == [(1, 0)]

    tab = editor.open_tab("/")
    expect lines_of(tab, ".queue li")
      == ["Sudoku for News Mar 15, 2027 · Due in 2 weeks 1 unfilled To confirm"]
    expect lines_of(tab, ".low-stock li")[0] == "Sudoku Easy 1 short"
    tab.click("Sudoku for News")
    expect calendar_of(tab) == ["Mar 15 Easy Unfilled None eligible"]
  })
}

test "a puzzle whose date has passed counts too, and each region that's left adds to the last"
    with scenarios {
  play(() => {
    Office { editor, sudoku, post, news, times } = stocked_office()
    expect post.supply(editor, sudoku, daily(1, [:easy])) == [1]
    wait(6h)  // Tokyo's March 1 is now over.
    set_regions(editor, post.id, ["Osaka", "Tokyo"])
    set_regions(editor, post.id, ["Tokyo"])
    for room in [copy news, copy times] {
      expect room.supply(editor, sudoku, daily(15, [:easy])) == [2]
    }
  })
}

test "a puzzle's map has the regions that its papers have left" with scenarios, test_tabs {
  play(() => {
    Office { editor, sudoku, post, .. } = stocked_office()
    expect post.supply(editor, sudoku, daily(15, [:easy])) == [1]
    set_regions(editor, post.id, ["Tokyo"])
    expect post.supply(editor, sudoku, daily(16, [:easy])) == [2]
    expect lines_of(editor.open_tab("/catalog/1"), ".tile.covered") == ["Chiba", "Tokyo"]
    expect lines_of(editor.open_tab("/catalog/2"), ".tile.covered") == ["Tokyo"]

    set_regions(editor, post.id, ["Tokyo", "Chiba"])
    expect editor.send(Server.catalog.printings(1))[0].regions == ["Chiba", "Tokyo"]
  })
}

// ## Moving into a region

test "a puzzle that a paper got while moving into a region stays out of it"
    with scenarios, test_tabs {
  play(() => {
    Office { editor, sudoku, post, times, .. } = stocked_office()
    for room in [copy post, copy times] {
      expect room.supply(editor, sudoku, daily(2, [:easy])) == [1]
    }

    set_regions(editor, post.id, ["Tokyo", "Chiba"], moving_into: ["Osaka"])
    expect post.supply(editor, sudoku, daily(9, [:easy])) == [2]
    set_regions(editor, post.id, ["Tokyo", "Chiba"])
    kill()
    start([])

    number = times.order(sudoku, daily(20, [:easy]))
    expect calendar_of(editor.open_tab("/runs/{times.id}/{number}")) == ["Mar 20 Easy No. 3 Fresh"]
    expect editor.send(Server.choices.vet(times.id, number, Map(), march(20), 2)) fails e
      and e.message == "No. 2 has gone to another paper with the same readers."
    expect lines_of(editor.open_tab("/catalog/2"), ".tile.covered").sorted()
      == ["Chiba", "Osaka", "Tokyo"]
  })
}

test "puzzles from before a move, or after it, don't count in its region" with scenarios {
  play(() => {
    Office { editor, sudoku, post, times, .. } = stocked_office()
    expect post.supply(editor, sudoku, daily(2, [:easy])) == [1]
    set_regions(editor, post.id, ["Tokyo", "Chiba"], moving_into: ["Osaka"])
    expect post.supply(editor, sudoku, daily(9, [:easy])) == [2]
    set_regions(editor, post.id, ["Tokyo", "Chiba"])
    expect post.supply(editor, sudoku, daily(16, [:easy])) == [3]
    expect times.supply(editor, sudoku, daily(20, [:easy, :easy, :easy])) == [1, 3, 4]
  })
}

test "a paper can't list a region where another got the same puzzle while moving in"
    with scenarios, test_tabs {
  play(() => {
    Office { editor, sudoku, post, .. } = stocked_office()
    set_regions(editor, post.id, ["Tokyo", "Chiba"], moving_into: ["Osaka"])
    expect post.supply(editor, sudoku, daily(9, [:easy])) == [1]
    herald = newsroom(editor, "Herald", ["Fukuoka"], "di")
    expect herald.supply(editor, sudoku, daily(10, [:easy])) == [1]

    refusal = "No. 1 has gone to both this paper and Post,"
    expect set_regions(editor, herald.id, ["Fukuoka", "Osaka"]) fails e
      and e.message.starts_with(refusal)
    set_regions(editor, post.id, ["Tokyo", "Chiba"])
    expect set_regions(editor, herald.id, ["Fukuoka", "Osaka"]) fails e
      and e.message.starts_with(refusal)

    set_regions(editor, herald.id, ["Fukuoka"], moving_into: ["Osaka"])
    expect to_check_on(editor.open_tab("/"))
      == ["Sudoku for Post 1 date, from Mar 9, 2027", "Sudoku for Herald 1 date, from Mar 10, 2027"]
  })
}

test "a replacement counts where its paper is moving, and so does a puzzle that's withdrawn"
    with scenarios {
  play(() => {
    Office { editor, sudoku, post, times, .. } = stocked_office()
    expect post.supply(editor, sudoku, daily(15, [:easy])) == [1]
    set_regions(editor, post.id, ["Tokyo", "Chiba"], moving_into: ["Osaka"])
    for _ in 0..2 { editor.send(post.replacing(editor, 1, [15])) }
    post.client.send(post.dropping(1, [15]))
    set_regions(editor, post.id, ["Tokyo", "Chiba"])
    expect times.supply(editor, sudoku, daily(20, [:easy])) == [1]
    editor.send(times.replacing(editor, 1, [20]))
    expect times.numbers(1) == [4]
  })
}

test "a paper can list the region that it was moving into, and keep its puzzles" with scenarios {
  play(() => {
    Office { editor, sudoku, post, .. } = stocked_office()
    set_regions(editor, post.id, ["Tokyo"], moving_into: ["Osaka"])
    expect post.supply(editor, sudoku, daily(15, [:easy])) == [1]
    set_regions(editor, post.id, ["Tokyo", "Osaka"])
    expect editor.send(Server.dates_to_check.list()).is_empty()
    set_regions(editor, post.id, ["Tokyo"])
    expect editor.send(Server.catalog.printings(1))[0].regions == ["Tokyo", "Osaka"]
  })
}
