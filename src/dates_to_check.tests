import test_tabs
import server/scenarios { becomes_true, wait }
import ./account
import ./catalog
import ./main { play }
import ./runs
import ./testing/accounts { signed_in }
import ./testing/dates { daily, march }
import ./testing/office {
  Newsroom, Office, add_kind, add_puzzles, newsroom, set_regions, stocked_office,
}
import ./testing/screens { calendar_of, to_check_on }

// The Post has Nos. 1 to 3 from March 15, and the Times has Nos. 1 and 2 from March 22.
fn supplied_office() -> Office {
  office = stocked_office()
  Office { editor, sudoku, post, times, .. } = office
  expect post.supply(editor, sudoku, daily(15, [:easy, :easy, :easy])) == [1, 2, 3]
  expect times.supply(editor, sudoku, daily(22, [:easy, :easy])) == [1, 2]
  office
}

test "the desk lists the dates whose puzzles are shared or retired, and the run says why"
    with scenarios, test_tabs {
  play(() => {
    Office { editor, post, times, .. } = supplied_office()
    tab = editor.open_tab("/")
    expect not tab.is_visible("Dates to check")

    set_regions(editor, times.id, ["Osaka"], moving_into: ["Tokyo"])
    tab.reload()
    expect tab.is_visible("Dates to check")
    expect to_check_on(tab) == [
      "Sudoku for Post 2 dates, from Mar 15, 2027",
      "Sudoku for Times 2 dates, from Mar 22, 2027",
    ]

    tab.click("Sudoku for Post")
    expect calendar_of(tab)
      == ["Mar 15 Easy No. 1 Also in Times", "16 Easy No. 2 Also in Times", "17 Easy No. 3"]

    for number in [2, 3] { editor.send(Server.catalog.set_retired(number, true)) }
    tab.reload()
    expect calendar_of(tab) == [
      "Mar 15 Easy No. 1 Also in Times",
      "16 Easy No. 2 Retired Also in Times",
      "17 Easy No. 3 Retired",
    ]

    tab.click("Desk")
    expect to_check_on(tab)[0] == "Sudoku for Post 3 dates, from Mar 15, 2027"
    expect post.numbers(1) == [1, 2, 3]
  })
}

fn move_and_retire(office: Office) {
  set_regions(office.editor, office.times.id, ["Osaka"], moving_into: ["Tokyo"])
  for number in [2, 3] { office.editor.send(Server.catalog.set_retired(number, true)) }
}

test "a date leaves the list when it has passed in Tokyo, or its reasons have gone"
    with scenarios, test_tabs {
  play(() => {
    office = supplied_office()
    move_and_retire(office)
    wait(24h * 16 + 5h)  // It's now just after 23:00 on March 17.
    expect to_check_on(signed_in("admin").open_tab("/")) == [
      "Sudoku for Post 1 date, from Mar 17, 2027",
      "Sudoku for Times 2 dates, from Mar 22, 2027",
    ]

    wait(1h)
    editor = signed_in("admin")
    tab = editor.open_tab("/")
    expect to_check_on(tab) == ["Sudoku for Times 2 dates, from Mar 22, 2027"]
    set_regions(editor, office.times.id, ["Osaka"])
    expect becomes_true(
      15s,
      () => to_check_on(tab) == ["Sudoku for Times 1 date, from Mar 23, 2027"],
    )
    editor.send(Server.catalog.set_retired(2, false))
    expect becomes_true(15s, () => not tab.is_visible("Dates to check"))
  })
}

test "a paper's readers include a region that it left while it had the puzzle"
    with scenarios, test_tabs {
  play(() => {
    Office { editor, sudoku, post, times, .. } = stocked_office()
    expect times.supply(editor, sudoku, daily(15, [:easy, :easy])) == [1, 2]
    expect post.supply(editor, sudoku, daily(15, [:easy])) == [1]
    set_regions(editor, post.id, ["Tokyo"])
    expect post.supply(editor, sudoku, daily(16, [:easy])) == [2]
    set_regions(editor, times.id, ["Osaka"], moving_into: ["Chiba"])
    expect to_check_on(editor.open_tab("/"))
      == ["Sudoku for Post 1 date, from Mar 15, 2027", "Sudoku for Times 1 date, from Mar 15, 2027"]
  })
}

test "runs that tie go by paper and then by run, and a date names every other paper"
    with scenarios, test_tabs {
  play(() => {
    Office { editor, sudoku, post, times, .. } = stocked_office()
    (kakuro, echo) = (add_kind(editor, "Kakuro"), newsroom(editor, "Echo", ["Nara"], "di"))
    add_puzzles(editor, "9", kakuro, :easy)
    expect echo.supply(editor, sudoku, daily(15, [:easy])) == [1]
    expect times.supply(editor, sudoku, daily(14, [:easy])) == [1]
    expect post.supply(editor, sudoku, daily(15, [:easy])) == [1]
    expect post.supply(editor, kakuro, daily(15, [:easy])) == [9]
    editor.send(Server.catalog.set_retired(9, true))
    set_regions(editor, post.id, ["Tokyo", "Chiba"], moving_into: ["Osaka", "Nara"])

    expect to_check_on(editor.open_tab("/")) == [
      "Sudoku for Times 1 date, from Mar 14, 2027",
      "Sudoku for Post 1 date, from Mar 15, 2027",
      "Kakuro for Post 1 date, from Mar 15, 2027",
      "Sudoku for Echo 1 date, from Mar 15, 2027",
    ]
    expect calendar_of(editor.open_tab("/runs/{post.id}/1"))
      == ["Mar 15 Easy No. 1 Also in Times, Echo"]
  })
}

test "a client sees nothing of the dates to check" with scenarios, test_tabs {
  play(() => {
    office = supplied_office()
    rooms = [copy office.post, copy office.times]
    before = rooms.map(seen_by)
    move_and_retire(office)
    expect rooms.map(seen_by) == before
    for room in rooms {
      expect room.client.send(Server.dates_to_check.list()) fails e and e.kind is :forbidden
      expect room.client.send(Server.dates_to_check.on_run(room.id, 1)) fails e
        and e.kind is :forbidden
    }
  })
}

// The replies about a paper's runs, and the screens that show them.
fn seen_by(room: Newsroom) -> List<Text> {
  client = copy room.client
  [
    client.post_call(Server.account.profile()).body,
    client.post_call(Server.runs.list()).body,
    client.post_call(Server.runs.sheet(room.id, 1)).body,
    client.post_call(Server.runs.schedule(room.id, march(1))).body,
    client.open_tab("/").screen(),
    client.open_tab("/runs/{room.id}/1").screen(),
  ]
}

// ## Withdrawn puzzles

test "a replaced puzzle is a reason to check another paper's dates until its own has got the notice"
    with scenarios, test_tabs {
  play(() => {
    Office { editor, sudoku, post, times, .. } = stocked_office()
    _ = post.supply(editor, sudoku, daily(15, [:easy, :easy]))
    expect times.supply(editor, sudoku, daily(22, [:easy, :easy])) == [1, 2]
    set_regions(editor, times.id, ["Osaka"], moving_into: ["Tokyo"])
    desk = editor.open_tab("/")
    for target in [
      "Sudoku for Times",
      "Pick the dates to check",
      "Replace",
      "Confirm the replacements",
      "Desk",
    ] {
      desk.click(target)
    }

    expect times.numbers(1) == [3, 4]
    expect to_check_on(desk) == ["Sudoku for Post 2 dates, from Mar 15, 2027"]
    times.client.open_tab("/").click("Got it")
    expect becomes_true(15s, () => not desk.is_visible("Dates to check"))
    expect set_regions(editor, times.id, ["Osaka", "Tokyo"]) fails e
      and e.message.starts_with("No. 1 has gone to both this paper and Post,")
  })
}

// The Times had No. 1 on March 10, and has a notice that it's now No. 2. The Post has No. 1 on
// March 15.
fn office_with_a_notice() -> Office {
  office = stocked_office()
  Office { editor, sudoku, post, times, .. } = office
  _ = times.supply(editor, sudoku, daily(10, [:easy]))
  expect post.supply(editor, sudoku, daily(15, [:easy])) == [1]
  set_regions(editor, times.id, ["Osaka"], moving_into: ["Tokyo"])
  editor.send(times.replacing(editor, 1, [10]))
  expect times.numbers(1) == [2]
  office
}

test "a notice that's only ticked off once its date has come is too late"
    with scenarios, test_tabs {
  has_come = each(false, true)
  play(() => {
    office = office_with_a_notice()

    // That's just after midnight in Tokyo, or 23:00.
    wait(24h * 8 + if has_come { 6h } else { 5h })
    (editor, times) = (signed_in("admin"), Newsroom { ..office.times, client: signed_in("cy") })
    times.client.send(times.ticking_off())
    on_the_post = calendar_of(editor.open_tab("/runs/{office.post.id}/1"))
    if not has_come {
      expect on_the_post == ["Mar 15 Easy No. 1"]
      return
    }

    expect on_the_post == ["Mar 15 Easy No. 1 Also in Times"]
    expect editor.send(times.replacing(editor, 1, [10])) fails e and e.kind is :invalid
    for person in [copy editor, copy times.client] {
      expect person.send(times.dropping(1, [10])) fails e and e.kind is :invalid
    }

    expect times.numbers(1) == [2]
  })
}

test "a paper that drops a date knows about every puzzle that it had, but an editor's drop has to be seen"
    with scenarios {
  is_by_client = each(false, true)
  play(() => {
    Office { editor, times, .. } = office_with_a_notice()
    (if is_by_client { times.client } else { editor }).send(times.dropping(1, [10]))
    expect editor.send(Server.dates_to_check.list()).is_empty() == is_by_client
    editor.send(times.ticking_off())
    expect editor.send(Server.dates_to_check.list()).is_empty()
  })
}
