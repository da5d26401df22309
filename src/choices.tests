import calls { Seen }
import server/scenarios { TestClient, wait }
import ./catalog { add_puzzles }
import ./kinds { add_kind }
import ./main { play }
import ./office { Newsroom, StockedOffice, daily, march, stocked_office }
import ./papers { set_regions }
import ./proposals { Plan, changed_message }
import ./desk
import ./stock

// Each pair is a day of March and the puzzle that's chosen for it.
fn choosing(pairs: [(Int, Int)]) -> Choices {
  Map.of(pairs, ((day, puzzle)) => (march(day), puzzle))
}

fn plan_for(editor: TestClient, paper: Newsroom, pairs: [(Int, Int)]) -> Plan {
  editor.send(Server.proposals.propose(paper.id, 1, [], choices: choosing(pairs))).plan
}

fn puzzles_in(plan: Plan) -> List<Int?> { plan.picks.map(pick => pick.puzzle) }

test "a chosen puzzle is on its date, and no other date is proposed it" with scenarios {
  play(() => {
    StockedOffice { editor, sudoku, post, .. } = stocked_office()
    _ = post.order(sudoku, daily(15, [:easy, :easy, :easy]))
    expect puzzles_in(plan_for(editor, post, [(16, 5)])) == [1, 5, 2]
    plan = plan_for(editor, post, [(17, 1), (15, 2)])
    expect puzzles_in(plan) == [2, 3, 1]
    editor.send(Server.proposals.confirm(Seen.of(plan)))
    expect post.numbers(1) == [2, 3, 1]
  })
}

test "a choice that can't be had leaves its puzzle for the other dates" with scenarios {
  play(() => {
    StockedOffice { editor, sudoku, post, .. } = stocked_office()
    add_puzzles(editor, "6", sudoku, :hard)
    _ = post.order(sudoku, daily(15, [:easy, :easy, :hard]))
    expect puzzles_in(plan_for(editor, post, [(15, 6), (17, 1)])) == [1, 2, 6]
    expect puzzles_in(plan_for(editor, post, [(14, 1), (16, 99)])) == [1, 2, 6]
    expect puzzles_in(plan_for(editor, post, [(16, 5), (15, 5)])) == [5, 1, 6]
  })
}

test "a choice reserves nothing, and isn't confirmed once a neighbor has its puzzle"
    with scenarios {
  play(() => {
    StockedOffice { editor, sudoku, post, news, .. } = stocked_office()
    _ = (post.order(sudoku, daily(15, [:easy])), news.order(sudoku, daily(16, [:easy])))
    (queue, stock) = (editor.send(Server.desk.queue()), editor.send(Server.stock.outlook()))
    plan = plan_for(editor, post, [(15, 1)])
    expect editor.send(Server.desk.queue()) == queue
    expect editor.send(Server.stock.outlook()) == stock

    editor.send(news.confirming(editor, 1))
    expect editor.send(Server.proposals.confirm(Seen.of(plan))) fails e
      and e.message == changed_message
    expect news.numbers(1) == [1] and post.numbers(1) == [none]
  })
}

test "a puzzle that's passed over, but chosen, isn't why another date is unfilled" with scenarios {
  play(() => {
    StockedOffice { editor, sudoku, post, .. } = stocked_office()
    add_puzzles(editor, "6", sudoku, :hard)
    _ = post.order(sudoku, daily(15, [:hard, :hard]))
    proposal = editor.send(Server.proposals.propose(post.id, 1, [6], choices: choosing([(16, 6)])))
    expect puzzles_in(proposal.plan) == [none, 6] and proposal.passed_over_at.is_empty()
  })
}

// Why the puzzle can't be chosen for this day of the Post's second run, or "" if it can.
fn reason_against(office: StockedOffice, day: Int, puzzle: Int, pairs: [(Int, Int)] = []) -> Text {
  vetting = Server.choices.vet(office.post.id, 2, choosing(pairs), march(day), puzzle)
  office.editor.send(vetting) catch e { return e.message }
  ""
}

test "a puzzle that isn't eligible for the date is refused, with the reason" with scenarios {
  play(() => {
    office = stocked_office()
    StockedOffice { editor, sudoku, post, news, times } = office
    add_puzzles(editor, "6", sudoku, :hard)
    add_puzzles(editor, "7", add_kind(editor, "Kakuro"), :easy)
    expect post.supply(editor, sudoku, daily(8, [:easy])) == [1]
    editor.send(post.dropping(1, [8]))
    expect news.supply(editor, sudoku, daily(8, [:easy])) == [2]
    expect times.supply(editor, sudoku, daily(8, [:easy, :easy, :easy])) == [1, 2, 3]
    editor.send(Server.catalog.set_retired(4, true))
    _ = post.order(sudoku, daily(15, [:easy]))
    expect [0, 1, 2, 3, 4, 5, 6, 7].map(puzzle => reason_against(office, 15, puzzle)) == [
      "No. 0 isn't in the catalog.",
      "No. 1 has already gone to this paper.",
      "No. 2 has gone to another paper with the same readers.",
      "",
      "No. 4 is retired.",
      "",
      "No. 6 is hard, and this date is easy.",
      "No. 7 is Kakuro, and this run is Sudoku.",
    ]

    set_regions(editor, post.id, ["Tokyo", "Chiba"], moving_into: ["Osaka"])
    expect reason_against(office, 15, 3) == "No. 3 has gone to another paper with the same readers."
  })
}

test "a puzzle isn't chosen for two dates, or for one that isn't open" with scenarios {
  play(() => {
    office = stocked_office()
    StockedOffice { editor, sudoku, post, .. } = office
    _ = post.order(sudoku, daily(30, [:easy]))
    _ = post.order(sudoku, daily(1, [:easy, :easy, :easy, :hard]))
    expect reason_against(office, 1, 5, pairs: [(2, 5)])
      == "No. 5 is already chosen for 2027-03-02."
    expect reason_against(office, 3, 5, pairs: [(2, 5)])
      == "No. 5 is already chosen for 2027-03-02."
    expect reason_against(office, 2, 5, pairs: [(2, 5), (4, 5)]) == ""

    wait(6h)  // Tokyo's March 1 is now over.
    closed = "The desk is no longer proposing for this date."
    expect reason_against(office, 1, 5) == closed and reason_against(office, 9, 5) == closed
    expect reason_against(office, 2, 5, pairs: [(1, 5)]) == ""
    editor.send(post.confirming(editor, 2))
    expect reason_against(office, 2, 5) == closed
  })
}
