import calls { Seen }
import server/scenarios { TestClient }
import ./catalog { add_puzzles }
import ./main { play }
import ./office { Newsroom, StockedOffice, daily, march, stocked_office }
import ./proposals { Plan, changed_message }
import ./desk
import ./stock

// Each pair is a day of March and the puzzle that's chosen for it.
fn choosing(pairs: [(Int, Int)]) -> Choices {
  Map.of(pairs, ((day, puzzle)) => (march(day), puzzle))
}

fn plan_for(editor: TestClient, paper: Newsroom, pairs: [(Int, Int)]) -> Plan {
  editor.send(Server.proposals.propose(paper.id, 1, [], choices: choosing(pairs))).plan
}

fn puzzles_in(plan: Plan) -> List<Int?> { plan.picks.map(pick => pick.puzzle) }

test "a chosen puzzle is on its date, and no other date is proposed it" with scenarios {
  play(() => {
    StockedOffice { editor, sudoku, post, .. } = stocked_office()
    _ = post.order(sudoku, daily(15, [:easy, :easy, :easy]))
    expect puzzles_in(plan_for(editor, post, [(16, 5)])) == [1, 5, 2]
    plan = plan_for(editor, post, [(17, 1), (15, 2)])
    expect puzzles_in(plan) == [2, 3, 1]
    editor.send(Server.proposals.confirm(Seen.of(plan)))
    expect post.numbers(1) == [2, 3, 1]
  })
}

test "a choice that can't be had leaves its puzzle for the other dates" with scenarios {
  play(() => {
    StockedOffice { editor, sudoku, post, .. } = stocked_office()
    add_puzzles(editor, "6", sudoku, :hard)
    _ = post.order(sudoku, daily(15, [:easy, :easy, :hard]))
    expect puzzles_in(plan_for(editor, post, [(15, 6), (17, 1)])) == [1, 2, 6]
    expect puzzles_in(plan_for(editor, post, [(14, 1), (16, 99)])) == [1, 2, 6]
    expect puzzles_in(plan_for(editor, post, [(16, 5), (15, 5)])) == [5, 1, 6]
  })
}

test "a choice reserves nothing, and isn't confirmed once a neighbor has its puzzle"
    with scenarios {
  play(() => {
    StockedOffice { editor, sudoku, post, news, .. } = stocked_office()
    _ = (post.order(sudoku, daily(15, [:easy])), news.order(sudoku, daily(16, [:easy])))
    (queue, stock) = (editor.send(Server.desk.queue()), editor.send(Server.stock.outlook()))
    plan = plan_for(editor, post, [(15, 1)])
    expect editor.send(Server.desk.queue()) == queue
    expect editor.send(Server.stock.outlook()) == stock

    editor.send(news.confirming(editor, 1))
    expect editor.send(Server.proposals.confirm(Seen.of(plan))) fails e
      and e.message == changed_message
    expect news.numbers(1) == [1] and post.numbers(1) == [none]
  })
}

test "a puzzle that's passed over, but chosen, isn't why another date is unfilled" with scenarios {
  play(() => {
    StockedOffice { editor, sudoku, post, .. } = stocked_office()
    add_puzzles(editor, "6", sudoku, :hard)
    _ = post.order(sudoku, daily(15, [:hard, :hard]))
    proposal = editor.send(Server.proposals.propose(post.id, 1, [6], choices: choosing([(16, 6)])))
    expect puzzles_in(proposal.plan) == [none, 6] and proposal.passed_over_at.is_empty()
  })
}
