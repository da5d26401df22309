// Adding puzzles from a run's page, while other people's work changes the run.
import test_tabs { BrowserTab }
import server/scenarios { TestClient, move_clock, wait }
import ../share/ordering { Difficulty }
import ./catalog
import ./main { play }
import ./orders
import ./testing/dates { daily }
import ./testing/office { Office, add_kind, add_puzzles, stocked_office }
import ./testing/screens { calendar_of }

// An editor has pressed "Add puzzles" on the Post's first run, and typed 101-110.
fn begin_adding(office: Office) -> BrowserTab {
  desk = office.editor.open_tab("/runs/{office.post.id}/1")
  desk.click("Add puzzles")
  desk.type("Numbers", "101-110")
  desk
}

fn expect_to_add(desk: BrowserTab, editor: TestClient, difficulty: Difficulty) {
  expect desk.value("Numbers") == "101-110" and desk.value("How hard") == difficulty.name
  desk.click("Add to catalog")
  expect not desk.is_visible("Add finished puzzles")
  for number in 101..=110 {
    expect editor.send(Server.catalog.entry(number)).difficulty == difficulty
  }
}

test "“How hard” stays as it was when a neighbor's run leaves an earlier date unfilled"
    with scenarios, test_tabs {
  play(() => {
    office = stocked_office()
    Office { editor, sudoku, post, news, .. } = office
    _ = post.order(sudoku, daily(15, [:easy, :hard]))
    _ = news.order(sudoku, daily(15, [Difficulty.easy; 5]))
    desk = begin_adding(office)
    editor.send(news.confirming(editor, 1))
    wait(15s)
    expect_to_add(desk, editor, :hard)
    expect calendar_of(desk) == ["Mar 15 Easy Unfilled None eligible", "16 Hard No. 101 Fresh"]
  })
}

test "“Add puzzles” stays open when someone else fills the last gap" with scenarios, test_tabs {
  play(() => {
    office = stocked_office()
    Office { editor, sudoku, post, .. } = office
    _ = post.order(sudoku, daily(15, [:easy, :hard]))
    desk = begin_adding(office)
    add_puzzles(editor, "11", sudoku, :hard)
    wait(15s)
    expect_to_add(desk, editor, :hard)
    expect calendar_of(desk) == ["Mar 15 Easy No. 1 Fresh", "16 Hard No. 11 Fresh"]
  })
}

// What other people may do while the dialog is open. `pick` is the editor's own doing.
type Event =
  | catalog(Difficulty)
  | serve_neighbor
  | retire
  | confirm
  | drop
  | cancel
  | decline
  | add_kind
  | midnight
  | pick(Difficulty)

type Events = List<Event> where it.size <= 6

// Some of these are refused, as when a run that's been canceled is confirmed.
fn happen(office: Office, event: Event, step: Int) {
  Office { editor, sudoku, post, news, .. } = office
  match event {
    :catalog(difficulty) => add_puzzles(editor, "{11 + step}", sudoku, difficulty)
    :serve_neighbor => _ = news.supply(editor, sudoku, daily(15, [Difficulty.easy; 5]))
    :retire => for number in 1..=5 { editor.send(Server.catalog.set_retired(number, true)) }
    :confirm => editor.send(post.confirming(editor, 1))
    :drop => post.client.send(post.dropping(1, [2, 3]))
    :cancel => post.client.send(Server.orders.cancel(post.id, 1))
    :decline => editor.send(Server.orders.decline(post.id, 1, "Sorry."))
    :add_kind => _ = add_kind(editor, "Kind {step}")
    :midnight => move_clock(6h)
    :pick(_) => {}
  }
}

test "whatever happens meanwhile, a batch has the difficulty that was first shown, or picked since" (
  events: Events,
) with scenarios, test_tabs {
  set_time_limit(2m)
  play(() => {
    office = stocked_office()
    _ = office.post.order(office.sudoku, daily(1, [:medium, :easy, :hard]))
    desk = begin_adding(office)
    var meant = Difficulty.medium
    for step, event in events {
      if event is :pick(difficulty) {
        desk.type("How hard", difficulty.label)
        meant = difficulty
      }

      happen(office, event, step) catch refusal { expect refusal.kind is :invalid }
      wait(15s)
    }

    expect_to_add(desk, office.editor, meant)
  })
}
