// Nothing that a person makes on a screen may be lost. Each test here interrupts them after every
// step, and then checks what's saved. Add one for each new screen that holds unsaved work.
import test_tabs { BrowserTab, css }
import server/scenarios { wait }
import ../share/ordering { Difficulty }
import ./main { play }
import ./papers
import ./runs
import ./testing/dates { daily }
import ./testing/office { Office, add_kind, add_puzzles, open_office }
import ./testing/screens { choose_on, lines_of }

type Interruption = nothing | reload | look_elsewhere

// Someone at a screen, who keeps being interrupted in one way.
data Worker { tab: BrowserTab, interruption: Interruption }

fn Worker.type(self, target: Str, text: Str) {
  @tab.type(target, text)
  @be_interrupted()
}

fn Worker.click(self, target: Str) {
  @tab.click(target)
  @be_interrupted()
}

fn Worker.choose(self, day: Int, puzzle: Int) {
  choose_on(@tab, day, "{puzzle}")
  @be_interrupted()
}

fn Worker.be_interrupted(self) {
  match @interruption {
    :nothing => {}
    :reload => @tab.reload()
    :look_elsewhere => {
      @tab.click("Runs")
      @tab.back()
    }
  }

  wait(1s)
}

test "an order keeps its kind, dates, week, exceptions and note" with scenarios, test_tabs {
  interruption = each(Interruption.all)
  play(() => {
    Office { editor, post, .. } = open_office()
    _ = add_kind(editor, "Kakuro")
    worker = Worker { tab: post.client.open_tab("/order/{post.id}"), interruption }
    worker.type("Kind of puzzle", "Kakuro")
    worker.type("First date", "2027-03-09")
    worker.type("Last date", "2027-03-14")
    worker.type("Mar 11, 2027", "Hard")
    worker.type("Mar 12, 2027", "Easy")
    worker.type("Mar 11, 2027", "None")
    worker.type("Wednesday", "Hard")
    worker.type("Sunday", "None")
    worker.type("A note for the editor, if you have one", "For the spring issue")
    worker.tab.click("Place the order")

    sheet = post.client.send(Server.runs.sheet(post.id, 1))
    expect (sheet.summary.kind, sheet.note) == ("Kakuro", "For the spring issue")
    expect sheet.days.map(day => (day.date.day, day.difficulty))
      == [(9, :easy), (10, :hard), (12, :easy), (13, :hard)]

    // The next order starts afresh.
    worker.click("Order")
    expect worker.tab.is_visible("14 puzzles: 4 easy, 6 medium, 4 hard")
  })
}

test "a new paper keeps its name and its regions" with scenarios, test_tabs {
  interruption = each(Interruption.all)
  play(() => {
    editor = open_office().editor
    worker = Worker { tab: editor.open_tab("/papers/new"), interruption }
    worker.type("Name", "West")
    for region in ["Osaka", "Nara"] { worker.click(css(".tile", text: region)) }
    worker.tab.click("Add paper")

    saved = copy editor.send(Server.papers.list())[3].details
    expect saved.name == "West" and saved.regions == ["Osaka", "Nara"]
  })
}

test "a paper's new regions are kept until they're saved or canceled" with scenarios, test_tabs {
  interruption = each(Interruption.all)
  play(() => {
    Office { editor, post, .. } = open_office()
    worker = Worker { tab: editor.open_tab("/papers/{post.id}/edit"), interruption }
    worker.click(css(".tile", text: "Nara"))
    worker.tab.click("Cancel")
    worker.click("Edit")
    worker.click(css(".tile", text: "Osaka"))
    worker.tab.type("Moving into", "kana")
    worker.click(css("[role=option]", text: "Kanagawa"))
    worker.tab.click("Save")

    saved = editor.send(Server.papers.profile(post.id)).details
    expect saved.regions == ["Chiba", "Tokyo", "Osaka"] and saved.moving_into == ["Kanagawa"]
  })
}

test "a puzzle that the editor has passed over isn't confirmed" with scenarios, test_tabs {
  interruption = each(Interruption.all)
  play(() => {
    Office { editor, sudoku, post, .. } = open_office()
    add_puzzles(editor, "1-4", sudoku, :easy)
    number = post.order(sudoku, daily(8, [:easy, :easy]))
    worker = Worker { tab: editor.open_tab("/runs/{post.id}/{number}"), interruption }
    worker.click("Pass over No. 2")
    worker.click("Start over")
    worker.click("Pass over No. 1")
    worker.click("Pass over No. 3")
    worker.tab.click("Confirm this run")
    expect post.numbers(number) == [2, 4]
  })
}

test "the editor's choices are kept until they're cleared or confirmed" with scenarios, test_tabs {
  interruption = each(Interruption.all)
  play(() => {
    Office { editor, sudoku, post, .. } = open_office()
    add_puzzles(editor, "1-6", sudoku, :easy)
    number = post.order(sudoku, daily(8, [:easy, :easy, :easy]))
    worker = Worker { tab: editor.open_tab("/runs/{post.id}/{number}"), interruption }
    worker.click("Pass over No. 1")
    worker.choose(8, 3)
    worker.click("Start over")
    for (day, puzzle) in [(9, 6), (10, 5), (9, 4)] { worker.choose(day, puzzle) }
    worker.click("Clear the choice for Mar 10, 2027")
    worker.tab.click("Confirm this run")
    expect post.numbers(number) == [1, 4, 2]
  })
}

test "the dates that are picked are kept until they're dropped" with scenarios, test_tabs {
  interruption = each(Interruption.all)
  play(() => {
    Office { editor, sudoku, post, .. } = open_office()
    add_puzzles(editor, "1-4", sudoku, :easy)
    _ = post.supply(editor, sudoku, daily(8, [:easy, :easy, :easy, :easy]))
    worker = Worker { tab: post.client.open_tab("/runs/{post.id}/1"), interruption }
    worker.click("Pick Mar 8, 2027")
    worker.click("Clear")
    for day in [9, 10, 11, 10] { worker.click("Pick Mar {day}, 2027") }
    worker.tab.click("Drop")
    worker.tab.click("Drop 2 dates")
    expect post.numbers(1) == [1, none, 3, none]
  })
}

test "a replacement keeps its dates, and the puzzles that were passed over"
    with scenarios, test_tabs {
  interruption = each(Interruption.all)
  play(() => {
    Office { editor, sudoku, post, .. } = open_office()
    add_puzzles(editor, "1-6", sudoku, :easy)
    _ = post.supply(editor, sudoku, daily(8, [:easy, :easy, :easy]))
    worker = Worker { tab: editor.open_tab("/runs/{post.id}/1"), interruption }
    for target in [
      "Pick Mar 10, 2027", "Replace", "Back to the run", "Pick Mar 8, 2027", "Replace",
      "Pass over No. 4",
    ] {
      worker.click(target)
    }

    worker.tab.click("Confirm the replacements")
    expect post.numbers(1) == [5, 2, 6]
  })
}

// ## Going between a run and its replacements

// The two that begin `confirm_and` do the second thing before the reply has come.
type Move =
  | pass_over
  | start_over
  | switch_screens
  | confirm
  | confirm_and_pass_over
  | confirm_and_go_back
  | drop_a_date
  | open_afresh
  | interrupt(Interruption)

type Moves = List<Move> where it.size <= 12

// Each of the two screens proposes one puzzle. `passed_over` is what the editor has turned down.
data Reviewer { tab: BrowserTab, passed_over: List<Text> = [], next_to_drop: Int = 10 }

fn Reviewer.is_replacing(self) -> Bool { @tab.is_visible("Back to the run") }

fn Reviewer.make(edit self, move: Move) {
  match move {
    :pass_over => {
      button = css("[aria-label^='Pass over No.']")
      label = @tab.attribute(button, "aria-label") else panic("it was found by its label")
      @passed_over.push(label.replace("Pass over ", ""))
      @tab.click(button)
    }
    :start_over => if not @passed_over.is_empty() {
      @tab.click("Start over")
      @passed_over = []
    }
    :switch_screens => if @is_replacing() { @tab.click("Back to the run") } else { @replace() }
    :confirm => {
      @replace()
      @tab.click("Confirm the replacements")
    }
    :confirm_and_pass_over | :confirm_and_go_back => {
      @replace()
      @tab.set_network(:late_request(5s), only: "replacements/confirm")
      @tab.click("Confirm the replacements")
      @make(if move is :confirm_and_pass_over { :pass_over } else { :switch_screens })
      @tab.set_network(:ok)
      wait(6s)
    }
    :drop_a_date => if not @is_replacing() {
      if @tab.is_visible("Clear") { @tab.click("Clear") }
      for target in ["Pick Mar {@next_to_drop}, 2027", "Drop", "Drop 1 date"] { @tab.click(target) }
      @next_to_drop += 1
    }
    :open_afresh => {
      for target in ["Runs", "Sudoku run 1"] { @tab.click(target) }
      @passed_over = []
    }
    :interrupt(interruption) => Worker { tab: @tab, interruption }.be_interrupted()
  }
}

fn Reviewer.replace(self) {
  if @is_replacing() { return }
  if not @tab.is_checked("Pick Mar 8, 2027") { @tab.click("Pick Mar 8, 2027") }
  @tab.click("Replace")
}

test "whatever the editor does, a puzzle stays passed over until they start over or afresh" (
  moves: Moves,
) with scenarios, test_tabs {
  set_time_limit(2m)
  play(() => {
    Office { editor, sudoku, post, .. } = open_office()
    add_puzzles(editor, "1-50", sudoku, :easy)
    _ = post.supply(editor, sudoku, daily(8, [:easy, :hard] + List.filled(12, Difficulty.easy)))
    add_puzzles(editor, "51-80", sudoku, :hard)
    var reviewer = Reviewer { tab: editor.open_tab("/runs/{post.id}/1") }
    for move in [Move.pass_over] + moves + [Move.confirm] {
      reviewer.make(move)
      said = lines_of(reviewer.tab, "p").first_where(it => it.starts_with("You've passed over"))
      if reviewer.passed_over.is_empty() {
        expect said is none
      } else {
        expect said == "You've passed over {reviewer.passed_over.join(", ")}. Start over"
      }
    }
  })
}
