// The small publisher that most scenes start from.
import calls { Edit, ExportCall, Seen }
import server/scenarios { TestClient }
import ../../share/ordering { Difficulty, Slot }
import ../catalog { Labels }
import ../drops
import ../kinds { KindDetails }
import ../notices { OpenNotice }
import ../orders { Request }
import ../papers { PaperDetails }
import ../proposals
import ../replacements
import ../runs
import ./accounts { invited, signed_in }
import ./dates { daily, march }

// A paper, and someone who works for it.
pub data Newsroom { id: Text, client: TestClient }

// The Post and the News share Chiba, and the Times shares a region with neither.
pub data Office {
  editor: TestClient,
  sudoku: Text,
  post: Newsroom,
  news: Newsroom,
  times: Newsroom,
}

// Its catalog is empty.
pub fn open_office() -> Office {
  editor = signed_in("admin")
  Office {
    editor,
    sudoku: add_kind(editor, "Sudoku"),
    post: newsroom(editor, "Post", ["Tokyo", "Chiba"], "ann"),
    news: newsroom(editor, "News", ["Chiba"], "bo"),
    times: newsroom(editor, "Times", ["Osaka"], "cy"),
  }
}

// The same, with easy Nos. 1 to 5.
pub fn stocked_office() -> Office {
  office = open_office()
  add_puzzles(office.editor, "1-5", office.sudoku, :easy)
  office
}

// Sudoku's reserve is 2.
// - Easy: the Times has had No. 1, No. 5 is retired, and the Post's two dates will take 1 and 2.
// - Medium: the Post and the Times will share one puzzle, and the News has canceled.
// - Hard: the Post and the News both want the only one.
pub fn busy_office() -> Office {
  office = open_office()
  Office { editor, sudoku, post, news, times } = office
  add_puzzles(editor, "1-5", sudoku, :easy)
  add_puzzles(editor, "11-12", sudoku, :medium)
  add_puzzles(editor, "21", sudoku, :hard)
  add_puzzles(editor, "31", add_kind(editor, "Kakuro", reserve: 0), :hard)
  editor.send(Server.catalog.set_retired(5, true))
  _ = times.supply(editor, sudoku, daily(2, [:easy]))
  _ = post.order(sudoku, daily(8, [:easy, :easy, :medium, :hard]))
  _ = times.order(sudoku, daily(5, [:medium]))
  _ = news.order(sudoku, daily(20, [:hard]))
  news.client.send(Server.orders.cancel(news.id, news.order(sudoku, daily(8, [:medium]))))
  office
}

// ## What an editor sets up

pub fn add_kind(editor: TestClient, name: Str, reserve: Int = 2) -> Text {
  editor.send(Server.kinds.add(KindDetails { name, reserve }))
}

pub fn add_puzzles(editor: TestClient, numbers: Str, kind_id: Str, difficulty: Difficulty) {
  _ = editor.send(Server.catalog.add(numbers, Labels { kind_id, difficulty }))
}

pub fn add_paper(editor: TestClient, name: Str, circulation: List<Text>) -> Text {
  editor.send(Server.papers.add(PaperDetails { name, regions: circulation }))
}

pub fn set_regions(
  editor: TestClient,
  id: Str,
  circulation: List<Text>,
  moving_into: List<Text> = [],
) {
  saved = editor.send(Server.papers.profile(id)).details
  changed = PaperDetails { name: saved.name, regions: circulation, moving_into }
  _ = editor.send(Server.papers.update(id, Edit.of(saved, changed)))
}

pub fn newsroom(editor: TestClient, name: Str, circulation: List<Text>, person: Str) -> Newsroom {
  id = add_paper(editor, name, circulation)
  Newsroom { id, client: invited(person, paper_id: id).0 }
}

// ## A paper's runs

// Returns the run's number.
pub fn Newsroom.order(self, kind_id: Str, slots: List<Slot>) -> Int {
  @client.send(Server.orders.place(@id, Request { kind_id, slots }))
}

// The call that would confirm what's proposed for a run just now.
pub fn Newsroom.confirming(self, editor: TestClient, number: Int) -> ExportCall<()> {
  Server.proposals.confirm(Seen.of(editor.send(Server.proposals.propose(@id, number, [])).plan))
}

// The puzzle that the client sees for each date of a run.
pub fn Newsroom.numbers(self, number: Int) -> List<Int?> {
  @client.send(Server.runs.sheet(@id, number)).days.map(day => day.puzzle)
}

// Orders a run, has the editor confirm it, and returns its puzzles.
pub fn Newsroom.supply(self, editor: TestClient, kind_id: Str, slots: List<Slot>) -> List<Int?> {
  number = @order(kind_id, slots)
  editor.send(@confirming(editor, number))
  @numbers(number)
}

// The call that would drop these days of March from a run.
pub fn Newsroom.dropping(self, number: Int, days: [Int]) -> ExportCall<()> {
  Server.drops.drop(@id, number, days.map(march))
}

pub fn Newsroom.notices(self) -> List<OpenNotice> { @client.send(Server.notices.list(@id)) }

// The call that would tick off the notices that are open just now.
pub fn Newsroom.ticking_off(self) -> ExportCall<()> {
  Server.notices.tick_off(@id, Seen.of(@notices()))
}

// The call that would confirm what's proposed just now to replace these days of March.
pub fn Newsroom.replacing(self, editor: TestClient, number: Int, days: [Int]) -> ExportCall<()> {
  proposal = editor.send(Server.replacements.propose(:picked(@id, number, days.map(march)), []))
  Server.replacements.confirm(Seen.of(proposal.plan))
}
