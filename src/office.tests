// The small publisher that most scenes start from. A scene's first day is Monday 2027-03-01.
import calls { ExportCall, Seen }
import time { Date }
import server/scenarios { TestClient }
import ../share/ordering { Difficulty, Slot }
import ./account { signed_in }
import ./catalog { add_puzzles }
import ./drops
import ./kinds { add_kind }
import ./notices { OpenNotice }
import ./orders { Request }
import ./papers { add_paper }
import ./people { invited }
import ./proposals
import ./replacements
import ./runs

// A paper, and someone who works for it.
pub data Newsroom { id: Text, client: TestClient }

// The Post and the News share Chiba, and the Times shares a region with neither.
pub data Office {
  editor: TestClient,
  sudoku: Text,
  post: Newsroom,
  news: Newsroom,
  times: Newsroom,
}

// Its catalog is empty.
pub fn open_office() -> Office {
  editor = signed_in("admin")
  Office {
    editor,
    sudoku: add_kind(editor, "Sudoku"),
    post: newsroom(editor, "Post", ["Tokyo", "Chiba"], "ann"),
    news: newsroom(editor, "News", ["Chiba"], "bo"),
    times: newsroom(editor, "Times", ["Osaka"], "cy"),
  }
}

// The same, with easy Nos. 1 to 5.
pub fn stocked_office() -> Office {
  office = open_office()
  add_puzzles(office.editor, "1-5", office.sudoku, :easy)
  office
}

pub fn newsroom(editor: TestClient, name: Str, circulation: List<Text>, person: Str) -> Newsroom {
  id = add_paper(editor, name, circulation)
  Newsroom { id, client: invited(person, paper_id: id).0 }
}

pub fn march(day: Int) -> Date { Date.of(2027, 3, day) else panic("March has no such day") }

// One date after another, from the day of March that's given.
pub fn daily(from: Int, difficulties: [Difficulty]) -> List<Slot> {
  List.filled_by(difficulties.size, i => Slot {
    date: march(from + i),
    difficulty: difficulties[i],
  })
}

// Returns the run's number.
pub fn Newsroom.order(self, kind_id: Str, slots: List<Slot>) -> Int {
  @client.send(Server.orders.place(@id, Request { kind_id, slots }))
}

// The call that would confirm what's proposed for a run just now.
pub fn Newsroom.confirming(self, editor: TestClient, number: Int) -> ExportCall<()> {
  Server.proposals.confirm(Seen.of(editor.send(Server.proposals.propose(@id, number, [])).plan))
}

// The puzzle that the client sees for each date of a run.
pub fn Newsroom.numbers(self, number: Int) -> List<Int?> {
  @client.send(Server.runs.sheet(@id, number)).days.map(day => day.puzzle)
}

// Orders a run, has the editor confirm it, and returns its puzzles.
pub fn Newsroom.supply(self, editor: TestClient, kind_id: Str, slots: List<Slot>) -> List<Int?> {
  number = @order(kind_id, slots)
  editor.send(@confirming(editor, number))
  @numbers(number)
}

// The call that would drop these days of March from a run.
pub fn Newsroom.dropping(self, number: Int, days: [Int]) -> ExportCall<()> {
  Server.drops.drop(@id, number, days.map(march))
}

pub fn Newsroom.notices(self) -> List<OpenNotice> { @client.send(Server.notices.list(@id)) }

// The call that would tick off the notices that are open just now.
pub fn Newsroom.ticking_off(self) -> ExportCall<()> {
  Server.notices.tick_off(@id, Seen.of(@notices()))
}

// The call that would confirm what's proposed just now to replace these days of March.
pub fn Newsroom.replacing(self, editor: TestClient, number: Int, days: [Int]) -> ExportCall<()> {
  proposal = editor.send(Server.replacements.propose(:picked(@id, number, days.map(march)), []))
  Server.replacements.confirm(Seen.of(proposal.plan))
}
