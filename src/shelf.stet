// One kind's puzzles, and the papers that have had each. It's a copy, so a forecast can hand out
// its puzzles without saving anything.
import ../share/ordering { Difficulty }
import ./matching { Candidate }
import ./papers
import ./state { State }

data Shelved { difficulty: Difficulty, holders: List<Text> }

pub type Shelf { puzzles: Map<Int, Shelved> = Map() }

pub fn Shelf.new(db: State, kind_id: Str) -> Shelf {
  var shelf = Shelf {}
  for (number, puzzle) in db.puzzles.all().to_list() {
    if puzzle.kind_id != kind_id or puzzle.is_retired { continue }
    shelf.puzzles[number] = Shelved {
      difficulty: puzzle.difficulty,
      holders: holders_of(db, number),
    }
  }

  shelf
}

// The puzzles that none of these papers has had, in order of their numbers.
pub fn Shelf.unseen_by(self, paper_ids: [Text]) -> List<Candidate> {
  var candidates = List<Candidate>()
  for number, puzzle in @puzzles {
    if puzzle.holders.any(holder => paper_ids.has(holder)) { continue }
    candidates.push(Candidate {
      number,
      difficulty: puzzle.difficulty,
      paper_count: puzzle.holders.size,
    })
  }

  candidates
}

pub fn Shelf.hand_out(edit self, number: Int, paper_id: Str) {
  edit puzzle = @puzzles.get(number) else panic("that puzzle isn't on this shelf")
  puzzle.holders.push(paper_id)
}

pub fn Shelf.fresh_count(self, difficulty: Difficulty) -> Int {
  @puzzles.count((_, puzzle) => puzzle.difficulty == difficulty and puzzle.holders.is_empty())
}

pub fn Shelf.used_count(self, difficulty: Difficulty) -> Int {
  @puzzles.count((_, puzzle) => puzzle.difficulty == difficulty and not puzzle.holders.is_empty())
}

// The ids of the papers that a puzzle has gone to.
pub fn holders_of(db: State, number: Int) -> List<Text> {
  db.placements.all().under(number).keys().map(key => key.1)
}

// The ids of the papers that this one's readers may see, which include itself.
pub fn readership_of(db: State, paper_id: Str) -> List<Text> {
  paper = papers.find(db, paper_id)
  db.papers.all()
    .to_list()
    .filter_map(((id, other)) => if not paper.shared_with(other).is_empty() { id } else { none })
}
