// One kind's puzzles, and the papers that have had each. It's a copy, so a forecast can hand out
// its puzzles without saving anything.
import ../share/ordering { Difficulty }
import ./eligibility { is_fresh, is_in_stock, is_new_to_readers }
import ./matching { Candidate }
import ./readership { Readers, holders_of }
import ./replacement_rules { is_given }
import ./replacements { Swap }
import ./saved_rows { are_holders, has_had, is_traced_in }
import ./state { State }
import ./traces { all_traces_of }

// `traces` has the regions where the puzzle has left a trace.
data Shelved { difficulty: Difficulty, holders: List<Text>, traces: List<Text> }

fn Shelved.has_reached(self, readers: Readers) -> Bool {
  @holders.any(holder => readers.paper_ids.has(holder))
    or @traces.any(region => readers.regions.has(region))
}

pub type Shelf { puzzles: Map<Int, Shelved> = Map() }

pub fn Shelf.new(db: State, kind_id: Text) -> Shelf {
  claim every number: Int, difficulty: Difficulty {
    (result.puzzles.get(number)?.difficulty == difficulty)
      == is_in_stock(db, number, kind_id, difficulty)
  }

  claim every number, puzzle in result.puzzles { has_history_of(db, number, puzzle) }

  var shelf = Shelf {}
  catalog = db.puzzles.all().to_list()
  for done, (number, puzzle) in catalog {
    invariant every kept, shelved in shelf.puzzles {
      is_in_stock(db, kept, kind_id, shelved.difficulty) and has_history_of(db, kept, shelved)
    }

    invariant every (seen, row) in catalog[..done] {
      if row.kind_id == kind_id and not row.is_retired { shelf.puzzles.has(seen) }
    }

    if puzzle.kind_id != kind_id or puzzle.is_retired { continue }
    shelf.puzzles[number] = Shelved {
      difficulty: puzzle.difficulty,
      holders: holders_of(db, number),
      traces: all_traces_of(db, number),
    }
  }

  shelf
}

// The puzzles that haven't gone to these readers, in order of their numbers.
pub fn Shelf.unseen_by(self, readers: Readers) -> List<Candidate> {
  claim every candidate in result {
    @puzzles.get(candidate.number) is some(puzzle)
      and not puzzle.has_reached(readers)
      and candidate.difficulty == puzzle.difficulty
      and candidate.paper_count == puzzle.holders.size
  }

  claim every number, puzzle in @puzzles {
    puzzle.has_reached(readers) or result.any(candidate => candidate.number == number)
  }

  var candidates = List<Candidate>()
  for number, puzzle in @puzzles {
    if puzzle.has_reached(readers) { continue }
    candidates.push(Candidate {
      number,
      difficulty: puzzle.difficulty,
      paper_count: puzzle.holders.size,
    })
  }

  candidates
}

// The puzzles of this kind that the paper may have.
pub fn eligible_for(db: State, paper_id: Text, kind_id: Text) -> List<Candidate> {
  claim every candidate in result {
    is_in_stock(db, candidate.number, kind_id, candidate.difficulty)
      and is_new_to_readers(db, candidate.number, paper_id)
      and (candidate.paper_count == 0) == is_fresh(db, candidate.number)
  }

  // None is missed.
  claim every number: Int, difficulty: Difficulty {
    if is_in_stock(db, number, kind_id, difficulty) and is_new_to_readers(db, number, paper_id) {
      result.any(candidate => candidate.number == number)
    }
  }

  Shelf(db, kind_id).unseen_by(Readers(db, paper_id))
}

// What `matching.choose` would give one date. It makes no list, so it can be asked again for each
// of many dates, with the shelf changing in between.
pub fn Shelf.best_for(
  self,
  readers: Readers,
  difficulty: Difficulty,
  passed_over: [Int],
) -> Candidate? {
  claim if result is some(chosen) {
    @offers(chosen.number, readers, difficulty, passed_over)
      and chosen.paper_count == @held_by(chosen.number).size
  }

  claim every other: Int {
    if @offers(other, readers, difficulty, passed_over) {
      result is some(chosen) and chosen.paper_count >= @held_by(other).size
    }
  }

  var best: Candidate? = none
  for number, puzzle in @puzzles {
    invariant if best is some(chosen) {
      @offers(chosen.number, readers, difficulty, passed_over)
        and chosen.paper_count == @held_by(chosen.number).size
    }

    invariant every other: Int {
      if @offers(other, readers, difficulty, passed_over) and not _rest.has(other) {
        best is some(chosen) and chosen.paper_count >= @held_by(other).size
      }
    }

    if puzzle.difficulty != difficulty { continue }
    if best is some(leader) and leader.paper_count >= puzzle.holders.size { continue }
    if passed_over.has(number) or puzzle.has_reached(readers) { continue }
    best = Candidate { number, difficulty, paper_count: puzzle.holders.size }
  }

  best
}

spec fn Shelf.offers(
  self,
  number: Int,
  readers: Readers,
  difficulty: Difficulty,
  passed_over: [Int],
) -> Bool {
  @puzzles.get(number) is some(puzzle)
    and puzzle.difficulty == difficulty
    and not passed_over.has(number)
    and not puzzle.has_reached(readers)
}

spec fn Shelf.held_by(self, number: Int) -> [Text] {
  if @puzzles.get(number) is some(puzzle) { puzzle.holders } else { [] }
}

// Whether this is the kind's shelf, once these swaps have had their new puzzles from it.
pub spec fn Shelf.is_after(self, db: State, kind_id: Text, swaps: [Swap]) -> Bool {
  has_the_stock = every number: Int, difficulty: Difficulty {
    (@puzzles.get(number)?.difficulty == difficulty) == is_in_stock(db, number, kind_id, difficulty)
  }

  has_the_stock and every number, puzzle in @puzzles {
    has_the_holders = every id: Text {
      puzzle.holders.has(id) == (has_had(db, id, number) or is_given(swaps, swaps.size, number, id))
    }

    has_the_holders and every region: Text {
      puzzle.traces.has(region) == is_traced_in(db, number, region)
    }
  }
}

pub fn Shelf.hand_out(edit self, number: Int, paper_id: Str) {
  edit puzzle = @puzzles.get(number) else panic("that puzzle isn't on this shelf")
  puzzle.holders.push(paper_id)
}

pub fn Shelf.holders(self, number: Int) -> List<Text> { @puzzles[number].holders }

pub fn Shelf.fresh_count(self, difficulty: Difficulty) -> Int {
  @puzzles.count((_, puzzle) => puzzle.difficulty == difficulty and puzzle.holders.is_empty())
}

pub fn Shelf.used_count(self, difficulty: Difficulty) -> Int {
  @puzzles.count((_, puzzle) => puzzle.difficulty == difficulty and not puzzle.holders.is_empty())
}

spec fn has_history_of(db: State, number: Int, puzzle: Shelved) -> Bool {
  are_holders(db, number, puzzle.holders) and every region: Text {
    puzzle.traces.has(region) == is_traced_in(db, number, region)
  }
}
