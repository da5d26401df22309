// Which puzzles a paper may have, as the brief puts it. This reads only the saved rows, and calls
// none of the code that makes a proposal.
import ../share/ordering { Difficulty }
import ./readership_rules
import ./saved_rows { has_had }
import ./state { State }

pub spec fn is_fresh(db: State, number: Int) -> Bool {
  every paper_id: Text { not has_had(db, paper_id, number) }
}

pub spec fn is_in_stock(db: State, number: Int, kind_id: Text, difficulty: Difficulty) -> Bool {
  db.puzzles.row(number) is some(puzzle)
    and puzzle.kind_id == kind_id
    and puzzle.difficulty == difficulty
    and not puzzle.is_retired
}

pub spec fn is_new_to_readers(db: State, number: Int, paper_id: Text) -> Bool {
  key = (number, paper_id)

  // A paper only has traces of puzzles that it has had, but a proof starts from any rows at all.
  not has_had(db, paper_id, number)
    and not readership_rules.reaches_a_trace_of(db, key, paper_id)
    and readership_rules.is_clear_counting_moves(db, key)
}
