// The main rule, that a puzzle is kept away from papers that share readers.
part of state

// These hold of all the rows. It takes two, since either a new placement or a paper's new region
// could break the rule.
fn guard_listed_regions(before: State, after: State, edit checks: Checks) {
  kept_new_puzzles_apart = checks.keeps_rule(
    "no puzzle goes to two papers that share a region",
    places_apart(before, after),
  )
  proved require kept_new_puzzles_apart

  kept_new_regions_apart = checks.keeps_rule(
    "papers with a puzzle in common share no region",
    lists_regions_apart(before, after),
  )
  proved require kept_new_regions_apart
}

fn guard_moves(before: State, after: State, edit tx: Tx) {
  // This isn't an invariant, since a puzzle stays where it is when a paper begins moving into a
  // region.
  kept_apart_counting_moves = tx.keeps_rule(
    "no puzzle goes to two papers that are about to share readers",
    places_apart_counting_moves(before, after),
  )
  proved require kept_apart_counting_moves
}

fn places_apart(before: State, after: State) -> Bool {
  all_new_placements(before, after, key => readership.is_kept_apart(after, key))
}

fn lists_regions_apart(before: State, after: State) -> Bool {
  after.papers.all_changes(before.papers, (paper_id, _, _) => {
    readership.first_clash(after, paper_id) is none
  })
}

fn places_apart_counting_moves(before: State, after: State) -> Bool {
  all_new_placements(before, after, key => {
    // A region that they already share is left to `places_apart`.
    readership.is_kept_apart_counting_moves(after, key) or not readership.is_kept_apart(after, key)
  })
}
