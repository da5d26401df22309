// Chooses a puzzle for each date, out of those that a paper may have.
import ../share/ordering { Difficulty }

// A puzzle that no paper has had is fresh.
pub data Candidate { number: Int, difficulty: Difficulty, paper_count: Size }

// Gives each difficulty in turn the most used puzzle that's left, since that one is open to the
// fewest other papers. Of those that tie, it takes the first. A date that wants none gets none.
pub fn choose(candidates: [Candidate], wanted: [Difficulty?]) -> List<Candidate?> {
  claim result.size == wanted.size

  // Each pick is a candidate of the right difficulty, and no number comes twice.
  claim every i in 0..result.size {
    if result[i] is some(pick) {
      candidates.has(pick)
        and pick.difficulty == wanted[i]
        and not is_picked(result, i, pick.number)
    }
  }

  // A date goes unfilled only if earlier dates have taken every candidate that suits it, and gets a
  // fresh puzzle only if they've taken every used one.
  claim every i in 0..result.size {
    every other in candidates {
      if other.difficulty == wanted[i] and not is_picked(result, i, other.number) {
        result[i] is some(pick) and pick.paper_count >= other.paper_count
      }
    }
  }

  ranked = candidates.sorted_by(candidate => -candidate.paper_count)
  var picks = List<Candidate?>(), taken = Set<Int>()
  for wish in wanted {
    invariant every number: Int { taken.has(number) == is_picked(picks, picks.size, number) }

    best = if wish is some(difficulty) {
      ranked.first_where(it => it.difficulty == difficulty and not taken.has(it.number))
    } else {
      none
    }

    if best is some(candidate) { _ = taken.add(candidate.number) }
    picks.push(best)
  }

  picks
}

// Whether one of the first `count` picks has this number.
spec fn is_picked(picks: [Candidate?], count: Int, number: Int) -> Bool {
  any i in 0..count { picks.get(i) is some(some(pick)) and pick.number == number }
}
