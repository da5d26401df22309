fn numbers_for(candidates: [Candidate], wanted: [Difficulty?]) -> List<Int?> {
  choose(candidates, wanted).map(pick => pick?.number)
}

test "the most used puzzles go first, then fresh ones in order, and then there are none" {
  shelf = [
    Candidate { number: 1, difficulty: :easy, paper_count: 0 },
    Candidate { number: 2, difficulty: :easy, paper_count: 1 },
    Candidate { number: 3, difficulty: :hard, paper_count: 5 },
    Candidate { number: 4, difficulty: :easy, paper_count: 0 },
    Candidate { number: 5, difficulty: :easy, paper_count: 2 },
  ]

  expect numbers_for(shelf, [:easy, :easy, :easy, :easy, :easy]) == [5, 2, 1, 4, none]
  expect numbers_for(shelf, [:medium, :hard, :hard, :easy]) == [none, 3, none, 5]
  expect numbers_for(shelf, [:easy, none, :easy]) == [5, none, 2]
  expect numbers_for([], [:easy]) == [none]
  expect numbers_for(shelf, []).is_empty()
}
