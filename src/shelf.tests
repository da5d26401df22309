// Compares the whole server with a slow, plain model of the brief, over generated orders and moves.
import server/scenarios
import ./account { signed_in }
import ./catalog { add_puzzles }
import ./kinds { add_kind }
import ./main { play }
import ./office { Newsroom, daily }
import ./papers { add_paper, set_regions }

type PaperIndex = Int where 0 <= it <= 3
type Place = Int where 0 <= it <= 3
type Step = order(PaperIndex, Difficulty, Difficulty) | move(PaperIndex, Place, Place)
type Steps = List<Step> where it.size <= 14

const places: List<Text> = ["Tokyo", "Chiba", "Osaka", "Nara"]

// Puzzles 1 to 4 are easy, 5 and 6 are medium, and 7 is hard.
const difficulties: List<Difficulty> = [:easy, :easy, :easy, :easy, :medium, :medium, :hard]

// Both lists have an item for each paper.
data Model { regions: List<List<Text>>, puzzles: List<List<Int>> }

fn Model.is_sound(self) -> Bool {
  for one in 0..4 {
    if Set.of(@puzzles[one]).size != @puzzles[one].size { return false }
    for other in 0..one {
      share_readers = @regions[one].any(region => @regions[other].has(region))
      if share_readers and @puzzles[one].any(number => @puzzles[other].has(number)) { return false }
    }
  }

  true
}

// Tries each puzzle, most used first, and keeps the first that breaks no rule.
fn Model.fill(edit self, paper: PaperIndex, difficulty: Difficulty) -> Int? {
  for number in [1, 2, 3, 4, 5, 6, 7].sorted_by(it => -@puzzles.count(had => had.has(it))) {
    @puzzles[paper].push(number)
    if difficulties[number - 1] == difficulty and @is_sound() { return number }
    _ = @puzzles[paper].pop()
  }

  none
}

// Returns false, and changes nothing, if the move would break a rule.
fn Model.move(edit self, paper: PaperIndex, take circulation: List<Text>) -> Bool {
  previous = replace(edit @regions[paper], circulation)
  if @is_sound() { return true }
  @regions[paper] = previous
  false
}

test "clients get the puzzles that a plain model gives them" (steps: Steps) with scenarios {
  set_time_limit(5m)
  play(() => {
    editor = signed_in("admin")
    sudoku = add_kind(editor, "Sudoku")
    for i, difficulty in difficulties { add_puzzles(editor, "{i + 1}", sudoku, difficulty) }
    var model = Model {
      regions: [["Tokyo"], ["Tokyo", "Chiba"], ["Chiba"], ["Osaka"]],
      puzzles: [[], [], [], []],
    }

    rooms = List.filled_by(4, i => Newsroom {
      id: add_paper(editor, "Paper {i}", model.regions[i]),
      client: editor,
    })

    for i, step in steps {
      match step {
        :order(paper, first, second) => {
          expected = [model.fill(paper, first), model.fill(paper, second)]
          expect rooms[paper].supply(editor, sudoku, daily(2 + 2 * i, [first, second])) == expected
        }
        :move(paper, one, other) => {
          circulation: List<Text> = [places[one], places[other]]
          is_refused =
            set_regions(editor, rooms[paper].id, circulation) fails e and e.kind is :invalid
          expect model.move(paper, circulation) != is_refused
        }
      }
    }
  })
}
