// A slow, plain model of the desk, written from SPEC.md and NOTES.md. It calls none of the server's
// code. Papers, kinds and runs go by their positions, and dates count from a scene's first day.
import ../share/ordering { Difficulty }
import ./records { RunStatus }
import ./stock { Level }

pub data Territory { regions: List<Text>, moving_into: List<Text> = [] }
pub data Puzzle { number: Int, kind: Int, difficulty: Difficulty, is_retired: Bool = false }
pub data Day { date: Int, difficulty: Difficulty, puzzle: Int? = none }
pub data Run { paper: Int, kind: Int, days: List<Day>, status: RunStatus = :waiting }
pub data Proposal { run: Int, passed_over: List<Int>, days: List<Day> }

// The paper dropped the region while it had the puzzle.
pub data Departure { paper: Int, number: Int, region: Text }

// A date to check. `others` are the papers with the same readers that have its puzzle too.
pub data Trouble { date: Int, is_retired: Bool, others: List<Int> }

pub data Model {
  papers: List<Territory>,
  puzzles: List<Puzzle> = [],
  runs: List<Run> = [],
  departures: List<Departure> = [],
  today: Int = 0,
}

pub type Change =
  | order(Run)
  | confirm(Proposal)
  | cancel(run: Int)
  | decline(run: Int)
  | catalog(Puzzle)
  | set_retired(number: Int, is_retired: Bool)
  | move(paper: Int, territory: Territory)

// Returns false, and changes nothing, if the desk should refuse.
pub fn Model.apply(edit self, change: Change) -> Bool {
  match change {
    :order(run) => {
      if run.days[0].date < @today or @runs.any(earlier => run.repeats(earlier)) { return false }
      @runs.push(run)
    }
    :confirm(shown) => {
      if shown.days.is_empty() or shown != @propose(shown.run, shown.passed_over) { return false }
      _ = @confirm(shown.run, shown.passed_over)
    }
    :cancel(run) | :decline(run) => {
      if @runs[run].status is not :waiting { return false }
      @runs[run].status = if change is :cancel(_) { :canceled } else { :declined }
    }
    :catalog(puzzle) => {
      if @puzzles.any(it => it.number == puzzle.number) { return false }
      @puzzles.push(puzzle)
    }
    :set_retired(number, is_retired) => {
      at = @puzzles.find_where(it => it.number == number) else return false
      @puzzles[at].is_retired = is_retired
    }
    :move(paper, territory) => {
      if @would_clash(paper, territory.regions) { return false }
      dropped = @papers[paper].regions.filter(region => not territory.regions.has(region))
      for number in @puzzles.map(it => it.number).filter(it => @holders(it).has(paper)) {
        for region in dropped { @departures.push(Departure { paper, number, region }) }
      }

      @papers[paper] = territory
    }
  }

  true
}

pub fn Model.propose(self, run: Int, passed_over: [Int]) -> Proposal {
  var trial = copy self
  Proposal { run, passed_over, days: trial.confirm(run, passed_over) }
}

// Whether one of these puzzles could go on a date of the run.
pub fn Model.could_have(self, run: Int, day: Day, numbers: [Int]) -> Bool {
  @in_stock(@runs[run].kind, day.difficulty)
    .any(number => numbers.has(number) and @may_have(@runs[run].paper, number))
}

// The papers that have had a puzzle.
pub fn Model.holders(self, number: Int) -> List<Int> {
  @runs.filter(run => run.days.any(day => day.puzzle == number)).map(run => run.paper).sorted()
}

// The runs that need the editor, nearest date first.
pub fn Model.queue(self) -> List<Int> {
  var found = List<(Int, Int, Int)>()
  for i, run in @runs {
    next = run.days.first_where(day => run.is_live() and day.is_open(@today))
    if next is not none or run.status is :waiting {
      found.push((next?.date else run.days[0].date, run.paper, i))
    }
  }

  found.sorted().map(entry => entry.2)
}

pub fn Model.troubles(self, run: Int) -> List<Trouble> {
  paper = @runs[run].paper
  var found = List<Trouble>()
  for day in @runs[run].days {
    number = day.puzzle else continue
    is_retired = @puzzles.any(it => it.number == number and it.is_retired)
    others = @holders(number)
      .filter(other => other != paper and meet(@readers(paper, number), @readers(other, number)))
    if day.date >= @today and (is_retired or not others.is_empty()) {
      found.push(Trouble { date: day.date, is_retired, others })
    }
  }

  found
}

// The runs that have a date to check, nearest first.
pub fn Model.runs_to_check(self) -> List<Int> {
  var found = List<(Int, Int, Int)>()
  for i, run in @runs {
    if @troubles(i).first() is some(nearest) { found.push((nearest.date, run.paper, i)) }
  }

  found.sorted().map(entry => entry.2)
}

// Confirms every open run on a copy of the desk, and counts what's left.
pub fn Model.forecast(self, kind: Int, difficulty: Difficulty, reserve: Int) -> Level {
  var later = copy self, shortfall = 0
  for run in @queue() {
    if @runs[run].kind != kind { continue }
    shortfall += later.confirm(run, [])
      .count(day => day.difficulty == difficulty and day.puzzle is none)
  }

  numbers = @in_stock(kind, difficulty)
  fresh = numbers.count(number => @holders(number).is_empty())
  fresh_left = numbers.count(number => later.holders(number).is_empty())
  Level {
    difficulty,
    fresh,
    fresh_left,
    reusable: numbers.size - fresh,
    shortfall,
    health: if shortfall > 0 { :short } else if fresh_left < reserve { :low } else { :ample },
  }
}

// Fills a run's open dates in order, and returns them.
fn Model.confirm(edit self, at: Int, passed_over: [Int]) -> List<Day> {
  run = copy @runs[at]
  var filled = List<Day>()
  for i, day in run.days {
    if not run.is_live() or not day.is_open(@today) { continue }
    allowed = @in_stock(run.kind, day.difficulty)
      .filter(number => not passed_over.has(number) and @may_have(run.paper, number))
    best = copy allowed.min_by(number => (-@holders(number).size, number))
    @runs[at].days[i].puzzle = best
    @runs[at].status = :confirmed
    filled.push(@runs[at].days[i])
  }

  filled
}

fn Model.in_stock(self, kind: Int, difficulty: Difficulty) -> List<Int> {
  @puzzles
    .filter(it => it.kind == kind and it.difficulty == difficulty and not it.is_retired)
    .map(it => it.number)
}

fn Model.may_have(self, paper: Int, number: Int) -> Bool {
  @holders(number)
    .all(holder => holder != paper and not meet(@papers[paper].reach(), @readers(holder, number)))
}

fn Model.readers(self, paper: Int, number: Int) -> List<Text> {
  @papers[paper].reach() + @dropped(paper, number)
}

fn Model.dropped(self, paper: Int, number: Int) -> List<Text> {
  @departures.filter(it => (it.paper, it.number) == (paper, number)).map(it => it.region)
}

// Whether the paper has a puzzle that another paper has had in one of these regions.
fn Model.would_clash(self, paper: Int, regions: [Text]) -> Bool {
  @puzzles.any(puzzle => {
    holders = @holders(puzzle.number)
    holders.has(paper) and holders.any(other => {
      other != paper and meet(regions, @papers[other].regions + @dropped(other, puzzle.number))
    })
  })
}

fn Territory.reach(self) -> List<Text> { @regions + @moving_into }
fn meet(these: [Text], those: [Text]) -> Bool { these.any(region => those.has(region)) }
fn Day.is_open(self, today: Int) -> Bool { @date >= today and @puzzle is none }
fn Run.is_live(self) -> Bool { @status is :waiting | :confirmed }

fn Run.repeats(self, earlier: Run) -> Bool {
  earlier.is_live()
    and (earlier.paper, earlier.kind) == (@paper, @kind)
    and @days.any(
      day => earlier.days.any(it => (it.date, it.difficulty) == (day.date, day.difficulty))
    )
}
