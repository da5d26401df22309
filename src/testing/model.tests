// A slow, plain model of the desk, written from SPEC.md and NOTES.md. It calls none of the server's
// code. Papers, kinds and runs go by their positions, and dates count from a scene's first day.
import ../../share/ordering { Difficulty }
import ../records { RunStatus }
import ../stock { Level }

pub data Territory { regions: List<Text>, moving_into: List<Text> = [] }
pub data Puzzle { number: Int, kind: Int, difficulty: Difficulty, is_retired: Bool = false }
pub data Day { date: Int, difficulty: Difficulty, puzzle: Int? = none, is_dropped: Bool = false }
pub data Run { paper: Int, kind: Int, days: List<Day>, status: RunStatus = :waiting }

// `choices` has the editor's own puzzles, by date.
pub data Proposal { run: Int, passed_over: List<Int>, choices: Map<Int, Int>, days: List<Day> }

// The paper left the region while it had the puzzle, or was moving into it when it got that.
pub data Trace { paper: Int, number: Int, region: Text }

pub type Scope = picked(run: Int, dates: List<Int>) | retired(number: Int)

// `day` is as it was before. `holders` are the papers that had the new puzzle by then.
pub data Swap { run: Int, day: Day, new_puzzle: Int?, holders: List<Int>, is_passed_over: Bool }
pub data Replacement { scope: Scope, passed_over: List<Int>, swaps: List<Swap> }

// Someone has replaced or dropped a date. One that an editor made is also a notice.
pub data Revision { run: Int, was: Day, now: Day, is_by_client: Bool, ticked_off_on: Int? = none }

// A date to check. `others` are the papers with the same readers that have its puzzle too.
pub data Trouble { date: Int, is_retired: Bool, others: List<Int> }

pub data Model {
  papers: List<Territory>,
  puzzles: List<Puzzle> = [],
  runs: List<Run> = [],
  traces: List<Trace> = [],
  revisions: List<Revision> = [],
  today: Int = 0,
}

pub type Change =
  | order(Run)
  | confirm(Proposal)
  | cancel(run: Int)
  | decline(run: Int)
  | catalog(Puzzle)
  | set_retired(number: Int, is_retired: Bool)
  | move(paper: Int, territory: Territory)
  | replace(Replacement)
  | drop(run: Int, dates: List<Int>, is_by_client: Bool)
  | tick_off(paper: Int, revisions: List<Int>)

// Returns false, and changes nothing, if the desk should refuse.
pub fn Model.apply(edit self, change: Change) -> Bool {
  match change {
    :order(run) => {
      if run.days[0].date < @today or @runs.any(earlier => run.repeats(earlier)) { return false }
      @runs.push(run)
    }
    :confirm(shown) => {
      current = @propose(shown.run, shown.passed_over, choices: shown.choices)
      if shown.days.is_empty() or shown != current { return false }
      _ = @confirm(shown.run, shown.passed_over, shown.choices)
    }
    :cancel(run) | :decline(run) => {
      if @runs[run].status is not :waiting { return false }
      @runs[run].status = if change is :cancel(_) { :canceled } else { :declined }
    }
    :catalog(puzzle) => {
      if @puzzles.any(it => it.number == puzzle.number) { return false }
      @puzzles.push(puzzle)
    }
    :set_retired(number, is_retired) => {
      at = @puzzles.find_where(it => it.number == number) else return false
      @puzzles[at].is_retired = is_retired
    }
    :move(paper, territory) => {
      if @would_clash(paper, territory.regions) { return false }
      left = @papers[paper].regions.filter(region => not territory.regions.has(region))
      for number in @puzzles.map(it => it.number).filter(it => @holders(it).has(paper)) {
        for region in left { @traces.push(Trace { paper, number, region }) }
      }

      @papers[paper] = territory
    }
    :replace(shown) => {
      current = @propose_replacing(shown.scope, shown.passed_over)
      if shown.swaps.is_empty() or shown.decided() != current.decided() { return false }
      _ = @replace(shown.scope, shown.passed_over)
    }
    :drop(run, dates, is_by_client) => {
      days = @runs[run].days.filter(
        day => dates.has(day.date) and day.date > @today and not day.is_dropped
      )
      if @runs[run].status is not :confirmed or days.is_empty() or days.size != Set.of(dates).size {
        return false
      }

      for day in days {
        @revise(run, day, Day { ..day, puzzle: none, is_dropped: true }, is_by_client)
      }
    }
    :tick_off(_, revisions) => for at in revisions {
      if @revisions[at].ticked_off_on is none { @revisions[at].ticked_off_on = @today }
    }
  }

  true
}

pub fn Model.propose(
  self,
  run: Int,
  passed_over: [Int],
  choices: Map<Int, Int> = Map(),
) -> Proposal {
  var trial = copy self
  Proposal { run, passed_over, choices, days: trial.confirm(run, passed_over, choices) }
}

// Whether the date would have the puzzle if that were chosen too, and no other would lose its own.
pub fn Model.may_choose(self, shown: Proposal, date: Int, number: Int) -> Bool {
  var choices = copy shown.choices
  choices[date] = number
  before = @propose(shown.run, shown.passed_over, choices: shown.choices)
  after = @propose(shown.run, shown.passed_over, choices: choices)
  after.chosen_dates().has(date) and before.chosen_dates().all(it => after.chosen_dates().has(it))
}

pub fn Proposal.chosen_dates(self) -> List<Int> {
  @days
    .filter(day => day.puzzle is not none and day.puzzle == @choices.get(day.date))
    .map(day => day.date)
}

pub fn Model.propose_replacing(self, scope: Scope, passed_over: [Int]) -> Replacement {
  var trial = copy self
  Replacement { scope, passed_over, swaps: trial.replace(scope, passed_over) }
}

// The positions of the paper's open notices, earliest date first and then oldest.
pub fn Model.notices(self, paper: Int) -> List<Int> {
  var found = List<(Int, Int)>()
  for i, it in @revisions {
    if @runs[it.run].paper == paper and not it.is_by_client and it.ticked_off_on is none {
      found.push((it.was.date, i))
    }
  }

  found.sorted().map(entry => entry.1)
}

// Whether one of these puzzles could go on a date of the run.
pub fn Model.could_have(self, run: Int, day: Day, numbers: [Int]) -> Bool {
  @in_stock(@runs[run].kind, day.difficulty)
    .any(number => numbers.has(number) and @may_have(@runs[run].paper, number))
}

// The papers that have had a puzzle.
pub fn Model.holders(self, number: Int) -> List<Int> {
  have_it = @runs.filter(run => run.days.any(day => day.puzzle == number)).map(run => run.paper)
  had_it = @revisions.filter(it => it.was.puzzle == number).map(it => @runs[it.run].paper)
  (have_it + had_it).sorted()
}

// The runs that need the editor, nearest date first.
pub fn Model.queue(self) -> List<Int> {
  var found = List<(Int, Int, Int)>()
  for i, run in @runs {
    next = run.days.first_where(day => run.is_live() and day.is_open(@today))
    if next is not none or run.status is :waiting {
      found.push((next?.date else run.days[0].date, run.paper, i))
    }
  }

  found.sorted().map(entry => entry.2)
}

pub fn Model.troubles(self, run: Int) -> List<Trouble> {
  paper = @runs[run].paper
  var found = List<Trouble>()
  for day in @runs[run].days {
    number = day.puzzle else continue
    is_retired = @puzzles.any(it => it.number == number and it.is_retired)
    others = @holders(number)
      .filter(other => other != paper and meet(@readers(paper, number), @readers(other, number)))
      .filter(other => not @knew_in_time(other, number))
    if day.date >= @today and (is_retired or not others.is_empty()) {
      found.push(Trouble { date: day.date, is_retired, others })
    }
  }

  found
}

// The runs that have a date to check, nearest first.
pub fn Model.runs_to_check(self) -> List<Int> {
  var found = List<(Int, Int, Int)>()
  for i, run in @runs {
    if @troubles(i).first() is some(nearest) { found.push((nearest.date, run.paper, i)) }
  }

  found.sorted().map(entry => entry.2)
}

// Confirms every open run on a copy of the desk, and counts what's left.
pub fn Model.forecast(self, kind: Int, difficulty: Difficulty, reserve: Int) -> Level {
  var later = copy self, shortfall = 0
  for run in @queue() {
    if @runs[run].kind != kind { continue }
    shortfall += later.confirm(run, [], Map())
      .count(day => day.difficulty == difficulty and day.puzzle is none)
  }

  numbers = @in_stock(kind, difficulty)
  fresh = numbers.count(number => @holders(number).is_empty())
  fresh_left = numbers.count(number => later.holders(number).is_empty())
  Level {
    difficulty,
    fresh,
    fresh_left,
    reusable: numbers.size - fresh,
    shortfall,
    health: if shortfall > 0 { :short } else if fresh_left < reserve { :low } else { :ample },
  }
}

// Gives a run's open dates the choices that they can have, fills the rest in order, and returns
// all.
fn Model.confirm(edit self, at: Int, passed_over: [Int], choices: Map<Int, Int>) -> List<Day> {
  run = copy @runs[at]
  for i, day in run.days {
    if not run.is_live() or not day.is_open(@today) { continue }
    if choices.get(day.date) is some(number) and @could_have(at, day, [number]) {
      @runs[at].days[i].puzzle = number
    }
  }

  var filled = List<Day>()
  for i, day in run.days {
    if not run.is_live() or not day.is_open(@today) { continue }
    if @runs[at].days[i].puzzle is none {
      @runs[at].days[i].puzzle = @best_for(run, day, passed_over)
    }

    @trace_move(run.paper, @runs[at].days[i].puzzle)
    @runs[at].status = :confirmed
    filled.push(@runs[at].days[i])
  }

  filled
}

// Replaces the dates one after another, nearest first and with ties as in the queue.
fn Model.replace(edit self, scope: Scope, passed_over: [Int]) -> List<Swap> {
  var wanted = List<(Int, Day)>(), swaps = List<Swap>()
  for i, run in @runs {
    for day in run.days {
      is_wanted = match scope {
        :picked(at, dates) => at == i and dates.has(day.date) and day.puzzle is not none
        :retired(number) =>
          day.puzzle == number and @puzzles.any(it => it.number == number and it.is_retired)
      }

      if is_wanted and day.date > @today { wanted.push((i, day)) }
    }
  }

  for (run, day) in wanted.sorted_by(((run, day)) => (day.date, @runs[run].paper, run)) {
    new_puzzle = @best_for(@runs[run], day, passed_over)
    swaps.push(Swap {
      run,
      day,
      new_puzzle,
      holders: new_puzzle.map(number => @holders(number)) else [],
      is_passed_over: new_puzzle is none and @could_have(run, day, passed_over),
    })

    @revise(run, day, Day { ..day, puzzle: new_puzzle }, false)
    @trace_move(@runs[run].paper, new_puzzle)
  }

  swaps
}

fn Model.trace_move(edit self, paper: Int, puzzle: Int?) {
  number = puzzle else return
  Territory { regions, moving_into } = copy @papers[paper]
  for region in moving_into {
    if not regions.has(region) { @traces.push(Trace { paper, number, region }) }
  }
}

fn Replacement.decided(self) -> List<(Int, Day, Int?)> {
  @swaps.map(it => (it.run, it.day, it.new_puzzle))
}

fn Model.revise(edit self, run: Int, was: Day, now: Day, is_by_client: Bool) {
  for edit day in @runs[run].days {
    if day.date == was.date { day = now }
  }

  @revisions.push(Revision { run, was, now, is_by_client })
}

// Whether the puzzle was withdrawn from the paper, and a client dropped its date, or its notice was
// ticked off before that came.
fn Model.knew_in_time(self, paper: Int, number: Int) -> Bool {
  gone = @revisions.first_where(it => it.was.puzzle == number and @runs[it.run].paper == paper)
    else return false
  @revisions.any(it => it.is_by_client and (it.run, it.was.date) == (gone.run, gone.was.date))
    or (gone.ticked_off_on is some(date) and date < gone.was.date)
}

fn Model.best_for(self, run: Run, day: Day, passed_over: [Int]) -> Int? {
  allowed = @in_stock(run.kind, day.difficulty)
    .filter(number => not passed_over.has(number) and @may_have(run.paper, number))
  copy allowed.min_by(number => (-@holders(number).size, number))
}

fn Model.in_stock(self, kind: Int, difficulty: Difficulty) -> List<Int> {
  @puzzles
    .filter(it => it.kind == kind and it.difficulty == difficulty and not it.is_retired)
    .map(it => it.number)
}

fn Model.may_have(self, paper: Int, number: Int) -> Bool {
  @holders(number)
    .all(holder => holder != paper and not meet(@papers[paper].reach(), @readers(holder, number)))
}

// The regions on a puzzle's map.
pub fn Model.map_of(self, number: Int) -> List<Text> {
  @holders(number).flat_map(paper => @papers[paper].regions + @traced(paper, number))
}

fn Model.readers(self, paper: Int, number: Int) -> List<Text> {
  @papers[paper].reach() + @traced(paper, number)
}

fn Model.traced(self, paper: Int, number: Int) -> List<Text> {
  @traces.filter(it => (it.paper, it.number) == (paper, number)).map(it => it.region)
}

// Whether the paper has a puzzle that another paper has had in one of these regions.
fn Model.would_clash(self, paper: Int, regions: [Text]) -> Bool {
  @puzzles.any(puzzle => {
    holders = @holders(puzzle.number)
    holders.has(paper) and holders.any(other => {
      other != paper and meet(regions, @papers[other].regions + @traced(other, puzzle.number))
    })
  })
}

fn Territory.reach(self) -> List<Text> { @regions + @moving_into }
fn meet(these: [Text], those: [Text]) -> Bool { these.any(region => those.has(region)) }
fn Day.is_open(self, today: Int) -> Bool { @date >= today and @puzzle is none and not @is_dropped }
fn Run.is_live(self) -> Bool { @status is :waiting | :confirmed }

fn Run.repeats(self, earlier: Run) -> Bool {
  earlier.is_live()
    and (earlier.paper, earlier.kind) == (@paper, @kind)
    and @days.any(
      day => earlier.days.any(
        it => not it.is_dropped and (it.date, it.difficulty) == (day.date, day.difficulty)
      )
    )
}
