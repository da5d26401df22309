// Compares the whole server with the plain model, over generated days at the desk.
import random
import test_tabs
import server/scenarios { wait }
import ../share/ordering { Difficulty }
import ./main { play }
import ./testing/accounts { signed_in }
import ./testing/model { Day, Proposal, Puzzle, Replacement, Run, Territory }
import ./testing/twins { Twins }

type Step =
  | order
  | supply
  | review
  | pass_over
  | choose
  | clear_choice
  | confirm
  | cancel
  | decline
  | catalog
  | retire
  | restore
  | move
  | move_into
  | end_moves
  | leave_regions
  | pick
  | recall
  | pass_over_replacement
  | replace
  | drop
  | tick_off
  | sleep

// The seed chooses each step's details, out of the runs and proposals that there are by then.
type Steps = List<Step> where it.size <= 20

const places: List<Text> = ["Tokyo", "Chiba", "Osaka", "Nara"]

// `regions` are those that the paper listed or was moving into when it got the puzzle.
data Delivery { number: Int, paper: Int, regions: List<Text> }

// `screens` and `replacing` have the proposals that the editor has open, which may be out of date.
data Shift {
  twins: Twins,
  dice: random.Rng,
  screens: List<Proposal> = [],
  replacing: List<Replacement> = [],
  deliveries: List<Delivery> = [],
}

// No region's readers are sent a puzzle twice. This goes by where each paper was at the time, and
// not by the model's rules, which could share a mistake with the server's.
fn Shift.check_deliveries(edit self) {
  for run in @twins.model.runs {
    territory = copy @twins.model.papers[run.paper]
    regions = territory.regions + territory.moving_into
    for number in run.days.filter_map(day => day.puzzle) {
      earlier = @deliveries.filter(it => it.number == number)
      if earlier.any(it => it.paper == run.paper) { continue }
      expect not earlier.any(it => it.regions.any(region => regions.has(region)))
      @deliveries.push(Delivery { number, paper: run.paper, regions })
    }
  }
}

fn Shift.perform(edit self, step: Step) {
  match step {
    :order => @order()
    :supply => {
      @order()
      if @twins.model.runs.is_empty() { return }
      shown = @twins.propose(@twins.model.runs.size - 1, [])
      @twins.apply(:confirm(shown))
    }
    :review => if @any_run() is some(run) { @screens.push(@twins.propose(run, [])) }
    :pass_over => if @screens.pop() is some(shown) and not shown.days.is_empty() {
      unwanted = shown.days[@dice.below(shown.days.size)].puzzle else @any_number()
      @screens.push(
        @twins.propose(shown.run, shown.passed_over + [unwanted], choices: shown.choices)
      )
    }
    :choose => if @screens.pop() is some(shown) {
      // It's usually a puzzle that's labeled for the date, whether or not it's eligible.
      run = copy @twins.model.runs[shown.run]
      day = copy run.days[@dice.below(run.days.size)]
      suited = @twins.model.puzzles
        .filter(it => (it.kind, it.difficulty) == (run.kind, day.difficulty))
        .map(it => it.number)
      number = copy suited.get(@dice.below(suited.size + 1)) else @any_number()
      @screens.push(@twins.choose(shown, day.date, number))
    }
    :clear_choice => if @screens.pop() is some(shown) {
      var choices = copy shown.choices
      if choices.keys().first() is some(date) { _ = choices.swap_remove(date) }
      @screens.push(@twins.propose(shown.run, shown.passed_over, choices: choices))
    }
    :confirm => if @screens.pop() is some(shown) { @twins.apply(:confirm(shown)) }
    :cancel => if @any_run() is some(run) { @twins.apply(:cancel(run)) }
    :decline => if @any_run() is some(run) { @twins.apply(:decline(run)) }
    :catalog => {
      puzzle = Puzzle { number: @any_number(), kind: @any_kind(), difficulty: @any_difficulty() }
      @twins.apply(:catalog(puzzle))
    }
    :retire | :restore => {
      number = @any_number()
      @twins.apply(:set_retired(number, step is :retire))
    }
    :move => {
      (paper, territory) = (@dice.below(4), Territory { regions: [@any_place(), @any_place()] })
      @twins.apply(:move(paper, territory))
    }
    :move_into => {
      (paper, place) = (@dice.below(4), @any_place())
      territory = Territory { ..@twins.model.papers[paper], moving_into: [place] }
      @twins.apply(:move(paper, territory))
    }
    :end_moves => for paper in 0..4 {
      territory = Territory { regions: @twins.model.papers[paper].regions }
      @twins.apply(:move(paper, territory))
    }
    :leave_regions => {
      // The paper keeps one region, and half the time is put down as moving back into the rest.
      paper = @dice.below(4)
      listed = copy @twins.model.papers[paper].regions
      kept = copy listed[@dice.below(listed.size)]
      moving_into = if @dice.below(2) == 0 { listed.filter(it => it != kept) } else { [] }
      @twins.apply(:move(paper, Territory { regions: [kept], moving_into }))
    }
    :pick => if @some_dates() is some((run, dates)) {
      @replacing.push(@twins.propose_replacing(:picked(run, dates), []))
    }
    :recall => {
      // It's usually a puzzle that's on a date, and it's usually retired first.
      in_use = @twins.model.runs.flat_map(run => run.days.filter_map(day => day.puzzle))
      number = copy in_use.get(@dice.below(in_use.size + 1)) else @any_number()
      if @dice.below(4) > 0 { @twins.apply(:set_retired(number, true)) }
      @replacing.push(@twins.propose_replacing(:retired(number), []))
    }
    :pass_over_replacement => if @replacing.pop() is some(shown) and not shown.swaps.is_empty() {
      unwanted = shown.swaps[@dice.below(shown.swaps.size)].new_puzzle else @any_number()
      @replacing.push(@twins.propose_replacing(shown.scope, shown.passed_over + [unwanted]))
    }
    :replace => if @replacing.pop() is some(shown) { @twins.apply(:replace(shown)) }
    :drop => if @some_dates() is some((run, dates)) {
      is_by_client = @dice.below(2) == 0
      @twins.apply(:drop(run, dates, is_by_client))
    }
    :tick_off => {
      papers = [0, 1, 2, 3].filter(paper => not @twins.model.notices(paper).is_empty())
      if papers.is_empty() { return }
      paper = papers[@dice.below(papers.size)]
      seen = @most_of(@twins.model.notices(paper))
      @twins.apply(:tick_off(paper, seen))
    }
    :sleep => {
      wait(24h)
      @twins.editor = signed_in("admin")
      @twins.clients = List.filled_by(4, i => signed_in("client{i}"))
      @twins.model.today += 1
    }
  }
}

// It may start yesterday, or repeat a date, and is then refused.
fn Shift.order(edit self) {
  first = @twins.model.today + @dice.below(7) - 1
  var days = List<Day>()
  for i in 0..=@dice.below(3) {
    days.push(Day { date: first + i, difficulty: @any_difficulty() })
  }

  run = Run { paper: @dice.below(4), kind: @any_kind(), days }
  @twins.apply(:order(run))
}

// Three times in four, it's one that needs the editor.
fn Shift.any_run(edit self) -> Int? {
  (queue, count) = (@twins.model.queue(), @twins.model.runs.size)
  if not queue.is_empty() and @dice.below(4) > 0 { return queue[@dice.below(queue.size)] }
  if count > 0 { @dice.below(count) } else { none }
}

// Dates of one of the last four runs, which may be unfilled, dropped, or no longer to come.
fn Shift.some_dates(edit self) -> (Int, List<Int>)? {
  count = @twins.model.runs.size
  if count == 0 { return none }
  run = count - 1 - @dice.below(min(count, 4))
  dates = @twins.model.runs[run].days.map(day => day.date)
  (run, @most_of(dates))
}

fn Shift.most_of(edit self, take items: List<Int>) -> List<Int> {
  var kept = List<Int>()
  for item in items {
    if @dice.below(4) > 0 { kept.push(item) }
  }

  kept
}

// These two lean one way, so that runs often want the same puzzles.
fn Shift.any_kind(edit self) -> Int { [0, 0, 1][@dice.below(3)] }

fn Shift.any_difficulty(edit self) -> Difficulty {
  [Difficulty.easy, :easy, :medium, :hard][@dice.below(4)]
}

fn Shift.any_number(edit self) -> Int { 1 + @dice.below(20) }
fn Shift.any_place(edit self) -> Text { places[@dice.below(places.size)] }

fn check_against_model(steps: [Step], seed: u64) {
  play(() => {
    var shift = Shift { twins: Twins(), dice: random.new(seed) }
    for step in steps {
      shift.perform(step)
      shift.twins.check_agreement()
      shift.check_deliveries()
    }

    shift.twins.check_maps()
    shift.twins.check_desk_and_runs()
    for shown in shift.screens {
      if not shown.choices.is_empty() { shift.twins.check_choices(shown) }
    }

    for run in shift.twins.model.queue() {
      // Most of the catalog is passed over, whether or not it suits the run.
      var unwanted = List<Int>()
      for number in 1..=20 {
        if shift.dice.below(4) > 0 { unwanted.push(number) }
      }

      shift.twins.check_unfilled(run, unwanted)
    }
  })
}

test "clients get the puzzles that a plain model gives them" (steps: Steps, seed: u64)
    with scenarios, test_tabs {
  set_time_limit(5m)
  check_against_model(steps, seed)
}

// Generated lists are mostly short, and seldom use up the stock or come back to an unfilled date.
test "the desk agrees with the model through a busy week" (seed: u64) with scenarios, test_tabs {
  set_time_limit(5m)
  day: List<Step> = [
    :supply, :order, :order, :review, :pass_over, :confirm, :review, :retire, :move_into, :supply,
    :confirm, :catalog, :catalog, :restore, :review, :confirm, :review, :cancel, :move, :confirm,
    :decline, :leave_regions, :review, :sleep, :confirm,
  ]

  check_against_model(List.filled_by(5 * day.size, i => day[i % day.size]), seed)
}

test "the desk agrees with the model through days of replacing and dropping" (seed: u64)
    with scenarios, test_tabs {
  set_time_limit(5m)
  day: List<Step> = [
    :catalog, :supply, :supply, :move_into, :pick, :pass_over_replacement, :replace, :drop, :recall,
    :replace, :tick_off, :review, :pick, :confirm, :drop, :replace, :move, :recall, :sleep,
    :replace, :tick_off,
  ]

  check_against_model(List.filled_by(4 * day.size, i => day[i % day.size]), seed)
}

test "the desk agrees with the model through days of moving in and leaving again" (seed: u64)
    with scenarios, test_tabs {
  set_time_limit(5m)
  day: List<Step> = [
    :move_into, :move_into, :supply, :supply, :pick, :replace, :order, :end_moves, :supply, :review,
    :choose, :confirm, :move, :catalog, :sleep,
  ]

  check_against_model(List.filled_by(3 * day.size, i => day[i % day.size]), seed)
}

// Each day leaves one screen open, so its choices are out of date by the end.
test "the desk agrees with the model through days of choosing" (seed: u64)
    with scenarios, test_tabs {
  set_time_limit(5m)
  day: List<Step> = [
    :catalog, :order, :order, :review, :choose, :pass_over, :choose, :choose, :confirm, :order,
    :review, :choose, :choose, :supply, :retire, :choose, :clear_choice, :move_into, :confirm,
    :order, :review, :choose, :choose, :drop, :sleep, :choose,
  ]

  check_against_model(List.filled_by(3 * day.size, i => day[i % day.size]), seed)
}
