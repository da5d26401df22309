// Compares the whole server with the plain model, over generated days at the desk.
import random
import test_tabs
import server/scenarios { wait }
import ./account { signed_in }
import ./main { play }
import ./model { Day, Proposal, Puzzle, Run, Territory }
import ./twins { Twins }

type Step =
  | order
  | supply
  | review
  | pass_over
  | confirm
  | cancel
  | decline
  | catalog
  | retire
  | restore
  | move
  | move_into
  | withdraw
  | sleep

// The seed chooses each step's details, out of the runs and proposals that there are by then.
type Steps = List<Step> where it.size <= 20

const places: List<Text> = ["Tokyo", "Chiba", "Osaka", "Nara"]

// `screens` has the proposals that the editor has open, which may be out of date.
data Shift { twins: Twins, dice: random.Rng, screens: List<Proposal> = [] }

fn Shift.perform(edit self, step: Step) {
  match step {
    :order => @order()
    :supply => {
      @order()
      if @twins.model.runs.is_empty() { return }
      shown = @twins.propose(@twins.model.runs.size - 1, [])
      @twins.apply(:confirm(shown))
    }
    :review => if @any_run() is some(run) { @screens.push(@twins.propose(run, [])) }
    :pass_over => if @screens.pop() is some(shown) and not shown.days.is_empty() {
      unwanted = shown.days[@dice.below(shown.days.size)].puzzle else @any_number()
      @screens.push(@twins.propose(shown.run, shown.passed_over + [unwanted]))
    }
    :confirm => if @screens.pop() is some(shown) { @twins.apply(:confirm(shown)) }
    :cancel => if @any_run() is some(run) { @twins.apply(:cancel(run)) }
    :decline => if @any_run() is some(run) { @twins.apply(:decline(run)) }
    :catalog => {
      puzzle = Puzzle { number: @any_number(), kind: @any_kind(), difficulty: @any_difficulty() }
      @twins.apply(:catalog(puzzle))
    }
    :retire | :restore => {
      number = @any_number()
      @twins.apply(:set_retired(number, step is :retire))
    }
    :move => {
      (paper, territory) = (@dice.below(4), Territory { regions: [@any_place(), @any_place()] })
      @twins.apply(:move(paper, territory))
    }
    :move_into => {
      (paper, place) = (@dice.below(4), @any_place())
      territory = Territory { ..@twins.model.papers[paper], moving_into: [place] }
      @twins.apply(:move(paper, territory))
    }
    :withdraw => {
      // The paper keeps one region, and half the time is put down as moving back into the rest.
      paper = @dice.below(4)
      listed = copy @twins.model.papers[paper].regions
      kept = copy listed[@dice.below(listed.size)]
      moving_into = if @dice.below(2) == 0 { listed.filter(it => it != kept) } else { [] }
      @twins.apply(:move(paper, Territory { regions: [kept], moving_into }))
    }
    :sleep => {
      wait(24h)
      @twins.editor = signed_in("admin")
      @twins.model.today += 1
    }
  }
}

// It may start yesterday, or repeat a date, and is then refused.
fn Shift.order(edit self) {
  first = @twins.model.today + @dice.below(7) - 1
  var days = List<Day>()
  for i in 0..=@dice.below(3) {
    days.push(Day { date: first + i, difficulty: @any_difficulty() })
  }

  run = Run { paper: @dice.below(4), kind: @any_kind(), days }
  @twins.apply(:order(run))
}

// Three times in four, it's one that needs the editor.
fn Shift.any_run(edit self) -> Int? {
  (queue, count) = (@twins.model.queue(), @twins.model.runs.size)
  if not queue.is_empty() and @dice.below(4) > 0 { return queue[@dice.below(queue.size)] }
  if count > 0 { @dice.below(count) } else { none }
}

// These two lean one way, so that runs often want the same puzzles.
fn Shift.any_kind(edit self) -> Int { [0, 0, 1][@dice.below(3)] }

fn Shift.any_difficulty(edit self) -> Difficulty {
  [Difficulty.easy, :easy, :medium, :hard][@dice.below(4)]
}

fn Shift.any_number(edit self) -> Int { 1 + @dice.below(20) }
fn Shift.any_place(edit self) -> Text { places[@dice.below(places.size)] }

fn check_against_model(steps: [Step], seed: u64) {
  play(() => {
    var shift = Shift { twins: Twins(), dice: random.new(seed) }
    for step in steps {
      shift.perform(step)
      shift.twins.check_agreement()
    }

    shift.twins.check_desk_and_runs()
    for run in shift.twins.model.queue() {
      // Most of the catalog is passed over, whether or not it suits the run.
      var unwanted = List<Int>()
      for number in 1..=20 {
        if shift.dice.below(4) > 0 { unwanted.push(number) }
      }

      shift.twins.check_unfilled(run, unwanted)
    }
  })
}

test "clients get the puzzles that a plain model gives them" (steps: Steps, seed: u64)
    with scenarios, test_tabs {
  set_time_limit(5m)
  check_against_model(steps, seed)
}

// Generated lists are mostly short, and seldom use up the stock or come back to an unfilled date.
test "the desk agrees with the model through a busy week" (seed: u64) with scenarios, test_tabs {
  set_time_limit(5m)
  day: List<Step> = [
    :supply, :order, :order, :review, :pass_over, :confirm, :review, :retire, :move_into, :supply,
    :confirm, :catalog, :catalog, :restore, :review, :confirm, :review, :cancel, :move, :confirm,
    :decline, :withdraw, :review, :sleep, :confirm,
  ]

  check_against_model(List.filled_by(5 * day.size, i => day[i % day.size]), seed)
}
