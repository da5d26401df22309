// The real server beside the plain model, so that a test can make each change on both.
import calls { Seen }
import time { Date }
import server/scenarios { TestClient }
import ../../share/ordering { Difficulty, Slot, days_between }
import ../catalog
import ../choices { Choices }
import ../dates_to_check { DateToCheck }
import ../desk
import ../drops
import ../notices { OpenNotice }
import ../orders { Request }
import ../papers
import ../placing { Pick }
import ../proposals { Plan, Reuse }
import ../replacements { Swap, Target }
import ../runs
import ../stock
import ./accounts { invited, signed_in }
import ./dates { date_of, march }
import ./model { Change, Day, Model, Proposal, Puzzle, Replacement, Scope, Territory }
import ./office { add_kind, add_paper, add_puzzles, set_regions }
import ./screens { calendar_of, to_check_on }

pub data Twins {
  editor: TestClient,
  clients: List<TestClient> = [],
  paper_ids: List<Text>,
  kind_ids: List<Text>,
  model: Model,
}

const reserves = [2, 1]

// There are two kinds. Of the four papers, the second shares a region with the first and the third.
pub fn Twins.new() -> Twins {
  editor = signed_in("admin")
  circulations: List<List<Text>> = [["Tokyo"], ["Tokyo", "Chiba"], ["Chiba"], ["Osaka"]]
  var twins = Twins {
    editor,
    paper_ids: List.filled_by(4, i => add_paper(editor, "Paper {i}", circulations[i])),
    kind_ids: List.filled_by(2, i => add_kind(editor, "Kind {i}", reserve: reserves[i])),
    model: Model { papers: circulations.map(regions => Territory { regions }) },
  }

  twins.clients = List.filled_by(4, i => invited("client{i}", paper_id: twins.paper_ids[i]).0)

  // The numbers are even, so that puzzles which are cataloged later can fall between them.
  labels: List<(Int, Difficulty)> = [
    (0, :easy), (1, :easy), (0, :easy), (0, :easy), (0, :medium), (1, :easy), (0, :hard),
    (0, :easy), (0, :medium), (1, :medium),
  ]

  for i, (kind, difficulty) in labels {
    twins.apply(:catalog(Puzzle { number: 2 * i + 2, kind, difficulty }))
  }

  twins
}

pub fn Twins.apply(edit self, change: Change) {
  is_accepted = @send(change)
  expect @model.apply(change) == is_accepted
}

// Makes a change on the server alone, and returns whether it was accepted. A broken rule or a panic
// doesn't count as a refusal, and fails the test.
pub fn Twins.send(self, change: Change) -> Bool {
  @call(change) catch refusal {
    expect refusal.kind is :invalid | :not_found
    return false
  }

  true
}

fn Twins.call(self, change: Change) {
  match change {
    :order(run) => {
      request = Request { kind_id: @kind_ids[run.kind], slots: run.days.map(slot_of) }
      _ = @editor.send(Server.orders.place(@paper_ids[run.paper], request))
    }
    :confirm(shown) => @editor.send(Server.proposals.confirm(Seen.of(@plan_of(shown))))
    :cancel(run) => @editor.send(Server.orders.cancel(@paper_of(run), @number_of(run)))
    :decline(run) => @editor.send(Server.orders.decline(@paper_of(run), @number_of(run), "Sorry."))
    :catalog(it) => add_puzzles(@editor, "{it.number}", @kind_ids[it.kind], it.difficulty)
    :set_retired(number, is_retired) => @editor.send(Server.catalog.set_retired(number, is_retired))
    :move(paper, to) => set_regions(@editor, @paper_ids[paper], to.regions, to.moving_into)
    :replace(shown) => @editor.send(Server.replacements.confirm(Seen.of(@replacing_plan_of(shown))))
    :drop(run, dates, is_by_client) => {
      person = if is_by_client { @clients[@model.runs[run].paper] } else { @editor }
      person.send(Server.drops.drop(@paper_of(run), @number_of(run), dates.map(date_of)))
    }
    :tick_off(paper, revisions) => {
      seen = Seen.of(revisions.map(at => @notice_of(at)))
      @clients[paper].send(Server.notices.tick_off(@paper_ids[paper], seen))
    }
  }
}

// Returns the proposed replacements, once both have been found to make the same ones.
pub fn Twins.propose_replacing(self, scope: Scope, passed_over: [Int]) -> Replacement {
  expected = @model.propose_replacing(scope, passed_over)
  plan = @replacing_plan_of(expected)
  sent = @editor.send(Server.replacements.propose(plan.scope, passed_over))
  expect sent.plan == plan
  expect sent.remarks.map(it => (it.paper, it.also_in.sorted(), it.is_passed_over))
    == expected.swaps.map(it => {
      (
        Text("Paper {@model.runs[it.run].paper}"),
        it.holders.map(i => Text("Paper {i}")),
        it.is_passed_over,
      )
    })

  expected
}

// Returns the proposal for a run, once both have been found to make the same one.
pub fn Twins.propose(
  self,
  run: Int,
  passed_over: [Int],
  choices: Map<Int, Int> = Map(),
) -> Proposal {
  expected = @model.propose(run, passed_over, choices: choices)
  sent = @editor.send(
    Server.proposals.propose(@paper_of(run), @number_of(run), passed_over, choices: dated(choices))
  )
  expect sent.plan == @plan_of(expected)

  histories = expected.days
    .filter_map(day => day.puzzle)
    .map(puzzle => Reuse { puzzle, paper_names: @model.holders(puzzle).map(i => "Paper {i}") })
  expect sent.reuses == histories.filter(it => not it.paper_names.is_empty())
  expected
}

// Returns the proposal once the editor has typed this number, which both take or both refuse.
pub fn Twins.choose(self, shown: Proposal, date: Int, number: Int) -> Proposal {
  (paper_id, run_number) = (@paper_of(shown.run), @number_of(shown.run))
  vetting = Server.choices.vet(paper_id, run_number, dated(shown.choices), date_of(date), number)
  var choices = copy shown.choices
  if @model.may_choose(shown, date, number) {
    @editor.send(vetting)
    choices[date] = number
  } else {
    expect @editor.send(vetting) fails e and e.kind is :invalid
  }

  @propose(shown.run, shown.passed_over, choices: choices)
}

pub fn Twins.check_agreement(self) {
  for i, paper in @editor.send(Server.papers.list()) {
    Territory { regions, moving_into } = @model.papers[i]
    expect Set.of(paper.details.regions) == Set.of(regions)
    expect paper.details.moving_into == moving_into.filter(region => not regions.has(region))
  }

  for i, run in @model.runs {
    sheet = @editor.send(Server.runs.sheet(@paper_of(i), @number_of(i)))
    expect sheet.summary.status == run.status
    expect sheet.days.map(it => Day {
      date: days_between(march(1), it.date),
      difficulty: it.difficulty,
      puzzle: it.puzzle,
      is_dropped: it.is_dropped,
    }) == run.days

    expect sheet.summary.unfilled_count == run.days.count(
      day => run.status is :confirmed and day.puzzle is none and not day.is_dropped
    )
  }

  queue = @editor.send(Server.desk.queue())
  expect queue.map(it => (it.summary.paper_id, it.summary.number))
    == @model.queue().map(run => (@paper_of(run), @number_of(run)))
  for i, run in @model.queue() {
    days = @model.propose(run, []).days
    expect queue[i].open_count == days.size
    expect queue[i].fillable_count == days.count(day => day.puzzle is not none)
  }

  @check_dates_to_check()
  @check_notices()
  outlook = @editor.send(Server.stock.outlook())
  for kind, reserve in reserves {
    expect outlook[kind].levels == Difficulty.all.map(it => @model.forecast(kind, it, reserve))
  }
}

fn Twins.check_dates_to_check(self) {
  listed = @editor.send(Server.dates_to_check.list())
  expect listed.map(it => (it.paper_id, it.number, it.date_count, it.nearest))
    == @model.runs_to_check().map(run => {
      troubles = @model.troubles(run)
      (@paper_of(run), @number_of(run), troubles.size, date_of(troubles[0].date))
    })

  for run in @model.runs_to_check() {
    expect @editor.send(Server.dates_to_check.on_run(@paper_of(run), @number_of(run)))
      == @model.troubles(run).map(it => DateToCheck {
        date: date_of(it.date),
        is_retired: it.is_retired,
        also_in: it.others.map(i => "Paper {i}"),
      })
  }
}

fn Twins.check_notices(self) {
  var unseen = List<(Date, Int, Int)>()
  for paper, id in @paper_ids {
    expected = @model.notices(paper).map(at => @notice_of(at))
    if expected.first() is some(first) {
      expect @clients[paper].send(Server.notices.list(id)) == expected
      unseen.push((first.date, paper, expected.size))
    }
  }

  expect @editor.send(Server.notices.unseen()).map(it => (it.earliest, it.paper_id, it.count))
    == unseen.sorted().map(((earliest, paper, count)) => (earliest, @paper_ids[paper], count))
}

pub fn Twins.check_maps(self) {
  for Puzzle { number, .. } in @model.puzzles {
    printings = @editor.send(Server.catalog.printings(number))
    expect Set.of(printings.flat_map(it => it.regions)) == Set.of(@model.map_of(number))
  }
}

// Reads the dates to check off the editor's desk, and off each run.
pub fn Twins.check_desk_and_runs(self) {
  tab = @editor.open_tab("/")
  expect to_check_on(tab) == @model.runs_to_check().map(i => {
    (run, troubles) = (copy @model.runs[i], @model.troubles(i))
    count = troubles.size.with_noun("date", "dates")
    "Kind {run.kind} for Paper {run.paper} {count}, from Mar {1 + troubles[0].date}, 2027"
  })

  for i, run in @model.runs {
    if run.status is not :confirmed { continue }
    tab.visit("/runs/{@paper_of(i)}/{@number_of(i)}")
    for at, line in calendar_of(tab) {
      expect line.ends_with("Dropped") == run.days[at].is_dropped
      number = run.days[at].puzzle else continue
      var ending = "No. {number}"
      if @model.troubles(i).first_where(it => it.date == run.days[at].date) is some(trouble) {
        names = trouble.others.map(other => Text("Paper {other}"))
        if trouble.is_retired { ending.add(" Retired") }
        if not names.is_empty() { ending.add(" Also in {names.join(", ")}") }
      }

      expect line.ends_with(ending)
    }
  }

  tab.close()
}

// Reads why each date of a run is unfilled, once the editor has passed over these puzzles.
pub fn Twins.check_unfilled(self, run: Int, passed_over: [Int]) {
  query = passed_over.map(number => Text("passed_over={number}")).join("&")
  tab = @editor.open_tab("/runs/{@paper_of(run)}/{@number_of(run)}?{query}")
  for day in @model.propose(run, passed_over).days {
    if day.puzzle is not none { continue }
    reason = if @model.could_have(run, day, passed_over) { "Passed over" } else { "None eligible" }
    expect calendar_of(tab)[day.date - @model.runs[run].days[0].date].ends_with(reason)
  }

  tab.close()
}

// Reads which dates of a run are chosen, and which say that their choice can't be had.
pub fn Twins.check_choices(self, shown: Proposal) {
  Proposal { run, choices, .. } = shown
  if @model.runs[run].status is not :waiting | :confirmed { return }
  query = choices.keys().map(date => Text("{date_of(date)}_{choices[date]}")).join(".")
  tab = @editor.open_tab("/runs/{@paper_of(run)}/{@number_of(run)}?chosen={query}")
  chosen_dates = @model.propose(run, [], choices: choices).chosen_dates()
  for at, line in calendar_of(tab) {
    day = copy @model.runs[run].days[at]
    if choices.get(day.date) is some(number) and day.puzzle != number {
      if chosen_dates.has(day.date) {
        expect line.contains("No. {number} ") and line.ends_with("Chosen")
      } else {
        expect line.ends_with("No. {number} can't be had") and not line.contains("Chosen")
      }
    } else {
      expect not line.contains("Chosen") and not line.contains("can't be had")
    }
  }

  tab.close()
}

fn Twins.paper_of(self, run: Int) -> Text { @paper_ids[@model.runs[run].paper] }

fn Twins.number_of(self, run: Int) -> Int {
  @model.runs[..run + 1].count(it => it.paper == @model.runs[run].paper)
}

fn Twins.plan_of(self, proposal: Proposal) -> Plan {
  Plan {
    paper_id: @paper_of(proposal.run),
    run_number: @number_of(proposal.run),
    passed_over: proposal.passed_over,
    choices: dated(proposal.choices),
    picks: proposal.days.map(day => Pick { slot: slot_of(day), puzzle: day.puzzle }),
  }
}

fn Twins.replacing_plan_of(self, shown: Replacement) -> replacements.Plan {
  replacements.Plan {
    scope: match shown.scope {
      :picked(run, dates) => :picked(@paper_of(run), @number_of(run), dates.map(date_of))
      :retired(number) => :retired(number)
    },
    passed_over: shown.passed_over,
    swaps: shown.swaps.map(it => Swap {
      target: Target {
        paper_id: @paper_of(it.run),
        run_number: @number_of(it.run),
        kind_id: @kind_ids[@model.runs[it.run].kind],
        slot: slot_of(it.day),
        puzzle: it.day.puzzle else panic("only a date that has a puzzle is replaced"),
      },
      new_puzzle: it.new_puzzle,
    }),
  }
}

fn Twins.notice_of(self, at: Int) -> OpenNotice {
  model.Revision { run, was, now, .. } = @model.revisions[at]
  OpenNotice {
    date: date_of(was.date),
    number: @model.revisions[..at + 1].count(it => {
      not it.is_by_client and it.was.date == was.date and @paper_of(it.run) == @paper_of(run)
    }),
    run_number: @number_of(run),
    kind: "Kind {@model.runs[run].kind}",
    old_puzzle: was.puzzle,
    outcome: if now.puzzle is some(number) {
      :replaced(number)
    } else if now.is_dropped {
      :dropped
    } else {
      :unfilled
    },
  }
}

fn slot_of(day: Day) -> Slot { Slot { date: date_of(day.date), difficulty: day.difficulty } }

fn dated(choices: Map<Int, Int>) -> Choices {
  Map.of(choices.keys(), day => (date_of(day), choices[day]))
}
