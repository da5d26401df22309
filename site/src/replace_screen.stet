// The editor's view of the puzzles that are proposed in place of confirmed ones.
import calls
import fields
import locale
import router
import time { Date }
import extra/data_table { column }
import widgets/toasts
import ../../share/ordering { Difficulty }
import ../../src/replacements { Plan, Proposal, Scope }
import ../../src/runs
import ./badges { DifficultyMark }
import ./layout { Shell }
import ./proposal_parts { ConfirmButton, Freshness, PassOverButton, StartOver, Tally, WhyUnfilled }

// The dates and the puzzles that are passed over are in the address, so a reload or Back keeps
// them. Both ways back to the run take the whole query with them, which has its choices too.
view ReplaceScreen(
  paper_id: Text,
  number: Int,
  edit picked: List<Date> = [],
  edit passed_over: List<Int> = [],
) at "/runs/{paper_id}/{number}/replace" in Shell {
  live sheet = await Server.runs.sheet(paper_id, number)
  live run = @sheet.summary

  <title>"Replace puzzles"</title>
  <header>
    <hgroup><h1>"Replace puzzles"</h1><p>"{@run.kind} for {@run.paper}, run {number}"</p></hgroup>
    <a class="button" href={router.with_current_query("/runs/{paper_id}/{number}")}>
      "Back to the run"
    </a>
  </header>
  <Replacements
    scope={:picked(paper_id, number, @picked)}
    passed_over={edit @passed_over}
    on.confirm={
      @picked = []
      router.replace(router.with_current_query("/runs/{paper_id}/{number}"))
    }
  />
}

pub view Replacements(scope: Scope, edit passed_over: List<Int>, on.confirm) {
  live latest = Server.replacements.propose(scope, @passed_over)
  live kept = calls.keep_previous(@latest)

  fn confirm(seen: calls.Seen<Plan>) {
    await Server.replacements.confirm(seen)
    toasts.show("Replaced. Each change has left a notice.", kind: :success)
    await on.confirm()
  }

  proposal = @kept.value else return

  if proposal.plan.swaps.is_empty() {
    <p class="empty">"There's nothing to replace after today."</p>
    return
  }
  <div class="card verdict">
    <Tally
      puzzles={proposal.plan.swaps.map(swap => swap.new_puzzle)}
      reused={proposal.remarks.count(remark => not remark.also_in.is_empty())}
    />
    <p class="muted">"A paper is told of each change, and can never have the old puzzle again."</p>
    <ConfirmButton
      key={proposal.plan.passed_over.size}
      plan={proposal.plan}
      disabled={@kept.is_stale}
      on.accept={await confirm(value)}
    >
      "Confirm the replacements"
    </ConfirmButton>
  </div>
  <StartOver passed_over={@passed_over} on.click={@passed_over = []}/>
  <SwapTable
    proposal={proposal}
    on.pass_over={if not @passed_over.has(value) { @passed_over.push(value) }}
  />
}

pub data SwapRow {
  date: Date,
  paper: Text,
  difficulty: Difficulty,
  old_puzzle: Int,
  new_puzzle: Int?,
  also_in: List<Text>,
  is_passed_over: Bool,
}

pub SwapRow is fields.Fields

fn SwapRow.new(proposal: Proposal, at: Int) -> SwapRow {
  (swap, remark) = (proposal.plan.swaps[at], proposal.remarks[at])
  SwapRow {
    date: swap.target.slot.date,
    paper: remark.paper,
    difficulty: swap.target.slot.difficulty,
    old_puzzle: swap.target.puzzle,
    new_puzzle: swap.new_puzzle,
    also_in: remark.also_in,
    is_passed_over: remark.is_passed_over,
  }
}

// The rows stay in the order that they're filled. All are drawn, since all are confirmed.
view SwapTable(proposal: Proposal, on.pass_over: Int) {
  live rows = List.filled_by(proposal.plan.swaps.size, i => SwapRow(proposal, i))
  live columns = [
    column("date", "Date", sortable: false),
    column("paper", "Paper", sortable: false),
    column("difficulty", "Difficulty", sortable: false),
    column("old_puzzle", "Old puzzle", sortable: false),
    column("proposed", "Proposed", sortable: false, has_data: false),
    data_table.actions_column("Pass over"),
  ]
  live table =
    data_table.table(@rows, row => "{row.paper}/{row.old_puzzle}", @columns, is_paged: false)

  <data_table.Table table={@table} label="Replacements" class="swaps">
    view body() {
      for index, row in @table.page key row.id {
        <data_table.TableRow table={@table} index={index} row={row}>
          view cell(swap, field) {
            match field {
              "date" => "{locale.date(swap.date)}"
              "paper" => "{swap.paper}"
              "difficulty" => <DifficultyMark difficulty={swap.difficulty}/>
              "old_puzzle" => "No. {swap.old_puzzle}"
              "proposed" => <Proposed swap={swap}/>
              else => if swap.new_puzzle is some(number) {
                <PassOverButton number={number} on.click={on.pass_over(number)}/>
              }
            }
          }
        </data_table.TableRow>
      }
    }
  </data_table.Table>
}

view Proposed(swap: SwapRow) {
  <span class="row">
    if swap.new_puzzle is some(number) {
      <a href="/catalog/{number}"><strong>"No. {number} "</strong></a>
      <Freshness also_in={swap.also_in}/>
    } else {
      <strong class="danger">"Unfilled "</strong>
      <WhyUnfilled is_passed_over={swap.is_passed_over}/>
    }
  </span>
}
