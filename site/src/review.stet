// The editor's view of a run: what's proposed for each date, and the button that confirms it.
import calls
import icons { Icon }
import time { Date }
import widgets/toasts
import ../../share/ordering { Difficulty }
import ../../src/choices { Choices }
import ../../src/dates_to_check { DateToCheck }
import ../../src/proposals { Plan, Proposal }
import ../../src/runs { Day, RunSheet }
import ./calendar { Calendar }
import ./choosing { ChoiceDialog, ChoicesParameter, ChooseButton, ClearChoiceButton, LostChoices }
import ./picking { PickBar, PickBox, ReplaceButtons }
import ./proposal_parts { ConfirmButton, Freshness, PassOverButton, StartOver, Tally, WhyUnfilled }
import ./tickets { DayTicket, PuzzleNumber, Ticket }

// `on.restock` asks for more puzzles, and gives the difficulty of the first unfilled date.
pub view Review(
  sheet: RunSheet,
  today: Date,
  edit passed_over: List<Int>,
  edit choices: Choices,
  edit picked: List<Date>,
  on.restock: Difficulty,
) {
  var choosing_for: Day? = none
  live run = sheet.summary
  live latest =
    Server.proposals.propose(@run.paper_id, @run.number, @passed_over, choices: @choices)
  live kept = calls.keep_previous(@latest)
  live to_check = Server.dates_to_check.on_run(@run.paper_id, @run.number)

  fn confirm(seen: calls.Seen<Plan>) {
    await Server.proposals.confirm(seen)
    toasts.show("Confirmed. The paper can now see its numbers.", kind: :success)

    // This keeps any choice that has been made since the plan was sent.
    @choices.retain((date, puzzle) => seen.value.choices.get(date) != puzzle)
  }

  proposal = @kept.value else return

  <LostChoices days={sheet.days} plan={proposal.plan}/>
  if not proposal.plan.picks.is_empty() {
    <div class="card verdict">
      <Tally puzzles={proposal.plan.picks.map(pick => pick.puzzle)} reused={proposal.reuses.size}/>
      can_confirm =
        @run.status is :waiting or proposal.plan.picks.any(pick => pick.puzzle is not none)
      <p class="muted">
        if can_confirm {
          "A confirmed puzzle counts as having gone to this paper for good."
        } else {
          "These dates need new puzzles."
        }
      </p>
      <div class="row">
        if proposal.plan.picks.first_where(pick => pick.puzzle is none) is some(gap) {
          <button on.click={on.restock(gap.slot.difficulty)}>
            <Icon name={icons.plus}/>"Add puzzles"
          </button>
        }
        if can_confirm {
          <ConfirmButton
            key={own_changes(proposal.plan)}
            plan={proposal.plan}
            disabled={@kept.is_stale}
            on.accept={await confirm(value)}
          >
            if @run.status is :waiting { "Confirm this run" } else { "Confirm the new puzzles" }
          </ConfirmButton>
        }
      </div>
    </div>
    <StartOver
      passed_over={@passed_over}
      choice_count={@choices.size}
      on.click={
        @passed_over = []
        @choices = Map()
      }
    />
  }
  <PickBar sheet={sheet} today={today} picked={edit @picked}>
    <ReplaceButtons sheet={sheet} today={today} to_check={@to_check else []} picked={edit @picked}/>
  </PickBar>
  <Calendar label="Dates" first={@run.first} last={@run.last} today={today}>
    view day(date) {
      if sheet.days.first_where(it => it.date == date) is some(found) {
        <PickBox run={@run} day={found} today={today} picked={edit @picked}/>
        if proposal.plan.picks.any(pick => pick.slot.date == date) {
          <ChooseButton date={date} on.click={@choosing_for = found}/>
        }
        <ReviewTicket
          day={found}
          proposal={proposal}
          to_check={@to_check?.first_where(it => it.date == date)}
          today={today}
          on.pass_over={if not @passed_over.has(value) { @passed_over.push(value) }}
          on.clear={_ = @choices.swap_remove(date)}
        />
        if choosing.lost_choice(found, proposal.plan) is some(number) {
          <div class="ticket troubled">
            <small>"No. {number} can't be had"</small>
            <ClearChoiceButton date={date} on.click={_ = @choices.swap_remove(date)}/>
          </div>
        }
      }
    }
  </Calendar>
  if @choosing_for is some(day) {
    <ChoiceDialog
      run={@run}
      day={day}
      choices={@choices}
      on.choose={
        @choices[day.date] = value
        @choosing_for = none
      }
      on.close={@choosing_for = none}
    />
  }
}

// This changes when the editor passes over or chooses, and not with what anyone else does.
fn own_changes(plan: Plan) -> (Int, Text) {
  (plan.passed_over.size, ChoicesParameter { choices: plan.choices }.text())
}

view ReviewTicket(
  day: Day,
  proposal: Proposal,
  to_check: DateToCheck?,
  today: Date,
  on.pass_over: Int,
  on.clear,
) {
  live pick = proposal.plan.picks.first_where(it => it.slot.date == day.date)

  if day.is_dropped {
    <DayTicket day={day} status={:confirmed}/>
  } else if day.puzzle is some(number) {
    <Ticket difficulty={day.difficulty} look={if to_check is none { :filled } else { :troubled }}>
      <a href="/catalog/{number}"><PuzzleNumber number={number}/></a>
      if to_check is some(reasons) {
        if reasons.is_retired { <small>"Retired"</small> }
        if not reasons.also_in.is_empty() { <small>"Also in {reasons.also_in.join(", ")}"</small> }
      }
    </Ticket>
  } else if @pick?.puzzle is some(number) {
    <Ticket difficulty={day.difficulty} look={:pending}>
      <a href="/catalog/{number}"><PuzzleNumber number={number}/></a>
      <Freshness
        also_in={proposal.reuses.first_where(it => it.puzzle == number)?.paper_names else []}
      />
      if proposal.plan.choices.get(day.date) == number {
        <small class="chosen"><Icon name={icons.pin}/>"Chosen"</small>
        <ClearChoiceButton date={day.date} on.click={on.clear()}/>
      } else {
        <PassOverButton number={number} on.click={on.pass_over(number)}/>
      }
    </Ticket>
  } else {
    <Ticket difficulty={day.difficulty} look={:unfilled}>
      <strong>"Unfilled"</strong>
      if day.date < today {
        <small>"Date has passed"</small>
      } else {
        <WhyUnfilled is_passed_over={proposal.passed_over_at.has(day.difficulty)}/>
      }
    </Ticket>
  }
}
