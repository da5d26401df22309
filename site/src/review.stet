// The editor's view of a run: what's proposed for each date, and the button that confirms it.
import calls
import icons { Icon }
import time { Date }
import widgets/toasts
import ../../share/ordering { Difficulty }
import ../../src/choices { Choices }
import ../../src/dates_to_check { DateToCheck }
import ../../src/proposals { Plan, Proposal }
import ../../src/runs { Day, RunSheet }
import ./calendar { Calendar }
import ./choosing { ChoiceDialog, ChoicesParameter, ChooseButton, ClearChoiceButton, LostChoices }
import ./picking { PickBar, PickBox, ReplaceButtons }
import ./tickets { DayTicket, PuzzleNumber, Ticket }

// `on.restock` asks for more puzzles, and gives the difficulty of the first unfilled date.
pub view Review(
  sheet: RunSheet,
  today: Date,
  edit passed_over: List<Int>,
  edit choices: Choices,
  edit picked: List<Date>,
  on.restock: Difficulty,
) {
  var choosing_for: Day? = none
  live run = sheet.summary
  live latest =
    Server.proposals.propose(@run.paper_id, @run.number, @passed_over, choices: @choices)
  live kept = calls.keep_previous(@latest)
  live to_check = Server.dates_to_check.on_run(@run.paper_id, @run.number)

  proposal = @kept.value else return

  <LostChoices days={sheet.days} plan={proposal.plan}/>
  if not proposal.plan.picks.is_empty() {
    <div class="card verdict">
      <Tally puzzles={proposal.plan.picks.map(pick => pick.puzzle)} reused={proposal.reuses.size}/>
      can_confirm =
        @run.status is :waiting or proposal.plan.picks.any(pick => pick.puzzle is not none)
      <p class="muted">
        if can_confirm {
          "A confirmed puzzle counts as having gone to this paper for good."
        } else {
          "These dates need new puzzles."
        }
      </p>
      <div class="row">
        if proposal.plan.picks.first_where(pick => pick.puzzle is none) is some(gap) {
          <button on.click={on.restock(gap.slot.difficulty)}>
            <Icon name={icons.plus}/>"Add puzzles"
          </button>
        }
        if can_confirm {
          // The key keeps the editor's own passing over and choosing from counting as someone
          // else's change.
          <ConfirmButton
            key={(proposal.plan.passed_over.size, ChoicesParameter { choices: proposal.plan.choices }.text())}
            plan={proposal.plan}
            is_first={@run.status is :waiting}
            disabled={@kept.is_stale}
            on.confirm={@choices.retain((date, puzzle) => value.choices.get(date) != puzzle)}
          />
        }
      </div>
    </div>
    <StartOver
      passed_over={@passed_over}
      choice_count={@choices.size}
      on.click={
        @passed_over = []
        @choices = Map()
      }
    />
  }
  <PickBar sheet={sheet} today={today} picked={edit @picked}>
    <ReplaceButtons sheet={sheet} today={today} to_check={@to_check else []} picked={edit @picked}/>
  </PickBar>
  <Calendar label="Dates" first={@run.first} last={@run.last} today={today}>
    view day(date) {
      if sheet.days.first_where(it => it.date == date) is some(found) {
        <PickBox run={@run} day={found} today={today} picked={edit @picked}/>
        if proposal.plan.picks.any(pick => pick.slot.date == date) {
          <ChooseButton date={date} on.click={@choosing_for = found}/>
        }
        <ReviewTicket
          day={found}
          proposal={proposal}
          to_check={@to_check?.first_where(it => it.date == date)}
          today={today}
          on.pass_over={if not @passed_over.has(value) { @passed_over.push(value) }}
          on.clear={_ = @choices.swap_remove(date)}
        />
        if choosing.lost_choice(found, proposal.plan) is some(number) {
          <div class="ticket troubled">
            <small>"No. {number} can't be had"</small>
            <ClearChoiceButton
              date={date}
              on.click={_ = @choices.swap_remove(date)}
            />
          </div>
        }
      }
    }
  </Calendar>
  if @choosing_for is some(day) {
    <ChoiceDialog
      run={@run}
      day={day}
      choices={@choices}
      on.choose={
        @choices[day.date] = value
        @choosing_for = none
      }
      on.close={@choosing_for = none}
    />
  }
}

pub view Tally(puzzles: List<Int?>, reused: Int) {
  live unfilled = puzzles.count(puzzle => puzzle is none)
  live fresh = puzzles.size - @unfilled - reused

  <dl class="tally">
    <div><dt>"Reused"</dt><dd>"{reused}"</dd></div>
    <div><dt>"Fresh"</dt><dd>"{@fresh}"</dd></div>
    <div class.danger={@unfilled > 0}><dt>"Unfilled"</dt><dd>"{@unfilled}"</dd></div>
  </dl>
}

pub view StartOver(passed_over: List<Int>, choice_count: Int = 0, ...button) {
  if not passed_over.is_empty() or choice_count > 0 {
    <p class="muted">
      if not passed_over.is_empty() {
        "You've passed over {passed_over.map(number => Text("No. {number}")).join(", ")}. "
      }
      if choice_count > 0 {
        "You've chosen for {choice_count.with_noun("date", "dates")}. "
      }
      <button class="link" ...>"Start over"</button>
    </p>
  }
}

view ConfirmButton(plan: Plan, is_first: Bool, on.confirm: Plan, ...button) {
  live decision = calls.deciding_on(plan)

  <button
    class="primary"
    on.click={
      seen = @decision.seen
      await Server.proposals.confirm(seen)
      toasts.show("Confirmed. The paper can now see its numbers.", kind: :success)
      await on.confirm(seen.value)
    }
    ...
  >
    <Icon name={icons.stamp}/>
    if is_first { "Confirm this run" } else { "Confirm the new puzzles" }
  </button>
}

view ReviewTicket(
  day: Day,
  proposal: Proposal,
  to_check: DateToCheck?,
  today: Date,
  on.pass_over: Int,
  on.clear,
) {
  live pick = proposal.plan.picks.first_where(it => it.slot.date == day.date)

  if day.is_dropped {
    <DayTicket day={day} status={:confirmed}/>
  } else if day.puzzle is some(number) {
    <Ticket difficulty={day.difficulty} look={if to_check is none { :filled } else { :troubled }}>
      <a href="/catalog/{number}"><PuzzleNumber number={number}/></a>
      if to_check is some(reasons) {
        if reasons.is_retired { <small>"Retired"</small> }
        if not reasons.also_in.is_empty() { <small>"Also in {reasons.also_in.join(", ")}"</small> }
      }
    </Ticket>
  } else if @pick?.puzzle is some(number) {
    <Ticket difficulty={day.difficulty} look={:pending}>
      <a href="/catalog/{number}"><PuzzleNumber number={number}/></a>
      <Freshness
        also_in={proposal.reuses.first_where(it => it.puzzle == number)?.paper_names else []}
      />
      if proposal.plan.choices.get(day.date) == number {
        <small class="chosen"><Icon name={icons.pin}/>"Chosen"</small>
        <ClearChoiceButton date={day.date} on.click={on.clear()}/>
      } else {
        <PassOverButton number={number} on.click={on.pass_over(number)}/>
      }
    </Ticket>
  } else {
    <Ticket difficulty={day.difficulty} look={:unfilled}>
      <strong>"Unfilled"</strong>
      <small>
        if day.date < today {
          "Date has passed"
        } else if proposal.passed_over_at.has(day.difficulty) {
          "Passed over"
        } else {
          "None eligible"
        }
      </small>
    </Ticket>
  }
}

// `also_in` names the papers that have had a proposed puzzle.
pub view Freshness(also_in: List<Text>) {
  if also_in.is_empty() {
    <small><Icon name={icons.sparkle}/>"Fresh"</small>
  } else {
    <small tabindex="0" data-tip="Also in {also_in.join(", ")}">
      <Icon name={icons.repeat}/>"Reused"
    </small>
  }
}

pub view PassOverButton(number: Int, ...button) {
  <button
    class="ghost icon small"
    aria-label="Pass over No. {number}"
    data-tip="Pass over this puzzle"
    ...
  >
    <Icon name={icons.x}/>
  </button>
}
