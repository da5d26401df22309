// The editor's view of a run: what's proposed for each date, and the button that confirms it.
import calls
import icons { Icon }
import time { Date }
import widgets/toasts
import ../../src/proposals { Plan, Proposal }
import ../../src/runs { Day, RunSheet }
import ./calendar { Calendar }
import ./tickets { PuzzleNumber, Ticket }

pub view Review(sheet: RunSheet, today: Date) {
  var passed_over: List<Int> = []
  live run = sheet.summary
  live latest = Server.proposals.propose(@run.paper_id, @run.number, @passed_over)
  live kept = calls.keep_previous(@latest)

  proposal = @kept.value else return
  if not proposal.plan.picks.is_empty() {
    <div class="card verdict">
      <Tally proposal={proposal}/>
      if @run.status is :waiting or proposal.plan.picks.any(pick => pick.puzzle is not none) {
        // The key keeps the editor's own passing over from counting as someone else's change.
        <ConfirmButton key={proposal.plan.passed_over.size} plan={proposal.plan} is_first={@run.status is :waiting}/>
      } else {
        <a class="button" href="/catalog">"Catalog more puzzles"</a>
      }
    </div>
    if not @passed_over.is_empty() {
      <p class="muted">
        "You've passed over {@passed_over.map(number => Text("No. {number}")).join(", ")}. "
        <button class="link" on.click={@passed_over = []}>"Start over"</button>
      </p>
    }
  }
  <Calendar label="Dates" first={@run.first} last={@run.last} today={today}>
    view day(date) {
      if sheet.days.first_where(it => it.date == date) is some(found) {
        <ReviewTicket day={found} proposal={proposal} on.pass_over={@passed_over.push(value)}/>
      }
    }
  </Calendar>
}

view Tally(proposal: Proposal) {
  live unfilled = proposal.plan.picks.count(pick => pick.puzzle is none)
  live fresh = proposal.plan.picks.size - @unfilled - proposal.reuses.size

  <dl class="tally">
    <div><dt>"Reused"</dt><dd>"{proposal.reuses.size}"</dd></div>
    <div><dt>"Fresh"</dt><dd>"{@fresh}"</dd></div>
    <div class.danger={@unfilled > 0}><dt>"Unfilled"</dt><dd>"{@unfilled}"</dd></div>
  </dl>
}

view ConfirmButton(plan: Plan, is_first: Bool) {
  live decision = calls.deciding_on(plan)

  <button
    class="primary"
    on.click={
      await Server.proposals.confirm(@decision.seen)
      toasts.show("Confirmed. The paper can now see its numbers.", kind: :success)
    }
  >
    <Icon name={icons.stamp}/>
    if is_first { "Confirm this run" } else { "Confirm the new puzzles" }
  </button>
}

view ReviewTicket(day: Day, proposal: Proposal, on.pass_over: Int) {
  live pick = proposal.plan.picks.first_where(it => it.slot.date == day.date)

  if day.puzzle is some(number) {
    <Ticket difficulty={day.difficulty} look={:filled}><a href="/catalog/{number}"><PuzzleNumber number={number}/></a></Ticket>
  } else if @pick?.puzzle is some(number) {
    <Ticket difficulty={day.difficulty} look={:pending}>
      <a href="/catalog/{number}"><PuzzleNumber number={number}/></a>
      if proposal.reuses.first_where(it => it.puzzle == number) is some(reuse) {
        <small tabindex="0" data-tip="Also in {reuse.paper_names.join(", ")}"><Icon name={icons.repeat}/>"Reused"</small>
      } else {
        <small><Icon name={icons.sparkle}/>"Fresh"</small>
      }
      <button class="ghost icon small" aria-label="Pass over No. {number}" data-tip="Pass over this puzzle" on.click={on.pass_over(number)}>
        <Icon name={icons.x}/>
      </button>
    </Ticket>
  } else {
    <Ticket difficulty={day.difficulty} look={:unfilled}>
      <strong>"Unfilled"</strong>
      <small>if @pick is none { "Date has passed" } else { "None eligible" }</small>
    </Ticket>
  }
}
