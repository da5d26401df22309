// One run, with what's on each of its dates.
import locale
import time { Date }
import widgets/dialog
import ../../share/ordering { Difficulty }
import ../../src/account
import ../../src/kinds { KindOption }
import ../../src/orders
import ../../src/runs { RunSheet, RunSummary }
import ./badges { StatusBadge }
import ./calendar { Calendar, date_span }
import ./choosing { ChoicesParameter }
import ./forms { FormButtons, FormDialog }
import ./layout { Shell }
import ./picking { PickBar, PickBox }
import ./puzzle_forms { NewPuzzlesDialog }
import ./review { Review }
import ./tickets { DayTicket }

// The dates that are picked, and the puzzles that the editor has passed over or chosen, are in the
// address, so a reload or Back keeps them.
view RunScreen(
  paper_id: Text,
  number: Int,
  edit passed_over: List<Int> = [],
  edit chosen: ChoicesParameter = ChoicesParameter {},
  edit picked: List<Date> = [],
) at "/runs/{paper_id}/{number}" in Shell {
  live sheet = await Server.runs.sheet(paper_id, number)
  live profile = await Server.account.profile()
  live run = @sheet.summary
  var restocking: Difficulty? = none

  <title>"{@run.paper}, run {number}"</title>
  <header>
    <hgroup>
      <h1>"{@run.kind} for {@run.paper}"</h1>
      <p class="byline">
        <StatusBadge status={@run.status}/>
        " Run {number} · {date_span(@run.first, @run.last)} · {@run.date_count.with_noun("date", "dates")}"
        " · Ordered by {@sheet.placed_by} on {locale.date(@sheet.placed_on)}"
      </p>
    </hgroup>
    if @run.status is :waiting {
      if @profile.is_editor { <DeclineButton run={@run}/> } else { <CancelButton run={@run}/> }
    }
  </header>
  <Messages sheet={@sheet}/>
  if @profile.is_editor and @run.status is :waiting | :confirmed {
    <Review
      sheet={@sheet}
      today={@profile.today}
      passed_over={edit @passed_over}
      choices={edit @chosen.choices}
      picked={edit @picked}
      on.restock={@restocking = value}
    />
  } else {
    <RunCalendar sheet={@sheet} today={@profile.today} picked={edit @picked}/>
  }

  // This is outside the review, so that no change to the run can close it or alter its difficulty.
  if @restocking is some(difficulty) {
    <NewPuzzlesDialog
      offered={[KindOption { id: @sheet.kind_id, name: @run.kind }]}
      difficulty={difficulty}
      on.close={@restocking = none}
    />
  }
}

view Messages(sheet: RunSheet) {
  if not sheet.note.is_blank() { <blockquote class="note">{sheet.note}</blockquote> }
  if sheet.summary.status is :declined {
    <p class="alert warning">"The editor declined this run: {sheet.reason}"</p>
  }
}

view RunCalendar(sheet: RunSheet, today: Date, edit picked: List<Date>) {
  live run = sheet.summary

  if @run.status is :waiting {
    <p class="alert">"The puzzle numbers will be here once the editor confirms this run."</p>
  }
  if @run.unfilled_count > 0 {
    <p class="alert danger">
      "{@run.unfilled_count.with_noun("date has", "dates have")} no puzzle. The editor can still fill a date until it has passed."
    </p>
  }
  <PickBar sheet={sheet} today={today} picked={edit @picked}/>
  <Calendar label="Dates" first={@run.first} last={@run.last} today={today}>
    view day(date) {
      if sheet.days.first_where(it => it.date == date) is some(found) {
        <PickBox run={@run} day={found} today={today} picked={edit @picked}/>
        <DayTicket day={found} status={@run.status}/>
      }
    }
  </Calendar>
}

view CancelButton(run: RunSummary) {
  <button
    on.click={
      if await dialog.confirm(
        "Cancel run {run.number}?",
        accept: "Cancel it",
        decline: "Keep it",
        is_destructive: true,
      ) {
        await Server.orders.cancel(run.paper_id, run.number)
      }
    }
  >
    "Cancel this run"
  </button>
}

view DeclineButton(run: RunSummary) {
  var is_asking = false

  <button on.click={@is_asking = true}>"Decline"</button>
  if @is_asking {
    <FormDialog title="Decline this run?" on.close={@is_asking = false}>
      <form on.submit={await Server.orders.decline(run.paper_id, run.number, form)}>
        <label>
          "What to tell the paper" <textarea name="reason" required autofocus></textarea>
        </label>
        <FormButtons submit="Decline it" on.cancel={@is_asking = false}/>
      </form>
    </FormDialog>
  }
}
