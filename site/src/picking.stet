// Picking dates of a confirmed run, and what can be done with them.
import calls
import locale
import router
import time { Date }
import widgets/dialog
import widgets/toasts
import ../../src/dates_to_check { DateToCheck }
import ../../src/drops
import ../../src/runs { Day, RunSheet, RunSummary }
import ./calendar { date_span }
import ./forms { Field, FormButtons, FormDialog }

fn can_change(run: RunSummary, day: Day, today: Date) -> Bool {
  run.status is :confirmed and day.date > today and not day.is_dropped
}

pub view PickBox(run: RunSummary, day: Day, today: Date, edit picked: List<Date>) {
  if can_change(run, day, today) {
    <input
      class="pick"
      type="checkbox"
      aria-label="Pick {locale.date(day.date)}"
      checked={@picked.has(day.date)}
      on.change={
        if checked { @picked.push(day.date) } else { @picked.retain(it => it != day.date) }
      }
    />
  }
}

// `children` are any more buttons.
pub view PickBar(
  sheet: RunSheet,
  today: Date,
  edit picked: List<Date>,
  children: view() = view() {},
) {
  live changeable = sheet.days.filter(day => can_change(sheet.summary, day, today))
  live picked_days = @changeable.filter(day => @picked.has(day.date))
  var is_ending = false

  fn drop(dates: List<Date>) {
    (some(first), some(last)) = (dates.first(), dates.last())
      else fail calls.invalid("This run has no dates left from then on.")
    count = dates.size.with_noun("date", "dates")
    which = if dates.size <= 5 {
      dates.map(date => locale.date(date)).join(" · ")
    } else {
      date_span(first, last)
    }

    is_sure = await dialog.confirm(
      "Drop {count}?",
      detail: "{which}. This can't be undone.",
      accept: "Drop {count}",
      is_destructive: true,
    )

    if not is_sure { return }
    await Server.drops.drop(sheet.summary.paper_id, sheet.summary.number, dates)
    @picked.retain(date => not dates.has(date))
    @is_ending = false
    toasts.show("Dropped {count}.", kind: :success)
  }

  fn drop_from(first: Date) {
    await drop(
      sheet.days.filter(day => day.date >= first and not day.is_dropped).map(day => day.date)
    )
  }

  next = @changeable.first() else return

  <div class="row pick-bar">
    <span class="muted" role="status">
      if @picked_days.is_empty() {
        "Tick any dates that you want to change."
      } else {
        "{@picked_days.size.with_noun("date", "dates")} picked"
      }
    </span>
    if not @picked_days.is_empty() {
      <button class="link" on.click={@picked = []}>"Clear"</button>
    }
    <div class="row end">
      children()
      <button
        disabled={@picked_days.is_empty()}
        on.click={await drop(@picked_days.map(day => day.date))}
      >
        "Drop"
      </button>
      <button class="ghost" on.click={@is_ending = true}>"Drop all from…"</button>
    </div>
  </div>
  if @is_ending {
    <FormDialog title="End this run early" on.close={@is_ending = false}>
      // allow(unchecked-edit): the date is only a suggestion, and replaces nothing.
      <form on.submit={await drop_from(form)}>
        <Field label="First date to drop" name="first" type="date" value="{next.date}" required/>
        <FormButtons submit="Continue" on.cancel={@is_ending = false}/>
      </form>
    </FormDialog>
  }
}

pub view ReplaceButtons(
  sheet: RunSheet,
  today: Date,
  to_check: List<DateToCheck>,
  edit picked: List<Date>,
) {
  live run = sheet.summary
  live troubled = to_check.map(it => it.date).filter(date => date > today)
  live can_replace = sheet.days.any(
    day => can_change(@run, day, today) and day.puzzle is not none and @picked.has(day.date)
  )

  if not @troubled.is_empty() {
    <button on.click={@picked += @troubled.filter(date => not @picked.has(date))}>
      "Pick the dates to check"
    </button>
  }
  <button
    disabled={not @can_replace}
    on.click={router.push(router.with_current_query("/runs/{@run.paper_id}/{@run.number}/replace"))}
  >
    "Replace"
  </button>
}
