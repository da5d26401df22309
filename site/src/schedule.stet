// A client's first screen, which has their open notices and a month of their paper's puzzles.
import icons { Icon }
import locale
import time { Date, YearMonth }
import ../../src/account { Employer }
import ../../src/notices
import ../../src/runs { ScheduledDay }
import ./calendar { Calendar }
import ./notices_screen { Notices }
import ./tickets { DayTicket }

pub view Schedule(paper: Employer, month: YearMonth, today: Date) {
  live loaded = Server.runs.schedule(paper.id, month.first_day())
  live unseen = Server.notices.list(paper.id)

  <title>{paper.name}</title>
  <header class="nameplate">
    <h1>{paper.name}</h1>
    <a class="button primary" href="/order/{paper.id}"><Icon name={icons.plus}/>"Order a run"</a>
  </header>
  if @unseen is some(shown) and not shown.is_empty() {
    <Notices
      paper_id={paper.id}
      shown={shown}
      title="The editor has changed these dates"
      accept="Got it"
    />
  }
  <div class="row month-bar">
    <h2>{locale.date(month.first_day(), :month_and_year)}</h2>
    <a
      class="button icon end"
      href="/?month={month.plus_months(-1) else month}"
      aria-label="Previous month"
    >
      <Icon name={icons.chevron_left}/>
    </a>
    <a class="button" href="/">"This month"</a>
    <a class="button icon" href="/?month={month.plus_months(1) else month}" aria-label="Next month">
      <Icon name={icons.chevron_right}/>
    </a>
  </div>

  scheduled = @loaded else return

  <Totals scheduled={scheduled}/>
  <Calendar
    label="Puzzles this month"
    first={month.first_day()}
    last={month.last_day()}
    today={today}
  >
    view day(date) {
      for entry in scheduled.filter(it => it.day.date == date) key entry.run_number {
        <a class="scheduled" href="/runs/{paper.id}/{entry.run_number}">
          <DayTicket day={entry.day} status={entry.status} kind={entry.kind}/>
        </a>
      }
    }
  </Calendar>
}

view Totals(scheduled: List<ScheduledDay>) {
  live filled = scheduled.count(it => it.day.puzzle is not none)
  live waiting = scheduled.count(it => it.status is :waiting)
  live unfilled = scheduled.count(it => not it.day.is_dropped) - @filled - @waiting

  <dl class="tally">
    <div><dt>"Confirmed"</dt><dd>"{@filled}"</dd></div>
    <div><dt>"Waiting"</dt><dd>"{@waiting}"</dd></div>
    <div class.danger={@unfilled > 0}><dt>"Unfilled"</dt><dd>"{@unfilled}"</dd></div>
  </dl>
}
