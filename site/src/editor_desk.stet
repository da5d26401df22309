// The editor's first screen, which has what needs doing.
import locale
import time { Date }
import ../../src/dates_to_check
import ../../src/desk { QueuedRun }
import ../../src/notices
import ../../src/stock { KindStock }
import ./badges { DifficultyMark }
import ./calendar { date_span }
import ./stock_screen { verdict }

pub view EditorDesk(today: Date) {
  live loaded_queue = Server.desk.queue()
  live loaded_outlook = Server.stock.outlook()

  <title>"Order desk"</title>
  <header class="nameplate">
    <h1>"Order desk"</h1><p>"Tokyo, {locale.date(today, :full)}"</p>
  </header>

  (some(queue), some(outlook)) = (@loaded_queue, @loaded_outlook) else return

  if outlook.is_empty() {
    <FirstSteps/>
    return
  }
  <Totals queue={queue} outlook={outlook}/>
  <div class="columns">
    <section class="wide">
      <Queue queue={queue} today={today}/><UnseenChanges/><DatesToCheck/>
    </section>
    <section><LowStock outlook={outlook}/></section>
  </div>
}

view FirstSteps() {
  <section>
    <h2>"Open the desk"</h2>
    <ol>
      <li><a href="/stock">"Add the kinds of puzzle"</a>" that you offer."</li>
      <li><a href="/catalog">"Catalog your finished puzzles"</a>" by number and difficulty."</li>
      <li>
        <a href="/papers">"Add each client paper,"</a>" with the regions where it circulates."
      </li>
      <li><a href="/people">"Invite someone from each paper"</a>" to order its runs."</li>
    </ol>
  </section>
}

view Totals(queue: List<QueuedRun>, outlook: List<KindStock>) {
  live levels = outlook.flat_map(kind => kind.levels)

  <dl class="stats">
    <div>
      <dt>"Runs waiting"</dt><dd>"{queue.count(run => run.summary.status is :waiting)}"</dd>
    </div>
    <div><dt>"Dates to fill"</dt><dd>{queue.sum(run => run.open_count).with_commas()}</dd></div>
    <div>
      <dt>"Dates short of a puzzle"</dt>
      <dd>{@levels.sum(level => level.shortfall).with_commas()}</dd>
    </div>
    <div><dt>"Fresh puzzles"</dt><dd>{@levels.sum(level => level.fresh).with_commas()}</dd></div>
  </dl>
}

view Queue(queue: List<QueuedRun>, today: Date) {
  <h2>"Runs that need you"</h2>
  if queue.is_empty() {
    <p class="empty">"No run is waiting, and every date to come has its puzzle."</p>
  }
  <ul class="list queue">
    for queued in queue key (queued.summary.paper_id, queued.summary.number) {
      run = queued.summary
      <li>
        <div>
          <a href="/runs/{run.paper_id}/{run.number}">"{run.kind} for {run.paper}"</a>
          <small>
            " {date_span(run.first, run.last)} · Due {locale.relative_date(queued.due, today)}"
          </small>
        </div>
        <Readiness queued={queued}/>
      </li>
    }
  </ul>
}

view Readiness(queued: QueuedRun) {
  live missing = queued.open_count - queued.fillable_count

  if @missing > 0 { <span class="badge danger">"{@missing} unfilled "</span> }
  if queued.open_count == 0 {
    <span class="badge">"Its dates have passed"</span>
  } else if queued.summary.status is :waiting {
    <span class="badge primary">"To confirm"</span>
  } else if queued.fillable_count > 0 {
    <span class="badge success">"{queued.fillable_count} can now be filled"</span>
  }
}

view DatesToCheck() {
  live loaded = Server.dates_to_check.list()

  runs = @loaded else return

  if runs.is_empty() { return }
  <h2>"Dates to check"</h2>
  <p class="muted">
    "Their puzzles are retired, or have also gone to the same readers. Open a run to replace or drop any that are after today."
  </p>
  <ul class="list to-check">
    for run in runs key (run.paper_id, run.number) {
      <li>
        <div>
          <a href="/runs/{run.paper_id}/{run.number}">"{run.kind} for {run.paper}"</a>
          <small>
            " {run.date_count.with_noun("date", "dates")}, from {locale.date(run.nearest)}"
          </small>
        </div>
      </li>
    }
  </ul>
}

view UnseenChanges() {
  live loaded = Server.notices.unseen()

  lines = @loaded else return

  if lines.is_empty() { return }
  <h2>"Changes not yet seen"</h2>
  <ul class="list unseen">
    for line in lines {
      <li>
        <div>
          <a href="/papers/{line.paper_id}/notices">{line.paper}</a>
          <small>
            " {line.count.with_noun("notice", "notices")}, from {locale.date(line.earliest)}"
          </small>
        </div>
      </li>
    }
  </ul>
}

view LowStock(outlook: List<KindStock>) {
  <h2>"Running low"</h2>
  if outlook.all(kind => kind.levels.all(level => level.health is :ample)) {
    <p class="empty">"Every kind has its reserve."</p>
  }
  <ul class="list low-stock">
    for kind in outlook {
      for level in kind.levels if level.health is not :ample {
        <li>
          <div>
            <a href="/stock">"{kind.details.name} "</a>
            <small><DifficultyMark difficulty={level.difficulty}/></small>
          </div>
          <span class="badge {if level.health is :short { "danger" } else { "warning" }}">
            " {verdict(level)}"
          </span>
        </li>
      }
    }
  </ul>
}
