// Every run that the user may see.
import extra/data_table { DataTable, column }
import ../../src/account
import ../../src/runs { RunSummary }
import ./badges { StatusBadge }
import ./calendar { date_span }
import ./layout { Shell }

view RunsScreen() at "/runs" in Shell {
  live all_runs = await Server.runs.list()
  live profile = await Server.account.profile()

  <title>"Runs"</title>
  <header>
    <hgroup><h1>"Runs"</h1><p>"Everything that has been ordered, latest dates first."</p></hgroup>
  </header>
  <RunsTable rows={@all_runs} shows_paper={@profile.is_editor}/>
}

pub view RunsTable(rows: List<RunSummary>, shows_paper: Bool) {
  live columns = [
    column("paper", "Paper", filter: true),
    column("kind", "Kind", filter: true, also_shows: ["number"]),
    column("first", "Dates"),
    column("status", "Status", filter: true),
    column("date_count", "Ordered"),
    column("unfilled_count", "Unfilled"),
  ].filter(it => shows_paper or it.field != "paper")
  live table =
    data_table.table(rows, run => "{run.paper_id}/{run.number}", @columns, default_sort: "-first")

  <DataTable table={@table} label="All runs" empty="Nothing has been ordered yet.">
    view cell(run, field) {
      match field {
        "kind" => <a class="row-link" href="/runs/{run.paper_id}/{run.number}">
          "{run.kind} "<small class="muted">"run {run.number}"</small>
        </a>
        "first" => "{date_span(run.first, run.last)}"
        "status" => <StatusBadge status={run.status}/>
        "unfilled_count" => if run.unfilled_count > 0 {
          <span class="badge danger">"{run.unfilled_count}"</span>
        } else {
          "–"
        }
        else => "{@table.cell_text(run, field)}"
      }
    }
  </DataTable>
}
