// One client paper, as the editor sees it.
import ../../src/papers { Neighbor }
import ../../src/runs
import ./layout { Shell }
import ./region_map { RegionMap, region_list }
import ./runs_screen { RunsTable }

view PaperScreen(id: Text) at "/papers/{id}" in Shell {
  live paper = await Server.papers.profile(id)
  live all_runs = await Server.runs.list()
  live details = @paper.details

  <title>{@details.name}</title>
  <header>
    <hgroup>
      <h1>{@details.name}</h1>
      <p>
        "Circulates in {region_list(@details.regions)}."
        if not @details.moving_into.is_empty() {
          " Moving into {region_list(@details.moving_into)}."
        }
      </p>
    </hgroup>
    <a class="button" href="/papers/{id}/edit">"Edit"</a>
    <a class="button primary" href="/order/{id}">"Order for them"</a>
  </header>
  <div class="columns">
    <section class="wide">
      <h2>"Circulation"</h2>
      <RegionMap label="Circulation" regions={@details.regions} moving_into={@details.moving_into}/>
    </section>
    <Neighbors neighbors={@paper.neighbors}/>
  </div>
  <section>
    <h2>"Its runs"</h2>
    <RunsTable rows={@all_runs.filter(run => run.paper_id == id)} shows_paper={false}/>
  </section>
}

view Neighbors(neighbors: List<Neighbor>) {
  <section>
    <h2>"Shares readers with"</h2>
    if neighbors.is_empty() {
      <p class="muted">
        "No other paper, so it can reuse any puzzle that hasn't gone to its regions."
      </p>
    }
    <ul class="list neighbors">
      for neighbor in neighbors {
        <li>
          <div>
            <a href="/papers/{neighbor.id}">{neighbor.name}</a>
            <small>" in {region_list(neighbor.shared)}"</small>
          </div>
        </li>
      }
    </ul>
  </section>
}
