// The list of client papers, and a map of where they circulate.
import fields
import icons { Icon }
import extra/data_table { DataTable, column }
import ../../share/prefectures { is_prefecture }
import ../../src/papers { PaperProfile }
import ../../src/regions
import ./layout { Shell }
import ./region_map { JapanMap, region_list }

pub data PaperRow { id: Text, name: Text, circulation: Text, neighbors: Text }

pub PaperRow is fields.Fields

fn PaperRow.new(paper: PaperProfile) -> PaperRow {
  PaperRow {
    id: paper.id,
    name: paper.details.name,
    circulation: region_list(paper.details.regions),
    neighbors: paper.neighbors.map(it => it.name).join(", "),
  }
}

view PapersScreen() at "/papers" in Shell {
  live all_papers = await Server.papers.list()
  live all_regions = await Server.regions.list()
  live columns = [
    column("name", "Paper"),
    column("circulation", "Circulates in", cell_class: "wrap"),
    column("neighbors", "Shares readers with", cell_class: "wrap"),
  ]
  live table = data_table.table(@all_papers.map(paper => PaperRow(paper)), row => row.id, @columns)

  <title>"Papers"</title>
  <header>
    <hgroup>
      <h1>"Papers"</h1><p>"Two papers that share a region never get the same puzzle."</p>
    </hgroup>
    <a class="button primary" href="/papers/new"><Icon name={icons.plus}/>"New paper"</a>
  </header>
  <DataTable table={@table} label="Client papers" empty="There are no papers yet.">
    view cell(row, field) {
      match field {
        "name" => <a class="row-link" href="/papers/{row.id}">{row.name}</a>
        else => "{@table.cell_text(row, field)}"
      }
    }
  </DataTable>
  <div class="columns">
    <section class="wide">
      <h2>"Papers in each prefecture"</h2><CrowdingMap all_papers={@all_papers}/>
    </section>
    <RegionsAbroad names={@all_regions.filter(region => not is_prefecture(region))}/>
  </div>
}

view CrowdingMap(all_papers: List<PaperProfile>) {
  <JapanMap label="Papers in each prefecture">
    view tile(region) {
      names = all_papers.filter(it => it.details.regions.has(region)).map(it => it.details.name)
      <span
        class="tile"
        class.served={names.size == 1}
        class.covered={names.size > 1}
        data-tip={if not names.is_empty() { names.join(", ") }}
      >
        {region}
        if not names.is_empty() { <b>" {names.size}"</b> }
      </span>
    }
  </JapanMap>
}

view RegionsAbroad(names: List<Text>) {
  <section>
    <h2>"Regions abroad"</h2>
    <p class="muted">
      "For readers outside Japan. Choose regions that don't overlap, since the desk can't tell that Hawaii is in the United States."
    </p>
    <ul class="list">
      for name in names {
        <li>
          <div>{name}</div>
          <button
            class="ghost icon small"
            aria-label="Remove {name}"
            on.click={await Server.regions.remove(name)}
          >
            <Icon name={icons.x}/>
          </button>
        </li>
      }
    </ul>
    <form
      class="row"
      on.submit={
        await Server.regions.add(form)
        form.reset()
      }
    >
      <div><input name="name" aria-label="New region" placeholder="New region" required/></div>
      <button>"Add"</button>
    </form>
  </section>
}
