// Every finished puzzle. The server sends a page at a time, since a catalog only grows.
import icons { Icon }
import extra/data_table { Column, DataTable, FilterOption, Query, column }
import ../../share/ordering { Difficulty }
import ../../src/catalog { Standing }
import ../../src/kinds { KindOption }
import ./badges { DifficultyMark, StandingBadge }
import ./layout { Shell }
import ./puzzle_forms { NewPuzzlesDialog }

view CatalogScreen(
  edit search: Text = "",
  edit filter: Text = "",
  edit sort: Text = "",
  edit page: Int = 1,
  edit page_size: Int = 25,
) at "/catalog" in Shell {
  live all_kinds = await Server.kinds.list()
  live found = await Server.catalog.list(Query {
    search: @search,
    filter: @filter,
    sort: @sort,
    page: @page,
    page_size: @page_size,
  })

  live query = Query {
    search: @search,
    filter: @filter,
    sort: @sort,
    page: @page,
    page_size: @page_size,
  }

  live table = data_table.table(
    @found.rows,
    entry => "{entry.number}",
    columns(@all_kinds),
    @query,
    default_sort: "-number",
    server_total: @found.total,
    is_loading: @found.query != @query,
    on.query: (@search, @filter, @sort, @page, @page_size) = value.parts(),
  )
  var is_adding = false

  <title>"Catalog"</title>
  <header>
    <hgroup>
      <h1>"Catalog"</h1><p>"Every finished puzzle, and how many papers have had it."</p>
    </hgroup>
    if not @all_kinds.is_empty() {
      <button class="primary" on.click={@is_adding = true}>
        <Icon name={icons.plus}/>"Add puzzles"
      </button>
    }
  </header>
  if @all_kinds.is_empty() {
    <div class="empty">
      <p>"Each puzzle has a kind, and there are none yet."</p>
      <a class="button" href="/stock">"Set up the kinds"</a>
    </div>
  } else {
    <DataTable table={@table} label="Puzzles" empty="No puzzles have been cataloged yet.">
      view cell(entry, field) {
        match field {
          "number" => <a class="row-link" href="/catalog/{entry.number}">"No. {entry.number}"</a>
          "difficulty" => <DifficultyMark difficulty={entry.difficulty}/>
          "standing" => <StandingBadge standing={entry.standing}/>
          else => "{@table.cell_text(entry, field)}"
        }
      }
    </DataTable>
  }
  if @is_adding {
    <NewPuzzlesDialog offered={@all_kinds} on.close={@is_adding = false}/>
  }
}

fn columns(offered: [KindOption]) -> List<Column> {
  kind_options = offered.map(it => FilterOption { value: it.id, label: it.name })
  difficulties = Difficulty.all.map(it => FilterOption { value: it.name, label: it.label })
  standings = Standing.all.map(it => FilterOption { value: it.name, label: it.label })
  [
    column("number", "Number", width: 140),
    column("kind", "Kind", options: kind_options),
    column("difficulty", "Difficulty", options: difficulties),
    column("standing", "Standing", options: standings),
    column("paper_count", "Papers"),
  ]
}
