// One puzzle of the catalog.
import calls
import router
import widgets/dialog
import ../../src/catalog { Entry }
import ../../src/kinds
import ./badges { DifficultyMark, StandingBadge }
import ./layout { Shell }
import ./puzzle_forms { RelabelDialog }

view PuzzleScreen(number: Int) at "/catalog/{number}" in Shell {
  live entry = await Server.catalog.entry(number)
  live all_kinds = await Server.kinds.list()
  live is_retired = @entry.standing is :retired
  var is_relabeling = false

  <title>"No. {number}"</title>
  <header>
    <hgroup>
      <h1>"{@entry.kind} No. {number}"</h1>
      <p class="row">
        <DifficultyMark difficulty={@entry.difficulty}/><StandingBadge standing={@entry.standing}/>
      </p>
    </hgroup>
    if @entry.paper_count == 0 {
      <DeleteButton entry={@entry}/>
      <button on.click={@is_relabeling = true}>"Correct"</button>
    }
    <button on.click={await Server.catalog.set_retired(number, not @is_retired)}>
      if @is_retired { "Bring back" } else { "Retire" }
    </button>
  </header>
  if @is_retired {
    <p class="alert">"This puzzle is retired, so it goes to no more papers."</p>
  }
  if @is_relabeling {
    <RelabelDialog entry={@entry} choices={@all_kinds} on.close={@is_relabeling = false}/>
  }
}

view DeleteButton(entry: Entry) {
  live decision = calls.deciding_on(entry)

  <button
    class="ghost"
    on.click={
      if await dialog.confirm(
        "Delete No. {entry.number}?",
        accept: "Delete it",
        is_destructive: true,
      ) {
        await Server.catalog.delete(@decision.seen)
        router.replace("/catalog")
      }
    }
  >
    "Delete"
  </button>
}
