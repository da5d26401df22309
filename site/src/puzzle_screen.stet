// One puzzle of the catalog.
import calls
import locale
import router
import widgets/dialog
import ../../src/account
import ../../src/catalog { Entry, Printing }
import ../../src/kinds
import ./badges { DifficultyMark, StandingBadge }
import ./layout { Shell }
import ./puzzle_forms { RelabelDialog }
import ./region_map { RegionMap }
import ./replace_screen { Replacements }

// The replacements that the editor has passed over are in the address, so a reload or Back keeps
// them.
view PuzzleScreen(number: Int, edit passed_over: List<Int> = []) at "/catalog/{number}" in Shell {
  live entry = await Server.catalog.entry(number)
  live printings = await Server.catalog.printings(number)
  live all_kinds = await Server.kinds.list()
  live profile = await Server.account.profile()
  live is_retired = @entry.standing is :retired
  var is_relabeling = false

  <title>"No. {number}"</title>
  <header>
    <hgroup>
      <h1>"{@entry.kind} No. {number}"</h1>
      <p class="row">
        <DifficultyMark difficulty={@entry.difficulty}/><StandingBadge standing={@entry.standing}/>
      </p>
    </hgroup>
    if @entry.paper_count == 0 {
      <DeleteButton entry={@entry}/>
      <button on.click={@is_relabeling = true}>"Correct"</button>
    }
    <button on.click={await Server.catalog.set_retired(number, not @is_retired)}>
      if @is_retired { "Bring back" } else { "Retire" }
    </button>
  </header>
  if @is_retired {
    <p class="alert">"This puzzle is retired, so it goes to no more papers."</p>
    if @printings.any(it => it.date > @profile.today and not it.is_withdrawn) {
      <h2>"Replace it on its dates after today"</h2>
      <Replacements
        scope={:retired(number)}
        passed_over={edit @passed_over}
        on.confirm={@passed_over = []}
      />
    }
  }
  <Travels printings={@printings}/>
  if @is_relabeling {
    <RelabelDialog entry={@entry} offered={@all_kinds} on.close={@is_relabeling = false}/>
  }
}

view Travels(printings: List<Printing>) {
  if printings.is_empty() {
    <p class="empty">"No paper has had this puzzle yet."</p>
    return
  }
  <div class="columns">
    <section class="wide">
      <h2>"Where its readers are"</h2>
      <RegionMap label="Regions reached" regions={printings.flat_map(it => it.regions)}/>
    </section>
    <section>
      <h2>"Papers that have had it"</h2>
      <ul class="list printings">
        for printing in printings {
          <li>
            <div>
              <a href="/runs/{printing.paper_id}/{printing.run_number}">{printing.paper}</a>
              if printing.is_withdrawn { <small>" Withdrawn"</small> }
            </div>
            <span class="muted">{locale.date(printing.date)}</span>
          </li>
        }
      </ul>
    </section>
  </div>
}

view DeleteButton(entry: Entry) {
  live decision = calls.deciding_on(entry)

  <button
    class="ghost"
    on.click={
      if await dialog.confirm(
        "Delete No. {entry.number}?",
        accept: "Delete it",
        is_destructive: true,
      ) {
        await Server.catalog.delete(@decision.seen)
        router.replace("/catalog")
      }
    }
  >
    "Delete"
  </button>
}
