// The dialogs that add puzzles to the catalog and correct one.
import editing { Draft }
import widgets/toasts
import ../../share/ordering { Difficulty }
import ../../src/catalog { Entry, Labels }
import ../../src/kinds { KindOption }
import ./forms { Field, FormButtons, FormDialog }

pub view NewPuzzlesDialog(offered: List<KindOption>, difficulty: Difficulty = :easy, on.close) {
  <FormDialog title="Add finished puzzles" on.close={on.close()}>
    <form
      on.submit={
        // allow(unchecked-edit): The difficulty is only a suggestion, and nothing is replaced.
        count = await Server.catalog.add(form)
        toasts.show("Cataloged {count.with_noun("puzzle", "puzzles")}.", kind: :success)
        await on.close()
      }
    >
      <Field
        label="Numbers"
        hint="One number, or several, as in 101-140, 152."
        name="numbers"
        autocomplete="off"
        required
        autofocus
      />
      <label>
        "Kind of puzzle" <select name="kind_id" required><KindOptions offered={offered}/></select>
      </label>
      <label>
        "How hard" <select name="difficulty" value={difficulty.name}><DifficultyOptions/></select>
      </label>
      <FormButtons submit="Add to catalog" on.cancel={on.close()}/>
    </form>
  </FormDialog>
}

pub view RelabelDialog(entry: Entry, offered: List<KindOption>, on.close) {
  var draft = Draft.of(Labels { kind_id: entry.kind_id, difficulty: entry.difficulty })

  <FormDialog title="Correct No. {entry.number}" on.close={on.close()}>
    <form
      edits={edit @draft}
      key={entry.number}
      on.submit={
        await Server.catalog.relabel(entry.number, form)
        await on.close()
      }
    >
      <label>
        "Kind of puzzle"
        <select value={edit @draft.kind_id} required><KindOptions offered={offered}/></select>
      </label>
      <label>"How hard" <select value={edit @draft.difficulty}><DifficultyOptions/></select></label>
      <FormButtons submit="Save" on.cancel={on.close()}/>
    </form>
  </FormDialog>
}

// The list starts blank, so that no kind is chosen just for being first in the alphabet.
pub view KindOptions(offered: List<KindOption>) {
  if offered.size > 1 { <option value="">"Choose…"</option> }
  for kind in offered { <option value={kind.id}>{kind.name}</option> }
}

pub view DifficultyOptions() {
  for difficulty in Difficulty.all {
    <option value={difficulty.name}>{difficulty.label}</option>
  }
}
