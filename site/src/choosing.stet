// Choosing the puzzle for a date, on a run's page.
import icons { Icon }
import locale
import time { Date }
import ../../src/choices { Choices }
import ../../src/runs { Day, RunSummary }
import ./forms { Field, FormButtons, FormDialog }

// The address has an entry for each choice, such as "2027-03-15_5".
pub fn set_choice(edit entries: List<Text>, date: Date, puzzle: Int) {
  clear_choice(edit entries, date)
  entries.push("{date}_{puzzle}")
}

pub fn choices_in(entries: [Text]) -> Choices {
  Map.of(entries.filter_map(read_entry), choice => choice)
}

fn read_entry(entry: Str) -> (Date, Int)? {
  (date, puzzle) = entry.cut('_')
  (try Date.parse(date), try (try puzzle).to_int())
}

pub fn clear_choice(edit entries: List<Text>, date: Date) {
  entries.retain(entry => read_entry(entry)?.0 != date)
}

pub view ChoiceDialog(run: RunSummary, day: Day, choices: Choices, on.choose: Int, on.close) {
  fn choose(puzzle: Int) {
    await Server.choices.vet(run.paper_id, run.number, choices, day.date, puzzle)

    // This isn't awaited, so it does nothing if the dialog has been closed meanwhile.
    on.choose(puzzle)
  }

  <FormDialog title="Choose for {locale.date(day.date)}" on.close={on.close()}>
    <form on.submit={await choose(form)}>
      <Field
        label="Puzzle number"
        hint="This date is {day.difficulty.name}."
        name="puzzle"
        inputmode="numeric"
        autocomplete="off"
        required
        autofocus
      />
      <FormButtons submit="Choose it" on.cancel={on.close()}/>
    </form>
  </FormDialog>
}

pub view ChooseButton(date: Date, ...button) {
  <button
    class="ghost icon small choose"
    aria-label="Choose for {locale.date(date)}"
    data-tip="Choose this date's puzzle"
    ...
  >
    <Icon name={icons.pencil}/>
  </button>
}

pub view ClearChoiceButton(date: Date, ...button) {
  <button
    class="ghost icon small"
    aria-label="Clear the choice for {locale.date(date)}"
    data-tip="Clear your choice"
    ...
  >
    <Icon name={icons.undo_2}/>
  </button>
}
