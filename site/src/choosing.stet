// Choosing the puzzle for a date, on a run's page.
import icons { Icon }
import locale
import time { Date }
import ../../src/choices { Choices }
import ../../src/proposals { Plan }
import ../../src/runs { Day, RunSummary }
import ./calendar { short_date }
import ./forms { Field, FormButtons, FormDialog }

// The choices as the address has them, in one parameter such as "2027-03-15_5.2027-03-16_4". An
// entry that can't be read is left out.
pub data ChoicesParameter { choices: Choices = Map() }

pub ChoicesParameter is Shown {
  fn text(self) -> Text {
    @choices.keys().map(date => Text("{date}_{@choices[date]}")).join(".")
  }
}

pub ChoicesParameter is FromText {
  fn read(text: Str) -> ChoicesParameter? {
    ChoicesParameter { choices: Map.of(text.split('.').list().filter_map(read_entry), it => it) }
  }
}

fn read_entry(entry: Str) -> (Date, Int)? {
  (date, some(puzzle)) = entry.cut('_') else return none
  (try Date.parse(date), try puzzle.to_int())
}

// The day's choice, if it neither has that puzzle nor is proposed it.
pub fn lost_choice(day: Day, plan: Plan) -> Int? {
  choice = try plan.choices.get(day.date)
  proposed = plan.picks.first_where(pick => pick.slot.date == day.date)?.puzzle
  if day.puzzle == choice or proposed == choice { none } else { choice }
}

// A year's calendar is too long for the editor to notice one date's note.
pub view LostChoices(days: List<Day>, plan: Plan) {
  live lost = days.filter(day => lost_choice(day, plan) is not none)

  if not @lost.is_empty() {
    <p class="alert warning" role="status">
      "What you chose can't be had for {@lost.map(day => short_date(day.date)).join(", ")}."
    </p>
  }
}

pub view ChoiceDialog(run: RunSummary, day: Day, choices: Choices, on.choose: Int, on.close) {
  fn choose(puzzle: Int) {
    await Server.choices.vet(run.paper_id, run.number, choices, day.date, puzzle)

    // This isn't awaited, so it does nothing if the dialog has been closed meanwhile.
    on.choose(puzzle)
  }

  <FormDialog title="Choose for {locale.date(day.date)}" on.close={on.close()}>
    <form on.submit={await choose(form)}>
      <Field
        label="Puzzle number"
        hint="This date is {day.difficulty.name}."
        name="puzzle"
        inputmode="numeric"
        autocomplete="off"
        required
        autofocus
      />
      <FormButtons submit="Choose it" on.cancel={on.close()}/>
    </form>
  </FormDialog>
}

pub view ChooseButton(date: Date, ...button) {
  <button
    class="ghost icon small choose"
    aria-label="Choose for {locale.date(date)}"
    data-tip="Choose this date's puzzle"
    ...
  >
    <Icon name={icons.pencil}/>
  </button>
}

pub view ClearChoiceButton(date: Date, ...button) {
  <button
    class="ghost icon small"
    aria-label="Clear the choice for {locale.date(date)}"
    data-tip="Clear your choice"
    ...
  >
    <Icon name={icons.undo_2}/>
  </button>
}
