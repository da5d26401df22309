// The form that orders a run. A usual week fills in the calendar, where any date can then differ.
import calls
import drafts
import editing { Draft }
import locale
import router
import time { Date }
import widgets/toasts
import ../../share/ordering { Difficulty, Slot, span_refusal }
import ../../src/kinds { KindOption }
import ../../src/orders { Request }
import ../../src/records { Note }
import ./calendar { Calendar }
import ./forms { Field }
import ./layout { Shell }
import ./puzzle_forms { DifficultyOptions, KindOptions }

// These are rows, and not a Map, so that a draft of them can be kept on the device.
data Exception { key date: Date, difficulty: Difficulty? }

// `week` starts with Monday. A day that's none has no puzzle.
data Pattern {
  week: List<Difficulty?> = [:easy, :easy, :medium, :medium, :medium, :hard, :hard],
  exceptions: List<Exception> = [],
}

fn Pattern.difficulty_on(self, date: Date) -> Difficulty? {
  exception = @exceptions.first_where(it => it.date == date) else return @week[date.weekday() - 1]
  exception.difficulty
}

fn Pattern.slots(self, first: Date, last: Date) -> List<Slot> {
  first.through(last).filter_map(date => Slot { date, difficulty: try @difficulty_on(date) })
}

data OrderForm { kind_id: Text, first: Date, last: Date, pattern: Pattern, note: Note }

// The two weeks from next Monday.
fn OrderForm.new(offered: [KindOption], today: Date) -> OrderForm {
  OrderForm {
    kind_id: if offered is [only] { only.id } else { "" },
    first: today.monday().plus_days(7) else today,
    last: today.monday().plus_days(20) else today,
    pattern: Pattern {},
    note: "",
  }
}

view OrderScreen(paper_id: Text) at "/order/{paper_id}" in Shell {
  live blank = await Server.orders.blank(paper_id)
  live all_kinds = await Server.kinds.list()
  var draft =
    Draft<OrderForm>.blank().preset((edit new) => new.set(OrderForm(@all_kinds, @blank.today)))

  fn place(order: OrderForm) -> Int {
    OrderForm { kind_id, first, last, pattern, note } = order
    if span_refusal(first, last, @blank.today) is some(reason) { fail calls.invalid(reason) }
    await Server.orders.place(paper_id, Request {
      kind_id,
      slots: pattern.slots(first, last),
      note,
    })
  }

  <title>"Order a run"</title>
  <hgroup><h1>"Order a run"</h1><p>"For {@blank.paper}"</p></hgroup>
  if @all_kinds.is_empty() {
    <p class="empty">"No kinds of puzzle are on offer yet."</p>
    return
  }
  <form
    class="order-form"
    edits={edit @draft}
    key={paper_id}
    on.submit={
      number = await place(form)
      form.reset()
      toasts.show("Run {number} has been ordered.", kind: :success)
      router.push("/runs/{paper_id}/{number}")
    }
  >
    <drafts.Autosave name="order"/>
    <div class="columns">
      <div>
        <label>
          "Kind of puzzle"
          <select value={edit @draft.kind_id} required><KindOptions offered={@all_kinds}/></select>
        </label>
      </div>
      <Field label="First date" type="date" value={edit @draft.first} required/>
      <Field label="Last date" type="date" value={edit @draft.last} required/>
    </div>
    <UsualWeek pattern={edit @draft.pattern}/>
    if @draft.first.value() is some(from) and @draft.last.value() is some(to) {
      if span_refusal(from, to, @blank.today) is some(reason) {
        <p class="alert warning">{reason}</p>
      } else {
        <EachDate pattern={edit @draft.pattern} first={from} last={to} today={@blank.today}/>
      }
    }
    <label>
      "A note for the editor, if you have one" <textarea value={edit @draft.note}></textarea>
    </label>
    <footer><button class="primary">"Place the order"</button></footer>
  </form>
}

view UsualWeek(edit pattern: Draft<Pattern>) {
  <h2>"A usual week"</h2>
  <div class="usual-week">
    for weekday in 1..=7 {
      <label>
        {locale.weekday_name(weekday)}
        <DifficultySelect
          difficulty={@pattern.week[weekday - 1].value()}
          on.pick={@pattern.week[weekday - 1].set(value)}
        />
      </label>
    }
  </div>
}

view EachDate(edit pattern: Draft<Pattern>, first: Date, last: Date, today: Date) {
  live current = @pattern.value() else panic("a pattern has no part that can be left blank")

  fn make_exception(date: Date, difficulty: Difficulty?) {
    if @current.exceptions.find_where(it => it.date == date) is some(at) {
      @pattern.exceptions[at].difficulty.set(difficulty)
    } else {
      @pattern.exceptions.push(Draft.of(Exception { date, difficulty }))
    }
  }

  <hgroup>
    <h2>"Date by date"</h2><p>"Change any date that's different, such as a press holiday."</p>
  </hgroup>
  <Calendar label="Dates" first={first} last={last} today={today}>
    view day(date) {
      <DifficultySelect
        aria-label={locale.date(date)}
        difficulty={@current.difficulty_on(date)}
        on.pick={make_exception(date, value)}
      />
    }
  </Calendar>
  <output>{tally(@current.slots(first, last))}</output>
}

view DifficultySelect(difficulty: Difficulty?, on.pick: Difficulty?, ...select) {
  <select
    class="level {difficulty?.name else "skipped"}"
    value={Text(difficulty?.name else "")}
    on.change={on.pick(Difficulty.from_name(value))}
    ...
  >
    <DifficultyOptions/>
    <option value="">"None"</option>
  </select>
}

fn tally(slots: [Slot]) -> Text {
  counts: List<Text> =
    Difficulty.all.map(it => "{slots.count(slot => slot.difficulty == it)} {it.name}")
  "{slots.size.with_noun("puzzle", "puzzles")}: {counts.join(", ")}"
}
