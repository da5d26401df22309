// The form that orders a run. A usual week fills in the calendar, where any date can then differ.
import calls
import locale
import router
import time { Date }
import widgets/toasts
import ../../share/ordering { Difficulty, Slot, span_refusal }
import ../../src/kinds
import ../../src/orders { Request }
import ../../src/records { Note }
import ./calendar { Calendar }
import ./forms { Field }
import ./layout { Shell }
import ./puzzle_forms { DifficultyOptions, KindOptions }

// `week` starts with Monday. A day that's none has no puzzle.
data Pattern {
  week: List<Difficulty?> = [:easy, :easy, :medium, :medium, :medium, :hard, :hard],
  exceptions: Map<Date, Difficulty?> = Map(),
}

fn Pattern.difficulty_on(self, date: Date) -> Difficulty? {
  if @exceptions.get(date) is some(exception) { exception } else { @week[date.weekday() - 1] }
}

fn Pattern.slots(self, first: Date, last: Date) -> List<Slot> {
  first.through(last).filter_map(date => Slot { date, difficulty: try @difficulty_on(date) })
}

view OrderScreen(paper_id: Text) at "/order/{paper_id}" in Shell {
  live blank = await Server.orders.blank(paper_id)
  live all_kinds = await Server.kinds.list()
  var first: Date? = @blank.today.monday().plus_days(7)
  var last: Date? = @blank.today.monday().plus_days(20)
  var pattern = Pattern {}

  action place(kind_id: Text, note: Note) {
    skip if running

    (some(from), some(to)) = (@first, @last) else return
    if span_refusal(from, to, @blank.today) is some(reason) { fail calls.invalid(reason) }
    number = await Server.orders.place(paper_id, Request {
      kind_id,
      slots: @pattern.slots(from, to),
      note,
    })

    toasts.show("Run {number} has been ordered.", kind: :success)
    router.push("/runs/{paper_id}/{number}")
  }

  <title>"Order a run"</title>
  <hgroup><h1>"Order a run"</h1><p>"For {@blank.paper}"</p></hgroup>
  if @all_kinds.is_empty() {
    <p class="empty">"No kinds of puzzle are on offer yet."</p>
    return
  }
  <form class="order-form" on.submit={place(form)}>
    <div class="columns">
      <div>
        <label>
          "Kind of puzzle"
          <select name="kind_id" required><KindOptions choices={@all_kinds}/></select>
        </label>
      </div>
      <Field label="First date" type="date" value={edit @first} required/>
      <Field label="Last date" type="date" value={edit @last} required/>
    </div>
    <UsualWeek pattern={edit @pattern}/>
    if @first is some(from) and @last is some(to) {
      if span_refusal(from, to, @blank.today) is some(reason) {
        <p class="alert warning">{reason}</p>
      } else {
        <EachDate pattern={edit @pattern} first={from} last={to} today={@blank.today}/>
      }
    }
    <label>"A note for the editor, if you have one" <textarea name="note"></textarea></label>
    <footer><button class="primary">"Place the order"</button></footer>
  </form>
}

view UsualWeek(edit pattern: Pattern) {
  <h2>"A usual week"</h2>
  <div class="usual-week">
    for weekday in 1..=7 {
      <label>
        {locale.weekday_name(weekday)}
        <DifficultySelect
          chosen={@pattern.week[weekday - 1]}
          on.pick={@pattern.week[weekday - 1] = value}
        />
      </label>
    }
  </div>
}

view EachDate(edit pattern: Pattern, first: Date, last: Date, today: Date) {
  <hgroup>
    <h2>"Date by date"</h2><p>"Change any date that's different, such as a press holiday."</p>
  </hgroup>
  <Calendar label="Dates" first={first} last={last} today={today}>
    view day(date) {
      <DifficultySelect
        aria-label={locale.date(date)}
        chosen={@pattern.difficulty_on(date)}
        on.pick={@pattern.exceptions[date] = value}
      />
    }
  </Calendar>
  <output>{tally(@pattern.slots(first, last))}</output>
}

view DifficultySelect(chosen: Difficulty?, on.pick: Difficulty?, ...select) {
  <select
    class="level {chosen?.name else "skipped"}"
    value={Text(chosen?.name else "")}
    on.change={on.pick(Difficulty.from_name(value))}
    ...
  >
    <DifficultyOptions/>
    <option value="">"None"</option>
  </select>
}

fn tally(slots: [Slot]) -> Text {
  counts: List<Text> =
    Difficulty.all.map(it => "{slots.count(slot => slot.difficulty == it)} {it.name}")
  "{slots.size.with_noun("puzzle", "puzzles")}: {counts.join(", ")}"
}
