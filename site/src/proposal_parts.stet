// What a run's proposal and a proposal of replacements both show.
import calls { Seen }
import icons { Icon }

pub view Tally(puzzles: List<Int?>, reused: Int) {
  live unfilled = puzzles.count(puzzle => puzzle is none)
  live fresh = puzzles.size - @unfilled - reused

  <dl class="tally">
    <div><dt>"Reused"</dt><dd>"{reused}"</dd></div>
    <div><dt>"Fresh"</dt><dd>"{@fresh}"</dd></div>
    <div class.danger={@unfilled > 0}><dt>"Unfilled"</dt><dd>"{@unfilled}"</dd></div>
  </dl>
}

// `on.accept` is given the plan as the editor saw it. Give this a key that follows their own
// changes to the plan, so that those don't count as someone else's.
pub view ConfirmButton<Plan: Copy + Equal + Owned>(
  plan: Plan,
  on.accept: Seen<Plan>,
  children: view(),
  ...button,
) {
  live decision = calls.deciding_on(plan)

  <button class="primary" on.click={await on.accept(@decision.seen)} ...>
    <Icon name={icons.stamp}/>children()
  </button>
}

pub view StartOver(passed_over: List<Int>, choice_count: Int = 0, ...button) {
  if not passed_over.is_empty() or choice_count > 0 {
    <p class="muted">
      if not passed_over.is_empty() {
        "You've passed over {passed_over.map(number => Text("No. {number}")).join(", ")}. "
      }
      if choice_count > 0 {
        "You've chosen for {choice_count.with_noun("date", "dates")}. "
      }
      <button class="link" ...>"Start over"</button>
    </p>
  }
}

pub view PassOverButton(number: Int, ...button) {
  <button
    class="ghost icon small"
    aria-label="Pass over No. {number}"
    data-tip="Pass over this puzzle"
    ...
  >
    <Icon name={icons.x}/>
  </button>
}

// `also_in` names the papers that have had a proposed puzzle.
pub view Freshness(also_in: List<Text>) {
  if also_in.is_empty() {
    <small><Icon name={icons.sparkle}/>"Fresh"</small>
  } else {
    <small tabindex="0" data-tip="Also in {also_in.join(", ")}">
      <Icon name={icons.repeat}/>"Reused"
    </small>
  }
}

// Why a date has no puzzle.
pub view WhyUnfilled(is_passed_over: Bool) {
  <small>
    if is_passed_over { "Passed over" } else { "None eligible" }
  </small>
}
