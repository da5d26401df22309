// A ticket is what one run has on one date of a calendar.
import ../../share/ordering { Difficulty }
import ../../src/records { RunStatus }
import ../../src/runs { Day }
import ./badges { DifficultyMark }

pub type Look = filled | troubled | pending | unfilled | dropped

// `kind` is for a calendar that has several runs on it.
pub view Ticket(difficulty: Difficulty, look: Look, kind: Str = "", children: view()) {
  <div class="ticket {difficulty.name} {look.name}">
    if not kind.is_empty() { <span class="ticket-kind">{kind}</span> }
    <DifficultyMark difficulty={difficulty}/>
    children()
  </div>
}

pub view DayTicket(day: Day, status: RunStatus, kind: Str = "") {
  if day.puzzle is some(number) {
    <Ticket difficulty={day.difficulty} look={:filled} kind={kind}>
      <PuzzleNumber number={number}/>
    </Ticket>
  } else if day.is_dropped {
    <Ticket difficulty={day.difficulty} look={:dropped} kind={kind}>
      <small>"Dropped"</small>
    </Ticket>
  } else if status is :confirmed {
    <Ticket difficulty={day.difficulty} look={:unfilled} kind={kind}>
      <strong>"Unfilled"</strong>
    </Ticket>
  } else {
    <Ticket difficulty={day.difficulty} look={:pending} kind={kind}>
      <small>{status.label}</small>
    </Ticket>
  }
}

pub view PuzzleNumber(number: Int) {
  <strong><span class="prefix">"No. "</span>"{number}"</strong>
}
