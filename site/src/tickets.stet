// A ticket is what one run has on one date of a calendar.
import ../../share/ordering { Difficulty }
import ../../src/records { RunStatus }
import ../../src/runs { Day }
import ./badges { DifficultyMark }

pub type Look = filled | pending | unfilled

pub view Ticket(difficulty: Difficulty, look: Look, children: view()) {
  <div class="ticket {difficulty.name} {look.name}">
    <DifficultyMark difficulty={difficulty}/>
    children()
  </div>
}

pub view DayTicket(day: Day, status: RunStatus) {
  if day.puzzle is some(number) {
    <Ticket difficulty={day.difficulty} look={:filled}><PuzzleNumber number={number}/></Ticket>
  } else if status is :confirmed {
    <Ticket difficulty={day.difficulty} look={:unfilled}><strong>"Unfilled"</strong></Ticket>
  } else {
    <Ticket difficulty={day.difficulty} look={:pending}><small>{status.label}</small></Ticket>
  }
}

pub view PuzzleNumber(number: Int) {
  <strong><span class="wide-only">"No. "</span>"{number}"</strong>
}
