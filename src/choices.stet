// The puzzles that an editor has chosen for a run's dates. A choice isn't saved, and reserves
// nothing. The page keeps it, and it's judged again for each proposal.
import calls
import time { Date }
import server/backend { Now, Staff }
import ../share/ordering { Slot, tokyo_date }
import ./access
import ./kinds
import ./matching { Candidate }
import ./proposal_rules
import ./proposals { open_slots }
import ./readership
import ./roles { Role }
import ./state { State }

// The puzzle's number, by its date.
pub type Choices = Map<Date, Int>

// Each date's choice, or none if it has none or can't have it. A puzzle that's chosen for two dates
// goes to the first that it suits.
pub fn grant(choices: Choices, eligible: [Candidate], slots: [Slot]) -> List<Int?> {
  var granted = List<Int?>()
  for slot in slots {
    wanted = choices.get(slot.date)
    is_possible = wanted is some(number)
      and eligible.any(it => it.number == number and it.difficulty == slot.difficulty)
      and not granted.has(number)
    granted.push(if is_possible { wanted } else { none })
  }

  granted
}

// Refuses a new choice, with the reason, unless a proposal would grant it and keep the others.
export query vet(
  editor: Staff,
  db: State,
  now: Now,
  paper_id: Text,
  number: Int,
  choices: Choices,
  date: Date,
  puzzle: Int,
) {
  claim if editor.role >= Role.editor.rank() and db.papers.row(paper_id) is not none {
    succeeds
      == proposal_rules.may_choose(db, paper_id, number, tokyo_date(now), choices, date, puzzle)
  }

  pass = access.editor_pass(db, editor, paper_id)
  kind_id = pass.run(db, number).order.kind_id
  slots = open_slots(db, pass, number, tokyo_date(now))
  slot = slots.first_where(it => it.date == date)
    else fail refusal("The desk is no longer proposing for this date.")
  found = db.puzzles.get(puzzle) else fail refusal("No. {puzzle} isn't in the catalog.")
  if found.kind_id != kind_id {
    (its, ours) = (kinds.name_of(db, found.kind_id), kinds.name_of(db, kind_id))
    fail refusal("No. {puzzle} is {its}, and this run is {ours}.")
  }

  if found.difficulty != slot.difficulty {
    fail refusal(
      "No. {puzzle} is {found.difficulty.name}, and this date is {slot.difficulty.name}."
    )
  }

  if found.is_retired { fail refusal("No. {puzzle} is retired.") }
  if db.placements.has((puzzle, paper_id)) {
    fail refusal("No. {puzzle} has already gone to this paper.")
  }

  if not readership.will_be_kept_apart(db, (puzzle, paper_id)) {
    fail refusal("No. {puzzle} has gone to another paper with the same readers.")
  }

  // A choice for a date of another difficulty can't be had, so it holds nothing.
  rival = slots.first_where(
    it => it.date != date and it.difficulty == slot.difficulty and choices.get(it.date) == puzzle
  )
  if rival is some(other) {
    fail refusal("No. {puzzle} is already chosen for {other.date}.")
  }
}

fn refusal(message: Str) -> calls.CallError { calls.invalid(message, field: "puzzle") }
