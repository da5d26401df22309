// The puzzles that an editor has chosen for a run's dates. A choice isn't saved, and reserves
// nothing. The page keeps it, and it's judged again for each proposal.
import time { Date }
import ../share/ordering { Slot }
import ./matching { Candidate }

// The puzzle's number, by its date.
pub type Choices = Map<Date, Int>

// Each date's choice, or none if it has none or can't have it. A puzzle that's chosen for two dates
// goes to the first that it suits.
pub fn grant(choices: Choices, eligible: [Candidate], slots: [Slot]) -> List<Int?> {
  var granted = List<Int?>()
  for slot in slots {
    wanted = choices.get(slot.date)
    is_possible = wanted is some(number)
      and eligible.any(it => it.number == number and it.difficulty == slot.difficulty)
      and not granted.has(number)
    granted.push(if is_possible { wanted } else { none })
  }

  granted
}
