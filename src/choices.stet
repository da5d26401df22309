// The puzzles that an editor has chosen for a run's dates. A choice isn't saved, and reserves
// nothing. The page keeps it, and it's judged again for each proposal.
import calls
import time { Date }
import server/backend { Now, Staff }
import ../share/ordering { Slot, tokyo_date }
import ./access
import ./kinds
import ./matching { Candidate }
import ./proposal_rules
import ./proposals { open_slots }
import ./readership
import ./roles { Role }
import ./state { State }
import ./traces { has_trace_among }

// The puzzle's number, by its date.
pub type Choices = Map<Date, Int>

// Gives each date its choice if it can have that, and fills the others from the puzzles that are
// left.
pub fn fill_around(
  choices: Choices,
  eligible: [Candidate],
  passed_over: [Int],
  slots: [Slot],
) -> List<Candidate?> {
  claim result.size == slots.size
  claim every i in 0..result.size {
    if result[i] is some(pick) {
      eligible.has(pick)
        and pick.difficulty == slots[i].difficulty
        and (choices.get(slots[i].date) == pick.number or not passed_over.has(pick.number))
        and every earlier in 0..i { result[earlier]?.number != pick.number }
    }
  }

  claim grants_all_it_can(choices, eligible, slots, result)

  // A date that hasn't got its choice has the most used puzzle that's left for it.
  claim every i in 0..result.size {
    every other in eligible {
      if other.difficulty == slots[i].difficulty and not passed_over.has(other.number) {
        (result[i] is some(pick)
            and (choices.get(slots[i].date) == pick.number
              or pick.paper_count >= other.paper_count))
          or any at in 0..result.size {
            result[at]?.number == other.number
              and (at < i or choices.get(slots[at].date) == other.number)
          }
      }
    }
  }

  chosen = grant(choices, eligible, slots)
  taken = chosen.filter_map(pick => pick?.number)
  left = eligible.filter(it => not passed_over.has(it.number) and not taken.has(it.number))
  wanted = List.filled_by(slots.size, i => if chosen[i] is none {
    some(slots[i].difficulty)
  } else {
    none
  })

  proposed = matching.choose(left, wanted)
  List.filled_by(slots.size, i => if chosen[i] is none { proposed[i] } else { chosen[i] })
}

// Each date's choice, or none if it has none or can't have it. A puzzle that's chosen for two dates
// goes to the first that it suits.
fn grant(choices: Choices, eligible: [Candidate], slots: [Slot]) -> List<Candidate?> {
  claim result.size == slots.size
  claim every i in 0..result.size {
    if result[i] is some(pick) {
      eligible.has(pick)
        and pick.difficulty == slots[i].difficulty
        and choices.get(slots[i].date) == pick.number
        and every earlier in 0..i { result[earlier]?.number != pick.number }
    }
  }

  claim grants_all_it_can(choices, eligible, slots, result)

  var granted = List<Candidate?>()
  for slot in slots {
    if choices.get(slot.date) is some(number) and not granted.any(pick => pick?.number == number) {
      granted.push(
        eligible.first_where(it => it.number == number and it.difficulty == slot.difficulty)
      )
    } else {
      granted.push(none)
    }
  }

  granted
}

// A date has the choice that suits it, unless an earlier date has the same one.
spec fn grants_all_it_can(
  choices: Choices,
  eligible: [Candidate],
  slots: [Slot],
  picks: [Candidate?],
) -> Bool {
  every i in 0..picks.size {
    every wish in eligible {
      if choices.get(slots[i].date) == wish.number and wish.difficulty == slots[i].difficulty {
        any at in 0..=i {
          picks[at]?.number == wish.number and choices.get(slots[at].date) == wish.number
        }
      }
    }
  }
}

// Refuses a new choice, with the reason, unless a proposal would grant it and keep the others.
export query vet(
  editor: Staff,
  db: State,
  now: Now,
  paper_id: Text,
  number: Int,
  choices: Choices,
  date: Date,
  puzzle: Int,
) {
  claim if editor.role >= Role.editor.rank() and db.papers.row(paper_id) is not none {
    succeeds
      == proposal_rules.may_choose(db, paper_id, number, tokyo_date(now), choices, date, puzzle)
  }

  pass = access.editor_pass(db, editor, paper_id)
  kind_id = pass.run(db, number).order.kind_id
  slots = open_slots(db, pass, number, tokyo_date(now))
  slot = slots.first_where(it => it.date == date)
    else fail refusal("The desk is no longer proposing for this date.")
  found = db.puzzles.get(puzzle) else fail refusal("No. {puzzle} isn't in the catalog.")
  if found.kind_id != kind_id {
    (its, ours) = (kinds.name_of(db, found.kind_id), kinds.name_of(db, kind_id))
    fail refusal("No. {puzzle} is {its}, and this run is {ours}.")
  }

  if found.difficulty != slot.difficulty {
    fail refusal(
      "No. {puzzle} is {found.difficulty.name}, and this date is {slot.difficulty.name}."
    )
  }

  if found.is_retired { fail refusal("No. {puzzle} is retired.") }
  key = (puzzle, copy paper_id)
  if db.placements.has(key) { fail refusal("No. {puzzle} has already gone to this paper.") }

  // The first test is for rows that no change could have saved, as `is_new_to_readers` explains.
  if has_trace_among(db, key, readership.reach_of(db, paper_id))
      or not readership.is_kept_apart_counting_moves(db, key) {
    fail refusal("No. {puzzle} has gone to another paper with the same readers.")
  }

  // A choice for a date of another difficulty can't be had, so it holds nothing.
  rival = slots.first_where(
    it => it.date != date and it.difficulty == slot.difficulty and choices.get(it.date) == puzzle
  )
  if rival is some(other) {
    fail refusal("No. {puzzle} is already chosen for {other.date}.")
  }
}

fn refusal(message: Str) -> calls.CallError { calls.invalid(message, field: "puzzle") }
