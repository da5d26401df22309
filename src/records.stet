// The rows that the server saves. A form shows the message that follows each `where`.
import time { Date }
import ../share/ordering { Difficulty, Slot }
import ../share/outcomes { Outcome }

pub type Name = Text
  where not it.is_blank() and it.char_count() <= 60, "Enter a name of up to 60 characters."

pub type Note = Text where it.char_count() <= 500, "Keep it to 500 characters."
pub type Regions = List<Text> where not it.is_empty()
pub type Reserve = Int where 0 <= it <= 9_999, "Enter a number from 0 to 9,999."

// A kind is running low when fewer than `reserve` fresh puzzles are left at some difficulty.
pub data Kind { name: Name, reserve: Reserve }

// A retired puzzle goes to no more papers.
pub data Puzzle { kind_id: Text, difficulty: Difficulty, is_retired: Bool = false }

// The regions that a paper is `moving_into` count as its own, for good, for each puzzle that it
// gets meanwhile, but not for those that it has already had.
pub data Paper { name: Name, regions: Regions, moving_into: List<Text> = [] }

pub fn Paper.reaches(self, region: Text) -> Bool {
  @regions.has(region) or @moving_into.has(region)
}

pub fn Paper.shared_with(self, other: Paper) -> List<Text> {
  (@regions + @moving_into).filter(region => other.reaches(region))
}

pub table RunStatus | label: Str {
  waiting           | "Waiting"
  confirmed         | "Confirmed"
  declined          | "Declined"
  canceled          | "Canceled"
}

pub fn RunStatus.is_live(self) -> Bool { self is :waiting | :confirmed }

pub type Slots = List<Slot>
  where it.size > 0 and every i in 1..it.size { it[i - 1].date < it[i].date }

// What a paper asked for, which never changes.
pub data Order { kind_id: Text, slots: Slots, note: Note, placed_by: Text, placed_at: Moment }

// `reason` is why the editor declined it, and `dropped` has the dates that were called off after it
// was confirmed.
pub data Run {
  order: Order,
  status: RunStatus = :waiting,
  reason: Note = "",
  dropped: List<Date> = [],
}

// Says which of a paper's dates a puzzle was confirmed for. One that's withdrawn has left that
// date, but the paper has seen it, so it still counts as having gone there.
pub data Placement { run_number: Int, date: Date, is_withdrawn: Bool = false }

// Tells a paper that an editor has changed one of its dates. It's open until it's ticked off.
pub data Notice {
  run_number: Int,
  kind_id: Text,
  old_puzzle: Int?,
  outcome: Outcome,
  is_open: Bool = true,
}
