// The dates that scenes order. A scene's first day is Monday 2027-03-01.
import time { Date }
import ../../share/ordering { Difficulty, Slot }

pub fn march(day: Int) -> Date { Date.of(2027, 3, day) else panic("March has no such day") }

// The date that's this many days after a scene's first.
pub fn date_of(day: Int) -> Date {
  march(1).plus_days(day) else panic("that's off the calendar")
}

// One date after another, from the day of March that's given.
pub fn daily(from: Int, difficulties: [Difficulty]) -> List<Slot> {
  List.filled_by(difficulties.size, i => Slot {
    date: march(from + i),
    difficulty: difficulties[i],
  })
}

// Easy dates, one after another. `first` counts from a scene's first day.
pub fn easy_days(first: Int, count: Int) -> List<Slot> {
  List.filled_by(count, i => Slot { date: date_of(first + i), difficulty: :easy })
}

// The longest run that can be ordered, from March 2.
pub fn a_whole_year() -> List<Slot> { easy_days(1, 366) }
