// The dates that scenes order. A scene's first day is Monday 2027-03-01.
import time { Date }
import ../../share/ordering { Difficulty, Slot }

pub fn march(day: Int) -> Date { Date.of(2027, 3, day) else panic("March has no such day") }

// One date after another, from the day of March that's given.
pub fn daily(from: Int, difficulties: [Difficulty]) -> List<Slot> {
  List.filled_by(difficulties.size, i => Slot {
    date: march(from + i),
    difficulty: difficulties[i],
  })
}
