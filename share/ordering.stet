// What the page and the server both know about an order.
import time { Date }

pub table Difficulty | label: Str {
  easy               | "Easy"
  medium             | "Medium"
  hard               | "Hard"
}

// One date of a run, and the difficulty that the paper wants on it.
pub data Slot { key date: Date, difficulty: Difficulty }

pub const max_run_days = 366

// This catches a mistyped year.
pub const max_days_ahead = 730

// The desk goes by the date in Tokyo, which has no summer time.
pub fn tokyo_date(now: Moment) -> Date { time.date(now + 9h) }

pub fn days_between(from: Date, to: Date) -> Int { Int(to.day_number()) - from.day_number() }

// Says why a run from `first` through `last` can't be ordered, or returns none if it can.
pub fn span_refusal(first: Date, last: Date, today: Date) -> Text? {
  if last < first { return "The last date is before the first." }
  if first < today { return "{first} has already passed in Tokyo." }
  if days_between(today, last) > max_days_ahead { return "Order at most two years ahead." }
  if days_between(first, last) >= max_run_days { return "A run can last a year at most." }
  none
}
