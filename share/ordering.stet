// What the page and the server both know about an order.
import time { Date }

pub table Difficulty | label: Str {
  easy               | "Easy"
  medium             | "Medium"
  hard               | "Hard"
}

// One date of a run, and the difficulty that the paper wants on it.
pub data Slot { key date: Date, difficulty: Difficulty }
