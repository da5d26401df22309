// What an editor has done to a date.

pub type Outcome = replaced(Int) | unfilled | dropped
