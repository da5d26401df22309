// What an editor has done to a date, and how a notice puts that.

pub type Outcome = replaced(Int) | unfilled | dropped

// As in "No. 1 → No. 3", or just "Dropped" for a date that had no puzzle.
pub fn change_text(old_puzzle: Int?, outcome: Outcome) -> Text {
  latest: Text = match outcome {
    :replaced(number) => "No. {number}"
    :unfilled => "Unfilled"
    :dropped => "Dropped"
  }

  if old_puzzle is some(number) { "No. {number} → {latest}" } else { latest }
}
