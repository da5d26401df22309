# Notes

## Open questions

There are none.

## Rules that must always hold

Who may see and do what:

- A visitor can only sign in or reset a password. Accounts come by invitation.
- A client works for one paper. They order runs for it, cancel one that's still waiting, and see its
  runs and their confirmed puzzle numbers.
- A client never sees another paper's orders, nor the other papers, the catalog or a proposal.
- An editor keeps the kinds, the catalog, the regions and the papers, and says which paper each
  client works for. They see every run, and may order one on a paper's behalf.
- Only an editor confirms or declines a run.
- An admin is an editor who also gives out roles.

Puzzles:

- No puzzle goes to the same paper twice.
- No puzzle goes to two papers that share a region, even when two runs are confirmed together, or a
  paper's regions are edited later.
- No puzzle goes out to a region where another paper has had it, even if that paper has left, and
  even when a confirmation and a change of regions come together.
- When a puzzle goes out, the regions that a paper is moving into count as its own.
- No puzzle is proposed, or goes to a paper, while it's retired.
- A date gets at most one puzzle, of the kind and the difficulty that were ordered for it.
- A puzzle that has gone to a paper is never taken back, relabeled or deleted.
- A fresh puzzle is only proposed when every eligible one that has gone elsewhere is taken or passed
  over.
- A date with no eligible puzzle stays unfilled, and both the editor and the client can see that.
- The editor confirms exactly the puzzles that were on their screen, or nothing.
- "Dates to check" has every date that it should, and no others. Only editors see it or its reasons.
- A proposal that hasn't changed can be confirmed, as long as it has a date still to come.
- What a run asks for never changes once it's ordered.

## Other rules

- A puzzle's number is from 1 to 9,999,999, and is unique across all kinds. It's easy, medium or hard.
- A batch of up to 1,000 puzzles is added whole or not at all. It's refused if a comma could be a
  thousands separator, as in 4,200 or 101,102.
- A retired puzzle stays on the dates that already have it, and can be put back in use.
- Two kinds can't have the same name. A kind can be renamed, but not deleted.
- The regions are Japan's 47 prefectures, and any abroad that an editor adds. One can't be removed
  while a paper lists it, or while a puzzle counts as having gone there.
- An editor may add any region. Two names are two places, even if they overlap.
- A new region is refused if it's Japan or a prefecture, in English or in kanji, or if it differs
  from a region only in case, width, accents, spaces or punctuation.
- A paper has a name of its own and at least one region, and can't be deleted.
- When a paper drops a region, each puzzle that it has at that moment, on any date, counts as having
  gone there for good, even if the region was entered by mistake. The proposals, the queue, the
  stock and the puzzle's map all go by this. Puzzles that it gets afterwards don't count there.
- Dropping a region from "Moving into" leaves no trace. Shifting a listed region to "Moving into"
  drops it. Regions that were dropped before the desk kept this record stay forgotten.
- Adding a region is refused if the paper has a puzzle that another paper had there, whether or not
  that one has since left. The editor can list it under "Moving into" instead.
- A client who has no paper yet can sign in, and sees no runs until an editor gives them one.
- A run is for one kind, and has each date once. It lasts a year at most, and ends within two years.
- An unsent order, or an unsaved paper, stays on the device for that account, through a sign-out.
- Dates go by Tokyo's calendar. Today can be ordered, and a date that has passed can't.
- A paper can't order a kind and difficulty for a date that a waiting or confirmed run has it on.
- Only a waiting run can be canceled, or declined. A decline needs a reason, which the paper sees.
- While 500 of the runs that a paper ordered in the past year stand canceled, only an editor can
  order for it.
- Dates are filled in order. Each gets the eligible puzzle that the most papers have had, and of
  those the lowest number.
- A puzzle is "printed elsewhere" from when it's confirmed, even if that date hasn't come yet.
- A client may guess what it can from gaps in its own numbers.
- A proposal reserves nothing. If it has changed by the time it's confirmed, nothing is saved.
- The editor can pass over a proposed puzzle for the next best, even if that's a fresh one. A reload
  or Back keeps that, but opening the run afresh doesn't.
- An unfilled date says "Passed over" if a puzzle that was passed over is eligible for it, and
  otherwise "None eligible". So one such puzzle marks every unfilled date of its difficulty.
- A run can be confirmed with dates unfilled. The editor fills those later, until they've passed.
- A confirmed date is in "Dates to check" if it's today or later, and its puzzle is retired or has
  also gone, on any date, to another paper with the same readers. For this, a paper's readers are in
  the regions that it lists, is moving into, or dropped while it had that puzzle.
- That list has a line for each run, nearest date first, and is hidden when it's empty. The run
  marks each such date with every reason. Its puzzle stays, and the editor calls the paper.
- The stock is judged as it would be once every open run was confirmed, nearest date first. A
  difficulty is short if a date would go unfilled, and low if fewer fresh puzzles than the kind's
  reserve would be left.
- Of runs that are due on the same date, the desk and the forecast take the paper that was added
  first, and then its earlier run.
