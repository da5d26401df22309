# Notes

README.md explains the words *eligible*, *fresh* and *withdrawn*.

## Rules that must always hold

Who may see and do what:

- A visitor can only sign in or reset a password. Accounts come by invitation.
- A client works for one paper. They order runs for it, cancel one that's still waiting, drop
  dates of one that's confirmed, and see its runs, their confirmed puzzle numbers and its notices.
- A client never sees another paper's orders or notices, nor the other papers, the catalog or a
  proposal.
- An editor keeps the kinds, the catalog, the regions and the papers, and says which paper each
  client works for. They see every run, and may order one on a paper's behalf.
- Only an editor confirms or declines a run, or chooses or replaces a puzzle.
- An admin is an editor who also gives out roles.

Keeping readers apart. These count withdrawn puzzles too, and hold even when confirmations,
replacements and changes of regions come together:

- No puzzle goes to the same paper twice.
- No puzzle goes to two papers that share a region, even if a paper's regions are edited later.
- No puzzle goes out to a region where another paper has had it, even if that paper has left. When
  a puzzle goes out, the regions that any paper is moving into count as its own, and they go on
  counting for each puzzle that it got meanwhile.

Runs and puzzles:

- What a run asks for never changes once it's ordered.
- A date has at most one puzzle, of the kind and the difficulty that were ordered for it.
- No puzzle is proposed, or goes to a paper, while it's retired.
- Unless the editor chose it, a fresh puzzle is only proposed when every eligible one that has gone
  elsewhere is taken or passed over.
- A date with no eligible puzzle stays unfilled, and both the editor and the client can see that.
- The editor confirms exactly the puzzles that were on their screen, or nothing. So a date that's
  confirmed as "Chosen" gets that very puzzle, and a choice is never swapped without a word.
- A proposal that hasn't changed can be confirmed, as long as it has a date still to come.
- A batch is cataloged with the difficulty that the editor saw when the dialog opened, or picked
  since.
- A puzzle that has gone to a paper is never relabeled or deleted.

Confirmed dates:

- A puzzle on today's date, or an earlier one, never changes.
- A dropped date stays dropped, and has no puzzle.
- An editor never replaces or drops a date without leaving the paper a notice, which stays until
  it's ticked off.
- A client never gets a mail about an older change after one about a newer change.
- "Dates to check" has every date that it should, and no others. Only editors see it or its reasons.

## Other rules

The catalog:

- A puzzle's number is from 1 to 9,999,999, and is unique across all kinds. It's easy, medium or hard.
- A batch of up to 1,000 puzzles is added whole or not at all. It's refused if a comma could be a
  thousands separator, as in 4,200 or 101,102. "、" always separates numbers, so 8、200 is two.
- On a run's page, "Add puzzles" starts at the difficulty of the first unfilled date. Whatever
  happens to the run meanwhile, it stays as it was filled in until the editor adds or cancels.
- A retired puzzle can be put back in use.
- Two kinds can't have the same name. A kind can be renamed, but not deleted.

Papers and regions:

- A paper has a name of its own and at least one region, and can't be deleted.
- The regions are Japan's 47 prefectures, and any abroad that an editor adds. A new one is refused
  if it's Japan or a prefecture, in English or in kanji, or if it differs from a region only in
  case, width, accents, spaces or punctuation.
- A puzzle leaves a *trace* in each region that its paper leaves while it has the puzzle, on any
  date, and in each that its paper is moving into when the puzzle is confirmed for it, even as a
  replacement. Shifting a listed region to "Moving into" is leaving it. The puzzle then counts as
  having gone there for good, even if it's withdrawn or the region was entered by mistake. The
  proposals, the queue, the stock and the puzzle's map all go by this.
- A paper can't add a region if it has a puzzle that another paper has there, or left a trace of
  there. The editor can list it under "Moving into" instead.
- A region can't be removed while a paper lists it or is moving into it, or a puzzle has left a
  trace there.

People:

- Inviting a client again, before they've accepted, keeps their paper unless another is picked. The
  name and the role come from the form. "Works for" takes someone off a paper, as another role does.
- A client who has no paper yet can sign in, and sees no runs until an editor gives them one.
- An unsent order, or an unsaved paper, stays on the device for that account, through a sign-out.

Ordering:

- Dates go by Tokyo's calendar. Today can be ordered, and a date that has passed can't.
- A run is for one kind, and has each date once. It lasts a year at most, and ends within two years.
- A paper can't order a kind and difficulty for a date that a waiting or confirmed run has it on,
  unless that run has dropped the date.
- Only a waiting run can be canceled, or declined. A decline needs a reason, which the paper sees.
- While 500 of the runs that a paper ordered in the past year stand canceled, only an editor can
  order for it.

Proposals:

- Dates that aren't chosen for are filled in order. Each gets the eligible puzzle that the most
  papers have had, and of those the lowest number. A paper has had a puzzle from when it's
  confirmed, even if that date hasn't come yet.
- Neither a proposal nor a choice reserves anything. The queue, the stock, replacements, other runs
  and other editors take no account of a choice.
- The editor can pass over a proposed puzzle for the next best, even if that's a fresh one. A run's
  page and its replacements share what's passed over.
- An unfilled date says "Passed over" if a puzzle that was passed over is eligible for it, and
  otherwise "None eligible". So one such puzzle marks every unfilled date of its difficulty, unless
  it's chosen for another date.
- A reload or Back keeps what's passed over, what's chosen and the dates that are picked, but
  opening the run afresh doesn't. The first two also last through replacing the run's dates, and
  "Start over" on the run's page clears them.
- A run can be confirmed with dates unfilled. The editor fills those later, until they've passed.
- The stock is judged as it would be once every open run was confirmed, nearest date first. A
  difficulty is short if a date would go unfilled, and low if fewer fresh puzzles than the kind's
  reserve would be left.
- Of runs that are due on the same date, the desk and the forecast take the paper that was added
  first, and then its earlier run.

Choosing a puzzle:

- On a run's page, an editor can type a number for any date that the desk is proposing for, even one
  that would be unfilled. A replacement can't be chosen.
- Any puzzle that's eligible for the date can be chosen, even a fresh one while used ones are left,
  one that's passed over, or one that's proposed for another date. It's marked "Chosen", as well as
  fresh or reused, and is counted in the totals. No other date of the run is proposed it.
- Anything else is refused with a reason, and the date keeps what it had. So is a puzzle that's
  chosen for another date of the run, until that choice is changed or cleared.
- A chosen puzzle can't be passed over. One that was passed over before it was chosen still is, once
  the choice is cleared.
- If a choice stops being possible, its date says that it can't be had, and is proposed for as
  usual. So does a date that has since passed, been dropped or been given another puzzle. That stays
  until the editor changes or clears the choice, or confirms. If it becomes possible again before
  then, it's "Chosen" again.
- Once it's confirmed, a chosen date is like any other, and leaves no notice or mail.

Dates to check:

- A confirmed date is listed if it's today or later, and its puzzle is retired or has also gone, on
  any date, to another paper with the same readers. For this, a paper's readers are in the regions
  that it lists, is moving into, or left that puzzle's trace in.
- A withdrawn puzzle stops being a reason to check other papers' dates if its paper knew in time: a
  client dropped the date, or its notice was ticked off before that date came. A client's drop
  counts for every puzzle that the run has had on that date.
- The list has a line for each run, nearest date first, and is hidden when it's empty. The run marks
  each such date with every reason. Its puzzle stays until it's replaced or dropped.

Changing a confirmed run:

- Only a date with a puzzle can be replaced. Its replacement is proposed, passed over and confirmed
  by the rules above. A date that has none is marked first, and then becomes unfilled. A picked date
  that can no longer be replaced is left out of the proposal, so one that still has it is refused.
- A retired puzzle's page replaces it on all its dates after today, in every paper, with one
  confirmation. They're filled nearest first, with ties as in the queue, and each counts those
  before it as confirmed. A puzzle that's passed over there is passed over for all of them.
- A drop is asked about first. "All from" a date leaves out those that are already dropped, and is
  refused if it takes in today or an earlier date.
- A dropped date stays on its run and the schedule, marked "Dropped". It isn't unfilled, and isn't
  in the queue, the forecast or "Dates to check".
- A puzzle's page marks the date that it was withdrawn from.

Notices:

- Each date that an editor replaces or drops leaves one. It gives the kind, the date, any old
  number, and the new number, "Unfilled" or "Dropped", and no reason. A client's own drop leaves
  none, and neither does later filling.
- Open notices head the client's front page, earliest date first and then oldest, even once their
  dates have passed. "Got it" ticks off just those on the screen, for the whole paper. If another
  has appeared while the screen was open, the first press only points that out.
- "Changes not yet seen" has a line for each paper with open notices, earliest date first and then
  the paper that was added first. It's hidden when it's empty. An editor can tick them off too.
- Each of the paper's clients gets one mail for each such confirmation or drop, with their own
  paper's changes. That includes one who is only invited so far, but not one who is disabled, or has
  left the paper by the time it's sent. A mail that can't be sent is tried again for three days,
  but one that the relay refuses outright is given up at once. Only the log says so.
- A client's later mail waits until the earlier is sent or given up, also through a restart, and its
  own three days begin then. It holds up nothing else, such as another client's mail, or an
  invitation or a password reset.
