# Puzzles for the Papers

A puzzle publisher's order desk, written in Stet. Newspapers order runs of dates, with a difficulty for each. The desk proposes a puzzle for each date, reusing ones that have gone elsewhere before fresh ones, and keeps each puzzle away from papers that share readers. The editor can choose any date's puzzle instead, by typing its number. They confirm the run, and the paper sees its numbers. If a confirmed puzzle is later retired, or turns out to reach another paper's readers, its dates are listed for the editor to check. Dates after today can then be replaced or dropped, and the paper gets a notice and a mail. [NOTES.md](NOTES.md) has the rules.

## Starting it
These need Node 22.15 or later.

    ADMIN_EMAIL=you@example.com ADMIN_PASSWORD=… stet run --watch   # http://127.0.0.1:8081
    stet prove && stet test --scripts                                # The scripts need Python 3.

Sign in as that admin, and the desk lists the first steps: add kinds, catalog puzzles, add papers, and invite their people. Invitations, forgotten passwords and changed dates go by mail, which `stet run` prints. An admin gives out roles, and can demote or disable another admin.

## What's proved
A puzzle is *withdrawn* when it's replaced or its date is dropped, and it still counts as one that its paper has. It's *eligible* for a date if it has the kind and difficulty that were ordered, isn't retired, and hasn't gone to that paper or its readers. It's *fresh* if no paper has had it.

All of the proofs have these limits:
- They stop at the server's reply. What the page shows and sends back is only tested, and so is all of the mail.
- They go by what's saved. That papers' regions, the catalog and people's roles and papers are saved as they were entered is only tested.
- Working out today's date in Tokyo is only tested.
- They trust Stet's store and its signing in, and say nothing of a call that panics, or runs out of time or disk.

**For every change that the server saves** (src/state.stet and src/revisions.stet):
- Two papers that share a region never have the same puzzle.
- When a paper drops a region, the puzzles that it has just then, and no others, count as having gone there for good. No other paper that lists the region ever has one of them.
- A puzzle that goes to a paper while it's moving into a region counts as having gone there for good too, even once it's withdrawn. It never goes out to another paper that lists the region or is moving into it. A region is only recorded for this, or for a drop.
- A puzzle only goes out if it's eligible, and only to a confirmed run's date that isn't dropped. For this, a paper's readers include those in the regions that it's moving into.
- A paper gets a puzzle for just one date. It can be withdrawn from that date, but is never forgotten, moved, put back, relabeled or deleted.
- A puzzle is only withdrawn, and a date only dropped, while that date is after today. A dropped date loses its puzzle, and stays dropped.
- An editor who withdraws a puzzle or drops a date leaves that paper an open notice of it. A notice is never removed or reworded, and only its paper or an editor ticks it off.
- A paper only counts as *knowing in time* of a withdrawn puzzle if, before its date, a client drops that date or the notice is ticked off.
- Only an editor changes the kinds, the catalog, the regions, the papers or who works for them, gives out a puzzle, or confirms or declines a run. A client only orders, cancels and drops for their own paper.
- A run is confirmed, declined or canceled just once, and what it ordered never changes.
- A paper or a kind is never deleted.

The same readers can still get a puzzle twice, in these ways:
- Two regions overlap, as Hawaii and the United States do. The desk takes two names for two places.
- A paper begins moving into the region of another that has some of the same puzzles. Both keep them, and those dates are listed to check.
- "Moving into" only leaves a trace for the puzzles that are confirmed during the move. One that the paper already had leaves none, even if its date falls during the move, and nor does one that it gets after leaving. So a move that's called off before anything is confirmed leaves no trace.
- The desk's records don't go back that far. Earlier releases' data opens, but nothing is guessed about puzzles that went out during a move before the desk kept that record, even if the paper is still moving, or about regions that were dropped before it kept that one.

**For a region abroad** (src/regions.stet): it can't be removed once a puzzle counts as having gone there for good, since a paper dropped it or got the puzzle while moving in. That it can't while a paper lists it is only tested.

**For an invitation** (src/people.stet): inviting a client takes nobody off their paper, except to move them to the one that was picked. That it moves just the person who's invited, and does move them, is only tested.

**For an order** (src/orders.stet): one that's accepted is saved with just the kind, dates, difficulties and note that were sent, and a cancellation or a decline that's accepted takes effect. Which are accepted is only tested.

**For a run's proposal** (src/proposal_rules.stet):
- An editor gets one for any run. If the run is waiting or confirmed, it has each date from today on that isn't dropped and has no puzzle.
- Each puzzle in it is eligible, comes once, and is rightly marked as reused or fresh. It hasn't been passed over, unless it's that date's choice.
- A date has the puzzle that's chosen for it if that's eligible, unless an earlier date has the same choice.
- Any other date gets a fresh puzzle only if no eligible used one is left, and is unfilled only if no eligible one is left at all. A puzzle isn't left if it's passed over, on an earlier date or chosen for a later one.
- It says rightly whether an unfilled date could have had a puzzle that was passed over.
- Confirming it succeeds just when it's unchanged and has at least one date. That saves those puzzles on those dates, and no others. So a chosen date gets that very puzzle, or nothing is saved.
- The desk takes a new choice just when it's proposing for that date, the puzzle is eligible, and it isn't chosen for another date that could have it (src/choices.stet). If that's still true when the run is confirmed, the date gets it.

Taking the most used puzzle and then the lowest number is only tested, here and for replacements. So are the reasons for refusing a choice, and all that the page does with one: keeping it, marking it "Chosen" and saying that it can't be had.

**For a client's run** (src/runs.stet): they can open any of their paper's runs, and are sent each date with its saved puzzle, or with none. A date's difficulty, and whether it says "Unfilled" or "Dropped", are only tested. So are the monthly schedule and the counts in the list of runs.

**For replacements** (src/replacement_rules.stet):
- They're proposed for just those of the picked dates, or of a retired puzzle's dates, that are after today and have a puzzle.
- Each new puzzle is eligible and hasn't been passed over, counting those before it in the list as confirmed. It's fresh only if no used one is left, and a date gets none only if none is left.
- Confirming succeeds just when they're unchanged and there's at least one. That withdraws those old puzzles, saves those new ones and moves no others. Each date leaves a notice with its kind and its numbers.

That an editor gets such a proposal at all is only tested. So are the order of its dates, that none comes twice, and the words "Fresh", "Reused" and "Passed over".

**For dropping dates** (src/drop_rules.stet):
- An editor, or the paper's client, can drop a confirmed run's dates that are after today and not yet dropped. Any other drop is refused whole.
- It drops just those dates, and withdraws just their puzzles.
- An editor's drop leaves a notice for each date, with the kind and any old number. A client's leaves none, and counts as knowing in time of every puzzle that those dates have had.

Turning "all from" a date into a list of dates is only tested, and so is ordering a dropped date again.

**For notices** (src/notice_rules.stet):
- A client is sent each of their paper's open notices and no others, with its date and its numbers.
- Ticking off closes just the ones that the page names. It counts as knowing in time just for those whose dates are after today.

Their order, the kind and the run that each is shown with, and "Changes not yet seen" are only tested.

**For the dates to check** (src/checking_rules.stet). These are the confirmed dates from today on whose puzzle is retired, or has also gone to a paper with the same readers that didn't know in time of its withdrawal.
- An editor's list has each run that has such a date, and no other. Each line gives its run's nearest one, and the nearest comes first.
- For any run, an editor is sent each such date and no other, with whether its puzzle is retired, and just which of those papers have had it.

A line's count and names, that no run or date comes twice, and the order of ties are only tested.

**A client's own calls show nothing of other papers' orders** (src/privacy.stet). No reply or refusal depends on the catalog, on the record of where puzzles have gone, or on any other paper's runs, puzzles or notices. Ordering, canceling, declining, confirming, replacing, dropping or ticking off for one paper changes nothing that another's clients are sent.
- That covers the eleven calls that a client makes at the desk: their profile, the kinds, the order form, ordering, canceling, dropping, their list, sheet and schedule of runs, and reading and ticking off notices. A new call needs its own proof.
- The editors' calls, such as the queue and the proposals, do show other papers' orders. That a client is refused those is only tested.
- It doesn't cover how long a reply takes, or other papers' names, regions and people.
- Papers draw on one stock, so a gap in a client's own numbers can hint that some other paper has had a puzzle.

## What's checked as it runs
A change is refused if it gives a date two puzzles, or if a client sets someone else's name. The first is proved of confirming a run, but not of replacing, or of a mutation that's added later. On rows that another release saved, a start checks that no paper has a puzzle which another has had in one of its regions, and none of the other proved rules.

## What's only tested
Everything else, including the whole page, the stock forecast, the editor's queue, the limits on an order, which changes to a paper are accepted, recognizing a region's other names, and that the editors' routes refuse a client.
- src/shelf.tests compares the server with a plain model after each generated step. It has two kinds, stale proposals, passing over, choosing, retiring, moving into and leaving again, dropping regions, later filling, replacing, dropping dates, notices, the queue, the forecast, the puzzles' maps and the dates to check. It also checks that no puzzle goes out twice to a region that its papers were in or moving into at the time. At the end it reads those dates off the page, why each unfilled date has no puzzle, and what became of each choice.
- src/races.tests races a confirmation against others, a new or dropped region, a retirement, a cancellation and a decline. It races a choice against a neighbor's and a retirement, and replacements against those confirmations, drops and ticking off. It tries some of the orders that they can run in, and not all.
- src/access.tests calls every route as another paper. It also checks that no reply gives away another paper's order, confirmation, later filling, cancellation, decline, drop or notice.
- src/interruptions.tests reloads or leaves each screen that holds unsaved work, after every step, and follows what's passed over through generated moves between a run and its replacements. src/flood.tests has a paper order and cancel until it's stopped.
- src/restocking.tests changes the stock and the run in generated ways while "Add puzzles" is open.
- src/notice_mail.tests has a relay put off, refuse and hang on a client's mails while the server restarts, and checks that they come in order and delay nobody else's.
- Other tests lose replies, crash the server and take the mail relay down. test/busy_year.py gives the built server 9,000 puzzles and 40 year-long runs. It replaces a puzzle everywhere and one run's whole year, has every paper leave its regions, drops every date, chooses a year's puzzles, and gives a year's to a paper that's moving into all of Japan.

## Where things are
- src/ is the server. Start with records.stet and state.stet for the data and its rules, readership.stet for the main rule, and access.stet for who may see what. A proposal goes through shelf, choices, matching, proposals and placing.stet, and is proved against eligibility.stet and proposal_rules.stet. dates_to_check.stet is proved against checking_rules.stet. A confirmed date is changed in replacements.stet or drops.stet, and the paper is told by notices.stet and notice_mail.stet.
- site/ is the page, which starts in site/src/app.stet. share/ has what both sides use.
- Run `stet accept` after changing a saved type.

The page uses Stet's look, drafts, data table, dialogs, menus, toasts, tooltips, icons and MultiSelect. Stet has no calendar, map or gauge, so those are drawn here. A calendar isn't a data table, since its weeks aren't rows to sort or filter. Nor are the desk's queue, its unseen changes, its dates to check and a paper's notices, which are links in one fixed order. The short lists of kinds and papers are plain selects, and not comboboxes. A chosen puzzle's number is a plain field, since the editor already knows it.

## Putting it online
Stet's pages are experimental, and `stet doc KNOWN.pages` lists their known bugs.

For a hosting service, run `stet release --verify --target x86_64-linux-gnu` and then `stet deploy docker`, which adds a Dockerfile and out/backup. Ship everything in out/, and give it these settings. `stet doc DEPLOY BACKUPS` has the rest.
- HOST=0.0.0.0 serves other machines, and PORT is 8080 by default. HOSTS lists the names that people call it by, separated by commas, such as notes.example.com or a router's nas.lan or nas.fritz.box. The server refuses any other, apart from an address or a local name such as localhost.
- STET_BEHIND_PROXY=https says that a proxy in front of it handles TLS. With no proxy, as on a local network, set it to `none`. Passwords and cookies then travel unencrypted.
- DATA is the folder that it saves in, which has to be on a disk that lasts. After the first start, set DATA_THERE=1, so that it won't start empty if that disk is missing. Back it up with `out/backup --from FOLDER --to NEW_FOLDER`, and never with cp.
- An earlier release refuses data that this one has saved, so back up before you upgrade. Mails that an earlier release has left unsent go out before any new ones, but in no set order among themselves.
- ADMIN_EMAIL and ADMIN_PASSWORD add an admin. Use an address that's yours, since its mail can reset the password. If no admin can sign in, a new address adds another.
- SMTP is the mail relay's HOST:PORT, and SMTP_LOGIN is user:password@HOST if it needs a login. MAIL_FROM is the sender's address, and SITE_URL is where a mail's links lead. Up to 64 mails about changed dates are tried at once, one for each client, and fewer while the relay is busy. So a client's mail only waits for others' if the relay is busy, or hangs on that many. One can arrive twice, if the server stops just as the relay takes it.
