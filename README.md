# Puzzles for the Papers

A puzzle publisher's order desk, written in Stet. Newspapers order runs of dates, with a difficulty for each. The desk proposes a puzzle for each date, reusing ones that have gone elsewhere before fresh ones, and keeps each puzzle away from papers that share readers. The editor confirms the run, and the paper sees its numbers. [NOTES.md](NOTES.md) has the rules and the open questions.

## Starting it
These need Node 22.15 or later.

    ADMIN_EMAIL=you@example.com ADMIN_PASSWORD=… stet run --watch   # http://127.0.0.1:8081
    stet prove && stet test --scripts                                # The scripts need Python 3.

Sign in as that admin, and the desk lists the first steps: add kinds, catalog puzzles, add papers, and invite their people. Invitations and forgotten passwords go by mail, which `stet run` prints. An admin gives out roles, and can demote or disable another admin.

## What's proved
For every change that the server saves, whichever mutation makes it:
- Two papers that share a region never have the same puzzle.
- A paper has a puzzle on just one date, and it's never taken back, moved, relabeled or deleted.
- A puzzle only goes to a date of a confirmed run that ordered its kind and difficulty.
- Only an editor changes the kinds, the catalog, the regions, the papers or who works for them, or confirms or declines a run. A client only orders and cancels for their own paper.
- A run is decided once, and what it asks for never changes.

Where a puzzle may go is checked on every call: src/placing.stet tests each one as it's saved, and gives up on the whole run if one is wrong. So those proofs don't show that a run can be confirmed.

For two functions:
- Out of the puzzles that were found eligible, a date gets a fresh one only if no used one is left, and goes unfilled only if none is left. Finding the eligible ones is only tested.
- A saved run can only be opened with its paper's pass, which only editors and that paper's clients can get. That doesn't cover the tables' keys and indexes, which say which puzzle went where and when. That no query shows those to another paper is only tested.

## What's only tested
Everything else, including the whole page, the stock forecast, retired puzzles, the regions that a paper is moving into, and that the editor confirms just what they saw. The tests race confirmations, lose replies, crash the server, call every route as another paper, and compare the proposals with a plain model. test/busy_year.py gives the built server 9,000 puzzles and 40 year-long runs.

Papers draw on one stock, so a gap in a client's own numbers can hint that some other paper has had a puzzle.

## Where things are
- src/ is the server. Start with records.stet and state.stet for the data and its rules, readership.stet for the main rule, and access.stet for who may see what. A proposal goes through shelf, matching, proposals and placing.stet.
- site/ is the page, which starts in site/src/app.stet. share/ has what both sides use.
- Run `stet accept` after changing a saved type.

The page uses Stet's look, data table, dialogs, menus, toasts, tooltips, icons and MultiSelect. Stet has no calendar, map or gauge, so those are drawn here. A calendar isn't a data table, since its weeks aren't rows to sort or filter. The short lists of kinds and papers are plain selects, and not comboboxes.

## Putting it online
Stet's pages are experimental, and `stet doc KNOWN.pages` lists their known bugs.

For a hosting service, run `stet release --verify --target x86_64-linux-gnu` and then `stet deploy docker`, which adds a Dockerfile and out/backup. Ship everything in out/, and give it these settings. `stet doc DEPLOY BACKUPS` has the rest.
- HOST=0.0.0.0 serves other machines, and PORT is 8080 by default. HOSTS lists the names that people call it by, separated by commas, such as notes.example.com or a router's nas.lan or nas.fritz.box. The server refuses any other, apart from an address or a local name such as localhost.
- STET_BEHIND_PROXY=https says that a proxy in front of it handles TLS. With no proxy, as on a local network, set it to `none`. Passwords and cookies then travel unencrypted.
- DATA is the folder that it saves in, which has to be on a disk that lasts. After the first start, set DATA_THERE=1, so that it won't start empty if that disk is missing. Back it up with `out/backup --from FOLDER --to NEW_FOLDER`, and never with cp.
- ADMIN_EMAIL and ADMIN_PASSWORD add an admin. Use an address that's yours, since its mail can reset the password. If no admin can sign in, a new address adds another.
- SMTP is the mail relay's HOST:PORT, and SMTP_LOGIN is user:password@HOST if it needs a login. MAIL_FROM is the sender's address, and SITE_URL is where a mail's links lead.
