# Puzzles for the Papers

This is the order desk of a publisher who supplies newspapers with puzzles. It keeps the same puzzle away from papers that share readers. It's a web app with its own server, written in Stet.

An editor catalogs finished puzzles, and records the regions where each paper circulates. A paper's people, its *clients*, order a *run* of dates with a difficulty for each. The desk proposes a puzzle for each date, and the editor can pass one over or choose another. Once the editor confirms the run, the paper sees its numbers. Dates after today can still be replaced or dropped, and the paper gets a notice and a mail when an editor does that.

A puzzle is *eligible* for a date if it has the kind and difficulty that were ordered, isn't retired, and hasn't gone to that paper or its readers. It's *fresh* if no paper has had it, and the desk uses those last. It's *withdrawn* when it's replaced or its date is dropped, but it still counts as having gone to its paper. [NOTES.md](NOTES.md) has the rest of the rules.

## Supplying a first run
You need Stet, and Node 22.15 or later. Start the server from this folder, and wait for it to print `ready 8080`. It saves in data/, and prints its mail instead of sending it.

    ADMIN_EMAIL=you@example.com ADMIN_PASSWORD=a-long-password stet run 2>&1 | tee desk.log

1. Open http://127.0.0.1:8080, and sign in with that address and password. You're the admin, who is also an editor.
2. Under **Stock**, press **New kind**, name it `Sudoku`, and press **Add kind**.
3. Under **Catalog**, press **Add puzzles**, type the numbers `1-10`, leave them Easy, and press **Add to catalog**. Add `11-20` as Medium and `21-23` as Hard in the same way.
4. Under **Papers**, press **New paper**, name it `Post`, press Tokyo on the map, and press **Add paper**.
5. Under **People**, press **Invite someone**. Type `Ann` and `ann@example.com`, pick the Post as her paper, and press **Invite**.
6. In another terminal, run `grep 'reset#' desk.log` to find the link in her mail. Open it in a private window, set a password, and sign in as ann@example.com.
7. As Ann, press **Order**. The form starts with the two weeks from next Monday, so just press **Place the order**.
8. In your own window, open **Sudoku for Post** under **Desk**, and press **Confirm this run**.

Within a few seconds, Ann's window shows these numbers. The last Sunday is unfilled because there were only three hard puzzles, and you can fill it once you've cataloged another.

| Mon | Tue | Wed | Thu | Fri | Sat | Sun |
|-|-|-|-|-|-|-|
| 1 | 2 | 11 | 12 | 13 | 21 | 22 |
| 3 | 4 | 14 | 15 | 16 | 23 | Unfilled |

## How the same readers can still get a puzzle twice
- Two regions overlap, as Hawaii and the United States do. The desk takes two names for two places.
- A paper begins moving into the region of another that has some of the same puzzles. Both keep them, and those dates are listed for the editor to check.
- A paper prints a puzzle during a move, but it was confirmed before the move began. "Moving into" only counts for good for the puzzles that are confirmed during the move, and not before or after it. So if the paper never comes to list the region, that puzzle can go there again once the move is over.
- The desk's records don't go back far enough. Earlier releases' data opens, but nothing is guessed about regions that a paper left, or puzzles that it got during a move, before the desk kept each of those records. That's so even if the paper is still moving.

## What's proved
The proofs stop at the server's reply, and go by what's saved. They trust Stet's store and its signing in, and say nothing of a call that panics, or runs out of time or disk.

These hold for every change that the server saves:
- Two papers that list the same region never have the same puzzle, and a paper gets a puzzle for just one date.
- A puzzle never goes out to a region that another paper left while it had that puzzle, or was moving into when it got it.
- A puzzle only goes out if it's eligible, and only to a confirmed run's date that isn't dropped. It's never forgotten, relabeled or deleted after that.
- Only a date after today is replaced or dropped, and an editor who does that leaves the paper a notice, which is never removed or reworded. A dropped date stays dropped.
- A run is confirmed, declined or canceled just once, and what it ordered never changes. A paper or a kind is never deleted.
- Only an editor changes the catalog, the kinds, the regions or the papers, or confirms or declines a run. A client only orders, cancels and drops for their own paper.

These hold for the desk's main calls:
- An order that's accepted is saved as it was sent, and a client is sent each of its dates with the puzzle that's saved for it.
- A run's proposal has every date that still needs a puzzle. A date gets the editor's choice if it can have that. Any other date, and any replacement, gets a fresh puzzle only if no eligible used one is left, and is unfilled only if none is left at all. A puzzle isn't left if it's passed over, or the proposal has given it to the same readers.
- Confirming a proposal, of a run or of replacements, succeeds just when it's unchanged and has a date. It then saves exactly those puzzles.
- A drop is accepted or refused whole, and withdraws just its own dates' puzzles.
- A client is sent just their paper's open notices, and ticking off closes just the ones that it names.
- "Dates to check" has just the runs that have a date to check, and each such date comes with just its own reasons.
- A region abroad can't be removed once a paper has left it with a puzzle, or got one while moving in. Inviting a client takes nobody off their paper, unless another was picked.
- Nothing that a client's eleven calls at the desk return depends on the catalog, or on another paper's runs, puzzles or notices. That doesn't cover how long a reply takes, or other papers' names, regions and people. Papers also draw on one stock, so a gap in a client's own numbers can hint that another paper has had a puzzle.

The server also refuses any change that gives a date two puzzles, or in which a client sets someone else's name. Those two are checked on every change, and not proved for every one. Data that another release saved is only checked for a puzzle that two papers have had in the same region.

## What's only tested
Take anything else as only tested. That includes:
- the whole page, and all of the mail;
- that regions, puzzles and people are saved as they were entered, and that a place can't be added under a second name;
- that the editors' calls, which show every paper's orders, refuse a client;
- which orders are accepted, and working out today's date in Tokyo;
- taking the most used puzzle and then the lowest number, and that an editor gets a proposal of replacements at all;
- the stock forecast, the editor's queue, the monthly schedule, and the lists' counts and ties.

The tests compare the server with a plain model over generated days at the desk, race confirmations against other changes, call every route as another paper, crash the server and take the mail relay down. A script gives the built server 9,000 puzzles and 40 year-long runs. This runs the proofs and all the tests, and needs Python 3 too:

    stet prove && stet test --scripts

## Putting it online
Run `stet release --verify --target x86_64-linux-gnu`, and then `stet deploy docker`, which adds a Dockerfile and out/backup. Ship everything in out/, and give it these settings. `stet doc DEPLOY BACKUPS` has the rest. Stet's support for web pages is still experimental.
- HOST=0.0.0.0 serves other machines, and PORT is 8080 by default. HOSTS lists the names that people call it by, such as desk.example.com, separated by commas. The server refuses any other, apart from an address or a local name such as localhost.
- STET_BEHIND_PROXY=https says that a proxy in front of it handles TLS. With no proxy, set it to `none`. Passwords and cookies then travel unencrypted.
- DATA is the folder that it saves in, which has to be on a disk that lasts. After the first start, set DATA_THERE=1, so that it won't start empty if that disk is missing.
- ADMIN_EMAIL and ADMIN_PASSWORD add an admin. Use an address that's yours, since its mail can reset the password. Any admin can demote or disable another, and if none can sign in, a new address adds one.
- SMTP is the mail relay's HOST:PORT, and SMTP_LOGIN is user:password@HOST if it needs a login. MAIL_FROM is the sender's address, and SITE_URL is where a mail's links lead. Up to 64 clients' mails about changed dates are tried at once, so one only waits for others' if the relay is busy, or hangs on that many. A mail can arrive twice, if the server stops just as the relay takes it.

Back up with `out/backup --from FOLDER --to NEW_FOLDER`, and never with cp. Do that before you upgrade, since an earlier release may refuse data that a later one has saved. Mails that an earlier release has left unsent go out before any new ones, but may be in no set order among themselves.

## Changing it
The server is in src/, the page is in site/, and share/ has what both use. [AGENTS.md](AGENTS.md) says where things are.

The page uses Stet's look, drafts, data table, dialogs, menus, toasts, tooltips, icons and MultiSelect. Stet has no calendar, map or gauge, so those are drawn here. The calendar, the desk's lists and a paper's notices aren't data tables, since they have one fixed order. The short lists of kinds and papers are plain selects and not comboboxes, and a chosen puzzle's number is a plain field, since the editor already knows it.
