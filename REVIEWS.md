# Reviews

## 2027-01-08, at 39afcfe

**No bug was found.** There are seven things below for the owner to decide.

### What was tried
- **Choosing, on the page:** 18 ways to type a number, such as ５, 4,200, 1.5 and 20 digits. Clearing choices out of order, a double press, lost requests and replies, choosing or leaving during a confirmation, and midnight in Tokyo. Losing a choice while the tab is hidden, a dialog is open or the editor is on another page. No choice was swapped without a word.
- **Other screens:** two editors on one paper's regions, an order left overnight, a client moved to another paper with tabs open, and a phone's width. A client's open tab received nothing when a neighbor's run was confirmed.
- **The built server:** a visitor and a client on routes that aren't theirs, and an editor trying to change an admin. Eight callers confirmed 80 runs with choices, sending each confirmation twice, and the server was killed partway. Nothing was lost, and no puzzle repeated in a paper or a region.
- **Mail:** a year's drop with long Japanese names, a line break in a paper's name, and one refused address among good ones. A mail that was put off arrived five minutes later, after a restart.
- **Size:** 45,000 puzzles with 500 year-long runs, and then with 10,950 one-date runs. The queue, the stock, the dates to check and the list of runs each took about a second at most.

### For the owner to decide
Each starts on March 1, with easy Sudoku Nos. 1 to 5, the Post (Tokyo, Chiba), the News (Chiba) and the Times (Osaka).

1. **Should a puzzle that's passed over stay so through a replacement?** The Post has No. 1 on March 20, medium No. 11 on March 21, and an unfilled medium March 22. Catalog medium Nos. 12 to 15, and pass over No. 12, so that March 22 is proposed No. 13. Then pick March 20, replace it and confirm. Back on the run, March 22 is proposed No. 12 again, with no word, and "Confirm the new puzzles" saves it for good. Choices are kept through these steps. NOTES.md doesn't say which is right for passing over.
2. **Should "、" count as a comma that may group thousands?** Cataloging `8、200` adds Nos. 8 and 200, while NOTES.md has `8,200` refused. A Japanese keyboard's comma key gives "、". Low numbers are proposed first, so a puzzle that doesn't exist could go out.
3. **Should the editor hear of a mail that's refused?** When the relay answers 550 for a client's address, the mail about changed dates is given up after one try, and only the log says so. NOTES.md says that a mail that can't be sent is tried for three days. The notice does stay in "Changes not yet seen".

You've already chosen the next four. Each does what NOTES.md says, but could hurt someone.

4. **"Moving into" leaves no trace, even when it was the only way to list a region.** The Post and the Times both have No. 1, so the Post can never list Osaka, and is put down as moving into it. It prints No. 2 on March 9, and later leaves Osaka. The Times is then given No. 2, and there's no date to check. Osaka's readers get it twice.
5. **A paper isn't told when "Unfilled" stops being true.** The Post's hard No. 11 is replaced with nothing, and the date is later filled with No. 12. Its only mail and its open notice still say "No. 11 → Unfilled", though its schedule has No. 12. In the same way, "No. 1 → No. 2" stays open after a client drops that date.
6. **Regions that overlap count as apart.** Kanto, Nippon, 日本国, とうきょう and Gumma are all accepted as regions abroad. A paper in Kanto was given the Post's Nos. 1 and 2, for the same dates. The other way round, listing Osaka for the Post by mistake and taking it off again kept those two from the Times.
7. **A client can count a neighbor's dates.** The Post gets No. 1, the News orders two dates, and the Post's next puzzle is No. 4.

## 2027-01-08, a second review, at 7123cdf

**One bug was found.** There are three more things for the owner to decide.

### The bug
**A run's "Add puzzles" dialog changes its difficulty while it's being filled in, so a batch is cataloged wrongly.** Start with easy Sudoku Nos. 1 to 5, the Post (Tokyo, Chiba) and the News (Chiba).

- **Input:** The Post orders an easy March 15 and a hard March 16, and the News orders five easy dates. An editor opens the Post's run and presses "Add puzzles". "How hard" says Hard, which is what they want, so they leave it and type `101-110`. Meanwhile the News's run is confirmed, as by another editor. The first editor then presses Enter.
- **The right answer:** Nos. 101 to 110 are hard. The form said so when it was filled in, and the editor never changed it.
- **What it did:** "How hard" turned to Easy by itself, with no message, and all ten were saved as easy. The toast says only "Cataloged 10 puzzles." No. 101 was then proposed for the easy March 15, and March 16 stayed unfilled. Confirming that, which took a second press, gave the Post a hard puzzle for an easy date. No. 101 can then never be corrected.
- **Also seen:** Medium turned to Hard when someone else cataloged a medium puzzle. If their puzzle fills the run's last unfilled date, the dialog closes, and what was typed is lost. A difficulty that the editor has picked by hand stays.

This was seen in Chromium on the built server, and in a scene.

### What was tried
- **In Chromium, on the built server:** the order form by keyboard, and its draft through a reload, Back, another paper and another account. A paper's old draft after a colleague's edit. The catalog's, the invitation's and the drop's dialogs while their data changed. Double clicks, 366 dates picked and replaced through reloads, far time zones, and seven-digit numbers at widths from 320 to 1,280 pixels.
- **Replacing, in a scene:** a lost or late reply and a second press replaced the date just once.
- **Accounts:** demoting and disabling someone whose tab is open, inviting twice, odd addresses, and restarting with ADMIN_EMAIL set to a client's.
- **Saved data:** four earlier releases' data opened in this one, with their sessions and invitations, and each then refused what this one had saved. A second server on the same folder was refused, and a link to the folder worked. With its files cut short, the server either refused to start or still had the runs and notices that were counted.
- **Mail:** Japanese and other unusual addresses got theirs. One address that kept putting off 36 mails didn't delay another's.
- **Size:** 95 papers with 86,000 confirmed dates, where a national paper with 17,000 of them left 46 regions and came back. No list on the desk, change of regions or restart took a second.

### For the owner to decide
These go on from the seven above.

8. **Should inviting someone again keep their paper?** Invite di@example.com for the Post. To send a new link, as when the first has expired, the editor fills in "Invite someone" again, where "Their paper" starts at "No paper yet". If it's left so, Di is taken off the Post, and the toast says only "The invitation is on its way." Di then got no mail when a date of the Post's was dropped.
9. **Should a paper's mails arrive in order?** The relay puts off "No. 1 → No. 81" once, and the editor then replaces that date again. "No. 81 → No. 82" arrives at once, and "No. 1 → No. 81" five minutes later, dated when it was sent. So the newest mail names a withdrawn puzzle. It does say that the schedule has the latest numbers.
10. **Should the catalog find "No. 3"?** That's how its rows, the notices and the mails write a puzzle, but searching for it gives "No results". Searching for `3` finds it.
