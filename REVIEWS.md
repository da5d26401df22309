# Reviews

## 2027-01-08, at 39afcfe

**No bug was found.** There are seven things below for the owner to decide.

### What was tried
- **Choosing, on the page:** 18 ways to type a number, such as ５, 4,200, 1.5 and 20 digits. Clearing choices out of order, a double press, lost requests and replies, choosing or leaving during a confirmation, and midnight in Tokyo. Losing a choice while the tab is hidden, a dialog is open or the editor is on another page. No choice was swapped without a word.
- **Other screens:** two editors on one paper's regions, an order left overnight, a client moved to another paper with tabs open, and a phone's width. A client's open tab received nothing when a neighbor's run was confirmed.
- **The built server:** a visitor and a client on routes that aren't theirs, and an editor trying to change an admin. Eight callers confirmed 80 runs with choices, sending each confirmation twice, and the server was killed partway. Nothing was lost, and no puzzle repeated in a paper or a region.
- **Mail:** a year's drop with long Japanese names, a line break in a paper's name, and one refused address among good ones. A mail that was put off arrived five minutes later, after a restart.
- **Size:** 45,000 puzzles with 500 year-long runs, and then with 10,950 one-date runs. The queue, the stock, the dates to check and the list of runs each took about a second at most.

### For the owner to decide
Each starts on March 1, with easy Sudoku Nos. 1 to 5, the Post (Tokyo, Chiba), the News (Chiba) and the Times (Osaka).

1. **Should a puzzle that's passed over stay so through a replacement?** The Post has No. 1 on March 20, medium No. 11 on March 21, and an unfilled medium March 22. Catalog medium Nos. 12 to 15, and pass over No. 12, so that March 22 is proposed No. 13. Then pick March 20, replace it and confirm. Back on the run, March 22 is proposed No. 12 again, with no word, and "Confirm the new puzzles" saves it for good. Choices are kept through these steps. NOTES.md doesn't say which is right for passing over.
2. **Should "、" count as a comma that may group thousands?** Cataloging `8、200` adds Nos. 8 and 200, while NOTES.md has `8,200` refused. A Japanese keyboard's comma key gives "、". Low numbers are proposed first, so a puzzle that doesn't exist could go out.
3. **Should the editor hear of a mail that's refused?** When the relay answers 550 for a client's address, the mail about changed dates is given up after one try, and only the log says so. NOTES.md says that a mail that can't be sent is tried for three days. The notice does stay in "Changes not yet seen".

You've already chosen the next four. Each does what NOTES.md says, but could hurt someone.

4. **"Moving into" leaves no trace, even when it was the only way to list a region.** The Post and the Times both have No. 1, so the Post can never list Osaka, and is put down as moving into it. It prints No. 2 on March 9, and later leaves Osaka. The Times is then given No. 2, and there's no date to check. Osaka's readers get it twice.
5. **A paper isn't told when "Unfilled" stops being true.** The Post's hard No. 11 is replaced with nothing, and the date is later filled with No. 12. Its only mail and its open notice still say "No. 11 → Unfilled", though its schedule has No. 12. In the same way, "No. 1 → No. 2" stays open after a client drops that date.
6. **Regions that overlap count as apart.** Kanto, Nippon, 日本国, とうきょう and Gumma are all accepted as regions abroad. A paper in Kanto was given the Post's Nos. 1 and 2, for the same dates. The other way round, listing Osaka for the Post by mistake and taking it off again kept those two from the Times.
7. **A client can count a neighbor's dates.** The Post gets No. 1, the News orders two dates, and the Post's next puzzle is No. 4.
