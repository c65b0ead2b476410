# Reviews

## 2027-01-09, after merging fabrics (fa258f3)
Two small bugs were found. Neither loses data. The examples start from the circle in TICKET.md's cases, and each was seen with the built server, in Chromium or by the page's own calls.

### Bugs
1. **Some invisible characters make a name different, so a member can go by another's name, and a fabric can be listed twice.**
   - Input: on Your account, Bo changes his name to "Ann" followed by U+2800, the blank that's often pasted to get an invisible character. On Fabrics, he adds "Navy" followed by U+2800, and "Navy" followed by U+FFF9. Beside "Café au lait", he adds the same with its "é" as "e", U+00AD, U+0301.
   - Right: each is refused. NOTES.md says, for fabrics and members alike, that "the kind or number of spaces, and invisible characters don't make a name different".
   - Seen: each is saved. Both of Spring's rows are then labeled "Ann", and so is a note that Bo writes. The Fabrics screen has three tiles that read "Navy", and two that read "Café au lait". U+200B, U+3164, U+FE0F and U+180E are rightly refused.
2. **When a correction crosses another change, the form names the other fabric by its internal number.**
   - Input: Ann opens Boat to edit it, and chooses Red for its middle. The coordinator merges Navy into Indigo. Ann presses Save.
   - Right: she's told that the middle has changed to Indigo. She has to choose between that and her own, and no screen shows a fabric's number.
   - Seen: "This changed to “3” while you were editing", with Keep mine and Use theirs. Indigo isn't named there. It needs no merge: if she chooses Gold for the top edge while the coordinator corrects it to Green, she's told “6”.

### For the owner to decide
- **A finished quilt can stand in the way of a merge for good** (the open question in NOTES.md). If Navy meets Indigo in a finished quilt, the merge is refused in both directions. Once the quilt is reopened and the merge is made, it can't be finished again as it lies, even if it has been sewn.
- **Two coordinators who change different rows of a plan can't both keep their change.** One gives row 1 to herself, while the other gives out row 2 and adds a row 3. Her Save says only "This changed while you were editing", and doesn't show what did. Keep mine then undoes both of the other's changes.
- **A member who has been disabled can still be asked for a trade,** as NOTES.md says. Nothing tells the asker that no answer can come, and the request isn't shown as on hold.
- **"Granny's rose" and "Granny’s rose" are two fabrics.** Phones often type the second apostrophe where a computer types the first, so this could list one cloth twice by accident. Only a merge would then show its clashes.
- **Two gaps that README.md and NOTES.md name are real, and mild.** With 18 all-Red and 18 all-Gold blocks for a 6 by 6 quilt, two suggestions of five left places empty, and said so. A reload drops a fabric that was chosen in an unsaved correction, with no warning.

### Also tried, with nothing found
- The page's marks, offers and blocks to trade for, against a separate model, on a random 12 by 12 quilt through three merges. The merges' counts of new clashes agreed too.
- Six callers placing, removing and merging at once, through six kills of the server and 1,500 merges. No clash, unlisted fabric or 500 came of it.
- A merge by a member and by a visitor, one that's sent again after a restart, and one on data from before trades were added.
- Double clicks on Accept, Decline, Let in, an offer, and a fabric whose option lies where Merge then appears.
- A slow line and an outage during a merge, a slow line while a note or a block is saved, drafts through a reload, and nine tabs at once.
- A phone's screen, 46 fabrics, 1,500 blocks in the basket (two seconds to list what fits), and the sewing sheet printed with 129 blocks and with long names.

## 2027-01-09, a second look at the same code (a4b35b6)
This looked where the review above didn't, mostly at accounts, the keyboard, touch, display settings, and leaving a page. Three more small bugs were found, and none loses data or saves a wrong answer. The two above are still open. The examples start from the circle in TICKET.md's cases, and each was seen with the built server in Chromium.

### Bugs
1. **With a high-contrast theme, no clash is marked on the quilt.**
   - Input: Ann lays Star turned left, and agrees to its clash with Tree. She views Spring with forced colors, as Windows' contrast themes set them. Here that was Chromium's emulation of `forced-colors: active`.
   - Right: the seam is marked. SPEC.md says that the app "marks seams where a fabric meets itself", and NOTES.md that "every clash is marked".
   - Seen: the blocks keep their colors, but that seam looks like any other. The mark is missing on the first screen and the sewing sheet too. The heading's "1 clash" still shows.
2. **After saying no to a clash, the quilt still shows the refused move and its clash.**
   - Input: on a phone, Ann taps Star's place, and then "turned left". Asked "Make 1 clash?", she taps Cancel.
   - Right: Star is drawn as it lies, with no mark. She has turned the move down and is pointing at nothing, and NOTES.md says that nothing but a clash is marked.
   - Seen: Star is drawn turned left, a little smaller, with a clash marked against Tree, so it looks as if Cancel failed. The same screen says "No clashes" and "It lies turned right". It was still so 20 seconds later, and ended when she tapped the panel's heading. It happens with a mouse too, and with a block from the "would clash here" list, which is then drawn in the empty place.
3. **For ten seconds after taking a block out, the page says that there are unsaved changes, and Sign out stalls.**
   - Input: Ann takes Star out, and is told "Star is back in the basket". She then presses Sign out, or reloads.
   - Right: she leaves at once, with no warning, as she does after turning a block. The change has been saved.
   - Seen: Sign out shows only "Signing out. Please keep this page open while your changes are sent.", for 9.6 seconds, where after a turn it takes 0.1. A reload after three seconds brings the browser's warning about unsaved changes, and one after twelve doesn't.

The first review's bug 1 has another form, which a longer list of invisible characters wouldn't mend. Bo can rename himself U+202E followed by "nnA", and his row then reads "Ann". A fabric called U+202E and "yvaN" is saved beside Navy too.

### For the owner to decide
- **Someone who joins their own new server before it has a coordinator can't become one under that address.** Their page says to start it with ADMIN_EMAIL and ADMIN_PASSWORD, and README.md says to use an address that's theirs. If it's the one that they joined with, the page goes on giving the same advice. Only the server's log says that another is needed.
- **Inviting a second person at an address that's already invited replaces the first, with no question.** Invite Di and then Ed at one address, as for a couple who share it, and only Ed is listed.
- **An arrow key ends "Move or swap" without a word.** The panel says to choose a place, but the arrow selects the next one and calls the move off.
- **Each unfinished quilt counts the whole basket as its own.** With one block in the basket and an empty place in each of two quilts, both say "1 block for 1 empty place", and neither says that the circle needs to make another.
- **A member may be called "You" or "Nobody yet".** On everyone else's page, their rows are then labeled as the reader's own, or as nobody's.

### Also tried, with nothing found
- 42,000 random calls, five at a time and through 19 kills of the server, that traded, replanned, finished and deleted quilts, and corrected and removed blocks. Which requests were on hold, and the first screen's counts, agreed with a separate model. No lapsed request, clash, lost block or 500 came of it.
- Joining with a wrong code, being turned away and then let in, and inviting odd or taken addresses. Having a password changed, being disabled or being demoted while a page is open, and another member signing in over it.
- Data from the first finished version, with namesakes and a fabric listed twice, and that version's page left open through the upgrade.
- A half-planned quilt through reloads and a sign-out, Back and Forward between two quilts, and the order of notes through restarts.
- Eight offers to undo at once, a held Enter, double clicks on Suggest, Keep, Finish and Reopen, and placing a block while offline.
- A change by someone else while Delete, Remove or "Empty my rows" is asking, a dark theme on screen and in print, and quilts of 12 by 1 and 1 by 12.

README.md's steps for Docker and backups weren't tried, since this machine's Stet lacks the tools for `stet deploy` and `--verify`.
