# Reviews

## 2027-01-09, after merging fabrics (fa258f3)
Two small bugs were found. Neither loses data. The examples start from the circle in TICKET.md's cases, and each was seen with the built server, in Chromium or by the page's own calls.

### Bugs
1. **Some invisible characters make a name different, so a member can go by another's name, and a fabric can be listed twice.**
   - Input: on Your account, Bo changes his name to "Ann" followed by U+2800, the blank that's often pasted to get an invisible character. On Fabrics, he adds "Navy" followed by U+2800, and "Navy" followed by U+FFF9. Beside "Café au lait", he adds the same with its "é" as "e", U+00AD, U+0301.
   - Right: each is refused. NOTES.md says, for fabrics and members alike, that "the kind or number of spaces, and invisible characters don't make a name different".
   - Seen: each is saved. Both of Spring's rows are then labeled "Ann", and so is a note that Bo writes. The Fabrics screen has three tiles that read "Navy", and two that read "Café au lait". U+200B, U+3164, U+FE0F and U+180E are rightly refused.
2. **When a correction crosses another change, the form names the other fabric by its internal number.**
   - Input: Ann opens Boat to edit it, and chooses Red for its middle. The coordinator merges Navy into Indigo. Ann presses Save.
   - Right: she's told that the middle has changed to Indigo. She has to choose between that and her own, and no screen shows a fabric's number.
   - Seen: "This changed to “3” while you were editing", with Keep mine and Use theirs. Indigo isn't named there. It needs no merge: if she chooses Gold for the top edge while the coordinator corrects it to Green, she's told “6”.

### For the owner to decide
- **A finished quilt can stand in the way of a merge for good** (the open question in NOTES.md). If Navy meets Indigo in a finished quilt, the merge is refused in both directions. Once the quilt is reopened and the merge is made, it can't be finished again as it lies, even if it has been sewn.
- **Two coordinators who change different rows of a plan can't both keep their change.** One gives row 1 to herself, while the other gives out row 2 and adds a row 3. Her Save says only "This changed while you were editing", and doesn't show what did. Keep mine then undoes both of the other's changes.
- **A member who has been disabled can still be asked for a trade,** as NOTES.md says. Nothing tells the asker that no answer can come, and the request isn't shown as on hold.
- **"Granny's rose" and "Granny’s rose" are two fabrics.** Phones often type the second apostrophe where a computer types the first, so this could list one cloth twice by accident. Only a merge would then show its clashes.
- **Two gaps that README.md and NOTES.md name are real, and mild.** With 18 all-Red and 18 all-Gold blocks for a 6 by 6 quilt, two suggestions of five left places empty, and said so. A reload drops a fabric that was chosen in an unsaved correction, with no warning.

### Also tried, with nothing found
- The page's marks, offers and blocks to trade for, against a separate model, on a random 12 by 12 quilt through three merges. The merges' counts of new clashes agreed too.
- Six callers placing, removing and merging at once, through six kills of the server and 1,500 merges. No clash, unlisted fabric or 500 came of it.
- A merge by a member and by a visitor, one that's sent again after a restart, and one on data from before trades were added.
- Double clicks on Accept, Decline, Let in, an offer, and a fabric whose option lies where Merge then appears.
- A slow line and an outage during a merge, a slow line while a note or a block is saved, drafts through a reload, and nine tabs at once.
- A phone's screen, 46 fabrics, 1,500 blocks in the basket (two seconds to list what fits), and the sewing sheet printed with 129 blocks and with long names.
