# Notes

## Open questions
- Should other characters that set a text's direction be refused in a name too? Only U+202D and U+202E are, but U+202B followed by "nnA", with U+200F between its letters, is also drawn as "Ann". Refusing those could turn away Hebrew or Arabic names that are pasted, so for now they're allowed, and count as nothing.

## Rules that must always hold
### Who may see and do what
- A visitor sees nothing of the circle. Nor does someone who has joined, until a coordinator lets them in.
- A member sees all of the circle's fabrics, blocks, quilts, notes and requests to trade, and the other members' names. Only coordinators see email addresses.
- Only a coordinator lets people in, starts a quilt, sets its size, gives out its rows, finishes it or deletes it.
- Members arrange only their own rows. A block leaves someone else's row only when a coordinator cuts its place off the quilt or deletes the quilt, or when a trade that its arranger asked for is accepted.
- Nobody records a block, writes a note or asks for a trade under someone else's account.
- Only whoever added a fabric, a block or a note, or a coordinator, can change or remove it.
- Only a coordinator changes a fabric's name, colors or print while it's in a block that someone other than its adder made, or in any block of a finished quilt. A block's middle counts.
- Only a coordinator merges one fabric into another. Nobody else can, even if they added both.
- Nobody comes into the circle under a name that's in use, or changes to one. A name is in use if someone else who has been let in or invited has it, even if they've since been disabled. Names are compared as fabrics' names are.
- Nobody is put back to waiting, since that would free their name. The coordinator is told to disable them instead.

### Leaving
- Signing out waits, and a reload warns, only while something is unsaved. An offer to undo isn't, but an undo that has been pressed is, until it's saved.

### The quilt
- A block appears only once, even if two members pick it together.
- A place holds only one block, and every placed block is inside its quilt.
- A clash is a seam with the same fabric on both sides, judged on the edges as turned. Every clash is marked, in any theme and wherever the quilt is drawn. Nothing else is, apart from a clash of what the member is trying out.
- An empty place lists just the unused blocks and turns that would make no clash there.
- An upright block is never offered or placed on its side, or upside down.
- Nobody places, turns or moves a block into a clash that they weren't told about, even if a neighbor has just changed.
- No correction of a block adds a clash that whoever made it wasn't told about, even if a neighbor has just changed, or the block has just been placed or moved.
- Nobody corrects the edges of a block in a row that isn't their own without leaving a note on that quilt. The two are saved together or not at all.
- A quilt is only finished when it's full and has no clashes. Its plan and its blocks then stay as they are, until a coordinator reopens it.
- A block that's in a quilt can't be removed, and nor can a fabric that's in a block, unless a merge puts another in its place.
- No fabric is given a name that another has, since one cloth that's listed twice would hide its clashes. Case, the kind or number of spaces or blanks, and characters that draw nothing, even inside an accented letter, don't make a name different. Nor do straight or curly apostrophes, straight or curly double quotes, or the kind of hyphen or dash.
- No fabric or member is given a name that's blank, or that has a character that overrides its direction (U+202D or U+202E). That one is refused with advice to type it afresh.

### Trades
- No trade changes a row unless its arranger asked for or accepted exactly that trade. Both of its places change together, or neither does.
- No trade adds a clash, turns an upright block or puts a block in two places, whatever has changed since it was asked for.
- Only the one who is asked accepts or declines, and a coordinator can't for them. Only the asker or a coordinator withdraws a request.
- Accepting or declining leaves a note under the answerer's name. The two are saved together or not at all.
- A place has one request at most. A request moves nothing, reserves nothing and never stands in the way of another change.
- A request ends for good when either row changes hands, either place is cut off, either block is removed, or the quilt is finished or deleted.

### Merging fabrics
- A merge is saved whole, with its notes, or not at all. No block is ever left with a fabric that isn't listed.
- A merge never changes a finished quilt.
- A merge moves and turns no block, and changes nothing of a block but that one fabric.
- A merge saves nothing if either fabric has been changed or removed since the coordinator saw it, or if there would be a new clash that they weren't shown.

## Other rules
### Arranging
- A quilt has 1 to 12 rows and 1 to 12 columns. A member may have several rows, and a row may be nobody's yet.
- A coordinator arranges only the rows that they've given to themselves.
- A row can only be given to someone who has been let in, or has accepted their invitation. Someone who is disabled keeps their rows until those are given to another.
- A row that changes hands keeps its blocks.
- Making a quilt smaller cuts off its last rows or columns. Their blocks go back to the basket, once the coordinator has been shown which.
- Deleting a quilt returns its blocks to the basket, and deletes its notes. A finished one has to be reopened first.
- Any member may place any member's block, and may see what would fit in another's row.
- A block appears only once in all the quilts together, since it's a real piece of cloth.
- An upright block only ever goes in as it was made, so not upside down either.
- A member may make a clash on purpose. They're told first, and the quilt can't be finished until it's mended.
- Two fabrics clash only if they're the same entry in the list, however alike they look. The fabric in a block's middle never clashes.
- With a high-contrast theme, the fabrics and the marks keep their own colors.
- Pointing at a block or a turn previews it, until the member leaves it or the quilt or the basket changes.
- A question about a clash ends any preview. Whatever the answer, the quilt is then drawn as it's saved, until they next point at a block or a turn, or move to one by keyboard. The focus stays where it was.
- A clash that's already marked on an arranger's page counts as one that they've been told about, so they're only asked about new ones.
- Each taking out can be undone for ten seconds, which also brings back the clashes that they had. It's refused if one of them has been taken, its place has been filled, or it would now be in another clash.
- R and Delete do nothing while an earlier press of either is still being saved. The arrow keys always count.

### Trading
- A trade is between one of a member's places in an unfinished quilt and another, filled place of it, in a row that someone arranges. That place's block comes to theirs. It gets their block in return or, if their place is empty, one from the basket. Each block has a stated turn.
- A trade fits if, once both have moved, neither is in any clash, even with the other, and an upright one lies as made. Clashes elsewhere don't matter. Every trade that fits is offered, and no other is offered, asked for or made.
- They choose the block that they'd get first, and then the rest. Before they commit, they see whose row it is, and both blocks on the quilt.
- Where nothing in the basket fits their empty place, or their block is in a clash, they're pointed to its trades, or told that there are none.
- If both places are theirs, the trade is made at once. Otherwise that row's arranger gets a request, which replaces any earlier one for the same place of the asker's. Several may want the same block.
- A quilt lists its requests, with who asks whom, and the blocks, places and turns. The first screen tells whoever is asked how many they could accept now, and they can preview each.
- A request is on hold while either place doesn't have the block and turn, or the emptiness, that the asker saw, while its block from the basket is in a quilt, or while it doesn't fit as the blocks are now recorded. It's shown with a reason, and can be declined or withdrawn, but not accepted until things are put back.
- Accepting, declining or withdrawing ends a request. An answer's note says which it was, names the asker, both blocks and both places, and is then an ordinary note. Nothing else about trades leaves one.
- An answer is to one asking. If the asker asks again, even for the same trade, an answer to the earlier request is refused.
- If the other row changes hands while a member is about to commit to a trade, their press is stopped, and they can press again.
- A trade within a member's own rows doesn't replace their request for that place, which goes on hold as it would for any move.
- Someone who is disabled keeps their requests while they keep their rows, and can still be asked.
- A coordinator who is asked may withdraw the request in place of declining it, which leaves no note.
- Any member can preview a request that isn't on hold. A preview and a suggestion end each other.

### Blocks, fabrics and notes
- A placed block can be corrected by its maker or a coordinator. It can't be made upright while it lies turned.
- Before a correction adds any clash, they're shown the quilt, the fabric and the seam of each, and asked. Saying no saves nothing, and leaves the form as they filled it in. A clash that's already there isn't asked about.
- If someone else's correction or a merge changes a part that they've also changed, their Save is stopped. It names the fabric that's there now, and asks which to keep.
- A correction's note is under the corrector's name, and is then an ordinary note. It names the block as it's now called, its row and column, and each clash that was added. A row that's nobody's gets one too. A correction leaves none if the edges stay the same, or the block is in the basket or in the corrector's own row.
- Renaming or recoloring a fabric changes it in every quilt, even a finished one. While only a coordinator may, its adder isn't offered the change, and one that they'd begun is refused, saying to ask a coordinator.
- Notes and blocks have no quota.
- A half-done note, new block or new quilt is kept on the device for its account, even through a sign-out, until it's saved, canceled or discarded. An unsaved correction to a block or a plan may be lost on a reload.

### Merging
- A coordinator merges one fabric into another on the Fabrics screen, choosing the second by its swatch and name. A fabric can't be merged into itself.
- Every edge and middle that had the first then has the second. The first leaves the list, and its name is free again. The second keeps its name, its look and whoever added it.
- First they see both swatches, how many blocks would change, that it can't be undone, and the quilt and seam of each new clash. A seam that's already a clash isn't new, even if it's the first fabric's. Saying no saves nothing.
- What they see follows the circle's changes. If a fabric or the list of new clashes changes before their eyes, their next press is stopped, and they can press again. A change to the count of blocks alone stops nothing.
- A merge is refused while the first fabric is in any block of a finished quilt, even in its middle, and the coordinator is told which quilts to reopen. The second may be in one.
- Each quilt in which an edge changes gets one ordinary note under the coordinator's name, even if the row is theirs. It names both fabrics, and says how many new clashes that quilt has. A change to middles alone leaves none.
- Requests to trade outlast a merge, and go on hold if they no longer fit.
- A block's form in which the first fabric was chosen can't be saved until a listed one is chosen there. The rest of it stays as it was filled in. A correction that's under way takes up the merge in the parts that it hasn't changed.
- Agreeing to a clash of the first fabric isn't agreeing to one of the second. So a placing or an undo that a merge overtakes is refused if it would make that clash.

### Names
- A change of name, or an invitation, to a name that's in use is refused, with the suggestion to add an initial.
- The names of those who are waiting, or were turned away, aren't in use. Nor is that of a withdrawn invitation.
- Asking to join is never refused for its name, since that would tell a stranger who is in the circle. The coordinator who lets in someone whose name is in use, is blank or overrides its direction is asked for another, and they come in under that.
- A coordinator who is added by the server's settings gets the first of "Coordinator", "Coordinator 2", "Coordinator 3" and so on that's not in use. They can change it, as any member can.
- A Hangul filler, such as U+3164, counts both as a blank and as nothing, since fonts differ. "Sky", that and "blue" is the same as "Sky blue" and as "Skyblue".
- Fabrics and members that are saved under a name that these rules would refuse keep it, and can be used, changed and merged as any other. The rules apply once the name is changed.
- Namesakes who were let in or invited before these rules keep their names, and can do all that they could before. But another spelling of the shared name is refused, as "ANN" for "Ann", and so is a new invitation under it. One that was already sent still works.
