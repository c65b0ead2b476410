# Notes

## Rules that must always hold
### Who may see and do what
- A visitor sees nothing of the circle. Nor does someone who has joined, until a coordinator lets them in.
- A member sees all of the circle's fabrics, blocks, quilts, notes and requests to trade, and the other members' names. Only coordinators see email addresses.
- Only a coordinator lets people in, merges fabrics, or starts, plans, finishes, reopens or deletes a quilt.
- Members arrange only their own rows, and so do coordinators. A block leaves someone else's row only when a coordinator cuts its place off or deletes the quilt, or by a trade that its arranger asked for.
- Nobody records a block, writes a note or asks for a trade under someone else's account.
- Only whoever added a fabric, a block or a note, or a coordinator, can change or remove it. Only a coordinator changes a fabric that's in a finished quilt, or in a block that someone other than its adder made. A block's middle counts.
- Nobody is put back to waiting, since that would free their name. The coordinator is told to disable them instead.

### The quilt
- A block appears only once in all the quilts together, even if two members pick it at the same time.
- A place holds only one block, and every placed block is inside its quilt.
- An upright block is only ever offered or laid as it was made. So a block can't be made upright while it lies turned.
- A clash is a seam with the same entry in the list of fabrics on both sides, judged on the edges as turned. A block's middle never clashes.
- Every clash is marked, in any theme and wherever the quilt is drawn. Nothing else is, apart from a clash in a preview.
- An empty place lists just the unused blocks and turns that would make no clash there.
- Nobody makes a clash that they weren't told of, whether by arranging, undoing, correcting or merging, and whatever has changed meanwhile. They're shown the fabric and the seam of each new one, and its quilt unless they're arranging it. Saying no saves nothing. A clash that's already marked isn't asked about, and a yes to one fabric isn't a yes to another that it's merged into.
- A quilt is only finished when it's full and has no clashes. Until it's reopened, it can't be deleted, and nothing changes its plan or its blocks. So a merge is refused while the fabric that would go is in any of those blocks, even in the middle, and the coordinator is told which quilts to reopen.
- A block that's in a quilt can't be removed. Nor can a fabric that's in a block, unless a merge puts another in its place.

### Trades
- No trade changes a row unless its arranger asked for or accepted exactly that trade. Both of its places change together, or neither does.
- A trade fits if, once both blocks have moved, neither is in any clash, even with the other, and an upright one lies as made. Every trade that fits is offered. No other is offered, asked for or made, whatever has changed since it was asked for.
- Only the one who is asked accepts or declines. Only the asker or a coordinator withdraws a request, even if that coordinator is the one who is asked.
- A place has one request at most. A request moves nothing, reserves nothing and never stands in the way of another change.
- A request ends for good when it's answered or withdrawn, either row changes hands, either place is cut off, either block is removed, or the quilt is finished or deleted.

### Merges
- A merge gives the second fabric to every edge and middle that had the first, and takes the first off the list. It changes nothing else of any block, fabric or request, and is saved whole or not at all.
- A merge saves nothing if either fabric has been changed or removed since the coordinator saw it.

### Changes that leave a note
Each of these is saved together with its note or not at all. The note is under the name of whoever made the change, and can be removed like any other.
- Correcting the edges of a block in a row that's someone else's, or nobody's. The note names the block as it's now called, its place, and each clash that was added.
- Accepting or declining a request. The note says which it was, and names the asker, both blocks and both places.
- A merge, on each quilt in which an edge changes. The note names both fabrics, and counts that quilt's new clashes.

### Names
- No fabric is given a name that another fabric has, and nobody comes in under, is invited by or changes to a name that's in use. A name is in use if someone else who has been let in or invited has it, even if they've since been disabled. Waiting, being turned away or a withdrawn invitation doesn't hold one.
- Names that read the same are the same. Case, the kind or number of blanks, and characters that draw nothing make no difference, even inside an accented letter. Nor do straight or curly apostrophes and quotes, or the kind of hyphen or dash. A Hangul filler, such as U+3164, counts both as a blank and as nothing, since fonts differ.
- No fabric or member is given a name that's blank, or that overrides its direction with U+202D or U+202E.

### Leaving
- Signing out waits, and a reload warns, only while something is unsaved. An offer to undo isn't, but an undo that has been pressed is, until it's saved.

## Other rules
### Planning
- A quilt has 1 to 12 rows and 1 to 12 columns. A member may have several rows, and a row may be nobody's yet.
- A row can only be given to someone who has been let in, or has accepted their invitation. A row that changes hands keeps its blocks.
- Someone who is disabled keeps their rows until those are given to another. Until then they keep their requests too, and can still be asked.
- Making a quilt smaller cuts off its last rows or columns. Their blocks go back to the basket, once the coordinator has been shown which.
- Deleting a quilt returns its blocks to the basket, and deletes its notes.

### Arranging
- Any member may place any member's block, may make a clash on purpose, and may see what would fit in another's row.
- Each taking out can be undone for ten seconds, which also brings back the clashes that its blocks had. That's refused if one of them has been taken, its place has been filled, or it would now be in another clash.
- R and Delete do nothing while an earlier press of either is still being saved. The arrow keys always count.
- With a high-contrast theme, the fabrics and the marks keep their own colors.

### Previews
- Pointing at a block or a turn previews it, until the member leaves it or the quilt or the basket changes.
- A question about a clash ends that preview. Whatever the answer, nothing more is previewed until they next point at a block or a turn, or move to one by keyboard. The focus stays where it was.
- Any member can preview a request that isn't on hold. That ends when they select a place or open the notes, and it and a suggestion end each other.

### Trading
- A trade is between one of a member's places and another, filled place of the same quilt, in a row that someone arranges. That place's block comes to theirs. It gets their block in return or, if their place is empty, one from the basket. Each block has a stated turn.
- They choose the block that they'd get first, and then the rest. Before they commit, they see whose row it is, and both blocks on the quilt. If that row changes hands meanwhile, their press is stopped, and they can press again.
- Where nothing in the basket fits their empty place, or their block is in a clash, they're pointed to its trades, or told that there are none.
- If both places are theirs, the trade is made at once, and any request for their place stays. Otherwise that row's arranger gets a request, which replaces any earlier one for the asker's place. An answer to the earlier one is then refused, even if it was for the same trade.
- A quilt lists its requests, with who asks whom, and the blocks, places and turns. The first screen tells whoever is asked how many they could accept now.
- A request is on hold while either place doesn't have the block and turn, or the emptiness, that the asker saw, while its block from the basket is in a quilt, or while it doesn't fit as the blocks are now recorded. It's shown with a reason, and can be declined or withdrawn, but not accepted.

### Merging
- A coordinator merges a fabric on the Fabrics screen, and chooses another by its swatch and name. That one keeps its name, its look and whoever added it, and the first one's name is free again.
- First they see both swatches, how many blocks would change, each new clash, and that it can't be undone. If a fabric or the list of new clashes changes before their eyes, their next press is stopped, and they can press again. A change to the count of blocks alone stops nothing.

### Forms
- Renaming or recoloring a fabric changes it in every quilt, even a finished one. While only a coordinator may, its adder isn't offered the change, and one that they'd begun is refused, saying to ask a coordinator.
- A correction takes up someone else's correction, or a merge, in the parts that it hasn't changed. If both have changed a part, Save is stopped, names the fabric that's there now, and asks which to keep.
- A block's form can't be saved while a fabric that was chosen in it has left the list. The form stays as it was filled in, as it does after a no to a clash.
- A half-done note, new block or new quilt is kept on the device for its account, even through a sign-out, until it's saved, canceled or discarded. An unsaved correction to a block or a plan may be lost on a reload.

### Names
- A refusal suggests adding an initial to a member's name that's in use, and typing afresh any name that overrides its direction.
- Asking to join is never refused for its name, since that would tell a stranger who is in the circle. If it can't be given, the coordinator who lets them in is asked for another, and they come in under that.
- A name that was saved before these rules is only judged when it's changed or someone is invited by it, so one of two members called "Ann" can't become "ANN".
