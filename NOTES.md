# Notes

## Open questions
The brief is silent on these. The first three let one member spoil another's work, so please answer them before a release.
- **May a maker change a block that's in someone else's row?** Today they may, so that its record can match the cloth. But that can put a clash in the row, or in effect turn the block, and neither of them is asked. Otherwise, it could have to be taken out first, as it does to be removed.
- **May two members go by one name?** Today they may. So Bo can call himself Ann, and his notes and blocks then look like hers to everyone. Otherwise, a name that's in use could be refused, or only a coordinator could change names.
- **May a fabric be renamed or recolored while others are using it?** Today whoever added it may, which changes everyone's blocks, and even a finished quilt's sewing sheet. Otherwise, that could be left to a coordinator once it's in another's block.

These have been decided for now.
- **May a member make a clash on purpose?** Yes, since the brief has clashes marked. They're told first, and the quilt can't be finished until it's mended.
- **May an upright block be upside down?** No. It only ever goes in as it was made.
- **May the coordinator arrange any row?** No, only the rows that they've given to themselves.
- **Is "only once" for one quilt, or for all of them?** For all, since a block is a real piece of cloth.

## Rules that must always hold
### Who may see and do what
- A visitor sees nothing of the circle. Nor does someone who has joined, until a coordinator lets them in.
- A member sees all of the circle's fabrics, blocks, quilts and notes, and the other members' names. Only coordinators see email addresses.
- Only a coordinator lets people in, starts a quilt, sets its size, gives out its rows, finishes it or deletes it.
- Members arrange only their own rows. A block leaves someone else's row only when a coordinator cuts its place off the quilt, or deletes the quilt.
- Nobody records a block or writes a note under someone else's account.
- Only whoever added a fabric, a block or a note, or a coordinator, can change or remove it.

### The quilt
- A block appears only once, even if two members pick it together.
- A place holds only one block, and every placed block is inside its quilt.
- A clash is a seam with the same fabric on both sides, judged on the edges as turned. Every clash is marked, and nothing else is.
- An empty place lists just the unused blocks and turns that would make no clash there.
- An upright block is never offered or placed on its side, or upside down.
- Nobody places, turns or moves a block into a clash that they weren't told about, even if a neighbor has just changed.
- A quilt is only finished when it's full and has no clashes. Its plan and its blocks then stay as they are, until a coordinator reopens it.
- A block that's in a quilt can't be removed, and nor can a fabric that's in a block.
- No fabric is given a name that another has, since one cloth that's listed twice would hide its clashes. Case, the kind or number of spaces, and invisible characters don't make a name different.

## Other rules
- A quilt has 1 to 12 rows and 1 to 12 columns. A member may have several rows, and a row may be nobody's yet.
- A row can only be given to someone who has been let in, or has accepted their invitation. Someone who is disabled keeps their rows until those are given to another.
- A row that changes hands keeps its blocks.
- Making a quilt smaller cuts off its last rows or columns. Their blocks go back to the basket, once the coordinator has been shown which.
- Deleting a quilt returns its blocks to the basket, and deletes its notes. A finished one has to be reopened first.
- Any member may place any member's block, and may see what would fit in another's row.
- A placed block's edges can be corrected by its maker, even if that brings a clash to light. It can't be made upright while it lies turned.
- Two fabrics clash only if they're the same entry in the list, however alike they look. The fabric in a block's middle never clashes.
- Renaming or recoloring a fabric changes it in every quilt, even a finished one.
- Pointing at a block or a turn previews it, until the member leaves it or the quilt or the basket changes.
- A clash that's already marked on a member's page counts as one that they've been told about, so they're only asked about new ones.
- Each taking out can be undone for ten seconds, which also brings back the clashes that they had. It's refused if one of them has been taken, its place has been filled, or it would now be in another clash.
- R and Delete do nothing while an earlier press of either is still being saved. The arrow keys always count.
- A half-done note, new block or new quilt is kept on the device for its account, even through a sign-out, until it's saved, canceled or discarded. An unsaved correction to a block or a plan may not be.
- The first coordinator is called "Coordinator" until they change their name, as any member can.
