# Group Quilt

Group Quilt is a web app in which a sewing circle arranges a quilt together, so that no fabric meets itself across a seam. Members record their blocks, and a coordinator sets the quilt's size and gives out its rows. Each member then fills their rows from the blocks and turns that fit, while everyone watches the quilt change. They can ask for suggestions, trade blocks between rows, leave each other notes, and print a sewing sheet at the end. If one cloth has been listed twice, the coordinator can merge the two.

A *clash* is a seam where a fabric meets itself. The *basket* has the blocks that are in no quilt. A *call* is what the page sends to the server, and a *request* is one member's asking another for a trade.

## Making a first quilt
You need Stet, and Node 22.15 or later. Start the server from this folder:

    ADMIN_EMAIL=you@example.com ADMIN_PASSWORD=a-long-password stet run --watch

1. Open http://127.0.0.1:8081, and sign in with that address and password. You're now the coordinator.
2. Go to **Fabrics**, press **Add a fabric**, name it Red, pick a color and press **Add fabric**. Add Blue in the same way.
3. Go to **Blocks**, press **Record a block**, and name it Rose. Choose Red for its top edge, press **Use on all four edges**, and choose Blue for its middle. Tick **It has to stay upright**, and press **Add to the basket**.
4. Record another, called Star. Give it Blue on all four edges, and then change its left edge to Red. Choose Red for its middle, and add it to the basket.
5. Go to **Quilts**, press **Start a quilt**, and name it Spring. Bring it down to 1 row and 2 columns. Press **Share out the open rows**, which gives you the row, and then **Start the quilt**.
6. Select the left place, and choose Rose. It's only offered as made, since it has to stay upright.
7. Select the right place. Star is offered in every turn but as made, where its Red edge would meet Rose's. Choose **upside down**.
8. Close the panel beside the quilt, press **Finish the quilt**, and open the **Sewing sheet**. It has a picture of the quilt, and this table:

| Block | Row | Column | Lay it | Fabric at the top | Made by |
|-|-|-|-|-|-|
| Rose | 1 | 1 | as made | Red | Coordinator |
| Star | 1 | 2 | upside down | Blue | Coordinator |

To bring in the rest of the circle, invite them from the **People** screen, or have them create an account and let them in there. Until mail is set up, the server prints what it would send. It saves everything in the folder data/.

## The limits on names
No fabric or member is given a name that reads like another's, but there are two limits to that. Letters of different alphabets stay different however alike they look, so "Navy" can be listed again with a Cyrillic "а". And only U+202D and U+202E, which override a text's direction, are refused, though other characters can be combined to draw a name backward. Names from before these rules stay as they are, so two members or two fabrics may still share one.

## What's proved
### The brief's promises
- **A block appears only once, even if two members pick it together.** Its place is saved under its own id, so it can't have two. It's proved that arranging never takes a block from whoever picked it first, and that a place holds only one.
- **Members arrange only their own rows.** That's proved of every change that the server saves, with two exceptions. A coordinator's change may take out a block whose place has gone, and whoever was asked for a trade may make exactly that trade.
- **Clashes are judged on the edges as turned.** It's proved that every clash is found, once, and that nothing else is. Drawing its mark is only tested.
- **An empty place lists the blocks and turns that fit.** It's proved that those are exactly the basket's that would make no clash there, and that the basket has just the blocks that are in no quilt.
- **An upright block is never offered on its side.** It's proved to be offered and saved only as it was made.

### Every change that the server saves
These also cover any call that's added later.
- Every placed block exists and is inside its quilt, and every block's fabrics are listed. A block is only laid into a clash that the change records as agreed to.
- A quilt is only finished when it's full and has no clashes. Its plan and its blocks then stay as they are until it's reopened.
- Nobody adds a fabric, a block, a note or a request under another's account. Only a coordinator plans a quilt, changes another's fabric, block or note, or changes a fabric that's in a finished quilt or in a block that its adder didn't make.
- Correcting a block's edges in another's row leaves a note.
- A request lasts until it's withdrawn, replaced, answered with a note or found to have lapsed, and then ends. Finding that it has lapsed is only tested.

### Today's calls and previews
- **Seeing.** A quilt is sent with its plan's size and just the blocks that are saved in it. Someone who is waiting to be let in changes no fabric, block, quilt, request or note, and the member's calls that src/privacy.stet lists refuse them without saying anything about the circle. None of those calls looks up an email address.
- **Arranging and planning.** Arranging makes just the moves that were asked for, and lifts a block only from where the member saw it. Shrinking a quilt only takes out blocks that are cut off and that the call agreed to lose, and deleting one takes out just its own. Each goes back to the basket.
- **Previewing.** No suggestion or preview of a trade adds a clash, and no preview has a block twice. A suggestion only puts the basket's blocks in empty places.
- **Trading.** The trades that are found between two places are exactly those that fit. A trade moves just its two blocks, as was asked, and adds no clash. Only the one who was asked answers a request, and asking, declining and withdrawing move nothing.
- **Correcting and merging.** Neither adds a clash that its call doesn't name. A merge replaces just the one fabric in every block, moves none, keeps every request, and leaves one note on each quilt in which an edge changes. Its preview finds exactly the new clashes.
- **Names.** No fabric is given a name, and nobody who was waiting is let in under one, that's found to be another's, to be blank or to override its direction. Finding that out is only tested. Nobody is put back to waiting.

The proofs say what's true when a call is allowed, and cover which clashes it agrees to, but not what the person was shown. They take on trust Stet's store, and that its server says truly who is calling. They say nothing of a call that panics, which saves nothing, or of how long a reply takes.

## What's only tested
- **That a fair call is allowed.** src/agreement.tests makes random moves, often two at once and with restarts, and compares the server with a plain model. Other tests have four members pick one block together, lose replies and break the disk.
- **The screens.** Scenes test what they draw, what they pass to the proved functions, their warnings about clashes and lost blocks, and when leaving a page waits. src/open_page.tests works on a page at random while the quilt changes under it, and test/themes.py reads the marks from Chromium's pixels, in light, dark and contrast themes.
- **The rest of who may do what.** Tests show that visitors see nothing, that the calls about accounts give away no email address or member's name, that only coordinators let people in or merge, and that rows only go to members.
- **The rest of what's saved and said.** That includes saving things as they were typed, the words of notes and refusals, whose rows a trade may be with, and which requests are on hold.

A few rules aren't proved, but are checked on every call. Only a coordinator sets someone else's name, a member's new name has to pass the rules on names, neither block of a trade is left in a clash, and no block is left with a fabric that has been merged away. Suggestions are a best effort, and may miss an arrangement that exists.

## Working on it
    stet prove              # proves the claims
    stet test --scripts     # runs the tests, and then the built server and page
    stet accept             # records the saved types, after they change

NOTES.md has the rules, and AGENTS.md says where things are and what to keep in mind when you change them.

## Stet's parts
The page uses the starter's look, icons, dialog, toasts, tabs, menus, tooltips, shortcuts and drafts, and data_table and zoomable on the sewing sheet. It leaves these:
- extra/sortable closes up a list around what's moved. A quilt's places stay put and may be empty, so blocks are swapped instead.
- combobox picks by typing. A fabric is chosen by sight, from a menu of swatches that also finds one by its first letters, and so are a trade's blocks.
- extra/panes would let the panel be resized. But the quilt sizes itself to the window, and on a phone the panel lies over it.

## Putting it online
Stet's pages are experimental. One server is for one circle.

For a hosting service, run `stet release --verify --target x86_64-linux-gnu` and then `stet deploy docker`, which adds a Dockerfile and out/backup. Ship everything in out/, and give it these settings. `stet doc DEPLOY BACKUPS` has the rest.
- HOST=0.0.0.0 serves other machines, and PORT is 8080 by default. HOSTS lists the names that people call it by, separated by commas, such as notes.example.com or a router's nas.lan or nas.fritz.box. The server refuses any other, apart from an address or a local name such as localhost.
- STET_BEHIND_PROXY=https says that a proxy in front of it handles TLS. With no proxy, as on a local network, set it to `none`. Passwords and cookies then travel unencrypted.
- DATA is the folder that it saves in, which has to be on a disk that lasts. After the first start, set DATA_THERE=1, so that it won't start empty if that disk is missing. Back it up with `out/backup --from FOLDER --to NEW_FOLDER`, and never with cp.
- ADMIN_EMAIL and ADMIN_PASSWORD add a coordinator, who is called "Coordinator", or "Coordinator 2" and so on if that's in use. The server starts without them, but nobody can then be let in. Use an address that's yours, since its mail can reset the password. Coordinators can demote or disable each other, and if none can sign in, a new address adds another.
- SMTP is the mail relay's HOST:PORT, and SMTP_LOGIN is user:password@HOST if it needs a login. MAIL_FROM is the sender's address, and SITE_URL is where a mail's links lead.
