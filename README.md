# Group Quilt

A web app in which a sewing circle arranges a quilt together, so that no fabric meets itself across a seam. Members record their blocks, and the coordinator sets a quilt's size and gives out its rows. Each member then picks from the blocks and turns that fit an empty place, or has their rows filled by a suggestion, while everyone watches the quilt change. They can trade blocks between rows, leave each other notes, and print a sewing sheet at the end. If one cloth has been listed twice, the coordinator can merge the two.

    ADMIN_EMAIL=you@example.com ADMIN_PASSWORD=a-long-password stet run --watch

Then open http://127.0.0.1:8081 and sign in with those, as the coordinator. Others create an account and wait to be let in, or are invited from the People screen. Until mail is set up, the server prints what it would send. It needs Node 22.15 or later.

    stet prove              # proves the claims
    stet test --scripts     # runs the tests, and then the built server and page
    stet accept             # records the saved types, after they change

No fabric or member is given a name that reads like another's, but there are two limits to that. Letters of different alphabets stay different however alike they look, so "Navy" can be listed again with a Cyrillic "а". And only the two characters that override a text's direction are refused, though others can be combined to draw a name backward.

NOTES.md has the rules. To read the code, start at share/layout.stet, which judges clashes and offers for both sides, and share/trade.stet, which finds trades. Then read src/state.stet, src/rules.stet and src/access.stet. The other files in src/ export what the screens in site/src/ call.

## What's proved
A *clash* is a seam where a fabric meets itself, with the edges as turned. The *basket* has the blocks that are in no quilt. A *call* is what the page sends to the server, and a *request* is one member's asking another for a trade.

For any arrangement of blocks:
- Every clash is found, once, and nothing else is.
- An empty place is offered exactly those of the basket's blocks and turns that make no clash there, and an upright block only as it was made.
- The trades that are found between two places are exactly those that fit: neither block is then in a clash, even with the other, and an upright one lies as made.
- No offer, suggestion or preview of a trade adds a clash.
- No suggestion or preview has a block twice. A suggestion, or a block that's being tried out, never hides one that's in the quilt. A suggestion only puts the basket's blocks in empty places.
- Placing, swapping or taking out changes just the places that were chosen, and the call that's worked out for it names just the places that differ.

For what the server sends:
- A quilt has its plan's size, and just the blocks that are saved in it, each at its place, with its turn and its edges.
- The basket has each block that's in no quilt, once, and no other.
- Someone who is waiting to be let in is refused all of a member's calls about fabrics, blocks, quilts, trades and notes, and the refusal says nothing about the circle. None of those calls looks up anyone's email address. They're listed in src/privacy.stet, and a new one has to be added there.

For every change that the server saves, including any that's added later:
- Members place, turn and move blocks only in their own rows, with two exceptions. A coordinator's change may take out a block whose place has gone. And whoever was asked for a trade may make exactly that trade, if both places are as its asker saw them. That moves nothing else, lays neither block into a clash, ends the request and adds a note.
- Whoever corrects a block's edges in a row that isn't theirs leaves a note on that quilt, in the same change.
- A place holds one block, every placed block exists and is inside its quilt, and an upright one is never turned.
- A block is only placed, turned or moved into a clash if the change records that clash as agreed to.
- A block's fabrics are all listed, so a fabric can't be removed while a block has it.
- A fabric isn't given a name that's found to be another's, to be blank, or to override its direction. Finding that out is only tested.
- Only a coordinator changes a fabric once it's in a finished quilt, or in a block made by anyone but the member who added the fabric. A block's middle counts.
- Only a coordinator changes a quilt's plan. Someone who is still waiting changes no fabric, block, quilt, request or note.
- Nobody adds a fabric, a block, a note or a request under another's account. Only a coordinator changes another's fabric, block or note.
- A request ends as soon as it's found to have lapsed. It should lapse when either row changes hands, either place or block goes, or the quilt is finished or deleted, but that each of those is noticed is only tested.
- Until it lapses or is replaced, a request is only ended by its asker, by a coordinator, or with a note by the one who was asked.
- A quilt is only finished when it's full and has no clashes. Its plan and blocks then stay as they are until it's reopened, though a coordinator may still rename or recolor its fabrics.

The rest is about today's calls, and says what's true whenever one is allowed.

Moving blocks:
- Arranging makes the moves that were asked for, and no other. It lifts a block only from where the member saw it, never takes one from whoever picked it first, and records as agreed to only clashes that the call names.
- A trade moves both of its blocks, from where the asker saw them to the places and turns that were asked for, and moves no other. It adds no clash to any quilt. That neither block is then in a clash, and that each place has only one, is checked on every call.
- Only the one who was asked accepts or declines, and only the very request that their call names. That ends it, and adds one note.
- Asking saves the trade that was sent. Asking, declining and withdrawing move no block.
- A change of plan only takes out blocks whose places it cuts off, and that the call agreed to lose. Deleting a quilt takes out all of its blocks, and no others.
- None of those deletes or alters a block's record, so one that leaves a quilt is in the basket.

Correcting a block, and letting someone in:
- A correction adds no clash, to any quilt, unless the call names its quilt, seam and fabric.
- Someone who was waiting isn't let in while another who has been let in or invited has their name, or under one that's found to be blank or to override its direction. Which names count as the same, or as those, is only tested. The name of a coordinator from the settings is only checked, as below.
- Nobody's role is set to waiting, so nobody is put back there.
- The compiler checks that only a correction or a merge replaces a block's record, and that only one function changes an account's role.

Merging one fabric into another:
- Every edge and middle that had the first fabric then has the second. Nothing else of any block changes, no block is moved or turned, and every request stays.
- The two are different fabrics, and have the names and looks that the call says were seen. The first leaves the list, and every other stays as it was.
- The new clashes that the preview finds are exactly the seams where the first fabric meets the second. No seam becomes a clash unless the call names it, and a seam that was a clash is still one.
- Each quilt in which an edge changes gets one note, and no other quilt gets any.
- No block of a finished quilt changes.
- That each changed block's fabrics are listed, that it's upright if it must be, and that none still has the first fabric, are checked on every call.

Where these proofs stop:
- They cover which clashes a call agrees to, and not what the person was shown. That each new clash gets a warning, and that the warnings and their count are right, is only tested, for placing, correcting and merging alike. So is what any note says.
- Those about the clashes of a trade, a correction or a merge start from the rule above that a place holds one block.
- They take on trust Stet's store, and that its server says truly who is calling. They say nothing of a call that panics, which saves nothing, or of how long a reply takes.

## What holds in other ways
- **A block appears only once** in what's saved, since its place is kept under its own id. Likewise a place has one request at most, since that's kept under the place.
- **Checked on every change, and tested:** only a coordinator sets someone else's name, and nobody who has been let in or invited is given a name that's in use, is blank or overrides its direction. Names from before those rules stay as they are, so two members or two fabrics may still share one.
- **That a fair call is allowed is only tested.** src/agreement.tests makes random moves on two quilts and their blocks, fabrics and trades, often two at once and with restarts, and compares the server with a plain model. Other tests have four members pick one block together, lose replies and break the disk.
- **The page's screens are only tested:** what they draw, what they pass to the proved functions, and that they ask before accepting a new clash, and warn before cutting off a block. The compiler checks that no screen arranges or corrects blocks except through site/src/saving.stet, which asks about clashes. Trades go their own way, since the server refuses one that would clash, and a merge has its own dialog. src/open_page.tests works on a page at random while the quilt changes under it.
- **So are how it looks and how it's left.** test/themes.py reads the marks and the fabrics' colors from Chromium's pixels, light and dark, and with its imitation of a contrast theme. Scenes test that nothing is previewed after a no, that a block's form calls no fabric by a number, and that leaving a quilt waits or warns only while a change is unsaved.
- **Also only tested:** that visitors see nothing, that the calls about accounts give away no email address, that only coordinators let people in, that asking to join gives away no member's name, that rows only go to members, and that fabrics, blocks, plans and notes are saved as they were typed.
- **Only tested about trades:** that only those with a row that someone arranges are offered, that one that doesn't fit isn't asked for, which requests are shown as on hold and why, and the first screen's count.
- **Only tested about merges:** that only a coordinator previews or makes one, the preview's count of blocks, the wording of its refusals, and that a crash or a failing disk leaves all of it or none.
- **Suggestions are a best effort.** The search may miss an arrangement that exists.

## Stet's parts
The page uses the starter's look, icons, dialog, toasts, tabs, menus, tooltips, shortcuts and drafts, and data_table and zoomable on the sewing sheet. It leaves these:
- extra/sortable closes up a list around what's moved. A quilt's places stay put and may be empty, so blocks are swapped instead.
- combobox picks by typing. A fabric is chosen by sight, from a menu of swatches that also finds one by its first letters, and so are a trade's blocks.
- extra/panes would let the panel be resized. But the quilt sizes itself to the window, and on a phone the panel lies over it.

## Putting it online
Stet's pages are experimental. One server is for one circle.

For a hosting service, run `stet release --verify --target x86_64-linux-gnu` and then `stet deploy docker`, which adds a Dockerfile and out/backup. Ship everything in out/, and give it these settings. `stet doc DEPLOY BACKUPS` has the rest.
- HOST=0.0.0.0 serves other machines, and PORT is 8080 by default. HOSTS lists the names that people call it by, separated by commas, such as notes.example.com or a router's nas.lan or nas.fritz.box. The server refuses any other, apart from an address or a local name such as localhost.
- STET_BEHIND_PROXY=https says that a proxy in front of it handles TLS. With no proxy, as on a local network, set it to `none`. Passwords and cookies then travel unencrypted.
- DATA is the folder that it saves in, which has to be on a disk that lasts. After the first start, set DATA_THERE=1, so that it won't start empty if that disk is missing. Back it up with `out/backup --from FOLDER --to NEW_FOLDER`, and never with cp.
- ADMIN_EMAIL and ADMIN_PASSWORD add a coordinator, who is called "Coordinator", or "Coordinator 2" and so on if that's in use. The server starts without them, but nobody can then be let in. Use an address that's yours, since its mail can reset the password. Coordinators can demote or disable each other, and if none can sign in, a new address adds another.
- SMTP is the mail relay's HOST:PORT, and SMTP_LOGIN is user:password@HOST if it needs a login. MAIL_FROM is the sender's address, and SITE_URL is where a mail's links lead.
