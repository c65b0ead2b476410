#!/usr/bin/env python3
"""Fills the largest quilt through the built server, finishes it, finds it after a crash, and corrects it.
Then does the most trading that a quilt allows, and a merge that makes every seam clash."""
import tempfile

from built_server import LOGIN, call, server

SIDE = 12
SEAMS = 2 * SIDE * (SIDE - 1)
PARTNER = LOGIN | {"email": "pat@example.com"}


def add_block(top, others):
    """Its name is as long as a name can be, in characters that take four bytes each."""
    edges = {"top": top, "right": top, "bottom": others, "left": others}
    design = {"name": "🧵" * 60, "pattern": "star", "edges": edges, "center": top, "is_upright": False}
    return call("blocks/add", design=design)


def add_fabric(name):
    return call("fabrics/add", cloth={"name": name.ljust(60, "🧵"), "color": name, "print": "solid", "ink": name})


def fill_quilt(red, blue):
    me = call("account/as_member")["id"]
    quilt = call("planning/start", plan={"name": "Largest", "columns": SIDE, "arrangers": [me] * SIDE})
    lines = range(1, SIDE + 1)
    steps = [
        {"spot": {"row": row, "column": column}, "now": {"block_id": add_block(red, blue), "turn": "half"}}
        for row in lines
        for column in lines
    ]
    call("arranging/arrange", quilt_id=quilt, steps=steps, accepted=[])
    return quilt


def leave_longest_note(quilt):
    """Corrects a block into four clashes, in a row that's nobody's and where each number has two digits."""
    call("planning/reopen", id=quilt)
    plan = call("planning/plan_of", id=quilt)
    call("planning/update", id=quilt, agreed=[], change={"was": plan, "now": plan | {"arrangers": [None] * SIDE}})
    block = call("blocks/list")[SIDE + 1]["block"]  # The newest come first, so it's in row 11, column 11.
    was, edges = block["design"], block["design"]["edges"]
    now = was | {"edges": {"top": edges["bottom"], "right": edges["left"], "bottom": edges["top"], "left": edges["right"]}}
    accepted = [warning["about"] for warning in call("blocks/warnings", id=block["id"], design=now)]
    call("blocks/update", id=block["id"], accepted=accepted, change={"was": was, "now": now})


def ask_from_every_place(quilt, rows):
    """Each block asks for the one across the quilt's middle, in the turn that they all have."""
    shown = call("quilts/one", id=quilt)
    ids = {(spot["row"], spot["column"]): piece["block"]["id"] for spot, piece in shown["layout"]["pieces"]}
    for row, column in (place for place in ids if place[0] in rows):
        across = SIDE + 1 - row
        terms = {
            "own": {"row": row, "column": column},
            "got": {"block_id": ids[across, column], "turn": "half"},
            "other": {"row": across, "column": column},
            "given": {"block_id": ids[row, column], "turn": "half"},
            "own_was": "half",
            "other_was": "half",
        }
        call("trades/propose", quilt_id=quilt, terms=terms, seen=shown["rows"][across - 1])


def trade_everywhere():
    """Leaves a request at each place, with 200 blocks in the basket, and accepts one."""
    call("account/sign_in", **PARTNER)
    pat = call("account/as_member")["id"]
    call("account/sign_in", **LOGIN)
    red, blue = (fabric["id"] for fabric in call("fabrics/list"))
    quilt, half = fill_quilt(red, blue), SIDE // 2
    for _ in range(200):
        add_block(red, blue)
    plan = call("planning/plan_of", id=quilt)
    shared = plan | {"arrangers": plan["arrangers"][:half] + [pat] * half}
    call("planning/update", id=quilt, agreed=[], change={"was": plan, "now": shared})
    ask_from_every_place(quilt, range(1, half + 1))
    call("account/sign_in", **PARTNER)
    ask_from_every_place(quilt, range(half + 1, SIDE + 1))
    requests = call("trades/list", quilt_id=quilt)
    assert len(requests) == SIDE * SIDE and call("trades/waiting") == {quilt: SIDE * half}

    # The request for the same two blocks, from the other side, is then on hold.
    call("trades/accept", quilt_id=quilt, seen=requests[SIDE - 1]["request"])
    assert sum(bool(it.get("hold")) for it in call("trades/list", quilt_id=quilt)) == 1
    call("planning/finish", id=quilt, seen=call("quilts/one", id=quilt)["layout"])
    assert call("trades/list", quilt_id=quilt) == []
    return quilt


def merge_everywhere():
    """Red faces blue across every seam of five new quilts. Returns those, and the merge's note."""
    for quilt in call("quilts/list"):
        call("planning/reopen", id=quilt["id"])
    red, blue = call("fabrics/list")
    quilts = [fill_quilt(red["id"], blue["id"]) for _ in range(5)]
    preview = call("merging/preview", merge={"from": red["id"], "into": blue["id"]})
    assert preview["block_count"] == 7 * SIDE * SIDE + 200
    assert len(preview["warnings"]) == 7 * SEAMS - 4  # The correction has made four already.
    call("merging/confirm", seen=preview["decision"])
    return quilts, f"I merged {red['cloth']['name']} into {blue['cloth']['name']}. This quilt has {SEAMS} new clashes."


with tempfile.TemporaryDirectory() as folder:
    with server(folder):
        call("account/sign_in", **LOGIN)
        quilt = fill_quilt(add_fabric("red"), add_fabric("blue"))
        layout = call("quilts/one", id=quilt)["layout"]
        call("planning/finish", id=quilt, seen=layout)

    with server(folder):
        saved = call("quilts/one", id=quilt)
        assert saved["is_finished"] and saved["layout"] == layout
        assert len(layout["pieces"]) == SIDE * SIDE and call("arranging/basket") == []

        name = "\ufdfa" * 100  # No character grows more than this one when names are compared.
        call("account/rename", change={"was": "Coordinator", "now": name})
        leave_longest_note(quilt)
        [note] = call("notes/list", quilt_id=quilt)
        assert note["author"] == name and "row 11, column 11" in note["text"]
        assert note["text"].count("meets itself") == 4

    with server(folder, admin=PARTNER):
        [note] = call("notes/list", quilt_id=trade_everywhere())
        assert note["text"].startswith(f"I accepted {name}'s trade") and note["text"].count("🧵") == 120
        quilts, text = merge_everywhere()

    with server(folder):
        [fabric] = call("fabrics/list")
        assert fabric["block_count"] == len(call("blocks/list"))
        assert all([note["text"] for note in call("notes/list", quilt_id=it)] == [text] for it in quilts)
