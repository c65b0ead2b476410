#!/usr/bin/env python3
"""Reads the built page's pixels in Chromium, with forced colors as Windows' contrast themes set them."""
import collections
import os
import tempfile

import chromium
from built_server import LOGIN, URL, call, cookies, server

# No fabric is near the red or the white of a clash's mark.
FABRICS = {"Navy": "#1c2a5a", "Cream": "#e8d8a8", "Indigo": "#4b3a9a", "Red": "#7a2a3a", "Gold": "#d0a030", "Green": "#3a8050"}
MARK_RED, MARK_WHITE = (0xE0, 0x14, 0x1E), (0xFF, 0xFF, 0xFF)


def add_block(ids, name, edges, center, is_upright):
    sides = dict(zip(["top", "right", "bottom", "left"], (ids[it] for it in edges.split())))
    design = {"name": name, "pattern": "star", "edges": sides, "center": ids[center], "is_upright": is_upright}
    return call("blocks/add", design=design)


def spot(row, column):
    return {"row": row, "column": column}


def start_spring(ids):
    """Star lies turned left, so that Green meets itself above Tree."""
    me = call("account/as_member")["id"]
    quilt = call("planning/start", plan={"name": "Spring", "columns": 2, "arrangers": [me, me]})
    pieces = [
        (spot(1, 1), add_block(ids, "Star", "Navy Red Gold Green", "Red", False), "left"),
        (spot(1, 2), add_block(ids, "Heart", "Red Red Gold Indigo", "Red", True), "as_made"),
        (spot(2, 1), add_block(ids, "Tree", "Green Navy Green Green", "Cream", True), "as_made"),
    ]
    steps = [{"spot": at, "now": {"block_id": block, "turn": turn}} for at, block, turn in pieces]
    clash = {"first": spot(1, 1), "second": spot(2, 1), "fabric": ids["Green"]}
    call("arranging/arrange", quilt_id=quilt, steps=steps, accepted=[clash])
    return quilt


def marked_seams(tab, columns):
    """The seams whose middles are striped as a mark is, each as the two places that it's between."""
    places = tab.boxes(".place")
    seams = {}
    for index, (x, y, width, height) in enumerate(places):
        row, column = index // columns + 1, index % columns + 1
        if column < columns:
            seams[(row, column), (row, column + 1)] = (x + width - 1, y + height / 4, 2, height / 2)
        if index + columns < len(places):
            seams[(row, column), (row + 1, column)] = (x + width / 4, y + height - 1, width / 2, 2)
    strips = zip(seams, tab.pixels(list(seams.values())))
    return {seam for seam, strip in strips if MARK_RED in strip and MARK_WHITE in strip}


def luminance(color):
    red, green, blue = (it / 3294.6 if it <= 10 else ((it / 255 + 0.055) / 1.055) ** 2.4 for it in color)
    return 0.2126 * red + 0.7152 * green + 0.0722 * blue + 0.05


def contrast(tab, selector):
    """WCAG's ratio between an element's commonest color and the one that stands out most from it."""
    [pixels] = tab.pixels(tab.boxes(selector))
    ground = luminance(collections.Counter(pixels).most_common(1)[0][0])
    return max(max(it / ground, ground / it) for it in map(luminance, pixels))


def check_spring(tab, quilt, theme):
    for path in ["/", f"/quilts/{quilt}/sheet", f"/quilts/{quilt}"]:
        tab.visit(URL + path)
        assert marked_seams(tab, 2) == {((1, 1), (2, 1))}, f"{theme}: the wrong seams are marked at {path}"
    tab.click("#place-1-1")
    assert contrast(tab, ".turn[aria-pressed=true] small") >= 4.5, f"{theme}: the chosen turn can't be read"


if not chromium.PROGRAM:
    with open(os.environ["SKIP_FILE"], "w") as reason:
        reason.write("Chromium wasn't found.")
    raise SystemExit

with tempfile.TemporaryDirectory(ignore_cleanup_errors=True) as folder, server(folder), chromium.open_tab(folder) as tab:
    call("account/sign_in", **LOGIN)
    for cookie in cookies:
        tab.send("Network.setCookie", name=cookie.name, value=cookie.value, url=URL, httpOnly=True)
    cloths = ({"name": name, "color": color, "print": "solid", "ink": color} for name, color in FABRICS.items())
    ids = {cloth["name"]: call("fabrics/add", cloth=cloth) for cloth in cloths}
    spring = start_spring(ids)
    for scheme in ["light", "dark"]:
        tab.set_theme(scheme, is_forced=True)
        check_spring(tab, spring, f"forced {scheme}")
