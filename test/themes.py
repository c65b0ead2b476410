#!/usr/bin/env python3
"""Reads the built page's pixels in Chromium, light and dark, and with forced colors as Windows' contrast
themes set them."""
import collections
import itertools
import os
import random
import tempfile

import chromium
from built_server import LOGIN, URL, call, cookies, server

# No fabric is near the red or the white of a clash's mark.
FABRICS = {"Navy": "#1c2a5a", "Cream": "#e8d8a8", "Indigo": "#4b3a9a", "Red": "#7a2a3a", "Gold": "#d0a030", "Green": "#3a8050"}
MARK_RED, MARK_WHITE = (0xE0, 0x14, 0x1E), (0xFF, 0xFF, 0xFF)
THEMES = list(itertools.product(["light", "dark"], [False, True]))


def add_block(ids, name, edges, center, is_upright):
    sides = dict(zip(["top", "right", "bottom", "left"], (ids[it] for it in edges.split())))
    design = {"name": name, "pattern": "star", "edges": sides, "center": ids[center], "is_upright": is_upright}
    return call("blocks/add", design=design)


def spot(row, column):
    return {"row": row, "column": column}


def start_quilt(rows, columns, pieces, clashes):
    me = call("account/as_member")["id"]
    quilt = call("planning/start", plan={"name": "Spring", "columns": columns, "arrangers": [me] * rows})
    steps = [{"spot": spot(*at), "now": {"block_id": block, "turn": turn}} for at, block, turn in pieces]
    accepted = [{"first": spot(*first), "second": spot(*second), "fabric": clashes[first, second]} for first, second in clashes]
    call("arranging/arrange", quilt_id=quilt, steps=steps, accepted=accepted)
    return quilt


def screens_of(quilt):
    """Each screen that draws it. Its card is only in view on the first while it's the only quilt."""
    return ["/", f"/quilts/{quilt}/sheet", f"/quilts/{quilt}/plan", f"/quilts/{quilt}"]


def marked_seams(tab, columns):
    """The seams whose middles are striped as a mark is, each as the two places that it's between."""
    places = tab.boxes(".place")
    seams = {}
    for index, (x, y, width, height) in enumerate(places):
        row, column = index // columns + 1, index % columns + 1
        if column < columns:
            seams[(row, column), (row, column + 1)] = (x + width - 1, y + height / 4, 2, height / 2)
        if index + columns < len(places):
            seams[(row, column), (row + 1, column)] = (x + width / 4, y + height - 1, width / 2, 2)
    strips = zip(seams, tab.pixels(list(seams.values())))
    return {seam for seam, strip in strips if MARK_RED in strip and MARK_WHITE in strip}


def edge_colors(tab, columns, filled):
    """The top, right, bottom and left of each filled place, between any mark and the block's motif."""
    places = tab.boxes(".place")
    points = [
        (x + width * across - 0.5, y + height * down - 0.5, 1, 1)
        for x, y, width, height in (places[(row - 1) * columns + column - 1] for row, column in filled)
        for across, down in [(0.5, 0.22), (0.78, 0.5), (0.5, 0.78), (0.22, 0.5)]
    ]
    return ["#%02x%02x%02x" % color for [color] in tab.pixels(points)]


def luminance(color):
    red, green, blue = (it / 3294.6 if it <= 10 else ((it / 255 + 0.055) / 1.055) ** 2.4 for it in color)
    return 0.2126 * red + 0.7152 * green + 0.0722 * blue + 0.05


def contrast(tab, selector):
    """WCAG's ratio between an element's commonest color and the one that stands out most from it."""
    [pixels] = tab.pixels(tab.boxes(selector))
    ground = luminance(collections.Counter(pixels).most_common(1)[0][0])
    return max(max(it / ground, ground / it) for it in map(luminance, pixels))


def check_spring(tab, ids):
    """Star lies turned left, so that Green meets itself above Tree."""
    pieces = [
        ((1, 1), add_block(ids, "Star", "Navy Red Gold Green", "Red", False), "left"),
        ((1, 2), add_block(ids, "Heart", "Red Red Gold Indigo", "Red", True), "as_made"),
        ((2, 1), add_block(ids, "Tree", "Green Navy Green Green", "Cream", True), "as_made"),
    ]
    quilt = start_quilt(2, 2, pieces, {((1, 1), (2, 1)): ids["Green"]})
    for theme in THEMES:
        tab.set_theme(*theme)
        for path in screens_of(quilt):
            tab.visit(URL + path)
            assert marked_seams(tab, 2) == {((1, 1), (2, 1))}, f"{theme}: the wrong seams are marked at {path}"

        tab.click("#place-1-1")
        label = ".turn[aria-pressed=true] small"
        for pointed_at in ["h1", label]:
            tab.hover(pointed_at)
            assert contrast(tab, label) >= 4.5, f"{theme}: the chosen turn can't be read, with the pointer on {pointed_at}"
    call("planning/delete", id=quilt, seen={"name": "Spring", "block_count": len(pieces)})


def check_random_quilt(tab, ids, rng, rows, columns):
    """Every clash is marked and no other seam is, and each edge has its fabric's color."""
    places = itertools.product(range(1, rows + 1), range(1, columns + 1))
    edges = {at: rng.choices(list(FABRICS), k=4) for at in places if rng.random() < 0.85}
    clashes = {}
    for (row, column), (_, right, bottom, _) in edges.items():
        for neighbor, side, fabric in [((row, column + 1), 3, right), ((row + 1, column), 0, bottom)]:
            if neighbor in edges and edges[neighbor][side] == fabric:
                clashes[(row, column), neighbor] = ids[fabric]

    pieces = [(at, add_block(ids, "Scrap", " ".join(edges[at]), "Cream", False), "as_made") for at in edges]
    quilt = start_quilt(rows, columns, pieces, clashes)
    colors = [FABRICS[fabric] for at in edges for fabric in edges[at]]
    for theme, path in itertools.product(THEMES, screens_of(quilt)):
        tab.set_theme(*theme)
        tab.visit(URL + path)
        assert edge_colors(tab, columns, edges) == colors, f"{theme}: a fabric has the wrong color at {path}"
        marked = marked_seams(tab, columns)
        assert marked == set(clashes), f"{theme}: {len(marked)} seams are marked at {path}, for {len(clashes)} clashes"
    call("planning/delete", id=quilt, seen={"name": "Spring", "block_count": len(pieces)})


if not chromium.PROGRAM:
    with open(os.environ["SKIP_FILE"], "w") as reason:
        reason.write("Chromium wasn't found.")
    raise SystemExit

with tempfile.TemporaryDirectory(ignore_cleanup_errors=True) as folder, server(folder), chromium.open_tab(folder) as tab:
    call("account/sign_in", **LOGIN)
    for cookie in cookies:
        is_hidden = cookie.has_nonstandard_attr("HttpOnly")
        tab.send("Network.setCookie", name=cookie.name, value=cookie.value, url=URL, httpOnly=is_hidden)
    cloths = ({"name": name, "color": color, "print": "solid", "ink": color} for name, color in FABRICS.items())
    ids = {cloth["name"]: call("fabrics/add", cloth=cloth) for cloth in cloths}
    check_random_quilt(tab, ids, random.Random(1), 12, 12)
    check_spring(tab, ids)
