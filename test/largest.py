#!/usr/bin/env python3
"""Runs the built program, $PROGRAM, on the largest floor with the smallest and longest tiles."""
import itertools
import json
import os
import re
import subprocess

SIDE = 40_000


def sheet_for(style, length, width, extras=(), **choices):
    room = {"kind": "room", "left": -20_000, "top": -20_000, "width": SIDE, "depth": SIDE}
    plan = {
        "shapes": [room, *extras],
        "pattern": {
            "style": style,
            "tile": {"length": length, "width": width},
            "grout": 0,
            "start_x": 7,
            "start_y": 5,
        },
        "min_width": 10,
        "saw": {"kerf": 2, "keeps_edges": True},
        "spares_percent": 10,
        "tiles_per_box": 8,
        **choices,
    }
    with open("plan.json", "w") as file:
        json.dump(plan, file)
    command = [os.environ["PROGRAM"], "plan.json", "--print"]
    return subprocess.check_output(command, encoding="utf-8", timeout=30)


def number(sheet, label):
    return int(re.search(rf"^{label} +([\d,]+)", sheet, re.MULTILINE)[1].replace(",", ""))


for style, gap in itertools.product(["straight", "staggered", "thirds", "herringbone"], [0, 50]):
    for length, width in [(20, 20), (3600, 20), (3600, 3600)]:
        sheet = sheet_for(style, length, width, wall_gap=gap)
        tiled = (SIDE - 2 * gap) ** 2
        whole = number(sheet, "Whole tiles")
        cut_list = sheet.split("CUT LIST")[1].split("OFFCUTS")[0]
        cut_area = sum(int(a) * int(b) for a, b in re.findall(r"(\d+) × (\d+)", cut_list))
        assert whole * length * width + cut_area == tiled, (style, length, width)

        tiles = whole + number(sheet, "Tiles to cut")
        assert tiles * length * width >= tiled, (style, length, width)
        assert number(sheet, "Buy") == -(-tiles * 110 // 800), (style, length, width)

# Any two of these posts in one slab might have a neck between them.
posts = [
    {"kind": "wall", "left": 50 + 270 * x, "top": 50 + 270 * y + x, "width": 100, "depth": 100}
    for x in range(13)
    for y in range(13)
]
assert sheet_for("straight", 3600, 3600, posts).count("remove ") >= len(posts)
sheet = sheet_for("straight", 3600, 3600, posts, wall_gap=6)
assert sheet.count("remove 112 × 112") == len(posts) and "Buy 228 m of edge foam." in sheet

# Strips divide the floor into bays of 4 m.
strips = [
    {"kind": "strip", "left": left, "top": top, "width": width, "depth": depth}
    for at in range(-16_000, 20_000, 4000)
    for left, top, width, depth in [(at, -20_000, 10, SIDE), (-20_000, at, SIDE, 10)]
]
sheet = sheet_for("herringbone", 300, 150, strips, wall_gap=6)
assert f"+ {SIDE**2 - (SIDE - 2 * 6 - 9 * 10) ** 2:,} of gap" in sheet

# The tape runs down a corridor that has no tile's corner in it, through 200 wide-open doorways.
corridor = [
    {"kind": "wall", "left": -20_000, "top": -20_000, "width": SIDE, "depth": SIDE},
    {"kind": "room", "left": 10, "top": -20_000, "width": 900, "depth": SIDE},
    *(
        {"kind": kind, "left": 10, "top": top, "width": 900, "depth": 100}
        for top in range(-19_900, 20_000, 200)
        for kind in ["wall", "doorway"]
    ),
]
sheet = sheet_for("straight", 3600, 20, corridor)
assert "20005 from the top wall, 19995 from the doorway's bottom edge" in sheet
assert "Cut 1002 touches both" in sheet
assert "║  0 from the doorway's left edge, 100 from the doorway's bottom edge" in sheet
