#!/usr/bin/env python3
"""Measures the built program, $PROGRAM, and prints the table of timings in README.md."""
import json
import os
import random
import subprocess
import time


def faces(count):
    rng = random.Random(1)
    return [
        dict(name=f"{index}", kind="optional", x=rng.randrange(5970), y=rng.randrange(3970),
             width=30, height=30)
        for index in range(count)
    ]


def blemish_on(face):
    return dict(name=f"spot {face['name']}", kind="blemish", x=face["x"] + 13, y=face["y"] + 13,
                width=4, height=4)


def measure(scene, marks, **fields):
    seconds = []
    for ratios in [["1:1"], ["1:1", "3:1", "2:3"]]:
        shapes = [{"name": ratio, "ratio": ratio, **fields} for ratio in ratios]
        request = json.dumps({"width": 6000, "height": 4000, "marks": marks, "shapes": shapes})
        start = time.monotonic()
        subprocess.check_output([os.environ["PROGRAM"]], input=request, text=True)
        seconds.append(f"{time.monotonic() - start:.1f} s")
    print(f"| {scene} | {' | '.join(seconds)} |", flush=True)


ann, bob, cy = [
    dict(name=name, kind="required", x=x, y=1000, width=200, height=400)
    for name, x in [("Ann", 900), ("Bob", 3000), ("Cy", 4900)]
]
mosaic = [
    dict(name=f"{x} {y}", kind="optional", x=x, y=y, width=300, height=200)
    for x in range(0, 6000, 300)
    for y in range(0, 4000, 200)
]

print("| Scene | One shape (square) | Three shapes (square, banner, card) |\n|-|-:|-:|")
measure("1,000 faces", faces(1000))
measure("3,000 faces", faces(3000))
measure("1,000 faces, `margin_percent` 50", faces(1000), margin_percent=50)
measure("1,000 faces, `min_width` 1080", faces(1000), min_width=1080)
measure("500 faces, with a blemish on each", faces(500) + [blemish_on(face) for face in faces(500)])
measure("1,000 faces, and two required people who force padding", faces(1000) + [ann, cy])
measure("1,000 faces, and one required person who raises `max_width`", faces(1000) + [bob],
        max_width=100)
measure("A mosaic of 400 subjects that all touch", mosaic)
