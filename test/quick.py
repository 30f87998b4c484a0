#!/usr/bin/env python3
"""Checks that the built program is quick with a few marks, blame included."""
import json
import os
import subprocess

# This is processor time, so a busy machine doesn't count against it.
MOST_SECONDS = 0.5


def seconds_used():
    times = os.times()
    return times.children_user + times.children_system


def check(width, height, marks, shape):
    request = json.dumps({"width": width, "height": height, "marks": marks, "shapes": [shape]})
    before = seconds_used()
    output = subprocess.check_output([os.environ["PROGRAM"], "--json"], input=request, text=True)
    seconds = seconds_used() - before
    assert seconds < MOST_SECONDS, f"this took {seconds:.1f} s: {request}"
    [choice] = json.loads(output)["crops"]
    return choice


ann = {"name": "Ann", "kind": "required", "x": 690001, "y": 400000, "width": 10000, "height": 10000}
tower = {"name": "tower", "kind": "optional", "x": 700000, "y": 0, "width": 100000, "height": 550000}
square = check(800000, 600000, [ann, tower], {"name": "square", "ratio": "1:1"})
assert square["padding"]["forced_by"] == ["Ann", "tower"]
