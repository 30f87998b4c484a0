#!/usr/bin/env python3
"""Runs the built program on the largest image, with a crowd of marks, and checks the rules."""
import functools
import json
import os
import random
import subprocess
from fractions import Fraction

SIDE = 1_000_000
IMAGE = {"x": 0, "y": 0, "width": SIDE, "height": SIDE}
SHAPES = [
    {"name": "square", "ratio": "1:1", "caption_percent": 15},
    {"name": "banner", "ratio": "1200:628", "caption_percent": 90, "caption_edge": "top"},
    {"name": "card", "ratio": "2:3", "caption_percent": 15, "min_width": 1080},
]

# These make the largest frames that there can be.
EXTREME_SHAPES = [
    {"name": ratio, "ratio": ratio, "caption_percent": 90, "min_width": SIDE}
    for ratio in ["1:1000000", "1000000:1", "999999:1000000"]
]
rng = random.Random(1)


def mark(name, kind, x, y, width, height):
    area = {"x": x, "y": y, "width": width, "height": height}
    return {"name": name, "kind": kind, "weight": rng.randint(0, 1_000_000), **area}


def scattered(kind, count, largest):
    marks = []
    for index in range(count):
        width, height = rng.randint(1, largest), rng.randint(1, largest)
        x, y = rng.randint(0, SIDE - width), rng.randint(0, SIDE - height)
        marks.append(mark(f"{kind} {index}", kind, x, y, width, height))
    return marks


def draw_street():
    return scattered("optional", 500, 10_000) + scattered("blemish", 500, 10_000)


def draw_party():
    return scattered("required", 300, 30_000) + scattered("optional", 700, 30_000)


@functools.cache
def same_party():
    """One party, for the tests that crop it in different ways."""
    return draw_party()


def with_margins(shapes):
    """Gives three shapes a wish, a minimum and both."""
    margins = [
        {"margin_percent": 100},
        {"min_margin_percent": 100},
        {"min_margin_percent": 10, "margin_percent": 60},
    ]
    return [{**shape, **margin} for shape, margin in zip(shapes, margins, strict=True)]


def with_max_width(shapes, widest):
    return [{**shape, "max_width": widest} for shape in shapes]


def pixels(area):
    return area["width"] * area["height"]


def shared(a, b):
    across = min(a["x"] + a["width"], b["x"] + b["width"]) - max(a["x"], b["x"])
    down = min(a["y"] + a["height"], b["y"] + b["height"]) - max(a["y"], b["y"])
    return max(across, 0) * max(down, 0)


def fill(crop):
    return Fraction(shared(crop, IMAGE), pixels(crop))


def is_whole(each, choice):
    return shared(each, choice["crop"]) - shared(each, choice["caption"]) == pixels(each)


def surround(each, percent):
    across, down = (-(-each[side] * percent // 100) for side in ["width", "height"])
    x, y = max(each["x"] - across, 0), max(each["y"] - down, 0)
    right = min(each["x"] + each["width"] + across, SIDE)
    bottom = min(each["y"] + each["height"] + down, SIDE)
    return {"x": x, "y": y, "width": right - x, "height": bottom - y}


def check_margin(marks, shape, choice):
    least = shape.get("min_margin_percent", 0)
    wish = shape.get("margin_percent", least)
    kept = [m for m in marks if m["kind"] != "blemish" and shared(m, choice["crop"])]

    def tight(percent):
        return [m["name"] for m in kept if not is_whole(surround(m, percent), choice)]

    margin = next(percent for percent in range(wish, -1, -1) if not tight(percent))
    assert margin >= least
    assert choice.get("margin") == ({"percent": margin, "tight": tight(wish)} if wish else None)


def names(marks, kinds, crop, is_in):
    return [m["name"] for m in marks if m["kind"] in kinds and (shared(m, crop) > 0) == is_in]


def check_choice(marks, shape, choice):
    crop, caption = choice["crop"], choice["caption"]
    width, height = map(int, shape["ratio"].split(":"))
    assert crop["width"] * height == crop["height"] * width
    excess = crop["width"] - shape.get("max_width", crop["width"])
    assert choice.get("over_max_width") == (excess if excess > 0 else None)
    assert caption["height"] * 100 >= crop["height"] * shape["caption_percent"]
    assert shared(crop, IMAGE) > shared(caption, IMAGE)
    assert ("padding" in choice) == (shared(crop, IMAGE) < pixels(crop))
    for each in marks:
        is_left_out = shared(each, crop) == 0 and each["kind"] == "optional"
        assert is_whole(each, choice) or each["kind"] == "blemish" or is_left_out

    signs = {"required": 0, "optional": 1, "blemish": -1}
    assert choice["score"] == sum(signs[m["kind"]] * m["weight"] for m in marks if shared(m, crop))
    assert choice["kept"] == names(marks, ["required", "optional"], crop, True)
    assert choice["left_out"] == names(marks, ["optional"], crop, False)
    assert choice["blemishes"] == names(marks, ["blemish"], crop, True)
    check_margin(marks, shape, choice)


def as_text(choice):
    area = "{width}x{height} at ({x}, {y})".format_map

    def listing(label, listed):
        return f"  {label}: {', '.join(listed)}\n" if listed else ""

    text = f"{choice['shape']}: {area(choice['crop'])}, score {choice['score']}\n"
    if excess := choice.get("over_max_width"):
        text += f"  over max_width by {excess}\n"
    if padding := choice.get("padding"):
        sides = [f"{side} {padding[side]}" for side in ["left", "top", "right", "bottom"]]
        text += listing("padding", sides)
        if padding.get("too_small"):
            text += "  the image is too small for this shape\n"
        text += listing("forced by", padding["forced_by"])
        text += listing("worsened by", padding.get("worsened_by"))
    text += f"  caption: {area(choice['caption'])}\n"
    if margin := choice.get("margin"):
        text += f"  margin: {margin['percent']}%\n" + listing("tight", margin["tight"])
    text += listing("kept", choice["kept"]) + listing("left out", choice["left_out"])
    return text + listing("blemishes", choice["blemishes"])


def check(marks, shapes=SHAPES):
    request = json.dumps({"width": SIDE, "height": SIDE, "marks": marks, "shapes": shapes})

    def run(*options):
        return subprocess.check_output([os.environ["PROGRAM"], *options], input=request, text=True)

    choices = json.loads(run("--json"))["crops"]
    for shape, choice in zip(shapes, choices, strict=True):
        check_choice(marks, shape, choice)
    assert run() == "\n".join(map(as_text, choices))
    return choices


def test_crowds():
    check(draw_street())
    check(draw_party())


def test_subject_at_the_bottom_edge():
    """She needs the same share of padding at nearly every size."""
    ann = mark("Ann", "required", 500_000, 900_000, 50_000, 100_000)
    check([ann] + scattered("optional", 100, 10_000) + scattered("blemish", 100, 10_000))


def test_blame_for_a_shape_that_is_taller_than_the_image():
    poster = {"name": "poster", "ratio": "1:2", "caption_percent": 15, "min_width": 600_000}
    party = same_party()
    [choice] = check(party, [poster])
    padding = choice["padding"]
    assert padding["too_small"] and choice["crop"]["width"] > 600_000

    # Those who are named need all of the padding.
    named = padding["forced_by"] + padding.get("worsened_by", [])
    [alone] = check([m for m in party if m["name"] in named], [poster])
    assert fill(alone["crop"]) == fill(choice["crop"])

    # The least share comes back without those who force it.
    [rest] = check([m for m in party if m["name"] not in padding["forced_by"]], [poster])
    assert rest["padding"]["forced_by"] == [] and rest["crop"]["width"] == 600_000


def test_largest_frames():
    check([mark("all", "required", 0, 0, SIDE, SIDE)], EXTREME_SHAPES)


def test_crowds_with_margins():
    check(draw_street(), with_margins(SHAPES))
    check(same_party(), with_margins(SHAPES))


def test_largest_frames_with_margins():
    check([mark("most", "required", 1, 1, SIDE - 2, SIDE - 2)], with_margins(EXTREME_SHAPES))


def test_lightest_subject_tips_the_heaviest_crowd():
    """The crowd is centred midway between two crops, and moves by less than a float could tell."""
    crowd = [
        {**mark(f"guest {index}", "required", 500_000, 400_000, 1, 1), "weight": 1_000_000}
        for index in range(50_000)
    ]
    tall = {"name": "tall", "ratio": "1:2", "caption_percent": 15}
    for x, width, expected in [(499_999, 2, 250_000), (500_000, 1, 250_000), (500_000, 2, 250_001)]:
        child = {**mark("child", "required", x, 400_000, width, 1), "weight": 1}
        [choice] = check(crowd + [child], [tall])
        assert choice["crop"] == {"x": expected, "y": 0, "width": SIDE // 2, "height": SIDE}


def test_crowd_with_room_for_a_close_crop():
    close = with_max_width(with_margins(SHAPES), 300_000)
    assert all(choice["crop"]["width"] <= 300_000 for choice in check(draw_street(), close))


def test_crowd_that_raises_max_width():
    roomy = with_margins(SHAPES)
    close = with_max_width(roomy, 300_000)
    for raised, free in zip(check(same_party(), close), check(same_party(), roomy), strict=True):
        assert 300_000 < raised["crop"]["width"] <= free["crop"]["width"]
        assert raised["crop"]["width"] < free["crop"]["width"] or raised["crop"] == free["crop"]


def test_largest_frames_with_the_largest_max_width():
    shapes = with_max_width(EXTREME_SHAPES, SIDE)
    choices = check([mark("all", "required", 0, 0, SIDE, SIDE)], shapes)
    assert [choice["crop"]["width"] for choice in choices] == [SIDE, 10 * SIDE * SIDE, 9_999_990]


# Runs each test above, in order. They all draw from one generator.
for name, test in list(globals().items()):
    if name.startswith("test_"):
        test()
