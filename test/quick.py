#!/usr/bin/env python3
"""Checks that the built program is quick with a few marks, blame included."""
import json
import os
import random
import subprocess

# This is processor time, so a busy machine doesn't count against it.
MOST_SECONDS = 0.1
LARGEST = 1_000_000
rng = random.Random(1)


def seconds_used():
    times = os.times()
    return times.children_user + times.children_system


def check(width, height, marks, shape):
    request = json.dumps({"width": width, "height": height, "marks": marks, "shapes": [shape]})
    before = seconds_used()
    output = subprocess.check_output([os.environ["PROGRAM"], "--json"], input=request, text=True)
    seconds = seconds_used() - before
    assert seconds < MOST_SECONDS, f"this took {seconds:.1f} s: {request}"
    [choice] = json.loads(output)["crops"]
    return choice


def draw_length(most):
    """Some of these are about as likely to have one number of digits as another."""
    return rng.randint(1, rng.choice([most, most, min(most, 10 ** rng.randint(0, 6))]))


def draw_extent(side):
    """A start and an end along one side of an image, which often reach one of its ends."""
    length = draw_length(side)
    start = rng.choice([0, side - length, rng.randint(0, side - length)])
    return start, start + length


def draw_neighbour(extent, side):
    """An extent that just meets, just misses or just overlaps this one."""
    edge = min(max(rng.choice(extent) + rng.randint(-1, 1), 0), side)
    if edge == 0 or (edge < side and rng.randint(0, 1)):
        return edge, rng.choice([side, edge + draw_length(side - edge)])
    return rng.choice([0, edge - draw_length(edge)]), edge


def surround(extent, side, percent):
    start, end = extent
    room = -(-(end - start) * percent // 100)
    return max(start - room, 0), min(end + room, side)


def draw_marks(width, height, percent=0):
    """Many of these nearly touch the surround, at this percent, of the one before."""
    columns, rows = draw_extent(width), draw_extent(height)
    for index in range(rng.randint(1, 8)):
        kind = rng.choice(["required", "blemish", "optional", "optional", "optional"])
        (left, right), (top, bottom) = columns, rows
        area = {"x": left, "y": top, "width": right - left, "height": bottom - top}
        yield {"name": f"{index}", "kind": kind, "weight": rng.randint(0, 3), **area}
        columns, rows = surround(columns, width, percent), surround(rows, height, percent)
        columns = rng.choice([draw_extent(width), draw_neighbour(columns, width)])
        rows = rng.choice([draw_extent(height), draw_neighbour(rows, height)])


def draw_shape():
    largest_term = rng.choice([4, 20, LARGEST])
    return {
        "name": "it",
        "ratio": f"{draw_length(largest_term)}:{draw_length(largest_term)}",
        "caption_percent": rng.choice([0, 15, 90, rng.randint(0, 90)]),
        "caption_edge": rng.choice(["top", "bottom"]),
        "min_width": rng.choice([1, draw_length(LARGEST)]),
    }


def draw_any_image():
    """A width, a height and a shape."""
    return draw_length(LARGEST), draw_length(LARGEST), draw_shape()


def draw_huge_image():
    """The same for a huge image and a plain ratio, which leave the most sizes to choose from."""
    width, height = rng.randint(LARGEST // 2, LARGEST), rng.randint(LARGEST // 2, LARGEST)
    shape = {**draw_shape(), "ratio": rng.choice(["1:1", "3:1", "2:3"]), "min_width": 1}
    return width, height, shape


def subjects(rects):
    """The first is required, and the rest are optional."""
    return [
        dict(name=f"{index}", kind="optional" if index else "required", x=x, y=y, width=w, height=h)
        for index, (x, y, w, h) in enumerate(rects)
    ]


def draw_by_the_caption():
    """Small subjects that push a caption into padding, by much the same share at every size."""
    edge = rng.choice(["top", "bottom"])
    rects = []
    for _ in range(8):
        width = draw_length(LARGEST // 20)
        x = rng.choice([0, LARGEST - width] + 2 * [rng.randint(0, LARGEST - width)])
        near, far = draw_extent(LARGEST // 10)
        rects.append((x, near if edge == "top" else LARGEST - far, width, far - near))
    return subjects(rects), {
        "name": "it",
        "ratio": rng.choice(["1:1", "1:2", "1:3"]),
        "caption_percent": rng.choice([50, rng.randint(1, 90)]),
        "caption_edge": edge,
    }


def costs(choice):
    crop = choice["crop"]
    padding = choice.get("padding", {})
    columns = crop["width"] - padding.get("left", 0) - padding.get("right", 0)
    rows = crop["height"] - padding.get("top", 0) - padding.get("bottom", 0)
    blame = padding.get("forced_by"), padding.get("worsened_by")
    return columns * rows, choice["score"], crop["width"], blame


def check_margins(width, height, shape):
    """Checks too that a wish costs nothing, and doesn't change who is blamed."""
    least, wish = sorted([rng.choice([0, draw_length(100)]), rng.choice([100, draw_length(100)])])
    marks = list(draw_marks(width, height, rng.choice([0, least, wish])))
    shape = {**shape, "min_margin_percent": least}
    plain = check(width, height, marks, shape)
    roomy = check(width, height, marks, {**shape, "margin_percent": wish})
    assert least <= roomy["margin"]["percent"] <= wish
    assert (roomy["margin"]["tight"] == []) == (roomy["margin"]["percent"] == wish)
    assert costs(roomy) == costs(plain), (width, height, marks, shape, wish)


def check_max_width(width, height, shape):
    """Checks too that a limit only changes a crop that's wider, and is only passed if need be."""
    least, wish = sorted(rng.choice([0, draw_length(100)]) for _ in range(2))
    marks = list(draw_marks(width, height, least))
    shape = {**shape, "min_margin_percent": least, "margin_percent": wish}
    free = check(width, height, marks, shape)
    free_width = free["crop"]["width"]
    for wanted in [free_width, free_width - 1, draw_length(free_width)]:
        widest = min(max(wanted, shape["min_width"]), LARGEST)
        close = check(width, height, marks, {**shape, "max_width": widest})
        case = (width, height, marks, shape, widest)
        assert free_width > widest or close["crop"] == free["crop"], case
        close_width = close["crop"]["width"]
        assert close.pop("over_max_width", 0) == max(close_width - widest, 0), case
        assert close_width <= max(widest, free_width), case
        if widest < close_width <= LARGEST:
            assert close == check(width, height, marks, {**shape, "max_width": close_width}), case


def test_subjects_that_only_just_force_padding():
    ann = dict(name="Ann", kind="required", x=690001, y=400000, width=10000, height=10000)
    tower = dict(name="tower", kind="optional", x=700000, y=0, width=100000, height=550000)
    square = check(800000, 600000, [ann, tower], {"name": "square", "ratio": "1:1"})
    assert square["padding"]["forced_by"] == ["Ann", "tower"]


def test_known_subjects_by_the_caption():
    """These rectangles are in hundredths of the image."""
    tall = {"name": "tall", "ratio": "1:2", "caption_percent": 50}
    for rects in [
        [(19, 95, 3, 3), (98, 99, 1, 1), (1, 95, 1, 1)],
        [(24, 89, 17, 7), (99, 99, 1, 1), (42, 91, 1, 1), (12, 89, 1, 1),
         (9, 81, 3, 7), (3, 82, 4, 8), (77, 92, 1, 1), (71, 92, 1, 7)],
    ]:
        marks = subjects([[number * LARGEST // 100 for number in rect] for rect in rects])
        assert check(LARGEST, LARGEST, marks, tall)["padding"]["forced_by"] == ["0"]


def test_images_of_any_size():
    for _ in range(5000):
        width, height = draw_length(LARGEST), draw_length(LARGEST)
        check(width, height, list(draw_marks(width, height)), draw_shape())


def test_huge_images():
    for _ in range(5000):
        width, height, shape = draw_huge_image()
        check(width, height, list(draw_marks(width, height)), shape)


def test_margins():
    for _ in range(1500):
        check_margins(*draw_any_image())
        check_margins(*draw_huge_image())


def test_max_width():
    for _ in range(750):
        check_max_width(*draw_any_image())
        check_max_width(*draw_huge_image())


def test_drawn_subjects_by_the_caption():
    for _ in range(5000):
        check(LARGEST, LARGEST, *draw_by_the_caption())


def test_max_width_that_nearly_always_has_to_be_raised():
    for _ in range(1000):
        marks, shape = draw_by_the_caption()
        check(LARGEST, LARGEST, marks, {**shape, "max_width": 1})


# Runs each test above, in order. They all draw from one generator.
for name, test in list(globals().items()):
    if name.startswith("test_"):
        test()
