// Requests that once stalled the search. These pin the answers, and Stet's limit on a test's steps
// catches a long stall. test/quick.py times the built program.
import server/scenarios
import ../main { expect_report }

with scenarios

test "a sliver of an image with one long subject is answered promptly" {
  input = `
    {"width": 1, "height": 399964,
     "marks": [{"name": "pole", "kind": "optional", "x": 0, "y": 0, "width": 1, "height": 51569}],
     "shapes": [{"name": "strip", "ratio": "14:1", "caption_percent": 90, "caption_edge": "top"}]}
    `
  expected = """
    strip: 140x10 at (-70, 199972), score 0
      padding: left 70, top 0, right 69, bottom 0
      the image is too small for this shape
      caption: 140x9 at (-70, 199972)
      left out: pole

    """
  expect_report(input, expected)
}

test "two subjects that only just force padding are blamed promptly" {
  input = `
    {"width": 800000, "height": 600000,
     "marks": [
       {"name": "Ann", "kind": "required", "x": 690001, "y": 400000, "width": 10000, "height": 10000},
       {"name": "tower", "kind": "optional", "x": 700000, "y": 0, "width": 100000, "height": 550000}],
     "shapes": [{"name": "square", "ratio": "1:1"}]}
    `
  expected = """
    square: 647059x647059 at (152941, 0), score 1
      padding: left 0, top 0, right 0, bottom 47059
      forced by: Ann, tower
      caption: 647059x97059 at (152941, 550000)
      kept: Ann, tower

    """
  expect_report(input, expected)
}

test "small subjects by the caption's edge of a huge image are cropped promptly" {
  input = `
    {"width": 1000000, "height": 1000000,
     "marks": [
       {"name": "0", "kind": "required", "x": 240000, "y": 890000, "width": 170000,
        "height": 70000},
       {"name": "1", "kind": "optional", "x": 990000, "y": 990000, "width": 10000,
        "height": 10000},
       {"name": "2", "kind": "optional", "x": 420000, "y": 910000, "width": 10000,
        "height": 10000},
       {"name": "3", "kind": "optional", "x": 120000, "y": 890000, "width": 10000,
        "height": 10000},
       {"name": "4", "kind": "optional", "x": 90000, "y": 810000, "width": 30000,
        "height": 70000},
       {"name": "5", "kind": "optional", "x": 30000, "y": 820000, "width": 40000,
        "height": 80000},
       {"name": "6", "kind": "optional", "x": 770000, "y": 920000, "width": 10000,
        "height": 10000},
       {"name": "7", "kind": "optional", "x": 710000, "y": 920000, "width": 10000,
        "height": 70000}],
     "shapes": [
       {"name": "s", "ratio": "1:2", "caption_percent": 50}]}
    `
  expected = """
    s: 170000x340000 at (240000, 790000), score 0
      padding: left 0, top 0, right 0, bottom 130000
      forced by: 0
      caption: 170000x170000 at (240000, 960000)
      kept: 0
      left out: 1, 2, 3, 4, 5, 6, 7

    """
  expect_report(input, expected)
}
