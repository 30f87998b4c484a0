// Crops that keep within `max_width`, and how it's raised when none can.
import server/scenarios
import ../main { expect_json, expect_mistake, expect_report }

with scenarios

test "max_width gets in closer, for just its own shape" {
  input = `
    {"width": 1200, "height": 900,
     "marks": [
       {"name": "Ann", "kind": "required", "x": 700, "y": 250, "width": 120, "height": 150}],
     "shapes": [
       {"name": "avatar", "ratio": "1:1", "caption_percent": 0, "max_width": 300},
       {"name": "square", "ratio": "1:1"}]}
    `
  expected = """
    avatar: 300x300 at (610, 175), score 0
      kept: Ann

    square: 900x900 at (300, 0), score 0
      caption: 900x135 at (300, 765)
      kept: Ann

    """
  expect_report(input, expected)
}

test "a crop is narrower than max_width if the proportions need that" {
  input = `
    {"width": 1200, "height": 900,
     "marks": [
       {"name": "Ann", "kind": "required", "x": 40, "y": 30, "width": 100, "height": 120}],
     "shapes": [
       {"name": "banner", "ratio": "3:1", "max_width": 500},
       {"name": "card", "ratio": "2:3", "caption_edge": "top", "caption_percent": 5,
        "max_width": 301}]}
    `
  expected = `{"crops":[{"shape":"banner","crop":{"x":0,"y":19,"width":498,"height":166},`
    + `"caption":{"x":0,"y":160,"width":498,"height":25},`
    + `"score":0,"kept":["Ann"],"left_out":[],"blemishes":[]},`
    + `{"shape":"card","crop":{"x":0,"y":0,"width":300,"height":450},`
    + `"caption":{"x":0,"y":0,"width":300,"height":23},`
    + `"score":0,"kept":["Ann"],"left_out":[],"blemishes":[]}]}`
  expect_json(input, expected)
}

test "getting closer may cost score" {
  input = `
    {"width": 1200, "height": 900,
     "marks": [
       {"name": "Ann", "kind": "required", "x": 500, "y": 300, "width": 120, "height": 150},
       {"name": "dog", "kind": "optional", "x": 760, "y": 380, "width": 100, "height": 80,
        "weight": 5},
       {"name": "kite", "kind": "optional", "x": 230, "y": 200, "width": 80, "height": 80,
        "weight": 2}],
     "shapes": [
       {"name": "wide", "ratio": "1:1", "max_width": 700},
       {"name": "close", "ratio": "1:1", "max_width": 400},
       {"name": "closer", "ratio": "1:1", "max_width": 300}]}
    `
  expected = """
    wide: 700x700 at (210, 77), score 7
      caption: 700x105 at (210, 672)
      kept: Ann, dog, kite

    close: 400x400 at (460, 205), score 5
      caption: 400x60 at (460, 545)
      kept: Ann, dog
      left out: kite

    closer: 300x300 at (410, 247), score 0
      caption: 300x45 at (410, 502)
      kept: Ann
      left out: dog, kite

    """
  expect_report(input, expected)
}

test "getting closer may cost margin that was only wished for" {
  input = `
    {"width": 1200, "height": 900,
     "marks": [
       {"name": "Ann", "kind": "required", "x": 700, "y": 250, "width": 120, "height": 150}],
     "shapes": [
       {"name": "roomy", "ratio": "1:1", "caption_percent": 0, "margin_percent": 50,
        "max_width": 400},
       {"name": "snug", "ratio": "1:1", "caption_percent": 0, "min_margin_percent": 10,
        "margin_percent": 50, "max_width": 210}]}
    `
  expected = """
    roomy: 400x400 at (560, 125), score 0
      margin: 50%
      kept: Ann

    snug: 210x210 at (655, 220), score 0
      margin: 20%
      tight: Ann
      kept: Ann

    """
  expect_report(input, expected)
}

test "max_width may equal min_width, or be more than the image's" {
  input = `
    {"width": 1200, "height": 900,
     "shapes": [
       {"name": "exact", "ratio": "4:3", "min_width": 400, "max_width": 400},
       {"name": "any", "ratio": "4:3", "max_width": 1000000}]}
    `
  expected = `{"crops":[{"shape":"exact","crop":{"x":400,"y":322,"width":400,"height":300},`
    + `"caption":{"x":400,"y":577,"width":400,"height":45},`
    + `"score":0,"kept":[],"left_out":[],"blemishes":[]},`
    + `{"shape":"any","crop":{"x":0,"y":0,"width":1200,"height":900},`
    + `"caption":{"x":0,"y":765,"width":1200,"height":135},`
    + `"score":0,"kept":[],"left_out":[],"blemishes":[]}]}`
  expect_json(input, expected)
}

test "a crop still shrinks below max_width to lose a blemish" {
  input = `
    {"width": 1200, "height": 900,
     "marks": [
       {"name": "Ann", "kind": "required", "x": 540, "y": 350, "width": 120, "height": 150},
       {"name": "bin", "kind": "blemish", "x": 380, "y": 0, "width": 60, "height": 900,
        "weight": 2},
       {"name": "pole", "kind": "blemish", "x": 800, "y": 0, "width": 20, "height": 900}],
     "shapes": [
       {"name": "tile", "ratio": "1:1", "max_width": 500},
       {"name": "thumb", "ratio": "1:1", "max_width": 340}]}
    `
  expected = """
    tile: 360x360 at (440, 272), score 0
      caption: 360x54 at (440, 578)
      kept: Ann

    thumb: 340x340 at (440, 280), score 0
      caption: 340x51 at (440, 569)
      kept: Ann

    """
  expect_report(input, expected)
}

test "a required subject is kept whole, sooner than keep to max_width" {
  input = `
    {"width": 1200, "height": 900,
     "marks": [
       {"name": "Ann", "kind": "required", "x": 700, "y": 250, "width": 120, "height": 150}],
     "shapes": [
       {"name": "fits", "ratio": "1:1", "caption_percent": 0, "max_width": 150},
       {"name": "too narrow", "ratio": "1:1", "caption_percent": 0, "max_width": 149}]}
    `
  expected = """
    fits: 150x150 at (685, 250), score 0
      kept: Ann

    too narrow: 150x150 at (685, 250), score 0
      over max_width by 1
      kept: Ann

    """
  expect_report(input, expected)
}

test "a max_width that's a pixel too small is passed by a pixel" {
  input = `
    {"width": 1200, "height": 900,
     "marks": [
       {"name": "Ann", "kind": "required", "x": 500, "y": 300, "width": 120, "height": 150}],
     "shapes": [
       {"name": "fits", "ratio": "1:1", "max_width": 177},
       {"name": "close", "ratio": "1:1", "max_width": 176}]}
    `
  expected = """
    fits: 177x177 at (471, 300), score 0
      caption: 177x27 at (471, 450)
      kept: Ann

    close: 177x177 at (471, 300), score 0
      over max_width by 1
      caption: 177x27 at (471, 450)
      kept: Ann

    """
  expect_report(input, expected)
}

test "--json says how far the narrowest exact size is over max_width" {
  input = `
    {"width": 1200, "height": 900,
     "shapes": [
       {"name": "exact", "ratio": "16:9", "min_width": 1000, "max_width": 1000},
       {"name": "sliver", "ratio": "3:1", "max_width": 2}]}
    `
  expected = `{"crops":[{"shape":"exact","crop":{"x":96,"y":209,"width":1008,"height":567},`
    + `"caption":{"x":96,"y":690,"width":1008,"height":86},"score":0,"kept":[],"left_out":[],`
    + `"blemishes":[],"over_max_width":8},`
    + `{"shape":"sliver","crop":{"x":597,"y":449,"width":6,"height":2},`
    + `"caption":{"x":597,"y":450,"width":6,"height":1},"score":0,"kept":[],"left_out":[],`
    + `"blemishes":[],"over_max_width":4}]}`
  expect_json(input, expected)
}

test "max_width is raised sooner than slice a subject or lose its margin" {
  input = `
    {"width": 1200, "height": 900,
     "marks": [
       {"name": "Ann", "kind": "required", "x": 500, "y": 300, "width": 120, "height": 150},
       {"name": "Bob", "kind": "optional", "x": 600, "y": 250, "width": 150, "height": 400}],
     "shapes": [
       {"name": "avatar", "ratio": "1:1", "caption_percent": 0, "max_width": 300},
       {"name": "roomy", "ratio": "1:1", "caption_percent": 0, "min_margin_percent": 10,
        "margin_percent": 20, "max_width": 300}]}
    `
  expected = """
    avatar: 400x400 at (360, 250), score 1
      over max_width by 100
      kept: Ann, Bob

    roomy: 480x480 at (320, 210), score 1
      over max_width by 180
      margin: 10%
      tight: Bob
      kept: Ann, Bob

    """
  expect_report(input, expected)
}

test "padding and blame go by the raised limit" {
  input = `
    {"width": 1200, "height": 900,
     "marks": [
       {"name": "Ann", "kind": "required", "x": 100, "y": 100, "width": 100, "height": 100},
       {"name": "tree", "kind": "optional", "x": 210, "y": 0, "width": 700, "height": 700},
       {"name": "bus", "kind": "required", "x": 100, "y": 710, "width": 950, "height": 50}],
     "shapes": [
       {"name": "square", "ratio": "1:1", "min_width": 300, "max_width": 400}]}
    `
  expected = """
    square: 950x950 at (100, 0), score 1
      over max_width by 550
      padding: left 0, top 0, right 0, bottom 50
      forced by: bus
      caption: 950x143 at (100, 807)
      kept: Ann, tree, bus

    """
  expect_report(input, expected)
}

test "max_width is raised only to the narrowest crop, even if it's padded" {
  input = `
    {"width": 1200, "height": 900,
     "marks": [
       {"name": "Ann", "kind": "required", "x": 500, "y": 750, "width": 120, "height": 150},
       {"name": "dog", "kind": "optional", "x": 700, "y": 700, "width": 100,
        "height": 80, "weight": 5}],
     "shapes": [
       {"name": "low", "ratio": "1:1", "max_width": 100},
       {"name": "headed", "ratio": "1:1", "caption_edge": "top", "max_width": 100}]}
    `
  expected = """
    low: 177x177 at (471, 750), score 0
      over max_width by 77
      padding: left 0, top 0, right 0, bottom 27
      forced by: Ann
      caption: 177x27 at (471, 900)
      kept: Ann
      left out: dog

    headed: 177x177 at (471, 723), score 0
      over max_width by 77
      caption: 177x27 at (471, 723)
      kept: Ann
      left out: dog

    """
  expect_report(input, expected)
}

test "max_width is raised beyond the greatest that can be asked for" {
  input = `
    {"width": 1000000, "height": 1000000,
     "marks": [
       {"name": "mural", "kind": "required", "x": 0, "y": 0, "width": 1000000, "height": 1000000}],
     "shapes": [{"name": "square", "ratio": "1:1", "caption_percent": 50, "max_width": 1000000}]}
    `
  expected = """
    square: 2000000x2000000 at (-500000, 0), score 0
      over max_width by 1000000
      padding: left 500000, top 0, right 500000, bottom 1000000
      forced by: mural
      caption: 2000000x1000000 at (-500000, 1000000)
      kept: mural

    """
  expect_report(input, expected)
}

test "a max_width below min_width, or out of range, is a mistake in the input" {
  below = `
    {"width": 1200, "height": 900,
     "shapes": [
       {"name": "a", "ratio": "1:1", "max_width": 300},
       {"name": "b", "ratio": "1:1", "min_width": 400, "max_width": 399}]}
    `
  huge = `
    {"width": 1200, "height": 900,
     "shapes": [
       {"name": "a", "ratio": "1:1", "max_width": 1000001}]}
    `
  expect_mistake(below, "shapes[1].max_width: can't be below min_width")
  expect_mistake(huge, "shapes[0].max_width: must be 1 to 1000000")
}
