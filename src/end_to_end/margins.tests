// The margin that a shape insists on, and the one that it wishes for.
import server/scenarios
import ../main { expect_json, expect_mistake, expect_report, picnic }

with scenarios

fn picnic_with(shapes: Str) -> Text {
  (fields, _) = picnic.cut_last('}')
  fields.utf8_lossy() + `, "shapes": [` + shapes + "]}"
}

test "a wish moves the picnic's crops, and says who is tight" {
  input = picnic_with(`
    {"name": "square", "ratio": "1:1", "margin_percent": 20},
    {"name": "airy", "ratio": "1:1", "margin_percent": 30},
    {"name": "card", "ratio": "2:3", "margin_percent": 20}
    `)
  expected = """
    square: 3000x3000 at (750, 0), score 5
      caption: 3000x450 at (750, 2550)
      margin: 20%
      kept: Ann, Bob, dog
      left out: kite

    airy: 3000x3000 at (760, 0), score 5
      caption: 3000x450 at (760, 2550)
      margin: 22%
      tight: Ann, dog
      kept: Ann, Bob, dog
      left out: kite

    card: 2150x3225 at (900, 0), score 0
      padding: left 0, top 0, right 0, bottom 225
      forced by: Ann, Bob
      caption: 2150x484 at (900, 2741)
      margin: 0%
      tight: Ann, Bob
      kept: Ann, Bob
      left out: dog, kite

    """
  expect_report(input, expected)
}

test "--json ends with the margin, after any padding" {
  input = picnic_with(`
    {"name": "card", "ratio": "2:3", "min_margin_percent": 10, "margin_percent": 20},
    {"name": "square", "ratio": "1:1", "min_margin_percent": 10}
    `)
  expected = `{"crops":[{"shape":"card","crop":{"x":839,"y":-76,"width":2276,"height":3414},`
    + `"caption":{"x":839,"y":2825,"width":2276,"height":513},`
    + `"score":0,"kept":["Ann","Bob"],"left_out":["dog","kite"],"blemishes":[],`
    + `"padding":{"left":0,"top":76,"right":0,"bottom":338,"forced_by":["Ann","Bob"]},`
    + `"margin":{"percent":10,"tight":["Ann","Bob"]}},`
    + `{"shape":"square","crop":{"x":700,"y":0,"width":3000,"height":3000},`
    + `"caption":{"x":700,"y":2550,"width":3000,"height":450},`
    + `"score":5,"kept":["Ann","Bob","dog"],"left_out":["kite"],"blemishes":[],`
    + `"margin":{"percent":10,"tight":[]}}]}`
  expect_json(input, expected)
}

test "a minimum margin pads where a wish doesn't" {
  input = `
    {"width": 1200, "height": 900,
     "marks": [
       {"name": "bus", "kind": "required", "x": 175, "y": 300, "width": 850, "height": 200}],
     "shapes": [
       {"name": "wish", "ratio": "1:1", "margin_percent": 10},
       {"name": "need", "ratio": "1:1", "min_margin_percent": 10}]}
    `
  expected = """
    wish: 900x900 at (150, 0), score 0
      caption: 900x135 at (150, 765)
      margin: 2%
      tight: bus
      kept: bus

    need: 1020x1020 at (90, -34), score 0
      padding: left 0, top 34, right 0, bottom 86
      forced by: bus
      caption: 1020x153 at (90, 833)
      margin: 10%
      kept: bus

    """
  expect_report(input, expected)
}

test "a subject needs no margin beyond the photo's edge" {
  input = `
    {"width": 1200, "height": 900,
     "marks": [
       {"name": "Ann", "kind": "required", "x": 0, "y": 0, "width": 300, "height": 400},
       {"name": "Bob", "kind": "optional", "x": 700, "y": 10, "width": 200, "height": 300}],
     "shapes": [
       {"name": "square", "ratio": "1:1", "margin_percent": 50},
       {"name": "banner", "ratio": "2:1", "min_margin_percent": 25}]}
    `
  expected = """
    square: 900x900 at (0, 0), score 1
      caption: 900x135 at (0, 765)
      margin: 0%
      tight: Bob
      kept: Ann, Bob

    banner: 1200x600 at (0, 0), score 1
      caption: 1200x90 at (0, 510)
      margin: 25%
      kept: Ann, Bob

    """
  expect_report(input, expected)
}

test "a minimum margin leaves out a subject that a wish keeps" {
  input = `
    {"width": 1200, "height": 900,
     "marks": [
       {"name": "Ann", "kind": "required", "x": 100, "y": 200, "width": 200, "height": 300},
       {"name": "dog", "kind": "optional", "x": 800, "y": 400, "width": 180, "height": 200,
        "weight": 5}],
     "shapes": [
       {"name": "wish", "ratio": "1:1", "margin_percent": 10},
       {"name": "need", "ratio": "1:1", "min_margin_percent": 10}]}
    `
  expected = """
    wish: 900x900 at (89, 0), score 5
      caption: 900x135 at (89, 765)
      margin: 5%
      tight: Ann, dog
      kept: Ann, dog

    need: 800x800 at (0, 10), score 0
      caption: 800x120 at (0, 690)
      margin: 10%
      kept: Ann
      left out: dog

    """
  expect_report(input, expected)
}

test "a minimum margin shows a blemish that a wish doesn't" {
  input = `
    {"width": 600, "height": 900,
     "marks": [
       {"name": "Ann", "kind": "required", "x": 200, "y": 300, "width": 201, "height": 301},
       {"name": "bin", "kind": "blemish", "x": 0, "y": 640, "width": 600, "height": 260}],
     "shapes": [
       {"name": "headed", "ratio": "1:1", "caption_edge": "top", "margin_percent": 40},
       {"name": "roomy", "ratio": "1:1", "caption_edge": "top", "min_margin_percent": 13}]}
    `
  expected = """
    headed: 600x600 at (0, 40), score 0
      caption: 600x90 at (0, 40)
      margin: 12%
      tight: Ann
      kept: Ann

    roomy: 600x600 at (0, 105), score -1
      caption: 600x90 at (0, 105)
      margin: 13%
      kept: Ann
      blemishes: bin

    """
  expect_report(input, expected)
}

test "a crop with nobody in it has all of its margin, and one that asks for none reports none" {
  input = `
    {"width": 1200, "height": 900,
     "marks": [
       {"name": "tower", "kind": "optional", "x": 0, "y": 0, "width": 300, "height": 900}],
     "shapes": [
       {"name": "square", "ratio": "1:1", "min_margin_percent": 5, "margin_percent": 100},
       {"name": "plain", "ratio": "1:1", "min_margin_percent": 0, "margin_percent": 0}]}
    `
  expected = `{"crops":[{"shape":"square","crop":{"x":300,"y":0,"width":900,"height":900},`
    + `"caption":{"x":300,"y":765,"width":900,"height":135},`
    + `"score":0,"kept":[],"left_out":["tower"],"blemishes":[],`
    + `"margin":{"percent":100,"tight":[]}},`
    + `{"shape":"plain","crop":{"x":300,"y":0,"width":900,"height":900},`
    + `"caption":{"x":300,"y":765,"width":900,"height":135},`
    + `"score":0,"kept":[],"left_out":["tower"],"blemishes":[]}]}`
  expect_json(input, expected)
}

test "a wish below the minimum margin is a mistake in the input" {
  input = `
    {"width": 1200, "height": 900,
     "shapes": [
       {"name": "square", "ratio": "1:1", "margin_percent": 10},
       {"name": "card", "ratio": "2:3", "min_margin_percent": 10, "margin_percent": 0}]}
    `
  expect_mistake(input, "shapes[1].margin_percent: can't be below min_margin_percent")
}
