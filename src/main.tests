// These tests run the real main on a simulated machine.
import random
import server/scenarios { CommandResult, run_command, start_command }
import ./geometry { Rect }
import ./model { Scene }

with scenarios

const picnic: [u8] = embed "../examples/picnic.json"

fn with_tool(scene: fn()) {
  scenarios.run(main, autostart: false, () => {
    scenarios.write_file("picnic.json", picnic)
    scene()
  })
}

fn run_tool(arguments: Str, input: Str) -> CommandResult {
  var outcome = CommandResult {}
  with_tool(() => { outcome = run_command(arguments, input: input) })
  outcome
}

fn expect_report(input: Str, report: Str) {
  expect run_tool("", input) == CommandResult { stdout: report }
}

fn expect_json(input: Str, line: Str) {
  expect run_tool("--json", input) == CommandResult { stdout: "{line}\n" }
}

fn expect_mistake(input: Str, message: Str) {
  expect run_tool("", input) == CommandResult { exit_code: 1, stderr: "safecrop: {message}\n" }
}

// The banner can't keep Ann without showing the bin, and the card can't hold her at all.
const crowded = `
  {"width": 30, "height": 10,
   "marks": [
     {"name": "Ann", "kind": "required", "x": 0, "y": 0, "width": 8, "height": 5},
     {"name": "bin", "kind": "blemish", "x": 1, "y": 1, "width": 1, "height": 1, "weight": 2}],
   "shapes": [
     {"name": "banner", "ratio": "3:1", "caption_percent": 0},
     {"name": "card", "ratio": "2:3", "caption_edge": "top"}]}
  `

test "the picnic is cropped to the three usual shapes" {
  expected = """
    square: 3000x3000 at (650, 0), score 5
      caption: 3000x450 at (650, 2550)
      kept: Ann, Bob, dog
      left out: kite

    banner: 3999x1333 at (0, 808), score 5
      caption: 3999x200 at (0, 1941)
      kept: Ann, Bob, dog
      left out: kite

    card: 2150x3225 at (900, 0), score 0
      padding: left 0, top 0, right 0, bottom 225
      forced by: Ann, Bob
      caption: 2150x484 at (900, 2741)
      kept: Ann, Bob
      left out: dog, kite

    """
  with_tool(() => {
    expect run_command("picnic.json") == CommandResult { stdout: expected }
    expect run_command(each("", "-"), input: picnic) == CommandResult { stdout: expected }
  })
}

test "--json prints one line for a program to read" {
  expected = `{"crops":[{"shape":"banner","crop":{"x":0,"y":0,"width":30,"height":10},`
    + `"score":-2,"kept":["Ann"],"left_out":[],"blemishes":["bin"]},`
    + `{"shape":"card","crop":{"x":0,"y":-2,"width":8,"height":12},`
    + `"caption":{"x":0,"y":-2,"width":8,"height":2},`
    + `"score":-2,"kept":["Ann"],"left_out":[],"blemishes":["bin"],`
    + `"padding":{"left":0,"top":2,"right":0,"bottom":0,"forced_by":["Ann"]}}]}`
  expect_json(crowded, expected)
}

test "an image that's too small is padded, and nobody is blamed" {
  input = `{"width": 5, "height": 7, `
    + `"shapes": [{"name": "a", "ratio": "1:1", "min_width": 10, "caption_percent": 0}]}`
  expected = """
    a: 10x10 at (-3, -2), score 0
      padding: left 3, top 2, right 2, bottom 1
      the image is too small for this shape

    """
  expect_report(input, expected)
}

// Ann and Bob are both required. Each argument has the fields for a size, a place or a shape.
fn group_photo(
  size: Str,
  ann: Str,
  bob: Str,
  shape: Str = `"name": "square", "ratio": "1:1"`,
) -> Text {
  """
    \{{size},
     "marks": [
       \{"name": "Ann", "kind": "required", {ann}},
       \{"name": "Bob", "kind": "required", {bob}}],
     "shapes": [\{{shape}}]}
    """
}

fn expect_square(input: Str, crop: Str, caption: Str) {
  expect_report(input, "square: {crop}, score 0\n  caption: {caption}\n  kept: Ann, Bob\n")
}

test "a group gets the crop that's nearest its centre, and a true tie goes left" {
  size = `"width": 4000, "height": 3000`
  ann = `"x": 1500, "y": 900, "width": 400, "height": 500`

  // Their centre is 2000.75 across, and then 2000.5.
  nearer = group_photo(size, ann, `"x": 2101, "y": 900, "width": 401, "height": 500`)
  expect_square(nearer, "3000x3000 at (501, 0)", "3000x450 at (501, 2550)")
  tied = group_photo(size, ann, `"x": 2101, "y": 900, "width": 400, "height": 500`)
  expect_square(tied, "3000x3000 at (500, 0)", "3000x450 at (500, 2550)")
}

test "a crop of an odd size is centred on a group" {
  input = group_photo(
    `"width": 4000, "height": 2999`,
    `"x": 1500, "y": 900, "width": 400, "height": 500`,
    `"x": 2100, "y": 900, "width": 401, "height": 500`,
  )
  expect_square(input, "2999x2999 at (501, 0)", "2999x450 at (501, 2549)")
}

test "the lightest subject settles a tie that the heaviest leaves" {
  size = `"width": 4000, "height": 3000`
  ann = `"x": 1800, "y": 900, "width": 401, "height": 500, "weight": 1000000`
  right = group_photo(size, ann, `"x": 2400, "y": 900, "width": 400, "height": 500`)
  expect_square(right, "3000x3000 at (501, 0)", "3000x450 at (501, 2550)")
  left = group_photo(size, ann, `"x": 1200, "y": 900, "width": 400, "height": 500`)
  expect_square(left, "3000x3000 at (500, 0)", "3000x450 at (500, 2550)")
}

test "a group with unequal weights is centred downward" {
  input = group_photo(
    `"width": 3000, "height": 4000`,
    `"x": 900, "y": 1500, "width": 400, "height": 500, "weight": 2`,
    `"x": 1700, "y": 1502, "width": 400, "height": 500`,
  )
  expected = `{"crops":[{"shape":"square","crop":{"x":0,"y":476,"width":3000,"height":3000},`
    + `"caption":{"x":0,"y":3026,"width":3000,"height":450},`
    + `"score":0,"kept":["Ann","Bob"],"left_out":[],"blemishes":[]}]}`
  expect_json(input, expected)
}

test "a padded crop is centred on a group" {
  input = group_photo(
    `"width": 3, "height": 2`,
    `"x": 0, "y": 1, "width": 1, "height": 1, "weight": 3`,
    `"x": 0, "y": 0, "width": 3, "height": 1, "weight": 2`,
    `"name": "card", "ratio": "2:3", "min_width": 13`,
  )
  expected = """
    card: 14x21 at (-6, -7), score 0
      padding: left 6, top 7, right 5, bottom 12
      the image is too small for this shape
      caption: 14x4 at (-6, 10)
      kept: Ann, Bob

    """
  expect_report(input, expected)
}

test "a sliver of an image with one long subject is answered promptly" {
  input = `
    {"width": 1, "height": 399964,
     "marks": [{"name": "pole", "kind": "optional", "x": 0, "y": 0, "width": 1, "height": 51569}],
     "shapes": [{"name": "strip", "ratio": "14:1", "caption_percent": 90, "caption_edge": "top"}]}
    `
  expected = """
    strip: 140x10 at (-70, 199972), score 0
      padding: left 70, top 0, right 69, bottom 0
      the image is too small for this shape
      caption: 140x9 at (-70, 199972)
      left out: pole

    """
  expect_report(input, expected)
}

test "two subjects that only just force padding are blamed promptly" {
  input = `
    {"width": 800000, "height": 600000,
     "marks": [
       {"name": "Ann", "kind": "required", "x": 690001, "y": 400000, "width": 10000, "height": 10000},
       {"name": "tower", "kind": "optional", "x": 700000, "y": 0, "width": 100000, "height": 550000}],
     "shapes": [{"name": "square", "ratio": "1:1"}]}
    `
  expected = """
    square: 647059x647059 at (152941, 0), score 1
      padding: left 0, top 0, right 0, bottom 47059
      forced by: Ann, tower
      caption: 647059x97059 at (152941, 550000)
      kept: Ann, tower

    """
  expect_report(input, expected)
}

test "small subjects by the caption's edge of a huge image are cropped promptly" {
  input = `
    {"width": 1000000, "height": 1000000,
     "marks": [
       {"name": "0", "kind": "required", "x": 240000, "y": 890000, "width": 170000,
        "height": 70000},
       {"name": "1", "kind": "optional", "x": 990000, "y": 990000, "width": 10000,
        "height": 10000},
       {"name": "2", "kind": "optional", "x": 420000, "y": 910000, "width": 10000,
        "height": 10000},
       {"name": "3", "kind": "optional", "x": 120000, "y": 890000, "width": 10000,
        "height": 10000},
       {"name": "4", "kind": "optional", "x": 90000, "y": 810000, "width": 30000,
        "height": 70000},
       {"name": "5", "kind": "optional", "x": 30000, "y": 820000, "width": 40000,
        "height": 80000},
       {"name": "6", "kind": "optional", "x": 770000, "y": 920000, "width": 10000,
        "height": 10000},
       {"name": "7", "kind": "optional", "x": 710000, "y": 920000, "width": 10000,
        "height": 70000}],
     "shapes": [
       {"name": "s", "ratio": "1:2", "caption_percent": 50}]}
    `
  expected = """
    s: 170000x340000 at (240000, 790000), score 0
      padding: left 0, top 0, right 0, bottom 130000
      forced by: 0
      caption: 170000x170000 at (240000, 960000)
      kept: 0
      left out: 1, 2, 3, 4, 5, 6, 7

    """
  expect_report(input, expected)
}

test "a subject that nearly fills the photo is kept, sooner than crop to a caption" {
  input = `
    {"width": 4000, "height": 3000,
     "marks": [
       {"name": "painting", "kind": "optional", "x": 1, "y": 1, "width": 3998, "height": 2998}],
     "shapes": [{"name": "square", "ratio": "1:1"}]}
    `
  expected = """
    square: 3998x3998 at (1, -199), score 1
      padding: left 0, top 199, right 0, bottom 799
      forced by: painting
      caption: 3998x600 at (1, 3199)
      kept: painting

    """
  expect_report(input, expected)
}

test "the caption never covers all that's left of the photo" {
  input = `
    {"width": 4000, "height": 3000,
     "marks": [
       {"name": "tower", "kind": "optional", "x": 0, "y": 100, "width": 4000, "height": 2900}],
     "shapes": [{"name": "strip", "ratio": "8:1", "min_width": 1600, "caption_percent": 50}]}
    `
  expected = """
    strip: 46400x5800 at (-21200, 100), score 1
      padding: left 21200, top 0, right 21200, bottom 2900
      forced by: tower
      caption: 46400x2900 at (-21200, 3000)
      kept: tower

    """
  expect_report(input, expected)
}

test "a blemish isn't lost by cropping to a caption" {
  input = `
    {"width": 4000, "height": 3000,
     "marks": [
       {"name": "haze", "kind": "blemish", "x": 0, "y": 0, "width": 3999, "height": 3000}],
     "shapes": [{"name": "square", "ratio": "1:1"}]}
    `
  expected = """
    square: 3000x3000 at (500, 0), score -1
      caption: 3000x450 at (500, 2550)
      blemishes: haze

    """
  expect_report(input, expected)
}

test "an image with no room beside its caption is too small" {
  input = `
    {"width": 1, "height": 1,
     "shapes": [
       {"name": "square", "ratio": "1:1"},
       {"name": "headed", "ratio": "1:1", "caption_edge": "top"},
       {"name": "bare", "ratio": "1:1", "caption_percent": 0}]}
    `
  expected = """
    square: 2x2 at (-1, 0), score 0
      padding: left 1, top 0, right 0, bottom 1
      the image is too small for this shape
      caption: 2x1 at (-1, 1)

    headed: 2x2 at (-1, -1), score 0
      padding: left 1, top 1, right 0, bottom 0
      the image is too small for this shape
      caption: 2x1 at (-1, -1)

    bare: 1x1 at (0, 0), score 0

    """
  expect_report(input, expected)
}

test "subjects that add to a small image's padding are named" {
  input = `
    {"width": 1920, "height": 1080,
     "marks": [
       {"name": "Ann", "kind": "required", "x": 100, "y": 300, "width": 200, "height": 250},
       {"name": "Bob", "kind": "required", "x": 1620, "y": 300, "width": 200, "height": 250}],
     "shapes": [{"name": "card", "ratio": "2:3", "min_width": 800}]}
    `
  expected = """
    card: 1720x2580 at (100, -672), score 0
      padding: left 0, top 672, right 0, bottom 828
      the image is too small for this shape
      forced by: Ann, Bob
      caption: 1720x387 at (100, 1521)
      kept: Ann, Bob

    """
  expect_report(input, expected)
}

test "--json says that the image is too small only for the shapes that it is" {
  input = `
    {"width": 1920, "height": 1080,
     "marks": [
       {"name": "Ann", "kind": "required", "x": 100, "y": 300, "width": 200, "height": 250},
       {"name": "Bob", "kind": "required", "x": 1620, "y": 300, "width": 200, "height": 250},
       {"name": "dog", "kind": "optional", "x": 900, "y": 700, "width": 100, "height": 100}],
     "shapes": [
       {"name": "card", "ratio": "2:3", "min_width": 800},
       {"name": "square", "ratio": "1:1"}]}
    `
  expected = `{"crops":[{"shape":"card","crop":{"x":100,"y":-672,"width":1720,"height":2580},`
    + `"caption":{"x":100,"y":1521,"width":1720,"height":387},`
    + `"score":1,"kept":["Ann","Bob","dog"],"left_out":[],"blemishes":[],`
    + `"padding":{"left":0,"top":672,"right":0,"bottom":828,"forced_by":["Ann","Bob"],"too_small":true}},`
    + `{"shape":"square","crop":{"x":100,"y":-306,"width":1720,"height":1720},`
    + `"caption":{"x":100,"y":1156,"width":1720,"height":258},`
    + `"score":1,"kept":["Ann","Bob","dog"],"left_out":[],"blemishes":[],`
    + `"padding":{"left":0,"top":306,"right":0,"bottom":334,"forced_by":["Ann","Bob"]}}]}`
  expect_json(input, expected)
}

test "a subject that leaves a small image's share of padding the same isn't named" {
  input = `
    {"width": 1024, "height": 768,
     "marks": [
       {"name": "bus", "kind": "required", "x": 12, "y": 200, "width": 1000, "height": 300}],
     "shapes": [
       {"name": "roomy", "ratio": "1:1", "min_width": 1000},
       {"name": "tight", "ratio": "1:1", "min_width": 999}]}
    `
  expected = `{"crops":[{"shape":"roomy","crop":{"x":12,"y":-75,"width":1000,"height":1000},`
    + `"caption":{"x":12,"y":775,"width":1000,"height":150},`
    + `"score":0,"kept":["bus"],"left_out":[],"blemishes":[],`
    + `"padding":{"left":0,"top":75,"right":0,"bottom":157,"forced_by":[],"too_small":true}},`
    + `{"shape":"tight","crop":{"x":12,"y":-75,"width":1000,"height":1000},`
    + `"caption":{"x":12,"y":775,"width":1000,"height":150},`
    + `"score":0,"kept":["bus"],"left_out":[],"blemishes":[],`
    + `"padding":{"left":0,"top":75,"right":0,"bottom":157,"forced_by":["bus"],"too_small":true}}]}`
  expect_json(input, expected)
}

fn picnic_with(shapes: Str) -> Text {
  (fields, _) = picnic.cut_last('}')
  fields.utf8_lossy() + `, "shapes": [` + shapes + "]}"
}

test "a wish moves the picnic's crops, and says who is tight" {
  input = picnic_with(`
    {"name": "square", "ratio": "1:1", "margin_percent": 20},
    {"name": "airy", "ratio": "1:1", "margin_percent": 30},
    {"name": "card", "ratio": "2:3", "margin_percent": 20}
    `)
  expected = """
    square: 3000x3000 at (750, 0), score 5
      caption: 3000x450 at (750, 2550)
      margin: 20%
      kept: Ann, Bob, dog
      left out: kite

    airy: 3000x3000 at (760, 0), score 5
      caption: 3000x450 at (760, 2550)
      margin: 22%
      tight: Ann, dog
      kept: Ann, Bob, dog
      left out: kite

    card: 2150x3225 at (900, 0), score 0
      padding: left 0, top 0, right 0, bottom 225
      forced by: Ann, Bob
      caption: 2150x484 at (900, 2741)
      margin: 0%
      tight: Ann, Bob
      kept: Ann, Bob
      left out: dog, kite

    """
  expect_report(input, expected)
}

test "--json ends with the margin, after any padding" {
  input = picnic_with(`
    {"name": "card", "ratio": "2:3", "min_margin_percent": 10, "margin_percent": 20},
    {"name": "square", "ratio": "1:1", "min_margin_percent": 10}
    `)
  expected = `{"crops":[{"shape":"card","crop":{"x":839,"y":-76,"width":2276,"height":3414},`
    + `"caption":{"x":839,"y":2825,"width":2276,"height":513},`
    + `"score":0,"kept":["Ann","Bob"],"left_out":["dog","kite"],"blemishes":[],`
    + `"padding":{"left":0,"top":76,"right":0,"bottom":338,"forced_by":["Ann","Bob"]},`
    + `"margin":{"percent":10,"tight":["Ann","Bob"]}},`
    + `{"shape":"square","crop":{"x":700,"y":0,"width":3000,"height":3000},`
    + `"caption":{"x":700,"y":2550,"width":3000,"height":450},`
    + `"score":5,"kept":["Ann","Bob","dog"],"left_out":["kite"],"blemishes":[],`
    + `"margin":{"percent":10,"tight":[]}}]}`
  expect_json(input, expected)
}

test "a minimum margin pads where a wish doesn't" {
  input = `
    {"width": 1200, "height": 900,
     "marks": [
       {"name": "bus", "kind": "required", "x": 175, "y": 300, "width": 850, "height": 200}],
     "shapes": [
       {"name": "wish", "ratio": "1:1", "margin_percent": 10},
       {"name": "need", "ratio": "1:1", "min_margin_percent": 10}]}
    `
  expected = """
    wish: 900x900 at (150, 0), score 0
      caption: 900x135 at (150, 765)
      margin: 2%
      tight: bus
      kept: bus

    need: 1020x1020 at (90, -34), score 0
      padding: left 0, top 34, right 0, bottom 86
      forced by: bus
      caption: 1020x153 at (90, 833)
      margin: 10%
      kept: bus

    """
  expect_report(input, expected)
}

test "a subject needs no margin beyond the photo's edge" {
  input = `
    {"width": 1200, "height": 900,
     "marks": [
       {"name": "Ann", "kind": "required", "x": 0, "y": 0, "width": 300, "height": 400},
       {"name": "Bob", "kind": "optional", "x": 700, "y": 10, "width": 200, "height": 300}],
     "shapes": [
       {"name": "square", "ratio": "1:1", "margin_percent": 50},
       {"name": "banner", "ratio": "2:1", "min_margin_percent": 25}]}
    `
  expected = """
    square: 900x900 at (0, 0), score 1
      caption: 900x135 at (0, 765)
      margin: 0%
      tight: Bob
      kept: Ann, Bob

    banner: 1200x600 at (0, 0), score 1
      caption: 1200x90 at (0, 510)
      margin: 25%
      kept: Ann, Bob

    """
  expect_report(input, expected)
}

test "a minimum margin leaves out a subject that a wish keeps" {
  input = `
    {"width": 1200, "height": 900,
     "marks": [
       {"name": "Ann", "kind": "required", "x": 100, "y": 200, "width": 200, "height": 300},
       {"name": "dog", "kind": "optional", "x": 800, "y": 400, "width": 180, "height": 200,
        "weight": 5}],
     "shapes": [
       {"name": "wish", "ratio": "1:1", "margin_percent": 10},
       {"name": "need", "ratio": "1:1", "min_margin_percent": 10}]}
    `
  expected = """
    wish: 900x900 at (89, 0), score 5
      caption: 900x135 at (89, 765)
      margin: 5%
      tight: Ann, dog
      kept: Ann, dog

    need: 800x800 at (0, 10), score 0
      caption: 800x120 at (0, 690)
      margin: 10%
      kept: Ann
      left out: dog

    """
  expect_report(input, expected)
}

test "a minimum margin shows a blemish that a wish doesn't" {
  input = `
    {"width": 600, "height": 900,
     "marks": [
       {"name": "Ann", "kind": "required", "x": 200, "y": 300, "width": 201, "height": 301},
       {"name": "bin", "kind": "blemish", "x": 0, "y": 640, "width": 600, "height": 260}],
     "shapes": [
       {"name": "headed", "ratio": "1:1", "caption_edge": "top", "margin_percent": 40},
       {"name": "roomy", "ratio": "1:1", "caption_edge": "top", "min_margin_percent": 13}]}
    `
  expected = """
    headed: 600x600 at (0, 40), score 0
      caption: 600x90 at (0, 40)
      margin: 12%
      tight: Ann
      kept: Ann

    roomy: 600x600 at (0, 105), score -1
      caption: 600x90 at (0, 105)
      margin: 13%
      kept: Ann
      blemishes: bin

    """
  expect_report(input, expected)
}

test "a crop with nobody in it has all of its margin, and one that asks for none reports none" {
  input = `
    {"width": 1200, "height": 900,
     "marks": [
       {"name": "tower", "kind": "optional", "x": 0, "y": 0, "width": 300, "height": 900}],
     "shapes": [
       {"name": "square", "ratio": "1:1", "min_margin_percent": 5, "margin_percent": 100},
       {"name": "plain", "ratio": "1:1", "min_margin_percent": 0, "margin_percent": 0}]}
    `
  expected = `{"crops":[{"shape":"square","crop":{"x":300,"y":0,"width":900,"height":900},`
    + `"caption":{"x":300,"y":765,"width":900,"height":135},`
    + `"score":0,"kept":[],"left_out":["tower"],"blemishes":[],`
    + `"margin":{"percent":100,"tight":[]}},`
    + `{"shape":"plain","crop":{"x":300,"y":0,"width":900,"height":900},`
    + `"caption":{"x":300,"y":765,"width":900,"height":135},`
    + `"score":0,"kept":[],"left_out":["tower"],"blemishes":[]}]}`
  expect_json(input, expected)
}

test "a greatest width gets in closer, for just its own shape" {
  input = `
    {"width": 1200, "height": 900,
     "marks": [
       {"name": "Ann", "kind": "required", "x": 700, "y": 250, "width": 120, "height": 150}],
     "shapes": [
       {"name": "avatar", "ratio": "1:1", "caption_percent": 0, "max_width": 300},
       {"name": "square", "ratio": "1:1"}]}
    `
  expected = """
    avatar: 300x300 at (610, 175), score 0
      kept: Ann

    square: 900x900 at (300, 0), score 0
      caption: 900x135 at (300, 765)
      kept: Ann

    """
  expect_report(input, expected)
}

test "a crop is narrower than its greatest width if the proportions need that" {
  input = `
    {"width": 1200, "height": 900,
     "marks": [
       {"name": "Ann", "kind": "required", "x": 40, "y": 30, "width": 100, "height": 120}],
     "shapes": [
       {"name": "banner", "ratio": "3:1", "max_width": 500},
       {"name": "card", "ratio": "2:3", "caption_edge": "top", "caption_percent": 5,
        "max_width": 301}]}
    `
  expected = `{"crops":[{"shape":"banner","crop":{"x":0,"y":19,"width":498,"height":166},`
    + `"caption":{"x":0,"y":160,"width":498,"height":25},`
    + `"score":0,"kept":["Ann"],"left_out":[],"blemishes":[]},`
    + `{"shape":"card","crop":{"x":0,"y":0,"width":300,"height":450},`
    + `"caption":{"x":0,"y":0,"width":300,"height":23},`
    + `"score":0,"kept":["Ann"],"left_out":[],"blemishes":[]}]}`
  expect_json(input, expected)
}

test "getting closer may cost score" {
  input = `
    {"width": 1200, "height": 900,
     "marks": [
       {"name": "Ann", "kind": "required", "x": 500, "y": 300, "width": 120, "height": 150},
       {"name": "dog", "kind": "optional", "x": 760, "y": 380, "width": 100, "height": 80,
        "weight": 5},
       {"name": "kite", "kind": "optional", "x": 230, "y": 200, "width": 80, "height": 80,
        "weight": 2}],
     "shapes": [
       {"name": "wide", "ratio": "1:1", "max_width": 700},
       {"name": "close", "ratio": "1:1", "max_width": 400},
       {"name": "closer", "ratio": "1:1", "max_width": 300}]}
    `
  expected = """
    wide: 700x700 at (210, 77), score 7
      caption: 700x105 at (210, 672)
      kept: Ann, dog, kite

    close: 400x400 at (460, 205), score 5
      caption: 400x60 at (460, 545)
      kept: Ann, dog
      left out: kite

    closer: 300x300 at (410, 247), score 0
      caption: 300x45 at (410, 502)
      kept: Ann
      left out: dog, kite

    """
  expect_report(input, expected)
}

test "getting closer may cost margin that was only wished for" {
  input = `
    {"width": 1200, "height": 900,
     "marks": [
       {"name": "Ann", "kind": "required", "x": 700, "y": 250, "width": 120, "height": 150}],
     "shapes": [
       {"name": "roomy", "ratio": "1:1", "caption_percent": 0, "margin_percent": 50,
        "max_width": 400},
       {"name": "snug", "ratio": "1:1", "caption_percent": 0, "min_margin_percent": 10,
        "margin_percent": 50, "max_width": 210}]}
    `
  expected = """
    roomy: 400x400 at (560, 125), score 0
      margin: 50%
      kept: Ann

    snug: 210x210 at (655, 220), score 0
      margin: 20%
      tight: Ann
      kept: Ann

    """
  expect_report(input, expected)
}

test "the greatest width may be the least, or more than the image's" {
  input = `
    {"width": 1200, "height": 900,
     "shapes": [
       {"name": "exact", "ratio": "4:3", "min_width": 400, "max_width": 400},
       {"name": "any", "ratio": "4:3", "max_width": 1000000}]}
    `
  expected = `{"crops":[{"shape":"exact","crop":{"x":400,"y":322,"width":400,"height":300},`
    + `"caption":{"x":400,"y":577,"width":400,"height":45},`
    + `"score":0,"kept":[],"left_out":[],"blemishes":[]},`
    + `{"shape":"any","crop":{"x":0,"y":0,"width":1200,"height":900},`
    + `"caption":{"x":0,"y":765,"width":1200,"height":135},`
    + `"score":0,"kept":[],"left_out":[],"blemishes":[]}]}`
  expect_json(input, expected)
}

test "a crop still shrinks below its greatest width to lose a blemish" {
  input = `
    {"width": 1200, "height": 900,
     "marks": [
       {"name": "Ann", "kind": "required", "x": 540, "y": 350, "width": 120, "height": 150},
       {"name": "bin", "kind": "blemish", "x": 380, "y": 0, "width": 60, "height": 900,
        "weight": 2},
       {"name": "pole", "kind": "blemish", "x": 800, "y": 0, "width": 20, "height": 900}],
     "shapes": [
       {"name": "tile", "ratio": "1:1", "max_width": 500},
       {"name": "thumb", "ratio": "1:1", "max_width": 340}]}
    `
  expected = """
    tile: 360x360 at (440, 272), score 0
      caption: 360x54 at (440, 578)
      kept: Ann

    thumb: 340x340 at (440, 280), score 0
      caption: 340x51 at (440, 569)
      kept: Ann

    """
  expect_report(input, expected)
}

test "a required subject is kept whole, sooner than keep to the greatest width" {
  input = `
    {"width": 1200, "height": 900,
     "marks": [
       {"name": "Ann", "kind": "required", "x": 700, "y": 250, "width": 120, "height": 150}],
     "shapes": [
       {"name": "fits", "ratio": "1:1", "caption_percent": 0, "max_width": 150},
       {"name": "too narrow", "ratio": "1:1", "caption_percent": 0, "max_width": 149}]}
    `
  expected = """
    fits: 150x150 at (685, 250), score 0
      kept: Ann

    too narrow: 150x150 at (685, 250), score 0
      over max_width by 1
      kept: Ann

    """
  expect_report(input, expected)
}

test "a greatest width that's a pixel too small is passed by a pixel" {
  input = `
    {"width": 1200, "height": 900,
     "marks": [
       {"name": "Ann", "kind": "required", "x": 500, "y": 300, "width": 120, "height": 150}],
     "shapes": [
       {"name": "fits", "ratio": "1:1", "max_width": 177},
       {"name": "close", "ratio": "1:1", "max_width": 176}]}
    `
  expected = """
    fits: 177x177 at (471, 300), score 0
      caption: 177x27 at (471, 450)
      kept: Ann

    close: 177x177 at (471, 300), score 0
      over max_width by 1
      caption: 177x27 at (471, 450)
      kept: Ann

    """
  expect_report(input, expected)
}

test "--json says how far the narrowest exact size is over the greatest width" {
  input = `
    {"width": 1200, "height": 900,
     "shapes": [
       {"name": "exact", "ratio": "16:9", "min_width": 1000, "max_width": 1000},
       {"name": "sliver", "ratio": "3:1", "max_width": 2}]}
    `
  expected = `{"crops":[{"shape":"exact","crop":{"x":96,"y":209,"width":1008,"height":567},`
    + `"caption":{"x":96,"y":690,"width":1008,"height":86},"score":0,"kept":[],"left_out":[],`
    + `"blemishes":[],"over_max_width":8},`
    + `{"shape":"sliver","crop":{"x":597,"y":449,"width":6,"height":2},`
    + `"caption":{"x":597,"y":450,"width":6,"height":1},"score":0,"kept":[],"left_out":[],`
    + `"blemishes":[],"over_max_width":4}]}`
  expect_json(input, expected)
}

test "a greatest width is raised sooner than slice a subject or lose its margin" {
  input = `
    {"width": 1200, "height": 900,
     "marks": [
       {"name": "Ann", "kind": "required", "x": 500, "y": 300, "width": 120, "height": 150},
       {"name": "Bob", "kind": "optional", "x": 600, "y": 250, "width": 150, "height": 400}],
     "shapes": [
       {"name": "avatar", "ratio": "1:1", "caption_percent": 0, "max_width": 300},
       {"name": "roomy", "ratio": "1:1", "caption_percent": 0, "min_margin_percent": 10,
        "margin_percent": 20, "max_width": 300}]}
    `
  expected = """
    avatar: 400x400 at (360, 250), score 1
      over max_width by 100
      kept: Ann, Bob

    roomy: 480x480 at (320, 210), score 1
      over max_width by 180
      margin: 10%
      tight: Bob
      kept: Ann, Bob

    """
  expect_report(input, expected)
}

test "padding and blame go by the raised limit" {
  input = `
    {"width": 1200, "height": 900,
     "marks": [
       {"name": "Ann", "kind": "required", "x": 100, "y": 100, "width": 100, "height": 100},
       {"name": "tree", "kind": "optional", "x": 210, "y": 0, "width": 700, "height": 700},
       {"name": "bus", "kind": "required", "x": 100, "y": 710, "width": 950, "height": 50}],
     "shapes": [
       {"name": "square", "ratio": "1:1", "min_width": 300, "max_width": 400}]}
    `
  expected = """
    square: 950x950 at (100, 0), score 1
      over max_width by 550
      padding: left 0, top 0, right 0, bottom 50
      forced by: bus
      caption: 950x143 at (100, 807)
      kept: Ann, tree, bus

    """
  expect_report(input, expected)
}

test "a greatest width is raised only to the narrowest crop, even if it's padded" {
  input = `
    {"width": 1200, "height": 900,
     "marks": [
       {"name": "Ann", "kind": "required", "x": 500, "y": 750, "width": 120, "height": 150},
       {"name": "dog", "kind": "optional", "x": 700, "y": 700, "width": 100,
        "height": 80, "weight": 5}],
     "shapes": [
       {"name": "low", "ratio": "1:1", "max_width": 100},
       {"name": "headed", "ratio": "1:1", "caption_edge": "top", "max_width": 100}]}
    `
  expected = """
    low: 177x177 at (471, 750), score 0
      over max_width by 77
      padding: left 0, top 0, right 0, bottom 27
      forced by: Ann
      caption: 177x27 at (471, 900)
      kept: Ann
      left out: dog

    headed: 177x177 at (471, 723), score 0
      over max_width by 77
      caption: 177x27 at (471, 723)
      kept: Ann
      left out: dog

    """
  expect_report(input, expected)
}

test "a subject that makes the padding worse is named, and a bystander isn't" {
  input = `
    {"width": 1200, "height": 900,
     "marks": [
       {"name": "Ann", "kind": "required", "x": 150, "y": 300, "width": 100, "height": 300},
       {"name": "Bob", "kind": "required", "x": 951, "y": 300, "width": 100, "height": 300},
       {"name": "train", "kind": "optional", "x": 0, "y": 500, "width": 1200, "height": 80},
       {"name": "kite", "kind": "optional", "x": 600, "y": 50, "width": 60, "height": 60}],
     "shapes": [
       {"name": "square", "ratio": "1:1"}]}
    `
  expected = """
    square: 1200x1200 at (0, -60), score 2
      padding: left 0, top 60, right 0, bottom 240
      forced by: Ann, Bob
      worsened by: train
      caption: 1200x180 at (0, 960)
      kept: Ann, Bob, train, kite

    """
  expect_report(input, expected)
}

test "--json names those who worsen the padding right after those who force it" {
  input = `
    {"width": 1200, "height": 900,
     "marks": [
       {"name": "van", "kind": "optional", "x": 40, "y": 520, "width": 200, "height": 80},
       {"name": "Ann", "kind": "required", "x": 200, "y": 300, "width": 100, "height": 300},
       {"name": "kite", "kind": "optional", "x": 600, "y": 150, "width": 60, "height": 60},
       {"name": "Bob", "kind": "required", "x": 900, "y": 300, "width": 100, "height": 300},
       {"name": "cart", "kind": "optional", "x": 960, "y": 500, "width": 150, "height": 80}],
     "shapes": [
       {"name": "card", "ratio": "2:3", "min_width": 700, "max_width": 900, "margin_percent": 10}]}
    `
  expected = `{"crops":[{"shape":"card","crop":{"x":40,"y":-232,"width":1070,"height":1605},`
    + `"caption":{"x":40,"y":1132,"width":1070,"height":241},`
    + `"score":3,"kept":["van","Ann","kite","Bob","cart"],"left_out":[],"blemishes":[],`
    + `"padding":{"left":0,"top":232,"right":0,"bottom":473,"forced_by":["Ann","Bob"],`
    + `"worsened_by":["van","cart"],"too_small":true},`
    + `"margin":{"percent":0,"tight":["van","cart"]},"over_max_width":170}]}`
  expect_json(input, expected)
}

fn mark_fields(rect: Rect) -> Text {
  Rect { left, top, right, bottom } = rect
  """
    "x": {left}, "y": {top}, "width": {right - left}, "height": {bottom - top}
    """
}

// The scenes are all of the same photo, and each has a shape of its own.
fn request_for(scenes: [Scene]) -> Text {
  photo = scenes[0].photo()
  marks = photo.marks.map(mark => """
    \{"name": "{mark.name}", "kind": "{mark.kind.name}", "weight": {mark.weight},
     {mark_fields(mark.rect)}}
    """)
  var shapes = List<Text>()
  for index, scene in scenes {
    limit = if scene.max_width is some(widest) { `"max_width": ` + "{widest}," } else { "" }
    shapes.push("""
      \{"name": "shape {index}", "ratio": "{scene.ratio.0}:{scene.ratio.1}",
       "caption_percent": {scene.caption_percent}, "caption_edge": "{scene.caption_edge.name}",
       "min_width": {scene.min_width}, "min_margin_percent": {scene.min_margin_percent},
       {limit} "margin_percent": {scene.margin_percent()}}
      """)
  }

  """
    \{"width": {photo.width}, "height": {photo.height},
     "marks": [{marks.join(", ")}], "shapes": [{shapes.join(", ")}]}
    """
}

fn size_and_place(rect: Rect) -> Text {
  "{rect.right - rect.left}x{rect.bottom - rect.top} at ({rect.left}, {rect.top})"
}

fn listing(label: Str, names: [Text]) -> Text {
  if names.is_empty() { "" } else { "  {label}: {names.join(", ")}\n" }
}

// More than one set of names may be fair to blame, so those alone come from the real code. It's
// asked with no wish beyond the minimum, since a wish mustn't change them.
fn expected_report(drawn: Scene, name: Str) -> Text {
  scene = drawn.in_force()
  model.Candidate { frame, caption, score, padding, margin } = scene.best()
  var text = "{name}: {size_and_place(frame)}, score {score}\n"
  if drawn.max_width is some(widest) and frame.right - frame.left > widest {
    text += "  over max_width by {frame.right - frame.left - widest}\n"
  }

  if padding > 0 {
    text += "  padding: left {max(-frame.left, 0)}, top {max(-frame.top, 0)}, "
    text += "right {max(frame.right - scene.width, 0)}, "
    text += "bottom {max(frame.bottom - scene.height, 0)}\n"
    chosen = choices.choose(scene.photo(), name, scene.shape(), scene.min_margin_percent).padding
      else panic("it's padded")
    if scene.is_too_small() { text += "  the image is too small for this shape\n" }
    text += listing("forced by", chosen.forced_by) + listing("worsened by", chosen.worsened_by)
  }

  if scene.caption_percent > 0 { text += "  caption: {size_and_place(caption)}\n" }
  if scene.margin_percent() > 0 {
    text += "  margin: {margin}%\n" + listing("tight", scene.tight_names(frame, caption))
  }

  text
    + listing("kept", scene.names(frame, [:required, :optional], is_in: true))
    + listing("left out", scene.names(frame, [:optional], is_in: false))
    + listing("blemishes", scene.names(frame, [:blemish], is_in: true))
}

// Crops the first scene's photo to the shapes of both.
fn expect_as_model(first: Scene, other: Scene) {
  second = Scene { ..other, width: first.width, height: first.height, sketches: first.sketches }
  stdout = expected_report(first, "shape 0") + "\n" + expected_report(second, "shape 1")
  expect run_command("", input: request_for([first, second])) == CommandResult { stdout }
}

test "all that's printed agrees with trying every frame, for each shape" {
  with_tool(() => {
    var rng = random.new(5)
    for _ in 0..200 {
      expect_as_model(model.draw_scene(edit rng), model.draw_scene(edit rng))
    }
  })
}

test "all that's printed agrees with trying every frame, for shapes with margins" {
  with_tool(() => {
    var rng = random.new(11)
    for _ in 0..300 {
      expect_as_model(
        model.draw_scene_with_margin(edit rng),
        model.draw_scene_with_margin(edit rng),
      )
    }
  })
}

test "all that's printed agrees with trying every frame, with greatest widths" {
  with_tool(() => {
    var rng = random.new(16)
    for _ in 0..300 {
      expect_as_model(
        model.draw_scene_with_max_width(edit rng),
        model.draw_scene_with_max_width(edit rng),
      )
    }
  })
}

test "a wish below the minimum margin is a mistake in the input" {
  input = `
    {"width": 1200, "height": 900,
     "shapes": [
       {"name": "square", "ratio": "1:1", "margin_percent": 10},
       {"name": "card", "ratio": "2:3", "min_margin_percent": 10, "margin_percent": 0}]}
    `
  expect_mistake(input, "shapes[1].margin_percent: can't be below min_margin_percent")
}

test "a greatest width below the least, or out of range, is a mistake in the input" {
  below = `
    {"width": 1200, "height": 900,
     "shapes": [
       {"name": "a", "ratio": "1:1", "max_width": 300},
       {"name": "b", "ratio": "1:1", "min_width": 400, "max_width": 399}]}
    `
  huge = `
    {"width": 1200, "height": 900,
     "shapes": [
       {"name": "a", "ratio": "1:1", "max_width": 1000001}]}
    `
  expect_mistake(below, "shapes[1].max_width: can't be below min_width")
  expect_mistake(huge, "shapes[0].max_width: must be 1 to 1000000")
}

test "a name can't control the terminal" {
  input = crowded.replace("bin", `b\u001b[2J\n`).replace("card", `c\u001b`)
  stdout = run_tool("", input).stdout
  expect stdout.contains("  blemishes: b\u{fffd}[2J\u{fffd}\n")
  expect stdout.contains("\nc\u{fffd}: 8x12")
}

test "a tight subject's name can't control the terminal" {
  input = crowded.replace("Ann", `A\u001b`).replace(`"top"`, `"top", "margin_percent": 50`)
  expect run_tool("", input).stdout.contains("  margin: 0%\n  tight: A\u{fffd}\n")
}

test "the name of a subject who worsens the padding can't control the terminal" {
  input = `
    {"width": 30, "height": 10,
     "marks": [
       {"name": "Ann", "kind": "required", "x": 0, "y": 0, "width": 11, "height": 5},
       {"name": "bus\u001b", "kind": "optional", "x": 0, "y": 0, "width": 30, "height": 5}]}
    `
  expect run_tool("", input).stdout.contains("  worsened by: bus\u{fffd}\n")
}

test "each kind of mistake has its exit code" {
  expect_mistake(`{"width": 1}`, "height: is needed")
  expect_mistake("", "must be JSON, but is empty")
  with_tool(() => {
    expect run_command("x")
      == CommandResult { exit_code: 2, stderr: "safecrop: \"x\": no such file or folder\n" }
    expect run_command("--wrong").exit_code == 2

    process = start_command("picnic.json")
    process.close_output()
    expect process.wait_for_exit(1m) == 3
  })
}
