// When an image is padded, and who is named for it.
import server/scenarios
import ../main { expect_json, expect_report }

with scenarios

test "an image that's too small is padded, and nobody is blamed" {
  input = `{"width": 5, "height": 7, `
    + `"shapes": [{"name": "a", "ratio": "1:1", "min_width": 10, "caption_percent": 0}]}`
  expected = """
    a: 10x10 at (-3, -2), score 0
      padding: left 3, top 2, right 2, bottom 1
      the image is too small for this shape

    """
  expect_report(input, expected)
}

test "a crop shrinks to avoid padding at any cost in score, but not below min_width" {
  input = `
    {"width": 1200, "height": 900,
     "marks": [
       {"name": "painting", "kind": "optional", "x": 20, "y": 20, "width": 1160, "height": 880,
        "weight": 1000000}],
     "shapes": [
       {"name": "scrap", "ratio": "1:1"},
       {"name": "usable", "ratio": "1:1", "min_width": 300}]}
    `
  expected = """
    scrap: 20x20 at (590, 0), score 0
      caption: 20x3 at (590, 17)
      left out: painting

    usable: 1160x1160 at (20, -43), score 1000000
      padding: left 0, top 43, right 0, bottom 217
      forced by: painting
      caption: 1160x174 at (20, 943)
      kept: painting

    """
  expect_report(input, expected)
}

test "a crop shrinks to lessen padding at any cost in score, but not below min_width" {
  input = `
    {"width": 1200, "height": 900,
     "marks": [
       {"name": "Ann", "kind": "required", "x": 570, "y": 779, "width": 60, "height": 120},
       {"name": "dog", "kind": "optional", "x": 780, "y": 600, "width": 90, "height": 90,
        "weight": 1000000}],
     "shapes": [
       {"name": "small", "ratio": "1:1"},
       {"name": "large", "ratio": "1:1", "min_width": 600}]}
    `
  expected = """
    small: 160x160 at (520, 763), score 0
      padding: left 0, top 0, right 0, bottom 23
      forced by: Ann
      caption: 160x24 at (520, 899)
      kept: Ann
      left out: dog

    large: 600x600 at (300, 389), score 1000000
      padding: left 0, top 0, right 0, bottom 89
      forced by: Ann
      caption: 600x90 at (300, 899)
      kept: Ann, dog

    """
  expect_report(input, expected)
}

test "a subject that nearly fills the photo is kept, sooner than crop to a caption" {
  input = `
    {"width": 4000, "height": 3000,
     "marks": [
       {"name": "painting", "kind": "optional", "x": 1, "y": 1, "width": 3998, "height": 2998}],
     "shapes": [{"name": "square", "ratio": "1:1"}]}
    `
  expected = """
    square: 3998x3998 at (1, -199), score 1
      padding: left 0, top 199, right 0, bottom 799
      forced by: painting
      caption: 3998x600 at (1, 3199)
      kept: painting

    """
  expect_report(input, expected)
}

test "the caption never covers all that's left of the photo" {
  input = `
    {"width": 4000, "height": 3000,
     "marks": [
       {"name": "tower", "kind": "optional", "x": 0, "y": 100, "width": 4000, "height": 2900}],
     "shapes": [{"name": "strip", "ratio": "8:1", "min_width": 1600, "caption_percent": 50}]}
    `
  expected = """
    strip: 46400x5800 at (-21200, 100), score 1
      padding: left 21200, top 0, right 21200, bottom 2900
      forced by: tower
      caption: 46400x2900 at (-21200, 3000)
      kept: tower

    """
  expect_report(input, expected)
}

test "a blemish isn't lost by cropping to a caption" {
  input = `
    {"width": 4000, "height": 3000,
     "marks": [
       {"name": "haze", "kind": "blemish", "x": 0, "y": 0, "width": 3999, "height": 3000}],
     "shapes": [{"name": "square", "ratio": "1:1"}]}
    `
  expected = """
    square: 3000x3000 at (500, 0), score -1
      caption: 3000x450 at (500, 2550)
      blemishes: haze

    """
  expect_report(input, expected)
}

test "an image with no room beside its caption is too small" {
  input = `
    {"width": 1, "height": 1,
     "shapes": [
       {"name": "square", "ratio": "1:1"},
       {"name": "headed", "ratio": "1:1", "caption_edge": "top"},
       {"name": "bare", "ratio": "1:1", "caption_percent": 0}]}
    `
  expected = """
    square: 2x2 at (-1, 0), score 0
      padding: left 1, top 0, right 0, bottom 1
      the image is too small for this shape
      caption: 2x1 at (-1, 1)

    headed: 2x2 at (-1, -1), score 0
      padding: left 1, top 1, right 0, bottom 0
      the image is too small for this shape
      caption: 2x1 at (-1, -1)

    bare: 1x1 at (0, 0), score 0

    """
  expect_report(input, expected)
}

test "subjects that add to a small image's padding are named" {
  input = `
    {"width": 1920, "height": 1080,
     "marks": [
       {"name": "Ann", "kind": "required", "x": 100, "y": 300, "width": 200, "height": 250},
       {"name": "Bob", "kind": "required", "x": 1620, "y": 300, "width": 200, "height": 250}],
     "shapes": [{"name": "card", "ratio": "2:3", "min_width": 800}]}
    `
  expected = """
    card: 1720x2580 at (100, -672), score 0
      padding: left 0, top 672, right 0, bottom 828
      the image is too small for this shape
      forced by: Ann, Bob
      caption: 1720x387 at (100, 1521)
      kept: Ann, Bob

    """
  expect_report(input, expected)
}

test "--json says that the image is too small only for the shapes that it is" {
  input = `
    {"width": 1920, "height": 1080,
     "marks": [
       {"name": "Ann", "kind": "required", "x": 100, "y": 300, "width": 200, "height": 250},
       {"name": "Bob", "kind": "required", "x": 1620, "y": 300, "width": 200, "height": 250},
       {"name": "dog", "kind": "optional", "x": 900, "y": 700, "width": 100, "height": 100}],
     "shapes": [
       {"name": "card", "ratio": "2:3", "min_width": 800},
       {"name": "square", "ratio": "1:1"}]}
    `
  expected = `{"crops":[{"shape":"card","crop":{"x":100,"y":-672,"width":1720,"height":2580},`
    + `"caption":{"x":100,"y":1521,"width":1720,"height":387},`
    + `"score":1,"kept":["Ann","Bob","dog"],"left_out":[],"blemishes":[],`
    + `"padding":{"left":0,"top":672,"right":0,"bottom":828,"forced_by":["Ann","Bob"],"too_small":true}},`
    + `{"shape":"square","crop":{"x":100,"y":-306,"width":1720,"height":1720},`
    + `"caption":{"x":100,"y":1156,"width":1720,"height":258},`
    + `"score":1,"kept":["Ann","Bob","dog"],"left_out":[],"blemishes":[],`
    + `"padding":{"left":0,"top":306,"right":0,"bottom":334,"forced_by":["Ann","Bob"]}}]}`
  expect_json(input, expected)
}

test "a subject that leaves a small image's share of padding the same isn't named" {
  input = `
    {"width": 1024, "height": 768,
     "marks": [
       {"name": "bus", "kind": "required", "x": 12, "y": 200, "width": 1000, "height": 300}],
     "shapes": [
       {"name": "roomy", "ratio": "1:1", "min_width": 1000},
       {"name": "tight", "ratio": "1:1", "min_width": 999}]}
    `
  expected = `{"crops":[{"shape":"roomy","crop":{"x":12,"y":-75,"width":1000,"height":1000},`
    + `"caption":{"x":12,"y":775,"width":1000,"height":150},`
    + `"score":0,"kept":["bus"],"left_out":[],"blemishes":[],`
    + `"padding":{"left":0,"top":75,"right":0,"bottom":157,"forced_by":[],"too_small":true}},`
    + `{"shape":"tight","crop":{"x":12,"y":-75,"width":1000,"height":1000},`
    + `"caption":{"x":12,"y":775,"width":1000,"height":150},`
    + `"score":0,"kept":["bus"],"left_out":[],"blemishes":[],`
    + `"padding":{"left":0,"top":75,"right":0,"bottom":157,"forced_by":["bus"],"too_small":true}}]}`
  expect_json(input, expected)
}

test "a subject that makes the padding worse is named, and a bystander isn't" {
  input = `
    {"width": 1200, "height": 900,
     "marks": [
       {"name": "Ann", "kind": "required", "x": 150, "y": 300, "width": 100, "height": 300},
       {"name": "Bob", "kind": "required", "x": 951, "y": 300, "width": 100, "height": 300},
       {"name": "train", "kind": "optional", "x": 0, "y": 500, "width": 1200, "height": 80},
       {"name": "kite", "kind": "optional", "x": 600, "y": 50, "width": 60, "height": 60}],
     "shapes": [
       {"name": "square", "ratio": "1:1"}]}
    `
  expected = """
    square: 1200x1200 at (0, -60), score 2
      padding: left 0, top 60, right 0, bottom 240
      forced by: Ann, Bob
      worsened by: train
      caption: 1200x180 at (0, 960)
      kept: Ann, Bob, train, kite

    """
  expect_report(input, expected)
}

test "--json names those who worsen the padding right after those who force it" {
  input = `
    {"width": 1200, "height": 900,
     "marks": [
       {"name": "van", "kind": "optional", "x": 40, "y": 520, "width": 200, "height": 80},
       {"name": "Ann", "kind": "required", "x": 200, "y": 300, "width": 100, "height": 300},
       {"name": "kite", "kind": "optional", "x": 600, "y": 150, "width": 60, "height": 60},
       {"name": "Bob", "kind": "required", "x": 900, "y": 300, "width": 100, "height": 300},
       {"name": "cart", "kind": "optional", "x": 960, "y": 500, "width": 150, "height": 80}],
     "shapes": [
       {"name": "card", "ratio": "2:3", "min_width": 700, "max_width": 900, "margin_percent": 10}]}
    `
  expected = `{"crops":[{"shape":"card","crop":{"x":40,"y":-232,"width":1070,"height":1605},`
    + `"caption":{"x":40,"y":1132,"width":1070,"height":241},`
    + `"score":3,"kept":["van","Ann","kite","Bob","cart"],"left_out":[],"blemishes":[],`
    + `"padding":{"left":0,"top":232,"right":0,"bottom":473,"forced_by":["Ann","Bob"],`
    + `"worsened_by":["van","cart"],"too_small":true},`
    + `"margin":{"percent":0,"tight":["van","cart"]},"over_max_width":170}]}`
  expect_json(input, expected)
}
