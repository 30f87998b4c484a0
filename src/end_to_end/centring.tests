// Crops are centred on the required subjects, exactly.
import server/scenarios
import ../main { expect_json, expect_report }

with scenarios

// Ann and Bob are both required. Each argument has the fields for a size, a place or a shape.
fn group_photo(
  size: Str,
  ann: Str,
  bob: Str,
  shape: Str = `"name": "square", "ratio": "1:1"`,
) -> Text {
  """
    \{{size},
     "marks": [
       \{"name": "Ann", "kind": "required", {ann}},
       \{"name": "Bob", "kind": "required", {bob}}],
     "shapes": [\{{shape}}]}
    """
}

fn expect_square(input: Str, crop: Str, caption: Str) {
  expect_report(input, "square: {crop}, score 0\n  caption: {caption}\n  kept: Ann, Bob\n")
}

test "a group gets the crop that's nearest its centre, and a true tie goes left" {
  size = `"width": 4000, "height": 3000`
  ann = `"x": 1500, "y": 900, "width": 400, "height": 500`

  // Their centre is 2000.75 across, and then 2000.5.
  nearer = group_photo(size, ann, `"x": 2101, "y": 900, "width": 401, "height": 500`)
  expect_square(nearer, "3000x3000 at (501, 0)", "3000x450 at (501, 2550)")
  tied = group_photo(size, ann, `"x": 2101, "y": 900, "width": 400, "height": 500`)
  expect_square(tied, "3000x3000 at (500, 0)", "3000x450 at (500, 2550)")
}

test "a crop of an odd size is centred on a group" {
  input = group_photo(
    `"width": 4000, "height": 2999`,
    `"x": 1500, "y": 900, "width": 400, "height": 500`,
    `"x": 2100, "y": 900, "width": 401, "height": 500`,
  )
  expect_square(input, "2999x2999 at (501, 0)", "2999x450 at (501, 2549)")
}

test "the lightest subject settles a tie that the heaviest leaves" {
  size = `"width": 4000, "height": 3000`
  ann = `"x": 1800, "y": 900, "width": 401, "height": 500, "weight": 1000000`
  right = group_photo(size, ann, `"x": 2400, "y": 900, "width": 400, "height": 500`)
  expect_square(right, "3000x3000 at (501, 0)", "3000x450 at (501, 2550)")
  left = group_photo(size, ann, `"x": 1200, "y": 900, "width": 400, "height": 500`)
  expect_square(left, "3000x3000 at (500, 0)", "3000x450 at (500, 2550)")
}

test "a group with unequal weights is centred downward" {
  input = group_photo(
    `"width": 3000, "height": 4000`,
    `"x": 900, "y": 1500, "width": 400, "height": 500, "weight": 2`,
    `"x": 1700, "y": 1502, "width": 400, "height": 500`,
  )
  expected = `{"crops":[{"shape":"square","crop":{"x":0,"y":476,"width":3000,"height":3000},`
    + `"caption":{"x":0,"y":3026,"width":3000,"height":450},`
    + `"score":0,"kept":["Ann","Bob"],"left_out":[],"blemishes":[]}]}`
  expect_json(input, expected)
}

test "a padded crop is centred on a group" {
  input = group_photo(
    `"width": 3, "height": 2`,
    `"x": 0, "y": 1, "width": 1, "height": 1, "weight": 3`,
    `"x": 0, "y": 0, "width": 3, "height": 1, "weight": 2`,
    `"name": "card", "ratio": "2:3", "min_width": 13`,
  )
  expected = """
    card: 14x21 at (-6, -7), score 0
      padding: left 6, top 7, right 5, bottom 12
      the image is too small for this shape
      caption: 14x4 at (-6, 10)
      kept: Ann, Bob

    """
  expect_report(input, expected)
}
