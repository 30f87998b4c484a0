const ann = `{"name": "Ann", "kind": "required", "x": 30, "y": 20, "width": 10, "height": 10}`

fn with_marks(marks: Str) -> Text { `{"width": 40, "height": 30, "marks": [` + marks + "]}" }
fn with_shapes(shapes: Str) -> Text { `{"width": 40, "height": 30, "shapes": [` + shapes + "]}" }

fn mistake_in(source: Str) -> Text {
  _ = parse(source) catch e { return "{e.path}: {e.reason}" }
  "nothing"
}

test "only the size is needed" {
  request = parse(`{"width": 40, "height": 30}`)
  expect request.photo == Photo { width: 40, height: 30, marks: [] }
  expect request.shapes == [
    NamedShape { name: "square", shape: Shape { ratio: Ratio(1, 1), caption_percent: 15 } },
    NamedShape { name: "banner", shape: Shape { ratio: Ratio(3, 1), caption_percent: 15 } },
    NamedShape { name: "card", shape: Shape { ratio: Ratio(2, 3), caption_percent: 15 } },
  ]
}

test "marks are read, up to the image's edge" {
  bin = `{"name": "bin", "kind": "blemish", "x": 0, "y": 1, "width": 2, "height": 3, "weight": 4}`
  expect parse(with_marks("{ann}, {bin}")).photo.marks == [
    Mark { name: "Ann", kind: :required, rect: Rect.at(30, 20, 10, 10), weight: 1 },
    Mark { name: "bin", kind: :blemish, rect: Rect.at(0, 1, 2, 3), weight: 4 },
  ]
}

test "a shape is read" {
  caption = `"caption_percent": 5, "caption_edge": "top"`
  [wide] = parse(
    with_shapes(`{"name": "a", "ratio": "32:18", "min_width": 9, ` + caption + "}")
  ).shapes else panic("there's one shape")
  expect wide.shape
    == Shape { ratio: Ratio(16, 9), caption_percent: 5, caption_edge: :top, min_width: 9 }
}

fn square_with(fields: Str) -> Text { with_shapes(`{"name": "a", "ratio": "1:1", ` + fields + "}") }

test "max_width may equal min_width, and may be more than the image's" {
  widest = each(9, 41, 1_000_000)
  request = parse(square_with(`"min_width": 9, "max_width": ` + "{widest}"))
  expect request.shapes[0].shape.max_width == widest
}

test "max_width is a whole number in range, and isn't below min_width" {
  expect mistake_in(square_with(`"max_width": ` + each("0", "-1", "1000001")))
    == "shapes[0].max_width: must be 1 to 1000000"
  expect mistake_in(square_with(`"max_width": ` + each("1.5", "null")))
    .starts_with("shapes[0].max_width: ")
  expect mistake_in(square_with(`"min_width": 9, "max_width": 8`))
    == "shapes[0].max_width: can't be below min_width"
}

// The minimum and the wish.
fn margins_in(fields: Str) -> (Int, Int) {
  named = parse(square_with(fields)).shapes[0]
  (named.shape.min_margin_percent, named.wish)
}

test "the margin that's wished for defaults to the minimum" {
  expect margins_in(`"margin_percent": 100`) == (0, 100)
  expect margins_in(`"min_margin_percent": 100`) == (100, 100)
  expect margins_in(`"min_margin_percent": 7, "margin_percent": 7`) == (7, 7)
  expect margins_in(`"min_margin_percent": 7, "margin_percent": 8`) == (7, 8)
}

test "a margin is a whole number from 0 to 100, and the wish isn't below the minimum" {
  field = each("min_margin_percent", "margin_percent")
  expect mistake_in(square_with("\"{field}\": {each(-1, 101)}"))
    == "shapes[0].{field}: must be 0 to 100"
  expect mistake_in(square_with("\"{field}\": {each("1.5", "null")}"))
    .starts_with("shapes[0].{field}: ")
  expect mistake_in(square_with(`"min_margin_percent": 7, "margin_percent": 6`))
    == "shapes[0].margin_percent: can't be below min_margin_percent"
}

test "a mark has to be inside the image" {
  expect mistake_in(with_marks(each(ann.replace("30", "31"), ann.replace("20", "21"))))
    == "marks[0]: reaches outside the image"
}

test "names can't be repeated" {
  expect mistake_in(with_marks("{ann}, {ann}")) == "marks[1].name: is also the name of marks[0]"
  shape = `{"name": "a", "ratio": "1:1"}`
  expect mistake_in(with_shapes("{shape}, {shape}"))
    == "shapes[1].name: is also the name of shapes[0]"
}

test "a ratio is two whole numbers" {
  ratio =
    each("", "3", "3:", "0:1", "1:-1", "1.91:1", "1:2:3", "1000001:1", "1:99999999999999999999")
  expect mistake_in(with_shapes(`{"name": "a", "ratio": "` + ratio + `"}`))
    == "shapes[0].ratio: must be two whole numbers from 1 to 1000000, as in 16:9"
}

test "other mistakes say where they are" {
  expect mistake_in(`{"width": 0, "height": 30}`) == "width: must be 1 to 1000000"
  expect mistake_in(`{"width": 40}`) == "height: is needed"
  expect mistake_in(with_shapes("")) == "shapes: can't be empty"
  expect mistake_in(with_marks(ann.replace("Ann", " "))) == "marks[0].name: can't be blank"
  expect mistake_in(with_marks(ann.replace("30", "-1"))) == "marks[0].x: must be 0 to 1000000"
  expect mistake_in(with_marks(ann.replace("30", "1.5"))).starts_with("marks[0].x: ")
  expect mistake_in(with_marks(ann.replace("required", "vital"))).starts_with("marks[0].kind: ")
  expect mistake_in(with_shapes(`{"name": "a", "ratio": "1:1", "caption_percent": 91}`))
    == "shapes[0].caption_percent: must be 0 to 90"
}

// If this were skipped, every subject would go unprotected.
test "a misspelled field is refused" {
  expect parse(with_marks(ann).replace("marks", "mark")) fails Invalid { .. }
}
