// Reads the input: a photo's size, its marks and the shapes that are wanted, in JSON.
import json { Json }
import ./geometry { Rect, Side, max_side }
import ./margins { MarginPercent }
import ./photos { Kind, Mark, Photo, Weight, is_in_image }
import ./shapes { CaptionPercent, Edge, Ratio, Shape }

pub data Request { photo: Photo, shapes: List<NamedShape> }

pub data NamedShape { name: Text, shape: Shape, wish: MarginPercent = 0 }
  where shape.min_margin_percent <= wish

// `path` is where in the JSON the mistake is, and is empty if it's about all of it.
pub data Invalid { path: Text, reason: Text }

type Name = Text where not it.is_blank(), "can't be blank"
type Position = Int where 0 <= it <= max_side

data PhotoInput {
  width: Side,
  height: Side,
  marks: List<MarkInput> = [],
  shapes: List<ShapeInput> = [
    ShapeInput { name: "square", ratio: "1:1" },
    ShapeInput { name: "banner", ratio: "3:1" },
    ShapeInput { name: "card", ratio: "2:3" },
  ],
}

data MarkInput {
  name: Name,
  kind: Kind,
  x: Position,
  y: Position,
  width: Side,
  height: Side,
  weight: Weight = 1,
}

data ShapeInput {
  name: Name,
  ratio: Text,
  caption_percent: CaptionPercent = 15,
  caption_edge: Edge = :bottom,
  min_width: Side = 1,
  max_width: Side? = none,
  min_margin_percent: MarginPercent = 0,
  margin_percent: MarginPercent? = none,
}

PhotoInput is Json
ShapeInput is Json { null_is_none = false }

pub fn parse(source: [u8]) -> Request {
  // All valid input is accepted and nothing else is, and nothing in it is lost or changed.
  claim if succeeds { json.decode_strict<PhotoInput>(source) succeeds }
  claim if json.decode_strict<PhotoInput>(source) returns input { succeeds == is_valid(input) }
  claim if succeeds and json.decode_strict<PhotoInput>(source) returns input {
    is_photo_of(result.photo, input) and are_shapes_of(result.shapes, input.shapes)
  }

  input = json.decode_strict<PhotoInput>(source) catch e {
    fail Invalid { path: e.path, reason: "{e.reason}" }
  }

  if input.shapes.is_empty() { fail Invalid { path: "shapes", reason: "can't be empty" } }
  check_names_differ("marks", input.marks.map(mark => mark.name))
  check_names_differ("shapes", input.shapes.map(shape => shape.name))
  Request { photo: photo_from(input), shapes: shapes_from(input.shapes) }
}

// The output refers to marks and shapes by name.
fn check_names_differ(list: Str, names: [Name]) {
  claim succeeds == all_differ(names)

  var seen = Map<Text, Int>()
  for index, name in names {
    invariant every each: Name { seen.has(each) == names[..index].has(each) }

    if seen.get(name) is some(earlier) {
      fail Invalid { path: "{list}[{index}].name", reason: "is also the name of {list}[{earlier}]" }
    }

    seen[name] = index
  }
}

fn photo_from(input: PhotoInput) -> Photo {
  claim succeeds == input.marks.all(mark => is_inside(mark, input))
  claim if succeeds { is_photo_of(result, input) }

  var marks = List<Mark>()
  for index, mark in input.marks {
    rect = Rect.at(mark.x, mark.y, mark.width, mark.height)
    if not is_in_image(rect, input.width, input.height) {
      fail Invalid { path: "marks[{index}]", reason: "reaches outside the image" }
    }

    marks.push(Mark { name: mark.name, kind: mark.kind, rect, weight: mark.weight })
  }

  Photo { width: input.width, height: input.height, marks }
}

fn shapes_from(inputs: [ShapeInput]) -> List<NamedShape> {
  claim succeeds == inputs.all(input => is_valid_shape(input))
  claim if succeeds { are_shapes_of(result, inputs) }

  var shapes = List<NamedShape>()
  for index, input in inputs {
    ShapeInput {
      name,
      caption_percent,
      caption_edge,
      min_width,
      max_width,
      min_margin_percent,
      ..,
    } = input

    ratio = parse_ratio(input.ratio) else fail Invalid {
      path: "shapes[{index}].ratio",
      reason: "must be two whole numbers from 1 to {max_side}, as in 16:9",
    }

    if max_width is some(widest) and widest < min_width {
      fail Invalid { path: "shapes[{index}].max_width", reason: "can't be below min_width" }
    }

    wish = input.margin_percent else min_margin_percent
    if wish < min_margin_percent {
      fail Invalid {
        path: "shapes[{index}].margin_percent",
        reason: "can't be below min_margin_percent",
      }
    }

    shapes.push(NamedShape {
      name,
      shape: Shape {
        ratio,
        caption_percent,
        caption_edge,
        min_width,
        max_width,
        min_margin_percent,
      },
      wish,
    })
  }

  shapes
}

fn parse_ratio(text: Str) -> Ratio? {
  claim (result is not none) == (terms_of(text) is not none)
  claim if result is some(ratio) { is_ratio_of(ratio, text) }

  (width, height) = text.cut(':')
  Ratio(try parse_side(width), try parse_side(try height))
}

fn parse_side(digits: Str) -> Side? { Side.of(try digits.parse_digits(10)) }

spec fn is_valid(input: PhotoInput) -> Bool {
  not input.shapes.is_empty()
    and all_differ(input.marks.map(mark => mark.name))
    and all_differ(input.shapes.map(shape => shape.name))
    and input.marks.all(mark => is_inside(mark, input))
    and input.shapes.all(shape => is_valid_shape(shape))
}

spec fn is_valid_shape(input: ShapeInput) -> Bool {
  terms_of(input.ratio) is not none
    and not (input.max_width is some(widest) and widest < input.min_width)
    and not (input.margin_percent is some(percent) and percent < input.min_margin_percent)
}

spec fn all_differ(names: [Name]) -> Bool {
  every later in 0..names.size, earlier in 0..later { names[earlier] != names[later] }
}

spec fn is_inside(mark: MarkInput, input: PhotoInput) -> Bool {
  mark.x + mark.width <= input.width and mark.y + mark.height <= input.height
}

// The numbers before and after the colon, if both are in range.
spec fn terms_of(text: Str) -> (Int, Int)? {
  (before, some(after)) = text.bytes.cut(':') else return none
  width = try before.parse_digits(10)
  height = try after.parse_digits(10)
  if 1 <= width <= 1_000_000 and 1 <= height <= 1_000_000 { (width, height) } else { none }
}

spec fn is_ratio_of(ratio: Ratio, text: Str) -> Bool {
  terms_of(text) is some((width, height)) and ratio.width * height == ratio.height * width
}

spec fn is_photo_of(photo: Photo, input: PhotoInput) -> Bool {
  photo.width == input.width
    and photo.height == input.height
    and photo.marks.size == input.marks.size
    and every index, mark in photo.marks { is_mark_of(mark, input.marks[index]) }
}

spec fn is_mark_of(mark: Mark, input: MarkInput) -> Bool {
  (mark.name, mark.kind, mark.weight) == (input.name, input.kind, input.weight)
    and (mark.rect.left, mark.rect.right) == (input.x, input.x + input.width)
    and (mark.rect.top, mark.rect.bottom) == (input.y, input.y + input.height)
}

spec fn are_shapes_of(shapes: [NamedShape], inputs: [ShapeInput]) -> Bool {
  shapes.size == inputs.size and every index, named in shapes { is_shape_of(named, inputs[index]) }
}

spec fn is_shape_of(named: NamedShape, input: ShapeInput) -> Bool {
  named.name == input.name
    and is_ratio_of(named.shape.ratio, input.ratio)
    and named.shape.caption_percent == input.caption_percent
    and named.shape.caption_edge == input.caption_edge
    and named.shape.min_width == input.min_width
    and named.shape.max_width == input.max_width
    and named.shape.min_margin_percent == input.min_margin_percent
    and named.wish == (input.margin_percent else input.min_margin_percent)
}
