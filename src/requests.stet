// Reads the input: a photo's size, its marks and the shapes that are wanted, in JSON.
import json { Json }
import ./geometry { Rect, Side, max_side }
import ./photos { Kind, Mark, Photo, Weight, is_in_image }
import ./shapes { CaptionPercent, Edge, Ratio, Shape }

pub data Request { photo: Photo, shapes: List<NamedShape> }
pub data NamedShape { name: Text, shape: Shape }

// `path` is where in the JSON the mistake is, and is empty if it's about all of it.
pub data Invalid { path: Text, reason: Text }

type Name = Text where not it.is_blank(), "can't be blank"
type Position = Int where 0 <= it <= max_side

data PhotoInput {
  width: Side,
  height: Side,
  marks: List<MarkInput> = [],
  shapes: List<ShapeInput> = [
    ShapeInput { name: "square", ratio: "1:1" },
    ShapeInput { name: "banner", ratio: "3:1" },
    ShapeInput { name: "card", ratio: "2:3" },
  ],
}

data MarkInput {
  name: Name,
  kind: Kind,
  x: Position,
  y: Position,
  width: Side,
  height: Side,
  weight: Weight = 1,
}

data ShapeInput {
  name: Name,
  ratio: Text,
  caption_percent: CaptionPercent = 15,
  caption_edge: Edge = :bottom,
  min_width: Side = 1,
}

PhotoInput is Json

pub fn parse(source: [u8]) -> Request {
  input = json.decode_strict<PhotoInput>(source) catch e {
    fail Invalid { path: e.path, reason: "{e.reason}" }
  }

  if input.shapes.is_empty() { fail Invalid { path: "shapes", reason: "can't be empty" } }
  check_names_differ("marks", input.marks.map(mark => mark.name))
  check_names_differ("shapes", input.shapes.map(shape => shape.name))
  Request { photo: photo_from(input), shapes: shapes_from(input.shapes) }
}

// The output refers to marks and shapes by name.
fn check_names_differ(list: Str, names: [Name]) {
  var seen = Map<Text, Int>()
  for index, name in names {
    if seen.get(name) is some(earlier) {
      fail Invalid { path: "{list}[{index}].name", reason: "is also the name of {list}[{earlier}]" }
    }

    seen[name] = index
  }
}

fn photo_from(input: PhotoInput) -> Photo {
  var marks = List<Mark>()
  for index, mark in input.marks {
    rect = Rect.at(mark.x, mark.y, mark.width, mark.height)
    if not is_in_image(rect, input.width, input.height) {
      fail Invalid { path: "marks[{index}]", reason: "reaches outside the image" }
    }

    marks.push(Mark { name: mark.name, kind: mark.kind, rect, weight: mark.weight })
  }

  Photo { width: input.width, height: input.height, marks }
}

fn shapes_from(inputs: [ShapeInput]) -> List<NamedShape> {
  var shapes = List<NamedShape>()
  for index, input in inputs {
    ShapeInput { name, caption_percent, caption_edge, min_width, .. } = input
    ratio = parse_ratio(input.ratio) else fail Invalid {
      path: "shapes[{index}].ratio",
      reason: "must be two whole numbers from 1 to {max_side}, as in 16:9",
    }

    shapes.push(NamedShape {
      name,
      shape: Shape { ratio, caption_percent, caption_edge, min_width },
    })
  }

  shapes
}

fn parse_ratio(text: Str) -> Ratio? {
  (width, height) = text.cut(':')
  Ratio(try parse_side(width), try parse_side(try height))
}

fn parse_side(digits: Str) -> Side? { Side.of(try digits.parse_digits(10)) }
