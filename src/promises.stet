// The rules of NOTES.md and README.md, in their own words, for claims to use.
//
// These are what the search is judged by. So they only read a photo's and a shape's fields, and
// must never call the code that the search goes by, however alike the two look.
import ./geometry { Rect }
import ./photos { Mark }
import ./shapes { Shape }

// Any rectangle of whole pixels. Its numbers have no limit.
pub spec data Frame { x: Int, y: Int, width: Int, height: Int }

pub spec fn Frame.has_pixel(self, x: Int, y: Int) -> Bool {
  @x <= x < @x + @width and @y <= y < @y + @height
}

// The part of the frame that the caption leaves. The caption's share is rounded up to a pixel.
pub spec fn Frame.clear_part(self, shape: Shape) -> Frame {
  height = (@height * (100 - shape.caption_percent)).floor_div(100)
  y = if shape.caption_edge is :top { @y + @height - height } else { @y }
  Frame { x: @x, y, width: @width, height }
}

pub spec fn Frame.has_all_of(self, rect: Rect) -> Bool {
  every x in rect.left..rect.right, y in rect.top..rect.bottom { @has_pixel(x, y) }
}

pub spec fn Frame.has_some_of(self, rect: Rect) -> Bool {
  any x in rect.left..rect.right, y in rect.top..rect.bottom { @has_pixel(x, y) }
}

pub spec fn is_kept(shape: Shape, frame: Frame, mark: Mark) -> Bool {
  mark.kind is not :blemish and frame.clear_part(shape).has_all_of(mark.rect)
}

pub spec fn is_left_out(frame: Frame, mark: Mark) -> Bool {
  mark.kind is :optional and not frame.has_some_of(mark.rect)
}

// The caption doesn't hide a blemish.
pub spec fn is_visible_blemish(frame: Frame, mark: Mark) -> Bool {
  mark.kind is :blemish and frame.has_some_of(mark.rect)
}

// The weights of the optional subjects that are kept, less those of the blemishes that show.
pub spec fn score_of(marks: [Mark], shape: Shape, frame: Frame) -> Int {
  marks.sum(mark => points_for(shape, frame, mark))
}

pub spec fn points_for(shape: Shape, frame: Frame, mark: Mark) -> Int {
  if mark.kind is :optional and is_kept(shape, frame, mark) { return mark.weight }
  if is_visible_blemish(frame, mark) { return -mark.weight }
  0
}

pub spec fn names_of(marks: [Mark]) -> [Text] { marks.map(mark => mark.name) }
