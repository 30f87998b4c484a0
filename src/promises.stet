// The rules of NOTES.md and README.md, in their own words, for claims to use.
//
// These are what the search is judged by. So they only read a photo's and a shape's fields, and
// must never call the code that the search goes by, however alike the two look.
part proofs/promises

import ./geometry { Rect }
import ./photos { Mark, Photo }
import ./shapes { Shape, Width, max_offset }

// Any rectangle of whole pixels. Its numbers have no limit.
pub spec data Frame { x: Int, y: Int, width: Int, height: Int }

pub spec fn Frame.has_pixel(self, x: Int, y: Int) -> Bool {
  @x <= x < @x + @width and @y <= y < @y + @height
}

// The part of the frame that the caption leaves. The caption's share is rounded up to a pixel.
pub spec fn Frame.clear_part(self, shape: Shape) -> Frame {
  height = (@height * (100 - shape.caption_percent)).floor_div(100)
  y = if shape.caption_edge is :top { @y + @height - height } else { @y }
  Frame { x: @x, y, width: @width, height }
}

pub spec fn Frame.has_all_of(self, rect: Rect) -> Bool {
  every x in rect.left..rect.right, y in rect.top..rect.bottom { @has_pixel(x, y) }
}

pub spec fn Frame.has_some_of(self, rect: Rect) -> Bool {
  any x in rect.left..rect.right, y in rect.top..rect.bottom { @has_pixel(x, y) }
}

pub spec fn is_kept(shape: Shape, frame: Frame, mark: Mark) -> Bool {
  mark.kind is not :blemish and frame.clear_part(shape).has_all_of(mark.rect)
}

pub spec fn is_left_out(frame: Frame, mark: Mark) -> Bool {
  mark.kind is :optional and not frame.has_some_of(mark.rect)
}

// The caption doesn't hide a blemish.
pub spec fn is_visible_blemish(frame: Frame, mark: Mark) -> Bool {
  mark.kind is :blemish and frame.has_some_of(mark.rect)
}

// Whether this has every pixel of the image that's within a share of the rectangle's size from it.
pub spec fn Frame.has_surround_of(self, photo: Photo, rect: Rect, percent: Int) -> Bool {
  across = ((rect.right - rect.left) * percent + 99).floor_div(100)
  down = ((rect.bottom - rect.top) * percent + 99).floor_div(100)
  every x in rect.left - across..rect.right + across, y in rect.top - down..rect.bottom + down {
    if 0 <= x < photo.width and 0 <= y < photo.height { @has_pixel(x, y) }
  }
}

pub spec fn is_tight(photo: Photo, shape: Shape, frame: Frame, mark: Mark, percent: Int) -> Bool {
  is_kept(shape, frame, mark)
    and not frame.clear_part(shape).has_surround_of(photo, mark.rect, percent)
}

pub spec fn has_margin(photo: Photo, shape: Shape, frame: Frame, percent: Int) -> Bool {
  every mark in photo.marks { not is_tight(photo, shape, frame, mark, percent) }
}

// The greatest whole percent, up to `most`, at which no subject is tight.
pub spec fn margin_of(photo: Photo, shape: Shape, frame: Frame, most: Int) -> Int {
  claim 0 <= result <= max(most, 0)
  claim result == 0 or has_margin(photo, shape, frame, result)
  claim every percent in result + 1..=most { not has_margin(photo, shape, frame, percent) }

  if most <= 0 { return 0 }
  if has_margin(photo, shape, frame, most) {
    most
  } else {
    margin_of(photo, shape, frame, most - 1)
  }
}

// The weights of the optional subjects that are kept, less those of the blemishes that show.
pub spec fn score_of(marks: [Mark], shape: Shape, frame: Frame) -> Int {
  marks.sum(mark => points_for(shape, frame, mark))
}

pub spec fn points_for(shape: Shape, frame: Frame, mark: Mark) -> Int {
  if mark.kind is :optional and is_kept(shape, frame, mark) { return mark.weight }
  if is_visible_blemish(frame, mark) { return -mark.weight }
  0
}

pub spec fn names_of(marks: [Mark]) -> [Text] { marks.map(mark => mark.name) }

pub spec fn has_shape(shape: Shape, frame: Frame) -> Bool {
  frame.width * shape.ratio.height == frame.height * shape.ratio.width
    and frame.width >= shape.min_width
    and is_within_max_width(shape, frame.width)
}

pub spec fn is_within_max_width(shape: Shape, width: Int) -> Bool {
  if shape.max_width is some(widest) { width <= widest } else { true }
}

pub spec fn is_unharmed(shape: Shape, frame: Frame, mark: Mark) -> Bool {
  mark.kind is :blemish or is_kept(shape, frame, mark) or is_left_out(frame, mark)
}

// Rule 7.
pub spec fn shows_image(photo: Photo, shape: Shape, frame: Frame) -> Bool {
  image = Rect { left: 0, top: 0, right: photo.width, bottom: photo.height }
  frame.clear_part(shape).has_some_of(image)
}

// Rules 1 to 3, rule 7, the minimum margin and `max_width`, if these were the photo's marks.
pub spec fn is_allowed(photo: Photo, shape: Shape, marks: [Mark], frame: Frame) -> Bool {
  has_shape(shape, frame) and shows_image(photo, shape, frame) and every mark in marks {
    is_unharmed(shape, frame, mark)
      and not is_tight(photo, shape, frame, mark, shape.min_margin_percent)
  }
}

// Whether every crop that would be allowed without `max_width` is at least this wide.
pub spec fn allows_none_narrower(photo: Photo, shape: Shape, width: Int) -> Bool {
  unlimited = Shape { ..shape, max_width: none }
  every frame: Frame {
    if is_allowed(photo, unlimited, photo.marks, frame) { frame.width >= width }
  }
}

// The shape that crops are judged by. Rule 11 raises its `max_width` until some crop is allowed.
pub spec fn shape_in_force(photo: Photo, shape: Shape) -> Shape {
  decreases max_offset - (shape.max_width else 0)
  claim result == Shape { ..shape, max_width: result.max_width }

  widest = shape.max_width else return shape
  has_crop = any frame: Frame { is_allowed(photo, shape, photo.marks, frame) }
  if has_crop or widest == max_offset { return shape }
  shape_in_force(photo, Shape { ..shape, max_width: widest + 1 })
}

pub spec fn is_inside(photo: Photo, frame: Frame) -> Bool {
  0 <= frame.x <= photo.width - frame.width and 0 <= frame.y <= photo.height - frame.height
}

// Whether this frame would do without padding, if these were the photo's marks.
pub spec fn would_do(photo: Photo, shape: Shape, marks: [Mark], frame: Frame) -> Bool {
  is_allowed(photo, shape, marks, frame) and is_inside(photo, frame)
}

pub spec fn needs_padding(photo: Photo, shape: Shape, marks: [Mark]) -> Bool {
  every frame: Frame { not would_do(photo, shape, marks, frame) }
}

pub spec fn Frame.pixels(self) -> Int { @width * @height }

// The image's pixels are what's left of the frame without the strips that reach beyond the image.
pub spec fn padding_pixels(photo: Photo, frame: Frame) -> Int {
  columns = frame.width - max(-frame.x, 0) - max(frame.x + frame.width - photo.width, 0)
  rows = frame.height - max(-frame.y, 0) - max(frame.y + frame.height - photo.height, 0)
  frame.pixels() - max(columns, 0) * max(rows, 0)
}

pub spec fn has_smaller_share_of_padding(photo: Photo, a: Frame, b: Frame) -> Bool {
  padding_pixels(photo, a) * b.pixels() < padding_pixels(photo, b) * a.pixels()
}

// Whether this frame has a greater share of padding than the least that the unmarked image needs.
pub spec fn has_extra_padding(photo: Photo, shape: Shape, frame: Frame) -> Bool {
  any other: Frame {
    is_allowed(photo, shape, [], other) and has_smaller_share_of_padding(photo, other, frame)
  }
}

// With these marks alone, every allowed crop has more padding than the image's size calls for.
pub spec fn forces_padding(photo: Photo, shape: Shape, marks: [Mark]) -> Bool {
  every frame: Frame {
    if is_allowed(photo, shape, marks, frame) { has_extra_padding(photo, shape, frame) }
  }
}

// How far a point is from the weighted centre of the required subjects, across plus down. All of
// it is in half pixels, and the result is times their weight, so nothing is divided or rounded.
pub spec fn distance_from_centre(photo: Photo, x: Int, y: Int) -> Int {
  weight = photo.marks.sum(mark => pull(mark))
  if weight == 0 { return (x - photo.width).abs() + (y - photo.height).abs() }
  across = weight * x - photo.marks.sum(mark => pull(mark) * (mark.rect.left + mark.rect.right))
  down = weight * y - photo.marks.sum(mark => pull(mark) * (mark.rect.top + mark.rect.bottom))
  across.abs() + down.abs()
}

pub spec fn pull(mark: Mark) -> Int {
  if mark.kind is :required { mark.weight } else { 0 }
}

pub spec fn off_centre(photo: Photo, shape: Shape, frame: Frame) -> Int {
  clear = frame.clear_part(shape)
  distance_from_centre(photo, 2 * clear.x + clear.width, 2 * clear.y + clear.height)
}

// The order of "Which crop is best" in README.md, where the first difference decides.
pub spec fn is_better(photo: Photo, shape: Shape, wish: Int, a: Frame, b: Frame) -> Bool {
  if has_smaller_share_of_padding(photo, a, b) { return true }
  if has_smaller_share_of_padding(photo, b, a) { return false }
  (score_a, score_b) = (score_of(photo.marks, shape, a), score_of(photo.marks, shape, b))
  if score_a != score_b { return score_a > score_b }
  if a.width != b.width { return a.width > b.width }
  (margin_a, margin_b) = (margin_of(photo, shape, a, wish), margin_of(photo, shape, b, wish))
  if margin_a != margin_b { return margin_a > margin_b }
  (off_centre(photo, shape, a), a.y, a.x) < (off_centre(photo, shape, b), b.y, b.x)
}

// Rule 5, and the least padding of rule 4. Only one frame can meet this.
pub spec fn is_best(photo: Photo, shape: Shape, wish: Int, frame: Frame) -> Bool {
  is_allowed(photo, shape, photo.marks, frame) and every other: Frame {
    if is_allowed(photo, shape, photo.marks, other) and other != frame {
      is_better(photo, shape, wish, frame, other)
    }
  }
}

// These marks force padding together, and wouldn't without any one of them.
pub spec fn is_conflict(photo: Photo, shape: Shape, group: [Mark]) -> Bool {
  forces_padding(photo, shape, group) and every spared in group {
    photo.marks.has(spared)
      and not forces_padding(photo, shape, group.filter(mark => mark != spared))
  }
}

pub spec fn are_separate(groups: [List<Mark>]) -> Bool {
  every later in 0..groups.size, earlier in 0..later {
    every mark in groups[later] { not groups[earlier].has(mark) }
  }
}

// The blamed marks are those of some conflicts that have no mark in common. So none is a bystander.
pub spec fn are_all_to_blame(photo: Photo, shape: Shape, blamed: [Mark]) -> Bool {
  any groups: List<List<Mark>> {
    are_separate(groups)
      and groups.all(group => is_conflict(photo, shape, group))
      and blamed == photo.marks.filter(mark => groups.any(group => group.has(mark)))
  }
}

// The part of rule 6 that's about those who force padding.
pub spec fn is_fair_blame(photo: Photo, shape: Shape, names: [Text]) -> Bool {
  if not forces_padding(photo, shape, photo.marks) { return names.is_empty() }
  any blamed: List<Mark> { names == names_of(blamed) and is_cause(photo, shape, blamed) }
}

pub spec fn is_cause(photo: Photo, shape: Shape, blamed: [Mark]) -> Bool {
  forces_padding(photo, shape, blamed)
    and not forces_padding(photo, shape, photo.marks.filter(mark => not blamed.has(mark)))
    and are_all_to_blame(photo, shape, blamed)
    and favours_required(photo, shape, blamed)
}

// If the required subjects force padding by themselves, so do those of them that are blamed.
pub spec fn favours_required(photo: Photo, shape: Shape, blamed: [Mark]) -> Bool {
  not forces_padding(photo, shape, required_of(photo.marks))
    or forces_padding(photo, shape, required_of(blamed))
}

pub spec fn required_of(marks: [Mark]) -> [Mark] { marks.filter(mark => mark.kind is :required) }

// With these marks alone, every allowed crop has at least this frame's share of padding.
pub spec fn needs_all_padding(photo: Photo, shape: Shape, marks: [Mark], frame: Frame) -> Bool {
  every other: Frame {
    if is_allowed(photo, shape, marks, other) {
      not has_smaller_share_of_padding(photo, other, frame)
    }
  }
}

// The part of rule 6 that's about those who worsen it.
pub spec fn is_whole_blame(
  photo: Photo,
  shape: Shape,
  frame: Frame,
  forced_by: [Text],
  worsened_by: [Text],
) -> Bool {
  any blamed: List<Mark>, others: List<Mark> {
    forced_by == names_of(blamed)
      and worsened_by == names_of(others)
      and blamed.all(mark => photo.marks.has(mark))
      and worsen_padding(photo, shape, frame, blamed, others)
  }
}

// The others are marks that aren't blamed, in the order of the input. With those that are, they
// need all of the frame's padding, and wouldn't without any one of the others.
pub spec fn worsen_padding(
  photo: Photo,
  shape: Shape,
  frame: Frame,
  blamed: [Mark],
  others: [Mark],
) -> Bool {
  named = photo.marks.filter(mark => blamed.has(mark) or others.has(mark))
  others == photo.marks.filter(mark => others.has(mark) and not blamed.has(mark))
    and needs_all_padding(photo, shape, named, frame)
    and every spared in others {
      not needs_all_padding(photo, shape, named.filter(mark => mark != spared), frame)
    }
}
