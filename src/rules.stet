// Which crops are allowed, and which of two is the better.
part proofs/rules

import ./geometry { Coordinate, Side, max_side }
import ./margins { Margin, MarginPercent }
import ./photos { Focus, Mark, Photo, centre_of }
import ./shapes { Crop, Placement, Shape, Width, max_offset }

pub fn keeps(crop: Crop, mark: Mark) -> Bool { crop.clear.contains(mark.rect) }
pub fn shows(crop: Crop, mark: Mark) -> Bool { crop.frame.overlaps(mark.rect) }

pub fn gives_room(crop: Crop, mark: Mark, margin: Margin) -> Bool {
  crop.clear.contains(margin.surround(mark))
}

// A subject that's left out needs no margin, so its surround may be in the frame. Blame among many
// marks is a tenth slower unless this is inline.
pub inline fn harms(crop: Crop, mark: Mark, margin: Margin) -> Bool {
  match mark.kind {
    :required => not gives_room(crop, mark, margin)
    :optional => shows(crop, mark) and not gives_room(crop, mark, margin)
    :blemish => false
  }
}

// What a mark adds to a crop's score.
pub fn worth(crop: Crop, mark: Mark) -> Int {
  match mark.kind {
    :required => 0
    :optional => if keeps(crop, mark) { mark.weight } else { 0 }
    :blemish => if shows(crop, mark) { -mark.weight } else { 0 }
  }
}

// One photo, to be cropped to one shape.
pub data Job { photo: Photo, shape: Shape, focus: Focus }

pub fn Job.new(take photo: Photo, shape: Shape) -> Job {
  focus = photo.focus()
  Job { photo, shape, focus }
}

pub fn Job.min_margin(self) -> Margin {
  Margin { percent: @shape.min_margin_percent, image: @photo.image() }
}

pub fn Job.insisting_on(self, percent: MarginPercent) -> Job {
  Job { ..self, shape: Shape { ..@shape, min_margin_percent: percent } }
}

pub fn Job.with_max_width(take self, width: Width) -> Job {
  Job { ..self, shape: Shape { ..@shape, max_width: width } }
}

// Whether this crop would be allowed if the photo had no marks.
pub fn Job.is_usable(self, at: Placement) -> Bool {
  clear = @shape.crop(at).clear
  clear.width() >= @shape.min_width
    and at.scale <= @shape.greatest_scale()
    and clear.height() > 0
    and clear.overlaps(@photo.image())
}

pub fn Job.allows(self, at: Placement) -> Bool {
  crop = @shape.crop(at)
  @is_usable(at) and not @photo.marks.any(mark => harms(crop, mark, @min_margin()))
}

// How much padding a search will accept. Extra padding is a greater share than the unmarked image
// needs.
pub type Goal = any_padding | fuller_than(Fill) | no_extra_padding

pub fn Goal.rules_out_extra_padding(self) -> Bool { self is :no_extra_padding }

pub spec fn Goal.has_comparable_fill(self) -> Bool {
  if self is :fuller_than(fill) { fill.is_comparable() } else { true }
}

pub spec fn Job.meets(self, goal: Goal, fill: Fill) -> Bool {
  match goal {
    :any_padding => true
    :fuller_than(other) => is_fuller(fill, other)
    :no_extra_padding => not is_fuller(@fill(@fullest()), fill)
  }
}

pub fn Job.accepts(self, goal: Goal, fill: Fill) -> Bool {
  proved require goal.has_comparable_fill() and fill.is_comparable()
  claim result == @meets(goal, fill)

  match goal {
    :any_padding => true
    :fuller_than(other) => fill.exceeds(other)
    :no_extra_padding => not @fill(@fullest()).exceeds(fill)
  }
}

// Whether this crop would be allowed if these were the photo's marks, and meets the goal.
pub spec fn Job.fits(self, goal: Goal, marks: [Mark], at: Placement) -> Bool {
  @is_usable(at)
    and @meets(goal, @fill(at))
    and every mark in marks { not harms(@shape.crop(at), mark, @min_margin()) }
}

pub spec fn Job.rules_out(self, goal: Goal, marks: [Mark]) -> Bool {
  every at: Placement { not @fits(goal, marks, at) }
}

pub spec fn Job.forces_padding(self, marks: [Mark]) -> Bool { @rules_out(:no_extra_padding, marks) }

pub spec fn Job.allows_none_fuller(self, fill: Fill) -> Bool {
  fill.is_comparable() and @rules_out(:fuller_than(fill), @photo.marks)
}

// Whether `max_width` leaves any size of crop.
pub spec fn Job.has_a_size(self) -> Bool { @shape.least_scale() <= @shape.greatest_scale() }

// A crop with the least share of padding that the unmarked image can have. It's of the smallest
// size, with its clear part in a corner of the image.
pub fn Job.fullest(self) -> Placement {
  claim @is_usable(result) == @has_a_size()
  claim @shape.has_short_side(result.scale)

  scale = @shape.least_scale()
  y = if @shape.caption_edge is :top { @photo.height - @shape.height(scale) } else { 0 }
  Placement { scale, x: 0, y }
}

pub fn Job.is_too_small(self) -> Bool { @is_padded(@fullest()) }

pub fn Job.is_padded(self, at: Placement) -> Bool {
  not @photo.image().contains(@shape.crop(at).frame)
}

pub fn Job.score(self, at: Placement) -> i128 {
  crop = @shape.crop(at)
  @photo.marks.sum(mark => i128(worth(crop, mark)))
}

// The share of a frame that the image fills. The rest is padding.
pub data Fill { image_pixels: Int, frame_pixels: i128 } where 0 <= image_pixels and 0 < frame_pixels

// The most pixels are in a hope's fill, which may count a column in hundredths. Its frame is then
// up to `max_offset` across and 1000 * `max_side` down, which makes 10^22.
pub const max_frame_pixels = i128(max_offset) * 1000 * max_side

// Comparing two fills multiplies one's image pixels by the other's frame pixels. This keeps that to
// 10^38, which is the greatest power of ten in an i128.
pub const max_image_pixels = 10.pow(16)

// Two such fills can be compared without overflow.
pub spec fn Fill.is_comparable(self) -> Bool {
  @image_pixels <= max_image_pixels and @frame_pixels <= max_frame_pixels
}

pub fn Fill.exceeds(self, other: Fill) -> Bool {
  proved require @is_comparable() and other.is_comparable()
  claim result == is_fuller(self, other)

  other.frame_pixels * @image_pixels > @frame_pixels * other.image_pixels
}

// How much of start..end is inside 0..side.
pub fn length_inside(start: Int, end: Int, side: Side) -> Int {
  max(min(end, side) - max(start, 0), 0)
}

pub fn Job.fill(self, at: Placement) -> Fill {
  claim if @shape.has_short_side(at.scale) { result.is_comparable() }

  frame = @shape.crop(at).frame
  Fill {
    image_pixels: length_inside(frame.left, frame.right, @photo.width)
      * length_inside(frame.top, frame.bottom, @photo.height),
    frame_pixels: i128(frame.width()) * frame.height(),
  }
}

// How far the middle of the clear part is from the focus, across plus down.
pub fn Job.off_centre(self, at: Placement) -> i128 {
  @focus.distance_to(centre_of(@shape.crop(at).clear))
}

// All that crops are compared by, apart from the margin, which wishes.stet adds.
pub data Rank { fill: Fill, score: i128, off_centre: i128, at: Placement }

pub fn Job.rank(self, at: Placement) -> Rank {
  Rank { fill: @fill(at), score: @score(at), off_centre: @off_centre(at), at }
}

// The first difference decides: less padding, a higher score, a larger size, better centring, and
// then higher up and further left. So two different crops never tie.
pub fn Rank.beats(self, other: Rank) -> Bool {
  proved require @fill.is_comparable() and other.fill.is_comparable()
  claim result == outranks(self, other)

  if @fill.exceeds(other.fill) { return true }
  if other.fill.exceeds(@fill) { return false }
  if @score != other.score { return @score > other.score }
  if @at.scale != other.at.scale { return @at.scale > other.at.scale }
  if @off_centre != other.off_centre { return @off_centre < other.off_centre }
  if @at.y != other.at.y { return @at.y < other.at.y }
  @at.x < other.at.x
}

// Whether the two have the same padding, score and size, so that their margins decide between them.
pub fn Rank.is_level_with(self, other: Rank) -> Bool {
  @fill == other.fill and @score == other.score and @at.scale == other.at.scale
}

pub spec fn is_fuller(a: Fill, b: Fill) -> Bool {
  a.image_pixels * b.frame_pixels > b.image_pixels * a.frame_pixels
}

pub spec fn outranks(a: Rank, b: Rank) -> Bool {
  is_fuller(a.fill, b.fill)
    or (not is_fuller(b.fill, a.fill)
      and (a.score, a.at.scale, b.off_centre, b.at.y, b.at.x)
        > (b.score, b.at.scale, a.off_centre, a.at.y, a.at.x))
}

// Whether `a` is the better by padding, score or size, so that margins don't come into it.
pub spec fn is_ahead_of(a: Rank, b: Rank) -> Bool {
  is_fuller(a.fill, b.fill)
    or (not is_fuller(b.fill, a.fill) and (a.score, a.at.scale) > (b.score, b.at.scale))
}
