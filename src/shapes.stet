// The shapes that a photo is shown in, and the crops that have those shapes.
part proofs/shapes

import ./geometry { Coordinate, Rect, Side, max_side }
import ./margins { MarginPercent }

// Proportions in their lowest terms. So the sizes in whole pixels that match them exactly are just
// their multiples.
pub type Ratio { pub readonly width: Side, pub readonly height: Side }
  claim @width.gcd(@height) == 1

pub fn Ratio.new(width: Side, height: Side) -> Ratio {
  claim result.width * height == result.height * width
  claim every w: Int, h: Int {
    if w * height == h * width { w % result.width == 0 }
  }

  divisor = width.gcd(height)
  proof lowest_terms(width, height, divisor, width / divisor, height / divisor)
  ratio = Ratio { width: width / divisor, height: height / divisor }
  prove every w: Int, h: Int {
    if w * height == h * width { w % ratio.width == 0 }
  } by {
    is_multiple(ratio.width, ratio.height, w, h)
  }

  ratio
}

pub type Edge = top | bottom
pub type CaptionPercent = Int where 0 <= it <= 90

// The caption is a strip across the whole crop. Its height is a share of the crop's, since a crop
// is scaled before it's shown.
pub data Shape {
  ratio: Ratio,
  caption_percent: CaptionPercent = 0,
  caption_edge: Edge = :bottom,
  min_width: Side = 1,
  max_width: Width? = none,
  min_margin_percent: MarginPercent = 0,
}

// At this scale, the largest image fits beside the tallest caption.
pub const max_scale = 10 * max_side
pub const max_offset = max_scale * max_side

pub type Scale = Int where 1 <= it <= max_scale
pub type Width = Int where 1 <= it <= max_offset  // A raised `max_width` may pass any image's.
pub type Offset = Int where -max_offset <= it <= max_offset

// A crop's size, as a multiple of its shape's ratio, and its top left corner.
pub data Placement { scale: Scale, x: Offset, y: Offset }

pub fn is_at_most(a: Placement, b: Placement) -> Bool {
  a.scale <= b.scale and a.x <= b.x and a.y <= b.y
}

// The frame is divided into the caption's strip and the clear part, where subjects may be.
pub data Crop { frame: Rect, caption: Rect, clear: Rect }

// `line` is where the caption meets the clear part.
pub fn Crop.new(frame: Rect, line: Coordinate, caption_edge: Edge) -> Crop {
  upper = Rect { ..frame, bottom: line }
  lower = Rect { ..frame, top: line }
  match caption_edge {
    :top => Crop { frame, caption: upper, clear: lower }
    :bottom => Crop { frame, caption: lower, clear: upper }
  }
}

// The caption and the clear part are each as wide as the frame, and one ends where the other
// begins.
pub spec fn is_divided(crop: Crop, edge: Edge) -> Bool {
  (upper, lower) = if edge is :top {
    (crop.caption, crop.clear)
  } else {
    (crop.clear, crop.caption)
  }

  upper.left == lower.left == crop.frame.left
    and upper.right == lower.right == crop.frame.right
    and crop.frame.top == upper.top <= upper.bottom
    and upper.bottom == lower.top <= lower.bottom == crop.frame.bottom
}

pub fn Shape.width(self, scale: Scale) -> Int { @ratio.width * scale }
pub fn Shape.height(self, scale: Scale) -> Int { @ratio.height * scale }

// The largest scale that's within `max_width`. It's 0 if there's none.
pub fn Shape.greatest_scale(self) -> Int {
  if @max_width is some(widest) { widest / @ratio.width } else { max_scale }
}

// The smallest crop that holds a whole image has a side that's no longer than this, and the search
// tries none larger. Beside a caption of 90%, its height is 10 times the image's, and rounding that
// up to the proportions can add one more `max_side`.
const max_short_side = 11 * max_side

// This limits a frame's area, so that shares of padding can be compared without overflow.
pub spec fn Shape.has_short_side(self, scale: Scale) -> Bool {
  @width(scale) <= max_short_side or @height(scale) <= max_short_side
}

// This rounds up, so that the caption never gets less room than was asked for.
fn Shape.caption_height(self, scale: Scale) -> Int {
  (@height(scale) * @caption_percent).ceil_div(100)
}

pub fn Shape.crop(self, at: Placement) -> Crop {
  claim result.frame.width() * @ratio.height == result.frame.height() * @ratio.width
  claim result.frame.width() > 0 and result.frame.height() > 0
  claim is_divided(result, @caption_edge)
  claim 0 <= 100 * result.caption.height() - @caption_percent * result.frame.height() < 100

  frame = Rect.at(at.x, at.y, @width(at.scale), @height(at.scale))
  strip = @caption_height(at.scale)
  line = if @caption_edge is :top { frame.top + strip } else { frame.bottom - strip }
  Crop(frame, line, @caption_edge)
}

// The smallest scale that's wide enough, and that isn't all caption.
pub fn Shape.least_scale(self) -> Scale {
  claim every scale: Scale {
    (@width(scale) >= @min_width and @height(scale) > @caption_height(scale)) == (scale >= result)
  }

  @scale_to_hold(1, 1)
}

// The smallest scale that's wide enough, and whose clear part can hold a whole image.
pub fn Shape.scale_to_hold(self, width: Side, height: Side) -> Scale {
  claim @width(result) >= max(width, @min_width)
  claim @height(result) - @caption_height(result) >= height
  claim @has_short_side(result)

  across = max(width, @min_width).ceil_div(@ratio.width)
  down = (100 * height).ceil_div((100 - @caption_percent) * @ratio.height)
  max(across, down)
}
