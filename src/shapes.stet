// The shapes that a photo is shown in, and the crops that have those shapes.
import ./geometry { Rect, Side, max_side }

// Proportions in their lowest terms. So the sizes in whole pixels that match them exactly are just
// their multiples.
pub type Ratio { pub readonly width: Side, pub readonly height: Side }

pub fn Ratio.new(width: Side, height: Side) -> Ratio {
  divisor = width.gcd(height)
  Ratio { width: width / divisor, height: height / divisor }
}

pub type Edge = top | bottom
pub type CaptionPercent = Int where 0 <= it <= 90

// The caption is a strip across the whole crop. Its height is a share of the crop's, since a crop
// is scaled before it's shown.
pub data Shape {
  ratio: Ratio,
  caption_percent: CaptionPercent = 0,
  caption_edge: Edge = :bottom,
  min_width: Side = 1,
}

// At this scale, the largest image fits beside the tallest caption.
const max_scale = 10 * max_side
const max_offset = max_scale * max_side

pub type Scale = Int where 1 <= it <= max_scale
pub type Offset = Int where -max_offset <= it <= max_offset

// A crop's size, as a multiple of its shape's ratio, and its top left corner.
pub data Placement { scale: Scale, x: Offset, y: Offset }

// The frame is divided into the caption's strip and the clear part, where subjects may be.
pub data Crop { frame: Rect, caption: Rect, clear: Rect }

pub fn Shape.width(self, scale: Scale) -> Int { @ratio.width * scale }
pub fn Shape.height(self, scale: Scale) -> Int { @ratio.height * scale }

// This rounds up, so that the caption never gets less room than was asked for.
fn Shape.caption_height(self, scale: Scale) -> Int {
  (@height(scale) * @caption_percent).ceil_div(100)
}

pub fn Shape.crop(self, at: Placement) -> Crop {
  frame = Rect.at(at.x, at.y, @width(at.scale), @height(at.scale))
  strip = @caption_height(at.scale)
  match @caption_edge {
    :top => {
      line = frame.top + strip
      Crop { frame, caption: Rect { ..frame, bottom: line }, clear: Rect { ..frame, top: line } }
    }
    :bottom => {
      line = frame.bottom - strip
      Crop { frame, caption: Rect { ..frame, top: line }, clear: Rect { ..frame, bottom: line } }
    }
  }
}

// The smallest scale that's wide enough.
pub fn Shape.least_scale(self) -> Scale { @min_width.ceil_div(@ratio.width) }

// The smallest scale that's wide enough, and whose clear part can hold a whole image.
pub fn Shape.scale_to_hold(self, width: Side, height: Side) -> Scale {
  across = max(width, @min_width).ceil_div(@ratio.width)
  down = (100 * height).ceil_div((100 - @caption_percent) * @ratio.height)
  max(across, down)
}
