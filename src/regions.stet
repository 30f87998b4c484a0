// Ranges of crop sizes and positions, and what can be said about all of their crops at once.
import ./geometry { Rect }
import ./photos { Mark }
import ./rules { keeps, shows }
import ./shapes { Crop, Offset, Placement, Scale, Shape, edges_grow, is_at_most }

// Every placement whose scale, x and y are each from `first`'s to `last`'s.
pub data Region { first: Placement, last: Placement } where is_at_most(first, last)

pub spec fn Region.has(self, at: Placement) -> Bool {
  is_at_most(@first, at) and is_at_most(at, @last)
}

// How far apart the first and last placements are. Splitting makes this smaller, so a search ends.
pub spec fn Region.extent(self) -> Int {
  (@last.scale - @first.scale) + (@last.x - @first.x) + (@last.y - @first.y)
}

// Each edge of a crop moves right or down as its scale, x or y grows. So the edges of every crop in
// a region lie between those of its first and its last.
pub data Bounds {
  outer: Crop,  // This contains every crop, so no crop keeps or shows what it doesn't.
  inner: Crop,  // Every crop keeps and shows what this does. Its edges may have crossed.
}

pub fn Region.bounds(self, shape: Shape) -> Bounds {
  first = shape.crop(@first)
  last = shape.crop(@last)
  Bounds { outer: crop_between(first, last), inner: crop_between(last, first) }
}

fn crop_between(start: Crop, end: Crop) -> Crop {
  Crop {
    frame: rect_between(start.frame, end.frame),
    caption: rect_between(start.caption, end.caption),
    clear: rect_between(start.clear, end.clear),
  }
}

fn rect_between(start: Rect, end: Rect) -> Rect {
  Rect { left: start.left, top: start.top, right: end.right, bottom: end.bottom }
}

// Whether each crop either keeps this mark or harms it.
pub fn Bounds.has_to_keep(self, mark: Mark) -> Bool {
  match mark.kind {
    :required => true
    :optional => shows(@inner, mark)
    :blemish => false
  }
}

pub fn Bounds.always_harms(self, mark: Mark) -> Bool {
  @has_to_keep(mark) and not keeps(@outer, mark)
}

pub fn Bounds.may_harm(self, mark: Mark) -> Bool {
  match mark.kind {
    :required => not keeps(@inner, mark)
    :optional => shows(@outer, mark) and not keeps(@inner, mark)
    :blemish => false
  }
}

pub fn Bounds.is_always_padded(self, image: Rect) -> Bool { not image.contains(@inner.frame) }

pub fn Bounds.best_worth(self, mark: Mark) -> Int {
  match mark.kind {
    :required => 0
    :optional => if keeps(@outer, mark) { mark.weight } else { 0 }
    :blemish => if shows(@inner, mark) { -mark.weight } else { 0 }
  }
}

// Whether this crop lies between the inner bound and the outer one.
pub spec fn Bounds.hold_for(self, crop: Crop) -> Bool {
  @outer.frame.contains(crop.frame)
    and @outer.clear.contains(crop.clear)
    and crop.frame.contains(@inner.frame)
    and crop.clear.contains(@inner.clear)
}

pub proof fn bounds_hold(region: Region, shape: Shape, at: Placement) {
  require region.has(at)

  claim region.bounds(shape).hold_for(shape.crop(at))

  edges_grow(shape, region.first, at)
  edges_grow(shape, at, region.last)
}

// Where to divide a region. The first part ends at this value.
type Cut = scale(Scale) | x(Offset) | y(Offset)

// Divides a region in two, unless it's a single crop. Dividing again and again leads to ranges of
// positions, for one size, in which each of these marks is wholly in or wholly out.
pub fn Region.split(self, shape: Shape, image: Rect, marks: [Mark]) -> (Region, Region)? {
  claim (result is none) == (@first == @last)
  claim if result is some((before, after)) {
    every at: Placement { @has(at) == (before.has(at) or after.has(at)) }
  }

  claim if result is some((before, after)) {
    before.extent() < @extent() and after.extent() < @extent()
  }

  (end, start) = match try @choose_cut(shape, image, marks) {
    :scale(scale) => (Placement { ..@last, scale }, Placement { ..@first, scale: scale + 1 })
    :x(x) => (Placement { ..@last, x }, Placement { ..@first, x: x + 1 })
    :y(y) => (Placement { ..@last, y }, Placement { ..@first, y: y + 1 })
  }

  (Region { first: @first, last: end }, Region { first: start, last: @last })
}

// Any cut gives the right answer, and this choice is only for speed. Positions are cut where an
// edge of the crop crosses an edge of a mark or of the image, since nothing changes in between. Of
// the ranges that are worth cutting, it takes the longest.
fn Region.choose_cut(self, shape: Shape, image: Rect, marks: [Mark]) -> Cut? {
  Bounds { outer, inner } = @bounds(shape)
  var across = Crossings { low: @first.x, high: @last.x }
  var down = Crossings { low: @first.y, high: @last.y }
  if not image.contains(outer.frame) {
    across.add(outer.frame.left, inner.frame.left, image.left - 1)
    across.add(inner.frame.right, outer.frame.right, image.right)
    down.add(outer.frame.top, inner.frame.top, image.top - 1)
    down.add(inner.frame.bottom, outer.frame.bottom, image.bottom)
  }

  for mark in marks {
    rect = mark.rect
    if mark.kind is not :blemish and keeps(outer, mark) and not keeps(inner, mark) {
      across.add(outer.clear.left, inner.clear.left, rect.left)
      across.add(inner.clear.right, outer.clear.right, rect.right - 1)
      down.add(outer.clear.top, inner.clear.top, rect.top)
      down.add(inner.clear.bottom, outer.clear.bottom, rect.bottom - 1)
    }

    if mark.kind is not :required and shows(outer, mark) and not shows(inner, mark) {
      across.add(outer.frame.left, inner.frame.left, rect.right - 1)
      across.add(inner.frame.right, outer.frame.right, rect.left)
      down.add(outer.frame.top, inner.frame.top, rect.bottom - 1)
      down.add(inner.frame.bottom, outer.frame.bottom, rect.top)
    }
  }

  // One step of scale moves the right edge by ratio.width, and the bottom edge by ratio.height.
  scales = @last.scale - @first.scale
  steps_across = across.span().ceil_div(shape.ratio.width)
  steps_down = down.span().ceil_div(shape.ratio.height)
  if across.best is some(x) and steps_across > scales and steps_across >= steps_down {
    return :x(x)
  }

  if down.best is some(y) and steps_down > scales { return :y(y) }
  if @first.scale < @last.scale { return :scale((@first.scale + @last.scale) / 2) }
  if @first.x < @last.x { return :x((@first.x + @last.x).floor_div(2)) }
  if @first.y < @last.y { return :y((@first.y + @last.y).floor_div(2)) }
  none
}

// Finds the crossing that's nearest the middle of the positions low..=high, along one axis.
type Crossings { low: Offset, high: Offset, best: Offset? = none }

// An edge of the crop runs from `near` to `far` over the region, and it matters whether that edge
// is past `line`. The smallest and the largest crops pass it at different positions.
fn Crossings.add(edit self, near: Int, far: Int, line: Int) {
  if not near <= line < far { return }
  @consider(@low + (line - near))
  @consider(@high - (far - line))
}

fn Crossings.consider(edit self, position: Int) {
  if not @low <= position < @high { return }
  if @best is some(best) and @off_middle(best) <= @off_middle(position) { return }
  @best = position
}

fn Crossings.off_middle(self, position: Int) -> Int { (2 * position + 1 - @low - @high).abs() }

// This is 0 if there's no crossing, as the range is then not worth cutting.
fn Crossings.span(self) -> Int {
  if @best is none { 0 } else { @high - @low }
}
