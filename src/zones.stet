// Sets of crops with a range for each edge, which the searches divide.
//
// A scale and a top left corner are enough to fix a crop, but the other edges have ranges too. So
// one cut can set apart the crops whose right edge is past some mark, for every size at once.
part cuts, proofs/zones

import ./bounds { Bounds }
import ./geometry { Coordinate, Rect, Side }
import ./margins { Margin }
import ./photos { Mark }
import ./rules { Goal, gives_room, shows }
import ./shapes {
  Crop, Edge, Placement, Scale, Shape, edges_grow, is_at_most, max_offset, max_scale, parts_grow,
}

// This includes both ends.
pub data Span { first: Coordinate, last: Coordinate } where first <= last

pub fn Span.has(self, value: Int) -> Bool { @first <= value <= @last }
pub fn Span.length(self) -> Int { @last - @first }

// The part that's from `low` to `high`, if there is any.
fn Span.within(self, low: Int, high: Int) -> Span? {
  first = max(@first, low)
  last = min(@last, high)
  if first <= last { Span { first, last } } else { none }
}

// Every crop whose scale and edges are each in their span. `line` is where the caption meets the
// clear part.
pub data Zone { scale: Span, left: Span, right: Span, top: Span, line: Span, bottom: Span }
  where 1 <= scale.first and scale.last <= max_scale,
    -max_offset <= left.first and left.last <= max_offset,
    -max_offset <= top.first and top.last <= max_offset

pub fn Zone.has(self, shape: Shape, at: Placement) -> Bool {
  crop = shape.crop(at)
  @scale.has(at.scale)
    and @left.has(crop.frame.left)
    and @right.has(crop.frame.right)
    and @top.has(crop.frame.top)
    and @line.has(line_of(crop, shape.caption_edge))
    and @bottom.has(crop.frame.bottom)
}

// This only goes by the scale, x and y. So it's true of all the zone's crops, and maybe of others.
pub spec fn Zone.is_in_range(self, at: Placement) -> Bool {
  @scale.has(at.scale) and @left.has(at.x) and @top.has(at.y)
}

pub spec fn Zone.has_one_placement(self) -> Bool {
  @scale.length() == 0 and @left.length() == 0 and @top.length() == 0
}

// Splitting makes this smaller, so a search ends.
pub spec fn Zone.extent(self) -> Int {
  @scale.length()
    + @left.length()
    + @right.length()
    + @top.length()
    + @line.length()
    + @bottom.length()
}

fn line_of(crop: Crop, caption_edge: Edge) -> Coordinate {
  if caption_edge is :top { crop.clear.top } else { crop.clear.bottom }
}

// Every crop whose scale, x and y are each from `first`'s to `last`'s.
pub fn Zone.new(first: Placement, last: Placement, shape: Shape) -> Zone {
  require is_at_most(first, last)
  claim result.scale == Span { first: first.scale, last: last.scale }
  claim result.left == Span { first: first.x, last: last.x }
  claim result.top == Span { first: first.y, last: last.y }
  claim every at: Placement { result.has(shape, at) == result.is_in_range(at) } by {
    if result.is_in_range(at) {
      edges_grow(shape, first, at)
      edges_grow(shape, at, last)
    }
  }

  least = shape.crop(first)
  most = shape.crop(last)
  proof edges_grow(shape, first, last)
  Zone {
    scale: Span { first: first.scale, last: last.scale },
    left: Span { first: least.frame.left, last: most.frame.left },
    right: Span { first: least.frame.right, last: most.frame.right },
    top: Span { first: least.frame.top, last: most.frame.top },
    line: Span {
      first: line_of(least, shape.caption_edge),
      last: line_of(most, shape.caption_edge),
    },
    bottom: Span { first: least.frame.bottom, last: most.frame.bottom },
  }
}

pub fn Zone.bounds(self, shape: Shape) -> Bounds {
  claim every at: Placement {
    if @has(shape, at) { result.hold_for(shape.crop(at)) }
  }

  outer = Rect { left: @left.first, top: @top.first, right: @right.last, bottom: @bottom.last }
  inner = Rect { left: @left.last, top: @top.last, right: @right.first, bottom: @bottom.first }
  match shape.caption_edge {
    :top => Bounds { outer: Crop(outer, @line.first, :top), inner: Crop(inner, @line.last, :top) }
    :bottom => Bounds {
      outer: Crop(outer, @line.last, :bottom),
      inner: Crop(inner, @line.first, :bottom),
    }
  }
}

// The same crops, with each span trimmed to what the others allow, or none if it's plain that there
// are no such crops. In a zone of one size, that leaves just the positions that it has.
pub fn Zone.narrowed(self, shape: Shape) -> Zone? {
  claim if result is some(zone) {
    zone.extent() <= @extent() and zone.scale.last <= @scale.last
  }

  claim every at: Placement {
    @has(shape, at) == (result is some(zone) and zone.has(shape, at))
  }

  wide_enough = try scales_between(@scale, @left, @right, shape.ratio.width)
  scale = try scales_between(wide_enough, @top, @bottom, shape.ratio.height)
  prove every at: Placement {
    if @has(shape, at) { scale.has(at.scale) }
  }

  Zone { ..self, scale }.with_edges_narrowed(shape)
}

fn Zone.with_edges_narrowed(self, shape: Shape) -> Zone? {
  claim if result is some(zone) { zone.extent() <= @extent() and zone.scale == @scale }
  claim every at: Placement {
    @has(shape, at) == (result is some(zone) and zone.has(shape, at))
  }

  least = gaps_at(shape, @scale.first)
  most = gaps_at(shape, @scale.last)
  prove every at: Placement {
    if @has(shape, at) {
      are_between(gaps_of(shape.crop(at), shape.caption_edge), least, most)
    }
  } by {
    gaps_grow(shape, @scale.first, at, @scale.last)
  }

  (left, right) = try kept_apart(@left, @right, least.across, most.across)
  (upper_top, upper_line) = try kept_apart(@top, @line, least.above_line, most.above_line)
  (line, lower_bottom) = try kept_apart(upper_line, @bottom, least.below_line, most.below_line)
  (top, bottom) = try kept_apart(upper_top, lower_bottom, least.down(), most.down())
  Zone { scale: @scale, left, right, top, line, bottom }
}

// The distances between a crop's edges.
data Gaps { across: Int, above_line: Int, below_line: Int }

fn Gaps.down(self) -> Int { @above_line + @below_line }

fn gaps_of(crop: Crop, caption_edge: Edge) -> Gaps {
  line = line_of(crop, caption_edge)
  Gaps {
    across: crop.frame.width(),
    above_line: line - crop.frame.top,
    below_line: crop.frame.bottom - line,
  }
}

fn gaps_at(shape: Shape, scale: Scale) -> Gaps {
  gaps_of(shape.crop(Placement { scale, x: 0, y: 0 }), shape.caption_edge)
}

// The scales at which a side can reach from `start` to `end`, if it grows by `step` at each.
fn scales_between(scale: Span, start: Span, end: Span, step: Side) -> Span? {
  scale.within((end.first - start.last).ceil_div(step), (end.last - start.first).floor_div(step))
}

// Trims two edges' spans, given that the second edge is from `least` to `most` past the first.
fn kept_apart(start: Span, end: Span, least: Int, most: Int) -> (Span, Span)? {
  (
    try start.within(end.first - most, end.last - least),
    try end.within(start.first + least, start.last + most),
  )
}
