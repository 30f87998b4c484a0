// Sets of crops with a range for each edge, which the searches divide.
//
// A Region only has ranges for the left and top edges. It can't hold just the crops whose right
// edge is past some line, since their x differs for each size. So where marks' edges are close
// together, it has to be divided into single sizes. A zone is divided at the line itself.
part cuts, proofs/zones

import ./geometry { Coordinate, Rect, Side }
import ./margins { Margin }
import ./photos { Mark }
import ./regions { Bounds, Region }
import ./rules { Goal, gives_room, shows }
import ./shapes {
  Crop, Edge, Placement, Scale, Shape, edges_grow, max_offset, max_scale, parts_grow,
}

// This includes both ends.
pub data Span { first: Coordinate, last: Coordinate } where first <= last

pub fn Span.has(self, value: Int) -> Bool { @first <= value <= @last }
pub fn Span.length(self) -> Int { @last - @first }

// The part that's from `low` to `high`, if there is any.
fn Span.within(self, low: Int, high: Int) -> Span? {
  first = max(@first, low)
  last = min(@last, high)
  if first <= last { Span { first, last } } else { none }
}

// Every crop whose scale and edges are each in their span. `line` is where the caption meets the
// clear part.
pub data Zone { scale: Span, left: Span, right: Span, top: Span, line: Span, bottom: Span }
  where 1 <= scale.first and scale.last <= max_scale,
    -max_offset <= left.first and left.last <= max_offset,
    -max_offset <= top.first and top.last <= max_offset

pub fn Zone.has(self, shape: Shape, at: Placement) -> Bool {
  crop = shape.crop(at)
  @scale.has(at.scale)
    and @left.has(crop.frame.left)
    and @right.has(crop.frame.right)
    and @top.has(crop.frame.top)
    and @line.has(line_of(crop, shape.caption_edge))
    and @bottom.has(crop.frame.bottom)
}

// Splitting makes this smaller, so a search ends.
pub spec fn Zone.extent(self) -> Int {
  @scale.length()
    + @left.length()
    + @right.length()
    + @top.length()
    + @line.length()
    + @bottom.length()
}

fn line_of(crop: Crop, caption_edge: Edge) -> Coordinate {
  if caption_edge is :top { crop.clear.top } else { crop.clear.bottom }
}

pub fn Zone.new(region: Region, shape: Shape) -> Zone {
  claim result.region() == region
  claim every at: Placement { result.has(shape, at) == region.has(at) } by {
    if region.has(at) {
      edges_grow(shape, region.first, at)
      edges_grow(shape, at, region.last)
    }
  }

  first = shape.crop(region.first)
  last = shape.crop(region.last)
  proof edges_grow(shape, region.first, region.last)
  Zone {
    scale: Span { first: region.first.scale, last: region.last.scale },
    left: Span { first: first.frame.left, last: last.frame.left },
    right: Span { first: first.frame.right, last: last.frame.right },
    top: Span { first: first.frame.top, last: last.frame.top },
    line: Span {
      first: line_of(first, shape.caption_edge),
      last: line_of(last, shape.caption_edge),
    },
    bottom: Span { first: first.frame.bottom, last: last.frame.bottom },
  }
}

// This has all of the zone's crops, and may have others.
pub fn Zone.region(self) -> Region {
  Region {
    first: Placement { scale: @scale.first, x: @left.first, y: @top.first },
    last: Placement { scale: @scale.last, x: @left.last, y: @top.last },
  }
}

pub fn Zone.bounds(self, shape: Shape) -> Bounds {
  claim every at: Placement {
    if @has(shape, at) { result.hold_for(shape.crop(at)) }
  }

  outer = Rect { left: @left.first, top: @top.first, right: @right.last, bottom: @bottom.last }
  inner = Rect { left: @left.last, top: @top.last, right: @right.first, bottom: @bottom.first }
  match shape.caption_edge {
    :top => Bounds { outer: Crop(outer, @line.first, :top), inner: Crop(inner, @line.last, :top) }
    :bottom => Bounds {
      outer: Crop(outer, @line.last, :bottom),
      inner: Crop(inner, @line.first, :bottom),
    }
  }
}

// The same crops, with each span trimmed to what the others allow, or none if it's plain that there
// are no such crops. In a zone of one size, that leaves just the positions that it has.
pub fn Zone.narrowed(self, shape: Shape) -> Zone? {
  claim if result is some(zone) {
    zone.extent() <= @extent() and zone.scale.last <= @scale.last
  }

  claim every at: Placement {
    @has(shape, at) == (result is some(zone) and zone.has(shape, at))
  }

  wide_enough = try scales_between(@scale, @left, @right, shape.ratio.width)
  scale = try scales_between(wide_enough, @top, @bottom, shape.ratio.height)
  prove every at: Placement {
    if @has(shape, at) { scale.has(at.scale) }
  }

  Zone { ..self, scale }.with_edges_narrowed(shape)
}

fn Zone.with_edges_narrowed(self, shape: Shape) -> Zone? {
  claim if result is some(zone) { zone.extent() <= @extent() and zone.scale == @scale }
  claim every at: Placement {
    @has(shape, at) == (result is some(zone) and zone.has(shape, at))
  }

  least = gaps_at(shape, @scale.first)
  most = gaps_at(shape, @scale.last)
  prove every at: Placement {
    if @has(shape, at) {
      are_between(gaps_of(shape.crop(at), shape.caption_edge), least, most)
    }
  } by {
    gaps_grow(shape, @scale.first, at, @scale.last)
  }

  (left, right) = try kept_apart(@left, @right, least.across, most.across)
  (upper_top, upper_line) = try kept_apart(@top, @line, least.above_line, most.above_line)
  (line, lower_bottom) = try kept_apart(upper_line, @bottom, least.below_line, most.below_line)
  (top, bottom) = try kept_apart(upper_top, lower_bottom, least.down(), most.down())
  Zone { scale: @scale, left, right, top, line, bottom }
}

// The distances between a crop's edges.
data Gaps { across: Int, above_line: Int, below_line: Int }

fn Gaps.down(self) -> Int { @above_line + @below_line }

fn gaps_of(crop: Crop, caption_edge: Edge) -> Gaps {
  line = line_of(crop, caption_edge)
  Gaps {
    across: crop.frame.width(),
    above_line: line - crop.frame.top,
    below_line: crop.frame.bottom - line,
  }
}

fn gaps_at(shape: Shape, scale: Scale) -> Gaps {
  gaps_of(shape.crop(Placement { scale, x: 0, y: 0 }), shape.caption_edge)
}

// The scales at which a side can reach from `start` to `end`, if it grows by `step` at each.
fn scales_between(scale: Span, start: Span, end: Span, step: Side) -> Span? {
  scale.within((end.first - start.last).ceil_div(step), (end.last - start.first).floor_div(step))
}

// Trims two edges' spans, given that the second edge is from `least` to `most` past the first.
fn kept_apart(start: Span, end: Span, least: Int, most: Int) -> (Span, Span)? {
  (
    try start.within(end.first - most, end.last - least),
    try end.within(start.first + least, start.last + most),
  )
}
