// Where the searches cut a zone. Any cut leads to the best crop, so the choice is for speed. But it
// can change which crop is found first, and so which of several fair sets of subjects is blamed.
part of zones

// Divides a zone in two, unless it has only one size and position.
pub fn Zone.split(self, shape: Shape, image: Rect, marks: [Mark], goal: Goal) -> (Zone, Zone)? {
  claim if result is none { @has_one_placement() }
  claim if result is some((before, after)) {
    every at: Placement {
      @has(shape, at) == (before.has(shape, at) or after.has(shape, at))
    }
  }

  claim if result is some((before, after)) {
    [before, after].all(part => part.extent() < @extent() and part.scale.last <= @scale.last)
  }

  (field, end) = try @choose_cut(shape, image, marks, goal)
  span = @span(field)
  (
    @with_span(field, Span { ..span, last: end }),
    @with_span(field, Span { ..span, first: end + 1 }),
  )
}

type Field = scale | left | right | top | line | bottom

fn Zone.span(self, field: Field) -> Span {
  match field {
    :scale => @scale
    :left => @left
    :right => @right
    :top => @top
    :line => @line
    :bottom => @bottom
  }
}

fn Zone.with_span(self, field: Field, span: Span) -> Zone {
  proved require @span(field).has(span.first) and @span(field).has(span.last)

  match field {
    :scale => Zone { ..self, scale: span }
    :left => Zone { ..self, left: span }
    :right => Zone { ..self, right: span }
    :top => Zone { ..self, top: span }
    :line => Zone { ..self, line: span }
    :bottom => Zone { ..self, bottom: span }
  }
}

// Which span to divide, and where its first part ends. It takes the edge that crosses the most
// edges of marks, of their surrounds and of the image. Sizes are only halved once there are none,
// when each mark is in every crop or in none.
fn Zone.choose_cut(
  self,
  shape: Shape,
  image: Rect,
  marks: [Mark],
  goal: Goal,
) -> (Field, Coordinate)? {
  claim if result is some((field, end)) {
    @span(field).first <= end < @span(field).last
  } else {
    @has_one_placement()
  }

  busiest = @survey(shape, image, marks, goal).busiest()
  if busiest.best is some(end) { return (busiest.field, end) }

  field = try [Field.scale, :left, :top].first_where(each => @span(each).length() > 0)
  (field, (@span(field).first + @span(field).last).floor_div(2))
}

// Gathers the cuts that would help to settle whether the zone's crops are padded, give a subject
// its room or show a mark.
//
// Until extra padding is ruled out, no cut may make a part need more of it than the subjects that
// it keeps do. A part's smallest size is then its fullest, but for the caption's rounding, and its
// hope is near enough to drop many sizes at once. A part that's held out in the padding can have
// much the same share at every size, just short of its hope, so that each size has to be tried.
inline fn Zone.survey(self, shape: Shape, image: Rect, marks: [Mark], goal: Goal) -> Survey {
  var survey = Survey(self)
  may_cut_anywhere = goal.rules_out_extra_padding()
  if may_cut_anywhere { survey.add_image(image) }

  bounds = @bounds(shape)
  Bounds { outer, inner } = bounds
  margin = Margin { percent: shape.min_margin_percent, image }
  for index, mark in marks {
    // So the counts can't overflow.
    invariant survey.counts_at_most(2 * index + 1)

    if mark.kind is not :blemish
        and gives_room(outer, mark, margin)
        and not gives_room(inner, mark, margin) {
      surround = margin.surround(mark)
      survey.add_surround(surround, shape.caption_edge)
      if may_cut_anywhere or bounds.has_to_keep(mark) {
        survey.add_caption_line(surround, shape.caption_edge)
      }
    }

    if mark.kind is not :required and shows(outer, mark) and not shows(inner, mark) {
      survey.add_mark(mark.rect)
    }
  }

  survey
}

// The crossings of each edge of a zone's crops. A crowd takes a few percent more work unless the
// functions that make and use this are inline.
type Survey {
  left: Crossings,
  right: Crossings,
  top: Crossings,
  bottom: Crossings,
  line: Crossings,
}

inline fn Survey.new(zone: Zone) -> Survey {
  Survey {
    left: zone.crossings(:left),
    right: zone.crossings(:right),
    top: zone.crossings(:top),
    bottom: zone.crossings(:bottom),
    line: zone.crossings(:line),
  }
}

// A frame has no padding if all of these hold.
inline fn Survey.add_image(edit self, image: Rect) {
  @left.add_at_least(image.left)
  @right.add_at_most(image.right)
  @top.add_at_least(image.top)
  @bottom.add_at_most(image.bottom)
}

// A surround is in the clear part if all of these hold, and the caption's line is past it.
inline fn Survey.add_surround(edit self, surround: Rect, caption_edge: Edge) {
  @left.add_at_most(surround.left)
  @right.add_at_least(surround.right)
  match caption_edge {
    :top => @bottom.add_at_least(surround.bottom)
    :bottom => @top.add_at_most(surround.top)
  }
}

inline fn Survey.add_caption_line(edit self, surround: Rect, caption_edge: Edge) {
  match caption_edge {
    :top => @line.add_at_most(surround.top)
    :bottom => @line.add_at_least(surround.bottom)
  }
}

// A mark is outside the frame if any of these holds.
inline fn Survey.add_mark(edit self, rect: Rect) {
  @left.add_at_least(rect.right)
  @right.add_at_most(rect.left)
  @top.add_at_least(rect.bottom)
  @bottom.add_at_most(rect.top)
}

spec fn Survey.counts_at_most(self, most: Int) -> Bool {
  [@left, @right, @top, @bottom, @line].all(each => each.count <= most)
}

inline fn Survey.busiest(self) -> Crossings {
  [@left, @right, @top, @bottom, @line].max_by(each => each.count) else never
}

// Counts the places in a span where something changes, and finds the one that's nearest its middle.
// A cut there ends the first part at `best`, and starts the second just after it.
type Crossings { field: Field, span: Span, count: Size = 0, best: Coordinate? = none }
  where if best is some(end) { span.first <= end < span.last }

fn Zone.crossings(self, field: Field) -> Crossings { Crossings { field, span: @span(field) } }

// It matters whether the edge is at most `limit`, so that would end the first part. This and the
// next are inline so that the prover sees the survey's limit on the count.
inline fn Crossings.add_at_most(edit self, limit: Coordinate) { @add(limit) }

// It matters whether the edge is at least `limit`, so that would start the second part.
inline fn Crossings.add_at_least(edit self, limit: Coordinate) { @add(limit - 1) }

fn Crossings.add(edit self, end: Int) {
  if not @span.first <= end < @span.last { return }
  @count += 1
  if @best is some(best) and @off_middle(best) <= @off_middle(end) { return }
  @best = end
}

// This is in half pixels, since a cut falls midway between `end` and the position after it.
fn Crossings.off_middle(self, end: Coordinate) -> Int {
  (2 * end + 1 - @span.first - @span.last).abs()
}
