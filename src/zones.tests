import ./shapes { Ratio }

const image = Rect.at(0, 0, 100, 100)
const square = Shape { ratio: Ratio(1, 1), caption_percent: 10 }

fn span(first: Int, last: Int) -> Span { Span { first, last } }

fn squares(scale: Span, x: Span, y: Span) -> Zone {
  first = Placement { scale: scale.first, x: x.first, y: y.first }
  Zone(first, Placement { scale: scale.last, x: x.last, y: y.last }, square)
}

// Splits as far as the search would, and lists the ranges of x in which the mark is unharmed.
fn safe_ranges(within: Zone, mark: Mark, percent: Int = 0) -> List<(Int, Int)> {
  zone = within.narrowed(square) else return []
  bounds = zone.bounds(square)
  margin = Margin { percent, image }
  if bounds.always_harms(mark, margin) { return [] }
  if not bounds.may_harm(mark, margin) { return [(zone.left.first, zone.left.last)] }

  shape = Shape { ..square, min_margin_percent: percent }
  (before, after) =
    zone.split(shape, image, [mark], :no_extra_padding) else panic("one crop is never in doubt")
  safe_ranges(before, mark, percent) + safe_ranges(after, mark, percent)
}

test "one size splits into the ranges where a subject is wholly out, in and out again" {
  dog = Mark { name: "dog", kind: :optional, rect: Rect.at(40, 5, 10, 10) }
  zone = squares(span(30, 30), span(0, 70), span(0, 0))
  expect safe_ranges(zone, dog) == [(0, 10), (20, 40), (50, 70)]
}

test "a margin narrows the range where a subject is in, and not those where it's out" {
  dog = Mark { name: "dog", kind: :optional, rect: Rect.at(40, 5, 10, 10) }
  zone = squares(span(30, 30), span(0, 70), span(0, 0))
  expect safe_ranges(zone, dog, percent: 30) == [(0, 10), (23, 37), (50, 70)]
}

test "the bounds take in the caption of the smallest and the largest crop" {
  bounds = squares(span(20, 40), span(0, 5), span(1, 3)).bounds(square)
  expect bounds.outer.clear == Rect { left: 0, top: 1, right: 45, bottom: 39 }
  expect bounds.inner.clear == Rect { left: 5, top: 3, right: 20, bottom: 19 }
}

test "one cut at the right edge decides a mark for every size" {
  pole = Mark { name: "pole", kind: :blemish, rect: Rect.at(50, 0, 1, 100) }
  zone = squares(span(10, 40), span(0, 40), span(0, 0))
  expect zone.split(square, image, [pole], :no_extra_padding)
    == (Zone { ..zone, right: span(10, 50) }, Zone { ..zone, right: span(51, 80) })
}

test "sizes are halved when no mark is in doubt" {
  zone = squares(span(10, 19), span(0, 50), span(0, 50))
  expect zone.split(square, image, [], :no_extra_padding)
    == (Zone { ..zone, scale: span(10, 14) }, Zone { ..zone, scale: span(15, 19) })
}

test "a zone is only cut at the image's edge once extra padding is ruled out" {
  zone = squares(span(10, 19), span(-5, 50), span(0, 50))
  expect zone.split(square, image, [], :no_extra_padding)
    == (Zone { ..zone, left: span(-5, -1) }, Zone { ..zone, left: span(0, 50) })
  expect zone.split(square, image, [], :any_padding)
    == (Zone { ..zone, scale: span(10, 14) }, Zone { ..zone, scale: span(15, 19) })
}

test "a single crop can't be split" {
  expect squares(span(10, 10), span(5, 5), span(5, 5)).split(square, image, [], :no_extra_padding)
    is none
}

test "narrowing a zone of one size leaves just its positions" {
  zone = squares(span(20, 20), span(0, 50), span(0, 50))
  narrow = Zone { ..zone, right: span(30, 35), line: span(25, 68), bottom: span(20, 40) }.narrowed(
    square
  ) else panic("it has crops")
  expect (narrow.left, narrow.top) == (span(10, 15), span(7, 20))
}

test "narrowing drops the sizes that can't reach from edge to edge" {
  zone = squares(span(1, 90), span(0, 5), span(0, 5))
  expect Zone { ..zone, right: span(30, 35) }.narrowed(square)?.scale == span(25, 35)
  expect Zone { ..zone, right: span(30, 35), bottom: span(50, 60) }.narrowed(square) is none
}
