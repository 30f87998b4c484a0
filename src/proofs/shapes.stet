part of shapes

// No size in whole pixels has these proportions, other than a multiple of them.
pub proof fn only_multiples_match(ratio: Ratio, width: Int, height: Int) {
  require width * ratio.height == height * ratio.width

  spec scale = width / ratio.width
  claim width == ratio.width * scale and height == ratio.height * scale

  // This only holds because a Ratio is in its lowest terms.
  lowest_terms(ratio.width, ratio.height, 1, ratio.width, ratio.height)
  is_multiple(ratio.width, ratio.height, width, height)
}

// Each edge of a crop moves right or down as its scale, x or y grows.
pub proof fn edges_grow(shape: Shape, a: Placement, b: Placement) {
  require is_at_most(a, b)

  claim edges_are_at_most(shape.crop(a).frame, shape.crop(b).frame)
  claim edges_are_at_most(shape.crop(a).clear, shape.crop(b).clear)
}

// Neither the caption nor the clear part gets shorter as the scale grows, in spite of rounding.
pub proof fn parts_grow(shape: Shape, a: Placement, b: Placement) {
  require a.scale <= b.scale

  claim shape.crop(a).caption.height() <= shape.crop(b).caption.height()
  claim shape.crop(a).clear.height() <= shape.crop(b).clear.height()

  prove shape.height(a.scale) <= shape.height(b.scale)
}

pub spec fn edges_are_at_most(a: Rect, b: Rect) -> Bool {
  a.left <= b.left and a.top <= b.top and a.right <= b.right and a.bottom <= b.bottom
}

spec fn are_coprime(p: Int, q: Int) -> Bool {
  every d in 2..=max_side { p % d != 0 or q % d != 0 }
}

proof fn lowest_terms(width: Side, height: Side, divisor: Int, p: Side, q: Side) {
  require divisor == width.gcd(height), width == divisor * p, height == divisor * q

  claim are_coprime(p, q)
  claim p.gcd(q) == 1

  prove every d in 2..=max_side {
    if p % d == 0 { q % d != 0 }
  } by {
    if q % d == 0 {
      divides(divisor * d, p / d, width)
      divides(divisor * d, q / d, height)
    }
  }
}

proof fn divides(d: Int, times: Int, n: Int) {
  require d > 0, n == d * times

  claim n % d == 0 and n / d == times
}

// This follows Euclid's algorithm, taking the smaller term from the larger until both are 1.
proof fn is_multiple(p: Side, q: Side, w: Int, h: Int) {
  require are_coprime(p, q), w * q == h * p
  decreases (p + q, q)

  claim w % p == 0 and h % q == 0 and w / p == h / q

  if p == q {
    divides(p, 1, p)
  } else if p > q {
    is_multiple(p - q, q, w - h, h)
  } else {
    is_multiple(q, p, h, w)
  }
}
