part of shapes

spec fn are_coprime(p: Int, q: Int) -> Bool {
  every d in 2..=max_side { p % d != 0 or q % d != 0 }
}

proof fn lowest_terms(width: Side, height: Side, divisor: Int, p: Side, q: Side) {
  require divisor == width.gcd(height), width == divisor * p, height == divisor * q

  claim are_coprime(p, q)
  claim p.gcd(q) == 1

  prove every d in 2..=max_side {
    if p % d == 0 { q % d != 0 }
  } by {
    if q % d == 0 {
      divides(divisor * d, p / d, width)
      divides(divisor * d, q / d, height)
    }
  }
}

proof fn divides(d: Int, times: Int, n: Int) {
  require d > 0, n == d * times

  claim n % d == 0 and n / d == times
}

// This follows Euclid's algorithm, taking the smaller term from the larger until both are 1.
proof fn is_multiple(p: Side, q: Side, w: Int, h: Int) {
  require are_coprime(p, q), w * q == h * p
  decreases (p + q, q)

  claim w % p == 0 and h % q == 0 and w / p == h / q

  if p == q {
    divides(p, 1, p)
  } else if p > q {
    is_multiple(p - q, q, w - h, h)
  } else {
    is_multiple(q, p, h, w)
  }
}
