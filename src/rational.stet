// The rational numbers from 0 up, for claims to speak of. None of this is built into the program.

// Always in lowest terms, so equal numbers are `==`.
pub spec data Rational { top: Int, bottom: Int }

// The number top / bottom in lowest terms, by Euclid's algorithm. Anything over 0 counts as 0.
pub spec fn ratio(top: Int, bottom: Int) -> Rational {
  opaque

  decreases bottom
  claim result.top >= 0 and result.bottom > 0
  claim if result.top == 0 { result.bottom == 1 }
  claim if top >= 0 and bottom > 0 { result.top * bottom == top * result.bottom }

  if top < 0 or bottom <= 0 { return Rational { top: 0, bottom: 1 } }
  if top % bottom == 0 { return Rational { top: top / bottom, bottom: 1 } }
  inverse = ratio(bottom, top % bottom)
  Rational { top: top / bottom * inverse.top + inverse.bottom, bottom: inverse.top }
}

pub spec fn whole(number: Int) -> Rational { Rational { top: number, bottom: 1 } }

pub spec fn Rational.plus(self, other: Rational) -> Rational {
  opaque
  ratio(@top * other.bottom + other.top * @bottom, @bottom * other.bottom)
}

pub spec fn Rational.times(self, other: Rational) -> Rational {
  opaque
  ratio(@top * other.top, @bottom * other.bottom)
}

pub spec fn Rational.over(self, other: Rational) -> Rational {
  opaque
  ratio(@top * other.bottom, @bottom * other.top)
}

pub spec fn Rational.is_below(self, other: Rational) -> Bool {
  @top * other.bottom < other.top * @bottom
}

pub spec fn total(numbers: [Rational]) -> Rational {
  claim result.bottom > 0

  last = numbers.last() else return whole(0)
  total(numbers[..numbers.size - 1]).plus(last)
}

// The school rules hold for fractions that aren't in lowest terms too.

pub proof fn same_ratio(a: Int, b: Int, c: Int, d: Int) {
  require a >= 0, b > 0, c >= 0, d > 0, a * d == c * b
  claim ratio(a, b) == ratio(c, d)
  decreases b

  prove a / b == c / d

  if a % b != 0 { same_ratio(b, a % b, d, c % d) }
}

pub proof fn sum_of_ratios(a: Int, b: Int, c: Int, d: Int) {
  require a >= 0, b > 0, c >= 0, d > 0
  claim ratio(a, b).plus(ratio(c, d)) == ratio(a * d + c * b, b * d)

  x = ratio(a, b)
  y = ratio(c, d)
  same_ratio(x.top * y.bottom + y.top * x.bottom, x.bottom * y.bottom, a * d + c * b, b * d)
}

pub proof fn product_of_ratios(a: Int, b: Int, c: Int, d: Int) {
  require a >= 0, b > 0, c >= 0, d > 0
  claim ratio(a, b).times(ratio(c, d)) == ratio(a * c, b * d)

  x = ratio(a, b)
  y = ratio(c, d)
  same_ratio(x.top * y.top, x.bottom * y.bottom, a * c, b * d)
}

pub proof fn quotient_of_ratios(a: Int, b: Int, c: Int, d: Int) {
  require a >= 0, b > 0, c > 0, d > 0
  claim ratio(a, b).over(ratio(c, d)) == ratio(a * d, b * c)

  x = ratio(a, b)
  y = ratio(c, d)
  same_ratio(x.top * y.bottom, x.bottom * y.top, a * d, b * c)
}

pub proof fn order_of_ratios(a: Int, b: Int, c: Int, d: Int) {
  require a >= 0, b > 0, c >= 0, d > 0
  claim ratio(a, b).is_below(ratio(c, d)) == (a * d < c * b)
}

pub proof fn difference_of_ratios(a: Int, b: Int, c: Int, d: Int) {
  require a >= 0, b > 0, c >= 0, d > 0, a * d >= c * b
  claim ratio(c, d).plus(ratio(a * d - c * b, b * d)) == ratio(a, b)

  sum_of_ratios(c, d, a * d - c * b, b * d)
  same_ratio(c * (b * d) + (a * d - c * b) * d, d * (b * d), a, b)
}

// If 1 + threshold is load / other, then load / (1 + gain) < other just when gain > threshold.
pub proof fn speed_needed(load: Rational, other: Rational, threshold: Rational, gain: Rational) {
  require load.top >= 0, load.bottom > 0, other.top > 0, other.bottom > 0
  require threshold.top >= 0, threshold.bottom > 0, gain.top >= 0, gain.bottom > 0
  require whole(1).plus(threshold) == load.over(other)
  claim load.over(whole(1).plus(gain)).is_below(other) == threshold.is_below(gain)

  speed = whole(1).plus(gain)
  ratio_below(load.top * speed.bottom, load.bottom * speed.top, other)
  ratio_below(load.top * other.bottom, load.bottom * other.top, speed)
  order_of_ratios(
    threshold.bottom + threshold.top,
    threshold.bottom,
    gain.bottom + gain.top,
    gain.bottom,
  )
}

proof fn ratio_below(a: Int, b: Int, other: Rational) {
  require a >= 0, b > 0
  claim ratio(a, b).is_below(other) == (a * other.bottom < other.top * b)
}
