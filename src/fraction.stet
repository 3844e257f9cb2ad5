// Exact fractions that are never negative. Visit rates and loads use them, because a load of
// exactly 100% has to be refused, and a float could put it just below.
import big { Nat }
import ./rational { Rational, ratio, whole }

// Always in lowest terms, so `==` compares values.
pub type Fraction { pub readonly numerator: Nat, pub readonly denominator: Nat }
  where not denominator.is_zero()

pub spec fn Fraction.value(self) -> Rational { ratio(@top(), @bottom()) }

spec fn Fraction.top(self) -> Int { @numerator.value() }
spec fn Fraction.bottom(self) -> Int { @denominator.value() }

fn divide_exactly(number: Nat, divisor: Nat) -> Nat {
  claim divisor.value() > 0 and result.value() * divisor.value() == number.value()

  division = number.div_rem(divisor) else panic("a common divisor isn't 0")
  if not division.remainder.is_zero() { panic("a common divisor leaves no remainder") }
  division.quotient
}

fn reduced(top: Nat, bottom: Nat) -> Fraction {
  require not bottom.is_zero()
  claim result.value() == ratio(top.value(), bottom.value())

  common = top.gcd(bottom)
  numerator = divide_exactly(top, common)
  denominator = divide_exactly(bottom, common)
  proof rational.same_ratio(numerator.value(), denominator.value(), top.value(), bottom.value())
  Fraction { numerator, denominator }
}

pub fn Fraction.new(top: Int, bottom: Int = 1) -> Fraction {
  require top >= 0, bottom > 0
  claim result.value() == ratio(top, bottom)

  reduced(Nat.from_u64(u64(top)), Nat.from_u64(u64(bottom)))
}

// Reads plain digits with an optional point, such as "12" or "0.75".
pub fn Fraction.read(text: Str) -> Fraction? {
  (whole, after_point) = text.cut('.')
  decimals = after_point else ""
  digits = try Nat.parse_decimal("{whole}{decimals}")
  reduced(digits, Nat.from_u64(10).pow(decimals.size))
}

pub fn Fraction.is_zero(self) -> Bool {
  claim result == (@value() == whole(0))

  @numerator.is_zero()
}

pub fn Fraction.is_below(self, other: Fraction) -> Bool {
  claim result == @value().is_below(other.value())

  proof rational.order_of_ratios(@top(), @bottom(), other.top(), other.bottom())
  @numerator.mul(other.denominator).compare(other.numerator.mul(@denominator)) < 0
}

pub proof fn tie_is_equal(a: Fraction, b: Fraction) {
  require not a.value().is_below(b.value()), not b.value().is_below(a.value())
  claim a.value() == b.value()

  rational.order_of_ratios(a.top(), a.bottom(), b.top(), b.bottom())
  rational.same_ratio(a.top(), a.bottom(), b.top(), b.bottom())
}

pub fn Fraction.add(self, other: Fraction) -> Fraction {
  claim result.value() == @value().plus(other.value())

  proof rational.sum_of_ratios(@top(), @bottom(), other.top(), other.bottom())
  top = @numerator.mul(other.denominator).add(other.numerator.mul(@denominator))
  reduced(top, @denominator.mul(other.denominator))
}

pub proof fn adding_zero(number: Fraction) {
  claim number.value().plus(whole(0)) == number.value()

  rational.sum_of_ratios(number.top(), number.bottom(), 0, 1)
}

// Returns none if `other` is the larger.
pub fn Fraction.checked_sub(self, other: Fraction) -> Fraction? {
  claim (result is none) == @value().is_below(other.value())
  claim if result is some(rest) { other.value().plus(rest.value()) == @value() }

  proof rational.order_of_ratios(@top(), @bottom(), other.top(), other.bottom())
  top = try @numerator.mul(other.denominator).checked_sub(other.numerator.mul(@denominator))
  proof rational.difference_of_ratios(@top(), @bottom(), other.top(), other.bottom())
  reduced(top, @denominator.mul(other.denominator))
}

pub fn Fraction.mul(self, other: Fraction) -> Fraction {
  claim result.value() == @value().times(other.value())

  proof rational.product_of_ratios(@top(), @bottom(), other.top(), other.bottom())
  reduced(@numerator.mul(other.numerator), @denominator.mul(other.denominator))
}

pub fn Fraction.div(self, other: Fraction) -> Fraction {
  require not other.is_zero()
  claim result.value() == @value().over(other.value())

  proof rational.quotient_of_ratios(@top(), @bottom(), other.top(), other.bottom())
  reduced(@numerator.mul(other.denominator), @denominator.mul(other.numerator))
}

pub spec fn values(fractions: [Fraction]) -> [Rational] { fractions.map(each => each.value()) }

pub fn sum(fractions: [Fraction]) -> Fraction {
  claim result.value() == rational.total(values(fractions))

  var total = Fraction(0)
  for at, fraction in fractions {
    invariant total.value() == rational.total(values(fractions)[..at])

    total = total.add(fraction)
  }

  total
}

// Returns the nearest float, or none if the number is too large for one.
pub fn Fraction.to_float(self) -> F64? {
  @numerator.to_integer().divide_to_float(@denominator.to_integer())
}

// Counts this number in units of 10^-places.
fn Fraction.units(self, places: Size, rounding: Round) -> big.Integer {
  scaled = @numerator.mul(Nat.from_u64(10).pow(places)).to_integer()
  scaled.div_rounded(@denominator.to_integer(), rounding) else panic("a denominator isn't 0")
}

pub fn Fraction.floor(self) -> Fraction {
  claim result.value().bottom == 1
  claim not @value().is_below(result.value()) and @value().is_below(whole(result.value().top + 1))

  division = @numerator.div_rem(@denominator) else panic("a denominator isn't 0")
  proof rational.order_of_ratios(@top(), @bottom(), division.quotient.value() + 1, 1)
  reduced(division.quotient, Nat.from_u64(1))
}

pub fn Fraction.to_fixed(self, places: Size, rounding: Round = :half_up) -> Text {
  digits = @units(places, rounding).decimal().pad_start(places + 1, '0')
  if places == 0 { return digits }
  point = digits.size - places
  "{digits[..point]}.{digits[point..]}"
}
