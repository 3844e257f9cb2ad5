// Exact fractions that are never negative. Visit rates and loads use them, because a load of
// exactly 100% has to be refused, and a float could put it just below.
import big { Nat }

// Always in lowest terms, so `==` compares values.
pub type Fraction { pub readonly numerator: Nat, pub readonly denominator: Nat }
  where not denominator.is_zero()

// Whether this is the number top / bottom.
pub spec fn Fraction.is_ratio(self, top: Int, bottom: Int) -> Bool {
  @numerator.value() * bottom == top * @denominator.value()
}

fn divide_exactly(number: Nat, divisor: Nat) -> Nat {
  claim divisor.value() > 0 and result.value() * divisor.value() == number.value()

  division = number.div_rem(divisor) else panic("a common divisor isn't 0")
  if not division.remainder.is_zero() { panic("a common divisor leaves no remainder") }
  division.quotient
}

fn reduced(top: Nat, bottom: Nat) -> Fraction {
  require not bottom.is_zero()
  claim result.is_ratio(top.value(), bottom.value())

  common = top.gcd(bottom)
  Fraction { numerator: divide_exactly(top, common), denominator: divide_exactly(bottom, common) }
}

pub fn Fraction.new(top: Int, bottom: Int = 1) -> Fraction {
  require top >= 0, bottom > 0
  claim result.is_ratio(top, bottom)

  reduced(Nat.from_u64(u64(top)), Nat.from_u64(u64(bottom)))
}

// Reads plain digits with an optional point, such as "12" or "0.75".
pub fn Fraction.read(text: Str) -> Fraction? {
  (whole, after_point) = text.cut('.')
  decimals = after_point else ""
  digits = try Nat.parse_decimal("{whole}{decimals}")
  reduced(digits, Nat.from_u64(10).pow(decimals.size))
}

pub fn Fraction.is_zero(self) -> Bool { @numerator.is_zero() }

pub fn Fraction.is_below(self, other: Fraction) -> Bool {
  claim result
    == (@numerator.value() * other.denominator.value()
      < other.numerator.value() * @denominator.value())

  @numerator.mul(other.denominator).compare(other.numerator.mul(@denominator)) < 0
}

pub fn Fraction.add(self, other: Fraction) -> Fraction {
  top = @numerator.mul(other.denominator).add(other.numerator.mul(@denominator))
  reduced(top, @denominator.mul(other.denominator))
}

// Returns none if `other` is the larger.
pub fn Fraction.checked_sub(self, other: Fraction) -> Fraction? {
  top = try @numerator.mul(other.denominator).checked_sub(other.numerator.mul(@denominator))
  reduced(top, @denominator.mul(other.denominator))
}

pub fn Fraction.mul(self, other: Fraction) -> Fraction {
  reduced(@numerator.mul(other.numerator), @denominator.mul(other.denominator))
}

pub fn Fraction.div(self, other: Fraction) -> Fraction {
  require not other.is_zero()

  reduced(@numerator.mul(other.denominator), @denominator.mul(other.numerator))
}

pub fn sum(fractions: [Fraction]) -> Fraction {
  var total = Fraction(0)
  for fraction in fractions { total = total.add(fraction) }
  total
}

// Returns the nearest float, or none if the number is too large for one.
pub fn Fraction.to_float(self) -> F64? {
  @numerator.to_integer().divide_to_float(@denominator.to_integer())
}

// Counts this number in units of 10^-places.
fn Fraction.units(self, places: Size, rounding: Round) -> big.Integer {
  scaled = @numerator.mul(Nat.from_u64(10).pow(places)).to_integer()
  scaled.div_rounded(@denominator.to_integer(), rounding) else panic("a denominator isn't 0")
}

pub fn Fraction.floor(self) -> Fraction { reduced(@units(0, :down).magnitude, Nat.from_u64(1)) }

pub fn Fraction.ceil(self) -> Fraction { reduced(@units(0, :up).magnitude, Nat.from_u64(1)) }

pub fn Fraction.to_fixed(self, places: Size, rounding: Round = :half_up) -> Text {
  digits = @units(places, rounding).decimal().pad_start(places + 1, '0')
  if places == 0 { return digits }
  point = digits.size - places
  "{digits[..point]}.{digits[point..]}"
}
