type Top = Int where 0 <= it <= 1000
type Bottom = Int where 1 <= it <= 1000

test "arithmetic agrees with the school rules" (a: Top, b: Bottom, c: Top, d: Bottom) {
  x = Fraction(a, b)
  y = Fraction(c, d)
  expect x.add(y) == Fraction(a * d + c * b, b * d)
  expect x.mul(y) == Fraction(a * c, b * d)
  expect x.is_below(y) == (a * d < c * b)
  expect x.floor() == Fraction(a / b)
  expect x.to_float() == F64(a) / F64(b)
  if c > 0 { expect x.div(y) == Fraction(a * d, b * c) }
  if a * d >= c * b {
    expect x.checked_sub(y) == Fraction(a * d - c * b, b * d)
  } else {
    expect x.checked_sub(y) is none
  }
}

test "ten tenths make exactly one" { expect sum(List.filled(10, Fraction(1, 10))) == Fraction(1) }

test "decimals are read exactly" {
  expect Fraction.read("12") == Fraction(12)
  expect Fraction.read("0.10") == Fraction(1, 10)
  expect Fraction.read(".5") == Fraction(1, 2)
  expect Fraction.read(each("", ".", "-1", "+1", "1e3", "1.2.3", "1,5", " 1", "NaN")) is none
}

test "printing rounds as it's told" {
  expect Fraction(2, 3).to_fixed(2) == "0.67"
  expect Fraction(2, 3).to_fixed(2, :down) == "0.66"
  expect Fraction(1, 200).to_fixed(3) == "0.005"
  expect Fraction(25, 2).to_fixed(0) == "13"
}
