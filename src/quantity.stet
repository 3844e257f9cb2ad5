// Reads numbers with their units. Each reader returns none for text that isn't what it reads.
import ./factory { MachineCount, PalletCount }
import ./fraction { Fraction }

// More than a spreadsheet writes, and few enough that no load is too small for a float.
pub const max_digits = 30

fn number_before(text: Str, unit: Str) -> Fraction? {
  number = try text.strip_suffix(unit)
  if number.bytes.count(byte => byte.is_digit()) > max_digits { return none }
  Fraction.read(number)
}

fn above_zero(take number: Fraction) -> Fraction? {
  if number.is_zero() { none } else { number }
}

// Reads a time above 0, such as "45s", "2.5m", "2.5min" or "1h".
pub fn seconds(text: Str) -> Fraction? {
  for (unit, length) in [("s", 1), ("m", 60), ("min", 60), ("h", 3600)] {
    if number_before(text, unit) is some(number) { return above_zero(number.mul(Fraction(length))) }
  }

  none
}

// Reads a rate above 0, such as "20/h".
pub fn per_hour(text: Str) -> Fraction? { above_zero(try number_before(text, "/h")) }

// Reads "12.5%" as 1/8.
pub fn share(text: Str) -> Fraction? { (try number_before(text, "%")).div(Fraction(100)) }

// Reads a plain count from 1 to 20.
pub fn machines(text: Str) -> MachineCount? { MachineCount.of(try text.parse_digits(10)) }

// Reads a plain count of at least 1. No file can have as many pallets as the largest Int, so that
// stands for any larger count, and gets the same refusal.
pub fn pallets(text: Str) -> PalletCount? {
  if text.is_empty() or not text.bytes.all(byte => byte.is_digit()) { return none }
  PalletCount.of(text.parse_digits(10) else Int.max_value())
}

test "times are read in any unit" {
  expect seconds(each("90s", "1.5m", "1.5min", "0.025h")) == Fraction(90)
  expect seconds(each("90", "s", "0s", "-1s", "5ms", "1m30s")) is none
}

test "rates and shares need their units" {
  expect per_hour("7.5/h") == Fraction(15, 2)
  expect per_hour(each("7.5", "0/h", "7/m")) is none
  expect share("12.5%") == Fraction(1, 8)
  expect share("0%") == Fraction(0)
  expect share(each("0.125", "%", "-5%")) is none
}

test "a count of machines is a whole number from 1 to 20" {
  expect machines("1") == 1 and machines("20") == 20
  expect machines(each("0", "21", "", "-1", "+2", "2.0", "x2", "9".repeat(30))) is none
}

test "a count of pallets is any whole number from 1 up" {
  expect pallets("1") == 1 and pallets("0600") == 600
  expect pallets("9".repeat(30)) == Int.max_value()
  expect pallets(each("0", "0".repeat(30), "", "-1", "+2", "2.0", "1e3", "six")) is none
}

test "a number has at most 30 digits" {
  expect seconds("0.{"0".repeat(28)}1s") is not none
  expect seconds("0.{"0".repeat(29)}1s") is none
}
