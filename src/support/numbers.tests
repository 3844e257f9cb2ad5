// Small numbers, for tests to draw and compare.
import ../fraction { Fraction }

pub type FewMachines = Int where 1 <= it <= 4
pub type Tenths = Int where 0 <= it <= 9

pub fn float(number: Fraction) -> F64 { number.to_float() else panic("a test's numbers are small") }

pub fn is_near(found: F64, exact: Fraction) -> Bool {
  exact.to_float() is some(wanted) and (found - wanted).abs() <= 1e-12 * wanted
}
