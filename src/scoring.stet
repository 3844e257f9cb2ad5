// Mixes are compared by their scores. A score is the output of the worst-off product, in billionths
// of its target.
import ./textbook

pub type Score = Int where it >= 0

// Scores are rounded so that float error can't spoil an exact tie, whether with the target or
// between two mixes. Round numbers often make one.
pub const on_target = 1_000_000_000

// The score stops growing at billions of times the target, where there's nothing left to choose.
pub inline fn score_of(outputs: [F64]) -> Int {
  claim every output in outputs { result <= textbook.billionths(output) }
  claim any output in outputs { result == textbook.billionths(output) }

  lowest = outputs.min() else panic("there's at least one product")
  prove every output in outputs { textbook.billionths(lowest) <= textbook.billionths(output) } by {
    rounding_keeps_order(lowest, output)
  }

  billionths(lowest)
}

pub inline fn billionths(share: F64) -> Int {
  claim result == textbook.billionths(share)

  (share * F64(on_target)).round().to_int_clamped()
}

pub proof fn rounding_keeps_order(low: F64, high: F64) {
  require low <= high or low != low
  claim textbook.billionths(low) <= textbook.billionths(high)

  if low == low {
    a = low * 1e9
    b = high * 1e9
    prove a <= b
    prove if a <= -1e19 { a.round() <= -1e19 }
    prove if b >= 1e19 { b.round() >= 1e19 }
    prove if -1e19 <= a and b <= 1e19 { a.round() <= b.round() }
  }
}
