// Helpers that several modules' tests share.
import ./fraction { Fraction }
import ./route { Branch, Destination, Step }

// A step whose parts are shared among the destinations in proportion to their weights.
pub fn step_to(weights: [(Destination, Int)]) -> Step {
  total = weights.sum(((_, weight)) => weight)
  branches = weights.map(((to, weight)) => Branch { to, share: Fraction(weight, total) })
  Step { station: 0, seconds: Fraction(1), branches }
}
