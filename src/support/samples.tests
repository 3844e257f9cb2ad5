// Factory files and steps that several files of tests use.
import ../fraction { Fraction }
import ../route { Branch, Destination, Step }

// A step whose parts are shared among the destinations in proportion to their weights.
pub fn step_to(weights: [(Destination, Int)]) -> Step {
  total = weights.sum(((_, weight)) => weight)
  branches = weights.map(((to, weight)) => Branch { to, share: Fraction(weight, total) })
  Step { station: 0, seconds: Fraction(1), branches }
}

pub const gearbox: [u8] = embed "../../examples/gearbox.txt"
pub const gearbox_plan: [u8] = embed "../../test/gearbox.out"

// With n pallets, this line makes 60 * n / (n + 1) parts an hour.
pub fn two_machines(pallets: Int, target: Int) -> Text {
  "pallets {pallets}\nstation saw\nstation drill\nproduct peg {target}/h\nsaw 1m\ndrill 1m\n"
}

pub fn mills(count: Int, target: Int) -> Text {
  "pallets 20\nstation mill x{count}\nstation gauge\nproduct housing {target}/h\nmill 6m\ngauge 2m\n"
}

pub const pegs_and_pins = """
  pallets 9
  station saw
  station drill
  product peg 16/h
    saw 90s
    drill 90s
  product pin 16/h
    saw 90s
    drill 90s
  """

pub const racked_housings = """
  pallets 30
  station mill
  station gauge
  delay rack
  product housing 17/h
    mill 3m
    rack 20m
    gauge 140s
  """

pub const three_products = """
  pallets 30
  station load
  station mill x3
  station drill
  delay conveyor
  product housing 9/h
    load 80s
    conveyor 2m
    mill 8m
  product cover 8/h
    load 80s
    mill 8m
    drill 3m
  product bracket 7/h
    load 80s
    conveyor 4m
    drill 3m
  """
