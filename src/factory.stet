// What a supervisor tells us about the line.
import ./fraction { Fraction }
import ./route { Route }

pub const max_machines = 20

pub type MachineCount = Int where 1 <= it <= max_machines
pub type PalletCount = Int where it >= 1

pub type Kind =
  | machines(MachineCount)  // each works on one pallet at a time, and the others share one queue
  | delay                   // holds any number at once, as a conveyor or a cooling rack does

// Returns none for a delay.
pub fn Kind.count(self) -> MachineCount? {
  if self is :machines(count) { count } else { none }
}

pub data Station { name: Text, kind: Kind }

// `target` is in good parts an hour.
pub data Product { name: Text, target: Fraction, route: Route }

pub data Factory { pallets: Size, stations: List<Station>, products: List<Product> }
