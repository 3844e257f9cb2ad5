// The waits that a product's pallets would have with the line to themselves. With one product, the
// analysis is exact.
import ./crowding { Crowding }
import ./factory { MachineCount }
import ./network { Loads }

// A line that has some pallets of one product, and what one more finds there.
pub type Solo {
  pub readonly waits: List<F64>,  // the hours that it waits at each station
  pallets: Int,
  crowding: Crowding?,  // none if every station is a single machine
}

// A line with no pallets. `machines` has each station's count, which needn't be the factory's.
pub fn Solo.new(machines: [MachineCount]) -> Solo {
  crowding: Crowding? = if machines.any(count => count > 1) { Crowding(machines) } else { none }
  Solo { waits: List.filled(machines.size, 0.0), pallets: 0, crowding }
}

pub fn Solo.with_one_more(self, machines: [MachineCount], product: Loads) -> Solo {
  output = product.output(@pallets + 1, @waits)
  turns = List.filled_by(machines.size, at => product.hours[at] / F64(machines[at]))
  loads = List.filled_by(machines.size, at => product.arrivals[at] * turns[at])
  waits = List.filled_by(machines.size, at => {
    chance = @crowding?.chance_of_filling(at) else 1.0
    output * loads[at] * (turns[at] * chance + @waits[at])
  })

  crowded = @crowding.map(found => {
    crowding.with_product(none, machines, loads, product.in_delays, found)
  })

  Solo { waits, pallets: @pallets + 1, crowding: crowded }
}

// The waits of each of `pallets` that share the line.
pub fn waits(machines: [MachineCount], product: Loads, pallets: Int) -> List<F64> {
  var line = Solo(machines)
  for _ in 1..pallets { line = line.with_one_more(machines, product) }
  line.waits
}
