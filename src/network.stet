// The line as the analysis sees it: a closed queueing network, in floats.
import math
import ./factory { MachineCount, PalletCount }
import ./textbook

// What one product asks of the line at its target. Each list has an item for each station.
pub data Loads {
  in_process: F64,      // the sum of its loads, on every machine and in every delay
  in_delays: F64,       // the part of that which is in delays
  arrivals: List<F64>,  // pallets an hour
  hours: List<F64>,     // an average visit's, or 0 if there's none
  loads: List<F64>,     // on each of the station's machines
  // What it makes others wait: the load times an average visit's hours, shared among the machines.
  in_hand: List<F64>,
  pallets: PalletCount? = none,  // its count, if that's already decided
} where arrivals.size == loads.size and hours.size == loads.size and in_hand.size == loads.size

// The output of a product's pallets as a share of its target, given their wait at each station.
// This is Little's law.
pub inline fn Loads.output(self, pallets: Int, waits: [F64]) -> F64 {
  require waits.size == @loads.size, pallets >= 0
  claim identical(result, textbook.output_given(self, pallets, waits))

  if pallets == 0 { return 0.0 }
  F64(pallets) / (@in_process + math.dot(@arrivals, waits))
}

// `machines` has each station's count. Delays have no queues, so here they aren't stations.
pub data Network { machines: List<MachineCount>, products: List<Loads> }

// Whether the products' visits take equally long at each station, which makes the estimates exact.
pub fn Network.is_even(self) -> Bool {
  @products.all(one => @products.all(other => {
    one.hours.size == other.hours.size and every at, hours in one.hours {
      hours == 0.0 or other.hours[at] == 0.0 or hours == other.hours[at]
    }
  }))
}

pub spec fn Network.is_all_single(self) -> Bool {
  every count in @machines { count == 1 }
}

// Whether the mix has a count for each product, and the right one wherever that's set.
pub spec fn Network.allows(self, counts: [Int]) -> Bool {
  counts.size == @products.size and every at, product in @products {
    if product.pallets is some(count) { counts[at] == count }
  }
}

pub fn Network.keeps_set_counts(self, counts: [Int]) -> Bool {
  proved require counts.size == @products.size
  claim result == @allows(counts)

  for at, product in @products {
    if product.pallets is some(count) and counts[at] != count { return false }
  }

  true
}
