// How often a station of several machines has at most one of them free, for one mix of pallets.
//
// The textbook gets the chance of an empty station by taking the other chances from 1. On a busy
// station, that multiplies the rounding error with every pallet, until the figures are nonsense.
// So this adds up the weights of the ways to place the pallets instead, and never subtracts
// (Buzen's convolution, 1973). The weights are exact if all of the steps at each station take
// equally long. They depend only on the loads, so they serve as an estimate for uneven steps too.
import math
import ./factory { MachineCount }

// Think of placing the pallets one at a time: first those in delays, and then those at each station
// in turn. A tally adds up the placements by where the last pallet went. Its first item is for the
// delays. Then each station has an item for each count of busy machines, from one to all of them.
//
// That only tells how busy a station is if it comes last, so each has a tally of its own.
pub type Crowding {
  pallets: Int,
  tallies: List<List<F64>>,  // one for each station, which is empty for a single machine
  exponent: Int,  // The weights are in units of 2^exponent, since they soon outgrow a float.
}

// A line with no pallets. `machines` has each station's count.
pub fn Crowding.new(machines: [MachineCount]) -> Crowding {
  var tally = List.filled(1 + machines.sum(), 0.0)
  tally[0] = 1.0
  tallies = machines.map(count => if count > 1 { tally } else { List<F64>() })
  Crowding { pallets: 0, tallies, exponent: 0 }
}

// The chance that a pallet that arrives will leave none of the station's machines free.
pub fn Crowding.chance_of_filling(self, station: Size) -> F64 {
  tally = @tallies[station]
  if tally.is_empty() { return 1.0 }
  math.sum(tally.last_items(2)) / math.sum(tally)
}

// A mix's crowding is the sum of a part for each product that has pallets in it. This adds one part
// to the `others`, if there are any yet. `found` is for the mix with one fewer of that product's
// pallets, `loads` is its load on one machine of each station, and `in_delays` is its other load.
pub fn with_product(
  take others: Crowding?,
  machines: [MachineCount],
  loads: [F64],
  in_delays: F64,
  found: Crowding,
) -> Crowding {
  var crowding = others else found.blank_for_one_more()
  scale = 1.0.ldexp(found.exponent - crowding.exponent)
  for last, smaller in found.tallies {
    if smaller.is_empty() { continue }
    edit tally = crowding.tallies[last]
    tally[0] += scale * in_delays / F64(found.pallets + 1) * smaller[0]
    var start = 1, earlier = smaller[0]
    for turn in 1..=machines.size {
      station = (last + turn) % machines.size
      end = start + machines[station]
      place_at_station(scale * loads[station], earlier, smaller[start..end], edit tally[start..end])
      earlier += math.sum(smaller[start..end])
      start = end
    }
  }

  crowding
}

// Its unit is about this mix's total weight, which one more pallet can't move out of range.
fn Crowding.blank_for_one_more(self) -> Crowding {
  (_, magnitude) = math.sum_of(@tallies, tally => math.sum(tally)).frexp()
  tallies = @tallies.map(tally => List.filled(tally.size, 0.0))
  Crowding { pallets: @pallets + 1, tallies, exponent: @exponent + magnitude }
}

// Both lists are one station's items. `earlier` is the weight of the placements that end before it.
// A pallet weighs its work, divided by the machines that are busy once it's there.
fn place_at_station(load: F64, earlier: F64, smaller: [F64], edit tally: [F64]) {
  require tally.size == smaller.size, tally.size > 0

  work = load * F64(tally.size)
  tally[0] += work * earlier
  for at in 1..tally.size { tally[at] += work / F64(at + 1) * smaller[at - 1] }

  // If they were all busy already, it joins the queue.
  tally[tally.size - 1] += load * smaller[tally.size - 1]
}
