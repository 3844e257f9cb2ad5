// Where steps are uneven, the estimated waits can be ones that no line would have. This corrects
// them, and leaves the rest alone. Waits are in hours, with a list for each product and an item in
// it for each station.
//
// They're too short if they keep a machine busy for more than all of the time. They're too long if
// the other products cost one more than their pallets and their work could. That happens beside a
// slow product: a quick pallet is taken to meet the long step on many of its visits, where in truth
// it's caught once, and then makes all of those visits with the machine to itself.
part lifting, ceiling, lemmas/bounds

import ./factory { MachineCount }
import ./network { Network }
import ./scoring { billionths, score_of }
import ./solo { Solo }
import ./textbook

// Making room for one product can let another off, so it may take a few rounds to settle.
const max_rounds = 200

pub data Mix { network: read Network, counts: [Int] }

// `alone` has the waits that each product's pallets would have with the line to themselves.
//
// Each round has three steps, and their order matters.
// 1. `cut_back` makes the work fit at every station. What a product is owed depends on the time
//    that the others take, so that has to be time that exists.
// 2. `take_back` brings the score under every ceiling, which the search relies on. It only lowers
//    outputs, so the work still fits.
// 3. `lift` raises the products that make less than they're owed. That can undo both of the others,
//    so a lift is always followed by another round.
//
// If the rounds run out, the last one has no lift. So the work fits and the ceilings hold as usual,
// but a product may be left with less than it's owed.
pub fn Mix.corrected(self, estimates: List<List<F64>>, alone: [List<F64>]) -> List<List<F64>> {
  claim if @waits_only_in_queues(estimates) { @waits_only_in_queues(result) }
  claim @is_under_ceilings(result, @outputs_given(estimates), alone)

  displaced = List.filled_by(@counts.size, product => @displaced_waits(product))
  var waits = estimates, rounds = 0
  loop {
    @cut_back(edit waits)
    @take_back(edit waits, estimates, alone)
    rounds += 1
    if rounds == max_rounds or not @lift(edit waits, alone, displaced) { return waits }
  }
}

// The waits that a product's pallets would have with the line to themselves.
pub inline fn Mix.alone(self, product: Size, solos: [List<Solo>]) -> [F64] {
  proved require are_solos(solos, @network)
  claim identical(result, textbook.waits_alone(@network, @counts)[product])

  solos[product][max(@counts[product] - 1, 0)].waits
}

// A product's output, as a share of its target.
fn Mix.output(self, product: Size, waits: [F64]) -> F64 {
  @network.products[product].output(@counts[product], waits)
}

pub fn Mix.outputs(self, waits: [List<F64>]) -> List<F64> {
  claim identical(result, @outputs_given(waits))

  List.filled_by(@counts.size, product => @output(product, waits[product]))
}

// Whether the product has pallets that come to the station, which hasn't a machine for every
// pallet.
fn Mix.can_wait(self, product: Size, station: Size) -> Bool {
  @counts[product] > 0
    and @network.products[product].arrivals[station] > 0.0
    and @network.machines[station] < @counts.sum()
}

// The most of one product's pallets that can be ahead of a pallet of `product`.
inline fn Mix.ahead(self, product: Size, other: Size) -> Int {
  if other == product { @counts[other] - 1 } else { @counts[other] }
}

// The wait of a visit that finds every other pallet ahead of it. A pallet holds only one machine,
// so a step that outlasts the wait just leaves the rest of the work to the other machines.
fn Mix.longest_wait(self, product: Size, station: Size) -> F64 {
  machines = @network.machines[station]
  var wait = F64.infinity()
  loop {
    var occupied = 0, work = 0.0
    for other, loads in @network.products {
      ahead = @ahead(product, other)
      hours = loads.hours[station]
      if hours > wait { occupied += ahead } else { work += F64(ahead) * hours }
    }

    if machines == 1 { return work }
    if occupied >= machines or not work / F64(machines - occupied) < wait { return wait }
    wait = work / F64(machines - occupied)
  }
}

// No machine works for more than all of the time, so the products that visit an overfull station
// wait there until it fits. One that visits several is slowed by the worst of them, and the pallets
// that this adds to the queues are shared among them in proportion.
fn Mix.cut_back(self, edit waits: List<List<F64>>) {
  claim if @waits_only_in_queues(old waits) { @waits_only_in_queues(waits) }

  outputs = @outputs(waits)
  extra = List.filled_by(@network.machines.size, at => @waits_to_fit(at, waits, outputs))
  for product, loads in @network.products {
    var most = 0.0, total = 0.0
    for station, hours in extra {
      queued = loads.arrivals[station] * (hours.get(product) else 0.0)
      most = max(most, queued)
      total += queued
    }

    if not total > 0.0 { continue }
    for station, hours in extra {
      if @can_wait(product, station) and not hours.is_empty() {
        waits[product][station] += hours[product] * (most / total)
      }
    }
  }
}

// How much longer each product has to wait at a station for its work to fit, or an empty list if it
// fits already. They all lose the same share of their output, except that none waits longer than it
// could. At their longest waits they always fit, since the pallets then simply take turns.
fn Mix.waits_to_fit(self, station: Size, waits: [List<F64>], outputs: [F64]) -> List<F64> {
  var busy = 0.0
  for product, loads in @network.products { busy += outputs[product] * loads.loads[station] }
  if not busy > 1.0 { return [] }

  room = List.filled_by(@counts.size, product => {
    if not @can_wait(product, station) { return 0.0 }
    max(@longest_wait(product, station) - waits[product][station], 0.0)
  })

  // The wait that would double a product's round trip.
  doubling = List.filled_by(@counts.size, product => {
    if not @can_wait(product, station) { return F64.infinity() }
    F64(@counts[product]) / (outputs[product] * @network.products[product].arrivals[station])
  })

  var stretch = busy - 1.0
  loop {
    var kept = 0.0, shared = 0.0
    for product, loads in @network.products {
      share = outputs[product] * loads.loads[station]
      most = room[product] / doubling[product]
      if most < stretch { kept += share / (1.0 + most) } else { shared += share }
    }

    needed = if kept < 1.0 { shared / (1.0 - kept) - 1.0 } else { F64.infinity() }
    if not needed > stretch { break }
    stretch = needed
  }

  List.filled_by(@counts.size, product => min(room[product], stretch * doubling[product]))
}
