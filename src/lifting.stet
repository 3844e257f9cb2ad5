// Other products hold one up only on the machines that their pallets can fill, and only for as long
// as they work there. This lifts any output that the estimates put below what that leaves.
part of bounds

// A smaller shortfall is float error, and can't move a score by a whole billionth.
const tolerance = 1e-10

// Gives each product that's held up for longer than the others can account for the waits that they
// can. Returns false if there's none.
fn Mix.lift(
  self,
  edit waits: List<List<F64>>,
  alone: [List<F64>],
  displaced: [Displaced?],
) -> Bool {
  claim if @waits_only_in_queues(old waits) { @waits_only_in_queues(waits) }
  claim result or identical(waits, old waits)

  outputs = @outputs(waits)
  is_short = List.filled_by(@counts.size, product => {
    @counts[product] > 0
      and @allowed(product, alone[product], displaced[product], outputs, _ => false)
        is some(allowed)
      and @output(product, allowed) > outputs[product] * (1.0 + tolerance)
  })

  // They rise together, or the first would take the time that the rest are about to claim.
  for product in 0..@counts.size {
    if is_short[product]
        and @allowed(product, alone[product], displaced[product], outputs, at => is_short[at])
          is some(allowed) {
      waits[product] = allowed
    }
  }

  is_short.has(true)
}

// The most that the others can hold a product up, by the better of two accounts. Either they may
// use any machine, or it gives up those that their pallets can fill, and has the rest to itself.
fn Mix.allowed(
  self,
  product: Size,
  alone: [F64],
  displaced: Displaced?,
  outputs: [F64],
  is_rising: fn(Size) -> Bool,
) -> List<F64>? {
  claim if result is some(waits) { @is_only_in_queues(waits) }

  sharing = @waits_beside_others(product, alone, _ => true, outputs, is_rising)
  fewer = displaced else return sharing
  own = @part_time_waits(product, alone, fewer, outputs)
  apart = @waits_beside_others(
    product,
    own,
    at => fewer.machines[at] == @network.machines[at],
    outputs,
    is_rising,
  ) else return sharing
  if sharing is some(waits) and @output(product, waits) >= @output(product, apart) {
    waits
  } else {
    apart
  }
}

// Adds to a product's `own` waits what the others can cost it at each shared station. That's no
// more than stopping all of its pallets for as long as they work there, and no visit has more than
// the longest wait. Any product that's rising is taken to keep pace with this one.
// Returns none if that would stop it for all of the time.
fn Mix.waits_beside_others(
  self,
  product: Size,
  own: [F64],
  is_shared: fn(Size) -> Bool,
  outputs: [F64],
  is_rising: fn(Size) -> Bool,
) -> List<F64>? {
  claim if result is some(waits) { @is_only_in_queues(waits) }

  arrivals = @network.products[product].arrivals
  pallets = F64(@counts[product])

  // The time that the steady products take is a share of the new output, which isn't known yet.
  var waits = List.filled(own.size, 0.0), steady = List.filled(own.size, 0.0)
  for station, wait in own {
    if not @can_wait(product, station) { continue }
    waits[station] = wait
    if not is_shared(station) { continue }

    stoppage = pallets / (outputs[product] * arrivals[station])
    taken = @taken(product, station, other => outputs[other])
    longest = @longest_wait(product, station)
    if wait + taken * stoppage < longest {
      rising =
        @taken(product, station, other => if is_rising(other) { outputs[other] } else { 0.0 })
      waits[station] += rising * stoppage
      steady[station] = taken - rising
    } else {
      waits[station] = longest
    }
  }

  output = (1.0 - steady.sum()) * @output(product, waits)
  if not output > 0.0 { return none }
  for station, share in steady {
    if @can_wait(product, station) and share > 0.0 {
      waits[station] += share * pallets / (output * arrivals[station])
    }
  }

  waits
}

// A product's waits alone, with only the machines that other pallets can't fill.
data Displaced { machines: List<MachineCount>, waits: List<F64> }

// A station that the others can fill completely keeps its count. Returns none if they all do.
fn Mix.displaced_waits(self, product: Size) -> Displaced? {
  machines = List.filled_by(@network.machines.size, station => {
    count = @network.machines[station]
    left = count - @rivals(product, station)
    if @can_wait(product, station) and 0 < left < @counts[product] {
      MachineCount(left)
    } else {
      count
    }
  })

  if machines == @network.machines { return none }
  Displaced { machines, waits: solo.waits(machines, @network.products[product], @counts[product]) }
}

// A product has to do without those machines only while the others work on them.
fn Mix.part_time_waits(
  self,
  product: Size,
  alone: [F64],
  fewer: Displaced,
  outputs: [F64],
) -> List<F64> {
  var share = 0.0
  for station, count in @network.machines {
    lost = count - fewer.machines[station]
    if lost > 0 {
      share += @taken(product, station, other => outputs[other]) * F64(count) / F64(lost)
    }
  }

  without = min(share, 1.0) * @output(product, fewer.waits)
  with_all = (1.0 - min(share, 1.0)) * @output(product, alone)
  List.filled_by(alone.size, at => {
    (without * fewer.waits[at] + with_all * alone[at]) / (without + with_all)
  })
}

// The other products' pallets that come to the station.
fn Mix.rivals(self, product: Size, station: Size) -> Int {
  var pallets = 0
  for other, loads in @network.products {
    if other != product and loads.arrivals[station] > 0.0 { pallets += @counts[other] }
  }

  pallets
}

// The share of the station's time that goes to the other products, at these outputs.
fn Mix.taken(self, product: Size, station: Size, output_of: fn(Size) -> F64) -> F64 {
  var share = 0.0
  for other, loads in @network.products {
    if other != product { share += output_of(other) * loads.loads[station] }
  }

  share
}
