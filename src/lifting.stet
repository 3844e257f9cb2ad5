// Other products hold one up only for as long as they work at its stations. This lifts any output
// that the estimates put below what that leaves.
part of bounds

// A smaller shortfall is float error, and can't move a score by a whole billionth.
const tolerance = 1e-10

// Gives each product that's held up for longer than the others can account for the waits that they
// can. Returns false if there's none.
fn Mix.lift(self, edit waits: List<List<F64>>, alone: [List<F64>]) -> Bool {
  outputs = @outputs(waits)
  is_short = List.filled_by(@counts.size, product => {
    @counts[product] > 0
      and @held_up(product, alone[product], outputs, _ => false) is some(allowed)
      and @output(product, allowed) > outputs[product] * (1.0 + tolerance)
  })

  // They rise together, or the first would take the time that the rest are about to claim.
  for product in 0..@counts.size {
    if is_short[product]
        and @held_up(product, alone[product], outputs, at => is_short[at]) is some(allowed) {
      waits[product] = allowed
    }
  }

  is_short.has(true)
}

// Adds to a product's `own` waits what the others can cost it at each station. That's no
// more than stopping all of its pallets for as long as they work there, and no visit has more than
// the longest wait. Any product that's rising is taken to keep pace with this one.
// Returns none if that would stop it for all of the time.
fn Mix.held_up(
  self,
  product: Size,
  own: [F64],
  outputs: [F64],
  is_rising: fn(Size) -> Bool,
) -> List<F64>? {
  arrivals = @network.products[product].arrivals
  pallets = F64(@counts[product])

  // The time that the steady products take is a share of the new output, which isn't known yet.
  var waits = List.filled(own.size, 0.0), steady = List.filled(own.size, 0.0)
  for station, wait in own {
    if not @can_wait(product, station) { continue }
    waits[station] = wait

    stoppage = pallets / (outputs[product] * arrivals[station])
    taken = @taken(product, station, other => outputs[other])
    longest = @longest_wait(product, station)
    if wait + taken * stoppage < longest {
      rising =
        @taken(product, station, other => if is_rising(other) { outputs[other] } else { 0.0 })
      waits[station] += rising * stoppage
      steady[station] = taken - rising
    } else {
      waits[station] = longest
    }
  }

  output = (1.0 - steady.sum()) * @output(product, waits)
  if not output > 0.0 { return none }
  for station, share in steady {
    if @can_wait(product, station) and share > 0.0 {
      waits[station] += share * pallets / (output * arrivals[station])
    }
  }

  waits
}

// The share of the station's time that goes to the other products, at these outputs.
fn Mix.taken(self, product: Size, station: Size, output_of: fn(Size) -> F64) -> F64 {
  var share = 0.0
  for other, loads in @network.products {
    if other != product { share += output_of(other) * loads.loads[station] }
  }

  share
}
