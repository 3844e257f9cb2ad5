// A slow, plain version of the corrections to a mix's waits, which shares no code with them.

// What a product asks of each station at its target: pallets an hour, and a visit's hours.
pub data Traffic { arrivals: List<F64>, hours: List<F64>, in_delays: F64 }

fn Traffic.work(self, station: Int) -> F64 { @arrivals[station] * @hours[station] }

// The pallets that it takes to make the target with these waits.
fn Traffic.needed(self, waits: [F64]) -> F64 {
  @in_delays + List.filled_by(waits.size, at => @work(at) + @arrivals[at] * waits[at]).sum()
}

pub type Floor {
  machines: List<Int>,
  traffic: List<Traffic>,
  known_alone: Map<(Int, Int, List<Int>), List<F64>> = Map(),
}

pub fn Floor.new(machines: [Int], traffic: [Traffic]) -> Floor { Floor { machines, traffic } }

pub fn Floor.outputs(self, counts: [Int], waits: [List<F64>]) -> List<F64> {
  List.filled_by(counts.size, at => F64(counts[at]) / @traffic[at].needed(waits[at]))
}

pub fn Floor.corrected(edit self, counts: [Int], estimates: [List<F64>]) -> List<List<F64>> {
  var waits = copy estimates
  for _ in 0..1000 {
    waits = @under_ceilings(counts, @fitted(counts, waits), estimates)
    outputs = @outputs(counts, waits)
    nobody = counts.map(_ => false)
    short = List.filled_by(counts.size, at => {
      counts[at] > 0 and @owed(counts, at, outputs, nobody).output > outputs[at] * (1.0 + 1e-10)
    })

    if not short.has(true) { return waits }
    for at, is_short in short {
      if is_short { waits[at] = @owed(counts, at, outputs, short).waits }
    }
  }

  panic("the waits should settle")
}

// The steps of all the other pallets that come to a station, longest first.
fn Floor.steps_ahead(self, counts: [Int], product: Int, station: Int) -> List<F64> {
  var steps = List<F64>()
  for at, traffic in @traffic {
    pallets = if at == product { counts[at] - 1 } else { counts[at] }
    if traffic.arrivals[station] > 0.0 and pallets > 0 {
      steps.grow_by(pallets, traffic.hours[station])
    }
  }

  steps.sorted_by(hours => -hours)
}

// The longest few steps can each have a machine, and leave the rest to the others.
fn Floor.longest_wait(self, counts: [Int], product: Int, station: Int) -> F64 {
  steps = @steps_ahead(counts, product, station)
  machines = @machines[station]
  if steps.size < machines { return 0.0 }
  List.filled_by(machines, occupied => steps[occupied..].sum() / F64(machines - occupied)).min()
    else panic("a station has a machine")
}

// The outputs that one station can make, found by halving. Each product keeps the same share of
// its output, or what it would make with the longest wait here.
fn Floor.fitting(self, counts: [Int], waits: [List<F64>], station: Int) -> List<F64> {
  outputs = @outputs(counts, waits)
  if @busy(outputs, station) <= 1.0 { return outputs }
  var longest = copy waits
  for at, edit own in longest {
    own[station] = max(own[station], @longest_wait(counts, at, station))
  }

  least = @outputs(counts, longest)
  var low = 0.0, high = 1.0
  for _ in 0..55 {
    middle = (low + high) / 2.0
    if @busy(kept(outputs, middle, least), station) > 1.0 { high = middle } else { low = middle }
  }

  kept(outputs, low, least)
}

fn kept(outputs: [F64], share: F64, least: [F64]) -> List<F64> {
  List.filled_by(outputs.size, at => max(share * outputs[at], least[at]))
}

fn Floor.busy(self, outputs: [F64], station: Int) -> F64 {
  List.filled_by(outputs.size, at => outputs[at] * @traffic[at].work(station)).sum()
    / F64(@machines[station])
}

// Each product makes the least that any station allows it. The pallets that this holds back are
// shared among the stations, in proportion to what each would hold back by itself.
fn Floor.fitted(self, counts: [Int], waits: [List<F64>]) -> List<List<F64>> {
  outputs = @outputs(counts, waits)
  allowed = List.filled_by(@machines.size, station => @fitting(counts, waits, station))
  var longer = copy waits
  for at, traffic in @traffic {
    if counts[at] == 0 { continue }
    queued = allowed.map(fits => F64(counts[at]) / fits[at] - F64(counts[at]) / outputs[at])
    most = queued.max() else 0.0
    for station, pallets in queued {
      if pallets > 0.0 {
        longer[at][station] += most * pallets / queued.sum() / traffic.arrivals[station]
      }
    }
  }

  longer
}

// The weight of each number of pallets at some of a product's stations, and in its delays.
fn Traffic.weights(self, machines: [Int], left_out: Int?, most: Int) -> List<F64> {
  var totals: List<F64> = [1.0]
  for pallets in 1..=most { totals.push(totals[pallets - 1] * @in_delays / F64(pallets)) }
  for station, count in machines {
    if left_out == station { continue }
    own = @weights_at(station, count, most)
    totals = List.filled_by(most + 1, pallets => {
      List.filled_by(pallets + 1, here => own[here] * totals[pallets - here]).sum()
    })
  }

  totals
}

fn Traffic.weights_at(self, station: Int, machines: Int, most: Int) -> List<F64> {
  var weights: List<F64> = [1.0]
  for here in 1..=most {
    weights.push(weights[here - 1] * @work(station) / F64(min(here, machines)))
  }

  weights
}

// The waits of a product's pallets alone on these machines, from the exact distribution.
pub fn Floor.alone(edit self, product: Int, pallets: Int, machines: List<Int>) -> List<F64> {
  if @known_alone.get((product, pallets, machines)) is some(waits) { return waits }
  traffic = @traffic[product]
  others = pallets - 1
  total = traffic.weights(machines, none, others)[others]
  waits = List.filled_by(machines.size, station => {
    count = machines[station]
    own = traffic.weights_at(station, count, others)
    rest = traffic.weights(machines, station, others)
    turns = List.filled_by(
      pallets,
      here => F64(max(here - count + 1, 0)) * own[here] * rest[others - here],
    )
    turns.sum() / total * traffic.hours[station] / F64(count)
  })

  @known_alone[(product, pallets, machines)] = waits
  waits
}

fn Floor.rivals(self, counts: [Int], product: Int, station: Int) -> Int {
  List
    .filled_by(counts.size, at => {
      if at != product and @traffic[at].arrivals[station] > 0.0 { counts[at] } else { 0 }
    })
    .sum()
}

// The share of a station's time that goes to some of the products.
fn Floor.taken(self, outputs: [F64], station: Int, is_counted: fn(Int) -> Bool) -> F64 {
  @busy(List.filled_by(outputs.size, at => if is_counted(at) { outputs[at] } else { 0.0 }), station)
}

data Owed { output: F64, waits: List<F64> }

// What a product makes if all of its pallets stop while others work at a shared station, or else
// have the longest wait there. The products that are rising keep pace with it.
fn Floor.stopped(
  self,
  counts: [Int],
  product: Int,
  own: [F64],
  shared: [Int],
  outputs: [F64],
  rising: [Bool],
) -> Owed {
  traffic = @traffic[product]
  pallets = F64(counts[product])
  var waits = copy own, lost = own.map(_ => 0.0)
  for station in shared.filter(at => traffic.arrivals[at] > 0.0) {
    visits = outputs[product] * traffic.arrivals[station]
    longest = @longest_wait(counts, product, station)
    if pallets * @taken(outputs, station, at => at != product) < visits * (longest - own[station]) {
      waits[station] += pallets * @taken(outputs, station, at => at != product and rising[at])
        / visits
      lost[station] = @taken(outputs, station, at => at != product and not rising[at])
    } else {
      waits[station] = longest
    }
  }

  output = (1.0 - lost.sum()) * pallets / traffic.needed(waits)
  for station, share in lost {
    if share > 0.0 {
      waits[station] += pallets * share / (output * traffic.arrivals[station])
    }
  }

  Owed { output, waits }
}

// A product either shares every station, or does without the machines that the others' pallets can
// fill, for as long as those are there.
fn Floor.owed(edit self, counts: [Int], product: Int, outputs: [F64], rising: [Bool]) -> Owed {
  stations = List.filled_by(@machines.size, at => at)
  whole = @alone(product, counts[product], @machines)
  sharing = @stopped(counts, product, whole, stations, outputs, rising)

  traffic = @traffic[product]
  var left = copy @machines, shared = List<Int>(), without = 0.0
  for station, count in @machines {
    rivals = @rivals(counts, product, station)
    if traffic.arrivals[station] > 0.0 and 0 < rivals < count < rivals + counts[product] {
      left[station] -= rivals
      without += @taken(outputs, station, at => at != product) * F64(count) / F64(rivals)
    } else {
      shared.push(station)
    }
  }

  fewer = @alone(product, counts[product], left)
  [slow, quick] = [
    min(without, 1.0) / traffic.needed(fewer),
    max(1.0 - without, 0.0) / traffic.needed(whole),
  ]
  own = stations.map(at => (slow * fewer[at] + quick * whole[at]) / (slow + quick))
  apart = @stopped(counts, product, own, shared, outputs, rising)
  if apart.output > sharing.output { apart } else { sharing }
}

// No product stays lifted above what it's owed beside others that all do better than that.
fn Floor.under_ceilings(
  edit self,
  counts: [Int],
  waits: [List<F64>],
  estimates: [List<F64>],
) -> List<List<F64>> {
  var lowered = copy waits
  if counts.has(0) { return lowered }
  estimated = @outputs(counts, estimates)
  leader = estimated.find_max_by(output => output) else panic("a line has a product")
  for at in 0..counts.size {
    lowest = @outputs(counts, lowered).min() else panic("a line has a product")
    if lowest < estimated[at] + 1e-9 { continue }
    var pace = counts.map(_ => 1.0)
    owed = @paced(counts, at, pace).output
    if leader != at { pace[leader] = max(@least(counts, leader) / owed, 1.0) }
    ceiling = @paced(counts, at, pace)
    if lowest > ceiling.output + 1e-9 {
      lowered[at] = if ceiling.output > estimated[at] { ceiling.waits } else { estimates[at] }
    }
  }

  lowered
}

fn Floor.paced(edit self, counts: [Int], product: Int, pace: [F64]) -> Owed {
  own = @alone(product, counts[product], @machines)
  shared =
    List.filled_by(own.size, at => at).filter(at => @rivals(counts, product, at) >= @machines[at])
  @stopped(counts, product, own, shared, pace, counts.map(_ => true))
}

// What a product makes with the longest wait at every station that it shares.
fn Floor.least(edit self, counts: [Int], product: Int) -> F64 {
  var waits = @alone(product, counts[product], @machines)
  for at, edit wait in waits {
    if @rivals(counts, product, at) > 0 { wait = @longest_wait(counts, product, at) }
  }

  F64(counts[product]) / @traffic[product].needed(waits)
}
