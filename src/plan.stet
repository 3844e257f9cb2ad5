// Finds the smallest mix of pallets that meets every target and keeps any counts that are set, or
// says why there's none.
part lemmas/plan

import ./fraction { Fraction }
import ./mixes { is_mix_of }
import ./mva { Analysis }
import ./network { Loads, Network }
import ./outcome { Outcome }
import ./rational { Rational, ratio, whole }
import ./scoring { on_target }
import ./textbook
import ./workload { Machine, Workload }

pub type Refusal =
  | overloaded(List<Machine>)  // No number of pallets would do.
  | too_many_set  // The set counts add up to more than are available.
  | set_too_low(product: Size, needed: Fraction)  // It would miss its target even with no queues.
  | needs_at_least(Fraction)  // There are too few pallets, even if none ever had to wait.
  | falls_short(closest: Outcome)  // There are too few pallets, once they queue.

// Whether every allowed mix of up to `pallets` leaves some product below its target, by the
// analysis.
pub spec fn none_will_do(network: Network, pallets: Int) -> Bool {
  none_scores_above(network, pallets, on_target - 1)
}

pub spec fn none_scores_above(network: Network, pallets: Int, score: Int) -> Bool {
  every mix: List<Int> {
    if network.allows(mix) and is_mix_of(mix, mix.sum()) and mix.sum() <= pallets {
      textbook.scores_at_most(network, mix, score)
    }
  }
}

pub spec fn has_no_needless_wait(network: Network, counts: [Int]) -> Bool {
  every station, machines in network.machines {
    every product in 0..counts.size {
      if machines >= counts.sum() {
        not textbook.wait(network, counts, product, station).abs() > 0.0
      }
    }
  }
}

// Tries every mix of each total in turn. A greedy search would be quicker, but it can't rule out
// a smaller mix, since a pallet for one product can raise or lower the output of another.
// Passes each total that falls short to `ruled_out`.
pub fn smallest_mix(work: Workload, available: Size, ruled_out: fn(Int)) -> Outcome {
  require work.products.size > 0

  // A refusal for overload names every full machine, and no other.
  claim if work.machines().any(machine => machine.is_full()) { fails Refusal.overloaded(_) }
  claim if fails Refusal.overloaded(named) {
    not named.is_empty()
      and (every machine in named { machine.is_full() and work.machines().has(machine) })
      and every machine in work.machines() {
        if machine.is_full() { named.has(machine) }
      }
  }

  // The same, without the load per machine: all of a station's work against all of its machines.
  claim if succeeds {
    every station in work.stations { station.can_cope() }
  }

  claim if fails Refusal.overloaded(named) {
    every machine in named {
      any station in work.stations { station.name == machine.name and not station.can_cope() }
    }
  }

  claim if succeeds {
    result.counts.size == work.products.size and result.counts.sum() <= available
  }

  // A product whose count is set has exactly that many.
  claim if succeeds { work.allows(result.counts) }

  // Every product gets a pallet, and meets its target to the nearest billionth.
  claim if succeeds {
    (every count in result.counts { count >= 1 })
      and result.is_analysis_of(network_of(work))
      and result.score >= on_target
      and every output in result.outputs { output >= 0.999_999_999 }
  }

  // No pallet waits at a station that has a machine for every pallet in the mix.
  claim if succeeds { has_no_needless_wait(network_of(work), result.counts) }

  // Beside any set counts, no fewer pallets would have done, and no mix of as many does better.
  claim if succeeds { none_will_do(network_of(work), result.counts.sum() - 1) }
  claim if succeeds {
    mva.none_beats(network_of(work), result.counts.sum(), result.score)
  }

  claim if fails Refusal.falls_short(_) { none_will_do(network_of(work), available) }

  // The mix that's called the closest fits the pallets, and no other that fits them comes closer.
  claim if fails Refusal.falls_short(mix) {
    mix.counts.sum() <= available
      and work.allows(mix.counts)
      and mix.is_analysis_of(network_of(work))
      and none_scores_above(network_of(work), available, mix.score)
  }

  // Without a search, more pallets are asked for only if every allowed mix of fewer than that
  // leaves some product with fewer than it has in process at its target.
  claim if fails Refusal.needs_at_least(asked) {
    whole(available).is_below(asked.value()) and every mix: List<Int> {
      if work.allows(mix) and whole(mix.sum()).is_below(asked.value()) {
        any at, count in mix { whole(count).is_below(work.in_process(at)) }
      }
    }
  }

  // Nor are set counts blamed, unless they don't fit, or one is below what its product has in
  // process.
  claim if fails Refusal.too_many_set { work.set_counts().sum() > available }
  claim if fails Refusal.set_too_low(product, asked) { is_too_low(work, product, asked.value()) }

  full = workload.overloaded(work.machines())
  if not full.is_empty() { fail Refusal.overloaded(full) }

  if work.pallets_set() > available { fail Refusal.too_many_set }

  needed = fewest_for_each(work)
  fewest = fraction.sum(needed)
  if Fraction(available).is_below(fewest) {
    prove every mix: List<Int> {
      if work.allows(mix) and whole(mix.sum()).is_below(fewest.value()) {
        any at, count in mix { whole(count).is_below(work.in_process(at)) }
      }
    } by {
      one_is_short(work, fraction.values(needed), mix)
    }

    fail Refusal.needs_at_least(fewest)
  }

  is_all_set = work.products.all(product => product.pallets is not none)
  most = if is_all_set { Int(work.pallets_set()) } else { available }
  var analysis = Analysis(network_of(work))
  spec network = analysis.tables.network
  var closest: Outcome? = none
  while analysis.pallets < most {
    // No mix so far will do, and none does better than `closest`.
    invariant identical(analysis.tables.network, network)
      and none_will_do(network, analysis.pallets)
    invariant none_scores_above(network, analysis.pallets, closest?.score else 0)
    invariant if closest is some(mix) {
      mix.score < on_target
        and mix.counts.sum() <= available
        and mix.is_analysis_of(network)
        and network.allows(mix.counts)
    }

    if analysis.add_pallet(closest?.score) is some(best) {
      if best.score >= on_target {
        proof meets_every_target(network, best)
        proof nobody_waits(network, best.counts)
        return best
      }

      closest = best
    }

    ruled_out(analysis.pallets)
  }

  prove every mix: List<Int> {
    if is_all_set and network.allows(mix) { mix.sum() == most }
  }

  fail Refusal.falls_short(closest else panic("every product needs a pallet, so there's one"))
}

// Each product's set count, or else the pallets that it needs even if none ever waits.
fn fewest_for_each(work: Workload) -> List<Fraction> {
  claim if succeeds {
    result.size == work.products.size
      and every at, count in result { is_fewest(work, at, count.value()) }
  }

  claim if fails Refusal(refusal) {
    refusal is :set_too_low(product, asked) and is_too_low(work, product, asked.value())
  }

  var counts = List<Fraction>()
  for at, product in work.products {
    invariant counts.size == at
      and every done, pallets in counts { is_fewest(work, done, pallets.value()) }

    needed = fewest_for(work.pallets_in_process(at))
    count = if product.pallets is some(pallets) { Fraction(pallets) } else { needed }
    if count.is_below(needed) { fail Refusal.set_too_low(at, needed) }
    counts.push(count)
  }

  counts
}

// The pallets that a product needs even if none ever waits. Outputs are compared to the nearest
// billionth, so a hair over a whole number doesn't take another pallet here either.
fn fewest_for(in_process: Fraction) -> Fraction {
  claim is_needed(result.value(), in_process.value())

  below = in_process.floor()
  nearly_all = in_process.mul(Fraction(on_target - 1, on_target))
  proof is_below_the_whole(below.value(), in_process.value(), ratio(on_target - 1, on_target))
  if below.is_below(nearly_all) { below.add(Fraction(1)) } else { below }
}

// Whether `pallets` is whole, and one fewer wouldn't cover the pallets in process.
spec fn is_needed(pallets: Rational, in_process: Rational) -> Bool {
  pallets.bottom == 1 and whole(pallets.top - 1).is_below(in_process)
}

spec fn is_fewest(work: Workload, product: Int, pallets: Rational) -> Bool {
  demand = work.products.get(product) else return false
  if demand.pallets is some(count) {
    pallets == whole(count)
  } else {
    is_needed(pallets, work.in_process(product))
  }
}

spec fn is_too_low(work: Workload, product: Int, needed: Rational) -> Bool {
  work.products.get(product)?.pallets is some(count)
    and whole(count).is_below(needed)
    and is_needed(needed, work.in_process(product))
}

fn network_of(work: Workload) -> Network {
  claim result.products.size == work.products.size
  claim every at, product in result.products { product.pallets == work.products[at].pallets }

  machines = work.stations.filter_map(station => station.kind.count())
  products = List.filled_by(work.products.size, product => loads_of(work, product))
  Network { machines, products }
}

fn loads_of(work: Workload, product: Size) -> Loads {
  require product < work.products.size
  claim result.pallets == work.products[product].pallets

  var arrivals = List<Fraction>(), hours = List<Fraction>(), loads = List<Fraction>()
  var in_hand = List<Fraction>(), in_delays = Fraction(0)
  for station in work.stations {
    match station.kind {
      :machines(count) => {
        visits = work.products[product].starts.mul(station.visits[product])
        length = if visits.is_zero() { Fraction(0) } else { station.loads[product].div(visits) }
        load = station.loads[product].div(Fraction(count))
        arrivals.push(visits)
        hours.push(length)
        loads.push(load)
        in_hand.push(load.mul(length).div(Fraction(count)))
      }
      :delay => in_delays = in_delays.add(station.loads[product])
    }
  }

  Loads {
    in_process: float(work.pallets_in_process(product)),
    in_delays: float(in_delays),
    arrivals: arrivals.map(float),
    hours: hours.map(float),
    loads: loads.map(float),
    in_hand: in_hand.map(float),
    pallets: work.products[product].pallets,
  }
}

// For the figures of a line that passed the exact checks in `smallest_mix`.
pub fn float(number: Fraction) -> F64 {
  number.to_float() else panic("the pallets available and the digits allowed limit every figure")
}
