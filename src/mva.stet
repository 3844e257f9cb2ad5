// Mean value analysis of a closed queueing network with several products.
//
// A pallet that arrives at a station finds, on average, the queue that the line would have with
// that pallet left out. So the averages for every mix of n pallets follow from those for n - 1.
//
// Stations take pallets in order of arrival, so a queue is measured by its backlog: the hours until
// a machine is free for one more. That's exact if all of the steps at each station take equally
// long, and is otherwise Reiser's approximation (1979), in which each visit takes its product's
// average there.
// Counting the pallets in the queue instead would be simpler, but it lets a quick product overtake
// a slow one, and promises output that never comes.
//
// Once its machines are all busy, a station works through its queue as one machine would that was
// as fast as all of them. Until then nobody waits, so a step that starts at once only adds to the
// backlog if it takes the last free machine. crowding.stet works out how likely that is.
part lemmas/mva

import math
import ./crowding { Crowding }
import ./factory { MachineCount, PalletCount }
import ./mixes { comes_before, first_mix, is_mix_of, next_mix, one_fewer }
import ./textbook { billionths }

// What one product asks of the line at its target. Each list has an item for each station.
pub data Loads {
  in_process: F64,      // the sum of its loads, on every machine and in every delay
  in_delays: F64,       // the part of that which is in delays
  arrivals: List<F64>,  // pallets an hour
  loads: List<F64>,     // on each of the station's machines
  // What it makes others wait: the load times an average visit's hours, shared among the machines.
  in_hand: List<F64>,
  pallets: PalletCount? = none,  // its count, if that's already decided
} where arrivals.size == loads.size and in_hand.size == loads.size

// `machines` has each station's count. Delays have no queues, so here they aren't stations.
pub data Network { machines: List<MachineCount>, products: List<Loads> }

// Whether the mix has a count for each product, and the right one wherever that's set.
pub spec fn Network.allows(self, counts: [Int]) -> Bool {
  counts.size == @products.size and every at, product in @products {
    if product.pallets is some(count) { counts[at] == count }
  }
}

fn Network.keeps_set_counts(self, counts: [Int]) -> Bool {
  proved require counts.size == @products.size
  claim result == @allows(counts)

  for at, product in @products {
    if product.pallets is some(count) and counts[at] != count { return false }
  }

  true
}

// How a mix of pallets performs.
pub data Outcome {
  counts: List<Int>,   // each product's pallets
  outputs: List<F64>,  // each product's output, as a share of its target
  queues: List<F64>,   // the pallets at each station, counting those on its machines
  score: Int,          // the lowest of the outputs, in billionths
}

// Scores are rounded so that float error can't spoil an exact tie, whether with the target or
// between two mixes. Round numbers often make one.
pub const on_target = 1_000_000_000

// Whether these are the figures that the plain recursion gives for this mix.
pub spec fn Outcome.is_analysis_of(self, network: Network) -> Bool {
  @outputs.size == network.products.size
    and (every at, output in @outputs { identical(output, textbook.output(network, @counts, at)) })
    and are_queues(@queues, network, @counts, network.products.size)
    and (every output in @outputs { @score <= billionths(output) })
    and any output in @outputs { @score == billionths(output) }
}

// Whether no allowed mix of this total does better than `score` for its worst-off product.
pub spec fn none_beats(network: Network, total: Int, score: Int) -> Bool {
  every mix: List<Int> {
    if network.allows(mix) and is_mix_of(mix, total) {
      textbook.scores_at_most(network, mix, score)
    }
  }
}

pub type Analysis {
  pub readonly network: Network,
  pub readonly pallets: Size,
  station_count: Size,
  // A mix follows from smaller ones, so none over a set count is needed.
  limits: List<PalletCount>,
  rows: ProofOnly<List<List<Int>>>,  // each mix of `pallets`, in the order that `next_mix` gives
  backlogs: List<F64>,  // a row for each of those mixes, with its backlog at each station
  crowdings: List<Crowding>?,  // one for each of them too, unless every station is a single machine
  at_limit: List<List<Bool>>?,  // for each product, the rows where it's at its limit, if any is set
}
  claim @station_count == @network.machines.size
  claim @network.products.size > 0
    and every product in @network.products { product.loads.size == @station_count }
  claim are_limits(@limits, @network)
  claim mixes.lists_all(@rows, @pallets, @limits)
  claim if @at_limit is some(marks) {
    are_marks(marks, @rows, @limits)
  } else {
    every limit in @limits { limit == mixes.no_limit }
  }

  claim is_table(@backlogs, @network, @rows)
  claim if @crowdings is some(all) {
    are_crowdings(all, @network, @rows)
  } else {
    @network.is_all_single()
  }

// Starts with an empty line.
pub fn Analysis.new(take network: Network) -> Analysis {
  require network.products.size > 0
  require every product in network.products { product.loads.size == network.machines.size }
  claim result.pallets == 0 and identical(result.network, old network)

  station_count = network.machines.size
  limits = network.products.map(product => PalletCount(product.pallets else mixes.no_limit))
  spec empty = List.filled(limits.size, 0)
  backlogs = List.filled(station_count, 0.0)
  crowdings: List<Crowding>? = if network.machines.any(count => count > 1) {
    [Crowding(network.machines)]
  } else {
    none
  }

  at_limit: List<List<Bool>>? = if limits.any(limit => limit < mixes.no_limit) {
    List.filled(limits.size, List.filled(1, false))
  } else {
    none
  }

  rows: ProofOnly<List<List<Int>>> = proof_only([empty])
  Analysis { network, pallets: 0, station_count, limits, rows, backlogs, crowdings, at_limit }
}

// Analyzes every mix that has one more pallet in total. Of those that keep the set counts, it
// returns the one with the best score, which is -1 if there's none. In a tie, the earlier products
// get the pallets.
pub fn Analysis.add_pallet(edit self) -> Outcome {
  claim @pallets == old @pallets + 1 and identical(@network, old @network)
  claim result.counts.size == @network.products.size and is_mix_of(result.counts, @pallets)
  claim if result.score >= 0 {
    result.is_analysis_of(@network) and @network.allows(result.counts)
  }

  claim none_beats(@network, @pallets, max(result.score, 0))

  total = @pallets + 1
  var counts = first_mix(@limits, total)
  var outputs = List.filled(@network.products.size, 0.0)
  var best = Outcome { counts, outputs, queues: [], score: -1 }
  var backlogs = List<F64>(), crowdings = List<Crowding>()
  var at_limit = List.filled(counts.size, List<Bool>())
  spec var seen = List<List<Int>>()

  // Taking a pallet from one product keeps the mixes in order, so the smaller mixes that each
  // product needs are simply the previous rows, read from start to end. It skips those where it's
  // at its limit.
  var read_at = List.filled(@network.products.size, 0)

  loop {
    // The new table has a row for each mix so far.
    invariant mixes.is_mix_within(counts, total, @limits)
    invariant mixes.lists_before(seen, counts, total, @limits)
      and is_table(backlogs, @network, seen)
    invariant if @crowdings is not none { are_crowdings(crowdings, @network, seen) }
    invariant if @at_limit is not none { are_marks(at_limit, seen, @limits) }

    // Each product has read just the previous rows that those mixes needed.
    invariant every product in 0..@network.products.size {
      mixes.is_cursor(@rows, product, read_at[product], counts, @limits)
    }

    // `best` has a real mix's figures, and no allowed mix so far beats it.
    invariant best.score >= -1 and if best.score >= 0 { best.is_analysis_of(@network) }
    invariant if best.score >= 0 { @network.allows(best.counts) }
    invariant every mix in seen {
      if @network.allows(mix) { textbook.scores_at_most(@network, mix, max(best.score, 0)) }
    }

    if @at_limit is some(skipped) {
      spec unskipped = read_at
      skip_rows(edit read_at, skipped)
      prove every product in 0..counts.size {
        mixes.is_cursor(@rows, product, read_at[product], counts, @limits)
          and mixes.has_skipped(@rows, product, read_at[product], @limits)
      } by {
        skipping_is_safe(
          skipped,
          @rows,
          product,
          unskipped[product],
          read_at[product],
          counts,
          @limits,
        )
      }

      mark_limits(edit at_limit, proof_only(seen), counts, @limits)
    }

    prove every product in 0..counts.size {
      mixes.has_skipped(@rows, product, read_at[product], @limits)
    }

    proof cursors_find(self, counts, read_at)

    spec earlier = backlogs
    start = backlogs.size
    backlogs.grow_by(@station_count, 0.0)

    // With two calls, a line of single machines gets a loop of its own, which is quicker.
    if @crowdings is some(smaller) {
      @estimate(counts, read_at, smaller[..], edit outputs, edit backlogs[start..])
      crowdings.push(@crowding_of(counts, read_at, smaller))
    } else {
      @estimate(counts, read_at, none, edit outputs, edit backlogs[start..])
    }

    proof row_added(earlier, @network, seen, counts)

    // Cutting back never raises a score, so most mixes are ruled out without it.
    ceiling = score_of(outputs)
    proof cutting_back_never_helps(@network, counts, outputs, ceiling)
    if ceiling > best.score and @network.keeps_set_counts(counts) {
      possible = @cut_back(counts, outputs)
      score = score_of(possible)
      if score > best.score {
        queues = @queues(counts, outputs, possible, read_at)
        best = Outcome { counts, outputs: possible, queues, score }
      }
    }

    prove if @network.allows(counts) {
      textbook.scores_at_most(@network, counts, max(best.score, 0))
    }

    spec current = counts
    spec was_at = read_at
    advance(edit read_at, counts)
    has_next = next_mix(edit counts, @limits)
    proof mixes.listing_grows(seen, current, counts, has_next, total, @limits)
    spec seen = seen + [current]
    if not has_next { break }
    prove every product in 0..@network.products.size {
      mixes.is_cursor(@rows, product, read_at[product], counts, @limits)
    } by {
      mixes.cursor_moves(@rows, product, was_at[product], current, counts, total, @limits)
    }
  }

  proof limits_lose_nothing(@network, seen, total, @limits, max(best.score, 0))
  @pallets = total
  @rows = proof_only(seen)
  @backlogs = backlogs
  if @crowdings is not none { @crowdings = crowdings }
  if @at_limit is not none { @at_limit = at_limit }
  best
}

fn skip_rows(edit read_at: [Int], skipped: [List<Bool>]) {
  proved require read_at.size == skipped.size
  claim every product, marks in skipped {
    is_next_unmarked(marks, (old read_at)[product], read_at[product])
  }

  for product, is_skipped in skipped {
    var at = read_at[product]
    while is_skipped.get(at) == true { at += 1 }
    read_at[product] = at
  }
}

fn mark_limits(
  edit at_limit: [List<Bool>],
  rows: ProofOnly<List<List<Int>>>,
  counts: List<Int>,
  limits: [PalletCount],
) {
  proved require are_marks(at_limit, rows, limits), counts.size == limits.size
  claim are_marks(at_limit, rows + [counts], limits)

  for product, count in counts { at_limit[product].push(count >= limits[product]) }
}

inline fn advance(edit read_at: [Int], counts: [Int]) {
  require read_at.size == counts.size
  claim every at, count in counts {
    read_at[at] == (old read_at)[at] + if count > 0 { 1 } else { 0 }
  }

  for product, count in counts {
    if count > 0 { read_at[product] += 1 }
  }
}

inline fn Analysis.row(self, at: Int) -> [F64] {
  claim identical(result, row_of(@backlogs, at, @station_count))

  @backlogs[at * @station_count..][..@station_count]
}

// Works out each product's output for a mix, and adds up its backlogs, which start at 0.
inline fn Analysis.estimate(
  self,
  counts: [Int],
  read_at: [Int],
  crowdings: [Crowding]?,
  edit outputs: [F64],
  edit backlogs: [F64],
) {
  proved require @finds_smaller_mixes(counts, read_at) and outputs.size == counts.size
  proved require if crowdings is some(smaller) {
    @finds_smaller_crowdings(counts, read_at, smaller)
  } else {
    @network.is_all_single()
  }

  proved require backlogs.size == @station_count
    and every hours in backlogs { identical(hours, 0.0) }
  claim are_estimates(outputs, @network, counts)
  claim identical(backlogs, textbook.backlogs(@network, counts, @network.products.size))

  for product, loads in @network.products {
    outputs[product] = 0.0
    if counts[product] == 0 { continue }
    outputs[product] = if crowdings is some(smaller) {
      in_hand = @holdups(loads, smaller[read_at[product]])
      prove identical(in_hand, textbook.holdups(@network, counts, product))
      crowded = Loads { ..copy loads, in_hand }
      circulate(crowded, counts[product], @row(read_at[product]), edit backlogs)
    } else {
      prove identical(loads.in_hand, textbook.holdups(@network, counts, product))
      circulate(loads, counts[product], @row(read_at[product]), edit backlogs)
    }
  }
}

// The part of a product's work in hand that makes others wait, given the crowding that one of its
// pallets finds. With fewer pallets than machines, it's none at all.
fn Analysis.holdups(self, product: Loads, found: Crowding) -> List<F64> {
  claim identical(result, textbook.holdups_given(@network.machines, product, @pallets + 1, found))

  List.filled_by(@station_count, at => {
    machines = @network.machines[at]
    if machines == 1 { return product.in_hand[at] }
    if @pallets + 1 < machines { return 0.0 }
    product.in_hand[at] * found.chance_of_filling(at)
  })
}

fn Analysis.crowding_of(self, counts: [Int], read_at: [Int], smaller: [Crowding]) -> Crowding {
  proved require @finds_smaller_mixes(counts, read_at)
    and @finds_smaller_crowdings(counts, read_at, smaller)
  claim is_crowding(result, @network, counts)

  var sum: Crowding? = none
  for index, product in @network.products {
    invariant identical(sum, textbook.crowding_of(@network, counts, index))

    if counts[index] == 0 { continue }
    found = smaller[read_at[index]]
    sum = crowding.with_product(sum, @network.machines, product.loads, product.in_delays, found)
  }

  sum else panic("a mix has a pallet")
}

// Returns the output of a product's pallets, given the backlogs that one finds when it arrives, and
// adds their work to `backlogs`. Both steps are Little's law.
fn circulate(product: Loads, pallets: Int, found: [F64], edit backlogs: [F64]) -> F64 {
  require backlogs.size == found.size
  require product.loads.size == found.size, pallets > 0
  claim identical(result, textbook.output_given(product, pallets, found))
  claim identical(
    backlogs,
    textbook.with_product(old backlogs, product, product.in_hand, pallets, found),
  )

  output = F64(pallets) / (product.in_process + math.dot(product.arrivals, found))
  spec wanted = textbook.with_product(backlogs, product, product.in_hand, pallets, found)
  for at, wait in found {
    invariant every done in 0..at { identical(backlogs[done], wanted[done]) }
    invariant every left in at..found.size { identical(backlogs[left], (old backlogs)[left]) }

    backlogs[at] += output * (product.in_hand[at] + product.loads[at] * wait)
  }

  output
}

// The approximation can keep a machine busy for more than all of the time. No machine does that,
// so the products that visit its station are slowed until it fits.
fn Analysis.cut_back(self, counts: [Int], outputs: [F64]) -> List<F64> {
  proved require counts.size == @network.products.size and are_estimates(outputs, @network, counts)
  claim result.size == @network.products.size
  claim every at, output in result { identical(output, textbook.output(@network, counts, at)) }

  busy = List.filled_by(@station_count, at => @busy_share(counts, outputs, at))
  var possible = List<F64>()
  for index, product in @network.products {
    var excess = 1.0
    for at, load in product.loads {
      invariant identical(excess, textbook.excess(@network, counts, product.loads, at))

      if load > 0.0 { excess = max(excess, busy[at]) }
    }

    possible.push(outputs[index] / excess)
  }

  possible
}

// The pallets that cutting back takes off the rest of a route wait at its overfull stations.
fn Analysis.queues(
  self,
  counts: [Int],
  outputs: [F64],
  possible: [F64],
  read_at: [Int],
) -> List<F64> {
  proved require @finds_smaller_mixes(counts, read_at) and are_estimates(outputs, @network, counts)
  proved require every at, output in possible {
    identical(output, textbook.output(@network, counts, at))
  }

  claim are_queues(result, @network, counts, @network.products.size)

  busy = List.filled_by(@station_count, at => @busy_share(counts, outputs, at))
  var queues = List.filled(@station_count, 0.0)
  for index, product in @network.products {
    invariant are_queues(queues, @network, counts, index)

    if counts[index] == 0 { continue }
    held_back = F64(counts[index]) * (1.0 - possible[index] / outputs[index])
    overflows = List.filled_by(@station_count, at => {
      if product.loads[at] > 0.0 { max(busy[at] - 1.0, 0.0) } else { 0.0 }
    })

    prove identical(overflows, textbook.overflows(@network, counts, product.loads))
    total_overflow = overflows.sum()
    prove identical(total_overflow, textbook.overflows(@network, counts, product.loads).sum())
    for at, wait in @row(read_at[index]) {
      invariant every station, queue in queues {
        identical(
          queue,
          textbook.queue(@network, counts, station, if station < at { index + 1 } else { index }),
        )
      }

      prove identical(queues[at], textbook.queue(@network, counts, at, index))
      prove identical(wait, textbook.wait(@network, counts, index, at))
      on_machines = product.loads[at] * F64(@network.machines[at])
      queues[at] += possible[index] * (on_machines + product.arrivals[at] * wait)
      if overflows[at] > 0.0 { queues[at] += held_back * overflows[at] / total_overflow }
      prove identical(queues[at], textbook.queue(@network, counts, at, index + 1))
    }
  }

  queues
}

fn Analysis.busy_share(self, counts: [Int], outputs: [F64], station: Size) -> F64 {
  proved require counts.size == @network.products.size and are_estimates(outputs, @network, counts)
  claim identical(result, textbook.busy(@network, counts, station, @network.products.size))

  var share = 0.0
  for index, product in @network.products {
    if counts[index] != 0 { share += outputs[index] * product.loads[station] }
  }

  share
}

// The score stops growing at billions of times the target, where there's nothing left to choose.
pub fn score_of(outputs: [F64]) -> Int {
  claim every output in outputs { result <= billionths(output) }
  claim any output in outputs { result == billionths(output) }

  lowest = outputs.min() else panic("there's at least one product")
  prove every output in outputs { billionths(lowest) <= billionths(output) } by {
    rounding_keeps_order(lowest, output)
  }

  (lowest * F64(on_target)).round().to_int_clamped()
}
