// Mean value analysis of a closed queueing network with several products.
//
// A pallet that arrives at a station finds, on average, the queue that the line would have with
// that pallet left out. So the averages for every mix of n pallets follow from those for n - 1.
//
// Stations take pallets in order of arrival, so a queue is measured by its backlog: the hours until
// a machine is free for one more. That's exact if all of the steps at each station take equally
// long, and is otherwise Reiser's approximation (1979), in which each visit takes its product's
// average there. bounds.stet then corrects any waits that a line couldn't have.
// Counting the pallets in the queue instead would be simpler, but it lets a quick product overtake
// a slow one, and promises output that never comes.
//
// Once its machines are all busy, a station works through its queue as one machine would that was
// as fast as all of them. Until then nobody waits, so a step that starts at once only adds to the
// backlog if it takes the last free machine. crowding.stet works out how likely that is.
part lemmas/mva

import ./bounds { Mix }
import ./crowding { Crowding }
import ./mixes { first_mix, is_mix_of, next_mix, one_fewer }
import ./network { Loads, Network }
import ./outcome { Outcome }
import ./parts { Parts }
import ./scoring { Score, score_of }
import ./solo { Solo }
import ./textbook

// Whether no allowed mix of this total does better than `score` for its worst-off product.
pub spec fn none_beats(network: Network, total: Int, score: Int) -> Bool {
  every mix: List<Int> {
    if network.allows(mix) and is_mix_of(mix, total) {
      textbook.scores_at_most(network, mix, score)
    }
  }
}

// Whether these are the figures of an allowed mix of this total.
pub spec fn is_candidate(mix: Outcome, network: Network, total: Int) -> Bool {
  mix.is_analysis_of(network) and network.allows(mix.counts) and is_mix_of(mix.counts, total)
}

// What some mixes leave for one more pallet to find.
data Table {
  rows: ProofOnly<List<List<Int>>> = proof_only([]),  // the mixes
  size: Size = 0,
  backlogs: List<F64> = [],        // a row for each of them, with its backlog at each station
  crowdings: List<Crowding> = [],  // one for each too, unless every station is a single machine
}

// The search adds pallets to the products that grow. The others have their set counts from the
// start. Each split of the added pallets has a block of rows: one for each part of those counts.
// So a large set count only multiplies the work, where each added pallet compounds it.
pub type Analysis {
  pub readonly network: Network,
  pub readonly pallets: Int,
  added: Int,
  station_count: Size,
  has_crowding: Bool,
  grows: List<Bool>,
  parts: Parts,
  splits: ProofOnly<List<List<Int>>>,  // each mix of `added`, in the order of `next_mix`
  table: Table,
  // For each product and count, the line that one of its pallets would find if they were alone.
  // An even line has no need of them.
  solos: List<List<Solo>>?,
}
  claim @station_count == @network.machines.size and @has_crowding != @network.is_all_single()
  claim @network.products.size > 0
    and every product in @network.products { product.loads.size == @station_count }
  claim is_start_for(@grows, @parts, @network)
  claim @added >= -1 and @pallets == @added + whole_of(@parts).sum()
  claim mixes.lists_all(@splits, @added, @grows)
  claim are_blocks(@table.rows, @splits, @parts.mixes) and @table.is_for(@network)
  claim if @solos is some(solos) {
    not @network.is_even() and bounds.are_solos(solos, @network)
  } else {
    @network.is_even()
  }

// Starts with just the set counts on the line.
pub fn Analysis.new(take network: Network) -> Analysis {
  require network.products.size > 0
  require every product in network.products { product.loads.size == network.machines.size }
  claim identical(result.network, old network)
  claim every total: Int {
    if total <= result.pallets { none_beats(result.network, total, 0) }
  }

  grows = growing_products(network)
  set_counts = starting_counts(network, grows)
  var analysis = Analysis {
    pallets: set_counts.sum() - 1,
    added: -1,
    station_count: network.machines.size,
    has_crowding: network.machines.any(count => count > 1),
    grows,
    parts: Parts(set_counts),
    splits: proof_only([]),
    table: Table {},
    solos: if network.is_even() {
      none
    } else {
      network.products.map(_ => [Solo(network.machines)])
    },
    network,
  }

  _ = analysis.add_pallet()
  proof a_growing_product_has_none(analysis.network, set_counts)
  analysis
}

// Whether the search adds pallets to each product, as it does wherever no count is set. If they're
// all set, it grows the largest up to its count, since a block with every part of every count could
// be too large to hold.
fn growing_products(network: Network) -> List<Bool> {
  require network.products.size > 0
  claim result.size == network.products.size and result.has(true)

  var grows = network.products.map(product => product.pallets is none)
  if not grows.has(true) {
    largest = network.products.find_max_by(set_count) else panic("there's at least one product")
    grows[largest] = true
  }

  grows
}

fn starting_counts(network: Network, grows: [Bool]) -> List<Int> {
  List.filled_by(grows.size, at => if grows[at] { 0 } else { set_count(network.products[at]) })
}

fn set_count(product: Loads) -> Int { product.pallets else panic("a product with no count grows") }

// Analyzes every mix that has one more pallet in total, and keeps the set counts. It returns the
// one with the best score, or none if no mix is above `to_beat`. In a tie, the earlier products get
// the pallets.
pub fn Analysis.add_pallet(edit self, to_beat: Score? = none) -> Outcome? {
  claim @pallets == old @pallets + 1 and identical(@network, old @network)
  claim if result is some(best) {
    is_candidate(best, @network, @pallets) and best.beats(to_beat)
  }

  claim none_beats(@network, @pallets, result?.score else to_beat else 0)

  @extend_solos()
  total = @added + 1
  products = @network.products.size
  var split = first_mix(@grows, total)
  var draft = Draft {
    counts: List.filled(products, 0),
    read_at: List.filled(products, 0),
    outputs: List.filled(products, 0.0),
  }

  var best: Outcome? = none
  var table = Table {}
  spec var seen = List<List<Int>>()

  // Taking a pallet from one product keeps the splits in order, so the blocks that each growing
  // product needs are simply the previous table's, read from start to end.
  var blocks = List.filled(products, 0)

  loop {
    // The new table has a block for each split so far.
    invariant mixes.is_mix_among(split, total, @grows)
    invariant mixes.lists_before(seen, split, total, @grows)
    invariant are_blocks(table.rows, seen, @parts.mixes) and table.is_for(@network)

    // Each product has read just the previous blocks that those splits needed.
    invariant every product in 0..products {
      mixes.is_cursor(@splits, product, blocks[product], split, @grows)
    }

    // `best` has a real mix's figures, and no allowed mix so far beats it.
    invariant if best is some(mix) {
      is_candidate(mix, @network, @pallets + 1) and mix.beats(to_beat)
    }

    invariant every done in seen { @scores_at_most(done, best?.score else to_beat else 0) }

    proof cursors_find(self, split, blocks)
    spec earlier = table.rows
    @add_block(split, blocks, edit table, edit draft)
    proof block_added(earlier, table.rows, seen, split, @parts.mixes)
    proof sums_add(split, whole_of(@parts))

    if @if_better(table, draft, best?.score else to_beat) is some(mix) { best = mix }
    prove @scores_at_most(split, best?.score else to_beat else 0)

    spec current = split
    spec was_at = blocks
    advance(edit blocks, split)
    has_next = next_mix(edit split, @grows)
    proof mixes.listing_grows(seen, current, split, has_next, total, @grows)
    spec seen = seen + [current]
    if not has_next { break }
    prove every product in 0..products {
      mixes.is_cursor(@splits, product, blocks[product], split, @grows)
    } by {
      mixes.cursor_moves(@splits, product, was_at[product], current, split, total, @grows)
    }
  }

  proof splits_lose_nothing(self, seen, best?.score else to_beat else 0)
  @pallets += 1
  @added = total
  @splits = proof_only(seen)
  @table = table
  best
}

// The mix that's being worked on. Its lists are reused, since there can be many millions of mixes.
data Draft {
  counts: List<Int>,
  read_at: List<Int>,  // for each product, the row of the mix that has one fewer of its pallets
  outputs: List<F64>,  // the estimates
}

// Adds a row for `split` with each part of the set counts. The last has them whole, and is left in
// `draft`.
inline fn Analysis.add_block(
  self,
  split: [Int],
  blocks: [Int],
  edit table: Table,
  edit draft: Draft,
) {
  proved require @finds_smaller_splits(split, blocks) and table.is_for(@network) and @fits(draft)
  claim table.is_for(@network) and @fits(draft)
  claim is_block_after(table.rows, (old table).rows, split, @parts.mixes)
  claim draft.counts == together(split, whole_of(@parts))
  claim @finds_smaller_mixes(table.rows, draft)
    and are_estimates(draft.outputs, @network, draft.counts)

  for at, part in @parts.mixes {
    // The block has a row for each part so far.
    invariant is_block_after(table.rows, (old table).rows, split, @parts.mixes[..at])
    invariant table.is_for(@network) and @fits(draft)
    invariant if at > 0 {
      draft.counts == together(split, @parts.mixes[at - 1])
        and @finds_smaller_mixes(table.rows, draft)
        and are_estimates(draft.outputs, @network, draft.counts)
    }

    for product, grows in @grows {
      draft.counts[product] = split[product] + part[product]
      draft.read_at[product] = if grows {
        blocks[product] * @parts.mixes.size + at
      } else {
        table.size - @parts.strides[product]
      }
    }

    proof rows_are_found(self, split, blocks, (old table).rows, table.rows, at, draft)
    @add_row(edit table, edit draft)
  }
}

inline fn advance(edit read_at: [Int], counts: [Int]) {
  require read_at.size == counts.size
  claim every at, count in counts {
    read_at[at] == (old read_at)[at] + if count > 0 { 1 } else { 0 }
  }

  for product, count in counts {
    if count > 0 { read_at[product] += 1 }
  }
}

// The backlogs that one of a product's pallets finds in row `at`. A growing product's smaller mixes
// are in the previous table, and any other's are among the `recent` rows of the new one.
inline fn Analysis.found(self, recent: [F64], product: Size, at: Int) -> [F64] {
  claim identical(
    result,
    row_of(if @grows[product] { @table.backlogs[..] } else { recent }, at, @station_count),
  )

  backlogs = if @grows[product] { @table.backlogs[..] } else { recent }
  backlogs[at * @station_count..][..@station_count]
}

inline fn Analysis.found_crowding(
  self,
  recent: [Crowding],
  product: Size,
  at: Int,
) -> read Crowding {
  if @grows[product] { @table.crowdings[at] } else { recent[at] }
}

// The draft's final figures, if it has the set counts and scores more than `to_beat`.
inline fn Analysis.if_better(self, table: Table, draft: Draft, to_beat: Score?) -> Outcome? {
  proved require table.is_for(@network) and @finds_smaller_mixes(table.rows, draft)
  proved require are_estimates(draft.outputs, @network, draft.counts)
  claim if result is some(mix) {
    mix.counts == draft.counts
      and is_candidate(mix, @network, draft.counts.sum())
      and mix.beats(to_beat)
  }

  claim if @network.allows(draft.counts) {
    textbook.scores_at_most(@network, draft.counts, result?.score else to_beat else 0)
  }

  if to_beat is some(score) and @cannot_beat(draft, score) {
    proof outcome.trimming_never_helps(@network, draft.counts, score)
    return none
  }

  if not @network.keeps_set_counts(draft.counts) { return none }
  outcome.if_better(@network, draft.counts, @waits(table, draft), to_beat)
}

fn Analysis.waits(self, table: Table, draft: Draft) -> List<List<F64>> {
  proved require table.is_for(@network) and @finds_smaller_mixes(table.rows, draft)
  claim identical(result, textbook.waits(@network, draft.counts))

  proof backlogs_are_found(self, table, draft)
  estimates = List.filled_by(draft.counts.size, product => {
    if draft.counts[product] == 0 { return List.filled(@station_count, 0.0) }
    copy @found(table.backlogs, product, draft.read_at[product])
  })

  prove identical(estimates, textbook.estimated_waits(@network, draft.counts))
  solos = @solos else return estimates
  mix = Mix { network: @network, counts: draft.counts }
  alone = List.filled_by(solos.size, product => copy mix.alone(product, solos))
  prove identical(alone, textbook.waits_alone(@network, draft.counts))
  mix.corrected(estimates, alone)
}

// Correcting the waits is slow, and most mixes are ruled out without it.
inline fn Analysis.cannot_beat(self, draft: Draft, score: Score) -> Bool {
  proved require textbook.is_mix_for(@network, draft.counts)
    and are_estimates(draft.outputs, @network, draft.counts)
  claim if result { textbook.untrimmed_at_most(@network, draft.counts, score) }

  solos = @solos else return score_of(draft.outputs) <= score
  mix = Mix { network: @network, counts: draft.counts }
  if not mix.cannot_beat(draft.outputs, solos, score) { return false }
  proof ceiling_holds(@network, draft.counts, draft.outputs, score)
  true
}

// Gives each product a line for every count that it can have with one more pallet added.
fn Analysis.extend_solos(edit self) {
  claim identical(self, Analysis { ..old self, solos: @solos })

  edit solos = @solos else return
  for product, loads in @network.products {
    most = if @grows[product] { @added + 1 } else { @parts.mixes[@parts.mixes.size - 1][product] }

    edit lines = solos[product]
    while lines.size < most {
      lines.push(lines[lines.size - 1].with_one_more(@network.machines, loads))
    }
  }
}

// Works out each product's output for the mix, and adds its row to the table.
inline fn Analysis.add_row(self, edit table: Table, edit draft: Draft) {
  proved require table.is_for(@network) and @fits(draft) and @finds_smaller_mixes(table.rows, draft)
  claim table.is_for(@network) and table.rows == (old table).rows + [draft.counts]
  claim draft.counts == (old draft).counts and draft.read_at == (old draft).read_at
  claim are_estimates(draft.outputs, @network, draft.counts)

  proof backlogs_are_found(self, table, draft)
  spec earlier = table.backlogs
  start = table.backlogs.size
  table.backlogs.grow_by(@station_count, 0.0)

  // With two calls, a line of single machines gets a loop of its own, which is quicker.
  if @has_crowding {
    @estimate(
      edit draft,
      table.crowdings[..],
      table.backlogs[..start],
      edit table.backlogs[start..],
    )
    table.crowdings.push(@crowding_of(draft, table.crowdings))
  } else {
    @estimate(edit draft, none, table.backlogs[..start], edit table.backlogs[start..])
  }

  proof row_added(earlier, @network, table.rows, draft.counts)
  table.size += 1
  table.rows = proof_only(table.rows + [draft.counts])
}

// Works out each product's output for a mix, and adds up its backlogs, which start at 0.
inline fn Analysis.estimate(
  self,
  edit draft: Draft,
  crowdings: [Crowding]?,
  recent: [F64],
  edit backlogs: [F64],
) {
  proved require @fits(draft) and @finds_backlogs(recent, draft)
  proved require if crowdings is some(smaller) {
    @finds_crowdings(smaller, draft)
  } else {
    @network.is_all_single()
  }

  proved require backlogs.size == @station_count
    and every hours in backlogs { identical(hours, 0.0) }
  claim draft.counts == (old draft).counts and draft.read_at == (old draft).read_at
  claim are_estimates(draft.outputs, @network, draft.counts)
  claim identical(backlogs, textbook.backlogs(@network, draft.counts, @network.products.size))

  for product, loads in @network.products {
    draft.outputs[product] = 0.0
    pallets = draft.counts[product]
    if pallets == 0 { continue }
    found = @found(recent, product, draft.read_at[product])
    draft.outputs[product] = if crowdings is some(smaller) {
      in_hand = @blocking_work(
        loads,
        draft.counts.sum(),
        @found_crowding(smaller, product, draft.read_at[product]),
      )
      prove identical(in_hand, textbook.blocking_work(@network, draft.counts, product))
      circulate(loads, in_hand, pallets, found, edit backlogs)
    } else {
      prove identical(loads.in_hand, textbook.blocking_work(@network, draft.counts, product))
      circulate(loads, loads.in_hand, pallets, found, edit backlogs)
    }
  }
}

fn Analysis.crowding_of(self, draft: Draft, recent: [Crowding]) -> Crowding {
  proved require @fits(draft) and @finds_crowdings(recent, draft)
  claim is_crowding(result, @network, draft.counts)

  if draft.counts.sum() == 0 { return Crowding(@network.machines) }
  var sum: Crowding? = none
  for index, product in @network.products {
    invariant identical(sum, textbook.crowding_of(@network, draft.counts, index))

    if draft.counts[index] == 0 { continue }
    found = @found_crowding(recent, index, draft.read_at[index])
    sum = crowding.with_product(sum, @network.machines, product.loads, product.in_delays, found)
  }

  sum else panic("the mix has a pallet")
}

// The part of a product's work in hand that makes others wait, given the crowding that one of its
// pallets finds. With fewer pallets than machines, it's none at all.
fn Analysis.blocking_work(self, product: Loads, total: Int, found: Crowding) -> List<F64> {
  claim identical(result, textbook.blocking_work_given(@network.machines, product, total, found))

  List.filled_by(@station_count, at => {
    machines = @network.machines[at]
    if machines == 1 { return product.in_hand[at] }
    if total < machines { return 0.0 }
    product.in_hand[at] * found.chance_of_filling(at)
  })
}

// Returns the output of a product's pallets, given the backlogs that one finds when it arrives, and
// adds their work to `backlogs`. Both steps are Little's law.
inline fn circulate(
  product: Loads,
  in_hand: [F64],
  pallets: Int,
  found: [F64],
  edit backlogs: [F64],
) -> F64 {
  require backlogs.size == found.size, in_hand.size == found.size
  require product.loads.size == found.size, pallets > 0
  claim identical(result, textbook.output_given(product, pallets, found))
  claim identical(backlogs, textbook.with_product(old backlogs, product, in_hand, pallets, found))

  output = product.output(pallets, found)
  for at, wait in found {
    backlogs[at] += output * (in_hand[at] + product.loads[at] * wait)
  }

  output
}
