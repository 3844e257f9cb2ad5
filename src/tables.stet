// Mean value analysis of a closed queueing network with several products.
//
// A pallet that arrives at a station finds, on average, the queue that the line would have with
// that pallet left out. So the averages for every mix of n pallets follow from those for n - 1.
//
// Stations take pallets in order of arrival, so a queue is measured by its backlog: the hours until
// a machine is free for one more. That's exact if all of the steps at each station take equally
// long, and is otherwise Reiser's approximation (1979), in which each visit takes its product's
// average there. bounds.stet then corrects any waits that a line couldn't have.
// Counting the pallets in the queue instead would be simpler, but it lets a quick product overtake
// a slow one, and promises output that never comes.
//
// Once its machines are all busy, a station works through its queue as one machine would that was
// as fast as all of them. Until then nobody waits, so a step that starts at once only adds to the
// backlog if it takes the last free machine. crowding.stet works out how likely that is.
part lemmas/tables

import ./crowding { Crowding }
import ./mixes { one_fewer }
import ./network { Loads, Network }
import ./parts { Parts }
import ./textbook

// What some mixes leave for one more pallet to find.
pub type Table {
  pub readonly splits: ProofOnly<List<List<Int>>> = proof_only([]),  // one for each block
  rows: ProofOnly<List<List<Int>>> = proof_only([]),                 // the mixes
  size: Size = 0,
  backlogs: List<F64> = [],        // a row for each of them, with its backlog at each station
  crowdings: List<Crowding> = [],  // one for each too, unless every station is a single machine
}

pub fn Table.new() -> Table { Table {} }

// The mix that's being worked on. Its lists are reused, since there can be many millions of mixes.
pub type Draft {
  pub readonly counts: List<Int>,
  pub readonly outputs: List<F64>,  // the estimates
  read_at: List<Int>,  // for each product, the row of the mix that has one fewer of its pallets
} where outputs.size == counts.size and read_at.size == counts.size

pub fn Draft.new(products: Size) -> Draft {
  Draft {
    counts: List.filled(products, 0),
    outputs: List.filled(products, 0.0),
    read_at: List.filled(products, 0),
  }
}

// Works out each table from the one before, with one more pallet added to the products that grow.
// The others have their set counts from the start. Each split of the added pallets has a block of
// rows: one for each part of those counts. So a large set count only multiplies the work, where
// each added pallet compounds it.
pub type Tables {
  pub readonly network: Network,
  pub readonly grows: List<Bool>,
  pub readonly parts: Parts,
  pub readonly previous: Table,
  station_count: Size,
  has_crowding: Bool,
}
  claim @station_count == @network.machines.size and @has_crowding != @network.is_all_single()
  claim @network.products.size > 0
    and every product in @network.products { product.loads.size == @station_count }
  claim is_start_for(@grows, @parts, @network)
  claim @is_sound(@previous)

// The first table has no pallets added, so it has just one block.
pub fn Tables.new(take network: Network) -> Tables {
  require network.products.size > 0
  require every product in network.products { product.loads.size == network.machines.size }
  claim identical(result.network, old network) and result.grows.has(true)
  claim mixes.lists_all(result.previous.splits, 0, result.grows)

  products = network.products.size
  grows = growing_products(network)
  var tables = Tables {
    parts: Parts(starting_counts(network, grows)),
    grows,
    previous: Table(),
    station_count: network.machines.size,
    has_crowding: network.machines.any(count => count > 1),
    network,
  }

  var first = Table(), draft = Draft(products)
  zeros = List.filled(products, 0)
  tables.add_block(split: zeros, blocks: zeros, table: edit first, draft: edit draft)
  tables.move_on(first)
  tables
}

// Whether the search adds pallets to each product, as it does wherever no count is set. If they're
// all set, it grows the largest up to its count, since a block with every part of every count could
// be too large to hold.
fn growing_products(network: Network) -> List<Bool> {
  require network.products.size > 0
  claim result.size == network.products.size and result.has(true)

  var grows = network.products.map(product => product.pallets is none)
  if not grows.has(true) {
    largest = network.products.find_max_by(set_count) else panic("there's at least one product")
    grows[largest] = true
  }

  grows
}

fn starting_counts(network: Network, grows: [Bool]) -> List<Int> {
  List.filled_by(grows.size, at => if grows[at] { 0 } else { set_count(network.products[at]) })
}

fn set_count(product: Loads) -> Int { product.pallets else panic("a product with no count grows") }

// The next table will be worked out from this one.
pub fn Tables.move_on(edit self, take table: Table) {
  proved require @is_sound(table)
  claim identical(self, Tables { ..old self, previous: old table })

  @previous = table
}

// Adds a row for `split` with each part of the set counts. The last has them whole, and is left in
// `draft`. For each growing product, `blocks` has the previous block with one fewer of its pallets.
pub inline fn Tables.add_block(
  self,
  split: List<Int>,
  blocks: [Int],
  edit table: Table,
  edit draft: Draft,
) {
  // With the sizes tested here, the loops needn't test every index.
  require split.size == @grows.size, blocks.size == @grows.size, draft.counts.size == @grows.size
  proved require @finds_smaller_splits(split, blocks) and @is_sound(table) and @fits(draft)
  claim @is_sound(table) and table.splits == (old table).splits + [split]
  claim draft.counts == together(split, @parts.whole()) and @is_worked_out(table, draft)

  for at, part in @parts.mixes {
    // The block has a row for each part so far.
    invariant is_block_after(table.rows, (old table).rows, split, @parts.mixes[..at])
    invariant table.is_for(@network) and @fits(draft) and table.splits == (old table).splits
    invariant if at > 0 {
      draft.counts == together(split, @parts.mixes[at - 1])
        and @finds_smaller_mixes(table.rows, draft)
        and are_estimates(draft.outputs, @network, draft.counts)
    }

    for product, grows in @grows {
      draft.counts[product] = split[product] + part[product]
      draft.read_at[product] = if grows {
        blocks[product] * @parts.mixes.size + at
      } else {
        table.size - @parts.strides[product]
      }
    }

    proof rows_are_found(self, split, blocks, (old table).rows, table.rows, at, draft)
    @add_row(edit table, edit draft)
  }

  table.splits = proof_only(table.splits + [split])
}

// A growing product's smaller mixes are in the previous table, and any other's are among the recent
// rows of the new one.
inline fn Tables.source<T>(self, product: Size, previous: [T], recent: [T]) -> [T] {
  if @grows[product] { previous } else { recent }
}

// The backlogs that one of a product's pallets finds in row `at`.
inline fn Tables.found(self, recent: [F64], product: Size, at: Int) -> [F64] {
  claim identical(
    result,
    row_of(@source_of(product, @previous.backlogs, recent), at, @station_count),
  )

  backlogs = @source(product, @previous.backlogs, recent)
  backlogs[at * @station_count..][..@station_count]
}

inline fn Tables.found_crowding(self, recent: [Crowding], product: Size, at: Int) -> read Crowding {
  @source(product, @previous.crowdings, recent)[at]
}

// The hours that each product's pallets wait at each station, before any corrections.
pub fn Tables.estimated_waits(self, table: Table, draft: Draft) -> List<List<F64>> {
  proved require @is_worked_out(table, draft)
  claim identical(result, textbook.estimated_waits(@network, draft.counts))

  List.filled_by(draft.counts.size, product => {
    if draft.counts[product] == 0 { return List.filled(@station_count, 0.0) }
    copy @found(table.backlogs, product, draft.read_at[product])
  })
}

// Works out each product's output for the mix, and adds its row to the table.
inline fn Tables.add_row(self, edit table: Table, edit draft: Draft) {
  proved require table.is_for(@network) and @fits(draft) and @finds_smaller_mixes(table.rows, draft)
  claim table.is_for(@network) and table.rows == (old table).rows + [draft.counts]
  claim table.splits == (old table).splits
  claim draft.counts == (old draft).counts and draft.read_at == (old draft).read_at
  claim are_estimates(draft.outputs, @network, draft.counts)

  start = table.backlogs.size
  table.backlogs.grow_by(@station_count, 0.0)

  // With two calls, a line of single machines gets a loop of its own, which is quicker.
  if @has_crowding {
    @estimate(
      edit draft,
      table.crowdings[..],
      table.backlogs[..start],
      edit table.backlogs[start..],
    )
    table.crowdings.push(@crowding_of(draft, table.crowdings))
  } else {
    @estimate(edit draft, none, table.backlogs[..start], edit table.backlogs[start..])
  }

  table.size += 1
  table.rows = proof_only(table.rows + [draft.counts])
}

// Works out each product's output for a mix, and adds up its backlogs, which start at 0.
inline fn Tables.estimate(
  self,
  edit draft: Draft,
  crowdings: [Crowding]?,
  recent: [F64],
  edit backlogs: [F64],
) {
  proved require @fits(draft) and @finds_backlogs(recent, draft)
  proved require if crowdings is some(smaller) {
    @finds_crowdings(smaller, draft)
  } else {
    @network.is_all_single()
  }

  proved require backlogs.size == @station_count
    and every hours in backlogs { identical(hours, 0.0) }
  claim draft.counts == (old draft).counts and draft.read_at == (old draft).read_at
  claim are_estimates(draft.outputs, @network, draft.counts)
  claim identical(backlogs, textbook.backlogs(@network, draft.counts, @network.products.size))

  for product, loads in @network.products {
    draft.outputs[product] = 0.0
    pallets = draft.counts[product]
    if pallets == 0 { continue }
    found = @found(recent, product, draft.read_at[product])
    draft.outputs[product] = if crowdings is some(smaller) {
      in_hand = @blocking_work(
        loads,
        draft.counts.sum(),
        @found_crowding(smaller, product, draft.read_at[product]),
      )
      prove identical(in_hand, textbook.blocking_work(@network, draft.counts, product))
      circulate(loads, in_hand, pallets, found, edit backlogs)
    } else {
      prove identical(loads.in_hand, textbook.blocking_work(@network, draft.counts, product))
      circulate(loads, loads.in_hand, pallets, found, edit backlogs)
    }
  }
}

fn Tables.crowding_of(self, draft: Draft, recent: [Crowding]) -> Crowding {
  proved require @fits(draft) and @finds_crowdings(recent, draft)
  claim is_crowding(result, @network, draft.counts)

  if draft.counts.sum() == 0 { return Crowding(@network.machines) }
  var sum: Crowding? = none
  for index, product in @network.products {
    invariant identical(sum, textbook.crowding_of(@network, draft.counts, index))

    if draft.counts[index] == 0 { continue }
    found = @found_crowding(recent, index, draft.read_at[index])
    sum = crowding.with_product(sum, @network.machines, product.loads, product.in_delays, found)
  }

  sum else panic("the mix has a pallet")
}

// The part of a product's work in hand that makes others wait, given the crowding that one of its
// pallets finds. With fewer pallets than machines, it's none at all.
fn Tables.blocking_work(self, product: Loads, total: Int, found: Crowding) -> List<F64> {
  claim identical(result, textbook.blocking_work_given(@network.machines, product, total, found))

  List.filled_by(@station_count, at => {
    machines = @network.machines[at]
    if machines == 1 { return product.in_hand[at] }
    if total < machines { return 0.0 }
    product.in_hand[at] * found.chance_of_filling(at)
  })
}

// Returns the output of a product's pallets, given the backlogs that one finds when it arrives, and
// adds their work to `backlogs`. Both steps are Little's law.
inline fn circulate(
  product: Loads,
  in_hand: [F64],
  pallets: Int,
  found: [F64],
  edit backlogs: [F64],
) -> F64 {
  require backlogs.size == found.size, in_hand.size == found.size
  require product.loads.size == found.size, pallets > 0
  claim identical(result, textbook.output_given(product, pallets, found))
  claim identical(backlogs, textbook.with_product(old backlogs, product, in_hand, pallets, found))

  output = product.output(pallets, found)
  for at, wait in found {
    backlogs[at] += output * (in_hand[at] + product.loads[at] * wait)
  }

  output
}
