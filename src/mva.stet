// The search: it adds one pallet at a time, and finds the best mix of each total. tables.stet
// estimates every mix, and only one that might be the best is corrected and given its final
// figures.
part lemmas/mva

import ./bounds { Mix }
import ./mixes { first_mix, is_mix_of, next_mix, one_fewer }
import ./network { Network }
import ./outcome { Outcome }
import ./scoring { Score, score_of }
import ./solo { Solo }
import ./tables { Draft, Table, Tables, are_estimates, together }
import ./textbook

// Whether no allowed mix of this total does better than `score` for its worst-off product.
pub spec fn none_beats(network: Network, total: Int, score: Int) -> Bool {
  every mix: List<Int> {
    if network.allows(mix) and is_mix_of(mix, total) {
      textbook.scores_at_most(network, mix, score)
    }
  }
}

// Whether these are the figures of an allowed mix of this total.
pub spec fn is_candidate(mix: Outcome, network: Network, total: Int) -> Bool {
  mix.is_analysis_of(network) and network.allows(mix.counts) and is_mix_of(mix.counts, total)
}

pub type Analysis {
  pub readonly tables: Tables,
  pub readonly pallets: Int,
  added: Int,  // the pallets beyond those that it started with
  // For each product and count, the line that one of its pallets would find if they were alone.
  // An even line has no need of them.
  solos: List<List<Solo>>?,
}
  claim @added >= 0 and @pallets == @added + @tables.parts.whole().sum()
  claim mixes.lists_all(@tables.previous.splits, @added, @tables.grows)
  claim if @solos is some(solos) {
    not @tables.network.is_even() and bounds.are_solos(solos, @tables.network)
  } else {
    @tables.network.is_even()
  }

// The products that grow start with no pallets and make nothing, so the first mix needs no score.
pub fn Analysis.new(take network: Network) -> Analysis {
  require network.products.size > 0
  require every product in network.products { product.loads.size == network.machines.size }
  claim identical(result.tables.network, old network)
  claim every total: Int {
    if total <= result.pallets { none_beats(result.tables.network, total, 0) }
  }

  solos: List<List<Solo>>? = if network.is_even() {
    none
  } else {
    network.products.map(_ => [Solo(network.machines)])
  }

  tables = Tables(network)
  proof a_growing_product_has_none(tables.network, tables.parts.whole())
  Analysis { pallets: tables.parts.whole().sum(), added: 0, solos, tables }
}

// Analyzes every mix that has one more pallet in total, and keeps the set counts. It returns the
// one with the best score, or none if no mix is above `to_beat`. In a tie, the earlier products get
// the pallets.
pub fn Analysis.add_pallet(edit self, to_beat: Score? = none) -> Outcome? {
  claim @pallets == old @pallets + 1 and identical(@tables.network, old @tables.network)
  claim if result is some(best) {
    is_candidate(best, @tables.network, @pallets) and best.beats(to_beat)
  }

  claim none_beats(@tables.network, @pallets, result?.score else to_beat else 0)

  @extend_solos()
  total = @added + 1
  products = @tables.network.products.size
  var split = first_mix(@tables.grows, total)
  var table = Table(), draft = Draft(products)
  var best: Outcome? = none

  // Taking a pallet from one product keeps the splits in order, so the blocks that each growing
  // product needs are simply the previous table's, read from start to end.
  var blocks = List.filled(products, 0)

  loop {
    invariant mixes.is_mix_among(split, total, @tables.grows)

    // The new table has a block for each split so far.
    invariant @tables.is_sound(table)
      and mixes.lists_before(table.splits, split, total, @tables.grows)

    // Each product has read just the previous blocks that those splits needed.
    invariant every product in 0..products {
      mixes.is_cursor(@tables.previous.splits, product, blocks[product], split, @tables.grows)
    }

    // `best` has a real mix's figures, and no allowed mix so far beats it.
    invariant if best is some(mix) {
      is_candidate(mix, @tables.network, @pallets + 1) and mix.beats(to_beat)
    }

    invariant every done in table.splits { @scores_at_most(done, best?.score else to_beat else 0) }

    proof cursors_find(self, split, blocks)
    spec seen = table.splits
    @tables.add_block(split, blocks, edit table, edit draft)
    proof sums_add(split, @tables.parts.whole())

    if @if_better(table, draft, best?.score else to_beat) is some(mix) { best = mix }
    prove @scores_at_most(split, best?.score else to_beat else 0)

    spec current = split
    spec was_at = blocks
    advance(edit blocks, split)
    has_next = next_mix(edit split, @tables.grows)
    proof mixes.listing_grows(seen, current, split, has_next, total, @tables.grows)
    if not has_next { break }
    prove every product in 0..products {
      mixes.is_cursor(@tables.previous.splits, product, blocks[product], split, @tables.grows)
    } by {
      mixes.cursor_moves(
        @tables.previous.splits,
        product,
        was_at[product],
        current,
        split,
        total,
        @tables.grows,
      )
    }
  }

  proof splits_lose_nothing(self, table.splits, best?.score else to_beat else 0)
  @pallets += 1
  @added = total
  @tables.move_on(table)
  best
}

inline fn advance(edit blocks: [Int], counts: [Int]) {
  require blocks.size == counts.size
  claim every at, count in counts {
    blocks[at] == (old blocks)[at] + if count > 0 { 1 } else { 0 }
  }

  for product, count in counts {
    if count > 0 { blocks[product] += 1 }
  }
}

// The draft's final figures, if it has the set counts and scores more than `to_beat`.
inline fn Analysis.if_better(self, table: Table, draft: Draft, to_beat: Score?) -> Outcome? {
  proved require @tables.is_worked_out(table, draft)
  claim if result is some(mix) {
    mix.counts == draft.counts
      and is_candidate(mix, @tables.network, draft.counts.sum())
      and mix.beats(to_beat)
  }

  claim if @tables.network.allows(draft.counts) {
    textbook.scores_at_most(@tables.network, draft.counts, result?.score else to_beat else 0)
  }

  if to_beat is some(score) and @cannot_beat(draft, score) {
    proof outcome.trimming_never_helps(@tables.network, draft.counts, score)
    return none
  }

  if not @tables.network.keeps_set_counts(draft.counts) { return none }
  outcome.if_better(@tables.network, draft.counts, @waits(table, draft), to_beat)
}

fn Analysis.waits(self, table: Table, draft: Draft) -> List<List<F64>> {
  proved require @tables.is_worked_out(table, draft)
  claim identical(result, textbook.waits(@tables.network, draft.counts))

  estimates = @tables.estimated_waits(table, draft)
  solos = @solos else return estimates
  mix = Mix { network: @tables.network, counts: draft.counts }
  alone = List.filled_by(solos.size, product => copy mix.alone(product, solos))
  prove identical(alone, textbook.waits_alone(@tables.network, draft.counts))
  mix.corrected(estimates, alone)
}

// Correcting the waits is slow, and most mixes are ruled out without it.
inline fn Analysis.cannot_beat(self, draft: Draft, score: Score) -> Bool {
  proved require textbook.is_mix_for(@tables.network, draft.counts)
    and are_estimates(draft.outputs, @tables.network, draft.counts)
  claim if result {
    textbook.untrimmed_at_most(@tables.network, draft.counts, score)
  }

  solos = @solos else return score_of(draft.outputs) <= score
  mix = Mix { network: @tables.network, counts: draft.counts }
  if not mix.cannot_beat(draft.outputs, solos, score) { return false }
  proof ceiling_holds(@tables.network, draft.counts, draft.outputs, score)
  true
}

// Gives each product a line for every count that it can have with one more pallet added.
fn Analysis.extend_solos(edit self) {
  claim identical(self, Analysis { ..old self, solos: @solos })

  edit solos = @solos else return
  for product, loads in @tables.network.products {
    most = if @tables.grows[product] {
      @added + 1
    } else {
      @tables.parts.mixes[@tables.parts.mixes.size - 1][product]
    }

    edit lines = solos[product]
    while lines.size < most {
      lines.push(lines[lines.size - 1].with_one_more(@tables.network.machines, loads))
    }
  }
}
