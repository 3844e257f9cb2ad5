// What the corrections are proved to keep to.
part of bounds

// Whether there's no wait at any station that has a machine for every pallet.
pub spec fn Mix.is_only_in_queues(self, waits: [F64]) -> Bool {
  every station, wait in waits {
    if @network.machines.get(station) is some(machines) and machines >= @counts.sum() {
      not wait.abs() > 0.0
    }
  }
}

pub spec fn Mix.waits_only_in_queues(self, waits: [List<F64>]) -> Bool {
  every own in waits { @is_only_in_queues(own) }
}

pub spec fn Mix.output_given(self, product: Int, waits: [List<F64>]) -> F64 {
  loads = @network.products.get(product) else return 0.0
  own = waits.get(product) else return 0.0
  textbook.output_given(loads, @counts.get(product) else 0, own)
}

pub spec fn Mix.outputs_given(self, waits: [List<F64>]) -> [F64] {
  range_list(0, @counts.size).map(product => @output_given(product, waits))
}

// Whether some product makes no more than `score` billionths of its target.
pub spec fn Mix.has_score(self, waits: [List<F64>], score: Int) -> Bool {
  any product in 0..@counts.size { textbook.billionths(@output_given(product, waits)) <= score }
}

// Whether some product's ceiling is no more than `score`.
pub spec fn Mix.any_ceiling_at_most(
  self,
  estimates: [F64],
  alone: [List<F64>],
  score: Int,
) -> Bool {
  if not leader_of(estimates) returns _ { return false }
  leader = leader_of(estimates)
  any product in 0..estimates.size {
    @has_ceiling_at_most(product, leader, estimates, alone, score)
  }
}

spec fn Mix.has_ceiling_at_most(
  self,
  product: Int,
  leader: Int,
  estimates: [F64],
  alone: [List<F64>],
  score: Int,
) -> Bool {
  if not 0 <= product < min(estimates.size, alone.size) <= 1 << 48
      or not 0 <= leader < alone.size <= 1 << 48 {
    return false
  }

  Int.min_value() <= score <= Int.max_value()
    and @is_stuck(
      product,
      estimates[product],
      alone[product],
      leader,
      alone[leader],
      score,
    ) returns _
    and @is_stuck(product, estimates[product], alone[product], leader, alone[leader], score)
}

pub spec fn Mix.is_under_ceilings(
  self,
  waits: [List<F64>],
  estimates: [F64],
  alone: [List<F64>],
) -> Bool {
  every score: Int {
    if @any_ceiling_at_most(estimates, alone, score) { @has_score(waits, score) }
  }
}

pub spec fn are_solos(solos: [List<Solo>], network: Network) -> Bool {
  solos.size == network.products.size and every product, lines in solos {
    every pallets, line in lines {
      identical(line, textbook.solo(network, network.products[product], pallets))
    }
  }
}
