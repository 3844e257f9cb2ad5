// A limit on a mix's score that's quick to work out, so that the search needn't correct every mix.
//
// A mix scores more than some figure only if every product does, and then they all take at least
// that much time from each other. So no score is above both a product's estimate, and what it's
// owed while the rest keep pace with it. The higher of those two is that product's ceiling.
part of bounds

// Whether the mix is sure to score no more than `score`, given its estimated outputs. `solos` has
// the lines that each product's pallets would find alone, by how many others they find.
pub inline fn Mix.cannot_beat(self, estimates: [F64], solos: [List<Solo>], score: Int) -> Bool {
  proved require are_solos(solos, @network)
  claim if result {
    @any_ceiling_at_most(estimates, textbook.waits_alone(@network, @counts), score)
  }

  // The worst-off product nearly always settles it, so that one goes first.
  worst = estimates.find_min_by(output => output) else panic("there's at least one product")
  leader = leader_of(estimates)
  leader_alone = @alone(leader, solos)
  for turn in 0..estimates.size {
    product = if turn == 0 { worst } else if turn == worst { 0 } else { turn }
    if @is_stuck(product, estimates[product], @alone(product, solos), leader, leader_alone, score) {
      return true
    }
  }

  false
}

// Whether a product's ceiling is no more than `score`.
fn Mix.is_stuck(
  self,
  product: Size,
  estimate: F64,
  alone: [F64],
  leader: Size,
  leader_alone: [F64],
  score: Int,
) -> Bool {
  if billionths(estimate) > score { return false }
  if @counts[product] == 0 { return true }
  @owed(product, alone, leader, leader_alone, low_enough: score).score <= score
}

// Some waits, and what a product makes with them, in billionths of its target.
data Owed { waits: List<F64>, score: Int }

// What a product is owed while the others keep pace with it, or while the leader stays ahead, if
// that's less. To save time, it stops at the first figure if that's no more than `low_enough`.
inline fn Mix.owed(
  self,
  product: Size,
  alone: [F64],
  leader: Size,
  leader_alone: [F64],
  low_enough: Int? = none,
) -> Owed {
  claim @is_only_in_queues(result.waits)

  paced = @paced_waits(product, alone, none)
  pace = @output(product, paced)
  level = Owed { waits: paced, score: billionths(pace) }
  if low_enough is some(limit) and level.score <= limit { return level }

  outpaced = @paced_waits(product, alone, @lead(leader, leader_alone, pace))
  score = billionths(@output(product, outpaced))
  if score < level.score { Owed { waits: outpaced, score } } else { level }
}

// A lift can overshoot, if the others then rise by more than it allowed for. Where that puts the
// score above a product's ceiling, the product goes back to it.
fn Mix.take_back(self, edit waits: List<List<F64>>, estimates: [List<F64>], alone: [List<F64>]) {
  claim if @waits_only_in_queues(old waits) and @waits_only_in_queues(estimates) {
    @waits_only_in_queues(waits)
  }

  claim @is_under_ceilings(waits, @outputs_given(estimates), alone)

  estimated = @outputs(estimates)
  leader = leader_of(estimated)
  var score = score_of(@outputs(waits))
  for product, estimate in estimates {
    invariant @has_score(waits, score)
    invariant every done in 0..product {
      every limit: Int {
        if @has_ceiling_at_most(done, leader, estimated, alone, limit) { score <= limit }
      }
    }

    estimated_score = billionths(estimated[product])
    if score <= estimated_score { continue }
    owed = @owed(product, alone[product], leader, alone[leader])
    ceiling = max(owed.score, estimated_score)
    if ceiling < score {
      score = ceiling
      waits[product] = if owed.score > estimated_score { owed.waits } else { estimate }
    }
  }
}

// The leader is the product whose estimate is the largest share of its target.
fn leader_of(estimates: [F64]) -> Size {
  estimates.find_max_by(output => output) else panic("there's at least one product")
}

// As a share of its target, the leader makes this many `times` what the other products do.
data Lead { leader: Size, times: F64 }

// How many times `pace` the leader is sure to make, even with the longest wait at every station
// that it shares. On a line with one bottleneck, that's what keeps the others down.
fn Mix.lead(self, leader: Size, alone: [F64], pace: F64) -> Lead {
  waits = List.filled_by(alone.size, station => {
    is_shared = @can_wait(leader, station) and @rivals(leader, station) > 0
    if is_shared { @longest_wait(leader, station) } else { alone[station] }
  })

  Lead { leader, times: max(@output(leader, waits) / pace, 1.0) }
}

// The waits that a product is allowed if every other makes the same share of its target, but for
// one that has a `lead`. A station that they can't fill is taken to cost nothing.
inline fn Mix.paced_waits(self, product: Size, alone: [F64], lead: Lead?) -> List<F64> {
  claim @is_only_in_queues(result)

  // Nearly every mix comes here. So all stations are first done together, as if they were single.
  var waits = List.filled(alone.size, 0.0), taken = List.filled(alone.size, 0.0)
  for other, loads in @network.products {
    add_scaled(edit waits, F64(@ahead(product, other)), loads.hours)
    if other != product {
      pace = if lead is some(ahead) and ahead.leader == other { ahead.times } else { 1.0 }
      add_scaled(edit taken, F64(@counts[product]) * pace, loads.loads)
    }
  }

  for station, arrivals in @network.products[product].arrivals {
    stopped = alone[station] + taken[station] / arrivals
    if stopped < waits[station] { waits[station] = stopped }
  }

  total = @counts.sum()
  for station, machines in @network.machines {
    if machines >= total {
      waits[station] = 0.0
    } else if machines > 1 {
      waits[station] = if @rivals(product, station) < machines {
        alone[station]
      } else {
        min(waits[station], @longest_wait(product, station))
      }
    }
  }

  waits
}

inline fn add_scaled(edit sums: [F64], factor: F64, figures: [F64]) {
  require figures.size == sums.size

  for at, figure in figures { sums[at] += factor * figure }
}
