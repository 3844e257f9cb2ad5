import math
import ./factory { MachineCount }
import ./fraction { Fraction }
import ./network { Loads }
import ./support/counting { mixes_of }
import ./support/numbers { FewMachines, Tenths, is_near }
import ./support/oracle { Place }

pub fn next_best(edit analysis: Analysis) -> Outcome {
  analysis.add_pallet() else panic("there's no score to beat, and no count is set")
}

// A product that visits each station for one length of time. `work` is for all of its machines.
fn loads_of(machines: [MachineCount], work: [F64], hours: [F64], delay: F64) -> Loads {
  loads = List.filled_by(work.size, at => work[at] / F64(machines[at]))
  Loads {
    in_process: work.sum() + delay,
    in_delays: delay,
    arrivals: List.filled_by(work.size, at => work[at] / hours[at]),
    hours: List.filled_by(work.size, at => if work[at] > 0.0 { hours[at] } else { 0.0 }),
    loads,
    in_hand: List.filled_by(work.size, at => loads[at] * hours[at] / F64(machines[at])),
  }
}

// Analyzes several products that are all the same.
fn alike(
  products: Size,
  machines: [MachineCount],
  work: [F64],
  hours: [F64],
  delay: F64,
) -> Analysis {
  Analysis(Network {
    machines,
    products: List.filled(products, loads_of(machines, work, hours, delay)),
  })
}

test "a balanced line follows the textbook formula, however many pallets it has" {
  var analysis = alike(1, [1, 1, 1], [0.5, 0.5, 0.5], [0.1, 0.1, 0.1], 0.0)
  for n in 1..=2000 {
    expect is_near(next_best(edit analysis).outputs[0], Fraction(2 * n, n + 2))
  }
}

test "in a tie, the earlier product gets the pallet" {
  var analysis = alike(3, each([1, 1, 1], [2, 3, 1]), [0.1, 0.3, 0.07], [0.1, 0.3, 0.07], 0.7)
  for total in 1..=30 {
    // The product with the fewest sets the score, so it's the same wherever the spare ones go.
    share = total / 3
    expect next_best(edit analysis).counts == [total - 2 * share, share, share]
  }
}

type Hours = Int where 1 <= it <= 20
type ProductCount = Int where 1 <= it <= 3

// A product's loads at two stations and a delay, and the length of its visits to each.
data Row { tenths: [Tenths; 3], hours: [Hours; 3] }

fn Row.tenths_at(self, at: Size) -> Int {
  if @tenths.sum() == 0 and at == 0 { 1 } else { @tenths[at] }
}

fn places_of(rows: [Row], machines: [MachineCount] = [1, 1]) -> List<Place> {
  List.filled_by(3, at => Place {
    is_delay: at == 2,
    machines: machines.get(at) else 1,
    loads: rows.map(row => Fraction(row.tenths_at(at), 10)),
    hours: rows.map(row => Fraction(row.hours[at])),
  })
}

fn analysis_of(rows: [Row], machines: [MachineCount] = [1, 1]) -> Analysis {
  products = rows.map(row => {
    work = List.filled_by(3, at => F64(row.tenths_at(at)) / 10.0)
    loads_of(machines, work[..2], row.hours.map(hours => F64(hours)), work[2])
  })

  Analysis(Network { machines, products })
}

// Tries a line of single machines, and then these counts.
fn singles_and(few: [FewMachines]) -> List<MachineCount> {
  if each(true, false) { [1, 1] } else { few.map(count => MachineCount(count)) }
}

fn is_no_better(other: [Fraction], best: [Fraction]) -> Bool {
  other.any(output => best.all(ours => not ours.is_below(output)))
}

test "with equal visits, the best mix, its outputs and its queues match the exact distribution" (
  three: [Row; 3],
  product_count: ProductCount,
  few: [FewMachines; 2],
) {
  machines = singles_and(few)
  rows = three[..product_count].map(row => Row { ..row, hours: three[0].hours })
  places = places_of(rows, machines)
  var analysis = analysis_of(rows, machines)
  for total in 1..=5 {
    best = next_best(edit analysis)
    exact = oracle.outputs(places, best.counts)
    for at, output in best.outputs { expect is_near(output, exact[at]) }
    for at, queue in best.queues { expect is_near(queue, oracle.queue(places, best.counts, at)) }
    for other in mixes_of(total, product_count) {
      expect is_no_better(oracle.outputs(places, other), exact)
    }
  }
}

test "with unequal visits, the best mix matches the plain recursion" (rows: [Row; 3]) {
  places = places_of(rows)
  var analysis = analysis_of(rows)
  for total in 1..=5 {
    best = next_best(edit analysis)
    plain = oracle.outputs_in_turn(places, best.counts)
    for at, output in best.outputs { expect (output - plain[at]).abs() <= 1e-12 * plain[at] }
    for other in mixes_of(total, 3) {
      expect score_of(oracle.outputs_in_turn(places, other)) <= score_of(plain)
    }
  }
}

test "no machine is ever busy for more than all of the time" (
  rows: [Row; 3],
  few: [FewMachines; 2],
) {
  var analysis = analysis_of(rows, singles_and(few))
  for _ in 1..=20 {
    outputs = next_best(edit analysis).outputs
    for at in 0..2 {
      expect math.dot(outputs, analysis.tables.network.products.map(product => product.loads[at]))
        < 1.0 + 1e-12
    }
  }
}

test "every pallet is at a station or in the delay" (rows: [Row; 3], few: [FewMachines; 2]) {
  var analysis = analysis_of(rows, singles_and(few))
  for total in 1..=20 {
    best = next_best(edit analysis)
    delayed = math.dot(best.outputs, rows.map(row => F64(row.tenths_at(2)) / 10.0))
    expect is_near(best.queues.sum() + delayed, Fraction(total))
  }
}

test "no pallet waits at a station that has a machine for each, however uneven its steps" (
  rows: [Row; 3],
  plenty: MachineCount,
  other: FewMachines,
) {
  var analysis = analysis_of(rows, [plenty, other])
  for _ in 1..=plenty {
    best = next_best(edit analysis)
    on_machines = math.dot(best.outputs, rows.map(row => F64(row.tenths_at(0)) / 10.0))
    expect (best.queues[0] - on_machines).abs() <= 1e-12
  }
}

test "with unequal visits, the order in which the stations are listed doesn't matter" (
  rows: [Row; 3],
  counts: [FewMachines; 3],
) {
  var analyses = [[0, 1, 2], [1, 0, 2]].map(order => {
    machines = order.map(at => MachineCount(counts[at]))
    products = rows.map(row => {
      work = order.map(at => F64(row.tenths_at(at)))
      loads_of(machines, work, order.map(at => F64(row.hours[at])), 0.0)
    })

    Analysis(Network { machines, products })
  })

  for _ in 1..=12 {
    expect (next_best(edit analyses[0]).score - next_best(edit analyses[1]).score).abs() <= 1
  }
}

// Products that are all the same make what one would with all of their pallets, and share it.
test "twenty nearly full machines stay exact with hundreds of pallets" {
  (products, pallets) = each((1, 2000), (2, 300))
  var analysis = alike(products, [20, 8, 1], [19.8, 7.92, 0.95], [0.3, 0.1, 0.02], 5.0)
  exact = oracle.outputs_of_one([(20, 19.8), (8, 7.92), (1, 0.95), (pallets, 5.0)], pallets)
  for total in 1..=pallets {
    best = next_best(edit analysis)
    for at, count in best.counts {
      expect (best.outputs[at] - exact[total] * F64(count) / F64(total)).abs() <= 1e-11
    }
  }
}
