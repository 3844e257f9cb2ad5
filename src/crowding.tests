import ./fraction { Fraction }
import ./support/counting { all_up_to, without_one }
import ./support/numbers { FewMachines, Tenths, is_near }
import ./support/oracle { Place }

// `loads` has each product's load on one machine of each station, and then its load in delays.
fn crowding_of(machines: [MachineCount], loads: [List<F64>], counts: [Int]) -> Crowding {
  var known = Map<List<Int>, Crowding>()
  for mix in all_up_to(counts) {
    var sum: Crowding? = none
    for product, own in loads {
      if mix[product] == 0 { continue }
      found = known.get(without_one(mix, product)) else panic("smaller mixes come first")
      sum = with_product(sum, machines, own[..machines.size], own[machines.size], found)
    }

    known[mix] = sum else Crowding(machines)
  }

  known.get(counts) else panic("the last mix is the one that's wanted")
}

type Pallets = Int where 0 <= it <= 3

test "the chances match the exact distribution" (
  few: [FewMachines; 3],
  tenths: [[Tenths; 4]; 2],
  pallets: [Pallets; 2],
) {
  machines = few.map(count => MachineCount(count))
  counts = pallets.map(count => Int(count))
  shares = tenths.map(own => List.filled_by(4, at => if own.sum() == 0 { 1 } else { Int(own[at]) }))
  places = List.filled_by(4, at => {
    count = machines.get(at) else 1
    loads = shares.map(own => Fraction(own[at] * count, 10))
    Place { is_delay: at == 3, machines: count, loads, hours: [] }
  })

  crowding = crowding_of(machines, shares.map(own => own.map(share => F64(share) / 10.0)), counts)
  for at, count in machines {
    expect is_near(crowding.chance_of_filling(at), oracle.chance_of(places, counts, at, count - 1))
  }
}

test "the chances don't depend on the size of the loads, even beyond a float's range" {
  machines: List<MachineCount> = [20, 1, 8]
  loads: List<List<F64>> = [[0.9, 0.8, 0.7, 5.0], [0.2, 0.0, 0.9, 1.0]]
  sizes = [each(1e-90, 1e15), each(1e-90, 1e15)]
  scaled = List.filled_by(2, product => loads[product].map(load => load * sizes[product]))
  plain = crowding_of(machines, loads, [24, 6])
  extreme = crowding_of(machines, scaled, [24, 6])
  for at in [0, 2] {
    expect 0.1 < plain.chance_of_filling(at) < 0.9
    expect extreme.chance_of_filling(at).is_near(plain.chance_of_filling(at), 1e-12)
  }
}
