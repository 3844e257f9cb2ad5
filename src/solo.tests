import ./support/corrections { Floor, Traffic }
import ./support/numbers { FewMachines }

type Arrivals = Int where 0 <= it <= 9
type VisitMinutes = Int where 1 <= it <= 20

test "a product's waits alone match the exact distribution" (
  few: [FewMachines; 3],
  rates: [Arrivals; 3],
  minutes: [VisitMinutes; 3],
) {
  traffic = Traffic {
    arrivals: rates.map(rate => F64(rate)),
    hours: minutes.map(length => F64(length) / 60.0),
    in_delays: 0.5,
  }

  // A product's own loads are for the factory's machines, which these needn't be.
  product = Loads {
    in_process: traffic.in_delays
      + List.filled_by(3, at => traffic.arrivals[at] * traffic.hours[at]).sum(),
    in_delays: traffic.in_delays,
    arrivals: traffic.arrivals,
    hours: traffic.hours,
    loads: List.filled(3, F64.nan()),
    in_hand: List.filled(3, F64.nan()),
  }

  counts = few.map(count => Int(count))
  var floor = Floor(counts, [traffic])
  for pallets in [1, 2, 3, 5, 30] {
    exact = floor.alone(0, pallets, counts)
    for at, wait in waits(few.map(count => MachineCount(count)), product, pallets) {
      expect rates[at] == 0 or (wait - exact[at]).abs() <= 1e-12
    }
  }
}
