import ./support/corrections { Floor, Route }

type Few = Int where 1 <= it <= 4
type Rate = Int where 0 <= it <= 9
type Minutes = Int where 1 <= it <= 20

test "a product's waits alone match the exact distribution" (
  few: [Few; 3],
  rates: [Rate; 3],
  minutes: [Minutes; 3],
) {
  route = Route {
    arrivals: rates.map(rate => F64(rate)),
    hours: minutes.map(length => F64(length) / 60.0),
    in_delays: 0.5,
  }

  // A product's own loads are for the factory's machines, which these needn't be.
  product = Loads {
    in_process: route.in_delays
      + List.filled_by(3, at => route.arrivals[at] * route.hours[at]).sum(),
    in_delays: route.in_delays,
    arrivals: route.arrivals,
    hours: route.hours,
    loads: List.filled(3, F64.nan()),
    in_hand: List.filled(3, F64.nan()),
  }

  counts = few.map(count => Int(count))
  var floor = Floor(counts, [route])
  for pallets in [1, 2, 3, 5, 30] {
    exact = floor.alone(0, pallets, counts)
    for at, wait in waits(few.map(count => MachineCount(count)), product, pallets) {
      expect rates[at] == 0 or (wait - exact[at]).abs() <= 1e-12
    }
  }
}
