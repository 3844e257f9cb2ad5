// Slow, plain answers, mostly in exact fractions, which share no code with the analysis.
import ./corrections { Floor, Traffic }
import ./counting { all_up_to, without_one }
import ./numbers { float }
import ../fraction { Fraction }

// Both lists have an item for each product. `loads` is the work for all of the machines together,
// and `hours` is the length of one visit.
pub data Place { is_delay: Bool, machines: Int = 1, loads: List<Fraction>, hours: List<Fraction> }

// The true answer, where the products' visits to a machine are equally long. It lists every way to
// spread the pallets over the places, and weighs each by the product-form distribution of a closed
// queueing network (Baskett, Chandy, Muntz and Palacios, 1975).

fn weight(place: Place, here: [Int]) -> Fraction {
  var result = Fraction(1), placed = 0
  for product, count in here {
    for nth in 1..=count {
      placed += 1
      served = if place.is_delay { placed } else { min(placed, place.machines) }
      result = result.mul(place.loads[product]).mul(Fraction(placed, nth * served))
    }
  }

  result
}

fn minus(counts: [Int], taken: [Int]) -> List<Int> {
  List.filled_by(counts.size, at => counts[at] - taken[at])
}

fn total_weight(places: [Place], counts: [Int]) -> Fraction {
  if places.size == 1 { return weight(places[0], counts) }
  fraction.sum(all_up_to(counts).map(here => {
    weight(places[0], here).mul(total_weight(places[1..], minus(counts, here)))
  }))
}

// Each product's output, as a share of its target.
pub fn outputs(places: [Place], counts: [Int]) -> List<Fraction> {
  whole = total_weight(places, counts)
  List.filled_by(counts.size, product => {
    if counts[product] == 0 { return Fraction(0) }
    total_weight(places, without_one(counts, product)).div(whole)
  })
}

// The average number of pallets at one place.
pub fn queue(places: [Place], counts: [Int], at: Size) -> Fraction {
  average(places, counts, at, pallets => pallets)
}

// The share of the time that one place has at least this many pallets.
pub fn chance_of(places: [Place], counts: [Int], at: Size, fewest: Int) -> Fraction {
  average(places, counts, at, pallets => if pallets >= fewest { 1 } else { 0 })
}

fn average(places: [Place], counts: [Int], at: Size, figure: fn(Int) -> Int) -> Fraction {
  others = places[..at] + places[at + 1..]
  weighted = all_up_to(counts).map(here => {
    Fraction(figure(here.sum()))
      .mul(weight(places[at], here))
      .mul(total_weight(others, minus(counts, here)))
  })

  fraction.sum(weighted).div(total_weight(places, counts))
}

// The same for one product and every count of pallets up to `most`, in floats, since fractions
// would be too slow for hundreds. Each station has its count of machines, and their work.
pub fn outputs_of_one(stations: [(Int, F64)], most: Int) -> List<F64> {
  var totals = List.filled_by(most + 1, pallets => if pallets == 0 { 1.0 } else { 0.0 })
  for (machines, work) in stations {
    var weights: List<F64> = [1.0]
    for here in 1..=most {
      weights.push(weights[here - 1] * work / F64(min(here, machines)))
    }

    totals = List.filled_by(most + 1, pallets => {
      List.filled_by(pallets + 1, here => weights[here] * totals[pallets - here]).sum()
    })
  }

  List.filled_by(most + 1, pallets => {
    if pallets == 0 { 0.0 } else { totals[pallets - 1] / totals[pallets] }
  })
}

// The textbook recursion for single machines that serve in order of arrival, where visits differ.

data Means { waits: List<List<Fraction>>, queues: List<List<Fraction>> }  // by product and place

fn means(places: [Place], counts: [Int]) -> Means {
  var found = Means { waits: [], queues: [] }
  for product, count in counts {
    if count == 0 {
      found.waits.push(places.map(_ => Fraction(0)))
      found.queues.push(places.map(_ => Fraction(0)))
      continue
    }

    ahead = means(places, without_one(counts, product)).queues
    waits = List.filled_by(places.size, at => {
      if places[at].is_delay { return Fraction(0) }
      fraction.sum(
        List.filled_by(counts.size, other => ahead[other][at].mul(places[at].hours[other]))
      )
    })

    stays = List.filled_by(places.size, at => {
      hours = places[at].hours[product]
      places[at].loads[product].div(hours).mul(hours.add(waits[at]))
    })

    output = Fraction(count).div(fraction.sum(stays))
    found.waits.push(waits)
    found.queues.push(stays.map(stay => stay.mul(output)))
  }

  found
}

// The outputs once the recursion's waits are corrected. The one delay has to come last.
pub fn outputs_in_turn(places: [Place], counts: [Int]) -> List<F64> {
  stations = places[..places.size - 1]
  var floor = Floor(
    stations.map(_ => 1),
    List.filled_by(counts.size, product => Traffic {
      arrivals: stations.map(place => float(place.loads[product].div(place.hours[product]))),
      hours: stations.map(place => float(place.hours[product])),
      in_delays: float(places[stations.size].loads[product]),
    }),
  )

  estimates = means(places, counts).waits.map(waits => waits[..stations.size].map(float))
  floor.outputs(counts, floor.corrected(counts, estimates))
}
