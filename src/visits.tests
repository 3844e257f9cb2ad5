import ./route { DeadEnd }
import ./support/samples { step_to }

// Machining, then an inspection that passes 7 in 10, reworks 2 and scraps 1.
fn inspected() -> Route {
  Route([
    step_to([(:step(1), 1)]),
    step_to([(:done, 7), (:step(2), 2), (:scrap, 1)]),
    step_to([(:step(1), 1)]),
  ])
}

test "every pass through rework counts" {
  expect solve(inspected())
    == Flow { visits: [Fraction(1), Fraction(5, 4), Fraction(1, 4)], good_share: Fraction(7, 8) }
}

test "a step can repeat itself" {
  expect solve(Route([step_to([(:step(0), 9999), (:done, 1)])])).visits == [Fraction(10_000)]
}

test "the check rejects rates that count rework only once, or miss the scrap" {
  right = solve(inspected())
  once = [Fraction(1), Fraction(6, 5), Fraction(1, 5)]
  expect not is_balanced(inspected(), Flow { ..right, visits: once })
  expect not is_balanced(inspected(), Flow { ..right, good_share: Fraction(1) })
  expect not is_balanced(inspected(), Flow { ..right, visits: [] })
}

type Weight = Int where 0 <= it <= 3

// Each row has a step's weights for the four steps, then for done and for scrap.
test "the rates match following parts around, move by move" (rows: [[Weight; 6]; 4]) {
  destinations: List<Destination> = [:step(0), :step(1), :step(2), :step(3), :done, :scrap]
  weights = rows.map(row => if row.sum() == 0 { [0, 0, 0, 0, 1, 0] } else { row })
  steps = weights.map(row => step_to(List.filled_by(6, to => (destinations[to], Int(row[to])))))
  route = Route(steps) catch DeadEnd(_) { return }

  var seen = [0.0; 6], parts = [1.0, 0.0, 0.0, 0.0, 0.0, 0.0]
  while parts.sum() > 1e-13 {
    var moved = [0.0; 6]
    for at, amount in parts { seen[at] += amount }
    for at, row in weights {
      for to in 0..6 { moved[to] += parts[at] * F64(row[to]) / F64(row.sum()) }
    }

    parts = moved
  }

  flow = solve(route)
  for at, rate in flow.visits + [flow.good_share] {
    expect rate.to_float() is some(found) and (found - seen[at]).abs() < 1e-8
  }
}
