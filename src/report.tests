fn bottleneck_at(percents: [Int]) -> List<Text> {
  machines = List.filled_by(percents.size, at => {
    Machine { name: "m{at}", load: Fraction(percents[at], 100) }
  })

  describe_bottleneck(machines).lines().map(line => "{line}")
}

test "the bottleneck's place is taken by the next busiest machine" {
  expect bottleneck_at([30, 70, 10]) == [
    "The bottleneck is m1 (70.0% load).",
    "If m1 runs more than 133.4% faster, it moves to m0 (30.0% load).",
  ]
  expect bottleneck_at([80, 40, 80]) == [
    "The bottleneck is a tie between m0 and m2 (80.0% load).",
    "If each of those runs more than 100.0% faster, it moves to m1 (40.0% load).",
  ]
}

test "an idle machine is never called a bottleneck" {
  expect bottleneck_at([0, 50]) == [
    "The bottleneck is m1 (50.0% load).",
    "No other machine has work, so there's none for it to move to.",
  ]
  expect bottleneck_at([0]) == ["There's no bottleneck, since no part visits a machine."]
  expect bottleneck_at([]) == ["There's no bottleneck, since no part visits a machine."]
}

test "only a full load is shown as 100%" {
  expect load_percent(Fraction(99_999, 100_000)) == ">99.9%"
    and load_percent(Fraction(1)) == "100.0%"
  expect percent(0.99999) == ">99.9%" and percent(1.0 - 1e-15) == "100.0%"
}

test duration {
  45.0   => "45.0 s"
  150.0  => "2.5 min"
  9000.0 => "2.5 h"
}

test places_for {
  20.0  => 2
  0.5   => 2
  0.004 => 4
}
