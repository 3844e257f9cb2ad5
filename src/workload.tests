import ./parse

fn workload_of(products: Str) -> Workload {
  Workload.of(parse.read_factory("pallets 9\nstation a\nstation b\ndelay belt\n{products}"))
}

fn names(machines: [Machine]) -> List<Text> { machines.map(machine => machine.name) }

test "loads count rework, scrap, return visits and every product" {
  // For 7 good parts, p starts 8, inspects 10 times and reworks twice.
  workload = workload_of("""
    product p 7/h
      a 3m
      b 1m -> 70% done, 20% fix, 10% scrap
      fix at a 6m -> b
    product q 5/h
      b 2m
      belt 1h
    """)
  expect workload.products.map(product => product.starts) == [Fraction(8), Fraction(5)]
  expect workload.stations[0].visits == [Fraction(5, 4), Fraction(0)]
  expect workload.machines() == [
    Machine { name: "a", load: Fraction(8 * 3 + 2 * 6, 60) },
    Machine { name: "b", load: Fraction(10 * 1 + 5 * 2, 60) },
  ]
  expect workload.pallets_in_process(1) == Fraction(5 * 2 + 5 * 60, 60)
}

fn overloaded_by(products: Str) -> Text {
  names(overloaded(workload_of(products).machines())).join(" ")
}

test overloaded_by {
  "product p 60/h\na 60s"                      => "a"
  "product p 60/h\na 59.99999999999999999999s" => ""
  "product p 60/h\na 54s -> 10% a, done"       => "a"
  "product p 60/h\na 42s -> 30% scrap, done"   => "a"
  "product p 42/h\nb 1m\nproduct q 12/h\nb 1m\nproduct r 6/h\nb 1m" => "b"
  "product p 60/h\na 2m\nb 1m\nbelt 1h"        => "a b"
}

fn mills(count: Int, rate: Str) -> Workload {
  Workload.of(parse.read_factory("pallets 9\nstation mill x{count}\nproduct p {rate}/h\nmill 20m"))
}

test "a station's work is shared among its machines, and takes as many pallets as before" {
  count = each(1..=20)
  expect mills(count, "2").machines() == [Machine { name: "mill", load: Fraction(2, 3 * count) }]
  expect mills(count, "2").pallets_in_process(0) == Fraction(2, 3)
  expect names(overloaded(mills(count, "{3 * count}").machines())) == ["mill"]
  expect overloaded(mills(count, "{3 * count - 1}.99999999999999999999").machines()).is_empty()
}

fn bottlenecks_of(products: Str) -> Text {
  names(bottlenecks(workload_of(products).machines())).join(" ")
}

test bottlenecks_of {
  "product p 1/h\na 1m\nb 2m\nbelt 1h"    => "b"
  "product p 1/h\na 1m -> 60% a, b\nb 2m" => "a"
  "product p 1/h\na 0.1s\na 0.2s\nb 0.3s" => "a b"
}

test "the bottleneck shifts to the next busiest machine that has work" {
  expect next_shift(workload_of("product p 10/h\na 2m\nb 3m").machines())
    == Shift { gain: Fraction(1, 2), to: [Machine { name: "a", load: Fraction(1, 3) }] }
  expect next_shift(
    workload_of("product p 1/h\n{each("a 1m", "a 1m\nb 1m", "belt 1m")}").machines()
  ) is none
}

test "a speed-up is the same as shortening every step at that station" {
  var faster = workload_of("product p 7/h\na 5m\nb 1m -> 20% a, done\nproduct q 2/h\nb 2m\na 10m")
  faster.speed_up(0, Fraction(1, 4))
  expect faster
    == workload_of("product p 7/h\na 4m\nb 1m -> 20% a, done\nproduct q 2/h\nb 2m\na 8m")
}

fn uneven_in(products: Str) -> Text { workload_of(products).uneven_machines().join(" ") }

test uneven_in {
  "product p 1/h\na 1m\nb 9m\nbelt 1s\nbelt 1h"      => ""
  "product p 1/h\na 60s\na 66s"                      => ""
  "product p 1/h\na 63s\na 66.01s\na 60s"            => "a"
  "product p 1/h\na 1m -> 0% fix, done\nfix at a 9m" => ""
  "product p 1/h\na 1m\na 3m"                        => "a"
  "product p 1/h\nb 8m\nproduct q 9/h\nb 30s"        => "b"
}
