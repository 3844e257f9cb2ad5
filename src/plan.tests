import ./factory { Factory, PalletCount }
import ./parse
import ./support/counting { mixes_of }
import ./support/numbers { is_near }
import ./support/oracle { Place }
import ./support/simulation

fn factory_of(products: Str) -> Factory {
  parse.read_factory("pallets 0\nstation a\nstation b\nstation c\ndelay belt\n{products}")
}

fn plan_for(products: Str, available: Size) -> Outcome {
  smallest_mix(Workload.of(factory_of(products)), available, _ => {})
}

fn refusal_for(products: Str, available: Size) -> Refusal? {
  _ = plan_for(products, available) catch Refusal(refusal) { return refusal }
  none
}

test "a target that's met exactly needs no extra pallet" {
  // With n pallets, three equal machines are busy for n / (n + 2) of the time.
  n = each(1, 2, 3, 4, 6, 8, 14, 18, 38, 98, 998)
  target = Fraction(60 * n, n + 2).to_fixed(4)
  expect plan_for("product p {target}/h\na 1m\nb 1m\nc 1m", n).counts == [n]
  expect plan_for("product p {target}1/h\na 1m\nb 1m\nc 1m", 2000).counts == [n + 1]
}

test "a quick second visit to the bottleneck doesn't call for a long queue" {
  products = "product p 5.6/h\na 10m\nb 1m\ndeburr at a 30s"
  expect simulation.hourly_output(factory_of(products), [2], 300_000)[0] > 5.6
  expect plan_for(products, each(100, 2)).counts == [2]
}

test "each total that falls short is passed on" {
  factory = parse.read_factory("pallets 9\ndelay oven\nproduct p 8/h\noven 30m")
  var totals = List<Int>()
  expect smallest_mix(Workload.of(factory), 9, total => totals.push(total)).counts == [4]
  expect totals == [1, 2, 3]
}

test "a full machine is refused, however many pallets there are" {
  expect refusal_for("product p 60/h\na 1s\nb 1m", 1_000_000)
    == Refusal.overloaded([Machine { name: "b", load: Fraction(1) }])
}

test "too few pallets to cover the processing are refused without a search" {
  expect refusal_for("product p 1/h\na 1s\nproduct q 1/h\na 1s", each(0, 1))
    == Refusal.needs_at_least(Fraction(2))
  expect refusal_for("product p 1000000/h\nbelt 1000000h", 999_999_999_999)
    == Refusal.needs_at_least(Fraction(1_000_000_000_000))
}

test "the pallets that a plan uses are enough to get that plan" {
  // A spreadsheet's 60 / 7 is a hair high, so this keeps just over one pallet in process.
  product = "product p 8.571428571428572/h\na 3m\nbelt 4m"
  expect plan_for(product, each(1, 2)).counts == [1]
  expect refusal_for("product p 8.5714286/h\na 3m\nbelt 4m", 1)
    == Refusal.needs_at_least(Fraction(2))
}

test "a line with no machines needs just the pallets that it carries" {
  factory = parse.read_factory("pallets 9\ndelay oven\nproduct p 6/h\noven 30m")
  expect smallest_mix(Workload.of(factory), 9, _ => {}).counts == [3]
}

test "the smallest numbers that can be written still get a plan" {
  tiny = ".{"0".repeat(29)}1"
  expect plan_for("product p {tiny}/h\na {tiny}s\nproduct q {tiny}/h\na {tiny}s", 9).counts
    == [1, 1]
}

// With p and q pallets, the products make 60 * p / (p + q + 1) and 60 * q / (p + q + 1) an hour.
const twins = "product p 24/h\na 1m\nb 1m\nproduct q 24/h\na 1m\nb 1m"

fn with_set(products: Str, counts: [PalletCount?]) -> Workload {
  var work = Workload.of(factory_of(products))
  for at, count in counts {
    if count is some(pallets) { work.set_pallets(at, pallets) }
  }

  work
}

fn plan_beside(counts: [PalletCount?], products: Str, available: Size) -> List<Int> {
  smallest_mix(with_set(products, counts), available, _ => {}).counts
}

test "the other products get the fewest pallets that do beside a set count" {
  expect plan_beside([none, none], twins, 40) == [2, 2]
  expect plan_beside([8, none], twins, each(14, 40)) == [8, 6]
  expect plan_beside([none, 9], twins, 40) == [7, 9]
  expect plan_beside([10, 9], twins, each(19, 40)) == [10, 9]
}

test "the closest mix keeps the set counts" {
  expect plan_beside([8, none], twins, 13) fails Refusal.falls_short(Outcome { counts: [8, 5], .. })
}

test "a set count that misses its own target gets no plan" {
  expect plan_beside([1, none], twins, 40) fails Refusal.falls_short(Outcome { counts: [1, 1], .. })
  expect plan_beside([2, 9], twins, 40) fails Refusal.falls_short(Outcome { counts: [2, 9], .. })
}

test "a set count isn't refused if more pallets for another product would rescue it" {
  // r's pallets keep q's at b, and so out of p's way at a.
  chain = "product p 50/h\na 1m\nproduct q 1/h\na 1m\nb 1m\nproduct r 1/h\nb 1m"
  expect plan_beside([1, none, none], chain, 20) == [1, 1, 3]
  expect plan_beside([1, none, 2], chain, 20) fails Refusal.falls_short(_)
}

test "if every count is set, the search ends at their total" {
  var totals = List<Int>()
  expect smallest_mix(
    with_set(twins, [1, 2]),
    1000,
    total => totals.push(total),
  ) fails Refusal.falls_short(_)
  expect totals == [2, 3]
}

fn refusal_without_search(counts: [PalletCount?], available: Size) -> Refusal? {
  work = with_set("product p 3/h\nbelt 1h\nproduct q 5/h\nbelt 1h", counts)
  _ = smallest_mix(work, available, _ => panic("it searched")) catch Refusal(refusal) {
    return refusal
  }

  none
}

test "set counts that can't do even with no queues are refused without a search" {
  expect refusal_without_search([11, none], 10) == Refusal.too_many_set
  expect refusal_without_search([5, 6], 10) == Refusal.too_many_set
  expect refusal_without_search([Int.max_value(), Int.max_value()], 10) == Refusal.too_many_set
  expect refusal_without_search([3, 4], 10) == Refusal.set_too_low(1, Fraction(5))
  expect refusal_without_search([6, none], 10) == Refusal.needs_at_least(Fraction(11))
  expect refusal_without_search([10, none], 10) == Refusal.needs_at_least(Fraction(15))
}

type Minutes = Int where 1 <= it <= 6
type Rate = Int where 1 <= it <= 7
type Available = Int where 0 <= it <= 7

// Parts go through a, b and the belt, and may have to go around a second time, or a third.
data SimpleProduct { target: Rate, minutes: [Minutes; 3], is_reworked: Bool }

fn SimpleProduct.text(self, name: Str) -> Text {
  [a, b, belt] = @minutes
  rework = if @is_reworked { "-> 20% a, done" } else { "" }
  "product {name} {@target}/h\na {a}m\nb {b}m\nbelt {belt}m {rework}\n"
}

fn SimpleProduct.load(self, at: Size) -> Fraction {
  Fraction(@target * @minutes[at], if @is_reworked { 48 } else { 60 })
}

fn is_adequate(places: [Place], counts: [Int]) -> Bool {
  oracle.outputs_in_turn(places, counts).all(output => output > 1.0 - 5e-10)
}

test "the answer matches an exact trial of every mix" (
  p: SimpleProduct,
  q: SimpleProduct,
  available: Available,
) {
  places = List.filled_by(3, at => Place {
    is_delay: at == 2,
    loads: [p.load(at), q.load(at)],
    hours: [Fraction(p.minutes[at], 60), Fraction(q.minutes[at], 60)],
  })

  is_full = places[..2].any(place => not fraction.sum(place.loads).is_below(Fraction(1)))
  fewest = List.filled_by(available + 1, total => total).find_where(total => {
    mixes_of(total, 2).any(counts => is_adequate(places, counts))
  })

  found = plan_for(p.text("p") + q.text("q"), available) catch Refusal(refusal) {
    expect fewest is none
    expect (refusal is :overloaded(_)) == is_full
    return
  }

  expect found.counts.sum() == fewest
  expect is_adequate(places, found.counts)
}

type Seconds = Int where 1 <= it <= 600

fn steps_at(station: Str, times: [Seconds]) -> Text {
  times.map(seconds => "{station} {seconds}s\n").join("")
}

fn analysis_of(products: Str) -> Analysis {
  Analysis(network_of(Workload.of(factory_of(products))))
}

// This needs no queueing theory: the machine never rests, and each pallet gets a step in each
// round.
test "on a line of one machine, pallets simply take turns" (p: [Seconds; 3], q: [Seconds; 2]) {
  var analysis = analysis_of("product p 1/h\n{steps_at("a", p)}product q 1/h\n{steps_at("a", q)}")
  for _ in 1..=8 {
    best = mva.next_best(edit analysis)
    six_rounds = 2 * best.counts[0] * p.sum() + 3 * best.counts[1] * q.sum()
    expect is_near(best.outputs[0], Fraction(2 * best.counts[0] * 3600, six_rounds))
    expect is_near(best.outputs[1], Fraction(3 * best.counts[1] * 3600, six_rounds))
  }
}

test "one product gets the classic answer, from its total time at each station" (
  a: [Seconds; 3],
  b: [Seconds; 2],
  belt: [Seconds; 2],
) {
  places = List.filled_by(3, at => Place {
    is_delay: at == 2,
    loads: [Fraction([a.sum(), b.sum(), belt.sum()][at], 3600)],
    hours: [],
  })

  var analysis =
    analysis_of("product p 1/h\n{steps_at("a", a)}{steps_at("b", b)}{steps_at("belt", belt)}")
  for pallets in 1..=6 {
    expect is_near(mva.next_best(edit analysis).outputs[0], oracle.outputs(places, [pallets])[0])
  }
}

const gearbox: Str = embed "../examples/gearbox.txt"

// The pins' short steps get stuck behind the frames' long ones.
const short_and_long = """
  pallets 60
  station saw
  station press
  product frame 4/h
    saw 8m
    press 5m
  product pin 30/h
    saw 30s
    press 1m -> 10% scrap, done
  """

// Pins can pass a frame wherever there's a second machine.
const short_and_long_side_by_side = """
  pallets 60
  station saw x4
  station press x3
  product frame 16/h
    saw 8m
    press 3.75m
  product pin 120/h
    saw 30s
    press 45s -> 10% scrap, done
  """

// All of the steps at a station take equally long, so the only error is the simulation's own.
const even_side_by_side = """
  pallets 30
  station load x2
  station mill x3
  station gauge
  delay conveyor
  product housing 12/h
    load 4m
    conveyor 2m
    mill 7m
    gauge 90s -> 12% mill, 2% scrap, done
  product cover 8/h
    load 4m
    conveyor 3m
    mill 7m
  """

// The analysis is an approximation where a station's steps differ in length. It overstates the
// shafts by 3%, and the pins, whose steps differ sixteenfold from the frames', by 11%.
test "a simulated factory makes about what its plan says" {
  (text, tolerance) = each(
    (gearbox, 0.05),
    (short_and_long[..], 0.12),
    (short_and_long_side_by_side[..], 0.12),
    (even_side_by_side[..], 0.01),
  )
  factory = parse.read_factory(text)
  mix = smallest_mix(Workload.of(factory), factory.pallets, _ => {})
  for at, made in simulation.hourly_output(factory, mix.counts, 300_000) {
    planned = float(factory.products[at].target) * mix.outputs[at]
    expect (made / planned - 1.0).abs() < tolerance
  }
}

// Two products go through the same row of stations, and the small one takes a minute at each.
fn row_of(stations: Int, machines: Int, big_step: Str) -> Factory {
  var listed = "", big = "", small = ""
  for at in 0..stations {
    listed.add("station m{at} x{machines}\n")
    big.add("m{at} {big_step}\n")
    small.add("m{at} 1m\n")
  }

  parse.read_factory(
    "pallets 60\n{listed}product big {10 * machines}/h\n{big}product small {3 * machines}/h\n{small}"
  )
}

// The analysis does worst on a row, where a quick pallet spends its life behind a slow one. With
// four machines and 4m, it overstates the small parts by 26%.
test "a plan with no caution is within 10% of a simulation" {
  factory = row_of(each(1, 4, 12), each(1, 3), each("1m", "66s", "75s", "2m", "4m"))
  work = Workload.of(factory)
  if not work.uneven_machines().is_empty() { return }
  mix = smallest_mix(work, factory.pallets, _ => {})
  for at, made in simulation.hourly_output(factory, mix.counts, 200_000) {
    planned = float(factory.products[at].target) * mix.outputs[at]
    expect (planned / made - 1.0).abs() < 0.1
  }
}
