// Reads a factory file. README.md describes the format.
import graph
import ./factory { Factory, Kind, Product, Station, max_machines }
import ./fraction { Fraction }
import ./quantity
import ./route { Branch, DeadEnd, Destination, Route, Step, shares_add_up }

// `line` is none if the mistake is something that the whole file lacks.
pub data Mistake { line: Size?, message: Text }

const reserved_words: List<Text> = ["pallets", "station", "delay", "product", "done", "scrap"]

// A step's branches may name later steps, so they stay as text until its whole route is known.
type StepLine { line: Size, name: Text, station: Size, seconds: Fraction, branches: Text? }
type ProductLines { line: Size, name: Text, target: Fraction, steps: List<StepLine> = [] }

type Draft {
  pallets: Size? = none,
  stations: List<Station> = [],
  products: List<ProductLines> = [],
}

pub fn read_factory(input: [u8]) -> Factory {
  text = input.utf8() else fail Mistake { line: none, message: "the file isn't UTF-8 text" }
  var draft = Draft {}
  for index, line in text.trim_prefix("\u{feff}").lines() {
    (content, _comment) = line.cut('#')
    draft.add_line(index + 1, content)
  }

  pallets = draft.pallets else fail missing("the pallets available", "pallets 20")
  if draft.products.is_empty() { fail missing("a product", "product bracket 20/h") }
  Factory { pallets, products: draft.products.map(finish_product), stations: draft.stations }
}

fn mistake(line: Size, take message: Text) -> Mistake { Mistake { line, message } }

fn missing(what: Str, example: Str) -> Mistake {
  Mistake { line: none, message: "the file needs a line for {what}, such as '{example}'" }
}

fn bad_number(line: Size, found: Str, wanted: Str) -> Mistake {
  limit = if found.size > quantity.max_digits {
    ", of at most {quantity.max_digits} digits"
  } else {
    ""
  }

  mistake(line, "expected {wanted}{limit}, but found '{found}'")
}

fn Draft.add_line(edit self, line: Size, content: Str) {
  (head, branches) = content.cut_text("->")
  words = head.words().list()
  if branches is not none and words.is_empty() {
    fail mistake(line, "'->' belongs on the same line as its step")
  }

  match words {
    [] => {}
    ["pallets", count] if branches is none => @set_pallets(line, count)
    ["station", name] if branches is none => @add_station(line, name, :machines(1))
    ["station", name, count, ..] if branches is none and is_meant_as_count(count) =>
      @add_station(line, name, read_machines(line, words[2..].join(" ")))
    ["delay", name] if branches is none => @add_station(line, name, :delay)
    ["product", name, target] if branches is none => @add_product(line, name, target)
    ["delay", _, count, ..] if is_meant_as_count(count) => fail mistake(
      line,
      "a delay holds any number of pallets, so it can't have a count of machines",
    )
    ["pallets", ..] => fail mistake(line, "expected 'pallets COUNT'")
    ["station", ..] | ["delay", ..] =>
      fail mistake(line, "expected '{words[0]} NAME', with a one-word name")
    ["product", ..] =>
      fail mistake(line, "expected 'product NAME TARGET', such as 'product bracket 20/h'")
    [station, time] => @add_step(line, station, station, time, branches)
    [name, "at", station, time] => @add_step(line, name, station, time, branches)
    else => fail mistake(line, "expected a step, such as 'mill 90s' or 'deburr at mill 90s'")
  }
}

// Anything else after a station's name is more likely the rest of a two-word name.
fn is_meant_as_count(word: Str) -> Bool {
  word.starts_with("x") or word.bytes.any(byte => byte.is_digit())
}

fn read_machines(line: Size, text: Str) -> Kind {
  if text.strip_prefix("x") is some(digits) and quantity.machines(digits) is some(count) {
    return :machines(count)
  }

  fail mistake(
    line,
    "expected a count of machines from 1 to {max_machines}, such as x4, but found '{text}'",
  )
}

fn check_name(line: Size, name: Str) {
  if reserved_words.any(word => word == name) {
    fail mistake(line, "'{name}' is a reserved word, so it can't be a name")
  }

  if name.char_list().any(c => c is ',' | '=' | '%' or c.is_unsafe_to_print()) {
    fail mistake(line, "a name can't contain ',', '=', '%' or a control character")
  }
}

fn Draft.set_pallets(edit self, line: Size, count: Str) {
  if @pallets is not none { fail mistake(line, "the pallets were already given") }
  number = count.parse_digits(10) else fail bad_number(line, count, "a whole number of pallets")
  @pallets = Size.of(number) else fail mistake(line, "that's too many pallets to count")
}

fn Draft.add_station(edit self, line: Size, name: Str, kind: Kind) {
  check_name(line, name)
  if @stations.any(station => station.name == name) {
    fail mistake(line, "there's already a station named '{name}'")
  }

  @stations.push(Station { name, kind })
}

fn Draft.add_product(edit self, line: Size, name: Str, rate: Str) {
  check_name(line, name)
  if @products.any(product => product.name == name) {
    fail mistake(line, "there's already a product named '{name}'")
  }

  target =
    quantity.per_hour(rate) else fail bad_number(line, rate, "a target above 0, such as 20/h")
  @products.push(ProductLines { line, name, target })
}

fn Draft.add_step(edit self, line: Size, name: Str, place: Str, time: Str, branches: Str?) {
  if @products.is_empty() {
    fail mistake(line, "expected 'pallets', 'station', 'delay' or 'product', but found '{name}'")
  }

  check_name(line, name)
  station = @stations.find_where(each => each.name == place)
    else fail mistake(line, "no station named '{place}' is listed above")
  seconds = quantity.seconds(time)
    else fail bad_number(line, time, "a time above 0, such as 45s, 2.5m or 1h")
  @products[@products.size - 1].steps.push(StepLine { line, name, station, seconds, branches })
}

fn finish_product(product: ProductLines) -> Product {
  if product.steps.is_empty() { fail mistake(product.line, "{product.name} has no steps") }
  var steps = List<Step>()
  for at, step in product.steps {
    branches = product.branches_of(at)
    steps.push(Step { station: step.station, seconds: step.seconds, branches })
  }

  product.check_all_are_used(steps)
  route = Route(steps) catch dead_end { fail product.explain(dead_end) }
  Product { name: product.name, target: product.target, route }
}

fn ProductLines.branches_of(self, at: Size) -> List<Branch> {
  claim if succeeds { shares_add_up(result) }

  line = @steps[at].line
  written = @steps[at].branches else {
    to: Destination = if at + 1 < @steps.size { :step(at + 1) } else { :done }
    return [Branch { to, share: Fraction(1) }]
  }

  var branches = List<Branch>(), takes_the_rest: Destination? = none
  for part in written.split(',') {
    match part.words().list() {
      [percent, name] => {
        share = quantity.share(percent) else fail bad_number(line, percent, "a share, such as 10%")
        branches.push(Branch { to: @destination(line, name), share })
      }
      [name] if takes_the_rest is none => takes_the_rest = @destination(line, name)
      [_] => fail mistake(line, "only one destination can go without a share")
      else => fail mistake(line, "expected destinations after '->', such as '90% done, 10% rework'")
    }
  }

  total = fraction.sum(branches.map(branch => branch.share))
  rest =
    Fraction(1).checked_sub(total) else fail mistake(line, "the shares add up to more than 100%")
  proof fraction.adding_zero(total)
  prove fraction.values(branches.map(branch => branch.share))
    == branches.map(branch => branch.share.value())
  if takes_the_rest is some(to) {
    branches.push(Branch { to, share: rest })
  } else if not rest.is_zero() {
    fail mistake(line, "the shares add up to less than 100%")
  }

  branches
}

fn ProductLines.destination(self, line: Size, name: Str) -> Destination {
  if name == "done" { return :done }
  if name == "scrap" { return :scrap }
  at = @steps.find_where(step => step.name == name)
    else fail mistake(line, "{@name} has no step named '{name}'")
  if @steps.count(step => step.name == name) > 1 {
    fail mistake(
      line,
      "{@name} has several steps named '{name}'. Rename one, as in 'NAME at STATION TIME'",
    )
  }

  :step(at)
}

// A step that nothing leads to is most likely rework that the inspection forgot to name. A branch
// of 0% counts as leading there, so that a supervisor can try the line without its rework.
fn ProductLines.check_all_are_used(self, steps: [Step]) {
  used = graph.reachable([0], at => steps[at].branches.filter_map(branch => {
    if branch.to is :step(next) { some(Int(next)) } else { none }
  }))

  for at, step in @steps {
    if not used.has(at) {
      fail mistake(step.line, "nothing leads {@name} to '{step.name}'")
    }
  }
}

fn ProductLines.explain(self, dead_end: DeadEnd) -> Mistake {
  reason = match dead_end {
    :trapped(steps) => {
      names = steps.map(at => @steps[at].name).join(", ")
      "no path leads to 'done' from {names}"
    }
    :no_good_parts => "every part ends as scrap"
  }

  mistake(@line, "{@name} can never finish: {reason}")
}
