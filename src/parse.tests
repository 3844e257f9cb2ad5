const example = """
  pallets 12  # a comment
  station mill x3
  station gauge
  delay belt

  product bracket 7.5/h
    mill 2m
    belt 30s
    gauge 45s -> 10% touch-up, 2.5% scrap, done
    touch-up at mill 1m -> gauge
  """

test "a whole file is read" {
  factory = read_factory(example)
  expect factory.pallets == 12
  expect factory.stations.map(station => station.kind) == [:machines(3), :machines(1), :delay]
  [bracket] = factory.products else panic("there's one product")
  expect bracket.name == "bracket" and bracket.target == Fraction(15, 2)

  steps = bracket.route.steps
  expect steps.map(step => (step.station, step.seconds))
    == [(0, Fraction(120)), (2, Fraction(30)), (1, Fraction(45)), (0, Fraction(60))]
  expect steps.map(step => step.branches.map(branch => (branch.to, branch.share))) == [
    [(:step(1), Fraction(1))],
    [(:step(2), Fraction(1))],
    [(:step(3), Fraction(1, 10)), (:scrap, Fraction(1, 40)), (:done, Fraction(7, 8))],
    [(:step(2), Fraction(1))],
  ]
}

test "a file from Windows is read the same way" {
  from_windows = read_factory("\u{feff}{example.replace("\n", "\r\n")}")
  expect from_windows.products[0].route.steps == read_factory(example).products[0].route.steps
}

test "a number that's too long is told the limit" {
  expect route_complaint("a {"1".repeat(31)}s").contains("of at most 30 digits")
}

test "a bad count of machines is told its line and the range" {
  count = each("x0", "x21", "x", "x-1", "x2.5", "xfour", "4", "4x", "X4", "x 4", "x2 x2")
  expect complaint("pallets 5\nstation a {count}")
    == "2: expected a count of machines from 1 to 20, such as x4, but found '{count}'"
}

test "a delay can't have a count" {
  expect complaint("delay belt {each("x1", "x2", "x21")}")
    == "1: a delay holds any number of pallets, so it can't have a count of machines"
}

test "a name can look like a count" {
  factory = read_factory("pallets 1\nstation x4\nstation x2 x20\nproduct p 1/h\nx4 1s")
  expect factory.stations
    == [Station { name: "x4", kind: :machines(1) }, Station { name: "x2", kind: :machines(20) }]
}

fn complaint(input: [u8]) -> Text {
  _ = read_factory(input) catch e { return "{e.line else 0}: {e.message}" }
  "accepted"
}

// The steps start at line 5.
fn route_complaint(steps: Str) -> Text {
  complaint("pallets 5\nstation a\nstation b\nproduct p 1/h\n{steps}")
}

test route_complaint {
  "a 1s\nb 1s\na 1s"                 => "accepted"
  "a 1s -> 0% b, done\nb 1s"         => "accepted"
  ""                                 => "4: p has no steps"
  "a 1s\nb 1s -> a"                  => "4: p can never finish: no path leads to 'done' from a, b"
  "a 1s -> 1% b, done\nb 1s -> b"    => "4: p can never finish: no path leads to 'done' from b"
  "a 1s -> 100% a, done"             => "4: p can never finish: no path leads to 'done' from a"
  "a 1s -> 50% a, 50% scrap"         => "4: p can never finish: every part ends as scrap"
  "a 1s -> done\nb 1s -> 5% b, done" => "6: nothing leads p to 'b'"
  "a 1s -> 90% done, 9.99% a"        => "5: the shares add up to less than 100%"
  "a 1s -> 90% done, 11% a, scrap"   => "5: the shares add up to more than 100%"
  "a 1s -> done, a"                  => "5: only one destination can go without a share"
  "a 1s -> 0.1 a, done"              => "5: expected a share, such as 10%, but found '0.1'"
  "a 1s ->"                          => "5: expected destinations after '->', such as '90% done, 10% rework'"
  "a 1s\n-> done"                    => "6: '->' belongs on the same line as its step"
  "a 1s -> b"                        => "5: p has no step named 'b'"
  "a 1s\na 1s -> 5% a, done"         => "6: p has several steps named 'a'. Rename one, as in 'NAME at STATION TIME'"
  "c 1s"                             => "5: no station named 'c' is listed above"
  "a 90"                             => "5: expected a time above 0, such as 45s, 2.5m or 1h, but found '90'"
  "a 90 s"                           => "5: expected a step, such as 'mill 90s' or 'deburr at mill 90s'"
  "done at a 1s"                     => "5: 'done' is a reserved word, so it can't be a name"
}

test complaint {
  ""                             => "0: the file needs a line for the pallets available, such as 'pallets 20'"
  "pallets 3"                    => "0: the file needs a line for a product, such as 'product bracket 20/h'"
  "pallets 3\npallets 4"         => "2: the pallets were already given"
  "pallets"                      => "1: expected 'pallets COUNT'"
  "pallets 2.5"                  => "1: expected a whole number of pallets, but found '2.5'"
  "pallets -1"                   => "1: expected a whole number of pallets, but found '-1'"
  "pallets 999999999999999999"   => "1: that's too many pallets to count"
  "station a\ndelay a"           => "2: there's already a station named 'a'"
  "station big mill"             => "1: expected 'station NAME', with a one-word name"
  "station a\u{1b}[2J"           => "1: a name can't contain ',', '=', '%' or a control character"
  "machine a"                    => "1: expected 'pallets', 'station', 'delay' or 'product', but found 'machine'"
  "product p"                    => "1: expected 'product NAME TARGET', such as 'product bracket 20/h'"
  "product p 0/h"                => "1: expected a target above 0, such as 20/h, but found '0/h'"
  "product p 1/h\nproduct p 2/h" => "2: there's already a product named 'p'"
  [0xff]                         => "0: the file isn't UTF-8 text"
}
