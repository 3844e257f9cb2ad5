// These tests run the real main on a simulated machine.
import server/scenarios { CommandResult, run_command, start_command }
import ./model { Line, Model, full_load, station_count }
import ./parse
import ./simulation

const gearbox: [u8] = embed "../examples/gearbox.txt"
const gearbox_plan: [u8] = embed "../test/gearbox.out"

// With n pallets, this line makes 60 * n / (n + 1) parts an hour.
fn two_machines(pallets: Int, target: Int) -> Text {
  "pallets {pallets}\nstation saw\nstation drill\nproduct peg {target}/h\nsaw 1m\ndrill 1m\n"
}

fn with_tool(scene: fn()) {
  scenarios.run(main, autostart: false, files: [("pegs", two_machines(9, 45))], scene)
}

fn refused(message: Str) -> CommandResult {
  CommandResult { exit_code: 1, stderr: "pallets: {message}\n" }
}

fn rejected(message: Str) -> CommandResult {
  CommandResult { exit_code: 2, stderr: "pallets: {message}\n" }
}

test "a plan that can be checked by hand" with scenarios {
  expected = """
    Circulate 3 pallets, of the 9 available.

    Product  Pallets  Target/h  Output/h   Yield  Lead time  With no queues
    peg            3     45.00     45.00  100.0%    4.0 min         2.0 min

    Station  Load at targets  Use with this mix  Pallets here
    saw                75.0%              75.0%          1.50
    drill              75.0%              75.0%          1.50

    Visits per part    peg
    saw              1.000
    drill            1.000

    The bottleneck is a tie between saw and drill (75.0% load).
    No other machine has work, so there's none for it to move to.

    """
  with_tool(() => {
    expect run_command("pegs") == CommandResult { stdout: expected }
  })
}

test "the example, with rework, scrap and a conveyor" with scenarios {
  with_tool(() => {
    expect run_command("-", input: gearbox) == CommandResult { stdout: gearbox_plan.utf8_lossy() }
  })
}

test "an output that's exactly on target is printed as the target is" with scenarios {
  // 318 pallets make exactly 59.625 an hour, which float error puts just below the halfway point.
  line = "pallets 400\nstation a\nstation b\nstation c\nproduct p 59.625/h\na 1m\nb 1m\nc 1m"
  with_tool(() => {
    expect run_command("-", input: line).stdout.contains(" 318     59.63     59.63 ")
  })
}

test "float error at a full station doesn't tip a round lead time" with scenarios {
  line = "pallets 9\nstation mill x3\nproduct p 86/h\nmill 2m"
  with_tool(() => {
    report = run_command("- --pallets p=3", input: line).stdout
    expect row(report, "p")[5..] == ["2.0", "min", "2.0", "min"]
  })
}

test "a plan that's only rough says so" with scenarios {
  with_tool(() => {
    result = run_command("-", input: two_machines(30, 20) + "product beam 2/h\nsaw 10m\ndrill 1m")
    expect result.exit_code == 0
    expect result.stdout.contains("\n\nCaution: short and long steps share saw.\n")
  })
}

test "a few short steps among many long ones get the caution too" with scenarios {
  row = "pallets 40\nstation a\nstation b\nstation c\nstation d\n"
    + "product big 10/h\na 4m\nb 4m\nc 4m\nd 4m\nproduct small 3/h\na 1m\nb 1m\nc 1m\nd 1m"
  with_tool(() => {
    expect run_command("-", input: row).stdout.contains("steps share a, b, c and d.\n")
  })
}

test "a refusal that's only rough says so" with scenarios {
  line = gearbox.utf8_lossy().replace("pallets 40", "pallets 5")
  with_tool(() => {
    result = run_command("-", input: line)
    expect result.exit_code == 1 and result.stdout == ""
    expect result.stderr.starts_with(
      "pallets: the targets can't be met with 5 pallets: the closest"
    )
    expect result.stderr.lines()[1..] == [
      "Caution: short and long steps share load, mill and gauge.",
      "Outputs may be off by 10% or more, so these pallets might still do.",
    ]
  })
}

test "targets that can't be met exit with 1" with scenarios {
  with_tool(() => {
    expect run_command("-", input: two_machines(9, 60)) == refused(
      "the targets are refused, since they would load saw to 100.0% and drill to 100.0% of capacity"
    )
    expect run_command("-", input: two_machines(2, 45)) == refused(
      "the targets can't be met with 2 pallets: the closest mix has 2 for peg (88.9% of target)"
    )
    expect run_command("-", input: two_machines(1, 45))
      == refused("the targets can't be met with 1 pallet: they would need 2 even with no queues")
  })
}

test "a mistake in the input exits with 2" with scenarios {
  with_tool(() => {
    expect run_command("-", input: two_machines(9, 45) + "redo at saw 1m -> drill")
      == rejected("line 4: peg can never finish: no path leads to 'done' from saw, drill, redo")
    expect run_command("-", input: "")
      == rejected("the file needs a line for the pallets available, such as 'pallets 20'")
    expect run_command("x") == rejected("\"x\": no such file or folder")
    expect run_command("").exit_code == 2
    expect run_command("--help").stdout.contains("usage")
  })
}

test "four mills share one queue" with scenarios {
  line = """
    pallets 40
    station load
    station mill x4
    station gauge
    delay conveyor
    product housing 18/h
      load 1m
      conveyor 2m
      mill 12m
      gauge 90s
    """
  expected = """
    Circulate 6 pallets, of the 40 available.

    Product  Pallets  Target/h  Output/h   Yield  Lead time  With no queues
    housing        6     18.00     18.01  100.0%   20.0 min        16.5 min

    Station   Machines  Load at targets  Use with this mix  Pallets here
    load             1            30.0%              30.0%          0.41
    mill             4            90.0%              90.1%          4.27
    gauge            1            45.0%              45.0%          0.72
    conveyor         -                -                  -          0.60

    Visits per part  housing
    load               1.000
    mill               1.000
    gauge              1.000
    conveyor           1.000

    The bottleneck is mill (90.0% load).
    If mill runs more than 100.0% faster, it moves to gauge (45.0% load).

    """
  with_tool(() => {
    expect run_command("-", input: line) == CommandResult { stdout: expected }
  })
}

test "two products, with rework, share stations of several machines" with scenarios {
  line = """
    pallets 30
    station load x2
    station mill x3
    station gauge x1
    station bench
    delay conveyor
    product housing 12/h
      load 4m
      conveyor 2m
      mill 7m
      gauge 90s -> 12% rework, 2% scrap, done
      rework at bench 6m -> mill
    product cover 8/h
      load 4m
      conveyor 3m
      mill 7m
      gauge 90s -> 5% mill, done
    """
  expected = """
    Circulate 10 pallets, of the 30 available.

    Product  Pallets  Target/h  Output/h   Yield  Lead time  With no queues
    housing        6     12.00     12.37   97.7%   28.4 min        16.5 min
    cover          4      8.00      8.85  100.0%   27.1 min        15.9 min

    Station   Machines  Load at targets  Use with this mix  Pallets here
    load             2            67.6%              71.7%          2.43
    mill             3            87.0%              92.2%          5.19
    gauge            1            55.9%              59.2%          1.31
    bench            1            16.7%              17.3%          0.20
    conveyor         -                -                  -          0.86

    Visits per part  housing  cover
    load               1.000  1.000
    mill               1.136  1.053
    gauge              1.136  1.053
    bench              0.136      -
    conveyor           1.000  1.000

    The bottleneck is mill (87.0% load).
    If mill runs more than 28.8% faster, it moves to load (67.6% load).

    """
  with_tool(() => {
    expect run_command("-", input: line) == CommandResult { stdout: expected }
  })
}

test "twenty machines at 99% load are exact" with scenarios {
  line = """
    pallets 600
    station mill x20
    station wash x8
    station gauge
    delay conveyor
    product housing 59.4/h
      mill 20m
      wash 8m
      conveyor 5m
      gauge 58s
    """
  expected = """
    Circulate 151 pallets, of the 600 available.

    Product  Pallets  Target/h  Output/h   Yield  Lead time  With no queues
    housing      151     59.40     59.40  100.0%      2.5 h        34.0 min

    Station   Machines  Load at targets  Use with this mix  Pallets here
    mill            20            99.0%              99.0%         67.57
    wash             8            99.0%              99.0%         57.66
    gauge            1            95.7%              95.7%         20.82
    conveyor         -                -                  -          4.95

    Visits per part  housing
    mill               1.000
    wash               1.000
    gauge              1.000
    conveyor           1.000

    The bottleneck is a tie between mill and wash (99.0% load).
    If each of those runs more than 3.5% faster, it moves to gauge (95.7% load).

    """
  with_tool(() => {
    expect run_command("-", input: line) == CommandResult { stdout: expected }
  })
}

test "with a machine for every pallet, nothing waits, but the caution stands" with scenarios {
  line = """
    pallets 12
    station test x8
    delay rack
    product pump 5/h
      test 30m
      rack 10m
    product valve 13/h
      test 7m
      rack 4m
    """
  expected = """
    Circulate 7 pallets, of the 12 available.

    Product  Pallets  Target/h  Output/h   Yield  Lead time  With no queues
    pump           4      5.00      6.00  100.0%   40.0 min        40.0 min
    valve          3     13.00     16.36  100.0%   11.0 min        11.0 min

    Station  Machines  Load at targets  Use with this mix  Pallets here
    test            8            50.2%              61.4%          4.91
    rack            -                -                  -          2.09

    Visits per part   pump  valve
    test             1.000  1.000
    rack             1.000  1.000

    The bottleneck is test (50.2% load).
    No other machine has work, so there's none for it to move to.

    Caution: short and long steps share test.
    Outputs and lead times may be off by 10% or more, so leave a margin in the targets.

    """
  with_tool(() => {
    expect run_command("-", input: line) == CommandResult { stdout: expected }
  })
}

fn mills(count: Int, target: Int) -> Text {
  "pallets 20\nstation mill x{count}\nstation gauge\nproduct housing {target}/h\nmill 6m\ngauge 2m\n"
}

test "a station is refused once all of its machines are full" with scenarios {
  with_tool(() => {
    expect run_command("-", input: mills(2, 20))
      == refused("the targets are refused, since they would load mill to 100.0% of capacity")
    expect run_command("-", input: mills(21, 17))
      == rejected("line 2: expected a count of machines from 1 to 20, such as x4, but found 'x21'")
  })
}

test "a count of 1 is the same as none" with scenarios {
  with_tool(() => {
    line = gearbox.utf8_lossy().replace("station mill", "station mill x1")
    expect run_command("-", input: line) == CommandResult { stdout: gearbox_plan.utf8_lossy() }
  })
}

// The lines that come before the tables, and the last two.
fn summary_with(options: Str, input: [u8]) -> List<Text> {
  lines = run_command("- {options}", input: input).stdout.lines().map(line => "{line}")
  lines.first_items(3) + lines.last_items(2)
}

test "a speed-up shows where the bottleneck goes, and plans for the faster line" with scenarios {
  with_tool(() => {
    expect summary_with("--speed-up saw=100%", two_machines(9, 45)) == [
      "With saw 100% faster, the bottleneck moves from a tie between saw and drill (75.0% load) to drill (75.0% load).",
      "",
      "Circulate 2 pallets, of the 9 available.",
      "",
      "At today's speeds, the line needs 3 pallets.",
    ]
    expect summary_with("--speed-up lathe=10% --speed-up gauge=5%", gearbox)[0]
      == "With lathe 10% faster and gauge 5% faster, the bottleneck is still mill (89.7% load)."
  })
}

test "the bottleneck moves at the gain that the report gives" with scenarios {
  with_tool(() => {
    expect gearbox_plan.contains("If mill runs more than 42.1% faster, it moves to lathe")
    expect summary_with("--speed-up mill=42%", gearbox)[0].contains("is still mill")
    expect summary_with("--speed-up mill=42.1%", gearbox)[0].contains("to lathe")
  })
}

test "a speed-up rescues refused targets only if it relieves every full machine" with scenarios {
  with_tool(() => {
    expect summary_with("--speed-up saw=25% --speed-up drill=25%", two_machines(9, 60))[1..] == [
      "",
      "Circulate 4 pallets, of the 9 available.",
      "",
      "At today's speeds, the targets can't be met.",
    ]
    result = run_command("- --speed-up saw=25%", input: two_machines(9, 60))
    expect result.exit_code == 1 and not result.stdout.contains("Circulate")
    expect result.stdout.ends_with("\n\nAt today's speeds, the targets can't be met.\n")
    expect result.stderr.contains("they would load drill to 100.0% of capacity")
  })
}

test "a line with only delays has no bottleneck to move" with scenarios {
  with_tool(() => {
    expect summary_with("--speed-up oven=100%", "pallets 1000\ndelay oven\nproduct p 8/h\noven 30m")
      == [
        "With oven 100% faster, there's still no bottleneck.",
        "",
        "Circulate 2 pallets, of the 1,000 available.",
        "",
        "At today's speeds, the line needs 4 pallets.",
      ]
  })
}

test "a mistake in a speed-up exits with 2" with scenarios {
  with_tool(() => {
    expect run_command("pegs --speed-up mill=5%")
      == rejected("--speed-up: there's no station named 'mill'")
    expect run_command("pegs --speed-up saw={each("1.5", "-5%", "")}")
      == rejected("--speed-up: expected a percentage, as in saw=20%")
    expect run_command("pegs --speed-up saw=5% --speed-up saw=6%")
      == rejected("--speed-up: 'saw' is given more than once")
  })
}

test "a what-if plans for other counts, along with any speed-ups" with scenarios {
  expected = """
    With gauge 10% faster and 4 machines at mill, the bottleneck moves from mill (85.0% load) to gauge (51.5% load).

    Circulate 3 pallets, of the 20 available.

    Product  Pallets  Target/h  Output/h   Yield  Lead time  With no queues
    housing        3     17.00     20.44  100.0%    8.8 min         7.8 min

    Station  Machines  Load at targets  Use with this mix  Pallets here
    mill            4            42.5%              51.1%          2.04
    gauge           1            51.5%              61.9%          0.96

    Visits per part  housing
    mill               1.000
    gauge              1.000

    The bottleneck is gauge (51.5% load).
    If gauge runs more than 21.3% faster, it moves to mill (42.5% load).

    With today's machines, the line needs 4 pallets.

    """
  with_tool(() => {
    expect run_command("- --machines mill=4 --speed-up gauge=10%", input: mills(2, 17))
      == CommandResult { stdout: expected }
  })
}

test "a what-if with too few machines is refused, and still compared" with scenarios {
  with_tool(() => {
    expect run_command("- --machines mill=1", input: mills(2, 17)) == CommandResult {
      ..refused("the targets are refused, since they would load mill to 170.0% of capacity"),
      stdout: "With 1 machine at mill, the bottleneck is still mill (170.0% load).\n\n"
        + "With today's machines, the line needs 4 pallets.\n",
    }
  })
}

test "changes are listed in order, and today's line has none of them" with scenarios {
  options = "--machines gauge=02 --speed-up mill=50% --machines mill=3 --speed-up gauge=0%"
  with_tool(() => {
    expect summary_with(options, mills(2, 20)) == [
      "With mill 50% faster, gauge 0% faster, 2 machines at gauge and 3 machines at mill, the bottleneck is still mill (44.4% load).",
      "",
      "Circulate 2 pallets, of the 20 available.",
      "",
      "With today's machines, the targets can't be met.",
    ]
  })
}

test "the column of machines goes by the planned line" with scenarios {
  with_tool(() => {
    expect row(run_command("pegs --machines saw=2").stdout, "saw")[..3] == ["saw", "2", "37.5%"]
    expect row(run_command("- --machines mill=1", input: mills(2, 5)).stdout, "Station")[1]
      == "Load"
  })
}

test "a mistake in a count exits with 2" with scenarios {
  with_tool(() => {
    expect run_command("pegs --machines mill=2")
      == rejected("--machines: there's no station named 'mill'")
    expect run_command("- --machines conveyor=1", input: gearbox)
      == rejected("--machines: 'conveyor' is a delay, so it has no machines")
    expect run_command("pegs --machines saw={each("0", "21", "-1", "1.5", "x2", "")}")
      == rejected("--machines: expected a count from 1 to 20, as in saw=3")
    expect run_command("pegs --machines saw=2 --machines drill=2 --machines saw=2")
      == rejected("--machines: 'saw' is given more than once")
    expect run_command("pegs --machines saw").exit_code == 2
  })
}

test "six housings need seven shafts beside them" with scenarios {
  expected = """
    Circulate 13 pallets, of the 40 available.

    Product  Pallets  Target/h  Output/h   Yield  Lead time  With no queues
    housing        6     10.00     11.62   97.7%   30.3 min         8.9 min
    shaft          7     12.00     12.33  100.0%   34.1 min         8.5 min

    Station   Load at targets  Use with this mix  Pallets here
    load                32.1%              35.2%          0.55
    mill                89.7%             100.0%          8.83
    lathe               63.2%              64.9%          1.37
    gauge               50.1%              55.4%          1.25
    bench               14.0%              16.2%          0.19
    conveyor                -                  -          0.81

    Visits per part  housing  shaft
    load               1.000  1.000
    mill               1.136  1.053
    lathe                  -  1.053
    gauge              1.136  1.053
    bench              0.136      -
    conveyor           1.000  1.000

    The bottleneck is mill (89.7% load).
    If mill runs more than 42.1% faster, it moves to lathe (63.2% load).

    Caution: short and long steps share load, mill and gauge.
    Outputs and lead times may be off by 10% or more, so leave a margin in the targets.

    """
  with_tool(() => {
    expect run_command("- --pallets housing=6", input: gearbox)
      == CommandResult { stdout: expected }
  })
}

test "every product's pallets can be set, in any order" with scenarios {
  expected = """
    Circulate 22 pallets, of the 40 available.

    Product  Pallets  Target/h  Output/h   Yield  Lead time  With no queues
    housing       10     10.00     11.30   97.7%   51.9 min         8.9 min
    shaft         12     12.00     13.03  100.0%   55.3 min         8.5 min

    Station   Load at targets  Use with this mix  Pallets here
    load                32.1%              35.6%          0.56
    mill                89.7%             100.0%         17.42
    lathe               63.2%              68.6%          1.72
    gauge               50.1%              55.7%          1.29
    bench               14.0%              15.8%          0.19
    conveyor                -                  -          0.82

    Visits per part  housing  shaft
    load               1.000  1.000
    mill               1.136  1.053
    lathe                  -  1.053
    gauge              1.136  1.053
    bench              0.136      -
    conveyor           1.000  1.000

    The bottleneck is mill (89.7% load).
    If mill runs more than 42.1% faster, it moves to lathe (63.2% load).

    Caution: short and long steps share load, mill and gauge.
    Outputs and lead times may be off by 10% or more, so leave a margin in the targets.

    """
  with_tool(() => {
    expect run_command("- --pallets shaft=12 --pallets housing=10", input: gearbox)
      == CommandResult { stdout: expected }
  })
}

const three_products = """
  pallets 30
  station load
  station mill x3
  station drill
  delay conveyor
  product housing 9/h
    load 80s
    conveyor 2m
    mill 8m
  product cover 8/h
    load 80s
    mill 8m
    drill 3m
  product bracket 7/h
    load 80s
    conveyor 4m
    drill 3m
  """

test "a set count can lie between two that aren't" with scenarios {
  expected = """
    Circulate 12 pallets, of the 30 available.

    Product  Pallets  Target/h  Output/h   Yield  Lead time  With no queues
    housing        3      9.00     10.08  100.0%   17.9 min        11.3 min
    cover          6      8.00     10.87  100.0%   33.1 min        12.3 min
    bracket        3      7.00      8.55  100.0%   21.1 min         8.3 min

    Station   Machines  Load at targets  Use with this mix  Pallets here
    load             1            53.3%              65.5%          1.64
    mill             3            75.6%              93.1%          4.70
    drill            1            75.0%              97.1%          4.75
    conveyor         -                -                  -          0.91

    Visits per part  housing  cover  bracket
    load               1.000  1.000    1.000
    mill               1.000  1.000        -
    drill                  -  1.000    1.000
    conveyor           1.000      -    1.000

    The bottleneck is mill (75.6% load).
    If mill runs more than 0.8% faster, it moves to drill (75.0% load).

    """
  with_tool(() => {
    expect run_command("- --pallets cover=6", input: three_products)
      == CommandResult { stdout: expected }
  })
}

test "set counts apply to a what-if's line, and not to today's" with scenarios {
  expected = """
    With drill 25% faster and 4 machines at mill, the bottleneck moves from mill (75.6% load) to drill (60.0% load).

    Circulate 10 pallets, of the 30 available.

    Product  Pallets  Target/h  Output/h   Yield  Lead time  With no queues
    housing        5      9.00     17.89  100.0%   16.8 min        11.3 min
    cover          3      8.00      8.78  100.0%   20.5 min        11.7 min
    bracket        2      7.00      9.43  100.0%   12.7 min         7.7 min

    Station   Machines  Load at targets  Use with this mix  Pallets here
    load             1            53.3%              80.2%          2.52
    mill             4            56.7%              88.9%          4.73
    drill            1            60.0%              72.9%          1.52
    conveyor         -                -                  -          1.23

    Visits per part  housing  cover  bracket
    load               1.000  1.000    1.000
    mill               1.000  1.000        -
    drill                  -  1.000    1.000
    conveyor           1.000      -    1.000

    The bottleneck is drill (60.0% load).
    If drill runs more than 5.9% faster, it moves to mill (56.7% load).

    With today's machines, the line needs 8 pallets.

    """
  with_tool(() => {
    expect run_command(
      "- --pallets housing=5 --machines mill=4 --speed-up drill=25%",
      input: three_products,
    ) == CommandResult { stdout: expected }
  })
}

test "setting the counts that a plan has anyway changes nothing" with scenarios {
  options = each("housing=3", "shaft=4", "housing=3 --pallets shaft=4")
  with_tool(() => {
    expect run_command("- --pallets {options}", input: gearbox)
      == CommandResult { stdout: gearbox_plan.utf8_lossy() }
  })
}

test "a mistake in a product's pallets exits with 2" with scenarios {
  with_tool(() => {
    expect run_command("- --pallets mill=3", input: three_products)
      == rejected("--pallets: there's no product named 'mill'")
    expect run_command(
      "- --pallets housing={each("2.5", "0", "-1", "x2", "")}",
      input: three_products,
    ) == rejected("--pallets: expected a whole number of at least 1, as in housing=6")
    expect run_command("- --pallets housing=5 --pallets housing=5", input: three_products)
      == rejected("--pallets: 'housing' is given more than once")
    expect run_command("pegs --pallets peg").exit_code == 2
    expect run_command("--help").stdout.contains("--pallets PRODUCT=COUNT")
  })
}

test "set counts that can't meet the targets exit with 1, and the refusal says why" with scenarios {
  too_few = "the targets can't be met with 9 pallets if peg has exactly"
  with_tool(() => {
    expect run_command("pegs --pallets peg={each("10", "9".repeat(30))}")
      == refused("--pallets asks for more than the 9 pallets available")
    expect run_command("pegs --pallets peg=1")
      == refused("{too_few} 1: peg would need 2 even with no queues")
    expect run_command("pegs --pallets peg=2")
      == refused("{too_few} 2: the closest mix has 2 for peg (88.9% of target)")
    expect run_command("- --pallets peg=9", input: two_machines(9, 45) + "product pin 1/h\nsaw 1m")
      == refused("{too_few} 9: they would need 10 even with no queues")
    expect run_command("- --pallets housing=99", input: mills(2, 20))
      == refused("the targets are refused, since they would load mill to 100.0% of capacity")
  })
}

test "a speed-up whose set counts are refused is still compared, without them" with scenarios {
  with_tool(() => {
    expect run_command("- --pallets housing=41 --speed-up mill=10%", input: gearbox)
      == CommandResult {
        ..refused("--pallets asks for more than the 40 pallets available"),
        stdout: "With mill 10% faster, the bottleneck is still mill (81.6% load).\n\n"
          + "At today's speeds, the line needs 7 pallets.\n",
      }
  })
}

test "a damaged file gets a plan or a message, and never a crash" (position: u16, new_byte: u8?)
    with scenarios {
  var input = copy gearbox
  index = Int(position) % input.size
  if new_byte is some(byte) { input[index] = byte } else { input.truncate(index) }
  with_tool(() => {
    result = run_command("-", input: input)
    if result.exit_code == 0 {
      expect result.stdout.starts_with("Circulate ") and result.stderr == ""
    } else {
      expect result.exit_code is 1 | 2
        and result.stdout == ""
        and result.stderr.starts_with("pallets: ")
    }
  })
}

test "a reader that goes away ends the tool with 141" with scenarios {
  with_tool(() => {
    process = start_command("pegs")
    process.close_output()
    expect process.wait_for_exit(1m) == 141
  })
}

// The cells of the first row that starts with `name`.
fn row(report: Str, name: Str) -> List<Text> {
  line = report.lines().first_where(each => each.starts_with("{name} ")) else panic("no row {name}")
  line.words().map(word => "{word}")
}

// With 20 pegs, each waits for the beam and the other 19, so a round trip takes 23m 20s.
test "pallets that a full machine holds back are counted in its queue" with scenarios {
  line = "pallets 50\nstation saw\ndelay belt\n"
    + "product beam 5/h\nsaw 10m\nproduct peg 50/h\nsaw 10s\nbelt 10m"
  with_tool(() => {
    report = run_command("-", input: line).stdout
    expect report.starts_with("Circulate 21 pallets")
    expect row(report, "belt")[3] == "8.57"
    expect row(report, "saw")[3] == "12.43"
  })
}

test "pallets are held back only on their own route" with scenarios {
  line = "pallets 50\nstation saw\ndelay belt\nstation drill\ndelay rack\n"
    + "product beam 5/h\nsaw 10m\nproduct peg 50/h\nsaw 10s\nbelt 10m\n"
    + "product plate 10/h\ndrill 5m\nproduct pin 40/h\ndrill 10s\nrack 5m"
  with_tool(() => {
    expect row(run_command("-", input: line).stdout, "saw")[3] == "12.43"
  })
}

// Checks that a plan shows a product within 3% of `wanted` parts an hour, as a simulation is too.
fn expect_output(line: Str, report: Str, counts: [Int], product: Size, wanted: F64) {
  factory = parse.read_factory(line)
  expect factory.products.map(each => row(report, each.name)[1].to_int() else 0) == counts

  shown = row(report, factory.products[product].name)[3].to_float() else panic("it's a number")
  simulated = simulation.hourly_output(factory, counts, 1_000_000)[product]
  expect (shown / wanted - 1.0).abs() < 0.03 and (simulated / wanted - 1.0).abs() < 0.03
}

fn rare_rework(share: Str) -> Text {
  "pallets 60\nstation mill\nstation wash\nstation lathe\nstation drill\nstation polish\n"
    + "product slow 1/h\nmill 5m\nproduct quick 20/h\nmill 30s\nwash 1m\n"
    + "product shaft 50/h\nlathe 1m -> {share} fix, done\nfix at mill 1m\n"
}

test "a rare rework at a full mill costs a product next to nothing" with scenarios {
  (share, shown) = each(("0.0001%", "120.0%"), ("0.01%", "119.8%"))
  counts = "- --pallets slow=1 --pallets quick=20 --pallets shaft=1"
  with_cover = rare_rework(share) + "product cover 45/h\ndrill 1m\npolish 1m\n"
  with_tool(() => {
    result = run_command("{counts} --pallets cover=2", input: with_cover)
    expect result.exit_code == 1 and result.stdout == ""
    expect result.stderr.contains("1 for shaft ({shown} of target)")

    report = run_command(counts, input: rare_rework(share)).stdout
    expect_output(rare_rework(share), report, [1, 20, 1], 2, 59.9)
  })
}

test "a slow product costs a quick one only the time that it takes" with scenarios {
  line = "pallets 200\nstation mill\nstation gauge\n"
    + "product housing 1.2/h\nmill 20m\ngauge 5m\nproduct pin 188/h\ngauge 15s\n"
  with_tool(() => {
    result = run_command("- --machines mill=1 --pallets housing=201", input: line)
    expect result.exit_code == 1
    expect result.stdout
      == "With 1 machine at mill, the bottleneck is still gauge (88.3% load).\n\n"
        + "With today's machines, the line needs 2 pallets.\n"
    expect_output(line, run_command("-", input: line).stdout, [1, 1], 1, 192.0)
  })
}

test "a few pallets aren't refused beside a product that has the mill half of the time"
    with scenarios {
  line = "pallets 6\nstation oven\nstation mill\n"
    + "product quick 23.6/h\nmill 37s\nproduct slow 0.6/h\noven 1187s\nmill 1284s\n"
  with_tool(() => {
    result = run_command("- --machines mill=1 --pallets slow=7", input: line)
    expect result.exit_code == 1
    expect result.stdout
      == "With 1 machine at mill, the bottleneck is still mill (45.7% load).\n\n"
        + "With today's machines, the line needs 2 pallets.\n"
    expect_output(line, run_command("-", input: line).stdout, [1, 1], 0, 47.0)
  })
}

test "a long step on one of two machines leaves the other free" with scenarios {
  (target, step, load) = each(("0.2/h", "4h", "138.3%"), ("2.5/h", "20m", "141.7%"))
  line = "pallets 200\nstation mill x2\nstation wash\n"
    + "product frame {target}\nmill {step}\nproduct pin 35/h\nmill 1m\nwash 1m\n"
  with_tool(() => {
    expect run_command("- --machines mill=1", input: line) == CommandResult {
      ..refused("the targets are refused, since they would load mill to {load} of capacity"),
      stdout: "With 1 machine at mill, the bottleneck is still mill ({load} load).\n\n"
        + "With today's machines, the line needs 3 pallets.\n",
    }

    expect_output(line, run_command("-", input: line).stdout, [1, 2], 1, 40.0)
  })
}

fn shows(cell: Str, number: F64, last_place: F64) -> Bool {
  cell.to_float() is some(shown) and (shown - number).abs() <= 0.501 * last_place
}

fn shows_percent(cell: Str, share: F64) -> Bool {
  shows(if cell == ">99.9%" { "100" } else { cell.trim_suffix("%") }, 100.0 * share, 0.1)
}

fn machines_in(text: Str) -> List<Int> {
  List.filled_by(station_count + 1, at => at).filter(at => text.contains("m{at}"))
}

fn machines_where(line: Line, is_wanted: fn(Int) -> Bool) -> List<Int> {
  List.filled_by(station_count, at => at).filter(at => is_wanted(line.load(at)))
}

fn expect_best_plan(line: Line, report: Str) {
  rows = List.filled_by(line.jobs.size, at => row(report, "p{at}"))
  counts = rows.map(cells => cells[1].to_int() else panic("a count is a whole number"))
  total = counts.sum()
  expect row(report, "Circulate")[1] == "{total}" and total <= line.pallets
  expect line.allows(counts)

  var plain = Model(line)
  expect plain.lowest_output(counts) > max(1.0, plain.best_with(total)) - 1e-9
  for fewer in 0..total { expect plain.best_with(fewer) < 1.0 - 1e-9 }
  for at, output in plain.outputs(counts) {
    job = line.jobs[at]
    expect shows(rows[at][3], output * F64(job.target), 0.01)
    unit = if rows[at][6] == "s" { 1.0 } else if rows[at][6] == "min" { 60.0 } else { 3600.0 }
    expect shows(rows[at][5], job.lead_time(counts[at], output) / unit, 0.1)
  }

  expect_stations(line, plain.outputs(counts), total, report)
  for at, queue in plain.queues(counts) {
    expect shows(station_row(line, report, at)[3], queue, 0.01)
  }
}

// A station's row, without the count of machines that's there only if some station has several.
fn station_row(line: Line, report: Str, station: Int) -> List<Text> {
  var cells = row(report, "m{station}")
  if line.machines.any(count => count > 1) {
    expect cells.remove(1)
      == if line.machines.get(station) is some(count) { "{count}" } else { "-" }
  }

  expect cells.size == 4
  cells
}

fn expect_stations(line: Line, outputs: [F64], total: Int, report: Str) {
  rows = List.filled_by(station_count + 1, at => station_row(line, report, at))
  for station, machines in line.machines {
    busy = List
      .filled_by(outputs.size, at => outputs[at] * F64(line.jobs[at].load(station, machines)))
      .sum()
    expect shows_percent(rows[station][2], busy / F64(full_load))
  }

  placed = rows.map(cells => cells[3].to_float() else panic("a queue is a number")).sum()
  expect (placed - F64(total)).abs() <= 0.00501 * F64(rows.size)
}

fn expect_closest_mix(line: Line, message: Str) {
  (_, some(listing)) = message.cut_text("the closest mix has ") else return
  entries =
    listing.replace(" and ", ", ").split(',').map(entry => entry.words().map(word => "{word}"))
  expect entries.map(words => words[2]) == List.filled_by(line.jobs.size, at => "p{at}")

  counts = entries.map(words => words[0].to_int() else panic("a count is a whole number"))
  expect counts.sum() <= line.pallets and line.allows(counts)

  var plain = Model(line)
  for total in 0..=line.pallets {
    expect plain.best_with(total) < plain.lowest_output(counts) + 1e-9
  }

  for at, output in plain.outputs(counts) {
    expect shows_percent(entries[at][3].trim_prefix("("), output)
  }
}

fn expect_bottleneck(line: Line, report: Str) {
  loads = List.filled_by(station_count, at => line.load(at))
  for at, load in loads {
    expect shows_percent(station_row(line, report, at)[1], F64(load) / F64(full_load))
  }

  highest = loads.max() else 0
  if highest == 0 { return }
  named = row(report, "The").join(" ")
  expect machines_in(named) == machines_where(line, load => load == highest)

  next = loads.filter(load => 0 < load < highest).max() else return
  (gain, some(moved_to)) = row(report, "If").join(" ").cut('%') else panic("a gain is in percent")
  tenths = (1000 * (highest - next)).ceil_div(next)
  expect gain.ends_with(" {tenths / 10}.{tenths % 10}")
  expect machines_in(moved_to) == machines_where(line, load => load == next)
}

// Any two of the model's step times differ by more than 10%.
fn uneven_machines(line: Line) -> List<Int> {
  visits = line.jobs.flat_map(job => job.visits)
  List.filled_by(station_count, at => at).filter(at => {
    Set.of(visits.filter(visit => visit.station == at).map(visit => visit.seconds)).size > 1
  })
}

// Whatever gives a mix's outputs has to say where they're rough, and nothing else does.
fn expect_caution(line: Line, printed: Str) {
  has_outputs = printed.contains("Output/h") or printed.contains("of target")
  (_, caution) = printed.cut_text("Caution:")
  expect machines_in(caution else "") == if has_outputs { uneven_machines(line) } else { [] }
}

fn expect_right_answer(line: Line, result: CommandResult) {
  full = machines_where(line, load => load >= full_load)
  (refusal, _) = result.stderr.cut('\n')
  expect machines_in(refusal) == full
  expect_caution(line, result.stdout)
  expect_caution(line, result.stderr)
  if result.exit_code == 0 {
    expect_best_plan(line, result.stdout)
    expect_bottleneck(line, result.stdout)
    expect result.stderr == ""
    return
  }

  expect result.exit_code == 1 and not result.stdout.contains("Circulate")
  if full.is_empty() {
    expect_closest_mix(line, refusal)
    var plain = Model(line)
    for total in 0..=line.pallets { expect plain.best_with(total) < 1.0 - 1e-9 }
  }
}

test "what's printed matches a plain trial of every mix, for up to four products" (seed: u64)
    with scenarios {
  line = model.random_line(seed, each(1, 4))
  with_tool(() => expect_right_answer(line, run_command("-", input: line.text())))
}

test "a station that's half as fast, and then sped up by 100%, changes nothing" (seed: u64)
    with scenarios {
  line = model.random_line(seed, each(1, 4))
  station = Int(seed % 4)
  with_tool(() => {
    slowed = line.slowed(station).text()
    expect_right_answer(line, run_command("- --speed-up m{station}=100%", input: slowed))
  })
}

test "a what-if gets the answer for its own counts, whatever the file's are" (seed: u64)
    with scenarios {
  line = model.random_line(seed, 4)
  today = Line { ..line.slowed(1), machines: [line.machines[0], 2, 1] }
  options = "--machines m2={line.machines[2]} --speed-up m1=100% --machines m1={line.machines[1]}"
  with_tool(() => expect_right_answer(line, run_command("- {options}", input: today.text())))
}

test "with set counts, what's printed matches a plain trial of the mixes that have them" (seed: u64)
    with scenarios {
  line = model.random_line(seed, each(1, 4)).with_random_counts(seed)
  with_tool(() => {
    expect_right_answer(line, run_command("-{line.pallet_options()}", input: line.text()))
  })
}

test "set counts change a what-if's plan, but not its first and last lines" (seed: u64)
    with scenarios {
  line = model.random_line(seed, 4).with_random_counts(seed)
  today = Line { ..line.slowed(3), machines: line.machines[..2] + [4] }.text()
  what_if = "- --machines m2={line.machines[2]} --speed-up m3=100%"
  with_tool(() => {
    result = run_command(what_if + line.pallet_options(), input: today)
    expect_right_answer(line, result)

    without = run_command(what_if, input: today)
    expect result.stdout.lines().first() == without.stdout.lines().first()
    expect result.stdout.lines().last() == without.stdout.lines().last()
  })
}
