// The reports of plans, with no options.
import server/scenarios { CommandResult, run_command, start_command }
import ../support/samples { gearbox, gearbox_plan, pegs_and_pins, two_machines }
import ../support/tool { row, with_tool }

test "a plan that can be checked by hand" with scenarios {
  expected = """
    Circulate 3 pallets, of the 9 available.

    Product  Pallets  Target/h  Output/h   Yield  Lead time  With no queues
    peg            3     45.00     45.00  100.0%    4.0 min         2.0 min

    Station  Load at targets  Use with this mix  Pallets here
    saw                75.0%              75.0%          1.50
    drill              75.0%              75.0%          1.50

    Visits per part    peg
    saw              1.000
    drill            1.000

    The bottleneck is a tie between saw and drill (75.0% load).
    No other machine has work, so there's none for it to move to.

    """
  with_tool(() => {
    expect run_command("pegs") == CommandResult { stdout: expected }
  })
}

test "two products can both be exactly on target" with scenarios {
  expected = """
    Circulate 4 pallets, of the 9 available.

    Product  Pallets  Target/h  Output/h   Yield  Lead time  With no queues
    peg            2     16.00     16.00  100.0%    7.5 min         3.0 min
    pin            2     16.00     16.00  100.0%    7.5 min         3.0 min

    Station  Load at targets  Use with this mix  Pallets here
    saw                80.0%              80.0%          2.00
    drill              80.0%              80.0%          2.00

    Visits per part    peg    pin
    saw              1.000  1.000
    drill            1.000  1.000

    The bottleneck is a tie between saw and drill (80.0% load).
    No other machine has work, so there's none for it to move to.

    """
  with_tool(() => {
    expect run_command("-", input: pegs_and_pins) == CommandResult { stdout: expected }
  })
}

test "the example, with rework, scrap and a conveyor" with scenarios {
  with_tool(() => {
    expect run_command("-", input: gearbox) == CommandResult { stdout: gearbox_plan.utf8_lossy() }
  })
}

test "four mills share one queue" with scenarios {
  line = """
    pallets 40
    station load
    station mill x4
    station gauge
    delay conveyor
    product housing 18/h
      load 1m
      conveyor 2m
      mill 12m
      gauge 90s
    """
  expected = """
    Circulate 6 pallets, of the 40 available.

    Product  Pallets  Target/h  Output/h   Yield  Lead time  With no queues
    housing        6     18.00     18.01  100.0%   20.0 min        16.5 min

    Station   Machines  Load at targets  Use with this mix  Pallets here
    load             1            30.0%              30.0%          0.41
    mill             4            90.0%              90.1%          4.27
    gauge            1            45.0%              45.0%          0.72
    conveyor         -                -                  -          0.60

    Visits per part  housing
    load               1.000
    mill               1.000
    gauge              1.000
    conveyor           1.000

    The bottleneck is mill (90.0% load).
    If mill runs more than 100.0% faster, it moves to gauge (45.0% load).

    """
  with_tool(() => {
    expect run_command("-", input: line) == CommandResult { stdout: expected }
  })
}

test "two products, with rework, share stations of several machines" with scenarios {
  line = """
    pallets 30
    station load x2
    station mill x3
    station gauge x1
    station bench
    delay conveyor
    product housing 12/h
      load 4m
      conveyor 2m
      mill 7m
      gauge 90s -> 12% rework, 2% scrap, done
      rework at bench 6m -> mill
    product cover 8/h
      load 4m
      conveyor 3m
      mill 7m
      gauge 90s -> 5% mill, done
    """
  expected = """
    Circulate 10 pallets, of the 30 available.

    Product  Pallets  Target/h  Output/h   Yield  Lead time  With no queues
    housing        6     12.00     12.37   97.7%   28.4 min        16.5 min
    cover          4      8.00      8.85  100.0%   27.1 min        15.9 min

    Station   Machines  Load at targets  Use with this mix  Pallets here
    load             2            67.6%              71.7%          2.43
    mill             3            87.0%              92.2%          5.19
    gauge            1            55.9%              59.2%          1.31
    bench            1            16.7%              17.3%          0.20
    conveyor         -                -                  -          0.86

    Visits per part  housing  cover
    load               1.000  1.000
    mill               1.136  1.053
    gauge              1.136  1.053
    bench              0.136      -
    conveyor           1.000  1.000

    The bottleneck is mill (87.0% load).
    If mill runs more than 28.8% faster, it moves to load (67.6% load).

    """
  with_tool(() => {
    expect run_command("-", input: line) == CommandResult { stdout: expected }
  })
}

test "twenty machines at 99% load are exact" with scenarios {
  line = """
    pallets 600
    station mill x20
    station wash x8
    station gauge
    delay conveyor
    product housing 59.4/h
      mill 20m
      wash 8m
      conveyor 5m
      gauge 58s
    """
  expected = """
    Circulate 151 pallets, of the 600 available.

    Product  Pallets  Target/h  Output/h   Yield  Lead time  With no queues
    housing      151     59.40     59.40  100.0%      2.5 h        34.0 min

    Station   Machines  Load at targets  Use with this mix  Pallets here
    mill            20            99.0%              99.0%         67.57
    wash             8            99.0%              99.0%         57.66
    gauge            1            95.7%              95.7%         20.82
    conveyor         -                -                  -          4.95

    Visits per part  housing
    mill               1.000
    wash               1.000
    gauge              1.000
    conveyor           1.000

    The bottleneck is a tie between mill and wash (99.0% load).
    If each of those runs more than 3.5% faster, it moves to gauge (95.7% load).

    """
  with_tool(() => {
    expect run_command("-", input: line) == CommandResult { stdout: expected }
  })
}

test "with a machine for every pallet, nothing waits, but the caution stands" with scenarios {
  line = """
    pallets 12
    station test x8
    delay rack
    product pump 5/h
      test 30m
      rack 10m
    product valve 13/h
      test 7m
      rack 4m
    """
  expected = """
    Circulate 7 pallets, of the 12 available.

    Product  Pallets  Target/h  Output/h   Yield  Lead time  With no queues
    pump           4      5.00      6.00  100.0%   40.0 min        40.0 min
    valve          3     13.00     16.36  100.0%   11.0 min        11.0 min

    Station  Machines  Load at targets  Use with this mix  Pallets here
    test            8            50.2%              61.4%          4.91
    rack            -                -                  -          2.09

    Visits per part   pump  valve
    test             1.000  1.000
    rack             1.000  1.000

    The bottleneck is test (50.2% load).
    No other machine has work, so there's none for it to move to.

    Caution: short and long steps share test.
    Outputs and lead times may be off by 10% or more, so leave a margin in the targets.

    """
  with_tool(() => {
    expect run_command("-", input: line) == CommandResult { stdout: expected }
  })
}

test "a count of 1 is the same as none" with scenarios {
  with_tool(() => {
    line = gearbox.utf8_lossy().replace("station mill", "station mill x1")
    expect run_command("-", input: line) == CommandResult { stdout: gearbox_plan.utf8_lossy() }
  })
}

test "an output that's exactly on target is printed as the target is" with scenarios {
  // 318 pallets make exactly 59.625 an hour, which float error puts just below the halfway point.
  line = "pallets 400\nstation a\nstation b\nstation c\nproduct p 59.625/h\na 1m\nb 1m\nc 1m"
  with_tool(() => {
    expect run_command("-", input: line).stdout.contains(" 318     59.63     59.63 ")
  })
}

test "float error at a full station doesn't tip a round lead time" with scenarios {
  line = "pallets 9\nstation mill x3\nproduct p 86/h\nmill 2m"
  with_tool(() => {
    report = run_command("- --pallets p=3", input: line).stdout
    expect row(report, "p")[5..] == ["2.0", "min", "2.0", "min"]
  })
}

test "a plan that's only rough says so" with scenarios {
  with_tool(() => {
    result = run_command("-", input: two_machines(30, 20) + "product beam 2/h\nsaw 10m\ndrill 1m")
    expect result.exit_code == 0
    expect result.stdout.contains("\n\nCaution: short and long steps share saw.\n")
  })
}

test "a few short steps among many long ones get the caution too" with scenarios {
  row = "pallets 40\nstation a\nstation b\nstation c\nstation d\n"
    + "product big 10/h\na 4m\nb 4m\nc 4m\nd 4m\nproduct small 3/h\na 1m\nb 1m\nc 1m\nd 1m"
  with_tool(() => {
    expect run_command("-", input: row).stdout.contains("steps share a, b, c and d.\n")
  })
}

test "a reader that goes away ends the tool with 141" with scenarios {
  with_tool(() => {
    process = start_command("pegs")
    process.close_output()
    expect process.wait_for_exit(1m) == 141
  })
}
