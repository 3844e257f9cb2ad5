// --pallets, alone and with a what-if.
import server/scenarios { CommandResult, run_command }
import ../support/samples {
  gearbox, gearbox_plan, mills, pegs_and_pins, racked_housings, three_products, two_machines,
}
import ../support/tool { refused, with_tool }

test "six housings need seven shafts beside them" with scenarios {
  expected = """
    Circulate 13 pallets, of the 40 available.

    Product  Pallets  Target/h  Output/h   Yield  Lead time  With no queues
    housing        6     10.00     11.62   97.7%   30.3 min         8.9 min
    shaft          7     12.00     12.33  100.0%   34.1 min         8.5 min

    Station   Load at targets  Use with this mix  Pallets here
    load                32.1%              35.2%          0.55
    mill                89.7%             100.0%          8.83
    lathe               63.2%              64.9%          1.37
    gauge               50.1%              55.4%          1.25
    bench               14.0%              16.2%          0.19
    conveyor                -                  -          0.81

    Visits per part  housing  shaft
    load               1.000  1.000
    mill               1.136  1.053
    lathe                  -  1.053
    gauge              1.136  1.053
    bench              0.136      -
    conveyor           1.000  1.000

    The bottleneck is mill (89.7% load).
    If mill runs more than 42.1% faster, it moves to lathe (63.2% load).

    Caution: short and long steps share load, mill and gauge.
    Outputs and lead times may be off by 10% or more, so leave a margin in the targets.

    """
  with_tool(() => {
    expect run_command("- --pallets housing=6", input: gearbox)
      == CommandResult { stdout: expected }
  })
}

test "every product's pallets can be set, in any order" with scenarios {
  expected = """
    Circulate 22 pallets, of the 40 available.

    Product  Pallets  Target/h  Output/h   Yield  Lead time  With no queues
    housing       10     10.00     11.30   97.7%   51.9 min         8.9 min
    shaft         12     12.00     13.03  100.0%   55.3 min         8.5 min

    Station   Load at targets  Use with this mix  Pallets here
    load                32.1%              35.6%          0.56
    mill                89.7%             100.0%         17.42
    lathe               63.2%              68.6%          1.72
    gauge               50.1%              55.7%          1.29
    bench               14.0%              15.8%          0.19
    conveyor                -                  -          0.82

    Visits per part  housing  shaft
    load               1.000  1.000
    mill               1.136  1.053
    lathe                  -  1.053
    gauge              1.136  1.053
    bench              0.136      -
    conveyor           1.000  1.000

    The bottleneck is mill (89.7% load).
    If mill runs more than 42.1% faster, it moves to lathe (63.2% load).

    Caution: short and long steps share load, mill and gauge.
    Outputs and lead times may be off by 10% or more, so leave a margin in the targets.

    """
  with_tool(() => {
    expect run_command("- --pallets shaft=12 --pallets housing=10", input: gearbox)
      == CommandResult { stdout: expected }
  })
}

test "a set count can lie between two that aren't" with scenarios {
  expected = """
    Circulate 12 pallets, of the 30 available.

    Product  Pallets  Target/h  Output/h   Yield  Lead time  With no queues
    housing        3      9.00     10.08  100.0%   17.9 min        11.3 min
    cover          6      8.00     10.87  100.0%   33.1 min        12.3 min
    bracket        3      7.00      8.55  100.0%   21.1 min         8.3 min

    Station   Machines  Load at targets  Use with this mix  Pallets here
    load             1            53.3%              65.5%          1.64
    mill             3            75.6%              93.1%          4.70
    drill            1            75.0%              97.1%          4.75
    conveyor         -                -                  -          0.91

    Visits per part  housing  cover  bracket
    load               1.000  1.000    1.000
    mill               1.000  1.000        -
    drill                  -  1.000    1.000
    conveyor           1.000      -    1.000

    The bottleneck is mill (75.6% load).
    If mill runs more than 0.8% faster, it moves to drill (75.0% load).

    """
  with_tool(() => {
    expect run_command("- --pallets cover=6", input: three_products)
      == CommandResult { stdout: expected }
  })
}

test "another product gets extra pallets to help one whose count is set" with scenarios {
  line = """
    pallets 20
    station saw
    station drill
    product peg 40/h
      saw 75s
    product pin 1/h
      saw 75s
      drill 75s
    product plate 1/h
      drill 75s
    """
  expected = """
    Circulate 5 pallets, of the 20 available.

    Product  Pallets  Target/h  Output/h   Yield  Lead time  With no queues
    peg            1     40.00     40.00  100.0%     90.0 s          75.0 s
    pin            1      1.00      8.00  100.0%    7.5 min         2.5 min
    plate          3      1.00     40.00  100.0%    4.5 min          75.0 s

    Station  Load at targets  Use with this mix  Pallets here
    saw                85.4%             100.0%          1.33
    drill               4.2%             100.0%          3.67

    Visits per part    peg    pin  plate
    saw              1.000  1.000      -
    drill                -  1.000  1.000

    The bottleneck is saw (85.4% load).
    If saw runs more than 1950.0% faster, it moves to drill (4.2% load).

    """
  with_tool(() => {
    expect run_command("- --pallets peg=1", input: line) == CommandResult { stdout: expected }
  })
}

test "setting the counts that a plan has anyway changes nothing" with scenarios {
  options = each("housing=3", "shaft=4", "housing=3 --pallets shaft=4")
  with_tool(() => {
    expect run_command("- --pallets {options}", input: gearbox)
      == CommandResult { stdout: gearbox_plan.utf8_lossy() }
  })
}

test "set counts that can't meet the targets exit with 1, and the refusal says why" with scenarios {
  too_few = "the targets can't be met with 9 pallets if peg has exactly"
  with_tool(() => {
    expect run_command("pegs --pallets peg={each("10", "9".repeat(30))}")
      == refused("--pallets asks for more than the 9 pallets available")
    expect run_command("pegs --pallets peg=1")
      == refused("{too_few} 1: peg would need 2 even with no queues")
    expect run_command("pegs --pallets peg=2")
      == refused("{too_few} 2: the closest mix has 2 for peg (88.9% of target)")
    expect run_command("- --pallets peg=9", input: two_machines(9, 45) + "product pin 1/h\nsaw 1m")
      == refused("{too_few} 9: they would need 10 even with no queues")
    expect run_command("- --pallets housing=99", input: mills(2, 20))
      == refused("the targets are refused, since they would load mill to 100.0% of capacity")
  })
}

test "a set count has to cover the pallets that are in delays" with scenarios {
  with_tool(() => {
    expect run_command("- --pallets housing=7", input: racked_housings) == refused(
      "the targets can't be met with 30 pallets if housing has exactly 7: "
        + "housing would need 8 even with no queues"
    )
  })
}

test "a set count can crowd another product out" with scenarios {
  with_tool(() => {
    expect run_command("- --pallets peg=6", input: pegs_and_pins) == refused(
      "the targets can't be met with 9 pallets if peg has exactly 6: "
        + "the closest mix has 6 for peg (150.0% of target) and 3 for pin (75.0% of target)"
    )
  })
}

test "set counts apply to a what-if's line, and not to today's" with scenarios {
  expected = """
    With drill 25% faster and 4 machines at mill, the bottleneck moves from mill (75.6% load) to drill (60.0% load).

    Circulate 10 pallets, of the 30 available.

    Product  Pallets  Target/h  Output/h   Yield  Lead time  With no queues
    housing        5      9.00     17.89  100.0%   16.8 min        11.3 min
    cover          3      8.00      8.78  100.0%   20.5 min        11.7 min
    bracket        2      7.00      9.43  100.0%   12.7 min         7.7 min

    Station   Machines  Load at targets  Use with this mix  Pallets here
    load             1            53.3%              80.2%          2.52
    mill             4            56.7%              88.9%          4.73
    drill            1            60.0%              72.9%          1.52
    conveyor         -                -                  -          1.23

    Visits per part  housing  cover  bracket
    load               1.000  1.000    1.000
    mill               1.000  1.000        -
    drill                  -  1.000    1.000
    conveyor           1.000      -    1.000

    The bottleneck is drill (60.0% load).
    If drill runs more than 5.9% faster, it moves to mill (56.7% load).

    With today's machines, the line needs 8 pallets.

    """
  with_tool(() => {
    expect run_command(
      "- --pallets housing=5 --machines mill=4 --speed-up drill=25%",
      input: three_products,
    ) == CommandResult { stdout: expected }
  })
}

test "a speed-up whose set counts are refused is still compared, without them" with scenarios {
  with_tool(() => {
    expect run_command("- --pallets housing=41 --speed-up mill=10%", input: gearbox)
      == CommandResult {
        ..refused("--pallets asks for more than the 40 pallets available"),
        stdout: "With mill 10% faster, the bottleneck is still mill (81.6% load).\n\n"
          + "At today's speeds, the line needs 7 pallets.\n",
      }
  })
}
