// --speed-up and --machines.
import server/scenarios { CommandResult, run_command }
import ../support/samples { gearbox, gearbox_plan, mills, racked_housings, two_machines }
import ../support/tool { refused, row, with_tool }

// The lines that come before the tables, and the last two.
fn summary_with(options: Str, input: [u8]) -> List<Text> {
  lines = run_command("- {options}", input: input).stdout.lines().map(line => "{line}")
  lines.first_items(3) + lines.last_items(2)
}

test "a speed-up shows where the bottleneck goes, and plans for the faster line" with scenarios {
  with_tool(() => {
    expect summary_with("--speed-up saw=100%", two_machines(9, 45)) == [
      "With saw 100% faster, the bottleneck moves from a tie between saw and drill (75.0% load) to drill (75.0% load).",
      "",
      "Circulate 2 pallets, of the 9 available.",
      "",
      "At today's speeds, the line needs 3 pallets.",
    ]
    expect summary_with("--speed-up lathe=10% --speed-up gauge=5%", gearbox)[0]
      == "With lathe 10% faster and gauge 5% faster, the bottleneck is still mill (89.7% load)."
  })
}

test "the bottleneck moves at the gain that the report gives" with scenarios {
  with_tool(() => {
    expect gearbox_plan.contains("If mill runs more than 42.1% faster, it moves to lathe")
    expect summary_with("--speed-up mill=42%", gearbox)[0].contains("is still mill")
    expect summary_with("--speed-up mill=42.1%", gearbox)[0].contains("to lathe")
  })
}

test "a speed-up rescues refused targets only if it relieves every full machine" with scenarios {
  with_tool(() => {
    expect summary_with("--speed-up saw=25% --speed-up drill=25%", two_machines(9, 60))[1..] == [
      "",
      "Circulate 4 pallets, of the 9 available.",
      "",
      "At today's speeds, the targets can't be met.",
    ]
    result = run_command("- --speed-up saw=25%", input: two_machines(9, 60))
    expect result.exit_code == 1 and not result.stdout.contains("Circulate")
    expect result.stdout.ends_with("\n\nAt today's speeds, the targets can't be met.\n")
    expect result.stderr.contains("they would load drill to 100.0% of capacity")
  })
}

test "a delay can be sped up along with a machine" with scenarios {
  expected = """
    With rack 100% faster and mill 50% faster, the bottleneck moves from mill (85.0% load) to gauge (66.1% load).

    Circulate 6 pallets, of the 30 available.

    Product  Pallets  Target/h  Output/h   Yield  Lead time  With no queues
    housing        6     17.00     18.80  100.0%   19.1 min        14.3 min

    Station  Load at targets  Use with this mix  Pallets here
    mill               56.7%              62.7%          1.23
    gauge              66.1%              73.1%          1.64
    rack                   -                  -          3.13

    Visits per part  housing
    mill               1.000
    gauge              1.000
    rack               1.000

    The bottleneck is gauge (66.1% load).
    If gauge runs more than 16.7% faster, it moves to mill (56.7% load).

    At today's speeds, the line needs 11 pallets.

    """
  with_tool(() => {
    expect run_command("- --speed-up rack=100% --speed-up mill=50%", input: racked_housings)
      == CommandResult { stdout: expected }
  })
}

test "a line with only delays has no bottleneck to move" with scenarios {
  with_tool(() => {
    expect summary_with("--speed-up oven=100%", "pallets 1000\ndelay oven\nproduct p 8/h\noven 30m")
      == [
        "With oven 100% faster, there's still no bottleneck.",
        "",
        "Circulate 2 pallets, of the 1,000 available.",
        "",
        "At today's speeds, the line needs 4 pallets.",
      ]
  })
}

test "a what-if plans for other counts, along with any speed-ups" with scenarios {
  expected = """
    With gauge 10% faster and 4 machines at mill, the bottleneck moves from mill (85.0% load) to gauge (51.5% load).

    Circulate 3 pallets, of the 20 available.

    Product  Pallets  Target/h  Output/h   Yield  Lead time  With no queues
    housing        3     17.00     20.44  100.0%    8.8 min         7.8 min

    Station  Machines  Load at targets  Use with this mix  Pallets here
    mill            4            42.5%              51.1%          2.04
    gauge           1            51.5%              61.9%          0.96

    Visits per part  housing
    mill               1.000
    gauge              1.000

    The bottleneck is gauge (51.5% load).
    If gauge runs more than 21.3% faster, it moves to mill (42.5% load).

    With today's machines, the line needs 4 pallets.

    """
  with_tool(() => {
    expect run_command("- --machines mill=4 --speed-up gauge=10%", input: mills(2, 17))
      == CommandResult { stdout: expected }
  })
}

test "a what-if with too few machines is refused, and still compared" with scenarios {
  with_tool(() => {
    expect run_command("- --machines mill=1", input: mills(2, 17)) == CommandResult {
      ..refused("the targets are refused, since they would load mill to 170.0% of capacity"),
      stdout: "With 1 machine at mill, the bottleneck is still mill (170.0% load).\n\n"
        + "With today's machines, the line needs 4 pallets.\n",
    }
  })
}

test "changes are listed in order, and today's line has none of them" with scenarios {
  options = "--machines gauge=02 --speed-up mill=50% --machines mill=3 --speed-up gauge=0%"
  with_tool(() => {
    expect summary_with(options, mills(2, 20)) == [
      "With mill 50% faster, gauge 0% faster, 2 machines at gauge and 3 machines at mill, the bottleneck is still mill (44.4% load).",
      "",
      "Circulate 2 pallets, of the 20 available.",
      "",
      "With today's machines, the targets can't be met.",
    ]
  })
}

test "the column of machines goes by the planned line" with scenarios {
  with_tool(() => {
    expect row(run_command("pegs --machines saw=2").stdout, "saw")[..3] == ["saw", "2", "37.5%"]
    expect row(run_command("- --machines mill=1", input: mills(2, 5)).stdout, "Station")[1]
      == "Load"
  })
}
