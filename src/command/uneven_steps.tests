// Lines whose steps are so uneven that the estimated waits have to be corrected.
import server/scenarios { CommandResult, run_command }
import ../parse
import ../support/simulation
import ../support/tool { refused, row, with_tool }

// Checks that a plan shows a product within 3% of `wanted` parts an hour, as a simulation is too.
fn expect_output(line: Str, report: Str, counts: [Int], product: Size, wanted: F64) {
  factory = parse.read_factory(line)
  expect factory.products.map(each => row(report, each.name)[1].to_int() else 0) == counts

  shown = row(report, factory.products[product].name)[3].to_float() else panic("it's a number")
  simulated = simulation.hourly_output(factory, counts, 1_000_000)[product]
  expect (shown / wanted - 1.0).abs() < 0.03 and (simulated / wanted - 1.0).abs() < 0.03
}

fn rare_rework(share: Str) -> Text {
  "pallets 60\nstation mill\nstation wash\nstation lathe\nstation drill\nstation polish\n"
    + "product slow 1/h\nmill 5m\nproduct quick 20/h\nmill 30s\nwash 1m\n"
    + "product shaft 50/h\nlathe 1m -> {share} fix, done\nfix at mill 1m\n"
}

// With 20 pegs, each waits for the beam and the other 19, so a round trip takes 23m 20s.
test "pallets that a full machine holds back are counted in its queue" with scenarios {
  line = "pallets 50\nstation saw\ndelay belt\n"
    + "product beam 5/h\nsaw 10m\nproduct peg 50/h\nsaw 10s\nbelt 10m"
  with_tool(() => {
    report = run_command("-", input: line).stdout
    expect report.starts_with("Circulate 21 pallets")
    expect row(report, "belt")[3] == "8.57"
    expect row(report, "saw")[3] == "12.43"
  })
}

test "pallets are held back only on their own route" with scenarios {
  line = "pallets 50\nstation saw\ndelay belt\nstation drill\ndelay rack\n"
    + "product beam 5/h\nsaw 10m\nproduct peg 50/h\nsaw 10s\nbelt 10m\n"
    + "product plate 10/h\ndrill 5m\nproduct pin 40/h\ndrill 10s\nrack 5m"
  with_tool(() => {
    expect row(run_command("-", input: line).stdout, "saw")[3] == "12.43"
  })
}

test "a rare rework at a full mill costs a product next to nothing" with scenarios {
  (share, shown) = each(("0.0001%", "120.0%"), ("0.01%", "119.8%"))
  counts = "- --pallets slow=1 --pallets quick=20 --pallets shaft=1"
  with_cover = rare_rework(share) + "product cover 45/h\ndrill 1m\npolish 1m\n"
  with_tool(() => {
    result = run_command("{counts} --pallets cover=2", input: with_cover)
    expect result.exit_code == 1 and result.stdout == ""
    expect result.stderr.contains("1 for shaft ({shown} of target)")

    report = run_command(counts, input: rare_rework(share)).stdout
    expect_output(rare_rework(share), report, [1, 20, 1], 2, 59.9)
  })
}

test "a slow product costs a quick one only the time that it takes" with scenarios {
  line = "pallets 200\nstation mill\nstation gauge\n"
    + "product housing 1.2/h\nmill 20m\ngauge 5m\nproduct pin 188/h\ngauge 15s\n"
  with_tool(() => {
    result = run_command("- --machines mill=1 --pallets housing=201", input: line)
    expect result.exit_code == 1
    expect result.stdout
      == "With 1 machine at mill, the bottleneck is still gauge (88.3% load).\n\n"
        + "With today's machines, the line needs 2 pallets.\n"
    expect_output(line, run_command("-", input: line).stdout, [1, 1], 1, 192.0)
  })
}

test "a few pallets aren't refused beside a product that has the mill half of the time"
    with scenarios {
  line = "pallets 6\nstation oven\nstation mill\n"
    + "product quick 23.6/h\nmill 37s\nproduct slow 0.6/h\noven 1187s\nmill 1284s\n"
  with_tool(() => {
    result = run_command("- --machines mill=1 --pallets slow=7", input: line)
    expect result.exit_code == 1
    expect result.stdout
      == "With 1 machine at mill, the bottleneck is still mill (45.7% load).\n\n"
        + "With today's machines, the line needs 2 pallets.\n"
    expect_output(line, run_command("-", input: line).stdout, [1, 1], 0, 47.0)
  })
}

// Otherwise, the clips would be put at over 52 an hour.
test "a lift that overshoots is taken back" with scenarios {
  line = """
    pallets 40
    station mill
    station gauge
    station wash
    product housing 1.2/h
      mill 20m
      gauge 5m
    product pin 70/h
      gauge 15s
    product clip 40/h
      gauge 10s
      wash 25s
    """
  expected = """
    Circulate 3 pallets, of the 40 available.

    Product  Pallets  Target/h  Output/h   Yield  Lead time  With no queues
    housing        1      1.20      2.37  100.0%   25.3 min        25.0 min
    pin            1     70.00    160.66  100.0%     22.4 s          15.0 s
    clip           1     40.00     47.96  100.0%     75.1 s          35.0 s

    Station  Load at targets  Use with this mix  Pallets here
    mill               40.0%              78.9%          0.79
    gauge              50.3%             100.0%          1.88
    wash               27.8%              33.3%          0.33

    Visits per part  housing    pin   clip
    mill               1.000      -      -
    gauge              1.000  1.000  1.000
    wash                   -      -  1.000

    The bottleneck is gauge (50.3% load).
    If gauge runs more than 25.7% faster, it moves to mill (40.0% load).

    Caution: short and long steps share gauge.
    Outputs and lead times may be off by 10% or more, so leave a margin in the targets.

    """
  with_tool(() => {
    expect run_command("-", input: line) == CommandResult { stdout: expected }
  })
}

// README.md gives this as the cost of counting a pallet wherever its route reaches.
test "a pallet that rarely comes to a station still counts as filling a machine" with scenarios {
  line = "pallets 200\nstation mill x2\nstation wash\nstation lathe\n"
    + "product frame 0.2/h\nmill 4h\nproduct pin 35/h\nmill 1m\nwash 1m\n"
    + "product shaft 50/h\nlathe 1m -> 0.01% fix, done\nfix at mill 1m\n"
  with_tool(() => {
    expect run_command("-", input: line).stdout.starts_with("Circulate 37 pallets")
  })

  made = simulation.hourly_output(parse.read_factory(line), [1, 2, 1], 300_000)
  expect made[0] > 0.2 and made[1] > 35.0 and made[2] > 50.0
}

test "a long step on one of two machines leaves the other free" with scenarios {
  (target, step, load) = each(("0.2/h", "4h", "138.3%"), ("2.5/h", "20m", "141.7%"))
  line = "pallets 200\nstation mill x2\nstation wash\n"
    + "product frame {target}\nmill {step}\nproduct pin 35/h\nmill 1m\nwash 1m\n"
  with_tool(() => {
    expect run_command("- --machines mill=1", input: line) == CommandResult {
      ..refused("the targets are refused, since they would load mill to {load} of capacity"),
      stdout: "With 1 machine at mill, the bottleneck is still mill ({load} load).\n\n"
        + "With today's machines, the line needs 3 pallets.\n",
    }

    expect_output(line, run_command("-", input: line).stdout, [1, 2], 1, 40.0)
  })
}
