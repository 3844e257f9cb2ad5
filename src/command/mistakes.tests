// Mistakes in the file or the options.
import server/scenarios { run_command }
import ../support/samples { gearbox, pegs_and_pins, three_products, two_machines }
import ../support/tool { rejected, with_tool }

test "a mistake in the input exits with 2" with scenarios {
  with_tool(() => {
    expect run_command("-", input: two_machines(9, 45) + "redo at saw 1m -> drill")
      == rejected("line 4: peg can never finish: no path leads to 'done' from saw, drill, redo")
    expect run_command("-", input: "")
      == rejected("the file needs a line for the pallets available, such as 'pallets 20'")
    expect run_command("x") == rejected("\"x\": no such file or folder")
    expect run_command("").exit_code == 2
    expect run_command("--help").stdout.contains("usage")
  })
}

test "a damaged file gets a plan or a message, and never a crash" (position: u16, new_byte: u8?)
    with scenarios {
  var input = copy gearbox
  index = Int(position) % input.size
  if new_byte is some(byte) { input[index] = byte } else { input.truncate(index) }
  with_tool(() => {
    result = run_command("-", input: input)
    if result.exit_code == 0 {
      expect result.stdout.starts_with("Circulate ") and result.stderr == ""
    } else {
      expect result.exit_code is 1 | 2
        and result.stdout == ""
        and result.stderr.starts_with("pallets: ")
    }
  })
}

test "a mistake in a speed-up exits with 2" with scenarios {
  with_tool(() => {
    expect run_command("pegs --speed-up mill=5%")
      == rejected("--speed-up: there's no station named 'mill'")
    expect run_command("pegs --speed-up saw={each("1.5", "-5%", "")}")
      == rejected("--speed-up: expected a percentage, as in saw=20%")
    expect run_command("pegs --speed-up saw=5% --speed-up saw=6%")
      == rejected("--speed-up: 'saw' is given more than once")
  })
}

test "a mistake in a count of machines exits with 2" with scenarios {
  with_tool(() => {
    expect run_command("pegs --machines mill=2")
      == rejected("--machines: there's no station named 'mill'")
    expect run_command("- --machines conveyor=1", input: gearbox)
      == rejected("--machines: 'conveyor' is a delay, so it has no machines")
    expect run_command("pegs --machines saw={each("0", "21", "-1", "1.5", "x2", "")}")
      == rejected("--machines: expected a count from 1 to 20, as in saw=3")
    expect run_command("pegs --machines saw=2 --machines drill=2 --machines saw=2")
      == rejected("--machines: 'saw' is given more than once")
    expect run_command("pegs --machines saw").exit_code == 2
  })
}

test "a mistake in a product's pallets exits with 2" with scenarios {
  with_tool(() => {
    expect run_command("- --pallets mill=3", input: three_products)
      == rejected("--pallets: there's no product named 'mill'")
    expect run_command(
      "- --pallets housing={each("2.5", "0", "-1", "x2", "")}",
      input: three_products,
    ) == rejected("--pallets: expected a whole number of at least 1, as in housing=6")
    expect run_command("- --pallets housing=5 --pallets housing=5", input: three_products)
      == rejected("--pallets: 'housing' is given more than once")
    expect run_command("pegs --pallets peg").exit_code == 2
    expect run_command("--help").stdout.contains("--pallets PRODUCT=COUNT")
  })
}

test "of mistakes in several options, the same one is reported wherever it comes" with scenarios {
  ranked = [
    ("--machines saw=21", "--machines: expected a count from 1 to 20, as in saw=3"),
    ("--speed-up mill=10%", "--speed-up: there's no station named 'mill'"),
    ("--machines lathe=2", "--machines: there's no station named 'lathe'"),
    ("--pallets bolt=2", "--pallets: there's no product named 'bolt'"),
  ]
  first = each(0..ranked.size)
  var options = ranked[first..].map(((option, _)) => option)
  if each(false, true) { options.reverse() }
  with_tool(() => {
    expect run_command("- {options.join(" ")}", input: pegs_and_pins) == rejected(ranked[first].1)
  })
}

test "one option's uses are checked in turn, for a name, a value and a repeat" with scenarios {
  (options, message) = each(
    ("--speed-up saw=x", "--speed-up: there's no station named 'saw'"),
    ("--speed-up mill=x --speed-up mill=5%", "--speed-up: expected a percentage, as in mill=20%"),
    ("--speed-up mill=5% --speed-up mill=x", "--speed-up: 'mill' is given more than once"),
    ("--pallets bolt=x", "--pallets: there's no product named 'bolt'"),
    ("--pallets shaft=1 --pallets shaft=x", "--pallets: 'shaft' is given more than once"),
    (
      "--machines conveyor=2 --machines conveyor=2",
      "--machines: 'conveyor' is a delay, so it has no machines",
    ),
  )
  with_tool(() => {
    expect run_command("- {options}", input: gearbox) == rejected(message)
  })
}
