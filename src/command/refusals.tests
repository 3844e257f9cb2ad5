// Targets that can't be met, with no options.
import server/scenarios { run_command }
import ../support/samples { gearbox, mills, two_machines }
import ../support/tool { refused, rejected, with_tool }

test "targets that can't be met exit with 1" with scenarios {
  with_tool(() => {
    expect run_command("-", input: two_machines(9, 60)) == refused(
      "the targets are refused, since they would load saw to 100.0% and drill to 100.0% of capacity"
    )
    expect run_command("-", input: two_machines(2, 45)) == refused(
      "the targets can't be met with 2 pallets: the closest mix has 2 for peg (88.9% of target)"
    )
    expect run_command("-", input: two_machines(1, 45))
      == refused("the targets can't be met with 1 pallet: they would need 2 even with no queues")
  })
}

test "a station is refused once all of its machines are full" with scenarios {
  with_tool(() => {
    expect run_command("-", input: mills(2, 20))
      == refused("the targets are refused, since they would load mill to 100.0% of capacity")
    expect run_command("-", input: mills(21, 17))
      == rejected("line 2: expected a count of machines from 1 to 20, such as x4, but found 'x21'")
  })
}

test "a refusal that's only rough says so" with scenarios {
  line = gearbox.utf8_lossy().replace("pallets 40", "pallets 5")
  with_tool(() => {
    result = run_command("-", input: line)
    expect result.exit_code == 1 and result.stdout == ""
    expect result.stderr.starts_with(
      "pallets: the targets can't be met with 5 pallets: the closest"
    )
    expect result.stderr.lines()[1..] == [
      "Caution: short and long steps share load, mill and gauge.",
      "Outputs may be off by 10% or more, so these pallets might still do.",
    ]
  })
}
