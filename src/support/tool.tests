// Runs the real main on a simulated machine, and reads what it prints.
import server/scenarios { CommandResult }
import ../main
import ./samples { two_machines }

// The machine has one file, "pegs".
pub fn with_tool(scene: fn()) {
  scenarios.run(main.main, autostart: false, files: [("pegs", two_machines(9, 45))], scene)
}

pub fn refused(message: Str) -> CommandResult {
  CommandResult { exit_code: 1, stderr: "pallets: {message}\n" }
}

pub fn rejected(message: Str) -> CommandResult {
  CommandResult { exit_code: 2, stderr: "pallets: {message}\n" }
}

// The cells of the first row that starts with `name`.
pub fn row(report: Str, name: Str) -> List<Text> {
  line = report.lines().first_where(each => each.starts_with("{name} ")) else panic("no row {name}")
  line.words().map(word => "{word}")
}
