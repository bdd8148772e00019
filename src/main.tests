// The tests in commands/ use these helpers to run the real main on a simulated machine.
import server/scenarios { CommandResult }
import ./commands/studios { Studio }

// Runs a test's commands on a machine that has the studio's files in the folder s.
pub fn with_studio(contents: Studio, scene: fn()) {
  files = contents.files()
  scenarios.run(main, autostart: false, files: files.map(file => (file.0[..], file.1.bytes)), scene)
}

pub fn printed(text: Str, exit_code: u8 = 0) -> CommandResult {
  CommandResult { exit_code, stdout: "{text}\n" }
}

pub fn refused(message: Str) -> CommandResult {
  CommandResult { exit_code: 2, stderr: "stance: {message}\n" }
}

// Splits a printed row, whose cells are at least two spaces apart.
pub fn cells(line: Str) -> List<Text> {
  line.split_text("  ").filter(cell => not cell.is_blank()).map(cell => Text(cell.trim()))
}

// Changes, inserts or cuts off at one character of a valid marking.
test "a damaged marking is read or refused, and never panics" (
  position: u8,
  other: Char?,
  replaces: Bool,
) {
  whole = each("LT245/75ZR16C (120/116S) XL", "31x10.50R15LT 109Q", "8.5Jx19 H2 ET-35.5")
  at = Int(position) % whole.size
  rest = whole[if replaces { at + 1 } else { at }..]
  damaged = if other is some(character) { "{whole[..at]}{character}{rest}" } else { whole[..at] }
  _ = describe(damaged, none) catch _ { "" }
}
