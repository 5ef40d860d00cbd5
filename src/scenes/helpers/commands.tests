// Runs the real main's commands on the simulated machine. A scene's own store is the folder db.
import server/scenarios { run_command }

// Runs a command that has to succeed, and returns what it printed.
pub fn output(arguments: Str, input: Str = "", store: Str = "db") -> Text {
  done = run_command("{store} {arguments}", input: input)
  expect done.exit_code == 0
  done.stdout
}

// Commands take a few simulated milliseconds, so this cuts the times in a text to whole seconds.
pub fn in_seconds(text: Str) -> Text {
  var kept = "", is_fraction = false
  for at, byte in text.bytes {
    is_fraction = if byte == '.' {
      at > 0 and text[at - 1].is_digit()
    } else {
      is_fraction and byte.is_digit()
    }

    if not is_fraction { kept.push_char(Char(byte)) }
  }

  kept
}

pub const every_report: List<Text> = ["bays", "stays", "use --from 2027-03-01T08:00:00Z"]

pub const late_history = "history A1 --as-of 9999-12-31T23:59:59.999999Z"

pub const every_command: List<Text> = [
  "init",
  "add A1 filled 1h",
  "load",
  "history A1",
  late_history,
  "purge",
  "restored",
] + every_report
