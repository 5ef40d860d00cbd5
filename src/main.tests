// These tests run the real main on a simulated machine, whose clock starts at 2027-03-01T09:00:00Z.
import server/scenarios { CommandResult, move_clock, power_loss, run_command, write_file }

fn with_store(scene: fn()) {
  scenarios.run(main, autostart: false, () => {
    expect run_command("db init") == CommandResult {}
    scene()
  })
}

// Runs a command that has to succeed, and returns what it printed.
fn output(arguments: Str, input: Str = "") -> Text {
  done = run_command("db {arguments}", input: input)
  expect done.exit_code == 0
  done.stdout
}

// Commands take a few simulated milliseconds, so this cuts the times in a text to whole seconds.
fn in_seconds(text: Str) -> Text {
  var kept = "", is_fraction = false
  for at, byte in text.bytes {
    is_fraction = if byte == '.' {
      at > 0 and text[at - 1].is_digit()
    } else {
      is_fraction and byte.is_digit()
    }

    if not is_fraction { kept.push_char(Char(byte)) }
  }

  kept
}

test "the horizon stays put through a rollback, a power cut and a second init" with scenarios {
  with_store(() => {
    move_clock(2h)
    purged = output("purge")
    expect in_seconds(purged) == "the horizon is 2027-03-01T11:00:00Z\n"
    power_loss()
    move_clock(-5h)
    expect output("init") == ""
    again = run_command("db purge")
    expect again.stdout == purged
    expect in_seconds(again.stderr)
      == "baystore: the clock is behind the horizon, so the time is taken to be 2027-03-01T11:00:00Z\n"
  })
}

test "a leap is refused until the operator allows it" with scenarios {
  with_store(() => {
    move_clock(30 * 24h)
    refused = run_command("db purge")
    expect refused.exit_code == 3
    expect in_seconds(refused.stderr)
      == "baystore: the clock (2027-03-31T09:00:00Z) is too far ahead of the horizon (2027-03-01T09:00:00Z). If it's right, pass --max-leap 31d\n"
    expect in_seconds(output("purge --max-leap 31d")) == "the horizon is 2027-03-31T09:00:00Z\n"
  })
}

test "an older mark from a backup doesn't move the horizon back" with scenarios {
  with_store(() => {
    write_file("db/horizon.99", "")
    move_clock(-1h)
    expect in_seconds(output("purge")) == "the horizon is 2027-03-01T09:00:00Z\n"
  })
}

test "a folder that isn't a store is refused" with scenarios {
  with_store(() => {
    write_file("other/file", "")
    folder = each("other", "missing")
    expect run_command("{folder} purge") == CommandResult {
      exit_code: 1,
      stderr: "baystore: there's no store in {folder}. Make one with init\n",
    }
  })
}
