// A clock that's set back or leaps ahead, and what the horizon does about it.
import server/scenarios { move_clock, power_loss, run_command, write_file }
import ./helpers/commands { every_command, every_report, in_seconds, output }
import ./helpers/disk { short_names }
import ./helpers/stores { with_stopped_clock, with_store }

test "the horizon stays put through a rollback, a power cut and a second init" with scenarios {
  with_store(() => {
    move_clock(2h)
    purged = output("purge")
    expect in_seconds(purged) == "purged 0 buckets up to 2027-03-01T11:00:00Z\n"
    power_loss()
    move_clock(-5h)
    expect output("init") == ""
    again = run_command("db purge")
    expect again.stdout == purged
    expect in_seconds(again.stderr)
      == "baystore: the clock is behind the horizon, so the time is taken to be 2027-03-01T11:00:00Z\n"
  })
}

test "an expired event stays gone when the clock is set back, even if it's sent again"
    with scenarios {
  with_store(() => {
    add = "add A1 filled 10m --at 2027-03-01T09:00:00Z"
    _ = output(add)
    move_clock(9m)
    expect output("history A1").lines().size == 1
    move_clock(2m)
    expect output("history A1") == ""
    power_loss()
    move_clock(-each(11m, 24h, 100 * 365 * 24h))
    expect output("history A1") == ""
    expect output(add) == "not added: it has already expired\n"
    expect output("history A1") == ""
  })
}

test "a command warns that the clock is behind, whether or not it succeeds" with scenarios {
  with_stopped_clock(start => {
    move_clock(-1h)
    command = each(
      ["add A1 filled 1h", "add A1 filled 9000y", "load", "history A1", "purge"] + every_report
    )
    if each(false, true) { write_file("db/catalog", "") }
    expect run_command("db {command}").stderr.lines().first()
      == "baystore: the clock is behind the horizon, so the time is taken to be {start}"
  })
}

test "a leap is refused until the operator allows it" with scenarios {
  with_store(() => {
    move_clock(30 * 24h)
    refused = run_command("db purge")
    expect refused.exit_code == 3
    expect in_seconds(refused.stderr)
      == "baystore: the clock (2027-03-31T09:00:00Z) is too far ahead of the horizon (2027-03-01T09:00:00Z). If it's right, pass --max-leap 31d\n"
    expect in_seconds(output("purge --max-leap 31d"))
      == "purged 0 buckets up to 2027-03-31T09:00:00Z\n"
  })
}

test "a leap that was refused loses nothing" with scenarios {
  with_store(() => {
    added = output("add A1 filled 1h")
    move_clock(8 * 24h)
    expect run_command("db {each("history A1", "add A1 emptied 1h", "purge")}").exit_code == 3
    move_clock(-8 * 24h)
    expect "added {output("history A1")}" == added
  })
}

test "every command allows a leap of 7 days by default, and not a moment more" with scenarios {
  with_stopped_clock(start => {
    command = each(every_command.filter(each => each != "init"))
    move_clock(7 * 24h + 1ms)
    expect run_command("db {command}").exit_code == 3
    expect short_names().has("horizon.{start.micros()}")
    move_clock(-1ms)
    _ = output(command)
    expect short_names() == ["buckets", "catalog", "horizon.{(start + 7 * 24h).micros()}"]
  })
}
