// Which events `add` takes, and how it dates them.
import server/scenarios { move_clock, run_command, write_file }
import ./helpers/commands { in_seconds, output }
import ./helpers/stores { with_empty_disk, with_stopped_clock, with_store }

test "an event that makes no sense is refused" with scenarios {
  with_store(() => {
    arguments = each(
      "A1 parked 1h",
      "A1 filled 0s",
      "A1 filled 5",
      "A1 filled 9000y",
      "A1 filled 1h --at 2099-01-01T00:00:00Z",
    )
    expect run_command("db add {arguments}").exit_code == 2
    expect output("history A1") == ""
  })
}

test "a sensor's time may be 7 days ahead by default, and not a moment more" with scenarios {
  with_stopped_clock(start => {
    expect run_command("db add A1 filled 1h --at {start + 7 * 24h + 1us}").exit_code == 2
    expect output("add A1 filled 1h --at {start + 7 * 24h}").starts_with("added ")
  })
}

test "an event that's added while the clock is behind gets the horizon's time" with scenarios {
  with_store(() => {
    move_clock(-24h)
    _ = output("add A1 filled 10m")
    expect in_seconds(output("history A1"))
      == "2027-03-01T09:00:00Z A1 filled expires 2027-03-01T09:10:00Z\n"
  })
}

test "adds and a purge go by a horizon that's decades ahead of the clock" with scenarios {
  with_empty_disk(() => {
    write_file("db/horizon.4102444800000000", "")
    expect output("init") == ""
    first = run_command("db add A1 filled 90m")
    expect first.exit_code == 0 and first.stderr.contains("behind")
    expect first.stdout
      == "added 2100-01-01T00:00:00.000Z A1 filled expires 2100-01-01T01:30:00.000Z\n"
    expect output("add A1 emptied 1h --at 2099-12-31T23:00:00Z")
      == "not added: it has already expired\n"

    refused = run_command("db add A1 emptied 1d --at 2100-01-08T00:00:00.000001Z")
    expect refused.exit_code == 2 and refused.stdout == "" and refused.stderr.contains("max-leap")
    line = "2100-01-08T00:00:00.000Z A1 emptied expires 2100-01-09T00:00:00.000Z\n"
    expect output("add A1 emptied 1d --at 2100-01-08T01:00:00+01:00") == "added {line}"

    write_file("db/horizon.4102452000000000", "")
    expect output("purge") == "purged 1 bucket up to 2100-01-01T02:00:00.000Z\n"
    expect output("history A1") == line
  })
}
