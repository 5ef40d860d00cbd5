// Which events `add` takes, and how it dates them.
import server/scenarios { move_clock, run_command }
import ./helpers/commands { in_seconds, output }
import ./helpers/stores { with_stopped_clock, with_store }

test "an event that makes no sense is refused" with scenarios {
  with_store(() => {
    arguments = each(
      "A1 parked 1h",
      "A1 filled 0s",
      "A1 filled 5",
      "A1 filled 9000y",
      "A1 filled 1h --at 2099-01-01T00:00:00Z",
    )
    expect run_command("db add {arguments}").exit_code == 2
    expect output("history A1") == ""
  })
}

test "a sensor's time may be 7 days ahead by default, and not a moment more" with scenarios {
  with_stopped_clock(start => {
    expect run_command("db add A1 filled 1h --at {start + 7 * 24h + 1us}").exit_code == 2
    expect output("add A1 filled 1h --at {start + 7 * 24h}").starts_with("added ")
  })
}

test "an event that's added while the clock is behind gets the horizon's time" with scenarios {
  with_store(() => {
    move_clock(-24h)
    _ = output("add A1 filled 10m")
    expect in_seconds(output("history A1"))
      == "2027-03-01T09:00:00Z A1 filled expires 2027-03-01T09:10:00Z\n"
  })
}
