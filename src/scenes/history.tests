// What `history` shows, with and without --as-of.
import server/scenarios {
  CommandResult, main_host, move_clock, power_loss, remove_file, run_command, write_file,
}
import /src/event
import ./helpers/commands { every_report, output }
import ./helpers/disk { short_names, store_contents }
import ./helpers/stores { live_line, with_aging_events, with_stopped_clock, with_store }

test "a history has one bay's events, by time and then in the order they were added"
    with scenarios {
  with_store(() => {
    expect output("add A1 filled 30d --at 2027-03-01T08:30:00Z")
      == "added 2027-03-01T08:30:00.000Z A1 filled expires 2027-03-31T08:30:00.000Z\n"
    _ = output("add A1 emptied 2h --at 2027-03-01T08:30:00Z")
    _ = output("add A1 filled 30d --at 2027-03-01T08:30:00Z")
    _ = output("add A1 emptied 1d --at 2027-03-01T08:00:00+01:00")
    _ = output("add B2 filled 1h")
    expect output("history A1").lines() == [
      "2027-03-01T07:00:00.000Z A1 emptied expires 2027-03-02T07:00:00.000Z",
      "2027-03-01T08:30:00.000Z A1 filled expires 2027-03-31T08:30:00.000Z",
      "2027-03-01T08:30:00.000Z A1 emptied expires 2027-03-01T10:30:00.000Z",
      "2027-03-01T08:30:00.000Z A1 filled expires 2027-03-31T08:30:00.000Z",
    ]
    expect output("history C3") == ""
  })
}

test "however long its retention, an event is there until the moment that it expires"
    with scenarios {
  with_stopped_clock(start => {
    retention = each(1ms, 1h, 31 * 24h, 2 * 365 * 24h, 200 * 365 * 24h)
    line = "{start} A1 filled expires {start + retention}\n"
    expect output("add A1 filled {retention.ms()}ms") == "added {line}"

    for (step, shown) in [(0s, line), (retention - 1ms, line), (1ms, "")] {
      move_clock(step)
      _ = output("add B2 filled 1h --max-leap 200y")
      _ = output("purge")
      expect output("history A1") == shown
    }
  })
}

// The simulated disk's dates end in 2262, so this moves the horizon by its file and not the clock.
test "the same goes for the latest expiry that's allowed" with scenarios {
  with_stopped_clock(start => {
    added = output("add A1 filled {(event.last_time - start).micros()}us")
    for (before, shown) in [(7000 * 365 * 24h, added), (1us, added), (0s, "added ")] {
      write_file("db/horizon.{(event.last_time - before).micros()}", "")
      _ = output("purge")
      expect "added {output("history A1")}" == shown
    }
  })
}

test "a history as of a time has the events whose retention covers it" with scenarios {
  with_store(() => {
    input = """
      A1 emptied 100y 2020-01-01T07:30:00.000001Z
      A1 filled 100y 2020-01-01T06:00:00Z
      A1 emptied 50y 2020-01-01T07:30:00Z
      A1 filled 100y 2020-01-01T07:30:00Z
      A10 filled 100y 2020-01-01T06:00:00Z
      A1 filled 1d 2100-01-01T00:00:00Z

      """
    expect output("load --max-leap 100y", input)
      == "added 6 events, and left out 0 that had already expired\n"
    first = "2020-01-01T06:00:00.000Z A1 filled expires 2119-12-08T06:00:00.000Z\n"
    shorter = "2020-01-01T07:30:00.000Z A1 emptied expires 2069-12-19T07:30:00.000Z\n"
    tied = "2020-01-01T07:30:00.000Z A1 filled expires 2119-12-08T07:30:00.000Z\n"
    just_after = "2020-01-01T07:30:00.000001Z A1 emptied expires 2119-12-08T07:30:00.000001Z\n"
    future = "2100-01-01T00:00:00.000Z A1 filled expires 2100-01-02T00:00:00.000Z\n"

    for (time, lines) in [
      ("0000-01-01T00:00:00Z", ""),
      ("2020-01-01T08:30:00+01:00", first + shorter + tied),
      ("2069-12-19T07:29:59.999999Z", first + shorter + tied + just_after),
      ("2069-12-19T07:30:00Z", first + tied + just_after),
      ("2100-01-01T23:59:59.999999Z", first + tied + just_after + future),
      ("9999-01-01T00:00:00Z", ""),
    ] {
      expect run_command("db history A1 --as-of {time}") == CommandResult { stdout: lines }
    }

    expect output("history A1") == first + shorter + tied + just_after + future
  })
}

test "a history as of a past time doesn't bring back an expired event, purged or not"
    with scenarios {
  with_aging_events(() => {
    // All three events cover this time.
    lookup = "history A1 --as-of 2027-03-01T09:30:00Z"
    expect output(lookup) == live_line
    power_loss()
    move_clock(-90m)
    expect output(lookup) == live_line
    _ = output("purge")
    expect output(lookup) == live_line
  })
}

test "a time that can't be read is refused, and changes nothing" with scenarios {
  with_aging_events(() => {
    before = store_contents()
    time = each("yesterday", "2027-03-01", "2027-03-01T09:30:00", "2027-02-30T09:30:00Z", "")
    refused = run_command("db history A1 --as-of {time}")
    expect refused.exit_code == 2 and refused.stdout == "" and refused.stderr.contains("as-of")
    expect store_contents() == before
  })
}

test "the reports don't take --as-of" with scenarios {
  with_aging_events(() => {
    refused = run_command("db {each(every_report)} --as-of 2027-03-01T09:30:00Z")
    expect refused.exit_code == 2 and refused.stdout == "" and refused.stderr.contains("as-of")
  })
}

test "whatever time is asked about, the horizon moves just to the clock, even on a full disk"
    with scenarios {
  with_stopped_clock(start => {
    added = output("add A1 filled 1h")
    main_host().edit_disk((edit disk) => disk.free_bytes = 0)
    shift = each(-1h, 0s, 20m)
    move_clock(shift)
    time = each(start - 1us, start + 1h, start + 8 * 24h, event.last_time)
    expect output("history A1 --as-of {time} {each("", "--max-leap 9000y")}") == ""
    power_loss()
    expect short_names() == ["buckets", "catalog", "horizon.{(start + max(shift, 0s)).micros()}"]
    expect output("purge").starts_with("purged 0 buckets ")
    expect "added {output("history A1")}" == added
  })
}

test "a history as of a time reports a damaged bucket, even one whose hour has passed by then"
    with scenarios {
  with_aging_events(() => {
    later = output("add A1 emptied 1d --at 2027-03-01T10:00:00Z")
    remove_file("db/buckets/1803898800")  // Its events expire by 11:00.
    time = each("2027-03-01T10:00:00Z", "2027-03-01T12:00:00Z")
    expect run_command("db history A1 --as-of {time}") == CommandResult {
      exit_code: 4,
      stdout: later.trim_prefix("added "),
      stderr: "baystore: the store's file buckets/1803898800 is missing or damaged\nbaystore: events may be missing from this history\n",
    }
  })
}
