// The commands `bays`, `stays` and `use`.
import tasks
import server/scenarios {
  CommandResult, main_host, move_clock, power_loss, run_command, write_file,
}
import ./helpers/commands { every_report, output }
import ./helpers/stores {
  live_line, two_buckets, with_aging_events, with_stopped_clock, with_store,
}

const garage_events = """
  a1 emptied 100y 2020-01-01T09:00:00Z
  A2 emptied 100y 2020-01-01T11:00:00Z
  A1 filled 100y 2020-01-01T06:00:00Z
  A1 emptied 100y 2020-01-01T07:30:00Z
  A1 filled 100y 2020-01-01T09:00:00Z
  A1 emptied 1d 2020-01-01T09:30:00Z
  A1 filled 100y 2020-01-01T10:00:00Z
  A1 emptied 100y 2020-01-01T10:00:00.25Z
  A10 emptied 100y 2020-01-01T05:00:00Z
  A10 filled 100y 2020-01-01T07:00:00Z
  A10 filled 100y 2020-01-01T07:00:00Z
  A10 emptied 1d 2100-01-01T00:00:00Z
  A2 filled 100y 2020-01-01T07:30:00Z
  A2 emptied 100y 2020-01-01T08:00:00Z
  A2 filled 100y 2020-01-01T08:00:00Z
  B1 filled 1d 2020-01-01T06:00:00Z

  """

fn with_garage(scene: fn()) {
  with_store(() => {
    expect output("load --max-leap 100y", garage_events)
      == "added 14 events, and left out 2 that had already expired\n"
    scene()
  })
}

test "bays gives each bay's state, at a time or at the horizon" with scenarios {
  with_garage(() => {
    expect output("bays --at 2020-01-01T09:00:00Z").lines() == [
      "A1 unknown",
      "A10 filled since 2020-01-01T07:00:00.000Z",
      "A2 filled since 2020-01-01T08:00:00.000Z",
      "a1 empty since 2020-01-01T09:00:00.000Z",
      "2 filled, 1 empty, 1 unknown",
    ]
    expect output("bays").lines() == [
      "A1 empty since 2020-01-01T10:00:00.250Z",
      "A10 filled since 2020-01-01T07:00:00.000Z",
      "A2 empty since 2020-01-01T11:00:00.000Z",
      "a1 empty since 2020-01-01T09:00:00.000Z",
      "1 filled, 3 empty, 0 unknown",
    ]
  })
}

test "bays reports up to the horizon, even while the clock is behind, and no further"
    with scenarios {
  with_stopped_clock(start => {
    expect output("bays") == "0 filled, 0 empty, 0 unknown\n"
    _ = output("add A1 filled 1h")
    move_clock(each(0s, -1h))
    expect output("bays --at {start - 1us}") == "A1 unknown\n0 filled, 0 empty, 1 unknown\n"
    expect output(each("bays", "bays --at {start}"))
      == "A1 filled since {start}\n1 filled, 0 empty, 0 unknown\n"
    refused = run_command("db bays --at {start + 1us}")
    expect refused.exit_code == 2 and refused.stdout == ""
    expect refused.stderr.ends_with("baystore: {start + 1us} is after the horizon ({start})\n")
  })
}

test "a bay whose last emptied has expired reads as filled" with scenarios {
  with_stopped_clock(start => {
    _ = output("load", "A1 filled 1d {start - 1m}\nA1 emptied 10m\n")
    expect output("bays").starts_with("A1 empty since {start}\n")
    move_clock(10m)
    expect output("bays").starts_with("A1 filled since {start - 1m}\n")
  })
}

test "stays gives those that begin in the period, whole, by start and then by bay" with scenarios {
  with_garage(() => {
    expect output("stays --from 2020-01-01T07:00:00Z").lines() == [
      "A10 2020-01-01T07:00:00.000Z ongoing",
      "A2 2020-01-01T07:30:00.000Z 2020-01-01T08:00:00.000Z 1800s",
      "A2 2020-01-01T08:00:00.000Z 2020-01-01T11:00:00.000Z 10800s",
      "A1 2020-01-01T09:00:00.000Z unknown",
      "A1 2020-01-01T10:00:00.000Z 2020-01-01T10:00:00.250Z 0.25s",
    ]
    expect output("stays A1 --to 2020-01-01T10:00:00Z").lines() == [
      "A1 2020-01-01T06:00:00.000Z 2020-01-01T07:30:00.000Z 5400s",
      "A1 2020-01-01T09:00:00.000Z unknown",
    ]
    expect output("stays {each("a1", "B1", "A")}") == ""

    _ = output("add A0 filled 100y --at 2020-01-01T06:00:00Z")
    expect output("stays --to 2020-01-01T06:00:00.000001Z").lines() == [
      "A0 2020-01-01T06:00:00.000Z ongoing",
      "A1 2020-01-01T06:00:00.000Z 2020-01-01T07:30:00.000Z 5400s",
    ]
  })
}

test "a stay that begins at the horizon is listed, unless the period ends there" with scenarios {
  with_stopped_clock(start => {
    _ = output("add A1 filled 1h")
    expect output(each("stays", "stays --from {start}")) == "A1 {start} ongoing\n"
    expect output("stays --to {start}") == ""
    expect run_command("db stays --from {start} --to {start}")
      == CommandResult { exit_code: 2, stderr: "baystore: the period has to end after it begins\n" }

    expect run_command("db stays {each("--from", "--to")} {start + 1us}") == CommandResult {
      exit_code: 2,
      stderr: "baystore: {start + 1us} is after the horizon ({start})\n",
    }
  })
}

test "use gives each bay's stays and times, their sums and the peak" with scenarios {
  with_garage(() => {
    expect output("use --from 2020-01-01T06:30:00Z --to 2020-01-01T10:30:00Z").lines() == [
      "A1 stays 2 filled 3600.25s empty 7199.75s unknown 3600s",
      "A10 stays 1 filled 12600s empty 1800s unknown 0s",
      "A2 stays 2 filled 10800s empty 0s unknown 3600s",
      "a1 stays 0 filled 0s empty 5400s unknown 9000s",
      "all bays: stays 5 filled 27000.25s empty 14399.75s unknown 16200s",
      "peak 3 at 2020-01-01T10:00:00.000Z",
    ]
    refused = run_command("db use --from 2020-01-01T06:30:00Z --to 2100-01-01T00:00:00Z")
    expect refused.exit_code == 2 and refused.stdout == "" and refused.stderr.contains("horizon")
  })
}

test "use ends at the horizon by default, and needs a start before that" with scenarios {
  with_stopped_clock(start => {
    expect output("use --from {start - 1h}").lines()
      == ["all bays: stays 0 filled 0s empty 0s unknown 0s", "peak 0 at {start - 1h}"]
    expect run_command("db use").exit_code == 2
    expect run_command("db use --from {start}")
      == CommandResult { exit_code: 2, stderr: "baystore: the period has to end after it begins\n" }

    expect run_command("db use --from {start + 1us}") == CommandResult {
      exit_code: 2,
      stderr: "baystore: {start + 1us} is after the horizon ({start})\n",
    }
  })
}

test "use adds up 2,000 bays exactly over two thousand years" with scenarios {
  with_store(() => {
    lines = List.filled_by(2000, bay => "L{bay} filled 100y 1999-12-31T23:59:59.999999Z\n")
    _ = output("load", lines.join(""))

    // The period is 730,485 days, or 63,113,904,000 seconds.
    expect output("use --from 0000-01-01T00:00:00Z --to 2000-01-01T00:00:00Z").lines().last_items(2)
      == [
        "all bays: stays 2000 filled 0.002s empty 0s unknown 126227807999999.998s",
        "peak 2000 at 1999-12-31T23:59:59.999999Z",
      ]
  })
}

test "a report moves the horizon on a full disk, even if its time is refused" with scenarios {
  with_aging_events(() => {
    main_host().edit_disk((edit disk) => disk.free_bytes = 0)
    if each(true, false) {
      _ = output(each(every_report))
    } else {
      late = each("bays --at", "stays --from", "use --from")
      expect run_command("db {late} 2027-03-01T11:00:00Z").exit_code == 2
    }

    power_loss()
    move_clock(-90m)
    expect output("history A1") == live_line
  })
}

test "a report names a damaged bucket, and is made from the others" with scenarios {
  with_stopped_clock(_ => {
    kept = "A1 filled 3h 2027-03-01T08:00:00Z\nB2 emptied 3h 2027-03-01T08:00:00Z\n"
    _ = output("load", kept)
    report = each(every_report)
    from_others = output(report)

    _ = output("load", "A1 emptied 1h 2027-03-01T08:30:00Z\nC3 filled 1h 2027-03-01T08:30:00Z\n")
    expect output(report) != from_others
    write_file("db/buckets/1803895200", "")
    expect run_command("db {report}") == CommandResult {
      exit_code: 4,
      stdout: from_others,
      stderr: "baystore: the store's file buckets/1803895200 is missing or damaged\nbaystore: events may be missing, so this report may be wrong\n",
    }
  })
}

test "whatever fails, a report that exits with 0 is whole, and what it left out stays gone"
    with scenarios {
  with_aging_events(() => {
    _ = output("add A1 emptied 2m --at 2027-03-01T10:29:00Z")
    move_clock(2m)
    done = simulate(except: [:clock_jump], () => run_command("db stays"))
    if done.exit_code == 0 {
      expect done.stdout == "A1 2027-03-01T09:00:00.000Z ongoing\n"
      power_loss()
      move_clock(-90m)
      expect output("stays") == done.stdout
    }
  })
}

test "reports that run during a load and a purge see all of the load or none" with scenarios {
  with_aging_events(() => {
    reports = ["bays", "stays", "use --from 2027-03-01T08:00:00Z --to 2027-03-01T10:30:00Z"]
    before = reports.map(report => output(report))
    commands = reports[..] + ["load", "purge"]
    printed = simulate(
      only: [],
      () => tasks.map_index(commands.size, i => output(commands[i], two_buckets)),
    )
    for i, report in reports {
      expect printed[i] == before[i] or printed[i] == output(report)
    }
  })
}
