// Commands that meet a kill, a power cut or a failing disk. Those of `init`, `restored`, the
// reports and old builds' stores are with their subjects.
import server/scenarios {
  check_all_or_nothing, count_files_containing, main_host, move_clock, power_loss, read_file_bytes,
  run_command, write_file,
}
import ./helpers/commands { late_history, output }
import ./helpers/disk { saved_catalog, stray_names }
import ./helpers/refusals { is_catalog_refusal }
import ./helpers/stores { live_line, two_buckets, with_aging_events }

test "whatever fails, a load stores all of its events or none" with scenarios {
  with_aging_events(() => check_all_or_nothing("db load", input: two_buckets, reads: [
    "db history A1",
  ]))
}

test "whatever fails during a load, a purge frees what it left behind" with scenarios {
  with_aging_events(() => {
    input = "NEW emptied 1h 2027-03-01T10:00:00Z\nNEW filled 1d 2027-03-01T10:10:00Z\n"
    _ = simulate(except: [:clock_jump], () => run_command("db load", input: input))
    main_host().edit_disk((edit disk) => disk.free_bytes = 0)
    _ = output("purge")
    power_loss()
    expect stray_names() == []
    expect count_files_containing("NEW") == output("history NEW").lines().size
    expect output("history A1") == live_line
  })
}

test "whatever fails, each event that was acknowledged survives later adds and a power cut"
    with scenarios {
  with_aging_events(() => {
    add = "db add A1 emptied 1h --at 2027-03-01T10:00:00Z"
    adds = simulate(except: [:clock_jump], () => [run_command(add), run_command(add)])
    _ = output("add A1 filled 59m --at 2027-03-01T10:01:00Z")
    power_loss()

    lines = output("history A1").lines().map(line => "{line}\n")
    survivors = lines.count(line => line.starts_with("2027-03-01T10:00:00.000Z A1 emptied"))
    expect adds.count(done => done.exit_code == 0) <= survivors <= 2
    expect lines.size == survivors + 2 and lines[0] == live_line
  })
}

test "whatever fails in an add and the lookup after it, the catalog doesn't look older"
    with scenarios {
  with_aging_events(() => {
    older = saved_catalog()
    (added, seen) = simulate(
      except: [:clock_jump],
      () => (run_command("db add B2 filled 1h"), run_command("db history B2")),
    )
    power_loss()
    expect seen.exit_code != 4

    // What was acknowledged or shown is protected at once, with no further command.
    if added.exit_code == 0 or seen.stdout != "" {
      right = saved_catalog()
      write_file("db/catalog", older)
      expect is_catalog_refusal(run_command("db purge"))
      write_file("db/catalog", right)
    }

    expect output("history A1") == live_line
  })
}

test "whatever fails, what was seen to expire stays gone and the live event stays" with scenarios {
  command = each("history A1", late_history, "purge", "add B2 filled 1h")
  with_aging_events(() => {
    first = simulate(except: [:clock_jump], () => run_command("db {command}"))
    if first.exit_code == 0 { power_loss() }

    // If that run was cut short, this one may find a horizon that hasn't been synced yet.
    move_clock(-90m)
    seen = output("history A1")
    expect seen.ends_with(live_line)
    if first.exit_code == 0 { expect seen == live_line }
    power_loss()
    expect output("history A1") == seen
  })
}

test "whatever fails while a backup's mark is removed, the horizon doesn't go back to it"
    with scenarios {
  with_aging_events(() => {
    expect output("history A1") == live_line
    write_file("db/horizon.{Moment.from_seconds(1_803_891_600).micros()}", "")  // 09:00
    move_clock(each(1m, -90m))
    _ = simulate(except: [:clock_jump], () => run_command("db history A1"))
    power_loss()
    move_clock(-90m)
    expect output("history A1") == live_line
  })
}

test "whatever fails, a lookup that exits with 0 has printed the whole history" with scenarios {
  with_aging_events(() => {
    _ = output("load", two_buckets)
    whole = output("history A1")
    looked_up = simulate(except: [:clock_jump], () => run_command("db history A1"))
    expect whole.lines().size == 3
    if looked_up.exit_code == 0 { expect looked_up.stdout == whole }
  })
}

test "whatever fails while a purge trims a bucket, its events stay" with scenarios {
  with_aging_events(() => {
    live_bucket = "db/buckets/1803898800"
    committed = read_file_bytes(live_bucket) else panic("two events expire in this hour")
    write_file(live_bucket, concat([committed, "torn"]))
    _ = simulate(except: [:clock_jump], () => run_command("db purge"))
    added = output("add A1 emptied 1h --at 2027-03-01T10:00:00Z")
    power_loss()
    expect output("history A1") == live_line + added.trim_prefix("added ")
  })
}
