// Buckets, catalogs and horizons that are damaged or lost.
import server/scenarios {
  CommandResult, move_clock, power_loss, read_file_bytes, remove_file, run_command, write_file,
}
import ./helpers/commands { every_command, output }
import ./helpers/disk { horizon_name, names_in, remove_tree, rename, saved_catalog, store_contents }
import ./helpers/stores { live_line, two_buckets, with_aging_events, with_store }

test "a damaged bucket is reported, and the others are still read" with scenarios {
  with_store(() => {
    _ = output("add A1 filled 1h --at 2027-03-01T09:00:00Z")
    _ = output("add A1 emptied 2h --at 2027-03-01T09:00:00Z")
    remove_file("db/buckets/1803895200")
    expect run_command("db history A1") == CommandResult {
      exit_code: 4,
      stdout: "2027-03-01T09:00:00.000Z A1 emptied expires 2027-03-01T11:00:00.000Z\n",
      stderr: "baystore: the store's file buckets/1803895200 is missing or damaged\nbaystore: events may be missing from this history\n",
    }
  })
}

test "a sound file of another bucket, or from an earlier time, is reported" with scenarios {
  with_store(() => {
    _ = output("add A1 filled 1h --at 2027-03-01T09:00:00Z")
    earlier = read_file_bytes("db/buckets/1803895200") else panic("it expires at 10:00")
    _ = output("add A1 filled 1h --at 2027-03-01T09:00:00Z")
    _ = output("load", "A1 filled 2h 2027-03-01T09:00:00Z\n".repeat(3))
    other = read_file_bytes("db/buckets/1803898800") else panic("they expire at 11:00")
    write_file("db/buckets/1803895200", if each(true, false) { earlier } else { other })
    _ = output("purge")
    damaged = run_command("db history A1")
    expect damaged.exit_code == 4 and damaged.stdout.lines().size == 3
    expect run_command("db add B2 filled 30m").exit_code == 4

    // Once its events would all have expired, nothing is missing.
    move_clock(1h)
    expect output("history A1") == damaged.stdout
  })
}

// Git, object stores and some archives leave out an empty folder.
test "a store that was copied without its empty buckets folder can be added to" with scenarios {
  with_store(() => {
    remove_tree("db/buckets")
    added = output("add A1 filled 1h")
    power_loss()
    expect "added {output("history A1")}" == added
  })
}

table Loss | hours: Int | is_folder_lost: Bool {
  nothing  | 0          | false
  one      | 1          | false
  both     | 2          | false
  folder   | 2          | true
}

test "however much of buckets/ is lost, only those hours are refused, and only until they pass"
    with scenarios {
  with_store(() => {
    _ = output("load", "A1 filled 30m\nA1 filled 90m\n")
    loss = each(Loss.all)
    for name in names_in("db/buckets").first_items(loss.hours) { remove_file("db/buckets/{name}") }
    if loss.is_folder_lost { remove_tree("db/buckets") }

    // Nothing that fails or is killed meanwhile makes it worse.
    _ = simulate(except: [:clock_jump], () => run_command("db add B2 filled 150m"))
    for hour in 0..3 {
      added = run_command("db add A1 emptied {60 * hour + 30}m --at 2027-03-01T09:00:00Z")
      expect added.exit_code == if hour < loss.hours { 4 } else { 0 }
    }

    power_loss()
    expect run_command("db history A1").exit_code == if loss.hours > 0 { 4 } else { 0 }
    move_clock(2h)
    expect output("history A1")
      == "2027-03-01T09:00:00.000Z A1 emptied expires 2027-03-01T11:30:00.000Z\n"
  })
}

test "a damaged catalog is reported" with scenarios {
  with_store(() => {
    _ = output("add A1 filled 1h")
    var contents = saved_catalog()
    at = each(0..contents.size)
    if each(true, false) { contents[at] ^= 1 } else { contents.truncate(at) }
    write_file("db/catalog", contents)
    expect run_command("db history A1") == CommandResult {
      exit_code: 4,
      stderr: "baystore: the store's file catalog is missing or damaged\n",
    }
  })
}

test "a file of text in the catalog's place is reported" with scenarios {
  with_store(() => {
    _ = output("add A1 emptied 1d")
    move_clock(each(0s, -1h))
    write_file("db/catalog", "not a catalog\n")
    refused = run_command("db history A1")
    expect refused.exit_code == 4 and refused.stdout == ""
    expect refused.stderr.ends_with("baystore: the store's file catalog is missing or damaged\n")
  })
}

test "nothing is cut or written over while the catalog is damaged" with scenarios {
  with_store(() => {
    added = output("add A1 filled 1h")
    backup = saved_catalog()

    // Zeros are what a bad disk often leaves, and four of them are the checksum of nothing.
    write_file("db/catalog", List.filled(each(4, backup.size), u8(0)))
    expect run_command(
      "db {each("purge", "add A1 emptied 1h", "history A1", "restored")}"
    ).exit_code == 4
    expect output("init") == ""
    write_file("db/catalog", backup)
    expect "added {output("history A1")}" == added
  })
}

test "a store that has lost both its catalog and its events isn't taken for no store"
    with scenarios {
  with_store(() => {
    _ = output("add A1 filled 1h")
    remove_file("db/catalog")
    remove_tree("db/buckets")
    expect run_command("db {each(every_command)}") == CommandResult {
      exit_code: 4,
      stderr: "baystore: the store's file catalog is missing or damaged\n",
    }
  })
}

test "a store that has lost its horizon or its catalog isn't taken for a new one" with scenarios {
  with_store(() => {
    _ = output("add A1 filled 1h")
    lost = each("horizon", "catalog")
    for name in names_in("db") {
      if name.starts_with(lost) { remove_file("db/{name}") }
    }

    expect run_command("db {each(every_command)}") == CommandResult {
      exit_code: 4,
      stderr: "baystore: the store's file {lost} is missing or damaged\n",
    }
  })
}

test "a horizon whose first digit was changed doesn't cost an event" with scenarios {
  with_store(() => {
    added = output("add A1 filled 30d")
    name = horizon_name()
    changed = name.replace("horizon.1", "horizon.3")
    rename(name, changed)
    expect run_command("db purge") == CommandResult {
      exit_code: 4,
      stderr: "baystore: the store's file {changed} is missing or damaged\n",
    }

    rename(changed, name)
    expect "added {output("history A1")}" == added
  })
}

test "whichever character of the horizon is changed, every command refuses and changes nothing"
    with scenarios {
  set_time_limit(120s)
  with_aging_events(() => {
    older = horizon_name()
    expect output("history A1") == live_line
    name = horizon_name()
    if each(false, true) { write_file("db/{older}", "") }
    move_clock(-90m)

    command = each(every_command)
    for at in "horizon.".size..name.size {
      for replacement in [if name[at] == '0' { "1" } else { "0" }, "é"] {
        changed = "{name[..at]}{replacement}{name[at + 1..]}"
        rename(name, changed)
        before = store_contents()
        refused = run_command("db {command}", input: two_buckets)
        expect refused.exit_code == 4 and refused.stdout == ""
        expect refused.stderr.starts_with("baystore: the store's file ")
        expect refused.stderr.contains("horizon")
        expect store_contents() == before
        rename(changed, name)
      }
    }

    expect output("history A1") == live_line
  })
}

test "a changed horizon isn't taken for an unfinished init" with scenarios {
  with_store(() => {
    remove_file("db/catalog")
    rename(horizon_name(), horizon_name().replace("horizon.1", "horizon.3"))
    expect run_command("db {each(every_command)}").exit_code == 4
  })
}
