// A backup's horizon, its catalog or all of it is put back in the store.
import server/scenarios {
  CommandResult, move_clock, power_loss, remove_file, run_command, write_file,
}
import ./helpers/commands { every_command, in_seconds, output }
import ./helpers/disk {
  copy_catalog_of, copy_store, horizon_name, names_in, saved_catalog, short_names, store_contents,
}
import ./helpers/generated { Quarters }
import ./helpers/refusals { expect_catalog_refused, is_catalog_refusal }
import ./helpers/stores { two_buckets, with_stopped_clock, with_store }

test "an older mark from a backup doesn't move the horizon back" with scenarios {
  with_store(() => {
    write_file("db/horizon.99", "")
    move_clock(-1h)
    expect in_seconds(output("purge")) == "purged 0 buckets up to 2027-03-01T09:00:00Z\n"
  })
}

test "a mark from a backup doesn't stand in for a horizon that's lost later" with scenarios {
  with_stopped_clock(start => {
    _ = output("add A1 filled 10m")
    move_clock(20m)
    _ = output("purge")
    write_file("db/horizon.{start.micros()}", "")
    expect output("history A1") == ""

    [_, _, current] = names_in("db") else panic("the lookup removes the backup's mark")
    remove_file("db/{current}")
    move_clock(-20m)
    expect run_command("db history A1") == CommandResult {
      exit_code: 4,
      stderr: "baystore: the store's file horizon is missing or damaged\n",
    }
  })
}

// Each is some quarters of an hour from the store's own mark.
type OtherMarks = List<Quarters> where it.size <= 4

test "whatever marks it finds, a command leaves only the latest horizon" (others: OtherMarks)
    with scenarios {
  with_stopped_clock(start => {
    var latest = start + each(0s, 20m)
    move_clock(latest - start)
    for quarters in others {
      mark = start + 15m * quarters
      write_file("db/horizon.{mark.micros()}", "")
      latest = max(latest, mark)
    }

    _ = output(each("history A1", "add A1 filled 1h", "load", "purge", "restored"))
    power_loss()
    expect short_names() == ["buckets", "catalog", "horizon.{latest.micros()}"]
  })
}

test "a backup's horizon stands in for a lost one for 99 adds, and never hinders the store's own"
    with scenarios {
  with_store(() => {
    _ = output("add A1 filled 1d")
    backed_up = horizon_name()
    (adds, is_lost) = each((99, true), (100, true), (100, false))
    for _ in 0..adds { _ = output("add A1 filled 1d") }
    if is_lost { remove_file("db/{horizon_name()}") }
    write_file("db/{backed_up}", "")

    found = run_command("db history A1")
    if is_lost and adds == 100 {
      expect is_catalog_refusal(found)
    } else {
      expect found.exit_code == 0 and found.stdout.lines().size == adds + 1
    }
  })
}

test "an older catalog doesn't hide or erase the later events" with scenarios {
  with_store(() => {
    _ = output("add A1 filled 1d")
    older = saved_catalog()
    _ = output("add A1 emptied 1d")
    _ = output("add A1 filled 2d")
    (whole, right) = (output("history A1"), saved_catalog())

    write_file("db/catalog", older)
    before = store_contents()
    move_clock(each(-1h, 1h))
    command = each(every_command.filter(each => each != "restored"))
    expect is_catalog_refusal(run_command("db {command}", input: two_buckets))
    expect store_contents() == before
    write_file("db/catalog", right)
    expect output("history A1") == whole
  })
}

test "a backup that was read later doesn't pass for the newer store" with scenarios {
  with_store(() => {
    copy_store("db", "backup")
    _ = output("add A1 filled 1d")
    copy_store("backup", "copy")
    move_clock(1h)
    expect run_command("copy history A1") == CommandResult {}

    copy_store("backup", "db")
    copy_store("copy", "db")

    // A damaged catalog lets the marks be merged, which mustn't lose the store's receipt.
    if each(false, true) {
      write_file("db/catalog", "")
      expect run_command("db purge").exit_code == 4
      copy_store("backup", "db")
    }

    expect is_catalog_refusal(run_command("db purge"))
  })
}

test "a backup from before a restore is refused, though its last add was sent again"
    with scenarios {
  with_store(() => {
    _ = output("add A1 filled 100y --at 2027-01-05T06:10:00Z")
    copy_store("db", "early")
    given_up = output("add B1 filled 100y --at 2027-01-05T08:00:00Z")
    _ = output("add A1 emptied 100y --at 2027-01-05T06:40:00Z")
    copy_store("db", "late")
    copy_store("early", "db")
    _ = output("restored")
    added = output("add C7 filled 100y --at 2027-01-05T09:00:00Z")
    _ = output("add A1 emptied 100y --at 2027-01-05T06:40:00Z")
    right = saved_catalog()

    if each(true, false) { copy_store("late", "db") } else { copy_catalog_of("late") }
    expect_catalog_refused()
    if each(true, false) {
      write_file("db/catalog", right)
      expect "added {output("history C7")}" == added
    } else {
      expect output("restored") == "accepted the older catalog\n"
      expect output("history C7") == "" and "added {output("history B1")}" == given_up
    }
  })
}

test "a backup of this folder's own past gives up no add, even if it was read since"
    with scenarios {
  with_store(() => {
    _ = output("add A1 filled 30d")
    copy_store("db", "early")
    _ = output("load", two_buckets)
    copy_store("db", "late")

    // Nothing knows of this restore, so the later backup counts more events and as many restores.
    remove_file("db/{horizon_name()}")
    copy_store("early", "db")
    _ = output("add C7 filled 31d")
    if each(false, true) { _ = output("bays", store: "late") }
    copy_store("late", "db")
    expect_catalog_refused()
  })
}
