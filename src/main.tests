// These tests run the real main on a simulated machine, whose clock starts at 2027-03-01T09:00:00Z.
import tasks
import server/scenarios {
  CommandResult, main_host, move_clock, power_loss, remove_file, run_command, write_file,
}
import ./scenes/helpers/commands { every_command, in_seconds, output }
import ./scenes/helpers/disk {
  copy_catalog_of, copy_store, horizon_name, names_in, saved_catalog, short_names, store_contents,
}
import ./scenes/helpers/generated { Quarters }
import ./scenes/helpers/refusals { expect_catalog_refused, is_older_catalog }
import ./scenes/helpers/stores {
  live_line, two_buckets, with_aging_events, with_empty_disk, with_stopped_clock, with_store,
}

test "an older mark from a backup doesn't move the horizon back" with scenarios {
  with_store(() => {
    write_file("db/horizon.99", "")
    move_clock(-1h)
    expect in_seconds(output("purge")) == "purged 0 buckets up to 2027-03-01T09:00:00Z\n"
  })
}

test "a mark from a backup doesn't stand in for a horizon that's lost later" with scenarios {
  with_stopped_clock(start => {
    _ = output("add A1 filled 10m")
    move_clock(20m)
    _ = output("purge")
    write_file("db/horizon.{start.micros()}", "")
    expect output("history A1") == ""

    [_, _, current] = names_in("db") else panic("the lookup removes the backup's mark")
    remove_file("db/{current}")
    move_clock(-20m)
    expect run_command("db history A1") == CommandResult {
      exit_code: 4,
      stderr: "baystore: the store's file horizon is missing or damaged\n",
    }
  })
}

// Each is some quarters of an hour from the store's own mark.
type OtherMarks = List<Quarters> where it.size <= 4

test "whatever marks it finds, a command leaves only the latest horizon" (others: OtherMarks)
    with scenarios {
  with_stopped_clock(start => {
    var latest = start + each(0s, 20m)
    move_clock(latest - start)
    for quarters in others {
      mark = start + 15m * quarters
      write_file("db/horizon.{mark.micros()}", "")
      latest = max(latest, mark)
    }

    _ = output(each("history A1", "add A1 filled 1h", "load", "purge", "restored"))
    power_loss()
    expect short_names() == ["buckets", "catalog", "horizon.{latest.micros()}"]
  })
}

test "an older catalog doesn't hide or erase the later events" with scenarios {
  with_store(() => {
    _ = output("add A1 filled 1d")
    older = saved_catalog()
    _ = output("add A1 emptied 1d")
    _ = output("add A1 filled 2d")
    (whole, right) = (output("history A1"), saved_catalog())

    write_file("db/catalog", older)
    before = store_contents()
    move_clock(each(-1h, 1h))
    command = each(every_command.filter(each => each != "restored"))
    expect is_older_catalog(run_command("db {command}", input: two_buckets))
    expect store_contents() == before
    write_file("db/catalog", right)
    expect output("history A1") == whole
  })
}

test "a backup that was read later doesn't pass for the newer store" with scenarios {
  with_store(() => {
    copy_store("db", "backup")
    _ = output("add A1 filled 1d")
    copy_store("backup", "copy")
    move_clock(1h)
    expect run_command("copy history A1") == CommandResult {}

    copy_store("backup", "db")
    copy_store("copy", "db")

    // A damaged catalog lets the marks be merged, which mustn't lose the store's receipt.
    if each(false, true) {
      write_file("db/catalog", "")
      expect run_command("db purge").exit_code == 4
      copy_store("backup", "db")
    }

    expect is_older_catalog(run_command("db purge"))
  })
}

test "a backup from before a restore is refused, though its last add was sent again"
    with scenarios {
  with_store(() => {
    _ = output("add A1 filled 100y --at 2027-01-05T06:10:00Z")
    copy_store("db", "early")
    given_up = output("add B1 filled 100y --at 2027-01-05T08:00:00Z")
    _ = output("add A1 emptied 100y --at 2027-01-05T06:40:00Z")
    copy_store("db", "late")
    copy_store("early", "db")
    _ = output("restored")
    added = output("add C7 filled 100y --at 2027-01-05T09:00:00Z")
    _ = output("add A1 emptied 100y --at 2027-01-05T06:40:00Z")
    right = saved_catalog()

    if each(true, false) { copy_store("late", "db") } else { copy_catalog_of("late") }
    expect_catalog_refused()
    if each(true, false) {
      write_file("db/catalog", right)
      expect "added {output("history C7")}" == added
    } else {
      expect output("restored") == "accepted the older catalog\n"
      expect output("history C7") == "" and "added {output("history B1")}" == given_up
    }
  })
}

test "a backup's horizon stands in for a lost one for 99 adds, and never hinders the store's own"
    with scenarios {
  with_store(() => {
    _ = output("add A1 filled 1d")
    backed_up = horizon_name()
    (adds, is_lost) = each((99, true), (100, true), (100, false))
    for _ in 0..adds { _ = output("add A1 filled 1d") }
    if is_lost { remove_file("db/{horizon_name()}") }
    write_file("db/{backed_up}", "")

    found = run_command("db history A1")
    if is_lost and adds == 100 {
      expect is_older_catalog(found)
    } else {
      expect found.exit_code == 0 and found.stdout.lines().size == adds + 1
    }
  })
}

// A backup from before the last two events is copied over the store, after a lookup has seen the
// backup's other events expire. The scene is given the newer catalog.
fn with_backup_copied_over(scene: fn(List<u8>)) {
  with_aging_events(() => {
    copy_store("db", "backup")
    _ = output("load", two_buckets)
    newer = saved_catalog()
    expect output("history A1").starts_with(live_line)
    copy_store("backup", "db")
    scene(newer)
  })
}

test "a restore gives up the later adds, even on a full disk, and brings back nothing expired"
    with scenarios {
  with_backup_copied_over(_ => {
    expect run_command("db history A1") == CommandResult {
      exit_code: 4,
      stderr: "baystore: the store's file catalog lacks events that were added. Put the right one back, or give those events up with the command restored\n",
    }

    main_host().edit_disk((edit disk) => disk.free_bytes = 0)
    move_clock(-90m)
    accepted = run_command("db restored")
    expect accepted.exit_code == 0 and accepted.stdout == "accepted the older catalog\n"
    expect accepted.stderr.starts_with("baystore: the clock is behind the horizon")
    power_loss()
    expect output("history A1") == live_line
    expect output("restored") == "nothing to accept\n"
    expect in_seconds(output("purge")) == "purged 1 bucket up to 2027-03-01T10:30:00Z\n"
  })
}

test "a catalog that was given up lacks the adds after the restore" with scenarios {
  with_backup_copied_over(given_up => {
    move_clock(each(1m, -90m))
    _ = output("restored")
    for _ in 0..each(1..4) { _ = output("add A1 filled 3d") }
    (whole, right) = (output("history A1"), saved_catalog())
    write_file("db/catalog", given_up)
    expect is_older_catalog(run_command("db purge"))
    write_file("db/catalog", right)
    expect output("history A1") == whole
  })
}

test "a restore that meets a leap accepts nothing" with scenarios {
  with_backup_copied_over(_ => {
    move_clock(8 * 24h)
    expect run_command("db restored").exit_code == 3
    expect is_older_catalog(run_command("db purge"))
  })
}

test "a restore minds the horizon that an unfinished init saved" with scenarios {
  with_empty_disk(() => {
    write_file("db/horizon.1577836800000000", "")
    expect output("init") == ""
    refused = run_command("db restored")
    expect refused.exit_code == 3 and refused.stderr.contains("2020-01-01")
  })
}

test "whatever fails, a restore happens or doesn't, and the horizon stays" with scenarios {
  with_backup_copied_over(_ => {
    move_clock(each(1m, -90m))
    first = simulate(except: [:clock_jump], () => run_command("db restored"))
    power_loss()
    move_clock(-90m)
    if is_older_catalog(run_command("db history A1")) {
      expect first.stdout == ""
      expect output("restored") == "accepted the older catalog\n"
    }

    expect output("history A1") == live_line
  })
}

test "restores and adds at once accept the catalog once, and lose no add" with scenarios {
  with_backup_copied_over(_ => {
    commands = ["restored", "add B2 filled 1d", "restored", "add B2 emptied 1d"]
    done =
      simulate(only: [], () => tasks.map_index(commands.size, i => run_command("db {commands[i]}")))
    expect [done[0].stdout, done[2].stdout].sorted()
      == ["accepted the older catalog\n", "nothing to accept\n"]
    added = [done[1], done[3]].filter(each => not is_older_catalog(each)).map(each => each.stdout)
    expect output("history B2").lines().map(line => "added {line}\n").sorted() == added.sorted()
  })
}

type BackupStep =
  | add
  | history
  | purge
  | init
  | restored
  | back_up
  | put_back_catalog(u8)
  | copy_backup_over(u8)
  | set_clock(Quarters)
  | power_cut

// An event is known by its line. `listed` has those in the catalog, and `buckets` says of each
// event that has a bucket whether it's still there or has been erased.
data Backup { folder: Text, listed: List<Text>, buckets: Map<Text, Bool> }

test "whatever is put back, a command works just when the catalog has every acknowledged add" (
  steps: List<BackupStep>,
) with scenarios {
  set_time_limit(120s)
  with_stopped_clock(start => {
    var listed = List<Text>(), owed = List<Text>(), buckets = Map<Text, Bool>()
    copy_store("db", "empty")
    var backups: List<Backup> = [Backup { folder: "empty", listed, buckets }]
    for index, step in steps + [:purge, :history] {
      arguments = match step {
        :set_clock(quarters) => {
          move_clock(1m * quarters)
          continue
        }
        :power_cut => {
          power_loss()
          continue
        }
        :back_up => {
          folder = "backup{index}"
          copy_store("db", folder)
          backups.push(Backup { folder, listed, buckets })
          continue
        }
        :put_back_catalog(which) | :copy_backup_over(which) => {
          backup = backups[Int(which) % backups.size]
          listed = backup.listed
          if step is :copy_backup_over(_) {
            copy_store(backup.folder, "db")
            for line, is_there in backup.buckets { buckets[line] = is_there }
          } else {
            copy_catalog_of(backup.folder)
          }

          continue
        }
        // Each event has a bucket of its own, and none expires.
        :add => "add A1 filled {1000 + index}h --at {start}"
        :history => "history A1"
        :purge => "purge"
        :init => "init"
        :restored => "restored"
      }

      before = store_contents()
      done = run_command("db {arguments}")
      is_older = not owed.all(line => listed.has(line))
      if step is :restored {
        expect done.stdout
          == if is_older { "accepted the older catalog\n" } else { "nothing to accept\n" }
      } else if is_older {
        expect is_older_catalog(done) and store_contents() == before
        continue
      }

      is_whole = listed.all(line => buckets.get(line) == true)
      expect done.exit_code == if step is :history and not is_whole { 4 } else { 0 }
      if step is :history {
        expect done.stdout == listed.filter(line => buckets.get(line) == true).join("")
      }

      if step is :purge {
        for line in buckets.keys().filter(line => not listed.has(line)) { buckets[line] = false }
      }

      if step is :add {
        listed.push(done.stdout.trim_prefix("added "))
        buckets[done.stdout.trim_prefix("added ")] = true
      }

      if step is not :init { owed = listed }
    }
  })
}

test "a backup of this folder's own past gives up no add, even if it was read since"
    with scenarios {
  with_store(() => {
    _ = output("add A1 filled 30d")
    copy_store("db", "early")
    _ = output("load", two_buckets)
    copy_store("db", "late")

    // Nothing knows of this restore, so the later backup counts more events and as many restores.
    remove_file("db/{horizon_name()}")
    copy_store("early", "db")
    _ = output("add C7 filled 31d")
    if each(false, true) { expect run_command("late bays").exit_code == 0 }
    copy_store("late", "db")
    expect_catalog_refused()
  })
}
