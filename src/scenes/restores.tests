// The command `restored`.
import tasks
import server/scenarios {
  CommandResult, main_host, move_clock, power_loss, run_command, write_file,
}
import ./helpers/commands { in_seconds, output }
import ./helpers/disk { copy_store, saved_catalog }
import ./helpers/refusals { is_catalog_refusal }
import ./helpers/stores { live_line, two_buckets, with_aging_events, with_empty_disk }

// A backup from before the last two events is copied over the store, after a lookup has seen the
// backup's other events expire. The scene is given the newer catalog.
fn with_backup_copied_over(scene: fn(List<u8>)) {
  with_aging_events(() => {
    copy_store("db", "backup")
    _ = output("load", two_buckets)
    newer = saved_catalog()
    expect output("history A1").starts_with(live_line)
    copy_store("backup", "db")
    scene(newer)
  })
}

test "a restore gives up the later adds, even on a full disk, and brings back nothing expired"
    with scenarios {
  with_backup_copied_over(_ => {
    expect run_command("db history A1") == CommandResult {
      exit_code: 4,
      stderr: "baystore: the store's file catalog lacks events that were added. Put the right one back, or give those events up with the command restored\n",
    }

    main_host().edit_disk((edit disk) => disk.free_bytes = 0)
    move_clock(-90m)
    accepted = run_command("db restored")
    expect accepted.exit_code == 0 and accepted.stdout == "accepted the older catalog\n"
    expect accepted.stderr.starts_with("baystore: the clock is behind the horizon")
    power_loss()
    expect output("history A1") == live_line
    expect output("restored") == "nothing to accept\n"
    expect in_seconds(output("purge")) == "purged 1 bucket up to 2027-03-01T10:30:00Z\n"
  })
}

test "a catalog that was given up lacks the adds after the restore" with scenarios {
  with_backup_copied_over(given_up => {
    move_clock(each(1m, -90m))
    _ = output("restored")
    for _ in 0..each(1..4) { _ = output("add A1 filled 3d") }
    (whole, right) = (output("history A1"), saved_catalog())
    write_file("db/catalog", given_up)
    expect is_catalog_refusal(run_command("db purge"))
    write_file("db/catalog", right)
    expect output("history A1") == whole
  })
}

test "a restore that meets a leap accepts nothing" with scenarios {
  with_backup_copied_over(_ => {
    move_clock(8 * 24h)
    expect run_command("db restored").exit_code == 3
    expect is_catalog_refusal(run_command("db purge"))
  })
}

test "a restore minds the horizon that an unfinished init saved" with scenarios {
  with_empty_disk(() => {
    write_file("db/horizon.1577836800000000", "")
    expect output("init") == ""
    refused = run_command("db restored")
    expect refused.exit_code == 3 and refused.stderr.contains("2020-01-01")
  })
}

test "whatever fails, a restore happens or doesn't, and the horizon stays" with scenarios {
  with_backup_copied_over(_ => {
    move_clock(each(1m, -90m))
    first = simulate(except: [:clock_jump], () => run_command("db restored"))
    power_loss()
    move_clock(-90m)
    if is_catalog_refusal(run_command("db history A1")) {
      expect first.stdout == ""
      expect output("restored") == "accepted the older catalog\n"
    }

    expect output("history A1") == live_line
  })
}

test "restores and adds at once accept the catalog once, and lose no add" with scenarios {
  with_backup_copied_over(_ => {
    commands = ["restored", "add B2 filled 1d", "restored", "add B2 emptied 1d"]
    done =
      simulate(only: [], () => tasks.map_index(commands.size, i => run_command("db {commands[i]}")))
    expect [done[0].stdout, done[2].stdout].sorted()
      == ["accepted the older catalog\n", "nothing to accept\n"]
    added = [done[1], done[3]].filter(each => not is_catalog_refusal(each)).map(each => each.stdout)
    expect output("history B2").lines().map(line => "added {line}\n").sorted() == added.sorted()
  })
}
