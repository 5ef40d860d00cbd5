// Making a store, and naming its folder.
import server/scenarios {
  CommandResult, check_all_or_nothing, move_clock, remove_file, run_command, write_file,
}
import ./helpers/commands { output }
import ./helpers/disk { short_names, stray_names }
import ./helpers/stores { with_empty_disk, with_stopped_clock, with_store }

test "a store is the same however its path is spelled" with scenarios {
  with_empty_disk(() => {
    folder = each("db/.", "db/", "db//", "./db", "./db/./", "db/./.", "db/buckets/..")
    _ = output("init")
    expect run_command("{folder} init") == CommandResult {}
    added = output("add A1 filled 1h", store: folder)
    _ = output("purge", store: folder)
    expect "added {output("history A1", store: folder)}" == added
    expect "added {output("history A1")}" == added
  })
}

test "a folder that isn't a store is refused" with scenarios {
  with_store(() => {
    write_file("other/file", "")
    folder = each("other", "missing")
    expect run_command("{folder} {each("purge", "restored")}") == CommandResult {
      exit_code: 1,
      stderr: "baystore: there's no store in {folder}. Make one with init\n",
    }
  })
}

test "an init that was cut short keeps its horizon, wherever the clock has gone" with scenarios {
  with_stopped_clock(start => {
    remove_file("db/catalog")
    shift = each(-30 * 24h, 1h, 30 * 24h)
    move_clock(shift)
    expect output("init") == ""
    expect short_names() == ["buckets", "catalog", "horizon.{start.micros()}"]
    expect run_command("db purge").exit_code == if shift > 7 * 24h { 3 } else { 0 }
  })
}

test "whatever fails during init, a purge frees what it left behind" with scenarios {
  with_empty_disk(() => {
    _ = simulate(except: [:clock_jump], () => run_command("db init"))
    _ = output("init")
    _ = output("purge")
    expect stray_names() == []
  })
}

test "whatever fails during init, running it again makes a store" with scenarios {
  with_empty_disk(() => check_all_or_nothing("db init", reads: ["db history A1"]))
}
