// What a purge deletes and frees, even on a full disk.
import server/scenarios {
  count_files_containing, main_host, move_clock, power_loss, run_command, write_file,
}
import /src/catalog
import /src/expiry
import ./helpers/commands { in_seconds, output }
import ./helpers/stores { with_stopped_clock, with_store }

test "a purge deletes spent buckets, and no others" with scenarios {
  with_store(() => {
    _ = output("add SPENT filled 1h --at 2027-03-01T09:00:00Z")
    _ = output("add HIDDEN filled 61m --at 2027-03-01T09:00:00Z")
    live = output("add LIVE filled 2h --at 2027-03-01T09:00:00Z")
    write_file("db/buckets/notes.txt", "FOREIGN")
    move_clock(90m)
    expect in_seconds(output("purge")) == "purged 1 bucket up to 2027-03-01T10:30:00Z\n"
    power_loss()
    move_clock(-90m)
    expect ["SPENT", "HIDDEN", "LIVE", "FOREIGN"].map(text => count_files_containing(text))
      == [0, 1, 1, 1]
    expect output("history SPENT") == "" and output("history HIDDEN") == ""
    expect "added {output("history LIVE")}" == live
  })
}

test "a purge leaves a file that's named by a number, but can't be a bucket" with scenarios {
  with_store(() => {
    // As seconds, the first is in the past and the second in the future.
    file = "db/buckets/{each("20270106", "2027010612")}"
    write_file(file, "FOREIGN")
    purged = output("purge")
    expect count_files_containing("FOREIGN") == 1
    expect purged.starts_with("purged 0 buckets ")
  })
}

test "the catalog lists just the live buckets, however long the store has run" with scenarios {
  with_stopped_clock(start => {
    _ = output("add A1 filled 2y")
    for hours in 1..=5 {
      move_clock(1h)
      _ = output("add A1 emptied 10m")
      listed = main_host().run_function(() => catalog.load("db"))
      expect listed.buckets.keys()
        == [start + 2 * 365 * 24h, start + 1h * hours + 10m].map(expiry.bucket_end)
    }
  })
}

test "lookups and purges work on a full disk" with scenarios {
  with_store(() => {
    _ = output("add A1 filled 10m")
    live = output("add A1 emptied 1d")
    move_clock(2h)
    main_host().edit_disk((edit disk) => disk.free_bytes = 0)
    expect run_command("db add A1 filled 1h").exit_code == 1
    expect "added {output("history A1")}" == live
    expect output("purge").starts_with("purged 1 bucket ")
  })
}

test "a purge frees what a load left when it filled the disk" with scenarios {
  with_store(() => {
    live = output("add A1 filled 1d")
    main_host().edit_disk((edit disk) => disk.free_bytes = 150)
    input = "LOST filled 1d\nLOST filled 2d\n" + "LOST filled 3d\n".repeat(10)
    expect run_command("db load", input: input).exit_code == 1
    expect count_files_containing("LOST") == 2
    expect output("purge").starts_with("purged 0 buckets ")
    expect count_files_containing("LOST") == 0
    power_loss()
    expect "added {output("history A1")}" == live
  })
}
