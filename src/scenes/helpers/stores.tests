// The stores that scenes start with, on a simulated machine whose clock starts at
// 2027-03-01T09:00:00Z.
import server/scenarios { CommandResult, main_host, move_clock, run_command }
import /src/horizon
import /src/main
import ./commands { output }

pub fn with_empty_disk(scene: fn()) { scenarios.run(main.main, autostart: false, scene) }

pub fn with_store(scene: fn()) {
  with_empty_disk(() => {
    expect run_command("db init") == CommandResult {}
    scene()
  })
}

// Commands take no time here, so the clock can stand exactly on a limit. The scene is given the
// store's first horizon.
pub fn with_stopped_clock(scene: fn(Moment)) {
  with_empty_disk(() => {
    main_host().set_clock_speed(0)
    _ = output("init")
    [mark] = main_host().run_function(() => horizon.load("db")) else panic("init saves a horizon")
    scene(mark.time)
  })
}

// Adds events that will be purged, hidden and live at 10:30, and then moves the clock there.
pub fn with_aging_events(scene: fn()) {
  with_store(() => {
    _ = output(
      "load",
      """
        A1 filled 1h 2027-03-01T09:00:00Z
        A1 emptied 61m 2027-03-01T09:00:00Z
        A1 filled 2h 2027-03-01T09:00:00Z

        """,
    )
    move_clock(90m)
    scene()
  })
}

// What `history A1` prints of those events at 10:30.
pub const live_line = "2027-03-01T09:00:00.000Z A1 filled expires 2027-03-01T11:00:00.000Z\n"

// One event goes in a bucket that's there, and one in a new bucket.
pub const two_buckets = "A1 emptied 1h 2027-03-01T10:00:00Z\nA1 filled 1d 2027-03-01T10:10:00Z\n"
