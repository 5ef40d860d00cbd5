// Commands that have to wait for the store, and the times that their events get.
import io
import server/scenarios { CommandResult, HostProcess, main_host, move_clock, start_command, wait }
import ./helpers/commands { in_seconds, output }
import ./helpers/generated { Quarters }
import ./helpers/stores { with_stopped_clock, with_store }

// Holds the store during the scene, as a backup does.
fn while_held<T>(scene: fn() -> T) -> T {
  main_host().run_function(() => {
    _lock = io.lock("db/")
    scene()
  })
}

fn result_of(command: HostProcess) -> CommandResult {
  exit_code = command.wait_for_exit(1m) else panic("nothing holds the store any more")
  CommandResult { exit_code, stdout: command.stdout(), stderr: command.stderr() }
}

test "adds that wait for a backup keep their times, and give no warning" with scenarios {
  with_store(() => {
    adds = while_held(() => {
      filled = start_command("db add A1 filled 30d")
      wait(4s)
      emptied = start_command("db add A1 emptied 30d")
      wait(each(1s, 1m))
      [filled, emptied]
    })

    warnings = adds.map(add => result_of(add).stderr)
    expect in_seconds(output("stays")) == "A1 2027-03-01T09:00:00Z 2027-03-01T09:00:04Z 4s\n"
    expect warnings == ["", ""]
  })
}

// Lets time pass on a stopped clock, and returns exactly how much did.
fn let_pass(time: Duration) -> Duration {
  before = main_host().run_function(() => Clock.now())
  main_host().set_clock_speed(100)
  wait(time)
  main_host().set_clock_speed(0)
  main_host().run_function(() => Clock.now()) - before
}

type Seconds = Int where 1 <= it <= 15

type Meanwhile =
  | add(retention: Seconds)
  | load(retention: Seconds, input_lasts: Seconds)
  | purge
  | pass(Seconds)
  | set_clock_wrong(Quarters, Seconds)

type DuringWait = List<Meanwhile> where it.size <= 6

data Waiting { command: HostProcess, bay: Text, is_load: Bool, sent: Moment, retention: Duration }

test "whatever happens while it waits, an event is dated when it was sent" (steps: DuringWait)
    with scenarios {
  set_time_limit(120s)
  with_stopped_clock(start => {
    // `now` is the true time, and the clock is ahead of it by `error`.
    var now = start + let_pass(5s), error = 0s, waiting = List<Waiting>()
    is_left_behind = each(false, true)
    while_held(() => {
      for index, step in steps {
        bay = "L{index}"
        match step {
          :add(seconds) => {
            command = start_command("db add {bay} filled {seconds}s")
            waiting.push(Waiting {
              command,
              bay,
              is_load: false,
              sent: now,
              retention: 1s * seconds,
            })
          }
          :load(seconds, input_lasts) => {
            command = start_command("db load")
            for _ in 0..2 {
              command.type_text("{bay} filled {seconds}s\n")
              now += let_pass(500ms * input_lasts)
            }

            command.close_input()
            waiting.push(Waiting {
              command,
              bay,
              is_load: true,
              sent: now,
              retention: 1s * seconds,
            })
          }
          :purge => _ = start_command("db purge")
          :pass(seconds) => now += let_pass(1s * seconds)
          :set_clock_wrong(quarters, seconds) => {
            move_clock(15m * quarters - 1s * seconds)
            error += 15m * quarters - 1s * seconds
          }
        }

        wait(100ms)  // A command gets as far as the lock, with the clock still stopped.
      }

      move_clock(if is_left_behind { -error - 1h } else { -error })
    })

    (latest, warning) = if is_left_behind {
      (start, "baystore: the clock is behind the horizon, so the time is taken to be {start}\n")
    } else {
      (now, "")
    }

    for Waiting { command, bay, is_load, sent, retention } in waiting {
      at = if is_left_behind { start } else { sent }
      line = "{at} {bay} filled expires {at + retention}\n"
      (stdout, shown) = match (is_load, at + retention > latest) {
        (false, true) => ("added {line}", line)
        (false, false) => ("not added: it has already expired\n", "")
        (true, true) => ("added 2 events, and left out 0 that had already expired\n", line + line)
        (true, false) => ("added 0 events, and left out 2 that had already expired\n", "")
      }

      expect result_of(command) == CommandResult { stdout, stderr: warning }
      expect output("history {bay}") == shown
    }
  })
}
