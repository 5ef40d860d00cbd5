// Commands that run at the same time.
import tasks
import server/scenarios { check_concurrent }
import ./helpers/commands { late_history, output }
import ./helpers/stores { live_line, two_buckets, with_aging_events }

table Concurrent | arguments: Str {
  init           | "db init"
  add            | "db add A1 filled 30m --at 2027-03-01T10:29:00Z"
  load           | "db load"
  history        | "db history A1"
}

test "two commands at once act as if one ran after the other" with scenarios {
  set_time_limit(120s)
  first = each(Concurrent.all).arguments
  second = each(Concurrent.all).arguments
  with_aging_events(
    () => check_concurrent(
      first,
      second,
      reads: ["db history A1"],
      first_input: two_buckets,
      second_input: two_buckets,
    )
  )
}

test "adds, purges and a lookup at once lose nothing and bring nothing back" with scenarios {
  with_aging_events(() => {
    commands = [
      "add B2 filled 20m",
      "purge",
      "history A1",
      "add B2 emptied 20m",
      "purge",
      late_history,
    ]
    printed = simulate(only: [], () => tasks.map_index(commands.size, i => output(commands[i])))
    expect printed[2] == live_line and printed[5] == ""
    expect printed.count(text => text.starts_with("purged 1 bucket ")) == 1
    expect output("history B2").lines().map(line => "added {line}\n").sorted()
      == [printed[0], printed[3]].sorted()
  })
}
