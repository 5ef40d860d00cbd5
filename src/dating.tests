const noon = Moment.from_seconds(1_799_236_800)

// The command is sent at noon, when the clock reads `first`. It's right by the command's turn.
fn dated(first: Moment, waited: Duration) -> Moment {
  sent = Reading { time: first, monotonic: Clock.monotonic() }
  turn = Reading { time: noon + waited, monotonic: sent.monotonic + waited }
  time_sent(sent, turn, turn.time)
}

test "the first reading stands, unless the clock was set by more than the slack" {
  close = each(noon - 100ms, noon, noon + 100ms)
  expect dated(close, 1h) == close
  expect dated(each(Moment.epoch(), noon - 100ms - 1us, noon + 100ms + 1us, noon + 24h), 1h) == noon
}

test "however little the clock was set back, the time isn't after the horizon" {
  expect dated(noon + 2us, 1us) == noon
}
