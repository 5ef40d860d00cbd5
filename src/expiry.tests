const noon = Moment.from_seconds(1_799_236_800)

test "the horizon follows the clock forward, and never back" {
  expect next_horizon(noon, noon + 1us, 24h) == noon + 1us
  expect next_horizon(noon, noon, 0s) == noon
  expect next_horizon(noon, Moment.epoch() - 24h, 24h) == noon
}

test "a clock is believed up to the largest leap, and no further" {
  expect next_horizon(noon, noon + 24h, 24h) == noon + 24h
  expect next_horizon(noon, noon + 24h + 1us, 24h) fails ClockLeap { .. }
}

test "an event that expires exactly at the horizon is gone" {
  expect is_visible(noon + 1us, noon)
  expect not is_visible(noon, noon)
}

test "a bucket ends on the hour, and is spent from then on" {
  expect bucket_end(noon) == noon
  expect bucket_end(noon + 1us) == noon + 1h
  expect bucket_end(Moment.epoch() - 1us) == Moment.epoch()
  expect is_spent(noon, noon)
  expect not is_spent(noon, noon - 1us)
}
