const noon = Moment.from_seconds(1_799_236_800)

fn filled(retention: event.Retention, at: Moment? = none) -> Observation {
  Observation { bay: "A1", state: :filled, retention, at }
}

test "events are numbered in order, and those that expire in one hour share a bucket" {
  observations = [filled(1h), filled(1h + 1us), filled(1h, noon - 1h), filled(1us)]
  filed = file_observations(observations, 7, noon, noon, 24h)
  expect filed.events.map(each => each.id) == [7, 8, 9]
  [first, second, third] =
    filed.events.map(each => bytes.encode(each)) else panic("three were kept")
  expect filed.records == Map.of_pairs([(noon + 1h, first + third), (noon + 2h, second)])
}

test "a refusal gives the observation's position, counting those that were left out" {
  observations = [filled(1h, noon - 1h), filled(1h), filled(1h, noon + 25h)]
  expect file_observations(observations, 0, noon, noon, 24h) fails Refused {
    index: 2,
    reason: :far_ahead,
  }
}
