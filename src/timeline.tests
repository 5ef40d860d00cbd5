fn hour(count: Int) -> Moment { Moment.epoch() + 1h * count }

fn event_at(bay: Bay, state: State, count: Int) -> Event {
  Event { id: 0, bay, state, at: hour(count), expires: event.last_time }
}

// The horizon is at hour 9.
fn timeline(events: [(State, Int)]) -> Timeline {
  [only] = of_bays(events.map(((state, count)) => event_at("A1", state, count)), hour(9)) else {
    panic("there's one bay")
  }

  only
}

// Returns each stretch's first hour and occupancy.
fn outline(events: [(State, Int)]) -> List<(Int, Occupancy)> {
  timeline(events).stretches.map(each => ((each.start - hour(0)) / 1h, each.occupancy))
}

test "a stretch has its start and not its end, and the last is ongoing" {
  bay = timeline([(:filled, 1), (:emptied, 2)])
  times = [hour(1) - 1us, hour(1), hour(2) - 1us, hour(2), hour(9)]
  expect times.map(time => bay.occupancy_at(time)) == [:unknown, :filled, :filled, :empty, :empty]
  expect bay.stretches.map(each => each.end) == [hour(2), none]
}

test "the time between two events with the same state is unknown" {
  expect outline([(:filled, 1), (:filled, 2), (:emptied, 3), (:emptied, 4)])
    == [(1, :unknown), (2, :filled), (3, :unknown), (4, :empty)]
}

test "a repeated event counts once" {
  expect outline([(:filled, 1), (:filled, 1), (:emptied, 2), (:emptied, 2)])
    == [(1, :filled), (2, :empty)]
}

test "a stretch that's left out still ends the one before it" {
  expect outline([(:filled, 1), (:emptied, 2), (:filled, 2)]) == [(1, :filled), (2, :filled)]
  expect outline([(:filled, 1), (:filled, 2), (:emptied, 2)]) == [(1, :unknown), (2, :empty)]
}

test "an event at the horizon is used, and a later one isn't" {
  expect outline([(:filled, 1), (:emptied, 9), (:emptied, 10)]) == [(1, :filled), (9, :empty)]
  expect of_bays([event_at("A1", :filled, 9)], hour(9) - 1us).is_empty()
}

test "bays are ordered by their names' bytes" {
  names: List<Bay> = ["é", "a1", "A2", "\u{10000}", "A10", "\u{ffff}", "z", "A1", "A2"]
  expect of_bays(names.map(bay => event_at(bay, :filled, 1)), hour(9)).map(each => each.bay)
    == ["A1", "A10", "A2", "a1", "z", "é", "\u{ffff}", "\u{10000}"]
}
