import ./event { Bay, Event, State }

fn hour(count: Int) -> Moment { Moment.epoch() + 1h * count }

// Returns the peak's count and hour. The horizon is at hour 9.
fn peak_of(events: [(Bay, State, Int)], from: Int, to: Int) -> (Int, Int) {
  stored = events.map(((bay, state, count)) => Event {
    id: 0,
    bay,
    state,
    at: hour(count),
    expires: hour(10),
  })

  peak = find(timeline.of_bays(stored, hour(9)), hour(from), hour(to))
  (peak.bays, (peak.at - hour(0)) / 1h)
}

test "the peak is at the earliest of its times that's in the period" {
  events: List<(Bay, State, Int)> = [
    ("A", :filled, 1),
    ("B", :filled, 2),
    ("B", :emptied, 4),
    ("B", :filled, 6),
  ]
  expect peak_of(events, 0, 9) == (2, 2)
  expect peak_of(events, 3, 9) == (2, 3)
  expect peak_of(events, 4, 9) == (2, 6)
  expect peak_of(events, 4, 6) == (1, 4)
}

test "a bay that fills as another empties doesn't raise the peak" {
  (first, second): (Bay, Bay) = each(("A", "B"), ("B", "A"))
  expect peak_of([(first, :filled, 1), (first, :emptied, 2), (second, :filled, 2)], 0, 9) == (1, 1)
}

test "with no bay known to be filled, the peak is 0 at the period's start" {
  expect peak_of([], 3, 9) == (0, 3)
  expect peak_of([("A", :filled, 1), ("A", :emptied, 3)], 3, 9) == (0, 3)
  expect peak_of([("A", :filled, 1), ("A", :filled, 9)], 3, 9) == (0, 3)
}
